// The pages of one image that have been fixed, by page number.

// A box keeps each entry to eight bytes, since most entries of a large image stay empty. The list
// only grows as far as the highest page that's been stored, so a new table costs nothing.
pub type PageTable { frames: List<Box<List<u8>>?> = [] }

pub fn PageTable.new() -> PageTable { PageTable {} }

pub fn PageTable.get(self, page: Size) -> [u8]? {
  entry = try @frames.get(page)
  (try entry).value[..]
}

pub fn PageTable.put(edit self, page: Size, take bytes: List<u8>) {
  @frames.grow_to(page + 1, none)
  @frames[page] = Box.of(bytes)
}

// Returns whether the page was there.
pub fn PageTable.remove(edit self, page: Size) -> Bool {
  edit entry = @frames.get(page) else return false
  entry.take() is not none
}

pub fn PageTable.count(self) -> Size { @frames.count(frame => frame is not none) }
