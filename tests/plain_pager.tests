// A slow and obvious pager, which looks up every byte afresh and keeps each page in a list of its
// own. The real one has to give the same answers, failures and counts of pages.

import fixups { Fault, Image, MapError, Usage }

// Libraries and processes go by their positions in these lists. The key of a fixed page is its
// library, its base and its number.
pub type PlainPager {
  libraries: List<(Text, Image)>,
  processes: List<List<Mapping>?> = [],
  fixed: Map<(Int, u64, Size), List<u8>> = Map(),
}

data Mapping { library: Int, base: u64, end: u64, written: Map<Size, List<u8>> }
data Location { mapping: Size, key: (Int, u64, Size), page: Size, offset: Size }

pub fn PlainPager.new(take libraries: List<(Text, Image)>) -> PlainPager {
  PlainPager { libraries }
}

pub fn PlainPager.spawn(edit self) -> Int {
  @processes.push(List<Mapping>())
  @processes.size - 1
}

pub fn PlainPager.exit(edit self, process: Int) -> Bool {
  if @processes[process].take() is none { return false }
  in_use = @processes.flat_map(mappings => (mappings else []).map(one => (one.library, one.base)))
  @fixed.retain((key, _) => in_use.has((key.0, key.1)))
  true
}

pub fn PlainPager.map(edit self, process: Int, library: Int, base: u64) fails MapError {
  edit mappings = @processes[process] else fail :no_such_process
  end = base.checked_add(u64(@libraries[library].1.size())) else fail :base_too_high

  // If any address is taken, the lowest is where the new library or another one begins.
  for address in [base] + mappings.map(other => other.base) {
    other = mappings.first_where(one => one.base <= address < one.end) else continue
    if base <= address < end { fail :overlaps(@libraries[other.library].0) }
  }

  mappings.push(Mapping { library, base, end, written: Map() })
  mappings.sort_by(mapping => (mapping.base, mapping.end))
}

pub fn PlainPager.read(edit self, process: Int, address: u64, size: Size) -> List<u8> fails Fault {
  if @processes[process] is none { fail :no_such_process }
  List.filled_by(size, i => {
    at = @locate(process, address + u64(i))
    @page_in(process, at)
    @page(process, at)[at.offset]
  })
}

pub fn PlainPager.write(edit self, process: Int, address: u64, bytes: [u8]) fails Fault {
  _ = @read(process, address, bytes.size)
  for i, byte in bytes {
    at = @locate(process, address + u64(i))
    var page = copy @page(process, at)
    page[at.offset] = byte
    @mapping(process, at).written[at.page] = page
  }
}

pub fn PlainPager.drop_page(edit self, process: Int, address: u64) -> Bool fails Fault {
  at = @locate(process, address)
  not @mapping(process, at).written.has(at.page) and @fixed.swap_remove(at.key) is not none
}

pub fn PlainPager.drop_fixed_pages(edit self) { @fixed = Map() }

pub fn PlainPager.usage(self) -> Usage {
  var private_pages = 0
  for process in @processes {
    if process is some(mappings) {
      private_pages += mappings.sum(mapping => mapping.written.size)
    }
  }

  Usage { fixed_pages: @fixed.size, private_pages }
}

fn PlainPager.locate(self, process: Int, address: u64) -> Location fails Fault {
  mappings = @processes[process] else fail :no_such_process
  position = mappings.find_where(one => one.base <= address < one.end) else fail :unmapped(address)
  mapping = mappings[position]
  page_size = @libraries[mapping.library].1.page_size()
  page = Int(address - mapping.base) / page_size
  offset = Int(address - mapping.base) % page_size
  Location { mapping: position, key: (mapping.library, mapping.base, page), page, offset }
}

fn PlainPager.mapping(self, process: Int, at: Location) -> edit Mapping {
  (@processes[process] else panic("the process is running"))[at.mapping]
}

fn PlainPager.page_in(edit self, process: Int, at: Location) fails Fault {
  if @mapping(process, at).written.has(at.page) or @fixed.has(at.key) { return }
  (name, image) = @libraries[at.key.0]
  if image.has_pointers(at.page) {
    @fixed[at.key] = image.fixed_page(at.page, at.key.1) catch e {
      match e {
        fixups.BrokenChain(broken) => fail :broken_chain(name, broken)
        fixups.MissingName(_) => panic("these libraries have no imports")
      }
    }
  }
}

fn PlainPager.page(self, process: Int, at: Location) -> [u8] {
  if @mapping(process, at).written.get(at.page) is some(bytes) { return bytes }
  if @fixed.get(at.key) is some(bytes) { return bytes }
  @libraries[at.key.0].1.stored_page(at.page)
}
