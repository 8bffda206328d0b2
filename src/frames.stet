// Memory for pages. Frames are cut from large slabs, so that a page has no header to look up, and
// freeing one doesn't touch its bytes, which have usually left the processor's cache by then.

import ./image { PageBits }

// A slab holds a few of the largest pages.
const slab_size = 1 << 18

// Where a frame starts, as if the slabs were laid end to end.
pub type Frame = Size

// `free` has a list of unused frames for each value of PageBits.
pub type Frames {
  slabs: List<List<u8>> = [],
  free: List<List<Frame>> = [],
  pub readonly used_count: Size = 0,
}

pub fn Frames.new() -> Frames { Frames {} }

// The frame may still hold another page's bytes, so the caller has to overwrite all of it.
pub fn Frames.allocate(edit self, page_bits: PageBits) -> Frame {
  @used_count += 1
  if edit @free.get(page_bits) is some(unused) and unused.pop() is some(frame) { return frame }

  size = 1 << page_bits
  if (@slabs.last()?.size else slab_size) + size > slab_size {
    var slab = List<u8>()

    // The first slab grows as it's used, so that a small pager stays small.
    if not @slabs.is_empty() { slab.reserve_exact(slab_size) }
    @slabs.push(slab)
  }

  last = @slabs.size - 1
  frame = last * slab_size + @slabs[last].size
  @slabs[last].grow_by(size, 0)
  frame
}

// Keeps a frame for another page of its size. Once none is in use, the slabs are freed.
pub fn Frames.release(edit self, frame: Frame, page_bits: PageBits) {
  @used_count -= 1
  if @used_count == 0 {
    self = Frames.new()
  } else {
    if @free.size <= page_bits { @free.grow_to(page_bits + 1, []) }
    @free[page_bits].push(frame)
  }
}

// Returns `size` bytes from a frame's start, or from a place inside it.
pub inline fn Frames.bytes(self, start: Size, size: Size) -> edit [u8] {
  offset = start % slab_size
  @slabs[start / slab_size][offset..offset + size]
}

pub inline fn Frames.load_le64(self, at: Int) -> u64 {
  require at >= 0

  @slabs[at / slab_size].load_le64(at % slab_size)
}

// Whether the free frames are inside the slabs, and none overlaps another or is listed twice.
pub spec fn Frames.is_valid(self) -> Bool {
  unused = @unused()
  @slabs.all(slab => slab.size <= slab_size) and every i in 0..unused.size {
    @holds(unused[i]) and every j in 0..i { are_apart(unused[i], unused[j]) }
  }
}

// Whether some bytes are inside a slab, and clear of every free frame.
pub spec fn Frames.is_in_use(self, start: Int, size: Int) -> Bool {
  @holds((start, size)) and @unused().all(frame => are_apart(frame, (start, size)))
}

// The start and the size of each free frame.
spec fn Frames.unused(self) -> List<(Int, Int)> {
  range_list(0, min(@free.size, 17))
    .flat_map(bits => @free[bits].map(frame => (Int(frame), 1 << bits)))
}

spec fn Frames.holds(self, span: (Int, Int)) -> Bool {
  (start, size) = span
  start >= 0
    and @slabs.get(start / slab_size) is some(slab)
    and start % slab_size + size <= slab.size
}

spec fn are_apart(a: (Int, Int), b: (Int, Int)) -> Bool { a.0 + a.1 <= b.0 or b.0 + b.1 <= a.0 }
