// Memory for pages. Frames are cut from large slabs, so that a page has no header to look up, and
// freeing one doesn't touch its bytes, which have usually left the processor's cache by then.

must only panic explicitly

import ./image { PageBits }

// A slab holds a few of the largest pages.
const slab_size = 1 << 18

// Where a frame starts, as if the slabs were laid end to end.
pub type Frame = Size

// With any more, a Frame wouldn't fit in a Size. No machine has that much memory.
const max_slabs = (1 << 56) / slab_size

// `free` has a list of unused frames for each value of PageBits. For proofs, `cut` has the size of
// every frame that's been cut from the slabs, and `owners` says which page each one in use is for.
pub type Frames<Owner: Plain> {
  slabs: List<List<u8>> = [],
  free: List<List<Frame>> = [],
  pub readonly used_count: Size = 0,
  cut: ProofOnly<SpecMap<Frame, PageBits>> = proof_only(SpecMap<Frame, PageBits>()),
  pub readonly owners: ProofOnly<SpecMap<Frame, Owner>> = proof_only(SpecMap<Frame, Owner>()),
}
  // Each frame is inside a slab, and no two overlap.
  claim @slabs.size <= max_slabs
  claim every slab in @slabs { slab.size <= slab_size }
  claim every frame: Frame {
    if @cut.get(frame) is some(bits) { is_inside(@slabs, frame, 1 << bits) }
  }
  claim every frame: Frame {
    every later: Frame {
      if frame < later and @cut.has(later) and @cut.get(frame) is some(bits) {
        frame + (1 << bits) <= later
      }
    }
  }
  // A frame is never both free and in use, or free twice.
  claim every frame: Frame {
    if @owners.has(frame) { @cut.has(frame) }
  }
  claim every bits, unused in @free {
    every i, frame in unused {
      @cut.get(frame) == bits and not @owners.has(frame) and every j in 0..i { unused[j] != frame }
    }
  }
  // No memory leaks. The slabs hold nothing but frames, and each is in use or free at its own size.
  claim @slabs.sum(slab => slab.size) == @cut.entry_list().sum(entry => 1 << entry.value)
  claim every frame: Frame {
    if @cut.get(frame) is some(bits) and not @owners.has(frame) {
      bits < @free.size and @free[bits].has(frame)
    }
  }
  claim @used_count == @owners.size()
  claim if @used_count == 0 { @slabs.is_empty() }
  // A slab only keeps its memory while one of its frames is in use.
  claim every number, slab in @slabs {
    slab.is_empty() or any frame: Frame { @owners.has(frame) and frame / slab_size == number }
  }

pub fn Frames.new() -> Frames<Owner> {
  claim result.owners.is_empty()

  Frames {}
}

// The frame may still hold another page's bytes, so the caller has to overwrite all of it.
pub fn Frames.allocate(edit self, page_bits: PageBits, owner: ProofOnly<Owner>) -> Frame {
  claim not (old @owners).has(result)
    and identical(@owners, (old @owners).with_entry(result, owner))
  claim @contents(result).size == 1 << page_bits
  claim @keeps_others(old self, result)

  // The slabs only grow if every frame of this size is in use.
  claim (old @cut).has(result) or every frame: Frame {
    if (old @cut).get(frame) == page_bits { (old @owners).has(frame) }
  }

  @used_count += 1
  if edit @free.get(page_bits) is some(unused) and unused.pop() is some(frame) {
    @owners = proof_only(@owners.with_entry(frame, owner))
    return frame
  }

  size = 1 << page_bits
  if (@slabs.last()?.size else slab_size) + size > slab_size {
    if @slabs.size == max_slabs { panic("out of memory") }
    var slab = List<u8>()

    // The first slab grows as it's used, so that a small pager stays small.
    if not @slabs.is_empty() { slab.reserve_exact(slab_size) }
    @slabs.push(slab)
  }

  last = @slabs.size - 1
  frame: Frame = last * slab_size + @slabs[last].size
  @slabs[last].grow_by(size, 0)
  @cut = proof_only(@cut.with_entry(frame, page_bits))
  @owners = proof_only(@owners.with_entry(frame, owner))
  frame
}

// Keeps a frame for another page of its size. Once none is in use, the slabs are freed.
pub fn Frames.release(edit self, frame: Frame, page_bits: PageBits) {
  proved require @owners.has(frame) and @contents(frame).size == 1 << page_bits
  claim @used_count == old @used_count - 1
  claim every other: Frame {
    identical(@owners.get(other), if other == frame { none } else { (old @owners).get(other) })
  }

  claim @keeps_others(old self, frame)

  @used_count -= 1
  if @used_count == 0 {
    self = Frames.new()
  } else {
    if @free.size <= page_bits { @free.grow_to(page_bits + 1, []) }
    @free[page_bits].push(frame)
    @owners = proof_only(@owners.without(frame))
  }
}

// Returns `size` bytes from a frame's start, or from a place inside it.
pub inline fn Frames.bytes(self, start: Size, size: Size) -> [u8] {
  proved require is_inside(@slabs, start, size)

  offset = start % slab_size
  @slabs[start / slab_size][offset..offset + size]
}

// Lets a function change the same bytes.
pub inline fn Frames.edit_bytes<Owner: Plain, E>(
  edit self,
  start: Size,
  size: Size,
  change: fn(edit [u8]) fails E,
) fails E {
  require start / slab_size < @slabs.size,
    start % slab_size + size <= @slabs[start / slab_size].size

  offset = start % slab_size
  change(edit @slabs[start / slab_size][offset..offset + size])
}

// Overwrites part of a frame.
pub fn Frames.write(edit self, frame: Frame, offset: Size, bytes: [u8]) {
  spec before = (old self).contents(frame)
  proved require offset < before.size and offset + bytes.size <= before.size
  claim identical(@owners, old @owners) and @keeps_others(old self, frame)
  claim @contents(frame) == before[..offset] + bytes + before[offset + bytes.size..]

  @edit_bytes(frame + offset, bytes.size, (edit part) => part.copy_from(bytes))
}

pub inline fn Frames.load_le64(self, at: Int) -> u64 {
  require at >= 0
  proved require is_inside(@slabs, at, 8)

  @slabs[at / slab_size].load_le64(at % slab_size)
}

// All of a frame's bytes.
pub spec fn Frames.contents(self, frame: Frame) -> [u8] {
  bits = @cut.get(frame) else return []
  if not is_inside(@slabs, frame, 1 << bits) { return [] }
  @slabs[frame / slab_size][frame % slab_size..frame % slab_size + (1 << bits)]
}

// Whether each frame that was in use has the same bytes as before, apart from one.
pub spec fn Frames.keeps_others(self, before: Frames<Owner>, changed: Frame) -> Bool {
  every other: Frame {
    if other != changed and before.owners.has(other) { @contents(other) == before.contents(other) }
  }
}

spec fn is_inside(slabs: [List<u8>], start: Int, size: Int) -> Bool {
  0 <= start
    and start / slab_size < slabs.size
    and start % slab_size + size <= slabs[start / slab_size].size
}
