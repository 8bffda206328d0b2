// Memory for pages. Frames are cut from large slabs, so that a page has no header to look up, and
// freeing one doesn't touch its bytes, which have usually left the processor's cache by then.

must only panic explicitly

import ./image { PageBits }

// A slab holds a few of the largest pages.
const slab_size = 1 << 18

// Where a frame starts, as if the slabs were laid end to end.
pub type Frame = Size

// With any more, a Frame wouldn't fit in a Size. No machine has that much memory.
const max_slabs = (1 << 56) / slab_size

// A slab is emptied once none of its frames is in use, as counted by `used_in`. New frames are cut
// from the `current` one, and the other empty ones are `vacant`. `free` has the unused frames for
// each value of PageBits, by slab. For proofs, `cut` has the size of every frame in the slabs, and
// `owners` says which page each one in use is for.
pub type Frames<Owner: Plain> {
  slabs: List<List<u8>> = [],
  used_in: List<Size> = [],
  current: Size = 0,
  vacant: List<Size> = [],
  free: List<Map<Size, List<Frame>>> = [],
  pub readonly used_count: Size = 0,
  cut: ProofOnly<SpecMap<Frame, PageBits>> = proof_only(SpecMap<Frame, PageBits>()),
  pub readonly owners: ProofOnly<SpecMap<Frame, Owner>> = proof_only(SpecMap<Frame, Owner>()),
}
  // Each frame is inside a slab, and no two overlap.
  claim @slabs.size <= max_slabs
  claim every slab in @slabs { slab.size <= slab_size }
  claim every frame: Frame {
    if @cut.get(frame) is some(bits) { is_inside(@slabs, frame, 1 << bits) }
  }
  claim every frame: Frame {
    every later: Frame {
      if frame < later and @cut.has(later) and @cut.get(frame) is some(bits) {
        frame + (1 << bits) <= later
      }
    }
  }
  // A frame is never both free and in use, or free twice.
  claim every frame: Frame {
    if @owners.has(frame) { @cut.has(frame) }
  }
  claim every bits, by_slab in @free {
    every number: Size {
      if by_slab.get(number) is some(unused) {
        unused.size > 0 and every i, frame in unused {
          frame / slab_size == number
            and @cut.get(frame) == bits
            and not @owners.has(frame)
            and every j in 0..i { unused[j] != frame }
        }
      }
    }
  }
  // No memory leaks. The slabs hold nothing but frames, and each is in use or free at its own size.
  claim every at: Size {
    if is_inside(@slabs, at, 1) {
      any frame: Frame {
        @cut.get(frame) is some(bits) and frame <= at < frame + (1 << bits)
      }
    }
  }
  claim every frame: Frame {
    if @cut.get(frame) is some(bits) and not @owners.has(frame) {
      bits < @free.size and @free[bits].get(frame / slab_size) is some(unused) and unused.has(frame)
    }
  }
  claim @used_in.size == @slabs.size and every number, count in @used_in {
    count == @owners.entry_list().count(entry => entry.key / slab_size == number)
  }
  claim @slabs.is_empty() or @current < @slabs.size
  claim every j, number in @vacant {
    number < @slabs.size
      and number != @current
      and @slabs[number].is_empty()
      and every i in 0..j { @vacant[i] != number }
  }
  claim @used_count == @owners.size()
  claim if @used_count == 0 { @slabs.is_empty() }
  // A slab only keeps its memory while one of its frames is in use.
  claim every number, slab in @slabs {
    slab.is_empty() or any frame: Frame { @owners.has(frame) and frame / slab_size == number }
  }

pub fn Frames.new() -> Frames<Owner> {
  claim result.owners.is_empty()

  Frames {}
}

// The frame may still hold another page's bytes, so the caller has to overwrite all of it.
pub fn Frames.allocate(edit self, page_bits: PageBits, owner: ProofOnly<Owner>) -> Frame {
  claim not (old @owners).has(result)
    and identical(@owners, (old @owners).with_entry(result, owner))
  claim @contents(result).size == 1 << page_bits
  claim @keeps_others(old self, result)

  // The slabs only grow if every frame of this size is in use.
  claim (old @cut).has(result) or every frame: Frame {
    if (old @cut).get(frame) == page_bits { (old @owners).has(frame) }
  }

  @used_count += 1
  if edit @free.get(page_bits) is some(by_slab) and not by_slab.is_empty() {
    number = by_slab.key_at(by_slab.size - 1)
    edit unused = by_slab.value_at(by_slab.size - 1)
    frame = unused.pop() else never
    if unused.is_empty() { by_slab.swap_remove(number) }
    @used_in[number] += 1
    @owners = proof_only(@owners.with_entry(frame, owner))
    return frame
  }

  size = 1 << page_bits
  if (@slabs.get(@current)?.size else slab_size) + size > slab_size {
    @current = @vacant.pop() else @slabs.size
    if @current == @slabs.size {
      if @slabs.size == max_slabs { panic("out of memory") }
      @slabs.push([])
      @used_in.push(0)
    }
  }

  // The first slab grows as it's used, so that a small pager stays small.
  edit slab = @slabs[@current]
  if slab.is_empty() and @current > 0 { slab.reserve_exact(slab_size) }
  frame: Frame = @current * slab_size + slab.size
  slab.grow_by(size, 0)
  @used_in[@current] += 1
  @cut = proof_only(@cut.with_entry(frame, page_bits))
  @owners = proof_only(@owners.with_entry(frame, owner))
  frame
}

// Keeps a frame for another page of its size, or frees its slab if no other there is in use.
pub fn Frames.release(edit self, frame: Frame, page_bits: PageBits) {
  proved require @owners.has(frame) and @contents(frame).size == 1 << page_bits
  claim @used_count == old @used_count - 1
  claim every other: Frame {
    identical(@owners.get(other), if other == frame { none } else { (old @owners).get(other) })
  }

  claim @keeps_others(old self, frame)

  @used_count -= 1
  if @used_count == 0 {
    self = Frames.new()
    return
  }

  number = frame / slab_size
  @owners = proof_only(@owners.without(frame))
  @used_in[number] -= 1
  if @used_in[number] > 0 {
    if @free.size <= page_bits { @free.grow_to(page_bits + 1, Map()) }
    @free[page_bits].get_or_insert(number, []).push(frame)
  } else {
    for edit by_slab in @free { by_slab.swap_remove(number) }
    @slabs[number] = []
    if number != @current { @vacant.push(number) }
    @cut = proof_only(@cut.filter((other, _) => other / slab_size != number))
  }
}

// Returns `size` bytes from a frame's start, or from a place inside it.
pub inline fn Frames.bytes(self, start: Size, size: Size) -> [u8] {
  proved require is_inside(@slabs, start, size)

  offset = start % slab_size
  @slabs[start / slab_size][offset..offset + size]
}

// Lets a function change the same bytes.
pub inline fn Frames.edit_bytes<Owner: Plain, E>(
  edit self,
  start: Size,
  size: Size,
  change: fn(edit [u8]) fails E,
) fails E {
  require start / slab_size < @slabs.size,
    start % slab_size + size <= @slabs[start / slab_size].size

  offset = start % slab_size
  change(edit @slabs[start / slab_size][offset..offset + size])
}

// Overwrites part of a frame.
pub fn Frames.write(edit self, frame: Frame, offset: Size, bytes: [u8]) {
  spec before = (old self).contents(frame)
  proved require offset < before.size and offset + bytes.size <= before.size
  claim identical(@owners, old @owners) and @keeps_others(old self, frame)
  claim @contents(frame) == before[..offset] + bytes + before[offset + bytes.size..]

  @edit_bytes(frame + offset, bytes.size, (edit part) => part.copy_from(bytes))
}

pub inline fn Frames.load_le64(self, at: Int) -> u64 {
  require at >= 0
  proved require is_inside(@slabs, at, 8)

  @slabs[at / slab_size].load_le64(at % slab_size)
}

// All of a frame's bytes.
pub spec fn Frames.contents(self, frame: Frame) -> [u8] {
  bits = @cut.get(frame) else return []
  if not is_inside(@slabs, frame, 1 << bits) { return [] }
  @slabs[frame / slab_size][frame % slab_size..frame % slab_size + (1 << bits)]
}

// Whether each frame that was in use has the same bytes as before, apart from one.
pub spec fn Frames.keeps_others(self, before: Frames<Owner>, changed: Frame) -> Bool {
  every other: Frame {
    if other != changed and before.owners.has(other) { @contents(other) == before.contents(other) }
  }
}

spec fn is_inside(slabs: [List<u8>], start: Int, size: Int) -> Bool {
  0 <= start
    and start / slab_size < slabs.size
    and start % slab_size + size <= slabs[start / slab_size].size
}
