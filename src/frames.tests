import random

test "frames of any sizes never overlap, as they're released and used again" {
  var rng = random.new(each(0..3)), frames = Frames<Int>.new(), held = List<(Frame, PageBits, u8)>()
  for step in 0..250 {
    page_bits = PageBits([3, 4, 12, 15, 16][rng.below(5)])
    frame = frames.allocate(page_bits, proof_only(step))
    frames.edit_bytes(frame, 1 << page_bits, (edit bytes) => bytes.fill(u8(step)))
    held.push((frame, page_bits, u8(step)))
    if rng.chance(0.4) {
      (released, released_bits, _) = held.swap_remove(rng.below(held.size))
      frames.release(released, released_bits)
    }
  }

  expect frames.used_count == held.size and frames.slabs.size > 2
  for (frame, page_bits, mark) in held {
    expect frames.bytes(frame, 1 << page_bits) == List.filled(1 << page_bits, mark)
    frames.release(frame, page_bits)
  }

  expect frames.slabs.is_empty()
}

test "a released frame is used before any new memory" {
  var frames = Frames<Int>.new()
  first = frames.allocate(12, proof_only(0))
  _ = frames.allocate(12, proof_only(0))
  frames.release(first, 12)
  expect frames.allocate(12, proof_only(0)) == first
}

test "only slabs with a frame in use have memory, whatever was released" (seed: Int) {
  var rng = random.new(seed), frames = Frames<Int>.new(), held = List<(Frame, PageBits, u8)>()
  var most_held = 0
  for step in 0..200 {
    // The frames in use grow and shrink in turn.
    if held.is_empty() or rng.chance(if step / 40 % 2 == 0 { 0.8 } else { 0.25 }) {
      page_bits = PageBits([3, 12, 15, 16, 16][rng.below(5)])
      frame = frames.allocate(page_bits, proof_only(step))
      frames.write(frame, (1 << page_bits) - 1, [u8(step)])
      held.push((frame, page_bits, u8(step)))
    } else {
      (frame, page_bits, mark) = held.swap_remove(rng.below(held.size))
      expect frames.bytes(frame + (1 << page_bits) - 1, 1) == [mark]
      frames.release(frame, page_bits)
    }

    in_use = Set.of(held.map(one => one.0 / slab_size))
    expect frames.slabs.count(slab => not slab.is_empty()) == in_use.size

    // The places of slabs that have gone are used again.
    most_held = max(most_held, in_use.size)
    expect frames.slabs.size <= most_held
  }
}
