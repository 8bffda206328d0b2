import random

test "a real image reads as it loads, whatever is read, written and dropped first" (seed: Int) {
  pointers = [0, 8, 19, 48, 56].map(offset => Pointer { offset, target: 64 - offset })
  image = Image.build(List.filled_by(64, i => u8(i)), pointers, page_size: 16)
  base = u64(0x7001)

  // The law would hold trivially for an image that couldn't be loaded.
  expect image.load(base) succeeds

  // Each new pager gives its first process the same id, so this is the one that the law starts.
  var other = Pager.new(), rng = random.new(seed)
  process = other.spawn("app")
  history = List.filled_by(rng.below(40), _ => {
    address = base + u64(rng.below(64))
    calls: List<Call> = [
      :read(process, address, rng.below(24)),
      :read_pointer(process, address),
      :drop_page(process, address),
      :drop_fixed_pages,
    ]

    if rng.chance(0.05) {
      Call.write(process, address, rng.bytes(3))
    } else {
      calls[rng.below(calls.size)]
    }
  })

  for offset in 0..64 {
    expect pager_matches_load(Pager.new(), image, base, history, offset)
  }
}
