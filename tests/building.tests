import fixups { BuildError, Pointer }
import random
import ./plain { Source }

fn expect_as_plain(source: Source) {
  expected = source.file() catch refusal {
    expect source.image() fails BuildError(e) and e == refusal
    return
  }

  expect source.image().bytes == expected
}

test "building agrees with a plain builder" (seed: Int, page_count: u8) {
  expect_as_plain(plain.random_source(seed, each(8, 16, 128), page_count % 16))
}

test "it agrees at real page sizes, whether the pointers are sorted, nearly so or shuffled" {
  var source = plain.random_source(1, each(4096, 65_536), 4), rng = random.new(1)
  source.pointers.sort_by(pointer => pointer.offset)
  expect_as_plain(source)
  source.pointers.swap(0, 1)
  expect_as_plain(source)
  rng.shuffle(edit source.pointers)
  expect_as_plain(source)
  source.pointers.truncate(10)
  expect_as_plain(source)
}

test "it refuses the same pointer as a plain builder, for the same reason" (seed: Int) {
  var source = plain.random_source(seed, each(16, 128), 4), rng = random.new(seed)
  source.contents.extend(rng.bytes(rng.below(12)))
  size = source.contents.size
  for _ in 0..=rng.below(3) {
    near = rng.choice(source.pointers)?.offset else 0
    offsets = [near, near +% rng.between(-8, 8), rng.between(-2, size + 2), Int.min_value()]
    targets = [0, 1, 2, size, size, size + 1, -1, 1 << 48]
    stray = Pointer { offset: offsets[rng.below(4)], target: targets[rng.below(8)] }
    source.pointers.insert(rng.below(source.pointers.size + 1), stray)
    expect_as_plain(source)
  }
}

test "a library that's large enough to be copied keeps its contents" {
  size = (2 << 20) + 3
  pointers = [size - 11, 5].map(offset => Pointer { offset, target: size })
  expect_as_plain(Source { contents: random.new(1).bytes(size), pointers, page_size: 4096 })
}
