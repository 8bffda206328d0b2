import fixups { BaseTooHigh, BrokenChain, Image, Import, MissingName, Pointer }
import random
import ./plain

test "loading agrees with a classic loader" (seed: Int, base: u64, page_count: u8) {
  source = plain.random_source(seed, each(8, 16, 64), page_count)
  if i128(base) + source.contents.size < i128(1) << 64 {
    expect source.image().load(base) == source.loaded(base)
  } else {
    expect source.image().load(base) fails BaseTooHigh { .. }
  }
}

test "real page sizes agree with it too" {
  source = plain.random_source(1, each(4096, 16_384, 65_536), 8)
  expect Image.open(source.image().bytes).load(0x7f12_3456_0000) == source.loaded(0x7f12_3456_0000)
}

test "a chain can cross the largest page in one step, or start in its last slot" {
  pointers = [0, 65_528, 131_064].map(offset => Pointer { offset, target: 131_072 - offset })
  source = plain.Source { contents: List.filled(131_072, u8(7)), pointers, page_size: 65_536 }
  expect source.image().load(0x1000) == source.loaded(0x1000)
}

test "an image can land as high as its end has an address" {
  image = Image.build(List.filled(16, u8(0)), [Pointer { offset: 0, target: 16 }], page_size: 16)
  expect image.load(u64.max_value() - 16).le64(0) == u64.max_value()
  expect image.load(u64.max_value() - 15) fails BaseTooHigh(e)
    and "{e}" == "the image doesn't fit in memory at 0xfffffffffffffff0"
}

test "a chain that runs into the next page's slot is rejected" {
  pointers = [16, 32].map(offset => Pointer { offset, target: 0 })
  var file = copy Image.build(List.filled(48, u8(0)), pointers, page_size: 16).bytes
  file[16] = 16
  image = Image.open(file)
  expect image.load(0) fails BrokenChain { page: 1, offset: 16, flaw: :leaves_page }
  expect image.verify() fails BrokenChain(broken)
    and "{broken}" == "the chain of page 1 leaves its page, at offset 16"
}

test "of several broken pages, verify and load both name the first" {
  pointers = [0, 16, 32].map(offset => Pointer { offset, target: 0 })
  var file = copy Image.build(List.filled(48, u8(0)), pointers, page_size: 16).bytes
  for offset in [16, 32] { file[offset] = 3 }
  image = Image.open(file)
  message = "the chain of page 1 has slots that overlap, at offset 3"
  expect image.verify() fails BrokenChain(e) and "{e}" == message
  expect image.load(0) fails BrokenChain(e) and "{e}" == message
}

test "damage to any byte of the pages or the index is treated as a plain reader treats it" {
  good = plain.random_source(each(0..4), 32, 4).image().bytes
  for at in 0..good.size - 13 {
    for byte in [u8(0), 1, 7, 8, 9, 16, 24, 25, 128, 129, 255] {
      var file = copy good
      file[at] = byte
      image = Image.open(file)
      pages = [0, 1, 2, 3].filter_map(page => plain.read_page(file, 32, page, 0x7000))
      if pages.size == 4 {
        image.verify()
        expect image.load(0x7000) == pages.flat_map(page => page)
      } else {
        expect image.verify() fails BrokenChain { .. }
        expect image.load(0x7000) fails BrokenChain { .. }
      }
    }
  }
}

test "each page has its own index entry, even where its number needs more than 16 bits" {
  // Each of these pages has its chain somewhere else than the page 65,536 before it, or has none.
  slots = [(0, 0), (1, 8), (65_535, 3), (65_536, 8), (65_538, 0)]
  pointers = slots.map(((page, offset)) => Pointer { offset: page * 16 + offset, target: page })
  contents = random.new(1).bytes(65_540 * 16)
  source = plain.Source { contents, pointers, page_size: 16 }
  expect Image.open(source.image().bytes).load(0x7001) == source.loaded(0x7001)
}

// Page 0 imports z and then a, around a pointer. Page 1 imports m.
fn importer() -> Image {
  imports = [(32, "m"), (19, "a"), (0, "z")].map(((offset, name)) => Import { offset, name })
  Image.build(List.filled(64, u8(7)), [Pointer { offset: 8, target: 64 }], 32, imports: imports)
}

test "an import's slot becomes the address that's given for its name" {
  addresses = Map<Text, u64>.of_pairs([("a", 0), ("z", u64.max_value()), ("m", 5), ("spare", 6)])
  memory = importer().load(0x1000, addresses)
  expect [0, 8, 19, 32].map(at => memory.load_le64(at)) == [u64.max_value(), 0x1040, 0, 5]
  expect memory[16..19] == [7, 7, 7]
  expect importer().fixed_page(1, 0x1000, addresses) == memory[32..]
}

test "a page only needs its own names, and fails for the missing one at the lowest offset" {
  image = importer()
  expect image.verify() succeeds
  expect image.load(0) fails MissingName(e) and "{e}" == "page 0 imports z, which is missing"
  only_m = Map<Text, u64>.of_pairs([("m", 5)])
  expect image.fixed_page(0, 0, only_m) fails MissingName { page: 0, name: "z" }
  expect image.fixed_page(1, 0, only_m) succeeds
}

test "a slot that stands for no name makes a bad chain, which is preferred to a missing name" {
  var file = copy importer().bytes
  file[21] = 64 + 4
  image = Image.open(file)
  broken = BrokenChain { page: 0, offset: 19, flaw: :target_outside_image }
  expect image.verify() fails BrokenChain(e) and e == broken
  expect image.load(0) fails BrokenChain(e) and e == broken
}

test "loading with imports agrees with a classic loader" (seed: Int, base: u32, size: u8) {
  page_size = each(8, 64, 512)
  var source = plain.random_source(seed, page_size, size % 8), rng = random.new(seed)
  source.contents.extend(rng.bytes(size % 5))
  source.add_names(edit rng)
  addresses = Map.of(plain.names, name => (copy name, rng.next()))
  var expected = source.loaded(base, addresses)
  expected.grow_to(expected.size.round_up(page_size), 0)
  expect Image.open(source.image().bytes).load(base, addresses) == expected
}
