import fixups { BrokenChain, BuildError, Fault, Image, Pager, Pointer, ProcessId, Usage }
import random
import ./helpers { fixed_pages, start }
import ./plain

// Four pages of 32 bytes. Pages 1 and 3 each begin with a pointer, to bytes 5 and 40.
fn sample() -> Image {
  pointers = [Pointer { offset: 32, target: 5 }, Pointer { offset: 96, target: 40 }]
  Image.build(List.filled_by(128, i => u8(i)), pointers, page_size: 32)
}

// The same, but page 1's chain goes on to page 3's slot.
fn broken_sample() -> Image {
  var file = copy sample().bytes
  file[32] = 64
  Image.open(file)
}

fn start_new(edit pager: Pager, name: Str, image: Image, base: u64) -> ProcessId {
  library = pager.add_library(name, image)
  start(edit pager, "app", [(library, base)])
}

test "a page is fixed when it's first touched, and only if it has pointers" {
  var pager = Pager.new()
  app = start_new(edit pager, "lib", sample(), 0x1000)
  expect fixed_pages(pager) == 0
  expect pager.read(app, 0x1005, 2) == [5, 6] and fixed_pages(pager) == 0
  expect pager.read(app, 0x103f, 1) == [63] and fixed_pages(pager) == 1
  expect pager.read_pointer(app, 0x1020) == 0x1005 and fixed_pages(pager) == 1
}

test "memory that's fixed on demand is the same as at load time" (seed: Int, base: u32) {
  source = plain.random_source(seed, each(8, 64, 4096), 6)
  var pager = Pager.new()
  app = start_new(edit pager, "lib", source.image(), base)
  expect pager.read(app, base, source.contents.size) == source.loaded(base)
}

test "so is memory that's read many pointers to a page, whether it's stored, fixed or private" {
  page_size = each(8, 4096, 65_536)
  source = plain.random_source(2, page_size, 8)
  base = each(u64(0x7001), u64.max_value() - u64(8 * page_size))
  var pager = Pager.new(), rng = random.new(1), expected = source.loaded(base)
  app = start_new(edit pager, "lib", source.image(), base)
  pager.write(app, base, [0xee])
  expected[0] = 0xee
  for turn in 0..16 {
    for _ in 0..30 {
      offset = turn % 8 * page_size + rng.below(page_size - 7)
      expect pager.read_pointer(app, base + u64(offset)) == expected.le64(offset)
    }
  }
}

test "processes share a fixed page only if the library is at the same address" {
  var pager = Pager.new()
  library = pager.add_library("lib", sample())
  for (base, copies) in [(u64(0x1000), 1), (0x1000, 1), (0x1001, 2), (0x1_0000_1000, 3)] {
    app = start(edit pager, "app", [(library, base)])
    expect pager.read_pointer(app, base + 32) == base + 5
    expect fixed_pages(pager) == copies
  }
}

test "different libraries with one name and one address share nothing" {
  var pager = Pager.new()
  other = Image.build(List.filled(64, u8(0)), [Pointer { offset: 32, target: 9 }], page_size: 32)
  first = start_new(edit pager, "lib", sample(), 0x1000)
  second = start_new(edit pager, "lib", other, 0x1000)
  expect pager.read_pointer(first, 0x1020) == 0x1005
  expect pager.read_pointer(second, 0x1020) == 0x1009
}

test "a page whose chain leaves it is refused every time, and the others still work" {
  var pager = Pager.new()
  app = start_new(edit pager, "lib", broken_sample(), 0x1000)
  for address in [u64(0x1020), 0x1020, 0x1019, 0x103f] {
    expect pager.read_pointer(app, address) fails :broken_chain("lib", BrokenChain {
      page: 1,
      offset: 64,
      flaw: :leaves_page,
    })
  }

  expect fixed_pages(pager) == 0 and pager.read_pointer(app, 0x1060) == 0x1028
}

test "a target can be built up to the end of the contents, and read up to the end of the last page" {
  contents = List.filled(100, u8(0))
  expect Image.build(contents, [Pointer { offset: 0, target: 101 }]) fails BuildError(e)
    and "{e}" == "the pointer at 0 leads outside the image"

  // A slot's target starts at its third byte.
  var pager = Pager.new()
  var file = copy Image.build(contents, [Pointer { offset: 0, target: 0 }]).bytes
  file.store_le16(2, 4096)
  at_end = start_new(edit pager, "lib", Image.open(file), 0x1_0000)
  expect pager.read_pointer(at_end, 0x1_0000) == 0x1_1000

  file.store_le16(2, 4097)
  past_end = start_new(edit pager, "lib", Image.open(file), 0x1_0000)
  expect pager.read_pointer(past_end, 0x1_0000) fails Fault(e)
    and "{e}" == "in lib, the chain of page 0 points outside the image, at offset 0"
}

test "a read can run from one library into the next, but not into a gap" {
  var pager = Pager.new()
  library = pager.add_library("lib", sample())
  app = start(edit pager, "app", [(library, 0x1080)])
  pager.map(app, library, 0x1000)
  expect pager.read_pointer(app, 0x107c) == 0x0302_0100_7f7e_7d7c
  expect pager.read(app, 0xfff, 2) fails :unmapped(0xfff)
  expect pager.read(app, 0x1000, 1 << 50) fails :unmapped(0x1100)
  expect pager.read(app, 0x9999, 0) == []
}

test "libraries can't overlap" {
  var pager = Pager.new()
  app = start_new(edit pager, "first", sample(), 0x1000)
  second = pager.add_library("second", sample())
  expect pager.map(app, second, each(0xf81, 0x1000, 0x107f)) fails :overlaps("first")
  pager.map(app, second, 0xf80)
  pager.map(app, second, 0x1080)
}

test "an empty library has no addresses, so it overlaps nothing" {
  var pager = Pager.new()
  empty = pager.add_library("empty", Image.build([], []))
  library = pager.add_library("lib", sample())
  app = pager.spawn("app")
  var order = [(empty, u64(0x1010)), (library, u64(0x1000))]
  if each(false, true) { order.reverse() }
  for (id, base) in order { expect pager.map(app, id, base) succeeds }
  expect pager.read(app, 0x1000, 128) == sample().load(0x1000)
  expect pager.map(app, library, 0x1008) fails :overlaps("lib")
  expect pager.report().libraries.map(described => described.users.size) == [1, 1]
}

test "addresses don't wrap around the top of memory" {
  var pager = Pager.new()
  library = pager.add_library("lib", sample())
  app = start(edit pager, "app", [(library, 0)])
  top = u64.max_value()
  expect pager.map(app, library, top - 127) fails :base_too_high
  pager.map(app, library, top - 128)
  expect pager.read(app, top - 1, 1) == [127]
  expect pager.read_pointer(app, top - 1) fails :unmapped(address) and address == top
}

test "a write is seen only by its own process" {
  var pager = Pager.new()
  library = pager.add_library("lib", sample())
  writer = start(edit pager, "app", [(library, 0x1000)])
  earlier = start(edit pager, "app", [(library, 0x1000)])
  pager.write(writer, 0x101f, [0xee, 0x77])  // This spans a page without pointers and one with.
  later = start(edit pager, "app", [(library, 0x1000)])

  expect pager.read(writer, 0x101e, 4) == [30, 0xee, 0x77, 0x10]
  for other in [earlier, later] { expect pager.read(other, 0x101e, 4) == [30, 31, 0x05, 0x10] }
  expect pager.usage() == Usage { fixed_pages: 1, private_pages: 2 }
}

test "a write that can't be finished writes nothing" {
  var pager = Pager.new()
  app = start_new(edit pager, "lib", broken_sample(), 0x1000)
  expect pager.write(app, 0x101f, [0, 0]) fails :broken_chain(_, _)
  expect pager.write(app, 0x107f, [0, 0]) fails :unmapped(0x1080)
  expect pager.read(app, 0x101f, 1) == [31] and pager.read(app, 0x107f, 1) == [127]
  expect pager.usage().private_pages == 0
}

test "a dropped page comes back the same, whichever process touches it next" {
  var pager = Pager.new()
  library = pager.add_library("lib", sample())
  first = start(edit pager, "app", [(library, 0x1000)])
  second = start(edit pager, "app", [(library, 0x1000)])
  for reader in [first, second, first] {
    expect pager.read(reader, 0x1000, 128) == sample().load(0x1000)
    expect pager.drop_page(first, 0x1030) and fixed_pages(pager) == 1
    expect not pager.drop_page(second, 0x1030)
  }

  pager.drop_fixed_pages()
  expect fixed_pages(pager) == 0
  expect pager.read(second, 0x1000, 128) == sample().load(0x1000)
}

test "dropping pages never loses a write" {
  var pager = Pager.new()
  app = start_new(edit pager, "lib", sample(), 0x1000)
  pager.write(app, 0x1028, [0xee])
  expect not pager.drop_page(app, 0x1028)
  pager.drop_fixed_pages()
  expect pager.read(app, 0x1020, 9) == [0x05, 0x10, 0, 0, 0, 0, 0, 0, 0xee]
  expect pager.usage() == Usage { fixed_pages: 0, private_pages: 1 }
}

test "a shared page stays until the last of its processes exits" {
  var pager = Pager.new()
  library = pager.add_library("lib", sample())
  first = start(edit pager, "app", [(library, 0x1000)])
  second = start(edit pager, "app", [(library, 0x1000)])
  pager.write(first, 0x1020, [0xee])
  expect pager.exit(first) and pager.usage() == Usage { fixed_pages: 1, private_pages: 0 }
  expect not pager.exit(first) and pager.read_pointer(second, 0x1020) == 0x1005
  expect pager.exit(second) and pager.usage() == Usage { fixed_pages: 0, private_pages: 0 }
}

test "an ended process's id doesn't reach the process that replaces it" {
  var pager = Pager.new()
  library = pager.add_library("lib", sample())
  ended = start(edit pager, "app", [(library, 0x1000)])
  _ = pager.exit(ended)
  _ = start(edit pager, "app", [(library, 0x1000)])
  expect pager.read(ended, 0x1000, each(0, 1)) fails :no_such_process
  expect pager.write(ended, 0x1000, List.filled(each(0, 1), u8(0))) fails :no_such_process
  expect pager.read_pointer(ended, 0x1000) fails :no_such_process
  expect pager.drop_page(ended, 0x1000) fails :no_such_process
  expect pager.map(ended, library, 0x2000) fails :no_such_process
}
