// Times the start of a large application, with its pointers fixed at load time and on demand. It
// also checks every byte of both against a classic loader, which has a list of the pointers.
//
// The optional arguments are the number of libraries, and the number of pages in each.
import fixups { Image, LibraryId, Pager, Pointer, ProcessId }
import random
import ./timing { timed }

const page_size = 4096

// A start touches one page in this many.
const touch_stride = 21

data Source { contents: List<u8>, pointers: List<Pointer>, base: u64 }

// The last quarter of a library is data. Half of those pages are tables of nothing but pointers,
// and the others have records of mixed sizes.
fn make_source(number: Int, page_count: Size) -> Source {
  var rng = random.new(number), pointers = List<Pointer>()
  size = page_count * page_size
  for page in page_count * 3 / 4..page_count {
    var offset = 0
    while offset < page_size {
      pointers.push(Pointer { offset: page * page_size + offset, target: rng.below(size) })
      offset += if page % 2 == 0 { 8 } else { 8 * rng.between(1, 7) }
    }
  }

  Source { contents: rng.bytes(size), pointers, base: u64((number + 1) * 2 * size) }
}

fn load_classic(source: Source) -> List<u8> {
  var memory = copy source.contents
  for pointer in source.pointers {
    memory.store_le64(pointer.offset, source.base + u64(pointer.target))
  }

  memory
}

fn start(edit pager: Pager, libraries: [LibraryId], sources: [Source]) -> ProcessId {
  process = pager.spawn("app")
  for i, library in libraries { pager.map(process, library, sources[i].base) }
  process
}

// Reads a word of one page in every `stride`, and returns a checksum of them.
fn touch(edit pager: Pager, process: ProcessId, sources: [Source], stride: Int) -> u64 {
  require stride > 0

  var sum = u64(0)
  for source in sources {
    for offset in 0..source.contents.size by stride * page_size {
      sum ^= pager.read_pointer(process, source.base + u64(offset))
    }
  }

  sum
}

fn time_loading(images: [Image], sources: [Source], expected: [List<u8>]) {
  (loaded, _) = timed("at load time, from the chains", () => {
    List.filled_by(images.size, i => images[i].load(sources[i].base))
  })

  if loaded != expected { panic("loading differs from the classic loader") }
}

// Reads from a page that's already been fixed, a million times.
fn reread(edit pager: Pager, process: ProcessId, source: Source) -> u64 {
  var sum = u64(0)
  for i in 0..1_000_000 {
    sum +%= pager.read_pointer(process, source.base + u64(source.contents.size - 8 - i % 512 * 8))
  }

  sum
}

fn main() -> u8 {
  [library_count, page_count] = match Env.args() {
    [] => [500, 256]
    [a, b] => [a.to_int() else 0, b.to_int() else 0]
    else => [0, 0]
  }

  if library_count < 1 or page_count < 1 {
    Log.line("usage: bench [LIBRARIES PAGES_IN_EACH]")
    return 2
  }

  sources = List.filled_by(library_count, number => make_source(number, page_count))
  pointer_count = sources.sum(source => source.pointers.size)
  page_total = library_count * page_count
  Console.print("{page_total.with_commas()} pages, with {pointer_count.with_commas()} pointers")

  (images, _) = timed("build the images", () => {
    sources.map(source => Image.build(source.contents, source.pointers, page_size))
  })

  _ = timed("verify every chain", () => {
    for image in images { image.verify() }
  })

  (expected, _) = timed("at load time, from a list of pointers", () => sources.map(load_classic))
  time_loading(images, sources, expected)

  var pager = Pager.new(), libraries = List<LibraryId>()
  for image in take images { libraries.push(pager.add_library("lib", image)) }
  (first, _) = timed("on demand: map every library", () => start(edit pager, libraries, sources))
  _ = timed(
    "on demand: touch one page in {touch_stride}",
    () => touch(edit pager, first, sources, touch_stride),
  )
  _ = timed("on demand: touch all the rest", () => touch(edit pager, first, sources, 1))
  _ = timed("on demand: start a second process, and touch every page", () => {
    second = start(edit pager, libraries, sources)
    touch(edit pager, second, sources, 1)
  })

  _ = timed(
    "on demand: read a million pointers from one page",
    () => reread(edit pager, first, sources[0]),
  )
  _ = timed("on demand: drop every fixed page", () => pager.drop_fixed_pages())
  _ = timed("on demand: touch every page again", () => touch(edit pager, first, sources, 1))
  (report, _) = timed("on demand: make the report", () => "{pager.report()}")

  for i, source in sources {
    if pager.read(first, source.base, source.contents.size) != expected[i] {
      panic("paging differs from the classic loader")
    }
  }

  Console.print("All bytes agree. The report starts: {report.cut('\n').0}")
  0
}
