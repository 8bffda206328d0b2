// Times days of launches of a large application. Each launch starts three processes, which have its
// 600 libraries at new bases, and read and write scattered pages. The reports and a checksum of
// every read go to standard output, so that two builds can be compared, and the times go to
// standard error.
//
// The optional argument is the number of days, each of 40 launches.
import fixups { Image, LibraryId, Pager, Pointer, ProcessId }
import random { Rng }

const page_size = 4096
const library_count = 600
const launches_per_day = 40
const processes_per_launch = 3
const processes_alive = 12
const reads_per_page = 30

// Each library lands somewhere in a region of its own, so that none overlap.
const region_pages = 1 << 14
const lowest_address = 0x7f00_0000_0000

data Library { id: LibraryId, page_count: Size }

type Stopwatch { last: MonotonicTime, totals: Map<Text, Duration> = Map() }

// Charges the time since the last lap to one part of the work.
fn Stopwatch.lap(edit self, name: Str) {
  now = Clock.monotonic()
  @totals.get_or_insert(name, 0s) += now - @last
  @last = now
}

fn first_data_page(page_count: Size) -> Size { page_count * 3 / 4 }

// The last quarter of a library is data. Half of those pages are tables of nothing but pointers,
// and the others have records of mixed sizes.
fn make_pointers(page_count: Size, is_sorted: Bool, edit rng: Rng) -> List<Pointer> {
  var pointers = List<Pointer>()
  for page in first_data_page(page_count)..page_count {
    is_table = rng.chance(0.5)
    var offset = 0
    while offset < page_size {
      target = rng.below(page_count * page_size)
      pointers.push(Pointer { offset: page * page_size + offset, target })
      offset += if is_table { 8 } else { 8 * rng.between(1, 7) }
    }
  }

  if not is_sorted { rng.shuffle(edit pointers) }
  pointers
}

fn add_library(edit pager: Pager, number: Int, edit rng: Rng, edit watch: Stopwatch) -> Library {
  page_count = if number < 10 { 8192 } else { rng.between(8, 160) }
  contents = rng.bytes(page_count * page_size)
  pointers = make_pointers(page_count, number % 2 == 0, edit rng)
  watch.lap("make up the input")
  built = Image.build(contents, pointers, page_size)
  watch.lap("build")
  image = Image.open(built.bytes)
  watch.lap("open")
  Library { id: pager.add_library("lib{number}", image), page_count }
}

fn draw_bases(libraries: [Library], edit rng: Rng) -> List<u64> {
  var regions = List.filled_by(libraries.size, i => i)
  rng.shuffle(edit regions)
  List.filled_by(libraries.size, i => {
    page = regions[i] * region_pages + rng.below(region_pages - libraries[i].page_count)
    u64(lowest_address + page * page_size)
  })
}

// Touches scattered pages in the upper half of a library, and returns a checksum of what it read.
fn use_library(
  edit pager: Pager,
  process: ProcessId,
  page_count: Size,
  base: u64,
  edit rng: Rng,
) -> u64 {
  var sum = u64(0)
  for _ in 0..page_count / 8 {
    page = rng.between(page_count / 2, page_count - 1)
    start = base + u64(page * page_size)
    for _ in 0..reads_per_page {
      sum +%= pager.read_pointer(process, start + any_slot(edit rng))
    }

    if page >= first_data_page(page_count) and rng.below(50) == 0 {
      pager.write(process, start + any_slot(edit rng), sum.le_bytes())
    }
  }

  sum
}

fn any_slot(edit rng: Rng) -> u64 { rng.next() % (page_size / 8) * 8 }

fn main() -> u8 {
  days = match Env.args() {
    [] => 1
    [number] => number.to_int() else 0
    else => 0
  }

  if days < 1 {
    Log.line("usage: day [DAYS]")
    return 2
  }

  var pager = Pager.new(), rng = random.new(1), watch = Stopwatch { last: Clock.monotonic() }
  libraries = List.filled_by(library_count, i => add_library(edit pager, i, edit rng, edit watch))
  var alive = Deque<ProcessId>(), sum = u64(0)
  for launch in 1..=days * launches_per_day {
    bases = draw_bases(libraries, edit rng)
    for number in 0..processes_per_launch {
      process = pager.spawn("app{launch}.{number}")
      alive.push_back(process)
      for i, library in libraries { pager.map(process, library.id, bases[i]) }
      watch.lap("map")

      for i, library in libraries {
        sum +%= use_library(edit pager, process, library.page_count, bases[i], edit rng)
      }

      watch.lap("read and write")
    }

    while alive.size > processes_alive and alive.pop_front() is some(oldest) {
      _ = pager.exit(oldest)
    }

    if launch % 8 == 0 { pager.drop_fixed_pages() }
    watch.lap("exit and drop")

    if launch % 10 == 0 { Console.print("{pager.report()}\n{pager.usage()}") }
    watch.lap("report")
  }

  Console.print("checksum {sum.hex(16)}")
  for name, total in watch.totals { Log.line("{total.ms()} ms: {name}") }
  0
}
