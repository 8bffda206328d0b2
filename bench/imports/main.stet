// Times a large application whose libraries import from each other, and checks every import that it
// reads. The counts of pages go to standard output, and the times to standard error.
import fixups { Export, Image, Import, LibraryId, Pager, ProcessId }

const page_size = 4096
const library_count = 600
const page_count = 4
const process_count = 12

// Each library exports a name for each of its slots, and each slot is an import.
const slot_count = page_count * page_size / 8

fn timed<T: Owned, E>(label: Str, work: fn() -> T fails E) -> T fails E {
  start = Clock.monotonic()
  answer = work()
  Log.line("{(Clock.monotonic() - start).ms()} ms: {label}")
  answer
}

// A page imports from 64 libraries.
fn supplier_of(library: Int, slot: Int) -> Int { (library + slot / 8) % library_count }

// Every other process has moved library 0.
fn base_of(library: Int, process: Int) -> u64 {
  u64(if library == 0 and process % 2 == 1 { 1 << 40 } else { (library + 1) << 20 })
}

fn build(library: Int) -> Image {
  exports =
    List.filled_by(slot_count, slot => Export { name: "lib{library}_f{slot}", offset: slot })
  imports = List.filled_by(slot_count, slot => {
    Import { offset: 8 * slot, name: "lib{supplier_of(library, slot)}_f{slot}" }
  })

  contents = List.filled(page_count * page_size, u8(0))
  Image.open(Image.build(contents, [], page_size, exports, imports).bytes)
}

fn start(edit pager: Pager, libraries: [LibraryId], number: Int) -> ProcessId {
  process = pager.spawn("app{number}")
  for i, library in libraries { pager.map(process, library, base_of(i, number)) }
  process
}

// Reads the first few slots of every page. Each read is from another page than the last.
fn read_slots(edit pager: Pager, processes: [ProcessId], per_page: Int) {
  for number, process in processes {
    for library in 0..library_count {
      for turn in 0..per_page * page_count {
        slot = turn % page_count * (page_size / 8) + turn / page_count
        seen = pager.read_pointer(process, base_of(library, number) + u64(8 * slot))
        if seen != base_of(supplier_of(library, slot), number) + u64(slot) {
          panic("an import doesn't lead to its supplier")
        }
      }
    }
  }
}

// Loads a plug-in, writes to a page whose imports lead into the application, and unloads it again.
fn cycle_plugin(edit pager: Pager, process: ProcessId, plugin: LibraryId, times: Int) {
  base = base_of(library_count, 0)
  for _ in 0..times {
    pager.map(process, plugin, base)
    if pager.read_pointer(process, base) != base_of(0, 0) { panic("an old write has survived") }
    pager.write(process, base, [0xff])
    pager.unmap(process, plugin, base)
  }
}

fn main() {
  var pager = Pager.new()
  images = timed("build and open", () => List.filled_by(library_count, i => build(i)))
  libraries =
    timed("add", () => List.filled_by(library_count, i => pager.add_library("lib{i}", images[i])))
  processes =
    timed("map", () => List.filled_by(process_count, i => start(edit pager, libraries, i)))
  timed("touch each page", () => read_slots(edit pager, processes, 1))
  timed("read each import", () => read_slots(edit pager, processes, page_size / 8))

  missing = timed("list missing imports", () => pager.missing_imports(processes[0]))
  report = timed("report", () => pager.report())
  needed = report.libraries.sum(library => library.pages_needed())
  Console.print("{missing.size} missing, {pager.usage().fixed_pages} fixed, {needed} needed")

  plugin = pager.add_library("plugin", build(library_count))
  timed(
    "load and unload a plug-in 1,000 times",
    () => cycle_plugin(edit pager, processes[0], plugin, 1000),
  )
  Console.print(
    "{pager.usage().fixed_pages} fixed and {pager.usage().private_pages} private after unloading"
  )

  // Each of these takes away names that the process's other libraries import.
  timed("unmap all of one process's libraries", () => {
    for i, library in libraries { pager.unmap(processes[0], library, base_of(i, 0)) }
  })

  // This one touches nothing, but keeps the copies that it matches.
  _ = start(edit pager, libraries, process_count)
  timed("exit", () => {
    for process in processes { _ = pager.exit(process) }
  })

  Console.print("{pager.usage().fixed_pages} kept")
}
