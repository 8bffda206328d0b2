// Times a large application whose libraries import from each other, and checks every import that it
// reads. The counts of pages go to standard output, and the times to standard error.
import fixups { Image, LibraryId, Pager, ProcessId }
import ../application {
  Application, base_of, library_count, library_image, page_count, page_size, supplier_of,
}
import ../timing { timed }

const process_count = 12

// Every other process has moved library 0.
fn moved_by(process: Int) -> List<Int> {
  if process % 2 == 1 { [0] } else { [] }
}

fn build_and_open(library: Int) -> Image { Image.open(library_image(library).bytes) }

// Reads the first few slots of every page. Each read is from another page than the last.
fn read_slots(edit pager: Pager, processes: [ProcessId], per_page: Int) {
  for number, process in processes {
    moved = moved_by(number)
    for library in 0..library_count {
      for turn in 0..per_page * page_count {
        slot = turn % page_count * (page_size / 8) + turn / page_count
        seen = pager.read_pointer(process, base_of(library, moved) + u64(8 * slot))
        if seen != base_of(supplier_of(library, slot), moved) + u64(slot) {
          panic("an import doesn't lead to its supplier")
        }
      }
    }
  }
}

// Loads a plug-in, writes to a page whose imports lead into the application, and unloads it again.
fn cycle_plugin(edit pager: Pager, process: ProcessId, plugin: LibraryId, times: Int) {
  base = base_of(library_count)
  for _ in 0..times {
    pager.map(process, plugin, base)
    if pager.read_pointer(process, base) != base_of(0) { panic("an old write has survived") }
    pager.write(process, base, [0xff])
    pager.unmap(process, plugin, base)
  }
}

fn main() {
  (images, _) = timed("build and open", () => List.filled_by(library_count, i => build_and_open(i)))
  var app = timed("add", () => Application.of(images)).0
  (processes, _) = timed("map", () => List.filled_by(process_count, i => app.start(moved_by(i))))
  _ = timed("touch each page", () => read_slots(edit app.pager, processes, 1))
  _ = timed("read each import", () => read_slots(edit app.pager, processes, page_size / 8))

  (missing, _) = timed("list missing imports", () => app.pager.missing_imports(processes[0]))
  (report, _) = timed("report", () => app.pager.report())
  needed = report.libraries.sum(library => library.pages_needed())
  Console.print("{missing.size} missing, {app.pager.usage().fixed_pages} fixed, {needed} needed")

  plugin = app.pager.add_library("plugin", build_and_open(library_count))
  _ = timed(
    "load and unload a plug-in 1,000 times",
    () => cycle_plugin(edit app.pager, processes[0], plugin, 1000),
  )
  usage = app.pager.usage()
  Console.print("{usage.fixed_pages} fixed and {usage.private_pages} private after unloading")

  // Each of these takes away names that the process's other libraries import.
  _ = timed("unmap all of one process's libraries", () => {
    for i, library in app.libraries { app.pager.unmap(processes[0], library, base_of(i)) }
  })

  // This one touches nothing, but keeps the copies that it matches.
  _ = app.start()
  _ = timed("exit", () => {
    for process in processes { _ = app.pager.exit(process) }
  })

  Console.print("{app.pager.usage().fixed_pages} kept")
}
