// Imports in a pager: who supplies them, and who shares their pages.

import fixups { ProcessId }
import ./sample { System, image_of }

fn missing(system: System, process: ProcessId) -> List<Text> {
  system.pager.missing_imports(process).map(one => "{one.library}:{one.name}")
}

test "an import is missing until its own process maps a supplier" {
  var system = System.new()
  _ = system.start("viewer", [(system.libbase, 0x5_0000)])
  editor = system.start("editor", [(system.libui, 0x1_0000)])
  expect missing(system, editor) == ["libui:alloc", "libui:free"]
  system.pager.map(editor, system.libdebug, 0x6_0000)
  expect system.pager.map(editor, system.libbase, 0x6_0001) fails :overlaps("libdebug")
  expect missing(system, editor) == ["libui:free"]
  system.pager.map(editor, system.libbase, 0x5_0000)
  expect missing(system, editor) == [] and system.fixed_pages() == 0

  expect system.pager.exit(editor)
  expect system.pager.missing_imports(editor) fails :no_such_process
  later = system.start("editor", [(system.libui, 0x1_0000)])
  expect missing(system, later).size == 2
}

test "missing imports are listed once, by first mapping and then by the names' bytes" {
  var system = System.new()
  image = image_of(1, imports: [(0, "é"), (8, "b"), (16, "Z"), (24, "b"), (32, "")])
  namesake = system.pager.add_library("libui", image)
  app = system.start("app", [(namesake, 0x9_0000), (system.libui, 0x1_0000), (namesake, 0)])
  expect missing(system, app)
    == ["libui:", "libui:Z", "libui:b", "libui:é", "libui:alloc", "libui:free"]
}
