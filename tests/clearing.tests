// Unloading a library once the imports that lead there have been overwritten.

import fixups { LibraryId, Pager, ProcessId, Usage }
import ./sample { image_of }

// libhost and libplug import from each other, at offset 0. editor has mapped both.
data App { pager: Pager, editor: ProcessId, libhost: LibraryId, libplug: LibraryId }

fn App.new() -> App {
  var pager = Pager.new()
  libhost = pager.add_library("libhost", image_of(1, [], [("alloc", 16)], [(0, "run")]))
  libplug = pager.add_library("libplug", image_of(1, [], [("run", 16)], [(0, "alloc")]))
  editor = pager.spawn("editor")
  pager.map(editor, libhost, 0x5_0000)
  pager.map(editor, libplug, 0x1_0000)
  App { pager, editor, libhost, libplug }
}

fn App.pointer(edit self, address: u64) -> u64 { @pager.read_pointer(@editor, address) }

fn App.set_pointer(edit self, address: u64, value: u64) {
  @pager.write(@editor, address, value.le_bytes())
}

fn App.unload(edit self, base: u64) { @pager.unmap(@editor, @libplug, base) }

test "a host that has cleared its import can unload the plug-in, and go on using that page" {
  var app = App.new()
  for address in [u64(0x5_0100), 0x1_0100] { app.pager.write(app.editor, address, [7]) }
  expect app.unload(0x1_0000) fails :still_imported("libhost", "run")
  app.set_pointer(0x5_0000, 0)
  expect app.unload(0x1_0000) succeeds
  expect app.pager.usage() == Usage { fixed_pages: 0, private_pages: 1 }
  expect app.pointer(0x5_0000) == 0 and app.pager.read(app.editor, 0x5_0100, 1) == [7]
  expect app.pager.write(app.editor, 0x5_0101, [1]) succeeds
  expect app.pager.missing_imports(app.editor).map(one => "{one.library}:{one.name}")
    == ["libhost:run"]
  app.pager.unmap(app.editor, app.libhost, 0x5_0000)
  expect app.pager.usage() == Usage { fixed_pages: 0, private_pages: 0 }
}

test "a cleared import stays clear, until the process points it at a supplier again" {
  var app = App.new()
  app.set_pointer(0x5_0000, 0)
  app.unload(0x1_0000)
  app.pager.map(app.editor, app.libplug, 0x2_0000)
  expect app.pointer(0x5_0000) == 0 and app.pointer(0x2_0000) == 0x5_0010
  expect app.unload(0x2_0000) succeeds
  app.pager.map(app.editor, app.libplug, 0x2_0000)
  app.set_pointer(0x5_0000, 0x2_0010)
  expect app.unload(0x2_0000) fails :still_imported("libhost", "run")
}

test "an import is the process's own once any of its bytes differs" {
  var app = App.new()
  app.set_pointer(0x5_0000, 0x1_0010)
  expect app.unload(0x1_0000) fails :still_imported("libhost", "run")
  (byte, expected) = each((u64(0), u64(0x1_0011)), (u64(7), u64(0x1100_0000_0001_0010)))
  app.pager.write(app.editor, 0x5_0000 + byte, [0x11])
  expect app.unload(0x1_0000) succeeds
  expect app.pointer(0x5_0000) == expected
}

test "each import of a name has to be cleared" {
  var app = App.new()
  libself = app.pager.add_library("libself", image_of(1, [], [("f", 16)], [(0, "f"), (8, "f")]))
  for base in [u64(0x7_0000), 0x8_0000] { app.pager.map(app.editor, libself, base) }
  app.set_pointer(0x8_0000, 0x8_0010)
  expect app.pager.unmap(app.editor, libself, 0x7_0000) fails :still_imported("libself", "f")
  app.set_pointer(0x8_0008, 0)
  expect app.pager.unmap(app.editor, libself, 0x7_0000) succeeds
  expect app.pointer(0x8_0000) == 0x8_0010 and app.pointer(0x8_0008) == 0
}
