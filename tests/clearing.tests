// Unloading a library once the imports that lead there have been overwritten.

import fixups { LibraryId, Pager, ProcessId, UnmapError, Usage }
import ./helpers { image_of, missing, pointers_at, set_pointer, start }
import ./sample { add_host_and_plugin }

// libhost and libplug import from each other, at offset 0, and editor maps both. Returns editor,
// libhost and libplug.
fn start_with_cycle(edit pager: Pager) -> (ProcessId, LibraryId, LibraryId) {
  libhost = pager.add_library("libhost", image_of(1, [], [("alloc", 16)], [(0, "run")]))
  libplug = pager.add_library("libplug", image_of(1, [], [("run", 16)], [(0, "alloc")]))
  (start(edit pager, "editor", [(libhost, 0x5_0000), (libplug, 0x1_0000)]), libhost, libplug)
}

test "a host that has cleared its import can unload the plug-in, and go on using that page" {
  var pager = Pager.new()
  (editor, libhost, libplug) = start_with_cycle(edit pager)
  for address in [u64(0x5_0100), 0x1_0100] { pager.write(editor, address, [7]) }
  expect pager.unmap(editor, libplug, 0x1_0000) fails :still_imported("libhost", "run")
  set_pointer(edit pager, editor, 0x5_0000, 0)
  expect pager.unmap(editor, libplug, 0x1_0000) succeeds
  expect pager.usage() == Usage { fixed_pages: 0, private_pages: 1 }
  expect pager.read_pointer(editor, 0x5_0000) == 0 and pager.read(editor, 0x5_0100, 1) == [7]
  expect pager.write(editor, 0x5_0101, [1]) succeeds
  expect missing(pager, editor) == ["libhost:run"]
  pager.unmap(editor, libhost, 0x5_0000)
  expect pager.usage() == Usage { fixed_pages: 0, private_pages: 0 }
}

test "a cleared import stays clear, until the process points it at a supplier again" {
  var pager = Pager.new()
  (editor, _, libplug) = start_with_cycle(edit pager)
  set_pointer(edit pager, editor, 0x5_0000, 0)
  pager.unmap(editor, libplug, 0x1_0000)
  pager.map(editor, libplug, 0x2_0000)
  expect pointers_at(edit pager, editor, [0x5_0000, 0x2_0000]) == [0, 0x5_0010]
  expect pager.unmap(editor, libplug, 0x2_0000) succeeds
  pager.map(editor, libplug, 0x2_0000)
  set_pointer(edit pager, editor, 0x5_0000, 0x2_0010)
  expect pager.unmap(editor, libplug, 0x2_0000) fails :still_imported("libhost", "run")
}

test "an import is the process's own once any of its bytes differs" {
  var pager = Pager.new()
  (editor, _, libplug) = start_with_cycle(edit pager)
  set_pointer(edit pager, editor, 0x5_0000, 0x1_0010)
  expect pager.unmap(editor, libplug, 0x1_0000) fails :still_imported("libhost", "run")
  (byte, expected) = each((u64(0), u64(0x1_0011)), (u64(7), u64(0x1100_0000_0001_0010)))
  pager.write(editor, 0x5_0000 + byte, [0x11])
  expect pager.unmap(editor, libplug, 0x1_0000) succeeds
  expect pager.read_pointer(editor, 0x5_0000) == expected
}

test "each import of a name has to be cleared" {
  var pager = Pager.new()
  (editor, _, _) = start_with_cycle(edit pager)
  libself = pager.add_library("libself", image_of(1, [], [("f", 16)], [(0, "f"), (8, "f")]))
  for base in [u64(0x7_0000), 0x8_0000] { pager.map(editor, libself, base) }
  set_pointer(edit pager, editor, 0x8_0000, 0x8_0010)
  expect pager.unmap(editor, libself, 0x7_0000) fails :still_imported("libself", "f")
  set_pointer(edit pager, editor, 0x8_0008, 0)
  expect pager.unmap(editor, libself, 0x7_0000) succeeds
  expect pointers_at(edit pager, editor, [0x8_0000, 0x8_0008]) == [0x8_0010, 0]
}

test "a copy of an import's address doesn't stop an unmap, and isn't changed by it" {
  var pager = Pager.new()
  (libhost, libplug) = add_host_and_plugin(edit pager)
  editor = start(edit pager, "editor", [(libhost, 0x5_0000), (libplug, 0x1_0000)])
  set_pointer(edit pager, editor, 0x5_0100, 0x1_0010)
  set_pointer(edit pager, editor, 0x5_0000, 0)
  expect pager.unmap(editor, libplug, 0x1_0000) succeeds
  expect pager.read_pointer(editor, 0x5_0100) == 0x1_0010
  expect pager.usage() == Usage { fixed_pages: 0, private_pages: 1 }
}

test "zeros don't clear an import whose supplier is at address 0, but another value does" {
  var pager = Pager.new()
  (libhost, _) = add_host_and_plugin(edit pager)
  libzero = pager.add_library("libzero", image_of(1, exports: [("run", 0)]))
  editor = start(edit pager, "editor", [(libhost, 0x5_0000), (libzero, 0)])
  set_pointer(edit pager, editor, 0x5_0000, 0)
  expect pager.unmap(editor, libzero, 0) fails :still_imported("libhost", "run")
  set_pointer(edit pager, editor, 0x5_0000, 1)
  expect pager.unmap(editor, libzero, 0) succeeds
  expect pager.read_pointer(editor, 0x5_0000) == 1
}

test "imports that stop an unmap are named by mapping, then by first write, and then by offset" {
  var pager = Pager.new()
  libbase =
    pager.add_library("libbase", image_of(1, exports: [("a", 0), ("b", 8), ("c", 16), ("d", 24)]))
  libtwo = pager.add_library("libtwo", image_of(1, imports: [(0, "d")]))
  libone = pager.add_library("libone", image_of(2, imports: [(0, "a"), (4104, "b"), (4096, "c")]))
  editor =
    start(edit pager, "editor", [(libbase, 0x1_0000), (libone, 0x8_0000), (libtwo, 0x2_0000)])
  for address in [u64(0x2_0100), 0x8_1100, 0x8_0100] { pager.write(editor, address, [7]) }
  in_the_way: List<(UnmapError, u64)> = [
    (:still_imported("libone", "c"), 0x8_1000),
    (:still_imported("libone", "b"), 0x8_1008),
    (:still_imported("libone", "a"), 0x8_0000),
    (:still_imported("libtwo", "d"), 0x2_0000),
  ]

  for (refusal, slot) in in_the_way {
    expect pager.unmap(editor, libbase, 0x1_0000) fails UnmapError(e) and e == refusal
    set_pointer(edit pager, editor, slot, 0)
  }

  expect pager.unmap(editor, libbase, 0x1_0000) succeeds
}
