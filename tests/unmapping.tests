// A plug-in that's loaded and unloaded.

import fixups { LibraryId, Pager, UnmapError }
import ./helpers { fixed_pages, image_of, missing, pointers_at, start }
import ./sample { add_host_and_plugin }

// Adds libbase, which exports alloc, and libplug, whose page 0 has a pointer and whose page 1
// imports alloc.
fn add_libraries(edit pager: Pager) -> (LibraryId, LibraryId) {
  libbase = pager.add_library("libbase", image_of(1, exports: [("alloc", 16)]))
  (libbase, pager.add_library("libplug", image_of(2, [(0, 24)], imports: [(4096, "alloc")])))
}

fn plug_report(pager: Pager) -> Text { "{pager.report().libraries[1]}" }

test "an unmapped library's addresses and pages are gone" {
  var pager = Pager.new()
  (libbase, libplug) = add_libraries(edit pager)
  editor = start(edit pager, "editor", [(libbase, 0x5_0000), (libplug, 0x1_0000)])
  expect pointers_at(edit pager, editor, [0x1_0000, 0x1_1000]) == [0x1_0018, 0x5_0010]
  expect fixed_pages(pager) == 2
  pager.unmap(editor, libplug, 0x1_0000)
  expect fixed_pages(pager) == 0
  expect pager.read_pointer(editor, 0x1_1000) fails :unmapped(0x1_1000)
  expect pager.read(editor, 0x1_1000, 1) fails :unmapped(0x1_1000)
  expect pager.write(editor, 0x1_1000, [1]) fails :unmapped(0x1_1000)
  expect pager.drop_page(editor, 0x1_1000) fails :unmapped(0x1_1000)
  expect pointers_at(edit pager, editor, [0x5_0000]) == [0]
  expect plug_report(pager) == "libplug: 2 pages, not in use"
  expect pager.unmap(editor, libplug, 0x1_0000) fails :not_mapped
}

test "fixed pages stay for a process that matches them, even if it never touched them" {
  var pager = Pager.new()
  (libbase, libplug) = add_libraries(edit pager)
  editor = start(edit pager, "editor", [(libbase, 0x5_0000), (libplug, 0x1_0000)])
  viewer = start(edit pager, "viewer", [(libbase, 0x5_0000), (libplug, 0x1_0000)])
  _ = pointers_at(edit pager, editor, [0x1_0000, 0x1_1000])
  pager.unmap(editor, libplug, 0x1_0000)
  expect fixed_pages(pager) == 2
  expect pointers_at(edit pager, viewer, [0x1_1000]) == [0x5_0010] and fixed_pages(pager) == 2
  expect plug_report(pager) == """
    libplug: 2 pages, taking 2 in all (2 without sharing)
      at 0x10000: viewer
      page 0  1 copy  shareable at the same address
      page 1  1 copy  shareable at the same address with the same imports
    """
  pager.unmap(viewer, libplug, 0x1_0000)
  expect fixed_pages(pager) == 0
}

test "mapping a library again starts afresh" {
  var pager = Pager.new()
  (libbase, libplug) = add_libraries(edit pager)
  editor = start(edit pager, "editor", [(libbase, 0x5_0000), (libplug, 0x1_0000)])
  for address in [u64(0x1_0010), 0x5_0000] { pager.write(editor, address, [7]) }
  expect pager.usage().private_pages == 2
  pager.unmap(editor, libplug, 0x1_0000)
  expect pager.usage().private_pages == 1 and pointers_at(edit pager, editor, [0x5_0000]) == [7]

  pager.map(editor, libplug, 0x1_0000)
  expect pointers_at(edit pager, editor, [0x1_0010]) == [0]
  pager.unmap(editor, libplug, 0x1_0000)
  pager.map(editor, libplug, 0x1_0800)
  expect pointers_at(edit pager, editor, [0x1_0800, 0x1_1800]) == [0x1_0818, 0x5_0010]
  expect pager.read_pointer(editor, 0x1_0000) fails :unmapped(0x1_0000)
}

test "a process that has unmapped a library no longer splits its pages" {
  var pager = Pager.new()
  (libbase, libplug) = add_libraries(edit pager)
  editor = start(edit pager, "editor", [(libbase, 0x5_0000), (libplug, 0x1_0000)])
  tester = start(edit pager, "tester", [(libbase, 0x6_0000), (libplug, 0x1_0000)])
  for process in [editor, tester] { _ = pointers_at(edit pager, process, [0x1_0000, 0x1_1000]) }
  expect fixed_pages(pager) == 3 and plug_report(pager).ends_with(", split by libbase")
  pager.unmap(tester, libplug, 0x1_0000)
  run = pager.report().libraries[1].runs[1]
  expect fixed_pages(pager) == 2 and run.copies == 1 and run.split_by.is_empty()
  expect pointers_at(edit pager, editor, [0x1_1000]) == [0x5_0010]
}

test "a library's other mappings stay, and its imports are missing until the last has gone" {
  var pager = Pager.new()
  (_, libplug) = add_libraries(edit pager)
  editor = start(edit pager, "editor", [(libplug, 0x1_0000), (libplug, 0x2_0000)])
  pager.unmap(editor, libplug, 0x1_0000)
  expect pointers_at(edit pager, editor, [0x2_0000]) == [0x2_0018]
  expect missing(pager, editor) == ["libplug:alloc"]
  pager.unmap(editor, libplug, 0x2_0000)
  expect missing(pager, editor) == []
}

test "only a running process's library can be unmapped, at exactly its base" {
  var pager = Pager.new()
  (libbase, libplug) = add_libraries(edit pager)
  editor = start(edit pager, "editor", [(libbase, 0x5_0000), (libplug, 0x1_0000)])
  viewer = pager.spawn("viewer")
  (process, library, base) = each(
    (editor, libplug, u64(0x1_0001)),
    (editor, libplug, u64(0x1_1000)),
    (editor, libbase, u64(0x1_0000)),
    (viewer, libplug, u64(0x1_0000)),
  )
  expect pager.unmap(process, library, base) fails UnmapError(e)
    and "{e}" == "the process doesn't have that library at that base"

  empty = pager.add_library("empty", image_of(0))
  for _ in 0..2 { pager.map(editor, empty, 0x1_0000) }
  for _ in 0..2 { pager.unmap(editor, empty, 0x1_0000) }
  expect pager.unmap(editor, empty, 0x1_0000) fails :not_mapped
  expect pointers_at(edit pager, editor, [0x1_0000]) == [0x1_0018]

  expect pager.exit(editor)
  expect pager.unmap(editor, libplug, 0x1_0000) fails UnmapError(e)
    and "{e}" == "there's no such process"
}

test "a private page with imports isn't in one run with a private page without them" {
  var pager = Pager.new()
  (libbase, libplug) = add_libraries(edit pager)
  editor = start(edit pager, "editor", [(libbase, 0x5_0000), (libplug, 0x1_0000)])
  for address in [u64(0x1_0010), 0x1_1010] { pager.write(editor, address, [1]) }
  expect pager.report().libraries[1].runs.map(run => run.has_imports) == [false, true]
  expect plug_report(pager) == """
    libplug: 2 pages, taking 2 in all (2 without sharing)
      at 0x10000: editor
      page 0  1 copy  private to editor
      page 1  1 copy  private to editor
    """
}

test "an import follows its name to the next supplier, and is refused when there's none" {
  var pager = Pager.new()
  (libbase, libplug) = add_libraries(edit pager)
  editor = start(edit pager, "editor", [(libbase, 0x5_0000), (libplug, 0x1_0000)])
  pager.map(editor, libbase, 0x6_0000)
  expect pointers_at(edit pager, editor, [0x1_1000]) == [0x5_0010]
  pager.unmap(editor, libbase, 0x5_0000)
  expect fixed_pages(pager) == 0 and pointers_at(edit pager, editor, [0x1_1000]) == [0x6_0010]
  pager.unmap(editor, libbase, 0x6_0000)
  expect fixed_pages(pager) == 0 and missing(pager, editor) == ["libplug:alloc"]
  expect pager.read_pointer(editor, 0x1_1000) fails :missing_name("libplug", _)
  pager.map(editor, libbase, 0x7_0000)
  expect pointers_at(edit pager, editor, [0x1_1000]) == [0x7_0010]
}

test "a reloaded plug-in doesn't take its names back from a fallback" {
  var pager = Pager.new()
  (libhost, libplug) = add_host_and_plugin(edit pager)
  libstub = pager.add_library("libstub", image_of(1, exports: [("run", 64)]))
  editor =
    start(edit pager, "editor", [(libhost, 0x5_0000), (libplug, 0x1_0000), (libstub, 0x6_0000)])
  expect pager.read_pointer(editor, 0x5_0000) == 0x1_0010
  pager.unmap(editor, libplug, 0x1_0000)
  pager.map(editor, libplug, 0x1_0000)
  expect pager.read_pointer(editor, 0x5_0000) == 0x6_0040
  pager.unmap(editor, libstub, 0x6_0000)
  expect pager.read_pointer(editor, 0x5_0000) == 0x1_0010 and fixed_pages(pager) == 1
}

test "a supplier can't be unmapped from under a private page's import" {
  var pager = Pager.new()
  (libbase, libplug) = add_libraries(edit pager)
  editor = start(edit pager, "editor", [(libbase, 0x5_0000), (libplug, 0x1_0000)])
  if each(false, true) { pager.map(editor, libbase, 0x6_0000) }
  pager.write(editor, 0x1_1010, [7])
  expect pager.unmap(editor, libbase, 0x5_0000) fails UnmapError(e)
    and "{e}" == "a private page of libplug still imports alloc from that library"
  expect pointers_at(edit pager, editor, [0x1_1000, 0x1_1010, 0x5_0010]) == [0x5_0010, 7, 0]
  pager.unmap(editor, libplug, 0x1_0000)
  expect pager.unmap(editor, libbase, 0x5_0000) succeeds
}

test "private pages aren't in the way if they go too, or if their imports keep their addresses" {
  var pager = Pager.new()
  (libbase, libplug) = add_libraries(edit pager)
  editor = start(edit pager, "editor", [(libbase, 0x5_0000), (libplug, 0x1_0000)])
  own = pager.add_library("own", image_of(1, [], [("alloc", 8), ("f", 8)], [(0, "f")]))
  pager.map(editor, own, 0x6_0000)
  alias = pager.add_library("alias", image_of(0, exports: [("alloc", 0)]))
  pager.map(editor, alias, 0x5_0010)
  for address in [u64(0x1_1010), 0x6_0010] { pager.write(editor, address, [7]) }
  pager.unmap(editor, own, 0x6_0000)
  pager.unmap(editor, libbase, 0x5_0000)
  expect fixed_pages(pager) == 1
    and pointers_at(edit pager, editor, [0x1_1000, 0x1_1010]) == [0x5_0010, 7]
}

test "unmapping a supplier leaves other processes their copy" {
  var pager = Pager.new()
  (libbase, libplug) = add_libraries(edit pager)
  editor = start(edit pager, "editor", [(libbase, 0x5_0000), (libplug, 0x1_0000)])
  viewer = start(edit pager, "viewer", [(libbase, 0x5_0000), (libplug, 0x1_0000)])
  _ = pointers_at(edit pager, editor, [0x1_1000])
  pager.unmap(editor, libbase, 0x5_0000)
  expect fixed_pages(pager) == 1 and plug_report(pager).ends_with(", split by libbase")
  expect pager.read_pointer(editor, 0x1_1000) fails :missing_name("libplug", _)
  expect pointers_at(edit pager, viewer, [0x1_1000]) == [0x5_0010] and fixed_pages(pager) == 1
  pager.unmap(viewer, libplug, 0x1_0000)
  expect fixed_pages(pager) == 0
}

test "of an empty library's mappings at one base, the latest goes" {
  var pager = Pager.new()
  (libbase, libplug) = add_libraries(edit pager)
  editor = pager.spawn("editor")
  empty = pager.add_library("empty", image_of(0, exports: [("alloc", 0)]))
  for library in [empty, libbase, empty] { pager.map(editor, library, 0x5_0000) }
  pager.map(editor, libplug, 0x1_0000)
  for expected in [u64(0x5_0000), 0x5_0010] {
    pager.unmap(editor, empty, 0x5_0000)
    expect pointers_at(edit pager, editor, [0x1_1000]) == [expected]
  }
}

test "a library from another pager isn't mapped" {
  var pager = Pager.new(), other = Pager.new()
  (libbase, libplug) = add_libraries(edit pager)
  _ = add_libraries(edit other)
  editor = start(edit pager, "editor", [(libbase, 0x5_0000), (libplug, 0x1_0000)])
  stranger = other.add_library("stranger", image_of(1))
  expect pager.unmap(editor, stranger, 0x1_0000) fails :not_mapped
}
