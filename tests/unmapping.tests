// A plug-in that's loaded and unloaded.

import fixups { LibraryId, Pager, ProcessId, UnmapError }
import ./sample { image_of }

// libbase exports alloc. libplug's page 0 has a pointer, and its page 1 imports alloc.
data Host { pager: Pager, libbase: LibraryId, libplug: LibraryId }

fn Host.new() -> Host {
  var pager = Pager.new()
  libbase = pager.add_library("libbase", image_of(1, exports: [("alloc", 16)]))
  libplug = pager.add_library("libplug", image_of(2, [(0, 24)], imports: [(4096, "alloc")]))
  Host { pager, libbase, libplug }
}

fn Host.start(edit self, name: Str, libbase_at: u64 = 0x5_0000) -> ProcessId {
  process = @pager.spawn(name)
  @pager.map(process, @libbase, libbase_at)
  @pager.map(process, @libplug, 0x1_0000)
  process
}

fn Host.plug_report(self) -> Text { "{@pager.report().libraries[1]}" }

fn Host.fixed_pages(self) -> Int { @pager.usage().fixed_pages }

fn Host.pointers(edit self, process: ProcessId, addresses: [u64]) -> List<u64> {
  addresses.map(address => @pager.read_pointer(process, address))
}

fn Host.missing(self, process: ProcessId) -> List<Text> {
  @pager.missing_imports(process).map(one => "{one.library}:{one.name}")
}

test "an unmapped library's addresses and pages are gone" {
  var host = Host.new()
  editor = host.start("editor")
  expect host.pointers(editor, [0x1_0000, 0x1_1000]) == [0x1_0018, 0x5_0010]
  expect host.fixed_pages() == 2
  host.pager.unmap(editor, host.libplug, 0x1_0000)
  expect host.fixed_pages() == 0
  expect host.pager.read_pointer(editor, 0x1_1000) fails :unmapped(0x1_1000)
  expect host.pager.read(editor, 0x1_1000, 1) fails :unmapped(0x1_1000)
  expect host.pager.write(editor, 0x1_1000, [1]) fails :unmapped(0x1_1000)
  expect host.pager.drop_page(editor, 0x1_1000) fails :unmapped(0x1_1000)
  expect host.pointers(editor, [0x5_0000]) == [0]
  expect host.plug_report() == "libplug: 2 pages, not in use"
  expect host.pager.unmap(editor, host.libplug, 0x1_0000) fails :not_mapped
}

test "fixed pages stay for a process that matches them, even if it never touched them" {
  var host = Host.new()
  editor = host.start("editor")
  viewer = host.start("viewer")
  _ = host.pointers(editor, [0x1_0000, 0x1_1000])
  host.pager.unmap(editor, host.libplug, 0x1_0000)
  expect host.fixed_pages() == 2
  expect host.pointers(viewer, [0x1_1000]) == [0x5_0010] and host.fixed_pages() == 2
  expect host.plug_report() == """
    libplug: 2 pages, taking 2 in all (2 without sharing)
      at 0x10000: viewer
      page 0  1 copy  shareable at the same address
      page 1  1 copy  shareable at the same address with the same imports
    """
  host.pager.unmap(viewer, host.libplug, 0x1_0000)
  expect host.fixed_pages() == 0
}

test "mapping a library again starts afresh" {
  var host = Host.new()
  editor = host.start("editor")
  for address in [u64(0x1_0010), 0x5_0000] { host.pager.write(editor, address, [7]) }
  expect host.pager.usage().private_pages == 2
  host.pager.unmap(editor, host.libplug, 0x1_0000)
  expect host.pager.usage().private_pages == 1 and host.pointers(editor, [0x5_0000]) == [7]

  host.pager.map(editor, host.libplug, 0x1_0000)
  expect host.pointers(editor, [0x1_0010]) == [0]
  host.pager.unmap(editor, host.libplug, 0x1_0000)
  host.pager.map(editor, host.libplug, 0x1_0800)
  expect host.pointers(editor, [0x1_0800, 0x1_1800]) == [0x1_0818, 0x5_0010]
  expect host.pager.read_pointer(editor, 0x1_0000) fails :unmapped(0x1_0000)
}

test "a process that has unmapped a library no longer splits its pages" {
  var host = Host.new()
  editor = host.start("editor")
  tester = host.start("tester", libbase_at: 0x6_0000)
  for process in [editor, tester] { _ = host.pointers(process, [0x1_0000, 0x1_1000]) }
  expect host.fixed_pages() == 3 and host.plug_report().ends_with(", split by libbase")
  host.pager.unmap(tester, host.libplug, 0x1_0000)
  run = host.pager.report().libraries[1].runs[1]
  expect host.fixed_pages() == 2 and run.copies == 1 and run.split_by.is_empty()
  expect host.pointers(editor, [0x1_1000]) == [0x5_0010]
}

test "a library's other mappings stay, and its imports are missing until the last has gone" {
  var host = Host.new()
  editor = host.pager.spawn("editor")
  for base in [u64(0x1_0000), 0x2_0000] { host.pager.map(editor, host.libplug, base) }
  host.pager.unmap(editor, host.libplug, 0x1_0000)
  expect host.pointers(editor, [0x2_0000]) == [0x2_0018]
  expect host.missing(editor) == ["libplug:alloc"]
  host.pager.unmap(editor, host.libplug, 0x2_0000)
  expect host.missing(editor) == []
}

test "only a running process's library can be unmapped, at exactly its base" {
  var host = Host.new()
  editor = host.start("editor")
  viewer = host.pager.spawn("viewer")
  (process, library, base) = each(
    (editor, host.libplug, u64(0x1_0001)),
    (editor, host.libplug, u64(0x1_1000)),
    (editor, host.libbase, u64(0x1_0000)),
    (viewer, host.libplug, u64(0x1_0000)),
  )
  expect host.pager.unmap(process, library, base) fails UnmapError(e)
    and "{e}" == "the process doesn't have that library at that base"

  empty = host.pager.add_library("empty", image_of(0))
  for _ in 0..2 { host.pager.map(editor, empty, 0x1_0000) }
  for _ in 0..2 { host.pager.unmap(editor, empty, 0x1_0000) }
  expect host.pager.unmap(editor, empty, 0x1_0000) fails :not_mapped
  expect host.pointers(editor, [0x1_0000]) == [0x1_0018]

  expect host.pager.exit(editor)
  expect host.pager.unmap(editor, host.libplug, 0x1_0000) fails UnmapError(e)
    and "{e}" == "there's no such process"
}

test "a private page with imports isn't in one run with a private page without them" {
  var host = Host.new()
  editor = host.start("editor")
  for address in [u64(0x1_0010), 0x1_1010] { host.pager.write(editor, address, [1]) }
  expect host.pager.report().libraries[1].runs.map(run => run.has_imports) == [false, true]
  expect host.plug_report() == """
    libplug: 2 pages, taking 2 in all (2 without sharing)
      at 0x10000: editor
      page 0  1 copy  private to editor
      page 1  1 copy  private to editor
    """
}

test "an import follows its name to the next supplier, and is refused when there's none" {
  var host = Host.new()
  editor = host.start("editor")
  host.pager.map(editor, host.libbase, 0x6_0000)
  expect host.pointers(editor, [0x1_1000]) == [0x5_0010]
  host.pager.unmap(editor, host.libbase, 0x5_0000)
  expect host.fixed_pages() == 0 and host.pointers(editor, [0x1_1000]) == [0x6_0010]
  host.pager.unmap(editor, host.libbase, 0x6_0000)
  expect host.fixed_pages() == 0 and host.missing(editor) == ["libplug:alloc"]
  expect host.pager.read_pointer(editor, 0x1_1000) fails :missing_name("libplug", _)
  host.pager.map(editor, host.libbase, 0x7_0000)
  expect host.pointers(editor, [0x1_1000]) == [0x7_0010]
}

test "a supplier can't be unmapped from under a private page's import" {
  var host = Host.new()
  editor = host.start("editor")
  if each(false, true) { host.pager.map(editor, host.libbase, 0x6_0000) }
  host.pager.write(editor, 0x1_1010, [7])
  expect host.pager.unmap(editor, host.libbase, 0x5_0000) fails UnmapError(e)
    and "{e}" == "a private page of libplug still imports alloc from that library"
  expect host.pointers(editor, [0x1_1000, 0x1_1010, 0x5_0010]) == [0x5_0010, 7, 0]
  host.pager.unmap(editor, host.libplug, 0x1_0000)
  expect host.pager.unmap(editor, host.libbase, 0x5_0000) succeeds
}

test "private pages aren't in the way if they go too, or if their imports keep their addresses" {
  var host = Host.new()
  editor = host.start("editor")
  own = host.pager.add_library("own", image_of(1, [], [("alloc", 8), ("f", 8)], [(0, "f")]))
  host.pager.map(editor, own, 0x6_0000)
  alias = host.pager.add_library("alias", image_of(0, exports: [("alloc", 0)]))
  host.pager.map(editor, alias, 0x5_0010)
  for address in [u64(0x1_1010), 0x6_0010] { host.pager.write(editor, address, [7]) }
  host.pager.unmap(editor, own, 0x6_0000)
  host.pager.unmap(editor, host.libbase, 0x5_0000)
  expect host.fixed_pages() == 1 and host.pointers(editor, [0x1_1000, 0x1_1010]) == [0x5_0010, 7]
}

test "unmapping a supplier leaves other processes their copy" {
  var host = Host.new()
  editor = host.start("editor")
  viewer = host.start("viewer")
  _ = host.pointers(editor, [0x1_1000])
  host.pager.unmap(editor, host.libbase, 0x5_0000)
  expect host.fixed_pages() == 1 and host.plug_report().ends_with(", split by libbase")
  expect host.pager.read_pointer(editor, 0x1_1000) fails :missing_name("libplug", _)
  expect host.pointers(viewer, [0x1_1000]) == [0x5_0010] and host.fixed_pages() == 1
  host.pager.unmap(viewer, host.libplug, 0x1_0000)
  expect host.fixed_pages() == 0
}

test "of an empty library's mappings at one base, the latest goes" {
  var host = Host.new()
  editor = host.pager.spawn("editor")
  empty = host.pager.add_library("empty", image_of(0, exports: [("alloc", 0)]))
  for library in [empty, host.libbase, empty] { host.pager.map(editor, library, 0x5_0000) }
  host.pager.map(editor, host.libplug, 0x1_0000)
  for expected in [u64(0x5_0000), 0x5_0010] {
    host.pager.unmap(editor, empty, 0x5_0000)
    expect host.pointers(editor, [0x1_1000]) == [expected]
  }
}

test "a library from another pager isn't mapped" {
  var host = Host.new(), other = Host.new()
  editor = host.start("editor")
  stranger = other.pager.add_library("stranger", image_of(1))
  expect host.pager.unmap(editor, stranger, 0x1_0000) fails :not_mapped
}
