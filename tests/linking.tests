// Imports in a pager: who supplies them, and who shares their pages.

import fixups { BrokenChain, Fault, Image, MissingName, ProcessId, Usage }
import ./sample { System, image_of }

fn missing(system: System, process: ProcessId) -> List<Text> {
  system.pager.missing_imports(process).map(one => "{one.library}:{one.name}")
}

test "an import is missing until its own process maps a supplier" {
  var system = System.new()
  _ = system.start("viewer", [(system.libbase, 0x5_0000)])
  editor = system.start("editor", [(system.libui, 0x1_0000)])
  expect missing(system, editor) == ["libui:alloc", "libui:free"]
  system.pager.map(editor, system.libdebug, 0x6_0000)
  expect system.pager.map(editor, system.libbase, 0x6_0001) fails :overlaps("libdebug")
  expect missing(system, editor) == ["libui:free"]
  system.pager.map(editor, system.libbase, 0x5_0000)
  expect missing(system, editor) == [] and system.fixed_pages() == 0

  expect system.pager.exit(editor)
  expect system.pager.missing_imports(editor) fails :no_such_process
  later = system.start("editor", [(system.libui, 0x1_0000)])
  expect missing(system, later).size == 2
}

test "missing imports are listed once, by first mapping and then by the names' bytes" {
  var system = System.new()
  image = image_of(1, imports: [(0, "é"), (8, "b"), (16, "Z"), (24, "b"), (32, "")])
  namesake = system.pager.add_library("libui", image)
  app = system.start("app", [(namesake, 0x9_0000), (system.libui, 0x1_0000), (namesake, 0)])
  expect missing(system, app)
    == ["libui:", "libui:Z", "libui:b", "libui:é", "libui:alloc", "libui:free"]
}

test "an import leads to its supplier, on demand as at load time" {
  var system = System.new(is_reopened: each(false, true))
  editor = system.start("editor", [(system.libui, 0x1_0000), (system.libbase, 0x5_0000)])
  for _ in 0..2 {
    expect system.fixed_pages() == 0
    expect [u64(0x1_2000), 0x1_2008, 0x1_3000].map(at => system.pager.read_pointer(editor, at))
      == [0x5_0010, 0x1_0018, 0x5_0020]
    expect system.fixed_pages() == 2
    system.pager.drop_fixed_pages()
  }

  var addresses = Map<Text, u64>.of_pairs([("alloc", 0x5_0010)])
  seen = system.pager.read(editor, 0x1_0000, 16_384)
  expect sample.libui().load(0x1_0000, addresses) fails MissingName { page: 3, name: "free" }
  expect sample.libui().fixed_page(2, 0x1_0000, addresses) == seen[8192..12_288]
  addresses["free"] = 0x5_0020
  expect sample.libui().load(0x1_0000, addresses) == seen
}

test "a page is refused until its imports are supplied, and a later supplier changes nothing" {
  var system = System.new()
  editor = system.start("editor", [(system.libui, 0x1_0000)])
  edit pager = system.pager
  expect pager.read_pointer(editor, 0x1_1000) == 0x1_0010
  expect pager.read_pointer(editor, 0x1_2008) fails Fault(e)
    and "{e}" == "in libui, page 2 imports alloc, which is missing"
  expect pager.write(editor, 0x1_1fff, [1, 1]) fails :missing_name("libui", MissingName {
    page: 2,
    name: "alloc",
  })

  expect pager.usage().private_pages == 0 and not pager.drop_page(editor, 0x1_2000)

  pager.map(editor, system.libdebug, 0x6_0000)
  expect pager.read_pointer(editor, 0x1_2000) == 0x6_0040
  pager.map(editor, system.libbase, 0x5_0000)
  pager.drop_fixed_pages()
  expect pager.read_pointer(editor, 0x1_2000) == 0x6_0040
  expect pager.read_pointer(editor, 0x1_3000) == 0x5_0020
}

test "a bad chain is reported in preference to a missing name" {
  var system = System.new(), file = copy sample.libui().bytes
  file[8200] = 1
  damaged = system.pager.add_library("damaged", Image.open(file))
  app = system.start("app", [(damaged, 0)])
  expect system.pager.read(app, 8192, 1) fails :broken_chain("damaged", BrokenChain { page: 2, .. })
}

test "a drop or an exit only frees its own process's copy" {
  var system = System.new()
  (editor, viewer, tester) = system.start_three()
  expect system.fixed_pages() == 4
  expect system.pager.drop_page(tester, 0x1_2000) and system.fixed_pages() == 3
  expect system.pager.read_pointer(viewer, 0x1_2000) == 0x5_0010 and system.fixed_pages() == 3
  expect system.pager.read_pointer(tester, 0x1_2000) == 0x6_0040 and system.fixed_pages() == 4
  for (process, left) in [(tester, 3), (editor, 3), (viewer, 0)] {
    expect system.pager.exit(process) and system.fixed_pages() == left
  }
}

test "a process that matches a copy keeps it, and can drop it, without ever having touched it" {
  var system = System.new()
  (editor, tester) = system.start_two()
  _ = system.start("bare", [(system.libui, 0x1_0000)])
  _ = system.pager.read(editor, 0x1_2000, 8192)
  expect system.pager.exit(editor) and system.fixed_pages() == 1
  expect if each(false, true) {
    system.pager.exit(tester)
  } else {
    system.pager.drop_page(tester, 0x1_2000)
  }

  expect system.fixed_pages() == 0
}

test "a private copy has its own process's imports" {
  var system = System.new()
  (_, _, tester) = system.start_three()
  system.pager.write(tester, 0x1_2010, [1])
  expect system.pager.usage() == Usage { fixed_pages: 4, private_pages: 1 }
  expect system.pager.read_pointer(tester, 0x1_2000) == 0x6_0040
}

test "sharing goes by the addresses, and a copy in memory is no use to a process that lacks a name" {
  var system = System.new()
  (editor, tester) = system.start_two()
  for process in [editor, tester] {
    expect system.pager.read_pointer(process, 0x1_2000) == 0x5_0010
  }

  expect system.fixed_pages() == 1
  expect system.pager.read_pointer(editor, 0x1_3000) == 0x5_0020
  expect system.pager.read_pointer(tester, 0x1_3000) fails :missing_name("libui", MissingName {
    page: 3,
    name: "free",
  })
}

test "libraries can import from each other, and from their own first mapping" {
  var system = System.new()
  liba = system.pager.add_library("liba", image_of(1, [], [("a", 4096)], [(0, "b"), (8, "a")]))
  libb = system.pager.add_library("libb", image_of(1, [], [("b", 0)], [(3, "a")]))
  app = system.start("app", [(liba, 0x8000), (libb, 0x3001), (liba, 0x1000)])
  expect [u64(0x8000), 0x1000, 0x8008, 0x1008, 0x3004].map(at => system.pager.read_pointer(app, at))
    == [0x3001, 0x3001, 0x9000, 0x9000, 0x9000]
}

test "an empty library can supply a name, at the first address or the last" {
  var system = System.new()
  empty = system.pager.add_library("empty", image_of(0, exports: [("alloc", 0)]))
  base = each(u64(0), u64.max_value())
  app = system.start("app", [(empty, base), (system.libui, 0x1_0000)])
  expect system.pager.read_pointer(app, 0x1_2000) == base
}
