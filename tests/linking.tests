// Imports in a pager: who supplies them, and who shares their pages.

import fixups { BrokenChain, Fault, Image, MissingName, Pager, Usage }
import ./helpers { fixed_pages, image_of, missing, pointers_at, start }
import ./sample { add_sample, libui_image, start_three, start_two }

test "an import is missing until its own process maps a supplier" {
  var pager = Pager.new()
  ids = add_sample(edit pager)
  _ = start(edit pager, "viewer", [(ids.libbase, 0x5_0000)])
  editor = start(edit pager, "editor", [(ids.libui, 0x1_0000)])
  expect missing(pager, editor) == ["libui:alloc", "libui:free"]
  pager.map(editor, ids.libdebug, 0x6_0000)
  expect pager.map(editor, ids.libbase, 0x6_0001) fails :overlaps("libdebug")
  expect missing(pager, editor) == ["libui:free"]
  pager.map(editor, ids.libbase, 0x5_0000)
  expect missing(pager, editor) == [] and fixed_pages(pager) == 0

  expect pager.exit(editor)
  expect pager.missing_imports(editor) fails :no_such_process
  later = start(edit pager, "editor", [(ids.libui, 0x1_0000)])
  expect missing(pager, later).size == 2
}

test "missing imports are listed once, by first mapping and then by the names' bytes" {
  var pager = Pager.new()
  ids = add_sample(edit pager)
  image = image_of(1, imports: [(0, "é"), (8, "b"), (16, "Z"), (24, "b"), (32, "")])
  namesake = pager.add_library("libui", image)
  app = start(edit pager, "app", [(namesake, 0x9_0000), (ids.libui, 0x1_0000), (namesake, 0)])
  expect missing(pager, app)
    == ["libui:", "libui:Z", "libui:b", "libui:é", "libui:alloc", "libui:free"]
}

test "an import leads to its supplier, on demand as at load time" {
  var pager = Pager.new()
  ids = add_sample(edit pager, is_reopened: each(false, true))
  editor = start(edit pager, "editor", [(ids.libui, 0x1_0000), (ids.libbase, 0x5_0000)])
  for _ in 0..2 {
    expect fixed_pages(pager) == 0
    expect pointers_at(edit pager, editor, [0x1_2000, 0x1_2008, 0x1_3000])
      == [0x5_0010, 0x1_0018, 0x5_0020]
    expect fixed_pages(pager) == 2
    pager.drop_fixed_pages()
  }

  var addresses = Map<Text, u64>.of_pairs([("alloc", 0x5_0010)])
  seen = pager.read(editor, 0x1_0000, 16_384)
  expect libui_image().load(0x1_0000, addresses) fails MissingName { page: 3, name: "free" }
  expect libui_image().fixed_page(2, 0x1_0000, addresses) == seen[8192..12_288]
  addresses["free"] = 0x5_0020
  expect libui_image().load(0x1_0000, addresses) == seen
}

test "a page is refused until its imports are supplied, and a later supplier changes nothing" {
  var pager = Pager.new()
  ids = add_sample(edit pager)
  editor = start(edit pager, "editor", [(ids.libui, 0x1_0000)])
  expect pager.read_pointer(editor, 0x1_1000) == 0x1_0010
  expect pager.read_pointer(editor, 0x1_2008) fails Fault(e)
    and "{e}" == "in libui, page 2 imports alloc, which is missing"
  expect pager.write(editor, 0x1_1fff, [1, 1]) fails :missing_name("libui", MissingName {
    page: 2,
    name: "alloc",
  })

  expect pager.usage().private_pages == 0 and not pager.drop_page(editor, 0x1_2000)

  pager.map(editor, ids.libdebug, 0x6_0000)
  expect pager.read_pointer(editor, 0x1_2000) == 0x6_0040
  pager.map(editor, ids.libbase, 0x5_0000)
  pager.drop_fixed_pages()
  expect pager.read_pointer(editor, 0x1_2000) == 0x6_0040
  expect pager.read_pointer(editor, 0x1_3000) == 0x5_0020
}

test "a bad chain is reported in preference to a missing name" {
  var pager = Pager.new(), file = copy libui_image().bytes
  file[8200] = 1
  damaged = pager.add_library("damaged", Image.open(file))
  app = start(edit pager, "app", [(damaged, 0)])
  expect pager.read(app, 8192, 1) fails :broken_chain("damaged", BrokenChain { page: 2, .. })
}

test "a missing name comes before a bad chain in a later page, whose names are missing too" {
  var file = copy image_of(2, imports: [(0, "a"), (4096, "b")]).bytes
  file[4096] = 3
  image = Image.open(file)
  expect image.load(0) fails MissingName(e) and "{e}" == "page 0 imports a, which is missing"
  broken = "the chain of page 1 has slots that overlap, at offset 3"
  only_a = Map<Text, u64>.of_pairs([("a", 0x5_0000)])
  expect image.load(0, only_a) fails BrokenChain(e) and "{e}" == broken
  expect image.verify() fails BrokenChain(e) and "{e}" == broken

  var pager = Pager.new()
  libbad = pager.add_library("libbad", image)
  app = start(edit pager, "app", [(libbad, 0x1_0000)])
  expect missing(pager, app) == ["libbad:a", "libbad:b"]
}

test "a drop or an exit only frees its own process's copy" {
  var pager = Pager.new()
  ids = add_sample(edit pager)
  (editor, viewer, tester) = start_three(edit pager, ids)
  expect fixed_pages(pager) == 4
  expect pager.drop_page(tester, 0x1_2000) and fixed_pages(pager) == 3
  expect pager.read_pointer(viewer, 0x1_2000) == 0x5_0010 and fixed_pages(pager) == 3
  expect pager.read_pointer(tester, 0x1_2000) == 0x6_0040 and fixed_pages(pager) == 4
  for (process, left) in [(tester, 3), (editor, 3), (viewer, 0)] {
    expect pager.exit(process) and fixed_pages(pager) == left
  }
}

test "a process that matches a copy keeps it, and can drop it, without ever having touched it" {
  var pager = Pager.new()
  ids = add_sample(edit pager)
  (editor, tester) = start_two(edit pager, ids)
  _ = start(edit pager, "bare", [(ids.libui, 0x1_0000)])
  _ = pager.read(editor, 0x1_2000, 8192)
  expect pager.exit(editor) and fixed_pages(pager) == 1
  expect if each(false, true) { pager.exit(tester) } else { pager.drop_page(tester, 0x1_2000) }

  expect fixed_pages(pager) == 0
}

test "a private copy has its own process's imports" {
  var pager = Pager.new()
  ids = add_sample(edit pager)
  (_, _, tester) = start_three(edit pager, ids)
  pager.write(tester, 0x1_2010, [1])
  expect pager.usage() == Usage { fixed_pages: 4, private_pages: 1 }
  expect pager.read_pointer(tester, 0x1_2000) == 0x6_0040
}

test "sharing goes by the addresses, and a copy in memory is no use to a process that lacks a name" {
  var pager = Pager.new()
  ids = add_sample(edit pager)
  (editor, tester) = start_two(edit pager, ids)
  for process in [editor, tester] { expect pager.read_pointer(process, 0x1_2000) == 0x5_0010 }

  expect fixed_pages(pager) == 1
  expect pager.read_pointer(editor, 0x1_3000) == 0x5_0020
  expect pager.read_pointer(tester, 0x1_3000) fails :missing_name("libui", MissingName {
    page: 3,
    name: "free",
  })
}

test "libraries can import from each other, and from their own first mapping" {
  var pager = Pager.new()
  liba = pager.add_library("liba", image_of(1, [], [("a", 4096)], [(0, "b"), (8, "a")]))
  libb = pager.add_library("libb", image_of(1, [], [("b", 0)], [(3, "a")]))
  app = start(edit pager, "app", [(liba, 0x8000), (libb, 0x3001), (liba, 0x1000)])
  expect pointers_at(edit pager, app, [0x8000, 0x1000, 0x8008, 0x1008, 0x3004])
    == [0x3001, 0x3001, 0x9000, 0x9000, 0x9000]
}

test "an empty library can supply a name, at the first address or the last" {
  var pager = Pager.new()
  ids = add_sample(edit pager)
  empty = pager.add_library("empty", image_of(0, exports: [("alloc", 0)]))
  base = each(u64(0), u64.max_value())
  app = start(edit pager, "app", [(empty, base), (ids.libui, 0x1_0000)])
  expect pager.read_pointer(app, 0x1_2000) == base
}
