// What the report says of pages with imports.

import fixups { Image, LibraryId, LibraryReport, Pager }
import ./helpers { fixed_pages, image_of, start }
import ./sample { add_host_and_plugin, add_sample, libui_image, start_three, start_two }

fn last_library(pager: Pager) -> LibraryReport {
  pager.report().libraries.last() else panic("there are libraries")
}

// Returns the rows for the last library's runs, with single spaces.
fn rows(pager: Pager) -> List<Text> {
  text = "{last_library(pager)}"
  text.lines().filter(line => line.starts_with("  page")).map(line => line.words().list().join(" "))
}

fn groups(pager: Pager, run: Size) -> Text {
  library = last_library(pager)
  library.groups(library.runs[run]).map(group => group.map(user => user.name).join("+")).join(" ")
}

const with_imports = "shareable at the same address with the same imports"

test "the report says which libraries split a page, and fixes none" {
  var pager = Pager.new()
  ids = add_sample(edit pager)
  _ = start_three(edit pager, ids)
  pager.drop_fixed_pages()
  expect groups(pager, 2) == "editor+viewer tester"
  expect "{last_library(pager)}" == """
    libui: 4 pages, taking 5 in all (12 without sharing)
      at 0x10000: editor, viewer, tester
      page 0  1 copy    shareable at any address
      page 1  1 copy    shareable at the same address
      page 2  2 copies  {with_imports}, split by libbase, libdebug
      page 3  1 copy    {with_imports}
    """
  expect fixed_pages(pager) == 0
}

test "two suppliers with one name only split a page by their addresses, and both are listed" {
  var pager = Pager.new()
  (libhost, first) = add_host_and_plugin(edit pager)
  second = pager.add_library("libplug", image_of(1, exports: [("run", 16)]))
  editor = start(edit pager, "editor", [(libhost, 0x5_0000), (first, 0x1_0000)])
  viewer = start(edit pager, "viewer", [(libhost, 0x5_0000), (second, 0x1_0000)])
  tester = start(edit pager, "tester", [(libhost, 0x5_0000), (second, 0x2_0000)])
  expect [editor, viewer, tester].map(process => pager.read_pointer(process, 0x5_0000))
    == [0x1_0010, 0x1_0010, 0x2_0010]
  expect fixed_pages(pager) == 2
  expect "{pager.report().libraries[0]}" == """
    libhost: 1 page, taking 2 in all (3 without sharing)
      at 0x50000: editor, viewer, tester
      page 0  2 copies  {with_imports}, split by libplug, libplug
    """
}

test "a writer doesn't split a page" {
  var pager = Pager.new()
  ids = add_sample(edit pager)
  (_, _, tester) = start_three(edit pager, ids)
  pager.write(tester, 0x1_2010, [1])
  expect rows(pager)[2] == "page 2 2 copies private to tester, and otherwise {with_imports}"
}

test "a missing name is one more address, the same for all who lack it" {
  var pager = Pager.new()
  ids = add_sample(edit pager)
  _ = start_two(edit pager, ids)
  expect rows(pager)[2] == "page 2 1 copy {with_imports}"
  expect rows(pager)[3] == "page 3 2 copies {with_imports}, split by libbase"
  _ = start_two(edit pager, ids)
  expect groups(pager, 3) == "editor+editor tester+tester"
}

test "a library that only supplies a name at another base isn't listed" {
  var pager = Pager.new()
  ids = add_sample(edit pager)
  _ = start(edit pager, "far", [(ids.libui, 0x2_0000), (ids.libdebug, 0)])
  for base in [u64(0), 1] {
    _ = start(edit pager, "near", [(ids.libui, 0x1_0000), (ids.libbase, base)])
  }

  expect rows(pager)[2] == "pages 2-3 3 copies {with_imports}, split by libbase"
}

test "pages whose rows agree are separate runs if their groups don't" {
  var pager = Pager.new()
  named: List<LibraryId> = ["a", "b"].map(name => {
    pager.add_library("lib\n", image_of(0, exports: [(name, 0)]))
  })

  library = pager.add_library("app", image_of(2, imports: [(0, "a"), (4096, "b")]))
  _ = start(edit pager, "x", [(library, 0), (named[0], 1), (named[1], 1)])
  _ = start(edit pager, "y", [(library, 0), (named[0], 2), (named[1], 2)])
  split = "2 copies {with_imports}, split by lib" + `\u{a}`
  expect rows(pager) == ["pages 0-1 {split}"]
  _ = start(edit pager, "z", [(library, 0), (named[0], 1), (named[1], 2)])
  expect rows(pager) == ["page 0 {split}", "page 1 {split}"]
  expect groups(pager, 0) == "x+z y" and groups(pager, 1) == "x y+z"
}

test "pages that are private to everyone make one run only if they agree on pointers and imports" {
  var pager = Pager.new()
  ids = add_sample(edit pager)
  app = start(edit pager, "app", [(ids.libui, 0), (ids.libbase, 0x5_0000)])
  pager.write(app, 0, List.filled(16_384, u8(1)))
  expect rows(pager)
    == ["page 0", "page 1", "pages 2-3"].map(pages => "{pages} 1 copy private to app")
  expect last_library(pager).runs.map(run => (run.has_pointers, run.has_imports))
    == [(false, false), (true, false), (true, true)]

  without = pager.add_library("libold", image_of(2, [(0, 0)]))
  pager.map(app, without, 0x1_0000)
  pager.write(app, 0x1_0fff, [1, 1])
  expect rows(pager) == ["page 0 1 copy private to app", "page 1 1 copy private to app"]
}

test "a page with a bad chain is listed as one without imports" {
  var pager = Pager.new(), file = copy libui_image().bytes
  file[8200] = 1
  var ids = add_sample(edit pager)
  ids.libui = pager.add_library("damaged", Image.open(file))
  _ = start_two(edit pager, ids)
  _ = start(edit pager, "bare", [(ids.libui, 0x1_0000)])
  expect rows(pager)[1] == "pages 1-2 1 copy shareable at the same address"
}
