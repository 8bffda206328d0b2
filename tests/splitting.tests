// What the report says of pages with imports.

import fixups { Image, LibraryId, LibraryReport }
import ./sample { System, image_of }

fn last_library(system: System) -> LibraryReport {
  system.pager.report().libraries.last() else panic("there are libraries")
}

// Returns the rows for the last library's runs, with single spaces.
fn rows(system: System) -> List<Text> {
  text = "{last_library(system)}"
  text.lines().filter(line => line.starts_with("  page")).map(line => line.words().list().join(" "))
}

fn groups(system: System, run: Size) -> Text {
  library = last_library(system)
  library.groups(library.runs[run]).map(group => group.map(user => user.name).join("+")).join(" ")
}

const with_imports = "shareable at the same address with the same imports"

test "the report says which libraries split a page, and fixes none" {
  var system = System.new()
  _ = system.start_three()
  system.pager.drop_fixed_pages()
  expect groups(system, 2) == "editor+viewer tester"
  expect "{last_library(system)}" == """
    libui: 4 pages, taking 5 in all (12 without sharing)
      at 0x10000: editor, viewer, tester
      page 0  1 copy    shareable at any address
      page 1  1 copy    shareable at the same address
      page 2  2 copies  {with_imports}, split by libbase, libdebug
      page 3  1 copy    {with_imports}
    """
  expect system.fixed_pages() == 0
}

test "a writer doesn't split a page" {
  var system = System.new()
  (_, _, tester) = system.start_three()
  system.pager.write(tester, 0x1_2010, [1])
  expect rows(system)[2] == "page 2 2 copies private to tester, and otherwise {with_imports}"
}

test "a missing name is one more address, the same for all who lack it" {
  var system = System.new()
  _ = system.start_two()
  expect rows(system)[2] == "page 2 1 copy {with_imports}"
  expect rows(system)[3] == "page 3 2 copies {with_imports}, split by libbase"
  _ = system.start_two()
  expect groups(system, 3) == "editor+editor tester+tester"
}

test "a library that only supplies a name at another base isn't listed" {
  var system = System.new()
  _ = system.start("far", [(system.libui, 0x2_0000), (system.libdebug, 0)])
  for base in [u64(0), 1] {
    _ = system.start("near", [(system.libui, 0x1_0000), (system.libbase, base)])
  }

  expect rows(system)[2] == "pages 2-3 3 copies {with_imports}, split by libbase"
}

test "pages whose rows agree are separate runs if their groups don't" {
  var system = System.new()
  named: List<LibraryId> = ["a", "b"].map(name => {
    system.pager.add_library("lib\n", image_of(0, exports: [(name, 0)]))
  })

  library = system.pager.add_library("app", image_of(2, imports: [(0, "a"), (4096, "b")]))
  _ = system.start("x", [(library, 0), (named[0], 1), (named[1], 1)])
  _ = system.start("y", [(library, 0), (named[0], 2), (named[1], 2)])
  split = "2 copies {with_imports}, split by lib" + `\u{a}`
  expect rows(system) == ["pages 0-1 {split}"]
  _ = system.start("z", [(library, 0), (named[0], 1), (named[1], 2)])
  expect rows(system) == ["page 0 {split}", "page 1 {split}"]
  expect groups(system, 0) == "x+z y" and groups(system, 1) == "x y+z"
}

test "pages that are private to everyone make one run only if they agree on pointers and imports" {
  var system = System.new()
  app = system.start("app", [(system.libui, 0), (system.libbase, 0x5_0000)])
  system.pager.write(app, 0, List.filled(16_384, u8(1)))
  expect rows(system)
    == ["page 0", "page 1", "pages 2-3"].map(pages => "{pages} 1 copy private to app")
  expect last_library(system).runs.map(run => (run.has_pointers, run.has_imports))
    == [(false, false), (true, false), (true, true)]

  without = system.pager.add_library("libold", image_of(2, [(0, 0)]))
  system.pager.map(app, without, 0x1_0000)
  system.pager.write(app, 0x1_0fff, [1, 1])
  expect rows(system) == ["page 0 1 copy private to app", "page 1 1 copy private to app"]
}

test "a page with a bad chain is listed as one without imports" {
  var system = System.new(), file = copy sample.libui().bytes
  file[8200] = 1
  system.libui = system.pager.add_library("damaged", Image.open(file))
  _ = system.start_two()
  _ = system.start("bare", [(system.libui, 0x1_0000)])
  expect rows(system)[1] == "pages 1-2 1 copy shareable at the same address"
}
