import fixups { Image, Pager, Pointer, Run }
import ./helpers { start }

// Six pages of 16 bytes, of which pages 2 to 4 have pointers.
fn sample() -> Image {
  pointers = [32, 48, 64].map(offset => Pointer { offset, target: 0 })
  Image.build(List.filled(96, u8(0)), pointers, page_size: 16)
}

// Ann and Cy have the library at one address, and Bo at another. Cy writes to page 4, and all of
// them to page 5.
fn three_users() -> Pager {
  var pager = Pager.new()
  library = pager.add_library("libui", sample())
  for (name, base) in [("ann", u64(0x1000)), ("bo", 0x9000), ("cy", 0x1000)] {
    process = start(edit pager, name, [(library, base)])
    pager.write(process, base + 80, [1])
    if name == "cy" { pager.write(process, base + 64, [1]) }
  }

  pager
}

test "the report groups the processes that share each run of pages" {
  library = three_users().report().libraries[0]
  groups = library.runs.map(run => {
    library.groups(run).map(group => group.map(user => user.name).join("+")).join(" ")
  })

  expect library.runs.map(run => (run.first_page, run.page_count))
    == [(0, 2), (2, 2), (4, 1), (5, 1)]
  expect groups == ["ann+cy+bo", "ann+cy bo", "ann bo cy", "ann cy bo"]
}

test "the report as text" {
  var pager = three_users()
  _ = pager.add_library("libold", sample())
  expect "{pager.report()}" == """
    libui: 6 pages, taking 12 in all (18 without sharing)
      at 0x1000: ann, cy
      at 0x9000: bo
      pages 0-1  1 copy    shareable at any address
      pages 2-3  2 copies  shareable at the same address
      page 4     3 copies  private to cy, and otherwise shareable at the same address
      page 5     3 copies  private to ann, cy, bo

    libold: 6 pages, not in use
    """
}

test "there may be no libraries, or no pages" {
  var pager = Pager.new()
  expect "{pager.report()}" == ""
  library = pager.add_library("empty", Image.build([], []))
  app = start(edit pager, "app", [(library, 0)])
  expect "{pager.report()}" == "empty: 0 pages, taking 0 in all (0 without sharing)\n  at 0x0: app"
}

test "a name can't add a line to a report or a message, or hide one" {
  (name, shown) = each(
    ("a\n  page 0  1 copy  shareable", `a\u{a}  page 0  1 copy  shareable`),
    ("a\u{1b}[8m", `a\u{1b}[8m`),
    ("a\u{202e}b", `a\u{202e}b`),
    (`C:\Café 図書\ui.dll`, `C:\Café 図書\ui.dll`),
  )

  // The second page's index entry is outside it.
  var file = copy Image.build(List.filled(32, u8(0)), [], page_size: 16).bytes
  file.store_le16(34, 16)
  var pager = Pager.new()
  library = pager.add_library(name, Image.open(file))
  app = start(edit pager, name, [(library, 0)])
  pager.write(app, 0, [1])

  report = pager.report()
  expect report.libraries[0].name == name and report.libraries[0].users[0].name == name
  expect "{report}" == """
    {shown}: 2 pages, taking 2 in all (2 without sharing)
      at 0x0: {shown}
      page 0  1 copy  private to {shown}
      page 1  1 copy  shareable at the same address
    """
  expect pager.map(app, library, 0) fails fixups.MapError(e)
    and "{e}" == "{shown} is already at some of those addresses"
  expect pager.read(app, 16, 1) fails fixups.Fault(e)
    and "{e}" == "in {shown}, the chain of page 1 leaves its page, at offset 16"
}

test "the counts are right for long runs, far pages and many users" {
  // Only the last of 70,000 pages has a pointer. At each of 300 bases there are two processes, of
  // which the first writes to the last two pages.
  size = 70_000 * 8
  image = Image.build(List.filled(size, u8(0)), [Pointer { offset: size - 8, target: 0 }], 8)
  var pager = Pager.new()
  library = pager.add_library("lib", image)
  for i in 0..600 {
    app = start(edit pager, "app", [(library, u64(i / 2))])
    if i % 2 == 0 { pager.write(app, u64(i / 2 + size - 9), [1, 1]) }
  }

  described = pager.report().libraries[0]
  expect described.runs.map(run => (run.page_count, run.writers.size, run.copies))
    == [(69_998, 0, 1), (1, 300, 301), (1, 300, 600)]
  expect described.runs.map(run => described.groups(run).size) == [1, 301, 600]
  expect described.pages_needed() == 69_998 + 301 + 600
}
