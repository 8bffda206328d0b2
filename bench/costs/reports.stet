// A report stays quick when processes have moved a library.
import fixups { Pager, Report }
import random { Rng }
import ../application { Application, base_of, give_own_plugin, image_of }
import ../timing { expect_within, timed }

const page_count = 4096
const slots_per_page = 512

pub fn check() {
  for process_count in [120, 1000] { one_has_moved(process_count) }
  var rng = random.new(1)
  for mover_count in [1, 30, 1000] { some_have_moved(mover_count, edit rng) }
  for moved_count in [1, 300] { application_has_moved(moved_count, edit rng) }
}

fn quick_report(label: Str, pager: Pager) -> Report {
  (report, taken) = timed(label, () => pager.report())
  expect_within(taken, 5s)
  report
}

// Each page of libui imports all of libbase's names, and the last process has moved libbase.
fn one_has_moved(process_count: Int) {
  names = List.filled_by(slots_per_page, i => "f{i}")
  var pager = Pager.new()
  libbase = pager.add_library("libbase", image_of(names, []))
  libui = pager.add_library("libui", image_of([], names.repeat(page_count)))
  for number in 1..=process_count {
    process = pager.spawn("app{number}")
    pager.map(process, libui, 0x1_0000_0000)
    pager.map(process, libbase, if number == process_count { 0x6_0000 } else { 0x5_0000 })
  }

  described = quick_report("one of {process_count} has moved libbase", pager).libraries[1]
  row = "pages 0-4095  2 copies  shareable at the same address with the same imports"
  if described.pages_needed() != 8192 or not "{described}".ends_with("{row}, split by libbase") {
    panic("the report is wrong")
  }
}

// No two pages import the same names, and no two of the 1,000 processes have the same mappings,
// since each has a plug-in of its own. Each mover has one of two suppliers at a base of its own.
fn some_have_moved(mover_count: Int, edit rng: Rng) {
  names = [0, 1].map(supplier => List.filled_by(2048, i => "lib{supplier}_f{i}"))
  imports = List.filled_by(page_count * slots_per_page, slot => names[slot % 2][rng.below(2048)])
  var pager = Pager.new()
  libui = pager.add_library("libui", image_of([], imports))
  suppliers = names.map(exports => pager.add_library("supplier", image_of(exports, [])))
  movers = rng.sample(List.filled_by(1000, number => number), mover_count)
  for number in 0..1000 {
    process = pager.spawn("app{number}")
    pager.map(process, libui, 0x1_0000_0000)
    give_own_plugin(edit pager, process, number)
    moved = if movers.has(number) { rng.below(2) } else { none }
    for i, supplier in suppliers {
      pager.map(process, supplier, base_of(if moved == i { 2 + number } else { i }))
    }
  }

  described = quick_report("{mover_count} of 1,000 have moved a supplier", pager).libraries[0]
  if described.pages_needed() != page_count * min(mover_count + 1, 1000) {
    panic("the report is wrong")
  }
}

// One of 1,000 processes has moved some of a large application's libraries.
fn application_has_moved(moved_count: Int, edit rng: Rng) {
  var app = Application.new()
  moved = rng.sample(List.filled_by(application.library_count, i => i), moved_count)
  mover = rng.below(1000)
  for number in 0..1000 {
    _ = app.start(if number == mover { moved[..] } else { [] })
  }

  report = quick_report("one of 1,000 has moved {moved_count} of 600 libraries", app.pager)
  for i, library in report.libraries {
    // Each page imports from the next 64 libraries.
    split_pages = [0, 1, 2, 3].count(page => {
      moved.any(one => one == i or (one - i).floor_mod(application.library_count) / 64 == page)
    })

    if library.pages_needed() != 4 + split_pages { panic("the report is wrong") }
  }
}
