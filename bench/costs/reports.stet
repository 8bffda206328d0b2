// A report stays quick when processes have moved a library.
import fixups { Export, Image, Import, Pager }
import ./timing { expect_within, timed }

const page_size = 4096
const page_count = 4096
const slots_per_page = 512

pub fn check() {
  for process_count in [120, 1000] { one_has_moved(process_count) }
}

// Each page of libui imports all of libbase's names, and the last process has moved libbase.
fn one_has_moved(process_count: Int) {
  exports = List.filled_by(slots_per_page, i => Export { name: "f{i}", offset: i })
  imports = List.filled_by(page_count * slots_per_page, slot => {
    Import { offset: 8 * slot, name: "f{slot % slots_per_page}" }
  })

  var pager = Pager.new()
  libbase =
    pager.add_library("libbase", Image.build(List.filled(page_size, u8(0)), [], exports: exports))
  libui = pager.add_library(
    "libui",
    Image.build(List.filled(page_count * page_size, u8(0)), [], imports: imports),
  )
  for number in 1..=process_count {
    process = pager.spawn("app{number}")
    pager.map(process, libui, 0x1_0000_0000)
    pager.map(process, libbase, if number == process_count { 0x6_0000 } else { 0x5_0000 })
  }

  (report, taken) = timed("one of {process_count} has moved libbase", () => pager.report())
  expect_within(taken, 5s)
  described = report.libraries[1]
  row = "pages 0-4095  2 copies  shareable at the same address with the same imports"
  if described.pages_needed() != 8192 or not "{described}".ends_with("{row}, split by libbase") {
    panic("the report is wrong")
  }
}
