// A name costs about the same however many libraries export it, loaded or not.
import fixups { Image, Pager, ProcessId }
import ./application { Application, image_of, page_count, page_size, slot_count }
import ./timing { expect_about, timed }

const rounds_per_batch = 500

pub fn check() {
  usual = report_on("no common names", Application.new())
  expect_about(report_on("common names", Application.new(first_common: 0)), usual)

  var pager = Pager.new()
  rebuild(edit pager, pager.spawn("host"))
}

fn report_on(label: Str, take app: Application) -> Duration {
  for _ in 0..120 { _ = app.start() }
  (report, taken) = timed("{label}, a report", () => app.pager.report())
  if report.libraries.sum(library => library.pages_needed()) != 2400 {
    panic("the report is wrong")
  }

  taken
}

// Loads and unloads 2,000 rebuilds of a plug-in, and compares the last of those with the first.
fn rebuild(edit pager: Pager, host: ProcessId) {
  names = List.filled_by(slot_count, slot => "f{slot}")
  image = image_of(names, names)
  times = List.filled_by(4, batch => {
    timed("rebuilds from {batch * rounds_per_batch} on", () => {
      for _ in 0..rounds_per_batch { try_plugin(edit pager, host, image) }
    }).1
  })

  expect_about(times[3], times[0])
}

fn try_plugin(edit pager: Pager, host: ProcessId, image: Image) {
  plugin = pager.add_library("plug-in", image)
  pager.map(host, plugin, 0x1_0000)
  for page in 0..page_count {
    if pager.read_pointer(host, u64(0x1_0000 + page * page_size)) != 0x1_0000 + page * 0x200 {
      panic("an import doesn't lead to its supplier")
    }
  }

  pager.unmap(host, plugin, 0x1_0000)
  if pager.usage().fixed_pages != 0 { panic("a page has been kept for nobody") }
}
