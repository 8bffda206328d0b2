// A name costs about the same however many libraries export it, loaded or not.
import fixups { Image, Pager, ProcessId }
import ../application {
  Application, give_own_plugin, image_of, library_count, page_count, page_size, slot_count,
}
import ../timing { expect_about, timed }

pub fn check() {
  var app = Application.new()
  usual = use(edit app, "no common names")
  for first_common in [0, 300] {
    app = Application.new(first_common)
    for i, taken in use(edit app, "common names from lib{first_common} on") {
      expect_about(taken, usual[i])
    }
  }

  // The second host has 600 libraries to look through, with common names of their own.
  var pager = Pager.new()
  rebuild(edit pager, pager.spawn("host"), "f")
  rebuild(edit app.pager, app.start(), "plug")
}

// Times each kind of call that looks up names.
fn use(edit app: Application, label: Str) -> List<Duration> {
  processes = List.filled_by(120, _ => app.start())
  alike = report_on(app.pager, "{label}, a report")

  // Now the report can't take these for one process.
  for number, process in processes[..20] { give_own_plugin(edit app.pager, process, number) }

  different = report_on(app.pager, "{label}, a report with 20 plug-ins")
  (_, touching) = timed("{label}, touching each page", () => app.touch_each_page(processes[0]))
  (missing, listing) =
    timed("{label}, missing imports", () => app.pager.missing_imports(processes[0]))
  if not missing.is_empty() { panic("an import is missing") }
  [alike, different, touching, listing]
}

fn report_on(pager: Pager, label: Str) -> Duration {
  (report, taken) = timed(label, () => pager.report())
  if report.libraries[..library_count].sum(library => library.pages_needed()) != 2400 {
    panic("the report is wrong")
  }

  taken
}

// Loads and unloads 2,000 rebuilds of a plug-in, and compares the last hundred with the first.
fn rebuild(edit pager: Pager, host: ProcessId, prefix: Str) {
  names = List.filled_by(slot_count, slot => "{prefix}{slot}")
  image = image_of(names, names)
  fixed_pages = pager.usage().fixed_pages
  times = [100, 1800, 100].map(rounds => {
    timed("{rounds} rebuilds", () => {
      for _ in 0..rounds {
        try_plugin(edit pager, host, image)
        if pager.usage().fixed_pages != fixed_pages { panic("a page has been kept for nobody") }
      }
    }).1
  })

  expect_about(times[2], times[0])
}

fn try_plugin(edit pager: Pager, host: ProcessId, image: Image) {
  plugin = pager.add_library("plug-in", image)
  pager.map(host, plugin, 0x1_0000)
  for page in 0..page_count {
    if pager.read_pointer(host, u64(0x1_0000 + page * page_size)) != 0x1_0000 + page * 0x200 {
      panic("an import doesn't lead to its supplier")
    }
  }

  pager.unmap(host, plugin, 0x1_0000)
}
