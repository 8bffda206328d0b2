// Ending processes takes about as long in any order.
import ./application { Application, base_of, library_count, page_count, page_size }
import ./timing { expect_about, timed }

const process_count = 120

pub fn check() {
  var app = Application.new()
  oldest_first = List.filled_by(process_count, number => number)
  usual = end_all(edit app, "oldest first", oldest_first)
  order = oldest_first[..2] + oldest_first[2..].reversed()
  expect_about(end_all(edit app, "two oldest, and then newest first", order), usual)
}

// Starts the processes, and times their exits. Only the first touches its pages.
fn end_all(edit app: Application, label: Str, order: [Int]) -> Duration {
  processes = order.map(_ => app.start())
  for library in 0..library_count {
    for page in 0..page_count {
      _ = app.pager.read_pointer(processes[0], base_of(library) + u64(page * page_size))
    }
  }

  (_, taken) = timed(label, () => {
    for number in order {
      if app.pager.usage().fixed_pages != 2400 { panic("a page has gone too soon") }
      _ = app.pager.exit(processes[number])
    }
  })

  if app.pager.usage().fixed_pages != 0 { panic("a page has been kept for nobody") }
  taken
}
