// Ending processes takes about as long in any order.
import random
import ../application { Application, give_own_plugin }
import ../timing { expect_about, timed }

const process_count = 120

pub fn check() {
  var app = Application.new()
  oldest_first = List.filled_by(process_count, number => number)
  for has_plugins in [false, true] {
    kind = if has_plugins { "each with its own plug-in" } else { "identical" }
    usual = end_all(edit app, "{kind}, oldest first", oldest_first, has_plugins)
    for (name, order) in other_orders(oldest_first) {
      // Where processes differ, each copy is checked against about six of them, and not just one.
      taken = end_all(edit app, "{kind}, {name}", order, has_plugins)
      expect_about(taken, if has_plugins { usual * 6 } else { usual })
    }
  }
}

fn other_orders(oldest_first: [Int]) -> List<(Text, List<Int>)> {
  var rng = random.new(1), shuffled = copy oldest_first
  rng.shuffle(edit shuffled)
  inward = oldest_first.sorted_by(number => min(number, process_count - 1 - number))
  [
    ("two oldest, and then newest first", oldest_first[..2] + oldest_first[2..].reversed()),
    ("the oldest, and then newest first", oldest_first[..1] + oldest_first[1..].reversed()),
    ("from both ends", inward),
    ("shuffled", shuffled),
  ]
}

// Starts the processes, and times their exits. Only the first touches its pages. The plug-ins make
// the processes differ, though they still agree on every import.
fn end_all(edit app: Application, label: Str, order: [Int], has_plugins: Bool) -> Duration {
  processes = order.map(_ => app.start())
  if has_plugins {
    for number, process in processes { give_own_plugin(edit app.pager, process, number) }
  }

  app.touch_each_page(processes[0])
  (_, taken) = timed(label, () => {
    for number in order {
      if app.pager.usage().fixed_pages != 2400 { panic("a page has gone too soon") }
      _ = app.pager.exit(processes[number])
    }
  })

  if app.pager.usage().fixed_pages != 0 { panic("a page has been kept for nobody") }
  taken
}
