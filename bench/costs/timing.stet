// Times work by the processor's clock, so that other programs on the machine don't count.
import runtime

pub fn timed<T: Owned, E>(label: Str, work: fn() -> T fails E) -> (T, Duration) fails E {
  start = processor_time()
  answer = work()
  taken = processor_time() - start
  Log.line("{taken.ms()} ms: {label}")
  (answer, taken)
}

fn processor_time() -> Duration {
  Duration.from_ms((runtime.read(:cpu_micros) else panic("there's no processor clock")) / 1000)
}

pub fn expect_within(taken: Duration, limit: Duration) {
  if taken > limit { panic("that should take at most {limit}") }
}

// This leaves room for a noisy machine.
pub fn expect_about(taken: Duration, usual: Duration) { expect_within(taken, usual * 3 + 300ms) }
