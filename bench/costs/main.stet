// Checks what the pager costs at full size. Each check logs what it measured, and panics if that's
// too much or an answer is wrong. The argument says which to run.
import ./reports

fn main() -> u8 {
  match Env.args() {
    ["reports"] => reports.check()
    else => {
      Log.line("usage: costs reports")
      return 2
    }
  }

  0
}
