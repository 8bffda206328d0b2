// Checks what the pager costs at full size. Each check logs what it measured, and panics if that's
// too much or an answer is wrong. The argument says which to run.
import ./exits
import ./names
import ./reports

fn main() -> u8 {
  match Env.args() {
    ["reports"] => reports.check()
    ["exits"] => exits.check()
    ["names"] => names.check()
    else => {
      Log.line("usage: costs reports | exits | names")
      return 2
    }
  }

  0
}
