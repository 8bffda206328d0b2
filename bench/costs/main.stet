// Checks what the pager costs at full size. Each check logs what it measured, and panics if that's
// too much or an answer is wrong. The argument says which to run.
import ./exits
import ./memory
import ./names
import ./reports

fn main() -> u8 {
  match Env.args() {
    ["reports"] => reports.check()
    ["exits"] => exits.check()
    ["names"] => names.check()
    ["memory"] => memory.check()
    else => {
      Log.line("usage: costs reports | exits | names | memory")
      return 2
    }
  }

  0
}
