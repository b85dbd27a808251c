// Times three ordinary callers of the package, and a few unusual ones. Name one as the argument.
// Checksums go to standard output and times to the log, so that builds' outputs can be compared.

import ./editor
import ./scheduler
import ./unusual
import ./window

fn main() -> u8 {
  name = Env.args().first()?.utf8() else ""
  match name {
    "editor" => editor.run()
    "places" => editor.run_at_places()
    "scheduler" => scheduler.run(:random)
    "deadlines" => scheduler.run(:aging)
    "window" => window.run()
    "unusual" => unusual.run()
    else => {
      Log.line("usage: load editor|places|scheduler|deadlines|window|unusual")
      return 2
    }
  }

  0
}
