import cli
import io
import ./genie { Genie }
import ./layout

// A genie who grants wishes about wishes. Type one on each line, or "help".
data Options {}

Options is cli.Cli

fn main() -> u8 {
  _ = cli.read<Options>("genie") catch e { return cli.report(e) }

  say(genie.greeting)
  converse() catch e { return io.report(1, "genie: {e}") }
  say([genie.farewell])
  0
}

fn converse() {
  var host = Genie(), input = io.stdin()
  while not host.is_dismissed and input.read_line() is some(line) {
    say(host.hear(line.utf8_lossy()))
  }
}

// The genie's lines are indented, to set them apart from what's typed.
fn say(lines: [Text]) {
  if lines.is_empty() { return }

  // A pipe or a file gets each line unbroken.
  columns = if Terminal.size(:output) is :ok(width, _) and width > 0 {
    width
  } else {
    Int.max_value()
  }

  for line in lines {
    for row in layout.wrap("  {line}", columns) { Console.print(row) }
  }

  Console.print("")
}
