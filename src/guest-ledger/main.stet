// guest-ledger [LOG]
//
// Exits with 1 at a line that's malformed or refused, and with 2 for a wrong option, a log that
// can't be read or output that can't be written.
import cli
import io
import ledger { Ledger }
import system
import ./replay

// Replays a log of guest memory events, and prints the totals after each one.
data Options {
  log: cli.FileOrDash?,  // the event log, or else standard input
}

Options is cli.Cli { log as "LOG" }

type BadLine { number: Int, reason: Text }

fn replay_log(input: Path?) {
  var book = Ledger.new(), line_number = 0, bad_line: BadLine? = none
  io.with_stdout(add => {
    io.reader_or_stdin(input).each_line(line => {
      line_number += 1
      report = replay.step(edit book, line_number, line) catch e {
        fail BadLine { number: line_number, reason: "{e}" }
      }

      add(report)
    }) catch BadLine(bad) {
      // If this failure left with_stdout, it would hide that the earlier totals were lost.
      bad_line = bad
      return
    }

    add(replay.summary(book))
  })

  if bad_line is some(bad) { fail bad }
}

fn run() {
  // The help is printed here, since `cli` would exit with 101 if it couldn't write it.
  options = cli.read<Options>("guest-ledger", prints_help: false) catch e {
    if e.reason is not :help { fail e }
    io.with_stdout(add => for line in e.help { add("{line}\n") })
    return
  }

  replay_log(options.log?.path())
}

fn main() -> u8 {
  run() catch e {
    return match e {
      cli.Error(error) => cli.report(error)
      BadLine(bad) =>
        io.report(1, "guest-ledger: line {bad.number}: {system.unquoted_line(bad.reason)}")
      io.Error(error) => io.report(2, "guest-ledger: {error}")
    }
  }

  0
}
