// These tests run the real main on a simulated machine.
import ledger { PageCounts }
import server/scenarios { CommandResult, run_command }
import /model { Guest, Host, Spot, Step }

fn with_tool(scene: fn()) {
  scenarios.run(main, autostart: false, files: [("web.log", "guest web 2\n")], scene)
}

const web_added = """
  line 1: guest web 2
    guest web: pages=2 backed=2 ballooned=0 merged=0
    host: pages=2 backed=2 ballooned=0 merged=0 shared_frames=0 frames_in_use=2

  """

test "the totals are printed after each step, and for every guest at the end" with scenarios {
  log = """
    guest web 4
    guest db 3

    # Both guests have a page of zeros.
    merge web 0 db 0
    merge web 1 web 0
    inflate db 2
    write web 0
    deflate db 2
    """
  expected = """
    line 1: guest web 4
      guest web: pages=4 backed=4 ballooned=0 merged=0
      host: pages=4 backed=4 ballooned=0 merged=0 shared_frames=0 frames_in_use=4
    line 2: guest db 3
      guest db: pages=3 backed=3 ballooned=0 merged=0
      host: pages=7 backed=7 ballooned=0 merged=0 shared_frames=0 frames_in_use=7
    line 5: merge web 0 db 0
      guest web: pages=4 backed=3 ballooned=0 merged=1
      guest db: pages=3 backed=2 ballooned=0 merged=1
      host: pages=7 backed=5 ballooned=0 merged=2 shared_frames=1 frames_in_use=6
    line 6: merge web 1 web 0
      guest web: pages=4 backed=2 ballooned=0 merged=2
      host: pages=7 backed=4 ballooned=0 merged=3 shared_frames=1 frames_in_use=5
    line 7: inflate db 2
      guest db: pages=3 backed=1 ballooned=1 merged=1
      host: pages=7 backed=3 ballooned=1 merged=3 shared_frames=1 frames_in_use=4
    line 8: write web 0
      guest web: pages=4 backed=3 ballooned=0 merged=1
      host: pages=7 backed=4 ballooned=1 merged=2 shared_frames=1 frames_in_use=5
    line 9: deflate db 2
      guest db: pages=3 backed=2 ballooned=0 merged=1
      host: pages=7 backed=5 ballooned=0 merged=2 shared_frames=1 frames_in_use=6
    end of log
      guest web: pages=4 backed=3 ballooned=0 merged=1
      guest db: pages=3 backed=2 ballooned=0 merged=1
      host: pages=7 backed=5 ballooned=0 merged=2 shared_frames=1 frames_in_use=6

    """
  with_tool(() => {
    expect run_command("", input: log) == CommandResult { stdout: expected }
  })
}

test "between two shared frames, it's the second page in the line that moves" with scenarios {
  log = "guest a 5\nmerge a 0 a 1\nmerge a 2 a 3\nwrite a 3\n"
  with_tool(() => {
    // Page 2 is alone on its frame, which is freed if page 2 moves, but not if page 0 does.
    expect run_command("", input: "{log}merge a 0 a 2\n").stdout.ends_with(" frames_in_use=3\n")
    expect run_command("", input: "{log}merge a 2 a 0\n").stdout.ends_with(" frames_in_use=4\n")
  })
}

test "an empty log uses no frames" with scenarios {
  host = "host: pages=0 backed=0 ballooned=0 merged=0 shared_frames=0 frames_in_use=0"
  with_tool(() => {
    expect run_command("-", input: "") == CommandResult { stdout: "end of log\n  {host}\n" }
  })
}

table BadEvent | line: Str                    | message: Str {
  taken        | "guest web 1"                | "there's already a guest named web"
  huge         | "guest db 72057594037927935" | "the guests would have more than 2^56 pages in all"
  no_guest     | "write db 0"                 | "there's no guest named db"
  no_page      | "inflate web 2"              | "web has no page 2"
  backed       | "deflate web 0"              | "page 0 of web isn't in the balloon"
  itself       | "merge web 1 web 1"          | "page 1 of web can't merge with itself"
  short        | "write web"                  | "expected write GUEST PAGE"
  unknown      | "swap web 1"                 | "expected guest, inflate, deflate, merge or write, but found swap"
  negative     | "write web -1"               | "expected a whole number from 0 to 2^56, but found -1"
}

test "a bad line stops the replay, after the steps before it" with scenarios {
  bad = each(BadEvent.all)
  stderr = "guest-ledger: line 2: {bad.message}\n"
  with_tool(() => {
    expect run_command("", input: "guest web 2\n{bad.line}\nwrite web 0\n")
      == CommandResult { exit_code: 1, stdout: web_added, stderr }
  })
}

test "a line that isn't UTF-8 stops the replay too" with scenarios {
  stderr = "guest-ledger: line 2: the line isn't UTF-8\n"
  with_tool(() => {
    expect run_command("", input: concat(["guest web 2\nguest ", [0xff], " 1\n"]))
      == CommandResult { exit_code: 1, stdout: web_added, stderr }
  })
}

table BadUsage | arguments: Str    | message: Str {
  unknown      | "--nope"          | "unknown option --nope"
  after_log    | "web.log --nope"  | "unknown option --nope"
  two_logs     | "web.log web.log" | "too many arguments for [LOG]: expected at most 1"
  empty_path   | "''"              | "LOG: the path is empty"
}

test "a wrong option exits with 2, and replays nothing" with scenarios {
  bad = each(BadUsage.all)
  with_tool(() => {
    expect run_command(bad.arguments, input: "guest web 2\n")
      == CommandResult { exit_code: 2, stderr: "guest-ledger: {bad.message} (see --help)\n" }
  })
}

test "asking for help isn't a wrong option" with scenarios {
  with_tool(() => {
    ran = run_command("--help")
    expect ran.exit_code == 0 and ran.stderr == ""
    expect ran.stdout.starts_with("usage: guest-ledger [LOG]\n")
  })
}

test "the log can be a file, which has to exist" with scenarios {
  with_tool(() => {
    expect run_command("web.log") == run_command("", input: "guest web 2\n")
    expect run_command("x")
      == CommandResult { exit_code: 2, stderr: "guest-ledger: \"x\": no such file or folder\n" }
  })
}

test "a log may come from Windows, or lack its last line break" with scenarios {
  log = each("\u{feff}guest web 2\r\n\r\nwrite web 1\r\n", "guest web 2\n\nwrite web 1")
  with_tool(() => {
    expect run_command("", input: log) == run_command("", input: "guest web 2\n\nwrite web 1\n")
  })
}

test "a comment can't hide the events after a carriage return" with scenarios {
  stderr = "guest-ledger: line 1: expected LF or CR LF to end a line, but found CR alone\n"
  with_tool(() => {
    expect run_command("", input: "# Monday\rguest web 4\rinflate web 0\r")
      == CommandResult { exit_code: 1, stderr }
  })
}

type Line = event | comment | blank

table LineEnd | text: Str {
  lf          | "\n"
  cr_lf       | "\r\n"
  cr          | "\r"
}

test "a log is replayed in full or else refused, however its lines end" (
  lines: List<(Line, LineEnd)>,
) with scenarios {
  var log = ""
  for index, (line, end) in lines {
    log.add(match line {
      :event => "guest g{index} 1{end.text}"
      :comment => "# guest g{index} 1{end.text}"
      :blank => end.text
    })
  }

  // Each event costs one frame, so the last total shows how many were replayed.
  event_count = lines.count(((line, _)) => line is :event)
  with_tool(() => {
    ran = run_command("", input: log)
    if ran.exit_code == 0 {
      expect ran.stdout.ends_with(" frames_in_use={event_count}\n")
    } else {
      expect lines.any(((_, end)) => end is :cr)
      expect ran.exit_code == 1 and not ran.stdout.contains("end of log")
    }
  })
}

test "the host can have exactly 2^56 pages, and the last of them can be used" with scenarios {
  log = "guest web 72057594037927936\nmerge web 72057594037927935 web 0\n"
  pages = "pages=72057594037927936 backed=72057594037927934 ballooned=0 merged=2"
  frames = "shared_frames=1 frames_in_use=72057594037927935"
  with_tool(() => {
    ran = run_command("", input: log)
    expect ran.exit_code == 0
    expect ran.stdout.ends_with("end of log\n  guest web: {pages}\n  host: {pages} {frames}\n")
  })
}

test "a guest's name can't send escapes to the terminal" with scenarios {
  with_tool(() => {
    ran = run_command("", input: "guest \u{1b}[2J 1\nwrite \u{1b}[2J 1\n")
    expect ran.exit_code == 1 and ran.stdout.contains("[2J") and ran.stderr.contains("[2J")
    expect not ran.stdout.has(0x1b) and not ran.stderr.has(0x1b)
  })
}

// The rest works out the command's whole output from the model.

fn operands(spot: Spot) -> Text { "{spot.guest.text} {spot.number}" }

// Returns a step's line in the log, and the guests that it names.
fn line_for(step: Step) -> (Text, List<Guest>) {
  match step {
    :guest(guest, page_count) => ("guest {guest.text} {page_count}", [guest])
    :inflate(spot) => ("inflate {operands(spot)}", [spot.guest])
    :deflate(spot) => ("deflate {operands(spot)}", [spot.guest])
    :write(spot) => ("write {operands(spot)}", [spot.guest])
    :merge(a, b) => ("merge {operands(a)} {operands(b)}", Set.of([a.guest, b.guest]).keys())
  }
}

fn columns(counts: PageCounts) -> Text {
  "pages={counts.total} backed={counts.backed} ballooned={counts.ballooned} merged={counts.merged}"
}

fn totals(host: Host, guests: [Guest]) -> Text {
  lines = guests.map(guest => "  guest {guest.text}: {columns(host.counts([guest]))}\n")
  frames = "shared_frames={host.shared_frames()} frames_in_use={host.frames_in_use()}"
  "{lines.join("")}  host: {columns(host.counts(Guest.all))} {frames}\n"
}

fn expected_result(steps: [Step]) -> CommandResult {
  var host = Host.new(), stdout = ""
  for index, step in steps {
    if host.attempt(step) is some(refusal) {
      stderr = "guest-ledger: line {index + 1}: {refusal}\n"
      return CommandResult { exit_code: 1, stdout, stderr }
    }

    (line, guests) = line_for(step)
    stdout.add("line {index + 1}: {line}\n{totals(host, guests)}")
  }

  CommandResult { stdout: "{stdout}end of log\n{totals(host, host.guests)}" }
}

// The command stops at its first refusal, so a random log wouldn't get far with them left in.
fn without_refusals(steps: [Step]) -> List<Step> {
  var host = Host.new(), accepted = List<Step>()
  for step in steps {
    if host.attempt(step) is none { accepted.push(step) }
  }

  accepted
}

fn compare_with_model(steps: [Step]) {
  log = steps.map(step => "{line_for(step).0}\n").join("")
  with_tool(() => { expect run_command("", input: log) == expected_result(steps) })
}

test "the command prints the model's totals all through a long walk" (seed: u64) with scenarios {
  compare_with_model(without_refusals(model.long_walk(seed)))
}

test "it stops where the model refuses a step, for the same reason" (
  accepted: List<Step>,
  rest: List<Step>,
) with scenarios {
  compare_with_model(without_refusals(model.two_guests_sharing(3) + accepted) + rest)
}
