// Applies a log's events to a ledger, and reports the totals after each.
import ledger { Ledger, PageCounts }
import printf
import ./events { Event }

// Applies one line of the log, and returns its report, which is empty if the line has no event.
pub fn step(edit book: Ledger, line_number: Int, line: [u8]) -> Text {
  event = events.parse(line) else return ""
  apply(edit book, event)
  report(book, "line {line_number}: {event}", guests_named(event))
}

// Reports on every guest, in the order in which they were added.
pub fn summary(book: Ledger) -> Text { report(book, "end of log", book.guests.keys()) }

fn apply(edit book: Ledger, event: Event) {
  match event {
    :guest(name, page_count) => book.add_guest(name, page_count)
    :inflate(page) => book.inflate(page)
    :deflate(page) => book.deflate(page)
    :merge(first, second) => book.merge(first, second)
    :write(page) => book.write(page)
  }
}

// No other guest's counts can change, so a step's report leaves the others out.
fn guests_named(event: Event) -> List<Text> {
  match event {
    :guest(name, _) => [name]
    :merge(first, second) if first.guest != second.guest => [first.guest, second.guest]
    :inflate(page) | :deflate(page) | :write(page) | :merge(page, _) => [page.guest]
  }
}

// Guests' names come from the log, so their control characters are kept from the terminal.
fn report(book: Ledger, heading: Str, guests: [Text]) -> Text {
  var text = "{printf.replace_control_chars(heading)}\n"
  for name in guests {
    text.add("  guest {printf.replace_control_chars(name)}: {describe(book.guests[name].counts)}\n")
  }

  text.add("  host: {describe(book.counts)}")
  text.add(" shared_frames={book.shared_frames.size()} frames_in_use={book.frames_in_use()}\n")
  text
}

fn describe(counts: PageCounts) -> Text {
  "pages={counts.total} backed={counts.backed} ballooned={counts.ballooned} merged={counts.merged}"
}
