// The event log's format: one event on each line.
import ledger { Page }

pub type Event = guest(Text, Size) | inflate(Page) | deflate(Page) | merge(Page, Page) | write(Page)

pub type Malformed =
  | not_utf8
  | lone_cr
  | unknown_event(Text)
  | wrong_operands(Text)  // holds the right form
  | bad_number(Text)

pub Malformed is Shown {
  fn text(self) -> Text {
    match self {
      :not_utf8 => "the line isn't UTF-8"
      :lone_cr => "expected LF or CR LF to end a line, but found CR alone"
      :unknown_event(word) => "expected guest, inflate, deflate, merge or write, but found {word}"
      :wrong_operands(form) => "expected {form}"
      :bad_number(word) => "expected a whole number from 0 to 2^56, but found {word}"
    }
  }
}

// Returns none for a blank line or a comment.
pub fn parse(line: [u8]) -> Event? fails Malformed {
  // What follows a CR looks like a line of its own, but a comment would swallow it.
  if line.trim().has('\r') { fail :lone_cr }
  if line.trim_start().starts_with("#") { return none }
  text = line.utf8() else fail :not_utf8

  match text.words().list() {
    ["guest", name, count] => :guest(name, parse_number(count))
    ["inflate", guest, number] => :inflate(parse_page(guest, number))
    ["deflate", guest, number] => :deflate(parse_page(guest, number))
    ["write", guest, number] => :write(parse_page(guest, number))
    ["merge", guest, number, other_guest, other_number] =>
      :merge(parse_page(guest, number), parse_page(other_guest, other_number))
    ["guest", ..] => fail :wrong_operands("guest NAME PAGES")
    ["merge", ..] => fail :wrong_operands("merge GUEST PAGE GUEST PAGE")
    [verb, ..] if verb is "inflate" | "deflate" | "write" =>
      fail :wrong_operands("{verb} GUEST PAGE")
    [verb, ..] => fail :unknown_event(verb)
    [] => none
  }
}

fn parse_page(guest: Str, number: Str) -> Page fails Malformed {
  Page { guest, number: parse_number(number) }
}

fn parse_number(word: Str) -> Size fails Malformed {
  number = word.parse_digits(10) else fail :bad_number(word)
  Size.of(number) else fail :bad_number(word)
}

// An event shows as its line in the log.
pub Event is Shown {
  fn text(self) -> Text {
    match self {
      :guest(name, page_count) => "guest {name} {page_count}"
      :inflate(page) => "inflate {page.guest} {page.number}"
      :deflate(page) => "deflate {page.guest} {page.number}"
      :merge(a, b) => "merge {a.guest} {a.number} {b.guest} {b.number}"
      :write(page) => "write {page.guest} {page.number}"
    }
  }
}
