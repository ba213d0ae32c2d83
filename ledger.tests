fn web(number: Int) -> Page { Page { guest: "web", number } }
fn db(number: Int) -> Page { Page { guest: "db", number } }

// Seven pages in all.
fn two_guests() -> Ledger {
  var ledger = Ledger.new()
  ledger.add_guest("web", 4)
  ledger.add_guest("db", 3)
  ledger
}

fn Ledger.has_same_pages(self, other: Ledger) -> Bool {
  @guests == other.guests and @counts == other.counts and @frames_in_use() == other.frames_in_use()
}

test "each page of a new guest costs a frame" {
  expect Ledger.new().frames_in_use() == 0
  ledger = two_guests()
  expect ledger.frames_in_use() == 7
  expect ledger.counts == PageCounts { total: 7, backed: 7 }
  expect ledger.guests["db"].counts == PageCounts { total: 3, backed: 3 }
}

test "a guest is refused if its name is taken, or if its pages can't be counted" {
  var ledger = two_guests()
  expect ledger.add_guest("web", 1) fails :guest_exists("web")
  expect ledger.add_guest("huge", Size.largest() - 6) fails :too_many_pages
  expect ledger.has_same_pages(two_guests())

  ledger.add_guest("huge", Size.largest() - 7)
  expect ledger.frames_in_use() == Size.largest()
}

test "a ballooned page holds no frame until it's deflated" {
  var ledger = two_guests()
  ledger.inflate(web(1))
  expect ledger.frames_in_use() == 6
  expect ledger.guests["web"].counts == PageCounts { total: 4, backed: 3, ballooned: 1 }
  expect ledger.state(web(1)) == :ballooned and ledger.state(db(1)) == :backed

  ledger.deflate(web(1))
  expect ledger.has_same_pages(two_guests())
}

test "the balloon can't take or give back a page twice" {
  var ledger = two_guests()
  ledger.inflate(web(1))
  expect ledger.inflate(web(1)) fails :is_ballooned(web(1))
  ledger.deflate(web(1))
  expect ledger.deflate(web(1)) fails :not_ballooned(web(1))
}

test "an event on a page that doesn't exist is refused" {
  var ledger = two_guests()
  page = db(each(-1, 3))
  expect ledger.inflate(page) fails :no_such_page(page)
  expect ledger.deflate(page) fails :no_such_page(page)
  expect ledger.write(page) fails :no_such_page(page)
  expect ledger.inflate(Page { guest: "mail", number: 0 }) fails :no_such_guest("mail")
}

// The reference count of the frame that a page points at, or none if it isn't merged.
fn Ledger.references_at(self, page: Page) -> Int? {
  :merged(frame) = try @state(page) else return none
  @shared_frames.references(frame)
}

test "a frame that guests share is charged once" {
  var ledger = two_guests()
  ledger.merge(web(0), db(2))
  expect ledger.frames_in_use() == 6 and ledger.shared_frames.size() == 1
  expect ledger.references_at(web(0)) == 2 and ledger.state(db(2)) == ledger.state(web(0))
  expect ledger.counts == PageCounts { total: 7, backed: 5, merged: 2 }
  expect ledger.guests["db"].counts == PageCounts { total: 3, backed: 2, merged: 1 }
}

test "a backed page joins a merged one, whichever is named first" {
  var ledger = two_guests()
  ledger.merge(web(0), db(0))
  if each(true, false) { ledger.merge(web(0), web(1)) } else { ledger.merge(web(1), web(0)) }
  expect ledger.references_at(db(0)) == 3 and ledger.frames_in_use() == 5
}

test "between two shared frames, only the second page moves" {
  var ledger = two_guests()
  ledger.merge(web(0), db(0))
  ledger.merge(web(1), db(1))
  ledger.merge(web(0), web(1))
  expect ledger.references_at(db(0)) == 3 and ledger.references_at(db(1)) == 1
  expect ledger.frames_in_use() == 5

  ledger.merge(web(0), db(1))
  expect ledger.shared_frames.size() == 1 and ledger.frames_in_use() == 4
}

test "merging pages that already share a frame changes nothing" {
  var ledger = two_guests()
  ledger.merge(web(0), db(0))
  before = ledger
  ledger.merge(db(0), web(0))
  expect ledger.has_same_pages(before) and ledger.references_at(web(0)) == 2
}

test "a merge needs two different pages that are on frames" {
  var ledger = two_guests()
  ledger.inflate(db(1))
  expect ledger.merge(web(0), web(0)) fails :same_page(web(0))
  expect ledger.merge(web(0), db(1)) fails :is_ballooned(db(1))
  expect ledger.merge(db(1), web(0)) fails :is_ballooned(db(1))
  expect ledger.merge(web(0), db(3)) fails :no_such_page(db(3))
  expect ledger.counts.merged == 0
}

test "a shared frame is freed when the balloon takes its last page" {
  var ledger = two_guests()
  ledger.merge(web(0), db(0))
  ledger.inflate(web(0))
  expect ledger.references_at(db(0)) == 1 and ledger.frames_in_use() == 6

  ledger.inflate(db(0))
  expect ledger.shared_frames.size() == 0 and ledger.frames_in_use() == 5
}

test "a write gives the writer a private copy, and leaves the other pages shared" {
  var ledger = two_guests()
  ledger.merge(web(0), db(0))
  ledger.merge(web(0), db(1))
  ledger.write(db(0))
  expect ledger.state(db(0)) == :backed and ledger.references_at(web(0)) == 2
  expect ledger.frames_in_use() == 6
  expect ledger.guests["db"].counts == PageCounts { total: 3, backed: 2, merged: 1 }
}

test "a write to the last page on a shared frame frees it, and so costs nothing" {
  var ledger = two_guests()
  ledger.merge(web(0), db(0))
  ledger.write(web(0))
  expect ledger.frames_in_use() == 7 and ledger.shared_frames.size() == 1

  ledger.write(db(0))
  expect ledger.has_same_pages(two_guests()) and ledger.shared_frames.size() == 0
}

test "a write to a backed page changes nothing, and one to a ballooned page is refused" {
  var ledger = two_guests()
  ledger.write(web(0))
  expect ledger.has_same_pages(two_guests())

  ledger.inflate(web(0))
  expect ledger.write(web(0)) fails :is_ballooned(web(0))
}
