fn web(number: Int) -> Page { Page { guest: "web", number } }
fn db(number: Int) -> Page { Page { guest: "db", number } }

// Seven pages in all.
fn two_guests() -> Ledger {
  var ledger = Ledger.new()
  ledger.add_guest("web", 4)
  ledger.add_guest("db", 3)
  ledger
}

test "each page of a new guest costs a frame" {
  expect Ledger.new().frames_in_use() == 0
  ledger = two_guests()
  expect ledger.frames_in_use() == 7
  expect ledger.counts == PageCounts { total: 7, backed: 7 }
  expect ledger.guests["db"].counts == PageCounts { total: 3, backed: 3 }
}

test "a guest is refused if its name is taken, or if its pages can't be counted" {
  var ledger = two_guests()
  expect ledger.add_guest("web", 1) fails :guest_exists("web")
  expect ledger.add_guest("huge", Size.largest() - 6) fails :too_many_pages
  expect ledger == two_guests()

  ledger.add_guest("huge", Size.largest() - 7)
  expect ledger.frames_in_use() == Size.largest()
}

test "a ballooned page holds no frame until it's deflated" {
  var ledger = two_guests()
  ledger.inflate(web(1))
  expect ledger.frames_in_use() == 6
  expect ledger.guests["web"].counts == PageCounts { total: 4, backed: 3, ballooned: 1 }
  expect ledger.state(web(1)) == :ballooned and ledger.state(db(1)) == :backed

  ledger.deflate(web(1))
  expect ledger == two_guests()
}

test "the balloon can't take or give back a page twice" {
  var ledger = two_guests()
  ledger.inflate(web(1))
  expect ledger.inflate(web(1)) fails :is_ballooned(web(1))
  ledger.deflate(web(1))
  expect ledger.deflate(web(1)) fails :not_ballooned(web(1))
}

test "an event on a page that doesn't exist is refused" {
  var ledger = two_guests()
  page = db(each(-1, 3))
  expect ledger.inflate(page) fails :no_such_page(page)
  expect ledger.deflate(page) fails :no_such_page(page)
  expect ledger.inflate(Page { guest: "mail", number: 0 }) fails :no_such_guest("mail")
}
