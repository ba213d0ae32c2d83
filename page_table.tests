test "a new table's pages are all backed, and there are no others" {
  pages = PageTable.new(3)
  expect pages.counts == PageCounts { total: 3, backed: 3 }
  expect pages.state(each(0..3)) == :backed
  expect pages.state(each(-1, 3)) is none
}

test "the counts follow a page from state to state" {
  var pages = PageTable.new(3)
  pages.set(1, :ballooned)
  pages.set(1, :ballooned)
  expect pages.state(1) == :ballooned
  expect pages.counts == PageCounts { total: 3, backed: 2, ballooned: 1 }

  pages.set(1, :backed)
  expect pages == PageTable.new(3)
}

test "the largest guest costs no more than a small one" {
  var pages = PageTable.new(Size.largest())
  pages.set(Size.largest() - 1, :ballooned)
  expect pages.counts.backed == Size.largest() - 1 and pages.counts.ballooned == 1
}
