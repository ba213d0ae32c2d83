// The state of each of one guest's pages, and how many pages are in each state.
import maps
import ./frames { FrameId }

pub type PageState =
  | backed           // on a host frame of its own
  | ballooned        // handed back to the host, and on no frame
  | merged(FrameId)  // on a shared frame

// How many pages are in each state, in one guest or across the host.
pub data PageCounts { total: Size = 0, backed: Size = 0, ballooned: Size = 0, merged: Size = 0 }

// True if the counts add up, and have at least one page in this state.
pub spec fn PageCounts.includes(self, state: PageState) -> Bool {
  count = match state {
    :backed => @backed
    :ballooned => @ballooned
    :merged(_) => @merged
  }

  count > 0 and @backed + @ballooned + @merged == @total
}

internal fn PageCounts.move_page(edit self, from: PageState, to: PageState) {
  proved require @includes(from)
  claim @total == old @total
  claim @backed == old @backed - Int(from is :backed) + Int(to is :backed)
  claim @ballooned == old @ballooned - Int(from is :ballooned) + Int(to is :ballooned)
  claim @merged == old @merged - Int(from is :merged(_)) + Int(to is :merged(_))

  match from {
    :backed => @backed -= 1
    :ballooned => @ballooned -= 1
    :merged(_) => @merged -= 1
  }

  match to {
    :backed => @backed += 1
    :ballooned => @ballooned += 1
    :merged(_) => @merged += 1
  }
}

// The pages that aren't backed, by number. Leaving the rest out means that a guest's size costs no
// memory.
type Exceptions = Map<Int, PageState>

pub type PageTable { pub readonly counts: PageCounts, exceptions: Exceptions = Map() }
  claim every number, state in @exceptions { 0 <= number < @counts.total and state is not :backed }
  // The counts are what a visit to every page would find.
  claim @counts.backed
    == range_list(0, @counts.total).count(n => state_in(@exceptions, n) is :backed)
  claim @counts.ballooned
    == range_list(0, @counts.total).count(n => state_in(@exceptions, n) is :ballooned)
  claim @counts.merged
    == range_list(0, @counts.total).count(n => state_in(@exceptions, n) is :merged(_))
  claim @counts.merged == maps.count(@exceptions, state => state is :merged(_))
  claim every frame: FrameId {
    maps.count(@exceptions, state => state == :merged(frame))
      == range_list(0, @counts.total).count(n => state_in(@exceptions, n) == :merged(frame))
  }
  claim @counts.backed + @counts.ballooned + @counts.merged == @counts.total

fn state_in(exceptions: Exceptions, number: Int) -> PageState {
  exceptions.get(number) else :backed
}

// Returns a table in which every page is backed.
internal fn PageTable.new(page_count: Size) -> PageTable {
  claim result.counts.total == page_count
  claim every number in 0..page_count { result.state(number) == :backed }

  PageTable { counts: PageCounts { total: page_count, backed: page_count } }
}

// Returns none if the guest has no page with this number.
pub fn PageTable.state(self, number: Int) -> PageState? {
  claim (result is not none) == (0 <= number < @counts.total)
  claim if result is some(state) { @counts.includes(state) }

  if not 0 <= number < @counts.total { return none }
  proof page_is_counted(self, number)
  state_in(@exceptions, number)
}

// The state of each page, by number.
pub spec fn PageTable.states(self) -> [PageState] {
  claim result.size == @counts.total
  claim every number: Int { result.get(number) == @state(number) }
  claim result.count(state => state is :backed) == @counts.backed
  claim result.count(state => state is :ballooned) == @counts.ballooned
  claim result.count(state => state is :merged(_)) == @counts.merged

  range_list(0, @counts.total).map(number => state_in(@exceptions, number))
}

// Counts the pages that point at a frame, by looking at each page that isn't backed.
pub fn PageTable.pages_on(self, frame: FrameId) -> Int {
  claim 0 <= result <= @counts.merged
  claim (result > 0) == any number: Int { @state(number) == :merged(frame) }

  Int(maps.count(@exceptions, state => state == :merged(frame)))
}

internal fn PageTable.set(edit self, number: Int, state: PageState) {
  require 0 <= number < @counts.total
  spec previous = state_in(old @exceptions, number)
  claim @counts.total == old @counts.total
  claim @counts.backed == old @counts.backed - Int(previous is :backed) + Int(state is :backed)
  claim @counts.ballooned
    == old @counts.ballooned - Int(previous is :ballooned) + Int(state is :ballooned)
  claim @counts.merged
    == old @counts.merged - Int(previous is :merged(_)) + Int(state is :merged(_))
  claim @state(number) == state
  claim every other: Int { other == number or @state(other) == (old self).state(other) }
  claim every frame: FrameId {
    @pages_on(frame) - Int(state == :merged(frame))
      == (old self).pages_on(frame) - Int((old self).state(number) == :merged(frame))
  }

  proof page_is_counted(self, number)
  @counts.move_page(from: state_in(@exceptions, number), to: state)
  if state is :backed { _ = @exceptions.swap_remove(number) } else { @exceptions[number] = state }
  proof recount(old @exceptions, @exceptions, @counts.total, number, each => each is :backed)
  proof recount(old @exceptions, @exceptions, @counts.total, number, each => each is :ballooned)
  proof recount(old @exceptions, @exceptions, @counts.total, number, each => each is :merged(_))
  prove every frame: FrameId {
    maps.count(@exceptions, each => each == :merged(frame))
      == range_list(0, @counts.total).count(n => state_in(@exceptions, n) == :merged(frame))
  } by {
    recount(old @exceptions, @exceptions, @counts.total, number, each => each == :merged(frame))
  }
}

pub proof fn pages_on_visits_all(table: PageTable, frame: FrameId) {
  claim table.pages_on(frame) == table.states().count(state => state == :merged(frame))
}

proof fn page_is_counted(table: PageTable, number: Int) {
  spec numbers = range_list(0, table.counts.total)

  require 0 <= number < table.counts.total

  claim table.counts.includes(state_in(table.exceptions, number))

  prove numbers[number] == number

  // The page is among those that its own state's count visits, so that count isn't 0.
  count_range(numbers, n => state_in(table.exceptions, n) is :backed)
  count_range(numbers, n => state_in(table.exceptions, n) is :ballooned)
  count_range(numbers, n => state_in(table.exceptions, n) is :merged(_))
}

// If only one page changes, a count over all the pages changes by that page alone.
proof fn recount(
  before: Exceptions,
  after: Exceptions,
  page_count: Int,
  changed: Int,
  test: fn(PageState) -> Bool,
) {
  spec numbers = range_list(0, page_count)

  require 0 <= changed < page_count
  require every n: Int { n == changed or state_in(after, n) == state_in(before, n) }

  claim numbers.count(n => test(state_in(after, n))) - Int(test(state_in(after, changed)))
    == numbers.count(n => test(state_in(before, n))) - Int(test(state_in(before, changed)))

  count_differs_at(numbers, changed, n => test(state_in(after, n)), n => test(state_in(before, n)))
}
