// A ledger of every guest-physical page on one host, and of the host frames that they use.

pub module

part census

must not panic

import maps
import ./frames
import ./page_table

pub type Frame = frames.Frame
pub type FrameId = frames.FrameId
pub type SharedFrames = frames.SharedFrames
pub type PageState = page_table.PageState
pub type PageCounts = page_table.PageCounts
pub type PageTable = page_table.PageTable

// A guest's pages are numbered from 0.
pub data Page { guest: Text, number: Int }

// Why an event was refused. A refused event changes nothing.
pub type Refusal =
  | guest_exists(Text)
  | too_many_pages
  | no_such_guest(Text)
  | no_such_page(Page)
  | is_ballooned(Page)
  | not_ballooned(Page)
  | same_page(Page)

pub Refusal is Shown {
  fn text(self) -> Text {
    match self {
      :guest_exists(name) => "there's already a guest named {name}"
      :too_many_pages => "the guests would have more than 2^56 pages in all"
      :no_such_guest(name) => "there's no guest named {name}"
      :no_such_page(page) => "{page.guest} has no page {page.number}"
      :is_ballooned(page) => "page {page.number} of {page.guest} is in the balloon"
      :not_ballooned(page) => "page {page.number} of {page.guest} isn't in the balloon"
      :same_page(page) => "page {page.number} of {page.guest} can't merge with itself"
    }
  }
}

pub type Ledger {
  // In the order in which they were added.
  pub readonly guests: Map<Text, PageTable> = Map(),
  // The pages of all the guests together.
  pub readonly counts: PageCounts = PageCounts {},
  pub readonly shared_frames: SharedFrames = SharedFrames.new(),
}
  claim @counts.total == maps.sum(@guests, guest => guest.counts.total)
  claim @counts.backed == maps.sum(@guests, guest => guest.counts.backed)
  claim @counts.ballooned == maps.sum(@guests, guest => guest.counts.ballooned)
  claim @counts.merged == maps.sum(@guests, guest => guest.counts.merged)
  claim @counts.backed + @counts.ballooned + @counts.merged == @counts.total
  claim every frame: FrameId {
    @shared_frames.references(frame) == maps.sum(@guests, guest => guest.pages_on(frame))
  }

pub fn Ledger.new() -> Ledger {
  claim result.guests.is_empty() and result.frames_in_use() == 0

  Ledger {}
}

// A shared frame counts once, however many pages are on it.
pub fn Ledger.frames_in_use(self) -> Int {
  claim result == maps.sum(@guests, guest => guest.counts.backed) + @shared_frames.size()
  claim result == @pages_backed_alone() + @distinct_shared_frames()

  proof backed_pages_are_counted(self)
  proof shared_frames_count_once(self)
  @counts.backed + @shared_frames.size()
}

// Returns none if there's no such guest, or it has no such page.
pub fn Ledger.state(self, page: Page) -> PageState? {
  claim result
    == if @guests.get(page.guest) is some(table) { table.states().get(page.number) } else { none }

  guest = try @guests.get(page.guest)
  guest.state(page.number)
}

// Returns none if there's no such guest.
pub fn Ledger.page_count(self, guest: Text) -> Size? {
  claim (result is not none) == @guests.has(guest)
  claim every number: Int {
    (@state(Page { guest, number }) is not none) == (0 <= number < (result else 0))
  }

  @guests.get(guest)?.counts.total
}

// True if the two ledgers have the same guests, each with the same number of pages.
pub spec fn same_page_counts(a: Ledger, b: Ledger) -> Bool {
  every guest: Text { a.page_count(guest) == b.page_count(guest) }
}

// True if the page exists and is on a frame.
pub spec fn Ledger.is_resident(self, page: Page) -> Bool {
  @state(page) is some(:backed | :merged(_))
}

// Why a page isn't on a frame, or none if it is.
pub spec fn Ledger.why_not_resident(self, page: Page) -> Refusal? {
  match @state(page) {
    none if not @guests.has(page.guest) => :no_such_guest(page.guest)
    none => :no_such_page(page)
    some(:ballooned) => :is_ballooned(page)
    some(:backed | :merged(_)) => none
  }
}

// True if no other page is on this page's frame, so that the frame is freed if the page leaves it.
pub spec fn Ledger.is_alone(self, page: Page) -> Bool {
  match @state(page) {
    some(:backed) => true
    some(:merged(frame)) => @shared_frames.references(frame) == 1
    some(:ballooned) | none => false
  }
}

// Adds a guest whose pages are all backed.
pub fn Ledger.add_guest(edit self, name: Text, page_count: Size) fails Refusal {
  claim fails == (old @guests.has(name) or old @counts.total + page_count > Size.largest())
  claim if fails refusal {
    if old @guests.has(name) { refusal == :guest_exists(name) } else { refusal == :too_many_pages }
  }

  claim if fails { identical(self, old self) }
  claim if succeeds {
    @page_count(name) == page_count and @guests[name].counts.backed == page_count
  }

  claim if succeeds {
    every number in 0..page_count { @state(Page { guest: name, number }) == :backed }
  }

  claim every other: Text {
    other == name or identical(@guests.get(other), (old @guests).get(other))
  }

  claim if succeeds { @guests.keys() == (old @guests).keys() + [name] }
  claim if succeeds { @frames_in_use() == (old self).frames_in_use() + page_count }

  if @guests.has(name) { fail :guest_exists(name) }
  @counts.total = Size.of(@counts.total + page_count) else fail :too_many_pages
  @counts.backed += page_count
  @guests[name] = PageTable.new(page_count)
}

// Records that the balloon took a page, which gives up its frame.
pub fn Ledger.inflate(edit self, page: Page) fails Refusal {
  claim succeeds == (old self).is_resident(page)
  claim if fails refusal { (old self).why_not_resident(page) == refusal }
  claim if fails { identical(self, old self) } else { @state(page) == :ballooned }
  claim every other: Page { other == page or @state(other) == (old self).state(other) }
  claim same_page_counts(self, old self)
  claim @guests.keys() == (old @guests).keys()
  claim if succeeds {
    @frames_in_use() == (old self).frames_in_use() - Int((old self).is_alone(page))
  }

  _ = @resident_state(page)
  @set_state(page, :ballooned)
}

// Records that the balloon gave a page back, which gets a frame of its own.
pub fn Ledger.deflate(edit self, page: Page) fails Refusal {
  claim succeeds == ((old self).state(page) == :ballooned)
  claim if fails refusal {
    refusal == ((old self).why_not_resident(page) else :not_ballooned(page))
  }

  claim if fails { identical(self, old self) } else { @state(page) == :backed }
  claim every other: Page { other == page or @state(other) == (old self).state(other) }
  claim same_page_counts(self, old self)
  claim @guests.keys() == (old @guests).keys()
  claim if succeeds { @frames_in_use() == (old self).frames_in_use() + 1 }

  if @existing_state(page) is not :ballooned { fail :not_ballooned(page) }
  @set_state(page, :backed)
}

// Records that two pages with matching contents now share a frame. If just one of them is merged
// already, the other joins it. Otherwise `second` moves to the frame of `first`.
pub fn Ledger.merge(edit self, first: Page, second: Page) fails Refusal {
  claim succeeds
    == (first != second and (old self).is_resident(first) and (old self).is_resident(second))
  claim if fails refusal {
    refusal
      == ((old self).why_not_resident(first)
        else (old self).why_not_resident(second)
        else :same_page(first))
  }

  claim if fails { identical(self, old self) }
  claim if succeeds {
    @state(first) is some(:merged(_)) and @state(second) == @state(first)
  }

  claim every other: Page {
    other == first or other == second or @state(other) == (old self).state(other)
  }

  claim same_page_counts(self, old self)
  claim @guests.keys() == (old @guests).keys()

  // One page stays on its frame, and the other's frame is freed if nothing else is on it.
  spec first_moves =
    (old self).state(first) == :backed and (old self).state(second) is some(:merged(_))
  spec moved = if first_moves { first } else { second }
  spec stayed = if first_moves { second } else { first }
  claim if (old self).state(stayed) is some(:merged(frame)) { @state(stayed) == :merged(frame) }
  claim if succeeds {
    @frames_in_use()
      == (old self).frames_in_use()
        - Int((old self).is_alone(moved) and @state(moved) != (old self).state(moved))
  }

  // Two backed pages never land on a frame that holds other contents.
  claim if succeeds and (old self).state(stayed) == :backed {
    @state(stayed) is some(:merged(frame)) and not (old @shared_frames).has(frame)
  }

  states = (@resident_state(first), @resident_state(second))
  if first == second { fail :same_page(first) }

  proof page_is_counted(self, first)
  proof page_is_counted(self, second)
  match states {
    (:merged(frame), _) => @set_state(second, :merged(frame))
    (_, :merged(frame)) => @set_state(first, :merged(frame))
    else => {
      frame = @share(first)
      @set_state(second, :merged(frame))
    }
  }
}

// Records a write to a page. A merged page gets a private copy, and a backed one stays as it is.
pub fn Ledger.write(edit self, page: Page) fails Refusal {
  claim succeeds == (old self).is_resident(page)
  claim if fails refusal { (old self).why_not_resident(page) == refusal }
  claim if fails { identical(self, old self) } else { @state(page) == :backed }
  claim every other: Page { other == page or @state(other) == (old self).state(other) }
  claim same_page_counts(self, old self)
  claim @guests.keys() == (old @guests).keys()

  // The copy costs a frame only if other pages stay behind on the old one.
  claim if succeeds {
    @frames_in_use() == (old self).frames_in_use() + Int(not (old self).is_alone(page))
  }

  if @resident_state(page) is :merged(_) { @set_state(page, :backed) }
}

fn Ledger.existing_state(self, page: Page) -> PageState fails Refusal {
  guest = @guests.get(page.guest) else fail :no_such_guest(page.guest)
  guest.state(page.number) else fail :no_such_page(page)
}

// Returns the state of a page that has to be on a frame.
fn Ledger.resident_state(self, page: Page) -> PageState fails Refusal {
  state = @existing_state(page)
  if state is :ballooned { fail :is_ballooned(page) }
  state
}

// Turns a backed page's frame into a shared frame, which other pages can then join.
fn Ledger.share(edit self, page: Page) -> FrameId {
  require @state(page) == :backed
  claim @state(page) == :merged(result)
  claim every other: Page { other == page or @state(other) == (old self).state(other) }
  claim same_page_counts(self, old self)
  claim @guests.keys() == (old @guests).keys()
  claim not (old @shared_frames).has(result) and @shared_frames.has(result)
  claim @frames_in_use() == (old self).frames_in_use()

  proof page_is_counted(self, page)
  frame = @shared_frames.add()
  @guests[page.guest].set(page.number, :merged(frame))
  @counts.move_page(from: :backed, to: :merged(frame))
  frame
}

// Moves a page to another state, and keeps the page counts and the reference counts up with it.
fn Ledger.set_state(edit self, page: Page, state: PageState) {
  require @state(page) is not none
  require if state is :merged(frame) { @shared_frames.has(frame) }
  claim @state(page) == state
  claim every other: Page { other == page or @state(other) == (old self).state(other) }
  claim same_page_counts(self, old self)
  claim @guests.keys() == (old @guests).keys()
  claim @frames_in_use()
    == (old self).frames_in_use()
      + if (old self).state(page) == state {
        0
      } else {
        Int(state is :backed) - Int((old self).is_alone(page))
      }

  proof page_is_counted(self, page)
  prove if state is :merged(frame) { @shared_frames.references(frame) <= @counts.merged } by {
    if state is :merged(frame) { references_are_bounded(self, frame) }
  }

  edit guest = @guests[page.guest]
  previous = guest.state(page.number) else panic("the page exists")
  guest.set(page.number, state)
  @counts.move_page(from: previous, to: state)

  // The retain comes first, so that a page that stays on its frame can't free it.
  if state is :merged(frame) { @shared_frames.retain(frame) }
  if previous is :merged(frame) { @shared_frames.release(frame) }
}

// No page points at a freed frame, and no frame is kept that no page points at.
pub proof fn frames_match_pages(ledger: Ledger, frame: FrameId) {
  claim ledger.shared_frames.has(frame) == any page: Page { ledger.state(page) == :merged(frame) }

  prove every name, guest in ledger.guests {
    if guest.pages_on(frame) > 0 {
      any page: Page { ledger.state(page) == :merged(frame) }
    }
  } by {
    prove every number: Int {
      if guest.state(number) == :merged(frame) {
        any page: Page { ledger.state(page) == :merged(frame) }
      }
    } by {
      prove ledger.state(Page { guest: name, number }) == :merged(frame)
    }
  }

  prove every page: Page {
    if ledger.state(page) == :merged(frame) { ledger.shared_frames.has(frame) }
  } by {
    page_is_counted(ledger, page)
  }
}

proof fn page_is_counted(ledger: Ledger, page: Page) {
  claim if ledger.state(page) is some(state) { ledger.counts.includes(state) }
  claim if ledger.state(page) is some(:merged(frame)) { ledger.shared_frames.has(frame) }

  // The page's guest counts it, and no sum over the guests is less than that guest's part.
  guest_is_in_sum(ledger.guests, page.guest, guest => guest.counts.backed)
  guest_is_in_sum(ledger.guests, page.guest, guest => guest.counts.ballooned)
  guest_is_in_sum(ledger.guests, page.guest, guest => guest.counts.merged)
}

proof fn guest_is_in_sum(guests: Map<Text, PageTable>, name: Text, amount: fn(PageTable) -> Size) {
  claim if guests.get(name) is some(guest) {
    amount(guest) <= maps.sum(guests, each => amount(each))
  }
}

proof fn references_are_bounded(ledger: Ledger, frame: FrameId) {
  claim ledger.shared_frames.references(frame) <= ledger.counts.merged
}
