// Compares the ledger with a model of the host that keeps no counts. The model gives each page a
// frame number, and finds every total by looking at all the pages.
import random
import ./ledger { Ledger, Page, PageCounts, Refusal }

// There are few guests and pages, so that random steps often meet. Two names differ only in case.
pub table Guest | text: Str {
  a             | "a"
  b             | "b"
  c             | "c"
  capital_a     | "A"
}

// A page's number, or a guest's size. So no guest has the last page.
pub type Number = Int where 0 <= it <= 4

pub data Spot { guest: Guest, number: Number }

fn at(guest: Guest, number: Number) -> Spot { Spot { guest, number } }

fn Spot.page(self) -> Page { Page { guest: @guest.text, number: @number } }

pub type Step =
  | guest(Guest, Number)
  | inflate(Spot)
  | deflate(Spot)
  | merge(Spot, Spot)
  | write(Spot)

// A ballooned page has no frame.
type Mapping { frame: Int?, is_merged: Bool = false }

pub type Host {
  pub readonly guests: List<Guest> = [],
  pages: Map<Spot, Mapping> = Map(),
  next_frame: Int = 0,
}

pub fn Host.new() -> Host { Host {} }

fn Host.give_frame(edit self, spot: Spot) {
  @pages[spot] = Mapping { frame: @next_frame }
  @next_frame += 1
}

fn Host.mapping(self, spot: Spot) -> Mapping fails Refusal {
  if not @guests.has(spot.guest) { fail :no_such_guest(spot.guest.text) }
  @pages.get(spot) else fail :no_such_page(spot.page())
}

fn Host.frame_of(self, spot: Spot) -> Int fails Refusal {
  @mapping(spot).frame else fail :is_ballooned(spot.page())
}

// Takes the step, or else returns why it makes no sense.
pub fn Host.attempt(edit self, step: Step) -> Refusal? {
  match step {
    :guest(guest, page_count) => {
      if @guests.has(guest) { return :guest_exists(guest.text) }
      @guests.push(guest)
      for number in 0..page_count { @give_frame(at(guest, number)) }
    }
    :inflate(spot) => {
      _ = @frame_of(spot)
      @pages[spot] = Mapping { frame: none }
    }
    :deflate(spot) => {
      if @mapping(spot).frame is not none { return :not_ballooned(spot.page()) }
      @give_frame(spot)
    }
    :merge(a, b) => {
      (frame_a, frame_b) = (@frame_of(a), @frame_of(b))
      if a == b { return :same_page(a.page()) }
      kept = if @pages[b].is_merged and not @pages[a].is_merged { frame_b } else { frame_a }
      @pages[a] = Mapping { frame: kept, is_merged: true }
      @pages[b] = Mapping { frame: kept, is_merged: true }
    }
    :write(spot) => {
      _ = @frame_of(spot)
      if @pages[spot].is_merged { @give_frame(spot) }
    }
  } catch refusal {
    return refusal
  }

  none
}

pub fn Host.counts(self, guests: [Guest]) -> PageCounts {
  pages = @pages.filter_map((spot, page) => if guests.has(spot.guest) { some(page) } else { none })
  PageCounts {
    total: pages.size,
    backed: pages.count(page => page.frame is not none and not page.is_merged),
    ballooned: pages.count(page => page.frame is none),
    merged: pages.count(page => page.is_merged),
  }
}

fn distinct_frames(pages: [Mapping]) -> Size { Set.of(pages.filter_map(page => page.frame)).size }

pub fn Host.frames_in_use(self) -> Size { distinct_frames(@pages.values()) }

pub fn Host.shared_frames(self) -> Size {
  distinct_frames(@pages.values().filter(page => page.is_merged))
}

fn any_spot(edit rng: random.Rng) -> Spot { at(Guest.all[rng.below(Guest.all.size)], rng.below(4)) }

// Generated lists are short, and seldom build several shared frames. This one is long and mostly
// merges, and its later guests arrive when others already share frames.
pub fn long_walk(seed: u64) -> List<Step> {
  var rng = random.new(seed), steps: List<Step> = [:guest(:b, 4), :guest(:a, 4)]
  for _ in 0..200 {
    spot = any_spot(edit rng)
    steps.push(match rng.below(20) {
      0 => :guest(spot.guest, rng.below(5))
      1..=2 => :inflate(spot)
      3..=6 => :deflate(spot)
      7..=10 => :write(spot)
      else => :merge(spot, any_spot(edit rng))
    })
  }

  steps
}

pub fn two_guests_sharing(frame_count: Number) -> List<Step> {
  var steps: List<Step> = [:guest(:a, 4), :guest(:b, 3)]
  for number in 0..frame_count { steps.push(:merge(at(:a, number), at(:b, number))) }
  steps
}

fn attempt(edit book: Ledger, step: Step) -> Refusal? {
  match step {
    :guest(guest, page_count) => book.add_guest(guest.text, page_count)
    :inflate(spot) => book.inflate(spot.page())
    :deflate(spot) => book.deflate(spot.page())
    :merge(a, b) => book.merge(a.page(), b.page())
    :write(spot) => book.write(spot.page())
  } catch refusal {
    return refusal
  }

  none
}

fn expect_agreement(book: Ledger, host: Host) {
  expect book.frames_in_use() == host.frames_in_use()
  expect book.shared_frames.size() == host.shared_frames()
  expect book.counts == host.counts(Guest.all)
  expect book.guests.keys() == host.guests.map(guest => Text(guest.text))
  for guest in host.guests {
    expect book.guests[guest.text].counts == host.counts([guest])
  }

  spots = host.pages.keys()
  for spot, page in host.pages {
    match book.state(spot.page()) else panic("the page exists") {
      :backed => expect page.frame is not none and not page.is_merged
      :ballooned => expect page.frame is none
      :merged(frame) => {
        sharers = spots.filter(other => host.pages[other].frame == page.frame)
        expect page.is_merged
        expect spots.filter(other => book.state(other.page()) == :merged(frame)) == sharers
        expect book.shared_frames.references(frame) == sharers.size
      }
    }
  }
}

fn compare(steps: [Step]) {
  var book = Ledger.new(), host = Host.new()
  for step in steps {
    expect attempt(edit book, step) == host.attempt(step)
    expect_agreement(book, host)
  }
}

test "the ledger agrees with the model after every step" (steps: List<Step>) { compare(steps) }

// Random steps seldom build two shared frames at once.
test "the same, starting from two guests with up to three shared frames" (steps: List<Step>) {
  compare(two_guests_sharing(each(0..=3)) + steps)
}

test "the same, on a long walk" (seed: u64) { compare(long_walk(seed)) }

// The walks would still pass if they never got anywhere.
test "long walks reach five shared frames, and add a guest beside three" {
  var most_shared = 0, most_shared_at_arrival = 0
  for seed in 0..20 {
    steps = long_walk(u64(seed))
    compare(steps)

    var host = Host.new()
    for step in steps {
      is_arrival = host.attempt(step) is none and step is :guest(_, _)
      most_shared = max(most_shared, host.shared_frames())
      if is_arrival {
        most_shared_at_arrival = max(most_shared_at_arrival, host.shared_frames())
      }
    }
  }

  expect most_shared >= 5 and most_shared_at_arrival >= 3
}
