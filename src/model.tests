// Compares the ledger with a model of the host that keeps no counts. The model gives each page a
// frame number, and finds every total by looking at all the pages.
import ./ledger { Ledger, Page, PageCounts }

// There are few pages, so that random steps often meet. The last two don't exist.
table Spot | guest: Str | number: Int {
  a0       | "a"        | 0
  a1       | "a"        | 1
  a2       | "a"        | 2
  b0       | "b"        | 0
  b1       | "b"        | 1
  b2       | "b"        | 2
  c0       | "c"        | 0
}

fn Spot.page(self) -> Page { Page { guest: @guest, number: @number } }

type Step = inflate(Spot) | deflate(Spot) | merge(Spot, Spot) | write(Spot)

// A ballooned page has no frame.
type Mapping { frame: Int?, is_merged: Bool = false }

type Host { pages: Map<Spot, Mapping> = Map(), next_frame: Int = 0 }

fn Host.give_frame(edit self, spot: Spot) {
  @pages[spot] = Mapping { frame: @next_frame }
  @next_frame += 1
}

fn Host.frame_of(self, spot: Spot) -> Int? { (try @pages.get(spot)).frame }

// Returns false if the step makes no sense.
fn Host.accepts(edit self, step: Step) -> Bool {
  match step {
    :inflate(spot) if @frame_of(spot) is not none => @pages[spot] = Mapping { frame: none }
    :deflate(spot) if @pages.has(spot) and @frame_of(spot) is none => @give_frame(spot)
    :write(spot) if @frame_of(spot) is not none => if @pages[spot].is_merged { @give_frame(spot) }
    :merge(a, b) if a != b and @frame_of(a) is not none and @frame_of(b) is not none => {
      kept = if @pages[b].is_merged and not @pages[a].is_merged { b } else { a }
      shared = Mapping { frame: @frame_of(kept), is_merged: true }
      @pages[a] = shared
      @pages[b] = shared
    }
    else => return false
  }

  true
}

fn Host.counts(self, guests: [Str]) -> PageCounts {
  pages = @pages.filter_map((spot, page) => if guests.has(spot.guest) { some(page) } else { none })
  PageCounts {
    total: pages.size,
    backed: pages.count(page => page.frame is not none and not page.is_merged),
    ballooned: pages.count(page => page.frame is none),
    merged: pages.count(page => page.is_merged),
  }
}

fn accepts(edit book: Ledger, step: Step) -> Bool {
  match step {
    :inflate(spot) => book.inflate(spot.page())
    :deflate(spot) => book.deflate(spot.page())
    :merge(a, b) => book.merge(a.page(), b.page())
    :write(spot) => book.write(spot.page())
  } catch _ {
    return false
  }

  true
}

fn expect_agreement(book: Ledger, host: Host) {
  expect book.frames_in_use() == Set.of(host.pages.values().filter_map(page => page.frame)).size
  expect book.counts == host.counts(["a", "b"])
  expect book.guests["a"].counts == host.counts(["a"])
  expect book.guests["b"].counts == host.counts(["b"])

  for spot, page in host.pages {
    match book.state(spot.page()) else panic("the page exists") {
      :backed => expect page.frame is not none and not page.is_merged
      :ballooned => expect page.frame is none
      :merged(frame) => {
        sharers = Spot.all.filter(other => host.frame_of(other) == page.frame)
        expect page.is_merged
        expect Spot.all.filter(other => book.state(other.page()) == :merged(frame)) == sharers
        expect book.shared_frames.references(frame) == sharers.size
      }
    }
  }
}

fn compare(steps: [Step]) {
  var book = Ledger.new(), host = Host {}
  book.add_guest("a", 3)
  book.add_guest("b", 2)
  for spot in [Spot.a0, :a1, :a2, :b0, :b1] { host.give_frame(spot) }

  for step in steps {
    expect accepts(edit book, step) == host.accepts(step)
    expect_agreement(book, host)
  }
}

test "the ledger agrees with the model after every step" (steps: List<Step>) { compare(steps) }

// Random steps seldom build two shared frames at once.
test "the same, starting from two shared frames" (steps: List<Step>) {
  start: List<Step> = [:merge(:a0, :b0), :merge(:a1, :b1)]
  compare(start + steps)
}
