// What a visit to every page would find, and the proofs that the ledger's running totals match it.
part of ledger

// The state of every page of every guest.
pub spec fn Ledger.page_states(self) -> [PageState] {
  @guests.entry_list().flat_map(guest => guest.value.states())
}

pub spec fn Ledger.pages_backed_alone(self) -> Int {
  @page_states().count(state => state is :backed)
}

// Two merged pages are in the same state if they point at the same frame.
pub spec fn Ledger.distinct_shared_frames(self) -> Int {
  SpecSet.of(@page_states().filter(state => state is :merged(_))).size()
}

proof fn backed_pages_are_counted(ledger: Ledger) {
  claim ledger.counts.backed == ledger.pages_backed_alone()

  count_by_guest(ledger.guests.entry_list(), state => state is :backed)
}

proof fn shared_frames_count_once(ledger: Ledger) {
  claim ledger.shared_frames.size() == ledger.distinct_shared_frames()

  prove every frame: FrameId {
    ledger.shared_frames.has(frame) == ledger.page_states().has(:merged(frame))
  } by {
    references_count_pages(ledger, frame)
  }

  same_frames_same_number(ledger.shared_frames.ids(), ledger.page_states())
}

proof fn same_frames_same_number(kept: [FrameId], states: [PageState]) {
  spec found = SpecSet.of(states.filter(state => state is :merged(_)))
  spec kept_states = kept.map(frame => PageState.merged(frame))

  require kept.all_distinct(frame => frame)
  require every frame: FrameId { kept.has(frame) == states.has(:merged(frame)) }

  claim kept.size == found.size()

  prove every state in found.keys() { kept_states.has(state) } by {
    prove state is :merged(_) and states.has(state)
  }

  // Neither list repeats itself, and each has all of the other's items.
  pigeonhole(kept_states, state => state, found.keys())
  pigeonhole(found.keys(), state => state, kept_states)
}

pub proof fn references_count_pages(ledger: Ledger, frame: FrameId) {
  claim ledger.shared_frames.references(frame)
    == ledger.page_states().count(state => state == :merged(frame))

  count_by_guest(ledger.guests.entry_list(), state => state == :merged(frame))
  prove every guest in ledger.guests.entry_list() {
    guest.value.pages_on(frame) == guest.value.states().count(state => state == :merged(frame))
  } by {
    page_table.pages_on_visits_all(guest.value, frame)
  }
}

proof fn count_by_guest(guests: [MapEntry<Text, PageTable>], test: fn(PageState) -> Bool) {
  claim guests.flat_map(guest => guest.value.states()).count(test)
    == guests.sum(guest => guest.value.states().count(test))
}
