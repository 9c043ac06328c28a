// The commands that write. Each edits a draft of the State, which is discarded if it's rejected.
import ./fragment { Fragment, Piece }
import ./pending
import ./pile { soft_copy_limit, Pile }
import ./protocol { Command }
import ./rejection { Rejection }
import ./rounds
import ./state { BookId, new_marks_are_in_books, Phone, PileId, SlotKey, State }

// Returns the reply.
pub fn run(edit state: State, command: Command) -> Text {
  claim if succeeds { new_marks_are_in_books(old state, state) }

  // A fragment that's confirmed is held for the search, even if a book has it already. Only a book
  // takes one that was pending before.
  claim if succeeds and command is :receive(phone, sent, fragment) {
    is_kept(state, pile_of(phone, fragment).slot_key(fragment.part - 1), fragment.piece, sent)
      and keeps_pending(old state, state)
  }

  claim if succeeds and command is :receive(phone, _, fragment) {
    joins_rightly(old state, state, pile_of(phone, fragment))
      and spares_other_piles(old state, state, pile_of(phone, fragment))
  }

  claim if succeeds and command is :drop(id, cutoff) {
    is_dropped(old state, state, id, cutoff) and touches_only(old state, state, id)
  }

  // A fragment is refused only for want of room. One that's in a book, or completes one, never
  // finds its slot full.
  claim if fails and command is :receive(phone, _, fragment) {
    is_quota_or_slot_full(old state, state, pile_of(phone, fragment), fragment)
  }

  // The reply names the copy. Any addition that it completes in a small pile is joined.
  claim if succeeds and command is :copy_book(original, other) {
    (old state).book_at(original) is some(book) and any number: Int {
      result == "OK {number}"
        and rounds.copies_rightly(old state, state, book, BookId { phone: other, number })
    }
  }

  claim if succeeds and command is :copy_book(_, other) {
    rounds.leaves_no_more(old state, state, other)
      and keeps_pending(old state, state)
      and spares_other_phones(old state, state, other)
  }

  // A book that exists is refused only for want of room, which one that's there already doesn't
  // need.
  claim if fails
      and command is :copy_book(original, other)
      and (old state).book_at(original) is some(book) {
    state.is_at_a_quota(other) and not (old state).has_text(other, book.text)
  }

  match command {
    :receive(phone, sent, fragment) => take_fragment(edit state, phone, sent, fragment)
    :drop(id, cutoff) => drop_pile(edit state, id, cutoff)
    :copy_book(original, other) => {
      number = rounds.save_copy(edit state, other, state.book(original))
      "OK {number}"
    }
  }
}

spec fn pile_of(phone: Phone, fragment: Fragment) -> PileId {
  PileId { phone, reference: fragment.reference, count: fragment.count }
}

// Whether other piles and other phones' books are unchanged, and this phone still has its books.
spec fn touches_only(before: State, after: State, id: PileId) -> Bool {
  after.has_books_of(before)
    and (every book: BookId {
      book.phone == id.phone or after.book_at(book) == before.book_at(book)
    })
    and (every key: SlotKey { id.owns(key) or after.slot_at(key) == before.slot_at(key) })
    and every key: SlotKey, piece: Piece {
      id.owns(key) or after.is_joined(key, piece) == before.is_joined(key, piece)
    }
}

// Whether other piles are unchanged, but for marks in those of this phone that hold an addition.
spec fn spares_other_piles(before: State, after: State, id: PileId) -> Bool {
  every key: SlotKey {
    id.owns(key)
      or after.has_slot_of(before, key)
      or (key.0 == id.phone and after.holds_an_addition(key) and every piece: Piece, sent: Moment {
        is_kept(after, key, piece, sent) == is_kept(before, key, piece, sent)
      })
  }
}

// Whether nothing has changed of any phone but this one.
spec fn spares_other_phones(before: State, after: State, phone: Phone) -> Bool {
  after.has_traces_of(before)
    and (every book: BookId {
      book.phone == phone or after.book_at(book) == before.book_at(book)
    })
    and every key: SlotKey { key.0 == phone or after.has_slot_of(before, key) }
}

spec fn is_kept(state: State, key: SlotKey, piece: Piece, sent: Moment) -> Bool {
  state.slot_at(key).holds_since(piece, sent)
}

// Whether each pending piece is now in a book, or is still pending with a time that's no earlier.
spec fn keeps_pending(before: State, after: State) -> Bool {
  every key: SlotKey, piece: Piece, sent: Moment {
    if before.is_pending(key, piece) and is_kept(before, key, piece, sent) {
      (after.is_pending(key, piece) and is_kept(after, key, piece, sent))
        or after.is_in_a_book(key, piece)
    }
  }
}

// Whether each book that's new or has a new time was rightly joined. No book is left unjoined in
// the text's own pile, if that's small, and no other small pile has come to have one.
spec fn joins_rightly(before: State, after: State, id: PileId) -> Bool {
  rounds.adds_rightly(before, after, id.phone)
    and rounds.is_searched(after, id)
    and rounds.leaves_no_more(before, after, id.phone)
}

// Whether the phone is at a quota, or the slot is full and the fragment was tried in vain.
spec fn is_quota_or_slot_full(before: State, draft: State, id: PileId, fragment: Fragment) -> Bool {
  key = id.slot_key(fragment.part - 1)
  draft.is_at_a_quota(id.phone)
    or (before.slot_at(key).is_full_of_others(fragment.piece)
      and draft.is_pending(key, fragment.piece)
      and not before.is_joined(key, fragment.piece)
      and rounds.is_searched(draft, id))
}

// Whether the pile has lost just the copies that the DROP covers, and no book is new or later.
spec fn is_dropped(before: State, after: State, id: PileId, cutoff: Moment?) -> Bool {
  before.has_books_of(after) and every key: SlotKey {
    if id.owns(key) {
      after.slot_at(key).copies == before.slot_at(key).left_by_drop(cutoff)
    }
  }
}

fn drop_pile(edit state: State, id: PileId, cutoff: Moment?) -> Text {
  claim if succeeds { touches_only(old state, state, id) }
  claim if succeeds { new_marks_are_in_books(old state, state) }
  claim if succeeds { is_dropped(old state, state, id, cutoff) }

  rounds.remember_waiting(edit state, id)
  var pile = state.pile(id), dropped = 0
  state.drop_traces(id, pile, cutoff)
  for edit slot in pile.slots { dropped += slot.drop_pending(cutoff) }
  state.save_pile(id, pile)
  "OK {dropped}"
}

fn take_fragment(edit state: State, phone: Phone, sent: Moment, fragment: Fragment) -> Text {
  spec pile_id = PileId { phone, reference: fragment.reference, count: fragment.count }
  claim if succeeds { spares_other_piles(old state, state, pile_id) }
  claim if succeeds { new_marks_are_in_books(old state, state) }
  claim if succeeds {
    is_kept(state, pile_id.slot_key(fragment.part - 1), fragment.piece, sent)
  }

  claim if succeeds { keeps_pending(old state, state) }
  claim if succeeds { joins_rightly(old state, state, pile_id) }
  claim if fails { is_quota_or_slot_full(old state, state, pile_id, fragment) }

  id = PileId { phone, reference: fragment.reference, count: fragment.count }
  spec start = state
  rounds.remember_waiting(edit state, id)
  var pile = state.pile(id)
  is_known = state.has_joined(id, fragment.part - 1, fragment.piece)
  can_stay = is_known or pile.slots[fragment.part - 1].can_keep_pending(fragment.piece)
  (in_use, needed) = copies_to_keep(state, id, pile, fragment.part - 1)
  rank = state.rank_for(id, pile, fragment.part - 1, fragment.piece, sent)
  let_go = pile.slots[fragment.part - 1].add(fragment.piece, sent, is_known, in_use, needed, rank)
  if let_go is some(held) { state.save_trace(id, fragment.part - 1, held) }

  joins = rounds.join_pile(edit state, id, pile)
  spec marked = state
  prove rounds.leaves_no_more(start, marked, phone)
  numbers = rounds.save_with_additions(edit state, phone, joins)
  proof rounds.marks_change_little(marked, state, phone)
  prove new_marks_are_in_books(start, state)
  if not can_stay and not state.has_joined(id, fragment.part - 1, fragment.piece) {
    fail Rejection.full
  }

  if numbers.is_empty() {
    return if is_known { "OK known" } else { "OK pending" }
  }

  "OK joined {numbers.map(number => "{number}").join(" ")}"
}

// Returns the positions of a slot's copies that pending uploads are counting on, and of those that
// a waiting addition can't do without. That takes time to work out, and only matters if one has to
// go.
fn copies_to_keep(state: State, id: PileId, pile: Pile, index: Size) -> (List<Size>, List<Size>) {
  if pile.slots[index].copies.size < soft_copy_limit { return ([], []) }

  needed = state.waiting_ways(id).filter_map(way => pile.slots[index].only_copy_of(way[index]))
  (pending.copies_in_use(pile, state.history(id, pile), index), needed)
}
