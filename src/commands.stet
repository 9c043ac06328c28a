// The commands that write. Each edits a draft of the State, which is discarded if it's rejected.
import ./fragment { Fragment, Piece }
import ./pending
import ./pile { Held, Pile, Reserved, soft_copy_limit }
import ./protocol { Command }
import ./rejection { Rejection }
import ./rounds
import ./state { BookId, new_marks_are_in_books, Phone, PileId, SlotId, State }

// Returns the reply.
pub fn run(edit state: State, command: Command) -> Text {
  claim if succeeds { new_marks_are_in_books(old state, state) }

  // A fragment that's confirmed is held for the search, even if a book has it already. Only a book
  // takes one that was pending before.
  claim if succeeds and command is :receive(phone, sent, fragment) {
    is_kept(state, slot_of(phone, fragment), fragment.piece, sent)
      and keeps_pending(old state, state)
  }

  claim if succeeds and command is :receive(phone, _, fragment) {
    joins_rightly(old state, state, slot_of(phone, fragment).pile)
      and spares_other_piles(old state, state, slot_of(phone, fragment).pile)
  }

  claim if succeeds and command is :drop(id, cutoff) {
    is_dropped(old state, state, id, cutoff) and touches_only(old state, state, id)
  }

  // A fragment is refused only for want of room. One that's in a book, or completes one, never
  // finds its slot full.
  claim if fails and command is :receive(phone, _, fragment) {
    is_quota_or_slot_full(old state, state, slot_of(phone, fragment), fragment.piece)
  }

  // The reply names the copy. Any addition that it completes in a small pile is joined.
  claim if succeeds and command is :copy_book(original, other) {
    (old state).book_at(original) is some(book) and any number: Int {
      result == "OK {number}"
        and rounds.copies_rightly(old state, state, book, BookId { phone: other, number })
    }
  }

  claim if succeeds and command is :copy_book(_, other) {
    rounds.leaves_no_more(old state, state, other)
      and keeps_pending(old state, state)
      and spares_other_phones(old state, state, other)
  }

  // A book that exists is refused only for want of room, which one that's there already doesn't
  // need.
  claim if fails
      and command is :copy_book(original, other)
      and (old state).book_at(original) is some(book) {
    state.is_at_a_quota(other) and not (old state).has_text(other, book.text)
  }

  match command {
    :receive(phone, sent, fragment) => {
      id = PileId { phone, reference: fragment.reference, count: fragment.count }
      take_fragment(edit state, id.slot(fragment.part - 1), fragment.piece, sent)
    }
    :drop(id, cutoff) => drop_pile(edit state, id, cutoff)
    :copy_book(original, other) => {
      number = rounds.save_copy(edit state, other, state.book(original))
      "OK {number}"
    }
  }
}

spec fn slot_of(phone: Phone, fragment: Fragment) -> SlotId {
  PileId { phone, reference: fragment.reference, count: fragment.count }.slot(fragment.part - 1)
}

// Whether other piles and other phones' books are unchanged, and this phone still has its books.
spec fn touches_only(before: State, after: State, id: PileId) -> Bool {
  after.has_books_of(before)
    and (every book: BookId {
      book.phone == id.phone or after.book_at(book) == before.book_at(book)
    })
    and (every slot: SlotId { id.owns(slot) or after.slot_at(slot) == before.slot_at(slot) })
    and every slot: SlotId, piece: Piece {
      id.owns(slot) or after.is_joined(slot, piece) == before.is_joined(slot, piece)
    }
}

// Whether other piles are unchanged, but for marks in those of this phone that hold an addition.
spec fn spares_other_piles(before: State, after: State, id: PileId) -> Bool {
  every slot: SlotId {
    id.owns(slot)
      or after.has_slot_of(before, slot)
      or (slot.pile.phone == id.phone
        and after.holds_an_addition(slot.pile)
        and every piece: Piece, sent: Moment {
          is_kept(after, slot, piece, sent) == is_kept(before, slot, piece, sent)
        })
  }
}

// Whether nothing has changed of any phone but this one.
spec fn spares_other_phones(before: State, after: State, phone: Phone) -> Bool {
  after.has_traces_of(before)
    and (every book: BookId {
      book.phone == phone or after.book_at(book) == before.book_at(book)
    })
    and every slot: SlotId { slot.pile.phone == phone or after.has_slot_of(before, slot) }
}

spec fn is_kept(state: State, slot: SlotId, piece: Piece, sent: Moment) -> Bool {
  state.slot_at(slot).holds_since(piece, sent)
}

// Whether each pending piece is now in a book, or is still pending with a time that's no earlier.
spec fn keeps_pending(before: State, after: State) -> Bool {
  every slot: SlotId, piece: Piece, sent: Moment {
    if before.is_pending(slot, piece) and is_kept(before, slot, piece, sent) {
      (after.is_pending(slot, piece) and is_kept(after, slot, piece, sent))
        or after.is_in_a_book(slot, piece)
    }
  }
}

// Whether each book that's new or has a new time was rightly joined. No book is left unjoined in
// the text's own pile, if that's small, and no other small pile has come to have one.
spec fn joins_rightly(before: State, after: State, id: PileId) -> Bool {
  rounds.adds_rightly(before, after, id.phone)
    and rounds.is_searched(after, id)
    and rounds.leaves_no_more(before, after, id.phone)
}

// Whether the phone is at a quota, or the slot is full and the fragment was tried in vain.
spec fn is_quota_or_slot_full(before: State, draft: State, slot: SlotId, piece: Piece) -> Bool {
  draft.is_at_a_quota(slot.pile.phone)
    or (before.slot_at(slot).is_full_of_others(piece)
      and draft.is_pending(slot, piece)
      and not before.is_joined(slot, piece)
      and rounds.is_searched(draft, slot.pile))
}

// Whether the pile has lost just the copies that the DROP covers, and no book is new or later.
spec fn is_dropped(before: State, after: State, id: PileId, cutoff: Moment?) -> Bool {
  before.has_books_of(after) and every slot: SlotId {
    if id.owns(slot) {
      after.slot_at(slot).copies == before.slot_at(slot).left_by_drop(cutoff)
    }
  }
}

fn drop_pile(edit state: State, id: PileId, cutoff: Moment?) -> Text {
  claim if succeeds { touches_only(old state, state, id) }
  claim if succeeds { new_marks_are_in_books(old state, state) }
  claim if succeeds { is_dropped(old state, state, id, cutoff) }

  var pile = state.pile_to_edit(id), dropped = 0
  state.drop_traces(id, pile, cutoff)
  for edit slot in pile.slots { dropped += slot.drop_pending(cutoff) }
  state.save_pile(id, pile)
  "OK {dropped}"
}

fn take_fragment(edit state: State, slot: SlotId, piece: Piece, sent: Moment) -> Text {
  claim if succeeds { spares_other_piles(old state, state, slot.pile) }
  claim if succeeds { new_marks_are_in_books(old state, state) }
  claim if succeeds { is_kept(state, slot, piece, sent) }
  claim if succeeds { keeps_pending(old state, state) }
  claim if succeeds { joins_rightly(old state, state, slot.pile) }
  claim if fails { is_quota_or_slot_full(old state, state, slot, piece) }

  id = slot.pile
  spec start = state
  var pile = state.pile_to_edit(id)
  is_known = state.has_joined(slot, piece)
  can_stay = is_known or pile.slots[slot.index].can_keep_pending(piece)
  arrival = Held { piece, sent, is_joined: is_known, rank: state.rank_for(slot, pile, piece, sent) }
  reserved = reserved_copies(state, slot, pile)
  let_go = pile.slots[slot.index].add(arrival, reserved)
  if let_go is some(held) { state.save_trace(slot, held) }

  joins = rounds.join_pile(edit state, id, pile)
  spec marked = state
  prove rounds.leaves_no_more(start, marked, id.phone)
  numbers = rounds.save_with_additions(edit state, id.phone, joins)
  proof rounds.marks_change_little(marked, state, id.phone)
  prove new_marks_are_in_books(start, state)
  if not can_stay and not state.has_joined(slot, piece) { fail Rejection.full }

  if numbers.is_empty() {
    return if is_known { "OK known" } else { "OK pending" }
  }

  "OK joined {numbers.map(number => "{number}").join(" ")}"
}

// These take time to work out, and only matter if a copy has to go.
fn reserved_copies(state: State, slot: SlotId, pile: Pile) -> Reserved {
  contents = pile.slots[slot.index]
  if contents.copies.size < soft_copy_limit { return Reserved {} }

  Reserved {
    in_use: pending.copies_in_use(pile, state.history(slot.pile, pile), slot.index),
    needed: state.waiting_ways(slot.pile).filter_map(way => contents.only_copy_of(way[slot.index])),
  }
}
