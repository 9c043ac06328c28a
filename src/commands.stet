// The commands that write. Each edits a draft of the State, which is discarded if it's rejected.
import ./fragment { Fragment, Piece }
import ./history { trace_of }
import ./joining { Join }
import ./pending
import ./pile { Pile }
import ./protocol { Command }
import ./rejection { Rejection }
import ./state { BookKey, marks_only_books, Phone, PileId, SlotKey, State }
import ./ways { is_small, parts_of }

// Returns the reply.
pub fn run(edit state: State, command: Command) -> Text {
  claim if succeeds { touches_only(old state, state, pile_of(command)) }
  claim if succeeds { marks_only_books(old state, state) }

  // A fragment that's confirmed is held for the search, even if a book has it already. Only a book
  // takes one that was pending before.
  claim if succeeds and command is :receive(_, sent, fragment) {
    is_kept(state, pile_of(command).slot_key(fragment.part - 1), fragment.piece, sent)
      and keeps_pending(old state, state)
  }

  claim if succeeds and command is :receive(_, _, _) {
    joins_rightly(old state, state, pile_of(command))
  }

  claim if succeeds and command is :drop(id, cutoff) { is_dropped(old state, state, id, cutoff) }

  // A fragment is refused only for want of room. One that's in a book, or completes one, never
  // finds its slot full.
  claim if fails and command is :receive(_, _, fragment) {
    has_no_room(old state, state, pile_of(command), fragment)
  }

  match command {
    :receive(phone, sent, fragment) => take_fragment(edit state, phone, sent, fragment)
    :drop(id, cutoff) => drop_pile(edit state, id, cutoff)
  }
}

spec fn pile_of(command: Command) -> PileId {
  match command {
    :receive(phone, _, fragment) => PileId {
      phone,
      reference: fragment.reference,
      count: fragment.count,
    }
    :drop(id, _) => id
  }
}

// Whether other piles and other phones' books are unchanged, and this phone still has its books.
spec fn touches_only(before: State, after: State, id: PileId) -> Bool {
  after.has_books_of(before)
    and (every key: BookKey {
      key.0 == id.phone or after.book_at(key) == before.book_at(key)
    })
    and (every key: SlotKey { id.owns(key) or after.slot_at(key) == before.slot_at(key) })
    and every key: SlotKey, piece: Piece {
      id.owns(key) or after.is_joined(key, piece) == before.is_joined(key, piece)
    }
}

spec fn is_kept(state: State, key: SlotKey, piece: Piece, sent: Moment) -> Bool {
  state.slot_at(key).holds_since(piece, sent)
}

// Whether each pending piece is now in a book, or is still pending with a time that's no earlier.
spec fn keeps_pending(before: State, after: State) -> Bool {
  every key: SlotKey, piece: Piece, sent: Moment {
    if before.is_pending(key, piece) and is_kept(before, key, piece, sent) {
      (after.is_pending(key, piece) and is_kept(after, key, piece, sent))
        or after.is_in_a_book(key, piece)
    }
  }
}

// Whether each book that's new or has a new time is a way through the pile that agrees with its
// closing fragment. If the pile is small, no other text does, and no such book is left unjoined.
spec fn joins_rightly(before: State, after: State, id: PileId) -> Bool {
  parts = parts_of(after.pile(id))
  is_searched(before, after.pile(id), id.phone) and every key: BookKey {
    after.book_at(key) == before.book_at(key) or any each: Join {
      after.book_at(key) is some(book)
        and after.is_made_of(id.phone, book, each.way)
        and each.is_from(parts)
        and (not is_small(parts) or each.is_certain(parts))
    }
  }
}

spec fn is_searched(state: State, pile: Pile, phone: Phone) -> Bool {
  not is_small(parts_of(pile)) or joining.has_no_book_left(pile, state.bases(phone, pile))
}

// Whether the phone is at a quota, or the slot is full and the fragment was tried in vain.
spec fn has_no_room(before: State, draft: State, id: PileId, fragment: Fragment) -> Bool {
  key = id.slot_key(fragment.part - 1)
  draft.is_at_a_limit(id.phone)
    or (before.slot_at(key).is_full_of_others(fragment.piece)
      and draft.is_pending(key, fragment.piece)
      and not before.is_joined(key, fragment.piece)
      and is_searched(before, draft.pile(id), id.phone))
}

// Whether the pile has lost just the copies that the DROP covers, and no book is new or later.
spec fn is_dropped(before: State, after: State, id: PileId, cutoff: Moment?) -> Bool {
  before.has_books_of(after) and every key: SlotKey {
    if id.owns(key) {
      after.slot_at(key).copies == before.slot_at(key).left_by_drop(cutoff)
    }
  }
}

fn drop_pile(edit state: State, id: PileId, cutoff: Moment?) -> Text {
  claim if succeeds { touches_only(old state, state, id) }
  claim if succeeds { marks_only_books(old state, state) }
  claim if succeeds { is_dropped(old state, state, id, cutoff) }

  var pile = state.pile(id), dropped = 0
  for edit slot in pile.slots { dropped += slot.drop_pending(cutoff) }
  state.save_pile(id, pile)
  "OK {dropped}"
}

fn take_fragment(edit state: State, phone: Phone, sent: Moment, fragment: Fragment) -> Text {
  spec pile_id = PileId { phone, reference: fragment.reference, count: fragment.count }
  claim if succeeds { touches_only(old state, state, pile_id) }
  claim if succeeds { marks_only_books(old state, state) }
  claim if succeeds {
    is_kept(state, pile_id.slot_key(fragment.part - 1), fragment.piece, sent)
  }

  claim if succeeds { keeps_pending(old state, state) }
  claim if succeeds { joins_rightly(old state, state, pile_id) }
  claim if fails { has_no_room(old state, state, pile_id, fragment) }

  id = PileId { phone, reference: fragment.reference, count: fragment.count }
  var pile = state.pile(id)
  is_known = state.has_joined(id, fragment.part - 1, fragment.piece)
  has_room = is_known or pile.slots[fragment.part - 1].has_room_for(fragment.piece)
  in_use = pending.copies_in_use(pile, state.history(id, pile), fragment.part - 1)
  let_go = pile.slots[fragment.part - 1].add(fragment.piece, sent, is_known, in_use)
  if let_go is some(held) { state.save_trace(id, trace_of(fragment.part - 1, held)) }

  joins = join_pile(edit state, id, pile)
  numbers = save_with_additions(edit state, phone, joins)
  if not has_room and not state.has_joined(id, fragment.part - 1, fragment.piece) {
    fail Rejection.full
  }

  if numbers.is_empty() {
    return if is_known { "OK known" } else { "OK pending" }
  }

  "OK joined {numbers.map(number => "{number}").join(" ")}"
}

// Saves a pile with what can be joined in it marked, and returns those books for the caller to
// save.
fn join_pile(edit state: State, id: PileId, take pile: Pile) -> List<Join> {
  joins = joining.join_books(edit pile, state.history(id, pile), state.bases(id.phone, pile))
  state.save_pile(id, pile)
  joins
}

// Saves some books, then the additions that were waiting for those, and so on. Returns the numbers.
//
// A round's books are all saved before any is added to, so that if two have one checksum, neither
// is taken for a base.
fn save_with_additions(edit state: State, phone: Phone, take joins: List<Join>) -> List<Int> {
  var numbers = List<Int>()
  while not joins.is_empty() {
    new_checksums = save_books(edit state, phone, joins, edit numbers)
    joins = join_additions(edit state, phone, new_checksums)
  }

  numbers
}

// Returns the checksums that the phone had no book for until now.
fn save_books(
  edit state: State,
  phone: Phone,
  joins: [Join],
  edit numbers: List<Int>,
) -> List<u32> {
  var new_checksums = List<u32>()
  for each in joins {
    book = each.book(each.base.map(number => state.book((phone, number))))
    if state.base(phone, book.checksum) is none { new_checksums.push(book.checksum) }
    numbers.push(state.add_book(phone, book))
  }

  new_checksums
}

// Returns the joins earliest first. So if a late base raises them all to its time, the last that
// was sent is still the newest book.
fn join_additions(edit state: State, phone: Phone, checksums: [u32]) -> List<Join> {
  var joins = List<Join>()
  for id in state.piles_adding_to(phone, checksums) {
    if state.lacks_a_part(id) { continue }  // This is much quicker than reading the pile.
    joins += join_pile(edit state, id, state.pile(id))
  }

  joins.sorted_by(each => each.began)
}
