// Saves a copied book or those that a text completes, then the additions that were waiting for
// them, and so on. Each round first marks its fragments in their piles, and then saves its books.
import ./book { Book }
import ./fragment { Piece }
import ./joining { Join }
import ./pile { Pile }
import ./state { BookId, new_marks_are_in_books, Phone, PileId, SlotId, State }
import ./ways { agrees, bodies, is_ambiguous, is_small, parts_of }

// Saves a pile with what can be joined in it marked, and returns those books for the caller to
// save.
pub fn join_pile(edit state: State, id: PileId, take pile: Pile) -> List<Join> {
  require pile.slots.size == id.count
  claim if fails { state.is_at_a_quota(id.phone) }
  claim if succeeds { state.has_same_books(old state) }
  claim if succeeds {
    every each in result { is_ready(state, id.phone, each) }
  }

  claim if succeeds { is_searched(state, id) }

  // The pile is saved as it was given, but for the marks of these books, and no other is changed.
  claim if succeeds { state.parts(id) == parts_of(old pile) }
  claim if succeeds {
    every other: PileId {
      other == id or state.parts(other) == (old state).parts(other)
    }
  }

  claim if succeeds {
    every slot: SlotId {
      id.owns(slot) or state.slot_at(slot) == (old state).slot_at(slot)
    }
  }

  claim if succeeds {
    every slot: SlotId, piece: Piece {
      if id.owns(slot) {
        state.slot_at(slot).holds(piece) == (old pile).slots[slot.index].holds(piece)
      }
    }
  }

  claim if succeeds {
    every slot: SlotId, piece: Piece, sent: Moment {
      if id.owns(slot) {
        state.slot_at(slot).holds_since(piece, sent)
          == (old pile).slots[slot.index].holds_since(piece, sent)
      }
    }
  }

  claim if succeeds {
    every slot: SlotId, piece: Piece {
      if id.owns(slot) {
        state.slot_at(slot).has_joined(piece)
          == ((old pile).slots[slot.index].has_joined(piece) or has_piece(result, slot, piece))
      }
    }
  }

  claim if succeeds {
    every slot: SlotId, piece: Piece {
      state.is_joined(slot, piece)
        == ((old state).is_joined(slot, piece) or state.slot_at(slot).has_joined(piece))
    }
  }

  joins = joining.join_books(
    edit pile,
    state.bases(id.phone, pile),
    state.waiting_ways(id),
    (marked, way) => state.history(id, marked, way),
  )

  state.save_pile(id, pile)
  prove state.parts(id) == parts_of(pile)
  joins
}

// Saves these books, and every addition that they lead to. Returns the numbers.
//
// A round's books are all saved before any is added to, so that if two have one checksum, neither
// is taken for a base.
pub fn save_with_additions(edit state: State, phone: Phone, first: [Join]) -> List<Int> {
  proved require every each in first { is_ready(state, phone, each) }
  claim if fails { state.is_at_a_quota(phone) }
  claim if succeeds {
    piles_keep_their_fragments(old state, state, phone) and new_marks_are_in_books(old state, state)
  }

  claim if succeeds {
    every each in first { state.has_book_of(phone, each.way) }
  }

  claim if succeeds { adds_rightly(old state, state, phone) }
  claim if succeeds { leaves_no_more(old state, state, phone) }

  spec start = state
  var numbers = List<Int>(), joins = copy first
  while not joins.is_empty() {
    invariant every each in joins { is_ready(state, phone, each) }
    invariant every each in first { joins.has(each) or state.has_book_of(phone, each.way) }
    invariant piles_keep_their_fragments(start, state, phone)
    invariant new_marks_are_saved_or_due(start, state, phone, joins)
    invariant adds_rightly(start, state, phone)
    invariant leaves_no_more(start, state, phone)

    new_checksums = save_books(edit state, phone, joins, edit numbers)
    joins = join_additions(edit state, phone, new_checksums)
  }

  numbers
}

// Saves a book as one of this phone's, and every addition that it leads to. Returns its own number.
pub fn save_copy(edit state: State, phone: Phone, book: Book) -> Int {
  claim if fails {
    state.is_at_a_quota(phone) and not (old state).has_text(phone, book.text)
  }

  claim if succeeds {
    copies_rightly(old state, state, book, BookId { phone, number: result })
  }

  claim if succeeds {
    piles_keep_their_fragments(old state, state, phone) and new_marks_are_in_books(old state, state)
  }

  claim if succeeds { leaves_no_more(old state, state, phone) }

  added = state.add_book(phone, book)
  if added.is_new_base {
    joins = join_additions(edit state, phone, [book.checksum])
    _ = save_with_additions(edit state, phone, joins)
  }

  added.number
}

// Returns the checksums that the phone had no book for until now.
fn save_books(
  edit state: State,
  phone: Phone,
  joins: [Join],
  edit numbers: List<Int>,
) -> List<u32> {
  proved require every each in joins { is_ready(state, phone, each) }
  claim if fails { state.is_at_a_quota(phone) }
  claim if succeeds {
    state.has_piles_of(old state) and adds_rightly(old state, state, phone)
  }

  claim if succeeds {
    every each in joins { state.has_book_of(phone, each.way) }
  }

  claim if succeeds { has_new_checksums(old state, state, phone, result) }

  spec start = state
  var new_checksums = List<u32>()
  for each in joins {
    invariant state.has_piles_of(start) and adds_rightly(start, state, phone)

    book = each.book(each.base.map(number => state.book(BookId { phone, number })))
    checksum = book.checksum
    added = state.add_book(phone, book)
    numbers.push(added.number)
    if added.is_new_base { new_checksums.push(checksum) }
  }

  new_checksums
}

// Returns the joins earliest first. So if a late base raises them all to its time, the last that
// was sent still has the highest number.
fn join_additions(edit state: State, phone: Phone, checksums: [u32]) -> List<Join> {
  claim if fails { state.is_at_a_quota(phone) }
  claim if succeeds {
    state.has_same_books(old state) and piles_keep_their_fragments(old state, state, phone)
  }

  claim if succeeds { new_marks_are_saved_or_due(old state, state, phone, result) }
  claim if succeeds {
    every each in result { is_ready(state, phone, each) }
  }

  claim if succeeds {
    every id: PileId, closing: Piece, way: List<Piece> {
      if id.phone == phone and is_left(state, id, closing, way) {
        is_left(old state, id, closing, way) and not adds_to(closing, checksums)
      }
    }
  }

  spec start = state
  var joins = List<Join>()
  piles = state.piles_adding_to(phone, checksums)
  for at, id in piles {
    invariant state.has_same_books(start) and piles_keep_their_fragments(start, state, phone)
    invariant new_marks_are_saved_or_due(start, state, phone, joins)
    invariant every done in piles[..at] { is_searched(state, done) }

    spec before = state
    found = join_saved_pile(edit state, id)
    proof marks_change_little(before, state, phone)
    joins += found
  }

  joins.sorted_by(each => each.began)
}

fn join_saved_pile(edit state: State, id: PileId) -> List<Join> {
  claim if fails { state.is_at_a_quota(id.phone) }
  claim if succeeds { state.has_same_books(old state) and is_searched(state, id) }
  claim if succeeds and (old state).holds_an_addition(id) {
    piles_keep_their_fragments(old state, state, id.phone)
  }

  claim if succeeds {
    new_marks_are_saved_or_due(old state, state, id.phone, result)
  }

  claim if succeeds {
    every each in result { is_ready(state, id.phone, each) }
  }

  if state.lacks_a_part(id) { return [] }  // This is much quicker than reading the pile.
  join_pile(edit state, id, state.pile(id))
}

// ## What the claims say

// Whether a way through one of the phone's piles agrees with its closing fragment, and if the pile
// is small, no other text does.
spec fn is_found(state: State, phone: Phone, way: [Piece]) -> Bool {
  way.last() is some(closing) and any id: PileId {
    id.phone == phone
      and agrees(state.parts(id), closing, way)
      and not (is_small(state.parts(id)) and is_ambiguous(state.parts(id), closing))
  }
}

// Whether a join can be saved. An addition has the only base that it could, and room there.
pub spec fn is_ready(state: State, phone: Phone, join: Join) -> Bool {
  closing = join.way.last() else return false
  if not is_found(state, phone, join.way) { return false }
  checksum = closing.base else return join.base is none
  join.base is some(number) and state.can_extend(phone, number, checksum, bodies(join.way).size)
}

// Whether no book is lost, and each that's new or has a new time was rightly joined.
pub spec fn adds_rightly(before: State, after: State, phone: Phone) -> Bool {
  after.has_books_of(before) and every id: BookId {
    after.book_at(id) == before.book_at(id) or is_rightly_joined(before, after, phone, id)
  }
}

// Whether the book is this phone's, and is made of a way that was found. If that's an addition, it
// has at most 100,000 bytes, and its base had no rival beforehand.
spec fn is_rightly_joined(before: State, after: State, phone: Phone, id: BookId) -> Bool {
  any way: List<Piece> {
    id.phone == phone
      and after.book_at(id) is some(book)
      and after.is_made_of(phone, book, way)
      and is_found(after, phone, way)
      and if way.last()?.base is some(checksum) {
        book.text.size <= 100_000 and not before.has_twins(phone, checksum)
      }
  }
}

// Whether the book at `target` has the original's text and is no older, and is new only if its
// phone lacked that text. No book is lost, and any other that's new or has a new time was rightly
// joined.
pub spec fn copies_rightly(before: State, after: State, original: Book, target: BookId) -> Bool {
  after.book_at(target) is some(book)
    and book.text == original.text
    and book.sent >= original.sent
    and (before.book_at(target) is not none or not before.has_text(target.phone, original.text))
    and after.has_books_of(before)
    and every id: BookId {
      id == target
        or after.book_at(id) == before.book_at(id)
        or is_rightly_joined(before, after, target.phone, id)
    }
}

// Whether a small pile has a pending closing fragment that ought to be joined, by this way.
pub spec fn is_left(state: State, id: PileId, closing: Piece, way: [Piece]) -> Bool {
  is_small(state.parts(id))
    and state.slot_at(id.closing_slot()).is_pending(closing)
    and agrees(state.parts(id), closing, way)
    and not is_ambiguous(state.parts(id), closing)
    and state.base_can_take(id.phone, closing, bodies(way).size)
}

pub spec fn is_searched(state: State, id: PileId) -> Bool {
  every closing: Piece, way: List<Piece> { not is_left(state, id, closing, way) }
}

// Whether all that's left unjoined was left before.
pub spec fn leaves_no_more(before: State, after: State, phone: Phone) -> Bool {
  every id: PileId, closing: Piece, way: List<Piece> {
    if id.phone == phone and is_left(after, id, closing, way) { is_left(before, id, closing, way) }
  }
}

spec fn adds_to(closing: Piece, checksums: [u32]) -> Bool {
  closing.base is some(checksum) and checksums.has(checksum)
}

spec fn has_new_checksums(before: State, after: State, phone: Phone, checksums: [u32]) -> Bool {
  every checksum: u32 {
    if after.has_checksum(phone, checksum) {
      before.has_checksum(phone, checksum) or checksums.has(checksum)
    }
  }
}

// Whether the piles have only gained marks, and only those of this phone that hold an addition.
pub spec fn piles_keep_their_fragments(before: State, after: State, phone: Phone) -> Bool {
  (every id: PileId { after.parts(id) == before.parts(id) })
    and (every slot: SlotId, piece: Piece, sent: Moment {
      after.slot_at(slot).holds_since(piece, sent) == before.slot_at(slot).holds_since(piece, sent)
    })
    and (every slot: SlotId, piece: Piece {
      after.slot_at(slot).holds(piece) == before.slot_at(slot).holds(piece)
    })
    and (every slot: SlotId, piece: Piece {
      if before.slot_at(slot).has_joined(piece) { after.slot_at(slot).has_joined(piece) }
    })
    and every slot: SlotId {
      (slot.pile.phone == phone and before.holds_an_addition(slot.pile))
        or after.has_slot_of(before, slot)
    }
}

// Whether every mark is kept, and each new one is on a piece of a saved book or of these joins,
// which are due to be saved.
spec fn new_marks_are_saved_or_due(
  before: State,
  after: State,
  phone: Phone,
  joins: [Join],
) -> Bool {
  every slot: SlotId, piece: Piece {
    if before.is_joined(slot, piece) {
      after.is_joined(slot, piece)
    } else {
      not after.is_joined(slot, piece)
        or after.is_in_a_book(slot, piece)
        or (slot.pile.phone == phone and has_piece(joins, slot, piece))
    }
  }
}

pub spec fn has_piece(joins: [Join], slot: SlotId, piece: Piece) -> Bool {
  any each in joins {
    each.way.size == slot.pile.count and each.way.get(slot.index) == piece
  }
}

// ## Lemmas

pub proof fn marks_change_little(before: State, after: State, phone: Phone) {
  require piles_keep_their_fragments(before, after, phone)
  claim every id: PileId { after.holds_an_addition(id) == before.holds_an_addition(id) }

  claim if after.has_same_books(before) { leaves_no_more(before, after, phone) }
  claim every each: Join {
    if after.has_same_books(before) and is_ready(before, phone, each) {
      is_ready(after, phone, each)
    }
  }
}
