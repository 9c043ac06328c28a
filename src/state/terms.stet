// What the claims say about the saved data. None of this is built.
part of state

pub spec fn State.slot_at(self, slot: SlotId) -> Slot { @slots.row(slot.key()) else Slot {} }

pub spec fn State.book_at(self, id: BookId) -> Book? { @books.row(id.key()) }

// The pieces that are held for each part of a pile.
pub spec fn State.parts(self, id: PileId) -> [[Piece]] {
  claim result.size == id.count
  claim every index in 0..id.count {
    result[index] == @slot_at(id.slot(index)).copies.map(held => held.piece)
  }

  range_list(0, id.count).map(index => @pieces_at(id, index))
}

spec fn State.pieces_at(self, id: PileId, index: Int) -> [Piece] {
  if index < 0 or index >= id.count { return [] }
  @slot_at(id.slot(index)).copies.map(held => held.piece)
}

// Whether the pile holds an addition's closing fragment.
pub spec fn State.holds_an_addition(self, id: PileId) -> Bool {
  any slot: SlotId, closing: Piece {
    slot.pile == id and closing.base is not none and @slot_at(slot).holds(closing)
  }
}

pub spec fn State.has_slot_of(self, earlier: State, slot: SlotId) -> Bool {
  @slot_at(slot) == earlier.slot_at(slot)
    and every piece: Piece { @is_joined(slot, piece) == earlier.is_joined(slot, piece) }
}

// Whether a piece is marked as being in a book, in its slot or after leaving it.
pub spec fn State.is_joined(self, slot: SlotId, piece: Piece) -> Bool {
  @slot_at(slot).has_joined(piece) or @retired.holds(slot, piece)
}

pub spec fn State.is_pending(self, slot: SlotId, piece: Piece) -> Bool {
  @slot_at(slot).holds(piece) and not @is_joined(slot, piece)
}

// Whether a book has this way's checksum and text. An addition's text follows that of one of the
// phone's saved books, which has its base's checksum.
pub spec fn State.is_made_of(self, phone: Phone, book: Book, way: [Piece]) -> Bool {
  closing = way.last() else return false
  if closing.checksum != book.checksum { return false }
  checksum = closing.base else return book.text.bytes == bodies(way)
  any number: Int {
    @books.row((phone, number)) is some(base)
      and base.checksum == checksum
      and book.text.bytes == base.text.bytes + bodies(way)
  }
}

pub spec fn State.has_book_of(self, phone: Phone, way: [Piece]) -> Bool {
  any number: Int {
    @books.row((phone, number)) is some(book) and @is_made_of(phone, book, way)
  }
}

// Whether one of the phone's books has this piece as this part.
pub spec fn State.is_in_a_book(self, slot: SlotId, piece: Piece) -> Bool {
  any way: List<Piece> {
    way.size == slot.pile.count
      and way.get(slot.index) == piece
      and @has_book_of(slot.pile.phone, way)
  }
}

// Whether every mark is kept, and each new one is on a piece of a saved book.
pub spec fn new_marks_are_in_books(before: State, after: State) -> Bool {
  every slot: SlotId, piece: Piece {
    if before.is_joined(slot, piece) {
      after.is_joined(slot, piece)
    } else {
      not after.is_joined(slot, piece) or after.is_in_a_book(slot, piece)
    }
  }
}

// Whether each earlier book is here with its number and text, and a time that's no earlier.
pub spec fn State.has_books_of(self, earlier: State) -> Bool {
  every key: BookKey {
    if earlier.books.row(key) is some(book) {
      @books.row(key) is some(kept)
        and kept.text == book.text
        and kept.checksum == book.checksum
        and kept.sent >= book.sent
    }
  }
}

pub spec fn State.has_same_books(self, earlier: State) -> Bool { identical(@books, earlier.books) }

pub spec fn State.has_checksum(self, phone: Phone, checksum: u32) -> Bool {
  any number: Int {
    @books.row((phone, number)) is some(book) and book.checksum == checksum
  }
}

pub spec fn State.has_text(self, phone: Phone, text: Str) -> Bool {
  any number: Int {
    @books.row((phone, number)) is some(book) and book.text == text
  }
}

// Whether two of the phone's books have this checksum.
pub spec fn State.has_twins(self, phone: Phone, checksum: u32) -> Bool {
  any one: Int, other: Int {
    one != other
      and @books.row((phone, one))?.checksum == checksum
      and @books.row((phone, other))?.checksum == checksum
  }
}

// Whether this is the phone's only book with the checksum, and has room for `size` more bytes.
pub spec fn State.can_extend(self, phone: Phone, number: Int, checksum: u32, size: Int) -> Bool {
  @books.row((phone, number)) is some(book)
    and book.checksum == checksum
    and book.text.size + size <= 100_000
    and not @has_twins(phone, checksum)
}

// Whether a closing fragment needs no base, or has one that can take this many bytes.
pub spec fn State.base_can_take(self, phone: Phone, closing: Piece, size: Int) -> Bool {
  checksum = closing.base else return true
  any number: Int { @can_extend(phone, number, checksum, size) }
}

// Whether this is what the phone has with that checksum.
spec fn State.has_base(self, phone: Phone, checksum: u32, base: Base?) -> Bool {
  match base {
    none => not @has_checksum(phone, checksum)
    some(:several) => @has_twins(phone, checksum)
    some(:one(number, size)) => not @has_twins(phone, checksum)
      and @books.row((phone, number)) is some(book)
      and book.checksum == checksum
      and book.text.size == size
  }
}

// Whether a phone has too many parts pending, or has no room for another book.
pub spec fn State.is_at_a_quota(self, phone: Phone) -> Bool {
  @slots.rows_with(it => it.pending, phone).size() > 10_000
    or @books.count_in(:under(phone)) >= 10_000
}

pub spec fn State.has_piles_of(self, earlier: State) -> Bool {
  identical(@slots, earlier.slots) and identical(@retired, earlier.retired)
}

pub spec fn State.has_traces_of(self, earlier: State) -> Bool { identical(@traces, earlier.traces) }
