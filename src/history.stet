// What's remembered of the copies that a pile's slots have had no room for. The search can't use
// them, but they still show what a pending fragment was sent with.
import crc
import ./fragment { Piece }
import ./pile { Held, Pile }

// All that's left of one copy. `body_sum` is the CRC-32 of its piece's text.
pub data Trace { sent: Moment, slot: Size, body_sum: u32, checksum: u32?, base: u32? = none }

pub fn trace_of(slot: Size, held: Held) -> Trace {
  body_sum = crc.crc32(0, held.piece.body)
  Trace { sent: held.sent, slot, body_sum, checksum: held.piece.checksum, base: held.piece.base }
}

pub fn Trace.is_of(self, piece: Piece) -> Bool {
  @checksum == piece.checksum and @base == piece.base and @body_sum == crc.crc32(0, piece.body)
}

// As much of a pile's past as bears on its pending fragments.
pub data History {
  traces: List<Trace> = [],
  book_checksums: Set<u32> = Set(),  // This may leave out a book whose closing fragment is held.
}

// Returns whether a book with this checksum has been joined in the pile.
pub fn History.has_book(self, pile: Pile, checksum: u32) -> Bool {
  @book_checksums.has(checksum) or pile.slots[pile.slots.size - 1].closes_a_book(checksum)
}
