// What's remembered of the copies that a pile's slots have had no room for. The search can't use
// them, but they still show what a pending fragment was sent with.
import crc
import ./fragment { Piece }
import ./pile { Held, Pile, SendOrder }

// All that's left of one copy.
pub data Trace {
  sent: Moment,
  slot: Size,
  body_sum: u32,  // the CRC-32 of its piece's text
  checksum: u32?,
  base: u32? = none,
  rank: Int = 0,
  long_sum: u64? = none,  // its CRC-64, for texts with one CRC-32. Older traces lack this.
}

pub fn trace_of(slot: Size, held: Held) -> Trace {
  Trace {
    sent: held.sent,
    slot,
    body_sum: crc.crc32(0, held.piece.body),
    checksum: held.piece.checksum,
    base: held.piece.base,
    rank: held.rank,
    long_sum: crc.crc64(0, held.piece.body),
  }
}

pub fn Trace.order(self) -> SendOrder { SendOrder { sent: @sent, slot: @slot, rank: @rank } }

pub fn Trace.is_of(self, piece: Piece) -> Bool {
  @checksum == piece.checksum
    and @base == piece.base
    and @body_sum == crc.crc32(0, piece.body)
    and (@long_sum is none or @long_sum == crc.crc64(0, piece.body))
}

// As much of a pile's past as bears on the fragments that it holds.
pub data History {
  traces: List<Trace> = [],
  book_checksums: Set<u32> = Set(),  // This may leave out a book whose closing fragment is held.
}

// Returns whether a book with this checksum has been joined in the pile.
pub fn History.has_book(self, pile: Pile, checksum: u32) -> Bool {
  @book_checksums.has(checksum) or pile.slots[pile.slots.size - 1].closes_a_book(checksum)
}
