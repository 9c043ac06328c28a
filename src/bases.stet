// What a pile's additions need to know of the books that they add to.
import ./fragment { Piece }

const max_book_size = 100_000

// The phone's books that have one checksum. A CRC-32 carries on from the checksum alone, so a text
// that agrees with one of several agrees with them all.
pub type Base = one(number: Int, size: Size) | several

// A checksum that none of the phone's books has is left out.
pub data Bases { by_checksum: Map<u32, Base> = Map() }

// Returns the number of the book that a closing fragment adds to, if there's just one.
pub fn Bases.number_for(self, closing: Piece) -> Int? {
  :one(number, _) = try @by_checksum.get(try closing.base) else return none
  number
}

// Returns whether this many bytes that agree with the closing fragment would make a book.
pub fn Bases.allow(self, closing: Piece, size: Size) -> Bool {
  claim result == @can_take(closing, size)

  checksum = closing.base else return true
  @by_checksum.get(checksum) is some(:one(_, base_size)) and base_size + size <= max_book_size
}

pub spec fn Bases.can_take(self, closing: Piece, size: Int) -> Bool {
  checksum = closing.base else return true
  @by_checksum.get(checksum) is some(:one(_, base_size)) and base_size + size <= 100_000
}
