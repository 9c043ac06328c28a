// What the claims about joining mean. None of this is built, and the search shares no code with it.
import crc
import ./fragment { Piece }
import ./pile { Pile }

// The pieces that are held for each part, whether they're joined or pending.
pub spec fn parts_of(pile: Pile) -> [[Piece]] {
  pile.slots.map(slot => slot.copies.map(held => held.piece))
}

// A way has one piece for each part, in order.
pub spec fn is_way(parts: [[Piece]], way: [Piece]) -> Bool {
  way.size == parts.size and every i, piece in way { parts[i].has(piece) }
}

pub spec fn bodies(way: [Piece]) -> [u8] { way.flat_map(piece => piece.body.bytes) }

// Whether a way ends with this closing fragment, and its text has that fragment's checksum.
pub spec fn agrees(parts: [[Piece]], closing: Piece, way: [Piece]) -> Bool {
  is_way(parts, way) and way.last() == closing and closing.checksum == crc.crc32_of(0, bodies(way))
}

// Whether two different texts agree with the closing fragment.
pub spec fn is_ambiguous(parts: [[Piece]], closing: Piece) -> Bool {
  any one: List<Piece>, other: List<Piece> {
    agrees(parts, closing, one) and agrees(parts, closing, other) and bodies(one) != bodies(other)
  }
}
