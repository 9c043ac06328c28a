// What the claims about joining mean. None of this is built, and the search shares no code with it.
import crc
import ./fragment { Piece }
import ./pile { Pile }

// The pieces that are held for each part, whether they're joined or pending.
pub spec fn parts_of(pile: Pile) -> [[Piece]] {
  pile.slots.map(slot => slot.copies.map(held => held.piece))
}

// A way has one piece for each part, in order.
pub spec fn is_way(parts: [[Piece]], way: [Piece]) -> Bool {
  way.size == parts.size and every i, piece in way { parts[i].has(piece) }
}

pub spec fn bodies(way: [Piece]) -> [u8] { way.flat_map(piece => piece.body.bytes) }

// Whether a way ends with this closing fragment, and its text has that fragment's checksum. An
// addition's text is taken to follow one that has its base's checksum.
pub spec fn agrees(parts: [[Piece]], closing: Piece, way: [Piece]) -> Bool {
  is_way(parts, way)
    and way.last() == closing
    and closing.checksum == crc.crc32_of(closing.base else 0, bodies(way))
}

// Whether two different texts agree with the closing fragment.
pub spec fn is_ambiguous(parts: [[Piece]], closing: Piece) -> Bool {
  any one: List<Piece>, other: List<Piece> {
    agrees(parts, closing, one) and agrees(parts, closing, other) and bodies(one) != bodies(other)
  }
}

// Whether there are at most 1,024 ways for each closing fragment.
pub spec fn is_small(parts: [[Piece]]) -> Bool { ways_from(parts, 0) <= 1_024 }

// The number of ways of choosing the parts from `start` on, up to the closing one.
pub spec fn ways_from(parts: [[Piece]], start: Int) -> Int {
  claim result >= 0
  decreases parts.size - start

  if start < 0 or start >= parts.size - 1 { return 1 }
  different(parts[start]).size * ways_from(parts, start + 1)
}

// A piece that was repeated counts once.
pub spec fn different(pieces: [Piece]) -> [Piece] {
  claim result.all_distinct(piece => piece)
  claim every piece: Piece { result.has(piece) == pieces.has(piece) }

  last = pieces.last() else return []
  earlier = different(pieces[..pieces.size - 1])
  if earlier.has(last) { earlier } else { earlier + [last] }
}

pub proof fn a_way_is_counted(parts: [[Piece]], way: [Piece], start: Int) {
  require is_way(parts, way)
  claim ways_from(parts, start) >= 1
  decreases parts.size - start

  if 0 <= start < parts.size - 1 { a_way_is_counted(parts, way, start + 1) }
}

pub proof fn fewer_ways_later(parts: [[Piece]], start: Int, end: Int) {
  require 0 <= start <= end < parts.size and every at in start..end { parts[at].size > 0 }
  claim ways_from(parts, end) <= ways_from(parts, start)
  decreases end - start

  if start < end { fewer_ways_later(parts, start + 1, end) }
}
