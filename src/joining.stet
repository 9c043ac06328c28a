// Finds the books in a pile. For each closing fragment, it tries ways of choosing one fragment for
// every other part, and joins them only if exactly one text agrees with the checksum.
import crc
import ./book { Book }
import ./fragment { Piece }
import ./pile { Held, Pile, Slot }

// This bounds the work, and also the risk, as each wrong way has one chance in 2^32 of agreeing.
const max_ways = 1_024

// Returns the books that can now be joined, and marks their fragments.
pub fn join_books(edit pile: Pile) -> List<Book> {
  var books = List<Book>()
  if pile.slots.any(slot => slot.copies.is_empty()) { return books }

  // One join changes which fragments are likeliest for the next, so start again after each.
  while next_way(pile) is some(pieces) { books.push(join(edit pile, pieces)) }
  books
}

fn next_way(pile: Pile) -> List<Piece>? {
  closings = pile.slots[pile.slots.size - 1].copies.filter(held => not held.is_joined)
  for piece in distinct_pieces(closings) {
    var findings = Findings.nothing
    for closing in closings {
      if closing.piece == piece { search_from(pile, closing, edit findings) }
    }

    if findings is :one(pieces) { return pieces }
  }

  none
}

fn join(edit pile: Pile, pieces: [Piece]) -> Book {
  var times = List<Moment>()
  for at, piece in pieces {
    for held in pile.slots[at].copies {
      if held.piece == piece and not held.is_joined { times.push(held.sent) }
    }

    pile.slots[at].mark_joined(piece)
  }

  began = times.min() else panic("the closing fragment was pending")
  checksum = pieces.last()?.checksum else panic("a way ends with a closing fragment")
  Book.checked(text_of(pieces), checksum, began) else panic("the search tested the checksum")
}

fn text_of(pieces: [Piece]) -> Text { pieces.map(piece => piece.body).join("") }

fn distinct_pieces(copies: [Held]) -> List<Piece> {
  var pieces = List<Piece>()
  for held in copies { pieces.push_unique(held.piece) }
  pieces
}

// ## The search

// The ways that have agreed with one closing fragment.
type Findings = nothing | one(List<Piece>) | ambiguous

fn Findings.add(edit self, take pieces: List<Piece>) {
  match self {
    :nothing => self = :one(pieces)
    :one(earlier) => if text_of(earlier) != text_of(pieces) { self = :ambiguous }
    :ambiguous => {}
  }
}

fn search_from(pile: Pile, closing: Held, edit findings: Findings) {
  var choices = pile.slots[..pile.slots.size - 1].map(slot => likeliest_first(slot, closing.sent))
  choices.push([closing.piece])
  var search = Search {}
  search.extend(choices, 0, edit findings)
}

// Pending fragments are likelier than joined ones, and then those sent nearest the closing one.
fn likeliest_first(slot: Slot, closed: Moment) -> List<Piece> {
  distinct_pieces(
    slot.copies.sorted_by(held => (held.is_joined, max(held.sent - closed, closed - held.sent)))
  )
}

// `path` has the position of the choice that was made for each part so far.
type Search { path: List<Size> = [], ways_left: Size = max_ways }

// Tries the ways that begin with `path`, whose pieces have the checksum `sum`.
fn Search.extend(edit self, choices: [List<Piece>], sum: u32, edit findings: Findings) {
  part = @path.size
  if part == choices.size {
    @ways_left -= 1
    if choices[part - 1][0].checksum == sum {
      findings.add(List.filled_by(part, at => choices[at][@path[at]]))
    }

    return
  }

  for position, piece in choices[part] {
    if @ways_left == 0 { return }
    @path.push(position)
    @extend(choices, crc.crc32(sum, piece.body), edit findings)
    _ = @path.pop()
  }
}
