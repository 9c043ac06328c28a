// Joins the fragments in a pile when exactly one text is found that agrees with a closing checksum.
import ./book { Book }
import ./bursts
import ./fragment { Piece }
import ./pile { Pile }
import ./search

// Returns the books that can now be joined, and marks their fragments.
pub fn join_books(edit pile: Pile) -> List<Book> {
  var books = List<Book>()
  if pile.slots.any(slot => slot.copies.is_empty()) { return books }

  // One join changes which fragments are likeliest for the next, so start again after each.
  all_bursts = bursts.split(pile)
  while next_way(pile, all_bursts) is some(pieces) { books.push(join(edit pile, pieces)) }
  books
}

fn next_way(pile: Pile, all_bursts: [bursts.Burst]) -> List<Piece>? {
  var closings = List<Piece>()
  for held in pile.slots[pile.slots.size - 1].copies {
    if not held.is_joined { closings.push_unique(held.piece) }
  }

  for closing in closings {
    if search.find_ways(pile, all_bursts, closing) is :one(pieces) { return pieces }
  }

  none
}

fn join(edit pile: Pile, pieces: [Piece]) -> Book {
  var times = List<Moment>()
  for at, piece in pieces {
    for held in pile.slots[at].copies {
      if held.piece == piece and not held.is_joined { times.push(held.sent) }
    }

    pile.slots[at].mark_joined(piece)
  }

  began = times.min() else panic("the closing fragment was pending")
  checksum = pieces.last()?.checksum else panic("a way ends with a closing fragment")
  Book.checked(search.text_of(pieces), checksum, began) else panic("the search tested the checksum")
}
