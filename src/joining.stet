// Joins the fragments in a pile when exactly one text is found that agrees with a closing checksum.
import ./bases { Bases }
import ./book { Book }
import ./bursts
import ./fragment { Piece }
import ./history { History }
import ./pending { Grouping }
import ./pile { Pile }
import ./search { Source }
import ./ways { agrees, bodies, is_ambiguous, is_small, is_way, parts_of }

// The pieces that make a book, the time of their upload, and the number of an addition's base.
pub data Join { way: List<Piece>, began: Moment, base: Int? }

// Returns the book, given its base as that's saved now.
pub fn Join.book(self, base: Book?) -> Book {
  claim @way.last()?.checksum == result.checksum
  claim if base is some(earlier) {
    result.text.bytes == earlier.text.bytes + bodies(@way)
      and result.sent == max(@began, earlier.sent)
  } else {
    result.text.bytes == bodies(@way) and result.sent == @began
  }

  var text = search.text_of(@way), sent = @began
  if base is some(earlier) {
    text = earlier.text + text
    sent = max(sent, earlier.sent)
  }

  checksum = @way.last()?.checksum else panic("a way ends with a closing fragment")
  Book.checked(text, checksum, sent) else panic("the search tested the checksum")
}

// Whether it's one piece for each part, in order, and agrees with the closing fragment.
pub spec fn Join.is_from(self, parts: [[Piece]]) -> Bool {
  @way.last() is some(closing) and agrees(parts, closing, @way)
}

// Whether an addition has the only base that it could, and there's room for it there.
pub spec fn Join.is_on(self, bases: Bases) -> Bool {
  @way.last() is some(closing)
    and bases.can_take(closing, bodies(@way).size)
    and @base == bases.number_for(closing)
}

// Whether no other text agrees with the book's closing fragment.
pub spec fn Join.is_certain(self, parts: [[Piece]]) -> Bool {
  @way.last() is some(closing) and not is_ambiguous(parts, closing)
}

// Whether each closing fragment that's pending has no text that would make a book, or has several.
pub spec fn has_no_book_left(pile: Pile, bases: Bases) -> Bool {
  every closing: Piece, way: List<Piece> {
    if pile.slots[pile.slots.size - 1].is_pending(closing)
        and agrees(parts_of(pile), closing, way)
        and bases.can_take(closing, bodies(way).size) {
      is_ambiguous(parts_of(pile), closing)
    }
  }
}

// Whether each of these ways that would make a book has had its closing fragment joined, unless
// another text agrees too.
spec fn leaves_none_of(ways: [List<Piece>], pile: Pile, bases: Bases) -> Bool {
  every way in ways {
    if way.last() is some(closing)
        and pile.slots[pile.slots.size - 1].is_pending(closing)
        and agrees(parts_of(pile), closing, way)
        and bases.can_take(closing, bodies(way).size) {
      is_ambiguous(parts_of(pile), closing)
    }
  }
}

// Returns the books that can now be joined, and marks their fragments. `history_of` looks up the
// pile's past, and goes back far enough to date any way that it's given.
pub fn join_books(
  edit pile: Pile,
  bases: Bases,
  waiting_ways: [List<Piece>],
  history_of: fn(Pile, [Piece]) -> History,
) -> List<Join> {
  claim every each in result { each.is_from(parts_of(pile)) and each.is_on(bases) }

  // Every piece is still held, and those that are newly marked are just those of these books.
  claim parts_of(pile) == parts_of(old pile) and keeps_times(old pile, pile)
  claim marks_match_joins(old pile, pile, result)

  // In a small pile, a closing fragment is joined if just one text agrees with it, and only then.
  claim if is_small(parts_of(pile)) {
    every each in result { each.is_certain(parts_of(pile)) }
  }

  claim if is_small(parts_of(pile)) { has_no_book_left(pile, bases) }

  // So one that two texts agree with stays pending.
  spec last = (old pile).slots.size - 1
  claim every closing: Piece {
    if is_small(parts_of(pile)) and is_ambiguous(parts_of(pile), closing) {
      pile.slots[last].has_joined(closing) == (old pile).slots[last].has_joined(closing)
    }
  }

  // In a pile of any size, an addition that was waiting is joined if it now has a base.
  claim leaves_none_of(waiting_ways, pile, bases)

  var joins = List<Join>()
  if pile.slots.any(slot => slot.copies.is_empty()) { return joins }

  history = history_of(pile, [])

  // One join changes which fragments are likeliest for the next, so start again after each.
  loop {
    way = next_way(pile, history, bases, waiting_ways) else break
    began = time_of(pile, history_of(pile, way), way)
    mark_joined(edit pile, way)
    joins.push(Join { way, began, base: bases.number_for(way[way.size - 1]) })
  }

  joins
}

// Whether each piece's latest copy has the time that it had.
pub spec fn keeps_times(before: Pile, after: Pile) -> Bool {
  after.slots.size == before.slots.size and every at in 0..before.slots.size {
    every piece: Piece, sent: Moment {
      after.slots[at].holds_since(piece, sent) == before.slots[at].holds_since(piece, sent)
    }
  }
}

// Whether the marked pieces are those that were marked before, and those of these books.
pub spec fn marks_match_joins(before: Pile, after: Pile, joins: [Join]) -> Bool {
  after.slots.size == before.slots.size and every at in 0..before.slots.size {
    every piece: Piece {
      after.slots[at].has_joined(piece)
        == (before.slots[at].has_joined(piece) or any each in joins { each.way.get(at) == piece })
    }
  }
}

// Returns the first way that's found to make a book. The groupings aren't searched together, since
// each has its own limit on tries.
fn next_way(
  pile: Pile,
  history: History,
  bases: Bases,
  waiting_ways: [List<Piece>],
) -> List<Piece>? {
  if not pile.pending_closings().any(closing => bases.allow(closing, 0)) { return none }

  for grouping in Grouping.all {
    sources = pending.sources(pile, history, bases, grouping) else continue
    if way_from(pile, sources, bases, waiting_ways) is some(way) { return way }
  }

  none
}

fn way_from(
  pile: Pile,
  sources: [Source],
  bases: Bases,
  waiting_ways: [List<Piece>],
) -> List<Piece>? {
  claim if result is some(way) {
    way.last() is some(closing)
      and agrees(parts_of(pile), closing, way)
      and bases.can_take(closing, bodies(way).size)
  }

  // In a pile of any size, nothing is joined whose findings are ambiguous.
  claim if result is some(way) and way.last() is some(closing) {
    search.find_ways(pile, sources, closing, waiting_ways) is :one(_)
  }

  claim if is_small(parts_of(pile)) {
    if result is some(way) and way.last() is some(closing) {
      not is_ambiguous(parts_of(pile), closing)
    }
  }

  claim if is_small(parts_of(pile)) and result is none { has_no_book_left(pile, bases) }
  claim if result is none { leaves_none_of(waiting_ways, pile, bases) }

  closings = pile.pending_closings()
  for closing in closings {
    if not bases.allow(closing, 0) { continue }  // There's no need to search yet.
    :one(pieces) = search.find_ways(pile, sources, closing, waiting_ways) else continue
    if bases.allow(closing, search.text_of(pieces).size) { return pieces }
  }

  none
}

// Returns when the first copy of a way's pending fragments was sent, whether it's held or was let
// go, passing over those that seem to have come as part of another upload.
fn time_of(pile: Pile, history: History, way: [Piece]) -> Moment {
  for burst in bursts.split_all(pile, history) {
    if not burst.is_of(pile, way) { continue }
    first = burst.copies.first_where(each => {
      slot = each.order.slot
      each.is_in(pile, way) and not pile.slots[slot].has_joined(way[slot])
    })

    if first is some(each) { return each.order.sent }
  }

  panic("the closing fragment was pending")
}

fn mark_joined(edit pile: Pile, pieces: [Piece]) {
  proved require is_way(parts_of(pile), pieces)
  claim parts_of(pile) == parts_of(old pile) and keeps_times(old pile, pile)
  claim every at, slot in pile.slots {
    every piece: Piece {
      slot.has_joined(piece) == ((old pile).slots[at].has_joined(piece) or piece == pieces[at])
    }
  }

  for at, piece in pieces { pile.slots[at].mark_joined(piece) }
}
