// Finds the additions that have all their parts, and that no repeat could help.
import ./bases { Bases }
import ./bursts { Burst }
import ./fragment { Piece }
import ./history { History }
import ./pending
import ./pile { Pile }
import ./search

pub type Cause = waiting(base: u32) | oversize

pub data Stalled { began: Moment, way: List<Piece>, cause: Cause }

pub fn find(pile: Pile, history: History, bases: Bases) -> List<Stalled> {
  var found = List<Stalled>()
  closings = pile.pending_closings().filter(closing => closing.base is not none)
  if closings.is_empty() or pile.slots.any(slot => slot.copies.is_empty()) { return found }

  all_bursts = bursts.split(pile, history)
  unfinished = all_bursts.filter(burst => pending.is_unfinished(pile, burst))
  sources = all_bursts + pending.complete_uploads(pile, history)
  for closing in closings {
    if closing.checksum is some(sum) and history.has_book(pile, sum) { continue }  // It's a stray.

    (way, cause) = examine(pile, unfinished, sources, closing, bases) else continue
    first = unfinished.first_where(burst => {
      burst.is_of(pile, way) or burst.let_go.any(trace => trace.is_of(closing))
    }) else panic("the closing fragment is pending")

    found.push(Stalled { began: pile.held(first.places[0]).sent, way, cause })
  }

  found
}

// Parts that came apart and don't agree with the checksum may be from two uploads, and the other
// may even be the base. So they aren't taken to be all of the addition, and are still asked for.
fn examine(
  pile: Pile,
  unfinished: [Burst],
  sources: [Burst],
  closing: Piece,
  bases: Bases,
) -> (List<Piece>, Cause)? {
  proved require pile.slots[pile.slots.size - 1].holds(closing)

  checksum = try closing.base
  match (bases.by_checksum.get(checksum), search.find_ways(pile, sources, closing)) {
    (none, :one(way)) => (way, :waiting(checksum))
    (none, :ambiguous) => (try whole_way(pile, sources, closing), :waiting(checksum))
    (none, :nothing) => (try whole_way(pile, unfinished, closing), :waiting(checksum))
    (some(:one(_, _)), :one(way)) if not bases.allow(closing, search.text_of(way).size) =>
      (way, :oversize)
    else => none
  }
}

// Returns the pieces of the first burst that has every part, and ends with this closing fragment.
fn whole_way(pile: Pile, candidates: [Burst], closing: Piece) -> List<Piece>? {
  whole = try candidates.first_where(burst => {
    burst.places.get(pile.slots.size - 1) is some(last) and pile.held(last).piece == closing
  })

  whole.places.map(place => pile.held(place).piece)
}
