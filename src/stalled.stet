// Finds the additions that have all their parts, and that no repeat could help.
import ./bases { Bases }
import ./bursts { Burst }
import ./fragment { Piece }
import ./history { History }
import ./pile { Pile }
import ./search { Source }
import ./uploads { Upload }

pub type Cause = waiting(base: u32) | oversize

// `way` is none if no text agrees with the checksum, since it then isn't sure of any other piece.
pub data Stalled {
  began: Moment,
  closing: Piece,
  way: List<Piece>?,
  has_one_text: Bool,
  cause: Cause,
}

pub fn find(pile: Pile, history: History, bases: Bases) -> List<Stalled> {
  var found = List<Stalled>()
  var closings = pile.pending_closings().filter(closing => closing.base is not none)
  if closings.is_empty() or pile.slots.any(slot => slot.copies.is_empty()) { return found }

  // A stray isn't listed as an addition.
  closings.retain(closing => not (closing.checksum is some(sum) and history.has_book(pile, sum)))

  // Setting some aside changes how the rest are sorted into uploads, so try those again.
  held_bursts = bursts.split(pile, history)
  while not closings.is_empty() {
    sources = uploads.sources(held_bursts, other_uploads(pile, held_bursts, found))
    more = closings.filter_map(closing => examine(pile, held_bursts, sources, closing, bases))
    if more.is_empty() { break }
    closings.retain(closing => not more.any(each => each.closing == closing))
    found += more
  }

  found
}

// Returns the uploads that are left once these additions are set aside.
pub fn other_uploads(pile: Pile, held_bursts: [Burst], additions: [Stalled]) -> List<Upload> {
  uploads.gather(pile, held_bursts, burst => is_stalled(pile, burst, additions))
}

// Whether the burst will be strays, or have nothing pending, if these additions are ever joined.
fn is_stalled(pile: Pile, burst: Burst, additions: [Stalled]) -> Bool {
  last = burst.copies[burst.copies.size - 1]
  ends_one =
    additions.any(each => last.base == each.closing.base and last.checksum == each.closing.checksum)
  ends_one or burst.places.all(place => {
    held = pile.held(place)
    held.is_joined or additions.any(each => each.way is some(way) and way[place.slot] == held.piece)
  })
}

// Returns the ways of the additions that lack nothing but a base, apart from `waiting_ways`.
pub fn new_waiting_ways(
  pile: Pile,
  history: History,
  bases: Bases,
  waiting_ways: [List<Piece>],
) -> List<List<Piece>> {
  closings = pile.pending_closings().filter(closing => {
    closing.base is some(checksum)
      and not bases.by_checksum.has(checksum)
      and not waiting_ways.any(way => way.last() == closing)
  })

  if closings.is_empty() { return [] }
  found =
    find(pile, history, bases).filter(each => each.has_one_text and closings.has(each.closing))
  found.filter_map(each => each.way)
}

fn examine(
  pile: Pile,
  held_bursts: [Burst],
  sources: [Source],
  closing: Piece,
  bases: Bases,
) -> Stalled? {
  proved require pile.slots[pile.slots.size - 1].holds(closing)

  findings = search.find_ways(pile, sources, closing)
  way = match findings {
    :one(pieces) => pieces
    :ambiguous => try whole_way(pile, sources, closing)

    // Parts that came apart and don't agree may be from two uploads, and the other may even be the
    // base. So they're still asked for.
    :nothing => try whole_way(pile, uploads.sources(held_bursts, []), closing)
  }

  base = try closing.base
  is_too_long = findings is :one(_) and not bases.allow(closing, search.text_of(way).size)
  cause: Cause = match bases.by_checksum.get(base) {
    none => :waiting(base)
    some(:one(_, _)) if is_too_long => :oversize
    else => return none
  }

  first = held_bursts.first_where(burst => { burst.is_unfinished(pile) and burst.is_of(pile, way) })
    else panic("the closing fragment is pending")

  began = pile.held(first.places[0]).sent
  Stalled {
    began,
    closing,
    way: if findings is :nothing { none } else { way },
    has_one_text: findings is :one(_),
    cause,
  }
}

// Returns the pieces of the first source that has every part, and ends with this closing fragment.
fn whole_way(pile: Pile, sources: [Source], closing: Piece) -> List<Piece>? {
  whole = try sources.first_where(source => {
    source.places.get(pile.slots.size - 1) is some(last) and pile.held(last).piece == closing
  })

  whole.places.map(place => pile.held(place).piece)
}
