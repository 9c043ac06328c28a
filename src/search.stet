// Looks for ways of choosing one fragment for each part that agree with a closing checksum.
//
// Two uploads of 40 parts can be mixed in 2^39 ways, and a hundred wrong ones would agree by
// chance. So there are two short searches. One takes whole bursts, and the other takes each part by
// itself, which covers every way in a small pile.
import crc
import ./bursts { Burst }
import ./fragment { Piece }
import ./pile { Pile, Place }

// This bounds the work, and also the risk, as each wrong way has one chance in 2^32 of agreeing.
const max_ways = 1_024

// The ways that agreed. Those that make the same text count as one.
pub type Findings = nothing | one(List<Piece>) | ambiguous

fn Findings.add(edit self, take pieces: List<Piece>) {
  // The first text is remembered, and a second makes the findings ambiguous for good.
  claim if old self is :nothing { self is :one(first) and first == old pieces }
  claim if old self is :one(earlier) and text_of(earlier) == text_of(old pieces) {
    self == old self
  }

  claim if old self is :one(earlier) and text_of(earlier) != text_of(old pieces) {
    self is :ambiguous
  }

  claim if old self is :ambiguous { self is :ambiguous }

  match self {
    :nothing => self = :one(pieces)
    :one(earlier) => if text_of(earlier) != text_of(pieces) { self = :ambiguous }
    :ambiguous => {}
  }
}

pub fn text_of(pieces: [Piece]) -> Text { pieces.map(piece => piece.body).join("") }

// Searches from each copy of a closing fragment, since each has its own time and burst.
pub fn find_ways(pile: Pile, all_bursts: [Burst], closing: Piece) -> Findings {
  var findings = Findings.nothing
  for burst in all_bursts {
    last = burst.places[burst.places.size - 1]
    if pile.held(last).piece != closing { continue }

    closed = pile.held(last).sent
    search(pile, all_bursts, burst, closed, edit findings)
    search(pile, singles(pile, closed), Burst { places: [last] }, closed, edit findings)
  }

  findings
}

// Pending fragments are likelier than joined ones, and then those sent nearest the closing one.
fn unlikeliness(pile: Pile, place: Place, closed: Moment) -> (Bool, Duration) {
  held = pile.held(place)
  (held.is_joined, max(held.sent - closed, closed - held.sent))
}

// Returns a burst of one for the likeliest copy of each piece.
fn singles(pile: Pile, closed: Moment) -> List<Burst> {
  var seen = Set<(Size, Piece)>(), found = List<Burst>()
  for place in pile.places().sorted_by(place => unlikeliness(pile, place, closed)) {
    if seen.add((place.slot, pile.held(place).piece)) { found.push(Burst { places: [place] }) }
  }

  found
}

// Begins with the burst `start`, and fills the parts that it lacks from `sources`.
fn search(pile: Pile, sources: [Burst], start: Burst, closed: Moment, edit findings: Findings) {
  var offers = List.filled(pile.slots.size, List<Offer>())
  for source, burst in sources {
    for place in burst.places { offers[place.slot].push(Offer { place, source }) }
  }

  for edit each in offers {
    each.sort_by(offer => unlikeliness(pile, offer.place, closed))
  }

  var way = Way { chosen: List.filled(pile.slots.size, none) }
  _ = way.fill(start)
  way.extend(Options { pile, sources, offers }, 0, 0, edit findings)
}

// A fragment that could fill a part, and the position of its burst among the sources.
data Offer { place: Place, source: Size }

// `offers` has a list for each slot, likeliest first.
data Options { pile: read Pile, sources: [Burst], offers: [List<Offer>] }

type Way { chosen: List<Place?>, tries_left: Size = max_ways }

// Fills every empty slot that the burst can, and returns those slots.
fn Way.fill(edit self, burst: Burst) -> List<Size> {
  var filled = List<Size>()
  for place in burst.places {
    if @chosen[place.slot] is none {
      @chosen[place.slot] = place
      filled.push(place.slot)
    }
  }

  filled
}

// Tries the ways of filling the slots from `slot` on. The earlier pieces have the checksum `sum`.
// allow(may-not-terminate): each call fills its slot or moves to the next, and there are 255 at most
fn Way.extend(edit self, options: Options, slot: Size, sum: u32, edit findings: Findings) {
  if @chosen[slot] is some(place) {
    piece = options.pile.held(place).piece
    sum_so_far = crc.crc32(sum, piece.body)
    checksum = piece.checksum else return @extend(options, slot + 1, sum_so_far, edit findings)
    @tries_left -= 1
    if sum_so_far == checksum { findings.add(@pieces(options.pile)) }
    return
  }

  for offer in options.offers[slot] {
    if @tries_left == 0 { return }
    filled = @fill(options.sources[offer.source])
    @extend(options, slot, sum, edit findings)
    for each in filled { @chosen[each] = none }
  }
}

fn Way.pieces(self, pile: Pile) -> List<Piece> {
  @chosen.map(place => pile.held(place else panic("the way is complete")).piece)
}
