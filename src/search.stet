// Looks for ways of choosing one fragment for each part that agree with a closing checksum.
//
// Two uploads of 40 parts can be mixed in 2^39 ways, and a hundred wrong ones would agree by
// chance. So there are two short searches. One takes whole bursts, and the other takes each part by
// itself, which covers every way in a small pile.
import crc
import ./bursts { Burst }
import ./fragment { Piece }
import ./pile { Held, Pile, Place, Slot }
import ./ways { agrees, bodies, is_ambiguous, parts_of }

// This bounds the work, and also the risk, as each wrong way has one chance in 2^32 of agreeing.
const max_ways = 1_024

// The ways that agreed. Those that make the same text count as one.
pub type Findings = nothing | one(List<Piece>) | ambiguous

fn Findings.add(edit self, take pieces: List<Piece>) {
  // The first text is remembered, and a second makes the findings ambiguous for good.
  claim if old self is :nothing { self is :one(first) and first == old pieces }
  claim if old self is :one(earlier) and text_of(earlier) == text_of(old pieces) {
    self == old self
  }

  claim if old self is :one(earlier) and text_of(earlier) != text_of(old pieces) {
    self is :ambiguous
  }

  claim if old self is :ambiguous { self is :ambiguous }

  match self {
    :nothing => self = :one(pieces)
    :one(earlier) => if text_of(earlier) != text_of(pieces) { self = :ambiguous }
    :ambiguous => {}
  }
}

pub fn text_of(pieces: [Piece]) -> Text {
  claim result.bytes == bodies(pieces)

  pieces.map(piece => piece.body).join("")
}

// Whether all that the findings say is so.
pub spec fn Findings.are_true(self, parts: [[Piece]], closing: Piece) -> Bool {
  match self {
    :nothing => true
    :one(way) => agrees(parts, closing, way)
    :ambiguous => is_ambiguous(parts, closing)
  }
}

// Searches from each copy of a closing fragment, since each has its own time and burst.
pub fn find_ways(pile: Pile, all_bursts: [Burst], closing: Piece) -> Findings {
  proved require pile.slots[pile.slots.size - 1].holds(closing)
  claim result.are_true(parts_of(pile), closing)

  var findings = Findings.nothing
  goal = Goal { pile, closing }
  for burst in all_bursts {
    last = burst.places[burst.places.size - 1]
    if pile.held(last).piece == closing { search_bursts(goal, all_bursts, burst, edit findings) }
  }

  for held in pile.slots[pile.slots.size - 1].copies {
    if held.piece == closing { search_parts(goal, held.sent, edit findings) }
  }

  findings
}

data Goal { pile: read Pile, closing: Piece }

spec fn Goal.allows(self, findings: Findings) -> Bool {
  @pile.slots[@pile.slots.size - 1].holds(@closing) and findings.are_true(parts_of(@pile), @closing)
}

// Whether `picked` has a position in each of the first slots, and `sum` is those pieces' checksum.
spec fn Goal.has_reached(self, picked: [Size], sum: u32) -> Bool {
  picked.size < @pile.slots.size
    and (every slot, position in picked { position < @pile.slots[slot].copies.size })
    and sum == crc.crc32_of(0, bodies(pieces_at(@pile, picked)))
}

spec fn pieces_at(pile: Pile, picked: [Size]) -> [Piece] {
  claim result.size == picked.size
  claim every slot, position in picked {
    if pile.slots.get(slot)?.copies.get(position) is some(held) { result[slot] == held.piece }
  }

  position = picked.last() else return []
  slot = picked.size - 1
  piece = pile.slots.get(slot)?.copies.get(position)?.piece else Piece { body: "" }
  pieces_at(pile, picked[..slot]) + [piece]
}

// Adds the fragment at `position` in the next slot, and returns the new checksum.
fn pick(goal: Goal, edit picked: List<Size>, position: Size, sum: u32) -> u32 {
  proved require goal.has_reached(picked, sum) and picked.size < goal.pile.slots.size - 1
  claim picked == old picked + [position] and goal.has_reached(picked, result)

  piece = goal.pile.slots[picked.size].copies[position].piece
  proof crc.crc32_of_concatenation(0, bodies(pieces_at(goal.pile, picked)), piece.body.bytes)
  picked.push(position)
  crc.crc32(sum, piece.body)
}

// Pending fragments are likelier than joined ones, and then those sent nearest the closing one.
fn unlikeliness(held: Held, closed: Moment) -> (Bool, Duration) {
  (held.is_joined, max(held.sent - closed, closed - held.sent))
}

// Tries the way that has the fragments at `picked`, whose checksum is `sum`, and then the closing
// one.
fn try_way(goal: Goal, picked: [Size], sum: u32, edit findings: Findings) {
  proved require goal.has_reached(picked, sum) and picked.size == goal.pile.slots.size - 1
  claim if goal.allows(old findings) { goal.allows(findings) }

  proof crc.crc32_of_concatenation(0, bodies(pieces_at(goal.pile, picked)), goal.closing.body.bytes)
  if crc.crc32(sum, goal.closing.body) != goal.closing.checksum { return }

  var pieces = List<Piece>()
  for slot, position in picked { pieces.push(goal.pile.slots[slot].copies[position].piece) }
  pieces.push(goal.closing)
  prove pieces == pieces_at(goal.pile, picked) + [goal.closing]
  prove if goal.allows(findings) { agrees(parts_of(goal.pile), goal.closing, pieces) }
  findings.add(pieces)
}

// ## Taking each part by itself

fn search_parts(goal: Goal, closed: Moment, edit findings: Findings) {
  claim if goal.allows(old findings) { goal.allows(findings) }

  proof crc.crc32_of_concatenation(0, [], [])
  choices = goal.pile.slots.map(slot => likeliest_copies(slot, closed))
  var picked = List<Size>(), tries_left: Size = max_ways
  try_parts(goal, choices, edit picked, 0, edit tries_left, edit findings)
}

// Returns the position of the likeliest copy of each piece, likeliest first.
fn likeliest_copies(slot: Slot, closed: Moment) -> List<Size> {
  positions = List.filled_by(slot.copies.size, position => position)
  var found = List<Size>()
  for position in positions.sorted_by(position => unlikeliness(slot.copies[position], closed)) {
    if not found.any(other => slot.copies[other].piece == slot.copies[position].piece) {
      found.push(position)
    }
  }

  found
}

// Tries the ways that begin with the fragments at `picked`, whose checksum is `sum`.
// allow(deep-input): each call takes the next slot, and there are 255 at most
fn try_parts(
  goal: Goal,
  choices: [List<Size>],
  edit picked: List<Size>,
  sum: u32,
  edit tries_left: Size,
  edit findings: Findings,
) {
  proved require goal.has_reached(picked, sum)
  claim picked == old picked
  claim if goal.allows(old findings) { goal.allows(findings) }
  decreases goal.pile.slots.size - picked.size

  slot = picked.size
  if slot >= goal.pile.slots.size - 1 {
    tries_left -= 1
    return try_way(goal, picked, sum, edit findings)
  }

  for position in choices[slot] {
    if tries_left == 0 { return }
    sum_so_far = pick(goal, edit picked, position, sum)
    try_parts(goal, choices, edit picked, sum_so_far, edit tries_left, edit findings)
    _ = picked.pop()
  }
}

// ## Taking whole bursts

// Begins with the burst `start`, and fills the parts that it lacks from the others.
fn search_bursts(goal: Goal, all_bursts: [Burst], start: Burst, edit findings: Findings) {
  claim if goal.allows(old findings) { goal.allows(findings) }

  proof crc.crc32_of_concatenation(0, [], [])
  pile = goal.pile
  var offers = List.filled(pile.slots.size, List<Offer>())
  for source, burst in all_bursts {
    for place in burst.places { offers[place.slot].push(Offer { place, source }) }
  }

  closed = pile.held(start.places[start.places.size - 1]).sent
  for edit each in offers {
    each.sort_by(offer => unlikeliness(pile.held(offer.place), closed))
  }

  var way = Way { chosen: List.filled(pile.slots.size, none) }, picked = List<Size>()
  _ = way.fill(start)
  way.extend(goal, Options { sources: all_bursts, offers }, edit picked, 0, edit findings)
}

// A fragment that could fill a part, and the position of its burst among the sources.
data Offer { place: Place, source: Size }

// `offers` has a list for each slot, likeliest first.
data Options { sources: [Burst], offers: [List<Offer>] }

// `chosen` has a position for each slot that's filled.
type Way { chosen: List<Size?>, tries_left: Size = max_ways }

// Fills every empty slot that the burst can, and returns those slots.
fn Way.fill(edit self, burst: Burst) -> List<Size> {
  var filled = List<Size>()
  for place in burst.places {
    if @chosen[place.slot] is none {
      @chosen[place.slot] = place.position
      filled.push(place.slot)
    }
  }

  filled
}

// Tries the ways of filling the slots after the fragments at `picked`, whose checksum is `sum`.
// allow(may-not-terminate): each call fills its slot or moves to the next, and there are 255 at most
fn Way.extend(
  edit self,
  goal: Goal,
  options: Options,
  edit picked: List<Size>,
  sum: u32,
  edit findings: Findings,
) {
  proved require goal.has_reached(picked, sum)
  claim picked == old picked
  claim if goal.allows(old findings) { goal.allows(findings) }

  slot = picked.size
  if slot >= goal.pile.slots.size - 1 {
    @tries_left -= 1
    return try_way(goal, picked, sum, edit findings)
  }

  if @chosen[slot] is some(position) {
    sum_so_far = pick(goal, edit picked, position, sum)
    @extend(goal, options, edit picked, sum_so_far, edit findings)
    _ = picked.pop()
    return
  }

  for offer in options.offers[slot] {
    if @tries_left == 0 { return }
    filled = @fill(options.sources[offer.source])
    @extend(goal, options, edit picked, sum, edit findings)
    for each in filled { @chosen[each] = none }
  }
}
