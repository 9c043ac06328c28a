// Looks for ways of choosing one fragment for each part that agree with a closing checksum.
//
// Two uploads of 40 parts can be mixed in 2^39 ways, and a hundred wrong ones would agree by
// chance. So there are two short searches. One takes whole sources, and the other takes each part
// by itself, which covers every way in a small pile.
import crc
import ./fragment { Piece }
import ./pile { Held, Pile, Place, Slot }
import ./shortcut { it_reads_the_text, Shortcut }
import ./ways {
  fewer_ways_later, a_way_is_counted, agrees, bodies, different, is_ambiguous, is_small, is_way,
  parts_of, ways_from,
}

// This bounds the work, and also the risk, as each wrong way has one chance in 2^32 of agreeing.
const max_ways = 1_024

// Fragments that are most likely all from one upload, in order of part number. They may have come
// in one burst, or have been gathered from several.
pub data Source { places: List<Place> }

// The ways that agreed. Those that make the same text count as one.
pub type Findings = nothing | one(List<Piece>) | ambiguous

fn Findings.add(edit self, take pieces: List<Piece>) {
  // The first text is remembered, and a second makes the findings ambiguous for good.
  claim if old self is :nothing { self is :one(first) and first == old pieces }
  claim if old self is :one(earlier) and text_of(earlier) == text_of(old pieces) {
    self == old self
  }

  claim if old self is :one(earlier) and text_of(earlier) != text_of(old pieces) {
    self is :ambiguous
  }

  claim if old self is :ambiguous { self is :ambiguous }

  match self {
    :nothing => self = :one(pieces)
    :one(earlier) => if text_of(earlier) != text_of(pieces) { self = :ambiguous }
    :ambiguous => {}
  }
}

pub fn text_of(pieces: [Piece]) -> Text {
  claim result.bytes == bodies(pieces)

  pieces.map(piece => piece.body).join("")
}

// Whether all that the findings say is so.
pub spec fn Findings.are_true(self, parts: [[Piece]], closing: Piece) -> Bool {
  match self {
    :nothing => true
    :one(way) => agrees(parts, closing, way)
    :ambiguous => is_ambiguous(parts, closing)
  }
}

// Whether the findings take this way's text into account.
pub spec fn Findings.cover(self, way: [Piece]) -> Bool {
  match self {
    :nothing => false
    :one(first) => bodies(first) == bodies(way)
    :ambiguous => true
  }
}

// Whether nothing that was found earlier has been forgotten.
spec fn Findings.follow(self, earlier: Findings) -> Bool {
  earlier is :nothing or self == earlier or self is :ambiguous
}

// Searches from each copy of a closing fragment, since each has its own time and source. It also
// tries the `waiting_ways`, which an earlier search found and this one might not.
pub fn find_ways(
  pile: Pile,
  sources: [Source],
  closing: Piece,
  waiting_ways: [List<Piece>] = [],
) -> Findings {
  proved require pile.slots[pile.slots.size - 1].holds(closing)
  claim result.are_true(parts_of(pile), closing)

  // In a small pile, no way that agrees is missed.
  claim every way: List<Piece> {
    if is_small(parts_of(pile)) and agrees(parts_of(pile), closing, way) { result.cover(way) }
  }

  claim every way in waiting_ways {
    if agrees(parts_of(pile), closing, way) { result.cover(way) }
  }

  var findings = Findings.nothing
  goal = Goal { pile, closing }
  for source in sources {
    last = source.places[source.places.size - 1]
    if pile.held(last).piece == closing { search_sources(goal, sources, source, edit findings) }
  }

  stretches = stretches_in(pile)
  for at, held in pile.slots[pile.slots.size - 1].copies {
    invariant if is_small(parts_of(pile))
        and any earlier in pile.slots[pile.slots.size - 1].copies[..at] {
          earlier.piece == closing
        } {
      goal.is_searched([], findings)
    }

    if held.piece == closing { search_parts(goal, stretches, held.sent, edit findings) }
  }

  for way in waiting_ways {
    if goal.is_met_by(way) { findings.add(way) }
  }

  findings
}

data Goal { pile: read Pile, closing: Piece }

// Returns the checksum of what comes before the first part, which is nothing but for an addition.
fn Goal.first_sum(self) -> u32 { @closing.base else 0 }

fn Goal.is_met_by(self, way: [Piece]) -> Bool {
  claim result == agrees(parts_of(@pile), @closing, way)

  way.last() == @closing
    and @pile.has_way(way)
    and crc.crc32(@first_sum(), text_of(way)) == @closing.checksum
}

// Whether the closing fragment is in the pile, and the findings are true of it.
spec fn Goal.allows(self, findings: Findings) -> Bool {
  @pile.slots[@pile.slots.size - 1].holds(@closing) and findings.are_true(parts_of(@pile), @closing)
}

// Whether `picked` has a position in each of the first slots, and `sum` is those pieces' checksum.
spec fn Goal.has_reached(self, picked: [Size], sum: u32) -> Bool {
  picked.size < @pile.slots.size
    and (every slot, position in picked { position < @pile.slots[slot].copies.size })
    and sum == crc.crc32_of(@closing.base else 0, bodies(pieces_at(@pile, picked)))
}

// Whether the findings cover every agreeing way that begins with these pieces.
spec fn Goal.is_searched(self, start: [Piece], findings: Findings) -> Bool {
  every way: List<Piece> {
    if agrees(parts_of(@pile), @closing, way) and start.is_prefix_of(way) { findings.cover(way) }
  }
}

spec fn pieces_at(pile: Pile, picked: [Size]) -> [Piece] {
  claim result.size == picked.size
  claim every slot, position in picked {
    if pile.slots.get(slot)?.copies.get(position) is some(held) { result[slot] == held.piece }
  }

  position = picked.last() else return []
  slot = picked.size - 1
  piece = pile.slots.get(slot)?.copies.get(position)?.piece else Piece { body: "" }
  pieces_at(pile, picked[..slot]) + [piece]
}

// Adds the fragment at `position` in the next slot, and returns the new checksum.
fn pick(goal: Goal, edit picked: List<Size>, position: Size, sum: u32) -> u32 {
  proved require goal.has_reached(picked, sum) and picked.size < goal.pile.slots.size - 1
  claim picked == old picked + [position] and goal.has_reached(picked, result)

  piece = goal.pile.slots[picked.size].copies[position].piece
  picked.push(position)
  crc.crc32(sum, piece.body)
}

// Pending fragments are likelier than joined ones, and then those sent nearest the closing one.
fn unlikeliness(held: Held, closed: Moment) -> (Bool, Duration) {
  (held.is_joined, max(held.sent - closed, closed - held.sent))
}

// Tries the way that has the fragments at `picked`, whose checksum is `sum`, and then the closing
// one.
fn try_way(goal: Goal, picked: [Size], sum: u32, edit findings: Findings) {
  proved require goal.has_reached(picked, sum) and picked.size == goal.pile.slots.size - 1
  claim if goal.allows(old findings) { goal.allows(findings) }
  claim findings.follow(old findings)
  claim goal.is_searched(pieces_at(goal.pile, picked), findings)

  proof crc.crc32_of_concatenation(
    goal.first_sum(),
    bodies(pieces_at(goal.pile, picked)),
    goal.closing.body.bytes,
  )
  prove every way: List<Piece> {
    if agrees(parts_of(goal.pile), goal.closing, way)
        and pieces_at(goal.pile, picked).is_prefix_of(way) {
      way == pieces_at(goal.pile, picked) + [goal.closing]
    }
  }

  if crc.crc32(sum, goal.closing.body) != goal.closing.checksum { return }

  var pieces = List<Piece>()
  for slot, position in picked { pieces.push(goal.pile.slots[slot].copies[position].piece) }
  pieces.push(goal.closing)
  prove pieces == pieces_at(goal.pile, picked) + [goal.closing]
  prove if goal.allows(findings) { agrees(parts_of(goal.pile), goal.closing, pieces) }
  findings.add(pieces)
}

// ## Taking each part by itself

// Slots in a row that each hold just one piece. Every way has those pieces, so the search steps
// over them at once. Otherwise each way that differs before them would read them all again.
data Stretch { pieces: List<Piece>, shortcut: Shortcut }

spec fn Stretch.begins_at(self, pile: Pile, start: Int) -> Bool {
  0 <= start < start + @pieces.size < pile.slots.size
    and (every at, piece in @pieces { holds_only(pile.slots[start + at], piece) })
    and @shortcut.is_for(bodies(@pieces))
}

spec fn holds_only(slot: Slot, piece: Piece) -> Bool {
  slot.copies.size > 0 and every held in slot.copies { held.piece == piece }
}

spec fn are_stretches_of(pile: Pile, stretches: [Stretch?]) -> Bool {
  every start, found in stretches {
    if found is some(stretch) { stretch.begins_at(pile, start) }
  }
}

// Returns the stretch that begins at each slot, if one does. None has the closing slot, or the
// first, which is only read once.
fn stretches_in(pile: Pile) -> List<Stretch?> {
  claim are_stretches_of(pile, result)

  var stretches: List<Stretch?> = List.filled(pile.slots.size, none)
  var start: Size = 0, shared = List<Piece>()
  for at, slot in pile.slots {
    invariant start + shared.size == at and are_stretches_of(pile, stretches)
    invariant every done, piece in shared { holds_only(pile.slots[start + done], piece) }

    if at < pile.slots.size - 1 and only_piece(slot) is some(piece) {
      shared.push(piece)
      continue
    }

    if start > 0 and not shared.is_empty() {
      stretches[start] = Stretch { pieces: shared, shortcut: Shortcut.over(text_of(shared)) }
    }

    start = at + 1
    shared.clear()
  }

  stretches
}

fn only_piece(slot: Slot) -> Piece? {
  claim if result is some(piece) { holds_only(slot, piece) }

  first = try slot.copies.first()
  if slot.copies.all(held => held.piece == first.piece) { first.piece } else { none }
}

// Adds the stretch's pieces, and returns the new checksum.
fn step_over(goal: Goal, edit picked: List<Size>, stretch: Stretch, sum: u32) -> u32 {
  proved require goal.has_reached(picked, sum) and stretch.begins_at(goal.pile, picked.size)
  claim picked.size == old picked.size + stretch.pieces.size and (old picked).is_prefix_of(picked)
  claim goal.has_reached(picked, result)

  // No way is left out.
  claim every way: List<Piece> {
    if is_way(parts_of(goal.pile), way) and pieces_at(goal.pile, old picked).is_prefix_of(way) {
      pieces_at(goal.pile, picked).is_prefix_of(way)
    }
  }

  spec start = pieces_at(goal.pile, picked)
  picked.grow_by(stretch.pieces.size, 0)
  prove pieces_at(goal.pile, picked) == start + stretch.pieces
  proof it_reads_the_text(stretch.shortcut, bodies(stretch.pieces), sum)
  stretch.shortcut.after(sum)
}

fn search_parts(goal: Goal, stretches: [Stretch?], closed: Moment, edit findings: Findings) {
  proved require are_stretches_of(goal.pile, stretches)
  claim if goal.allows(old findings) { goal.allows(findings) }
  claim findings.follow(old findings)
  claim if is_small(parts_of(goal.pile)) { goal.is_searched([], findings) }

  choices = goal.pile.slots.map(slot => likeliest_copies(slot, closed))
  var picked = List<Size>(), tries_left: Size = max_ways
  try_parts(goal, choices, stretches, edit picked, goal.first_sum(), edit tries_left, edit findings)
}

// Returns the position of the likeliest copy of each piece, likeliest first.
fn likeliest_copies(slot: Slot, closed: Moment) -> List<Size> {
  claim offers_each_piece(result, slot.copies.map(held => held.piece))

  spec pieces = slot.copies.map(held => held.piece)
  positions = List.filled_by(slot.copies.size, position => position)

  in_order = positions.sorted_by(position => unlikeliness(slot.copies[position], closed))

  var found = List<Size>()
  for at, position in in_order {
    invariant every done in in_order[..at] {
      any other in found { pieces.get(other) == pieces.get(done) }
    }

    if not found.any(other => slot.copies[other].piece == slot.copies[position].piece) {
      found.push(position)
    }
  }

  proof pigeonhole(
    found,
    position => pieces.get(position) else Piece { body: "" },
    different(pieces),
  )
  found
}

// Whether the positions name every piece, and there are no more of them than that takes.
spec fn offers_each_piece(positions: [Size], pieces: [Piece]) -> Bool {
  positions.size <= different(pieces).size and every piece in pieces {
    any position in positions { pieces.get(position) == piece }
  }
}

// Tries the ways that begin with the fragments at `picked`, whose checksum is `sum`.
// allow(deep-input): each call takes the next slot, and there are 255 at most
// allow(may-not-terminate): a stretch has at least one slot
fn try_parts(
  goal: Goal,
  choices: [List<Size>],
  stretches: [Stretch?],
  edit picked: List<Size>,
  sum: u32,
  edit tries_left: Size,
  edit findings: Findings,
) {
  proved require goal.has_reached(picked, sum)
  claim picked == old picked
  claim if goal.allows(old findings) { goal.allows(findings) }
  claim findings.follow(old findings)

  proved require are_stretches_of(goal.pile, stretches)

  // Each way takes one try, and with enough of them none is left out.
  proved require choices.size == goal.pile.slots.size
    and every slot, positions in choices { offers_each_piece(positions, parts_of(goal.pile)[slot]) }

  claim old tries_left - tries_left <= ways_from(parts_of(goal.pile), picked.size)
  claim if old tries_left >= ways_from(parts_of(goal.pile), picked.size) {
    goal.is_searched(pieces_at(goal.pile, picked), findings)
  }

  decreases goal.pile.slots.size - picked.size

  slot = picked.size
  if slot >= goal.pile.slots.size - 1 {
    tries_left -= 1
    return try_way(goal, picked, sum, edit findings)
  }

  if stretches[slot] is some(stretch) {
    sum_past = step_over(goal, edit picked, stretch, sum)
    proof fewer_ways_later(parts_of(goal.pile), slot, picked.size)
    try_parts(goal, choices, stretches, edit picked, sum_past, edit tries_left, edit findings)
    picked.truncate(slot)
    return
  }

  spec parts = parts_of(goal.pile)
  spec start = pieces_at(goal.pile, picked)
  spec each = ways_from(parts, slot + 1)
  spec tries = tries_left
  prove choices[slot].size * each <= ways_from(parts, slot)
  for at, position in choices[slot] {
    invariant tries - tries_left <= at * each
    invariant if tries >= ways_from(parts, slot) {
      every way: List<Piece> {
        if agrees(parts, goal.closing, way) and start.is_prefix_of(way) {
          every done in choices[slot][..at] {
            if parts[slot].get(done) == way[slot] { findings.cover(way) }
          }
        }
      }
    }

    prove every way: List<Piece> {
      if agrees(parts, goal.closing, way) { each >= 1 }
    } by {
      a_way_is_counted(parts, way, slot + 1)
    }

    if tries_left == 0 { return }
    sum_so_far = pick(goal, edit picked, position, sum)
    prove pieces_at(goal.pile, picked) == start + [parts[slot][position]]

    try_parts(goal, choices, stretches, edit picked, sum_so_far, edit tries_left, edit findings)
    _ = picked.pop()
  }
}

// ## Taking whole sources

// Begins with the source `start`, and fills the parts that it lacks from the others.
fn search_sources(goal: Goal, sources: [Source], start: Source, edit findings: Findings) {
  claim if goal.allows(old findings) { goal.allows(findings) }
  claim findings.follow(old findings)

  pile = goal.pile
  var offers = List.filled(pile.slots.size, List<Offer>())
  for at, source in sources {
    for place in source.places { offers[place.slot].push(Offer { place, source: at }) }
  }

  closed = pile.held(start.places[start.places.size - 1]).sent
  for edit each in offers {
    each.sort_by(offer => unlikeliness(pile.held(offer.place), closed))
  }

  var search = SourceSearch { chosen: List.filled(pile.slots.size, none) }, picked = List<Size>()
  _ = search.fill(start)
  options = Options { sources, offers }
  search.extend(goal, options, edit picked, goal.first_sum(), edit findings)
}

// A fragment that could fill a part, and the position of the source that has it.
data Offer { place: Place, source: Size }

// `offers` has a list for each slot, likeliest first.
data Options { sources: [Source], offers: [List<Offer>] }

// How far a search of the sources has got. `chosen` has a position for each slot that's filled.
type SourceSearch { chosen: List<Size?>, tries_left: Size = max_ways }

// Fills every empty slot that the source can, and returns those slots.
fn SourceSearch.fill(edit self, source: Source) -> List<Size> {
  var filled = List<Size>()
  for place in source.places {
    if @chosen[place.slot] is none {
      @chosen[place.slot] = place.position
      filled.push(place.slot)
    }
  }

  filled
}

// Tries the ways of filling the slots after the fragments at `picked`, whose checksum is `sum`.
// allow(may-not-terminate): each call fills its slot or moves to the next, and there are 255 at most
fn SourceSearch.extend(
  edit self,
  goal: Goal,
  options: Options,
  edit picked: List<Size>,
  sum: u32,
  edit findings: Findings,
) {
  proved require goal.has_reached(picked, sum)
  claim picked == old picked
  claim if goal.allows(old findings) { goal.allows(findings) }
  claim findings.follow(old findings)

  slot = picked.size
  if slot >= goal.pile.slots.size - 1 {
    @tries_left -= 1
    return try_way(goal, picked, sum, edit findings)
  }

  if @chosen[slot] is some(position) {
    sum_so_far = pick(goal, edit picked, position, sum)
    @extend(goal, options, edit picked, sum_so_far, edit findings)
    _ = picked.pop()
    return
  }

  for offer in options.offers[slot] {
    if @tries_left == 0 { return }
    filled = @fill(options.sources[offer.source])
    @extend(goal, options, edit picked, sum, edit findings)
    for each in filled { @chosen[each] = none }
  }
}
