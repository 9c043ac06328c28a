// What's pending in a pile: its uploads, the strays that belong to none, and the parts to ask for.
import ./bases { Bases }
import ./bursts { Burst, has_only_strays }
import ./fragment { PartNumber }
import ./history { History }
import ./pile { Pile }
import ./repeats { is_rising }
import ./search { Source }
import ./stalled { Stalled }
import ./uploads

// The pending fragments of a burst that ends a book. They're most likely left over from that book,
// as a garbled copy is, so nothing is asked for on their account.
pub data Strays { began: Moment, parts: List<PartNumber> }

pub fn strays(pile: Pile, held_bursts: [Burst]) -> List<Strays> {
  var found = List<Strays>()
  for burst in held_bursts {
    if not burst.ends_a_book { continue }
    pending = burst.places.filter(place => not pile.held(place).is_joined)
    first = pending.first() else continue
    parts = pending.map(place => PartNumber(place.slot + 1))
    found.push(Strays { began: pile.held(first).sent, parts })
  }

  found
}

// A stalled addition's fragments can fill another upload's gaps, so which uploads come out whole
// depends on whether it's set aside. PENDING lists them with it set aside.
pub type Grouping = with_stalled | without_stalled

// Returns what the search should try for a grouping, or none if that's the same as for the one
// before.
pub fn sources(pile: Pile, history: History, bases: Bases, grouping: Grouping) -> List<Source>? {
  var additions = List<Stalled>()
  if grouping is :without_stalled {
    additions = stalled.find(pile, history, bases)
    if additions.is_empty() { return none }
  }

  held_bursts = bursts.split(pile, history)
  uploads.sources(held_bursts, stalled.other_uploads(pile, held_bursts, additions))
}

// Returns the positions of a slot's copies that came as part of an upload that isn't joined yet.
pub fn copies_in_use(pile: Pile, history: History, slot: Size) -> List<Size> {
  unfinished = bursts.split(pile, history).filter(burst => burst.is_unfinished(pile))
  places = unfinished.flat_map(burst => burst.places)
  places.filter(place => place.slot == slot).map(place => place.position)
}

// Returns the parts to ask the phone for, in rising order. Any part of an ambiguous upload may be
// the wrong one, so all of them are wanted. They then come in one burst, which the search can
// follow.
//
// A missing part that's also in a book comes back looking like a repeat of that book. If that may
// have happened, the closing part is wanted too, as it shows which upload a burst is from.
pub fn wanted_parts(pile: Pile, history: History, additions: [Stalled]) -> List<PartNumber> {
  claim is_rising(result)
  claim if has_only_strays(pile, bursts.split(pile, history)) { result.is_empty() }

  held_bursts = bursts.split(pile, history)
  repeated = last_known_repeats(pile, held_bursts)
  var wanted = Set<PartNumber>()
  for upload in stalled.other_uploads(pile, held_bursts, additions) {
    missing = upload.missing()
    if missing.is_empty() {
      return List.filled_by(pile.slots.size, slot => PartNumber(slot + 1))
    }

    wanted.extend(missing)
    if missing.all(part => repeated[part - 1] is some(sent) and sent > upload.began) {
      wanted.add(PartNumber(pile.slots.size))
    }
  }

  wanted.keys().sorted()
}

// Returns when each part last came as a piece of a book, in a burst that didn't end one.
fn last_known_repeats(pile: Pile, held_bursts: [Burst]) -> List<Moment?> {
  var times: List<Moment?> = List.filled(pile.slots.size, none)
  for burst in held_bursts {
    if burst.ends_a_book { continue }
    for place in burst.places {
      if pile.held(place).is_joined { times[place.slot] = pile.held(place).sent }
    }
  }

  times
}
