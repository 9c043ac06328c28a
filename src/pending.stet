// Sorts a pile's pending fragments into the uploads that they most likely belong to, and the
// strays, which belong to none.
import ./bursts { Burst }
import ./fragment { PartNumber }
import ./history { History }
import ./pile { Pile, Place }
import ./repeats { is_rising }
import ./search { Source }
import ./stalled { Stalled }

// `parts` has a fragment for each slot, or none where it's missing.
pub data Upload { began: Moment, parts: List<Place?> }

// The pending fragments of a burst that ends a book. They're most likely left over from that book,
// as a garbled copy is, so nothing is asked for on their account.
pub data Strays { began: Moment, parts: List<PartNumber> }

pub fn strays(pile: Pile, history: History) -> List<Strays> {
  var found = List<Strays>()
  for burst in bursts.split(pile, history) {
    if not burst.ends_a_book { continue }
    pending = burst.places.filter(place => not pile.held(place).is_joined)
    first = pending.first() else continue
    parts = pending.map(place => PartNumber(place.slot + 1))
    found.push(Strays { began: pile.held(first).sent, parts })
  }

  found
}

pub spec fn has_only_strays(pile: Pile, held_bursts: [Burst]) -> Bool {
  every burst in held_bursts {
    burst.ends_a_book or every place in burst.places {
      pile.slots.get(place.slot)?.copies.get(place.position)?.is_joined == true
    }
  }
}

// Returns the uploads that aren't joined yet, earliest first, apart from the stalled additions.
pub fn uploads(pile: Pile, history: History, additions: [Stalled] = []) -> List<Upload> {
  claim if has_only_strays(pile, bursts.split(pile, history)) { result.is_empty() }

  var found = List<Upload>()
  for burst in bursts.split(pile, history) {
    if not is_unfinished(pile, burst) or is_stalled(pile, burst, additions) { continue }
    places = burst.places

    // Repeats belong to an earlier upload.
    if best_match(pile, found, places) is some(at) {
      found[at].fill(places)
    } else {
      var upload = Upload {
        began: pile.held(places[0]).sent,
        parts: List.filled(pile.slots.size, none),
      }

      upload.fill(places)
      found.push(upload)
    }
  }

  found
}

// Returns the bursts, and then each upload that lacks no parts, so that the search tries it before
// it's called ambiguous.
pub fn sources(held_bursts: [Burst], gathered: [Upload]) -> List<Source> {
  var found = held_bursts.map(burst => Source { places: burst.places })
  for upload in gathered {
    if upload.missing().is_empty() {
      found.push(Source { places: upload.parts.filter_map(part => part) })
    }
  }

  found
}

// Returns the positions of a slot's copies that came as part of an upload that isn't joined yet.
pub fn copies_in_use(pile: Pile, history: History, slot: Size) -> List<Size> {
  unfinished = bursts.split(pile, history).filter(burst => is_unfinished(pile, burst))
  places = unfinished.flat_map(burst => burst.places)
  places.filter(place => place.slot == slot).map(place => place.position)
}

// Whether the burst is from an upload that isn't joined yet. A joined piece in it is most likely
// one that two backups share.
pub fn is_unfinished(pile: Pile, burst: Burst) -> Bool {
  not burst.ends_a_book and burst.places.any(place => not pile.held(place).is_joined)
}

// Whether the burst will be strays, or have nothing pending, if these additions are ever joined.
fn is_stalled(pile: Pile, burst: Burst, additions: [Stalled]) -> Bool {
  last = burst.copies[burst.copies.size - 1]
  ends_one =
    additions.any(each => last.base == each.closing.base and last.checksum == each.closing.checksum)
  ends_one or burst.places.all(place => {
    held = pile.held(place)
    held.is_joined or additions.any(each => each.way is some(way) and way[place.slot] == held.piece)
  })
}

// Of the uploads that the fragments don't contradict, returns the one whose gaps they fill most,
// and then the latest.
fn best_match(pile: Pile, candidates: [Upload], places: [Place]) -> Size? {
  var best: Size? = none, most_filled = 0
  for at, upload in candidates {
    if places.any(place => upload.contradicts(pile, place)) { continue }
    filled = places.count(place => upload.parts[place.slot] is none)
    if filled >= most_filled {
      best = at
      most_filled = filled
    }
  }

  best
}

fn Upload.contradicts(self, pile: Pile, place: Place) -> Bool {
  @parts[place.slot] is some(own) and pile.held(own).piece != pile.held(place).piece
}

fn Upload.fill(edit self, places: [Place]) {
  for place in places { @parts[place.slot] = place }
}

// An upload that lacks no parts is pending because it's ambiguous: either no way of joining it was
// found to agree with the checksum, or more than one was.
pub fn Upload.missing(self) -> List<PartNumber> {
  var numbers = List<PartNumber>()
  for slot, part in @parts {
    if part is none { numbers.push(slot + 1) }
  }

  numbers
}

// Returns the parts to ask the phone for, in rising order. Any part of an ambiguous upload may be
// the wrong one, so all of them are wanted. They then come in one burst, which the search can
// follow.
//
// A missing part that's also in a book comes back looking like a repeat of that book. If that may
// have happened, the closing part is wanted too, as it shows which upload a burst is from.
pub fn wanted_parts(pile: Pile, history: History, additions: [Stalled]) -> List<PartNumber> {
  claim is_rising(result)
  claim if has_only_strays(pile, bursts.split(pile, history)) { result.is_empty() }

  repeated = last_known_repeats(pile, history)
  var wanted = Set<PartNumber>()
  for upload in uploads(pile, history, additions) {
    missing = upload.missing()
    if missing.is_empty() {
      return List.filled_by(pile.slots.size, slot => PartNumber(slot + 1))
    }

    wanted.extend(missing)
    if missing.all(part => repeated[part - 1] is some(sent) and sent > upload.began) {
      wanted.add(PartNumber(pile.slots.size))
    }
  }

  wanted.keys().sorted()
}

// Returns when each part last came as a piece of a book, in a burst that didn't end one.
fn last_known_repeats(pile: Pile, history: History) -> List<Moment?> {
  var times: List<Moment?> = List.filled(pile.slots.size, none)
  for burst in bursts.split(pile, history) {
    if burst.ends_a_book { continue }
    for place in burst.places {
      if pile.held(place).is_joined { times[place.slot] = pile.held(place).sent }
    }
  }

  times
}
