// Gathers a pile's bursts into the uploads that they most likely belong to.
import ./bursts { Burst, has_only_strays }
import ./fragment { PartNumber }
import ./pile { Pile, Place }
import ./search { Source }

// `parts` has a fragment for each slot, or none where it's missing.
pub data Upload { began: Moment, parts: List<Place?> }

// Returns the uploads that aren't joined yet, earliest first.
pub fn gather(pile: Pile, held_bursts: [Burst], is_left_out: fn(Burst) -> Bool) -> List<Upload> {
  claim if has_only_strays(pile, held_bursts) { result.is_empty() }

  var found = List<Upload>()
  for burst in held_bursts {
    if not burst.is_unfinished(pile) or is_left_out(burst) { continue }
    places = burst.places

    // Repeats belong to an earlier upload.
    if best_match(pile, found, places) is some(at) {
      found[at].fill(places)
    } else {
      var upload = Upload {
        began: pile.held(places[0]).sent,
        parts: List.filled(pile.slots.size, none),
      }

      upload.fill(places)
      found.push(upload)
    }
  }

  found
}

// Of the uploads that the fragments don't contradict, returns the one whose gaps they fill most,
// and then the latest.
fn best_match(pile: Pile, candidates: [Upload], places: [Place]) -> Size? {
  var best: Size? = none, most_filled = 0
  for at, upload in candidates {
    if places.any(place => upload.contradicts(pile, place)) { continue }
    filled = places.count(place => upload.parts[place.slot] is none)
    if filled >= most_filled {
      best = at
      most_filled = filled
    }
  }

  best
}

fn Upload.contradicts(self, pile: Pile, place: Place) -> Bool {
  @parts[place.slot] is some(own) and pile.held(own).piece != pile.held(place).piece
}

fn Upload.fill(edit self, places: [Place]) {
  for place in places { @parts[place.slot] = place }
}

// An upload that lacks no parts is pending because it's ambiguous: either no way of joining it was
// found to agree with the checksum, or more than one was.
pub fn Upload.missing(self) -> List<PartNumber> {
  var numbers = List<PartNumber>()
  for slot, part in @parts {
    if part is none { numbers.push(slot + 1) }
  }

  numbers
}

// Returns the bursts, and then each upload that lacks no parts, so that the search tries it before
// it's called ambiguous.
pub fn sources(held_bursts: [Burst], gathered: [Upload]) -> List<Source> {
  var found = held_bursts.map(burst => Source { places: burst.places })
  for upload in gathered {
    if upload.missing().is_empty() {
      found.push(Source { places: upload.parts.filter_map(part => part) })
    }
  }

  found
}
