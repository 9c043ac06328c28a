// A phone sends an upload's parts in order, one soon after another, and does the same with repeats.
// So such a run, which is called a burst, is most likely all from one upload. That's only a guess,
// which decides what to try first and what to ask for, and never whether a book is right.
import ./pile { Pile, Place }

const max_pause = 1h

// Its places are in order of part number, with at most one for each part.
pub data Burst { places: List<Place> }

// Returns the pile's bursts, earliest first. Every fragment is in exactly one.
pub fn split(pile: Pile) -> List<Burst> {
  var bursts = List<Burst>(), previous: Place? = none
  for place in pile.places().sorted_by(place => (pile.held(place).sent, place.slot)) {
    if previous is some(earlier) and follows(pile, earlier, place) {
      bursts[bursts.size - 1].places.push(place)
    } else {
      bursts.push(Burst { places: [place] })
    }

    previous = place
  }

  bursts
}

fn follows(pile: Pile, earlier: Place, later: Place) -> Bool {
  later.slot > earlier.slot and pile.held(later).sent - pile.held(earlier).sent <= max_pause
}
