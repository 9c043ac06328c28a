import ./helpers { at }
import ./pile { Held, Reserved, Slot }

// Takes each fragment's part number and time, and returns the part numbers in each burst.
fn parts_by_burst(arrivals: [(Int, Duration)]) -> List<List<Int>> {
  var pile = Pile { slots: List.filled(5, Slot {}) }
  for (part, sent) in arrivals {
    _ = pile.slots[part - 1].add(Held { piece: Piece { body: "" }, sent: at(sent) }, Reserved {})
  }

  split(pile, History {}).map(burst => burst.places.map(place => place.slot + 1))
}

expect parts_by_burst([]).is_empty()

// The order of arrival doesn't matter, and nor does a lost part.
expect parts_by_burst([(5, 9s), (1, 0s), (2, 3s)]) == [[1, 2, 5]]
expect parts_by_burst([(3, 0s), (2, 0s), (1, 0s)]) == [[1, 2, 3]]

// A burst ends when the numbers stop rising, or after a long pause.
expect parts_by_burst([(1, 0s), (2, 1s), (2, 2s), (1, 3s), (4, 4s)]) == [[1, 2], [2], [1, 4]]
expect parts_by_burst([(1, 0s), (2, 1h), (3, 2h + 1s)]) == [[1, 2], [3]]
