// Saves the ways that were found for waiting additions, until they're joined or dropped.
part of state

data Waiting { ways: List<List<Piece>> }

pub fn State.has_pending_addition(self, id: PileId) -> Bool {
  @slots.read(id.closing_slot().key(), slot => {
    slot.copies.any(held => not held.is_joined and held.piece.base is not none)
  }) == true
}

pub fn State.waiting_ways(self, id: PileId) -> List<List<Piece>> {
  @waiting.get(id.key())?.ways else []
}

pub fn State.add_waiting(edit self, id: PileId, ways: [List<Piece>]) {
  if ways.is_empty() { return }
  @waiting.put(id.key(), Waiting { ways: @waiting_ways(id) + ways })
}

// Forgets the ways that have been joined, or have lost a piece to a DROP.
fn State.forget_finished_ways(edit self, id: PileId, pile: Pile) {
  var ways = @waiting_ways(id)
  size_before = ways.size
  ways.retain(
    way => pile.has_way(way) and not pile.slots[id.count - 1].has_joined(way[id.count - 1])
  )
  if ways.size == size_before { return }

  if ways.is_empty() { @waiting.remove(id.key()) } else { @waiting.put(id.key(), Waiting { ways }) }
}
