// Saves the ways that were found for waiting additions, until they're joined or dropped.
//
// What a search of a large pile finds depends on all that's in it, and on which bases are saved, so
// a way could be lost by any change to those. `pile_to_edit` and `add_book` are how such a change
// begins, and each saves the ways first.
part of state

data Waiting { ways: List<List<Piece>> }

pub fn State.waiting_ways(self, id: PileId) -> List<List<Piece>> {
  @waiting.get(id.key())?.ways else []
}

// Saves the ways of the additions that PENDING would list as waiting.
fn State.save_waiting_ways(edit self, id: PileId) {
  if not @has_pending_addition(id) or @lacks_a_part(id) { return }

  pile = @pile(id)
  saved = @waiting_ways(id)
  found = stalled.new_waiting_ways(pile, @history(id, pile), @bases(id.phone, pile), saved)
  if not found.is_empty() { @waiting.put(id.key(), Waiting { ways: saved + found }) }
}

fn State.has_pending_addition(self, id: PileId) -> Bool {
  @slots.read(id.closing_slot().key(), slot => {
    slot.copies.any(held => not held.is_joined and held.piece.base is not none)
  }) == true
}

// Forgets the ways that have been joined, or have lost a piece to a DROP.
fn State.forget_finished_ways(edit self, id: PileId, pile: Pile) {
  var ways = @waiting_ways(id)
  size_before = ways.size
  ways.retain(
    way => pile.has_way(way) and not pile.slots[id.count - 1].has_joined(way[id.count - 1])
  )
  if ways.size == size_before { return }

  if ways.is_empty() { @waiting.remove(id.key()) } else { @waiting.put(id.key(), Waiting { ways }) }
}
