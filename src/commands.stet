// The commands that write. Each edits a draft of the State, which is discarded if it's rejected.
import ./fragment { Fragment }
import ./joining
import ./protocol { Command }
import ./state { Phone, PileId, State }

// Returns the reply.
pub fn run(edit state: State, command: Command) -> Text {
  match command {
    :receive(phone, sent, fragment) => take_fragment(edit state, phone, sent, fragment)
    :drop(id) => {
      var pile = state.pile(id), dropped = 0
      for edit slot in pile.slots { dropped += slot.drop_pending() }
      state.save_pile(id, pile)
      "OK {dropped}"
    }
  }
}

fn take_fragment(edit state: State, phone: Phone, sent: Moment, fragment: Fragment) -> Text {
  id = PileId { phone, reference: fragment.reference, count: fragment.count }
  var pile = state.pile(id)
  is_known = state.has_joined(id, fragment.part - 1, fragment.piece)
  pile.slots[fragment.part - 1].add(fragment.piece, sent, was_joined: is_known)
  joins = joining.join_books(edit pile)
  state.save_pile(id, pile)
  if joins.is_empty() {
    return if is_known { "OK known" } else { "OK pending" }
  }

  var reply = "OK joined"
  for each in take joins { reply.add(" {state.add_book(phone, each.book)}") }
  reply
}
