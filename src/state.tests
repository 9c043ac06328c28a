// The first tests break the rule in `State.rules` on purpose, which the commands never do.
import ./helpers { ama, at }

fn checked_book(take text: Text, checksum: u32, sent: Duration = 0s) -> Book {
  Book.checked(text, checksum, at(sent)) else panic("wrong checksum")
}

// Returns whether the rules allow this edit, starting from a State with one book.
fn is_allowed(make_edit: fn(edit State) fails Rejection) -> Bool {
  var before = State.new()
  _ = before.add_book(ama, checked_book("123456789", 0xcbf43926))

  var after = copy before, tx = saved_state.fake_tx("", Moment.epoch())
  make_edit(edit after)
  saved_state.run_rules(before, after, edit tx)
  tx.broken_rule is none
}

test "a book can be added, but not replaced or removed" {
  expect is_allowed(state => { _ = state.add_book(ama, checked_book("", 0)) })
  expect not is_allowed(state => state.books.put((ama, 1), checked_book("", 0)))
  expect not is_allowed(state => state.books.remove((ama, 1)))
}

test "a book's time can go forward, but not back" {
  expect is_allowed(state => state.books.put((ama, 1), checked_book("123456789", 0xcbf43926, 1s)))
  expect not is_allowed(
    state => state.books.put((ama, 1), checked_book("123456789", 0xcbf43926, -1s))
  )
  expect not is_allowed(state => state.books.put((ama, 1), checked_book("", 0, 1s)))
}

test "a copy that an earlier version let go keeps its rank, and never has two traces" {
  var state = State.new()
  id = PileId { phone: ama, reference: 7, count: 2 }
  held = Held { piece: Piece { body: "Ama " }, sent: at(0s), rank: 3 }
  key = with_first_rank((id.phone, 7, 2, at(0s), 0)) else panic("every key can be upgraded")
  state.traces.put(key, Trace { ..trace_of(0, held), rank: 0, long_sum: none })
  expect state.rank_for(id.slot(0), state.pile(id), held.piece, at(0s)) == 0
  expect state.rank_for(id.slot(0), state.pile(id), Piece { body: "Kofi " }, at(0s)) == 1

  state.save_trace(id.slot(0), held)
  expect state.traces.all().values() == [trace_of(0, held)]
}
