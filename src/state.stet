// The stored data, and the rules that every change to it has to follow.
part state/books
part state/ids
part state/keys
part state/newest
part state/piles
part state/retired
part state/terms
part state/traces
part state/waiting

import crc
import server/saved_state
import server/store
import ./bases { Base, Bases }
import ./book { Book }
import ./fragment { PartNumber, Piece, Reference }
import ./history { History, Trace, trace_of }
import ./pile { Held, Pile, SendOrder, Slot }
import ./rejection { Rejection }
import ./stalled
import ./ways { bodies, parts_of }

pub type State {
  slots: store.Table<SlotKey, Slot, store.InMemory, SlotIndexes> = store.Table(),
  retired: Retired = Retired {},

  // Only a DROP removes these, since a fragment that was sent with one may arrive however late.
  traces: store.Table<TraceKey, Trace, store.InMemory, TraceIndexes> = store.Table(),

  // The ways that have been found for each pile's waiting additions, until they're joined or
  // dropped.
  waiting: store.Table<PileKey, Waiting> = store.Table(),
  books: store.Table<BookKey, Book, store.InMemory, BookIndexes> = store.Table(),
}

pub State is store.Tables {
  retired as store.flat
  traces as store.key_version(2, by: with_first_rank)
}

pub const database = saved_state.Database<State>.new()

pub fn State.new() -> State { State {} }

pub State is saved_state.Stored {
  // This runs after every change, and nothing is saved if a rule is broken.
  fn rules(before: State, after: State, edit tx: saved_state.Tx) {
    books_are_kept = after.books.all_changes(before.books, (_, old_row, new_row) => {
      was = old_row else return true
      new_row is some(book) and book.text == was.text and book.sent >= was.sent
    })

    kept_books =
      tx.keeps_rule("a book keeps its text, and its time never goes back", books_are_kept)
    proved require kept_books

    // A marked piece may be let go, so no command may mark one that isn't in a book.
    if not tx.skips_proof {
      proved require new_marks_are_in_books(before, after)
    }
  }
}
