// The stored data, and the rules that every change to it has to follow.
part state/books, state/ids, state/newest, state/piles, state/terms, state/traces, state/waiting

import crc
import server/saved_state
import server/store
import ./bases { Base, Bases }
import ./book { Book }
import ./fragment { PartNumber, Piece, Reference }
import ./history { History, Trace, trace_of }
import ./pile { Held, Pile, SendOrder, Slot }
import ./rejection { Rejection }
import ./ways { bodies, parts_of }

type BookKey = (Phone, Int)

fn BookId.key(self) -> BookKey { (@phone, @number) }

// A pile has a row for each part, so that a new fragment doesn't rewrite all of it.
type SlotKey = (Phone, Reference, PartNumber, Int)

fn SlotId.key(self) -> SlotKey { (@pile.phone, @pile.reference, @pile.count, @index + 1) }

fn phone_in(key: SlotKey) -> Phone {
  (phone, _, _, _) = key
  phone
}

fn slot_with_key(key: SlotKey) -> SlotId {
  (phone, reference, count, part) = key
  PileId { phone, reference, count }.slot(part - 1)
}

// A slot's key, and then a piece's body and its checksum, or -1 if it has none.
type PieceKey = (Phone, Reference, PartNumber, Int, Text, Int)

fn piece_key(key: SlotKey, piece: Piece) -> PieceKey {
  checksum = if piece.checksum is some(sum) { Int(sum) } else { -1 }
  (key.0, key.1, key.2, key.3, piece.body, checksum)
}

data RetiredIndexes { closing: store.Index<(Phone, Reference, PartNumber, u32)> }

RetiredIndexes is store.Indexes<PieceKey, ()> {
  fn add_keys(edit self, key: PieceKey, _row: ()) {
    if u32.of(key.5) is some(checksum) { @closing.add((key.0, key.1, key.2, checksum)) }
  }
}

// A slot's key, and then the body, the checksum and the base of an addition's closing piece.
type AdditionKey = (Phone, Reference, PartNumber, Int, Text, Int, u32)

fn addition_key(key: PieceKey, base: u32) -> AdditionKey {
  (key.0, key.1, key.2, key.3, key.4, key.5, base)
}

RetiredIndexes is store.Indexes<AdditionKey, ()> {
  fn add_keys(edit self, key: AdditionKey, _row: ()) {
    if u32.of(key.5) is some(checksum) { @closing.add((key.0, key.1, key.2, checksum)) }
  }
}

// A pile's traces are in the order that they were sent.
type TraceKey = (Phone, Reference, PartNumber, Moment, Int, Int)

fn PileId.trace_key(self, order: SendOrder) -> TraceKey {
  (@phone, @reference, @count, order.sent, order.slot, order.rank)
}

fn SlotId.sums_key(self, piece: Piece) -> SumsKey {
  (
    @pile.phone,
    @pile.reference,
    @pile.count,
    @index,
    crc.crc32(0, piece.body),
    piece.checksum else 0,
  )
}

fn with_first_rank(old: (Phone, Reference, PartNumber, Moment, Int)) -> TraceKey? {
  (old.0, old.1, old.2, old.3, old.4, 0)
}

// A pile, a slot, the CRC-32 of a piece's body, and its checksum or else 0.
type SumsKey = (Phone, Reference, PartNumber, Int, u32, u32)

pub type State {
  slots: store.Table<SlotKey, Slot, store.InMemory, SlotIndexes> = store.Table(),

  // The joined pieces that their slots have had no room for. A phone repeats a part of all the
  // uploads that it has kept, and the old ones would otherwise fill the slot as if they were new.
  retired: store.Table<PieceKey, (), store.InMemory, RetiredIndexes> = store.Table(),
  retired_additions: store.Table<AdditionKey, (), store.InMemory, RetiredIndexes> = store.Table(),

  // Only a DROP removes these, since a fragment that was sent with one may arrive however late.
  traces: store.Table<TraceKey, Trace, store.InMemory, TraceIndexes> = store.Table(),

  // The ways that have been found for each pile's waiting additions, until they're joined or
  // dropped.
  waiting: store.Table<(Phone, Reference, PartNumber), Waiting> = store.Table(),
  books: store.Table<BookKey, Book, store.InMemory, BookIndexes> = store.Table(),
}

pub State is store.Tables { traces as store.key_version(2, by: with_first_rank) }

pub const database = saved_state.Database<State>.new()

pub fn State.new() -> State { State {} }

pub State is saved_state.Stored {
  // This runs after every change, and nothing is saved if a rule is broken.
  fn rules(before: State, after: State, edit tx: saved_state.Tx) {
    books_are_kept = after.books.all_changes(before.books, (_, old_row, new_row) => {
      was = old_row else return true
      new_row is some(book) and book.text == was.text and book.sent >= was.sent
    })

    kept_books =
      tx.keeps_rule("a book keeps its text, and its time never goes back", books_are_kept)
    proved require kept_books

    // A marked piece may be let go, so no command may mark one that isn't in a book.
    if not tx.skips_proof {
      proved require new_marks_are_in_books(before, after)
    }
  }
}
