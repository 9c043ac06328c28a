// The stored data, and the rules that every change to it has to follow.
import server/saved_state
import server/store
import ./book { Book }
import ./fragment { PartNumber, Piece, Reference }
import ./pile { Pile, Slot }
import ./rejection { Rejection }

const max_books_per_phone = 10_000
const max_pending_parts_per_phone = 10_000

// Only the international form is allowed, so that one phone has one spelling.
pub type Phone = Text where is_phone(it)

fn is_phone(text: Str) -> Bool {
  digits = text.strip_prefix("+") else return false
  1 <= digits.size <= 15 and digits[0] != '0' and digits.bytes.all(byte => byte.is_digit())
}

// Each phone's books are numbered from 1, in the order that they were joined.
pub type BookKey = (Phone, Int)

data BookIndexes { checksum: store.Index<(Phone, u32)> }

BookIndexes is store.Indexes<BookKey, Book> {
  fn add_keys(edit self, key: BookKey, book: Book) { @checksum.add((key.0, book.checksum)) }
}

pub data PileId { phone: Phone, reference: Reference, count: PartNumber }

// A pile has a row for each part, so that a new fragment doesn't rewrite all of it.
type SlotKey = (Phone, Reference, PartNumber, Int)

fn PileId.slot_key(self, index: Size) -> SlotKey { (@phone, @reference, @count, index + 1) }

data SlotIndexes { pending: store.Index<Phone> }

SlotIndexes is store.Indexes<SlotKey, Slot> {
  fn add_keys(edit self, key: SlotKey, slot: Slot) {
    if slot.has_pending() { @pending.add(key.0) }
  }
}

// A slot's key, and then a piece's body and its checksum, or -1 if it has none.
type PieceKey = (Phone, Reference, PartNumber, Int, Text, Int)

fn piece_key(key: SlotKey, piece: Piece) -> PieceKey {
  checksum = if piece.checksum is some(sum) { Int(sum) } else { -1 }
  (key.0, key.1, key.2, key.3, piece.body, checksum)
}

pub type State {
  slots: store.Table<SlotKey, Slot, store.InMemory, SlotIndexes> = store.Table(),

  // The joined pieces that their slots have had no room for. A phone repeats a part of all the
  // uploads that it has kept, and the old ones would otherwise fill the slot as if they were new.
  retired: store.Table<PieceKey, ()> = store.Table(),
  books: store.Table<BookKey, Book, store.InMemory, BookIndexes> = store.Table(),
}

pub State is store.Tables

pub const database = saved_state.Database<State>.new()

pub fn State.new() -> State { State {} }

pub State is saved_state.Stored {
  // This runs after every change, and nothing is saved if a rule is broken.
  fn rules(before: State, after: State, edit tx: saved_state.Tx) {
    books_are_fixed = after.books.all_old_rows(before.books, _ => false)
    tx.guard_rule("a book is never changed or removed", books_are_fixed)
  }
}

// ## Piles

pub fn State.pile(self, id: PileId) -> Pile {
  Pile { slots: List.filled_by(id.count, index => @slots.get(id.slot_key(index)) else Slot {}) }
}

// Returns the phone's piles that have a pending fragment, in order of reference and part count.
pub fn State.pending_piles(self, phone: Phone) -> List<PileId> {
  keys = @slots.all_with_key(it => it.pending, phone).keys()
  var ids = keys.map(((_, reference, count, _)) => PileId { phone, reference, count })
  ids.dedup()
  ids
}

// Returns whether a piece has gone into a book as this part, however long ago.
pub fn State.has_joined(self, id: PileId, index: Size, piece: Piece) -> Bool {
  key = id.slot_key(index)
  (@slots.get(key) is some(slot) and slot.has_joined(piece)) or @retired.has(piece_key(key, piece))
}

pub fn State.save_pile(edit self, id: PileId, pile: Pile) {
  require pile.slots.size == id.count

  for index, slot in pile.slots { @save_slot(id.slot_key(index), slot) }

  pending_parts = @slots.count_by(it => it.pending, id.phone)
  if pending_parts > max_pending_parts_per_phone { fail Rejection.full }
}

fn State.save_slot(edit self, key: SlotKey, slot: Slot) {
  saved = @slots.get(key) else Slot {}
  if saved == slot { return }

  for held in saved.copies {
    if held.is_joined and not slot.has_joined(held.piece) {
      @retired.put(piece_key(key, held.piece), ())
    }
  }

  if slot.copies.is_empty() { @slots.remove(key) } else { @slots.put(key, slot) }
}

// ## Books

// Returns the book's number. A book that the phone has sent before keeps the one that it had.
pub fn State.add_book(edit self, phone: Phone, take book: Book) -> Int {
  for row in @books.all_with_key(it => it.checksum, (phone, book.checksum)) {
    if row.value().text == book.text { return row.key().1 }
  }

  number = @books.count_under(phone) + 1
  if number > max_books_per_phone { fail Rejection.full }
  @books.insert((phone, number), book)
  number
}

pub fn State.book(self, key: BookKey) -> Book { @books.get(key) else fail Rejection.missing }

// Describes each of a phone's books, given its number.
pub fn State.map_books(self, phone: Phone, describe: fn(Int, Book) -> Text) -> List<Text> {
  var lines = List<Text>()
  for row in @books.all().under(phone) { lines.push(describe(row.key().1, row.value())) }
  lines
}
