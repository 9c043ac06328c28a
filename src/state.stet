// The stored data, and the rules that every change to it has to follow.
part state/books, state/newest

import crc
import server/saved_state
import server/store
import ./bases { Base, Bases }
import ./book { Book }
import ./fragment { PartNumber, Piece, Reference }
import ./history { History, Trace, trace_of }
import ./pile { Held, Pile, SendOrder, Slot }
import ./rejection { Rejection }
import ./ways { bodies, parts_of }

const max_pending_parts_per_phone = 10_000

// Only the international form is allowed, so that one phone has one spelling.
pub type Phone = Text where is_phone(it)

fn is_phone(text: Str) -> Bool {
  digits = text.strip_prefix("+") else return false
  1 <= digits.size <= 15 and digits[0] != '0' and digits.bytes.all(byte => byte.is_digit())
}

// Each phone's books are numbered from 1, in the order that they were joined or copied.
pub type BookKey = (Phone, Int)

pub data PileId { phone: Phone, reference: Reference, count: PartNumber }

// A pile has a row for each part, so that a new fragment doesn't rewrite all of it.
pub type SlotKey = (Phone, Reference, PartNumber, Int)

pub fn PileId.slot_key(self, index: Size) -> SlotKey { (@phone, @reference, @count, index + 1) }

pub spec fn PileId.owns(self, key: SlotKey) -> Bool {
  key.0 == @phone and key.1 == @reference and key.2 == @count and 1 <= key.3 <= @count
}

// `base` finds a closing slot by each checksum that its pending additions name.
data SlotIndexes { pending: store.Index<Phone>, base: store.Index<(Phone, u32)> }

SlotIndexes is store.Indexes<SlotKey, Slot> {
  fn add_keys(edit self, key: SlotKey, slot: Slot) {
    claim every phone: Phone {
      @pending.has(phone) == ((old @pending).has(phone) or (phone == key.0 and slot.has_pending()))
    }

    claim every phone: Phone, checksum: u32 {
      @base.has((phone, checksum))
        == ((old @base).has((phone, checksum))
          or (phone == key.0
            and any held in slot.copies { not held.is_joined and held.piece.base == checksum }))
    }

    if slot.has_pending() { @pending.add(key.0) }
    for held in slot.copies {
      if not held.is_joined and held.piece.base is some(checksum) { @base.add((key.0, checksum)) }
    }
  }
}

// A slot's key, and then a piece's body and its checksum, or -1 if it has none.
type PieceKey = (Phone, Reference, PartNumber, Int, Text, Int)

fn piece_key(key: SlotKey, piece: Piece) -> PieceKey {
  checksum = if piece.checksum is some(sum) { Int(sum) } else { -1 }
  (key.0, key.1, key.2, key.3, piece.body, checksum)
}

data RetiredIndexes { closing: store.Index<(Phone, Reference, PartNumber, u32)> }

RetiredIndexes is store.Indexes<PieceKey, ()> {
  fn add_keys(edit self, key: PieceKey, _row: ()) {
    if u32.of(key.5) is some(checksum) { @closing.add((key.0, key.1, key.2, checksum)) }
  }
}

// A slot's key, and then the body, the checksum and the base of an addition's closing piece.
type AdditionKey = (Phone, Reference, PartNumber, Int, Text, Int, u32)

fn addition_key(key: PieceKey, base: u32) -> AdditionKey {
  (key.0, key.1, key.2, key.3, key.4, key.5, base)
}

RetiredIndexes is store.Indexes<AdditionKey, ()> {
  fn add_keys(edit self, key: AdditionKey, _row: ()) {
    if u32.of(key.5) is some(checksum) { @closing.add((key.0, key.1, key.2, checksum)) }
  }
}

// A pile's traces are in the order that they were sent.
type TraceKey = (Phone, Reference, PartNumber, Moment, Int, Int)

fn PileId.trace_key(self, order: SendOrder) -> TraceKey {
  (@phone, @reference, @count, order.sent, order.slot, order.rank)
}

fn PileId.sums_key(self, slot: Size, piece: Piece) -> SumsKey {
  (@phone, @reference, @count, slot, crc.crc32(0, piece.body), piece.checksum else 0)
}

fn with_first_rank(old: (Phone, Reference, PartNumber, Moment, Int)) -> TraceKey? {
  (old.0, old.1, old.2, old.3, old.4, 0)
}

// A pile, a slot, the CRC-32 of a piece's body, and its checksum or else 0.
type SumsKey = (Phone, Reference, PartNumber, Int, u32, u32)

data TraceIndexes { piece: store.Index<SumsKey> }

TraceIndexes is store.Indexes<TraceKey, Trace> {
  fn add_keys(edit self, key: TraceKey, trace: Trace) {
    @piece.add((key.0, key.1, key.2, key.4, trace.body_sum, trace.checksum else 0))
  }
}

data Waiting { ways: List<List<Piece>> }

pub type State {
  slots: store.Table<SlotKey, Slot, store.InMemory, SlotIndexes> = store.Table(),

  // The joined pieces that their slots have had no room for. A phone repeats a part of all the
  // uploads that it has kept, and the old ones would otherwise fill the slot as if they were new.
  retired: store.Table<PieceKey, (), store.InMemory, RetiredIndexes> = store.Table(),
  retired_additions: store.Table<AdditionKey, (), store.InMemory, RetiredIndexes> = store.Table(),

  // Only a DROP removes these, since a fragment that was sent with one may arrive however late.
  traces: store.Table<TraceKey, Trace, store.InMemory, TraceIndexes> = store.Table(),

  // The ways that have been found for each pile's waiting additions, until they're joined or
  // dropped.
  waiting: store.Table<(Phone, Reference, PartNumber), Waiting> = store.Table(),
  books: store.Table<BookKey, Book, store.InMemory, BookIndexes> = store.Table(),
}

pub State is store.Tables { traces as store.key_version(2, by: with_first_rank) }

pub const database = saved_state.Database<State>.new()

pub fn State.new() -> State { State {} }

pub State is saved_state.Stored {
  // This runs after every change, and nothing is saved if a rule is broken.
  fn rules(before: State, after: State, edit tx: saved_state.Tx) {
    books_are_kept = after.books.all_changes(before.books, (_, old_row, new_row) => {
      was = old_row else return true
      new_row is some(book) and book.text == was.text and book.sent >= was.sent
    })

    kept_books =
      tx.keeps_rule("a book keeps its text, and its time never goes back", books_are_kept)
    proved require kept_books

    // A marked piece may be let go, so no command may mark one that isn't in a book.
    if not tx.skips_proof {
      proved require new_marks_are_in_books(before, after)
    }
  }
}

// ## What the claims say about the saved data

pub spec fn State.slot_at(self, key: SlotKey) -> Slot { @slots.row(key) else Slot {} }

pub spec fn State.book_at(self, key: BookKey) -> Book? { @books.row(key) }

// The pieces that are held for each part of a pile.
pub spec fn State.parts(self, id: PileId) -> [[Piece]] {
  claim result.size == id.count
  claim every index in 0..id.count {
    result[index] == @slot_at(id.slot_key(index)).copies.map(held => held.piece)
  }

  range_list(0, id.count).map(index => @pieces_at(id, index))
}

spec fn State.pieces_at(self, id: PileId, index: Int) -> [Piece] {
  if index < 0 or index >= id.count { return [] }
  @slot_at(id.slot_key(index)).copies.map(held => held.piece)
}

// Whether the slot's pile holds an addition's closing fragment.
pub spec fn State.holds_an_addition(self, key: SlotKey) -> Bool {
  any other: SlotKey, closing: Piece {
    other.0 == key.0
      and other.1 == key.1
      and other.2 == key.2
      and closing.base is not none
      and @slot_at(other).holds(closing)
  }
}

pub spec fn State.has_slot_of(self, earlier: State, key: SlotKey) -> Bool {
  @slot_at(key) == earlier.slot_at(key)
    and every piece: Piece { @is_joined(key, piece) == earlier.is_joined(key, piece) }
}

// Whether a piece is marked as being in a book, in its slot or after leaving it.
pub spec fn State.is_joined(self, key: SlotKey, piece: Piece) -> Bool {
  @slot_at(key).has_joined(piece) or @is_retired(key, piece)
}

spec fn State.is_retired(self, key: SlotKey, piece: Piece) -> Bool {
  base = piece.base else return @retired.row(piece_key(key, piece)) is not none
  @retired_additions.row(addition_key(piece_key(key, piece), base)) is not none
}

pub spec fn State.is_pending(self, key: SlotKey, piece: Piece) -> Bool {
  @slot_at(key).holds(piece) and not @is_joined(key, piece)
}

// Whether a book has this way's checksum and text. An addition's text follows that of one of the
// phone's saved books, which has its base's checksum.
pub spec fn State.is_made_of(self, phone: Phone, book: Book, way: [Piece]) -> Bool {
  closing = way.last() else return false
  if closing.checksum != book.checksum { return false }
  checksum = closing.base else return book.text.bytes == bodies(way)
  any number: Int {
    @books.row((phone, number)) is some(base)
      and base.checksum == checksum
      and book.text.bytes == base.text.bytes + bodies(way)
  }
}

pub spec fn State.has_book_of(self, phone: Phone, way: [Piece]) -> Bool {
  any number: Int {
    @books.row((phone, number)) is some(book) and @is_made_of(phone, book, way)
  }
}

// Whether one of the phone's books has this piece as this part.
pub spec fn State.is_in_a_book(self, key: SlotKey, piece: Piece) -> Bool {
  any way: List<Piece> {
    way.size == key.2 and way.get(key.3 - 1) == piece and @has_book_of(key.0, way)
  }
}

// Whether every mark is kept, and each new one is on a piece of a saved book.
pub spec fn new_marks_are_in_books(before: State, after: State) -> Bool {
  every key: SlotKey, piece: Piece {
    if before.is_joined(key, piece) {
      after.is_joined(key, piece)
    } else {
      not after.is_joined(key, piece) or after.is_in_a_book(key, piece)
    }
  }
}

// Whether each earlier book is here with its number and text, and a time that's no earlier.
pub spec fn State.has_books_of(self, earlier: State) -> Bool {
  every key: BookKey {
    if earlier.books.row(key) is some(book) {
      @books.row(key) is some(kept)
        and kept.text == book.text
        and kept.checksum == book.checksum
        and kept.sent >= book.sent
    }
  }
}

pub spec fn State.has_same_books(self, earlier: State) -> Bool { identical(@books, earlier.books) }

pub spec fn State.has_checksum(self, phone: Phone, checksum: u32) -> Bool {
  any number: Int {
    @books.row((phone, number)) is some(book) and book.checksum == checksum
  }
}

pub spec fn State.has_text(self, phone: Phone, text: Str) -> Bool {
  any number: Int {
    @books.row((phone, number)) is some(book) and book.text == text
  }
}

// Whether two of the phone's books have this checksum.
pub spec fn State.has_twins(self, phone: Phone, checksum: u32) -> Bool {
  any one: Int, other: Int {
    one != other
      and @books.row((phone, one))?.checksum == checksum
      and @books.row((phone, other))?.checksum == checksum
  }
}

// Whether this is the phone's only book with the checksum, and has room for `size` more bytes.
pub spec fn State.can_extend(self, phone: Phone, number: Int, checksum: u32, size: Int) -> Bool {
  @books.row((phone, number)) is some(book)
    and book.checksum == checksum
    and book.text.size + size <= 100_000
    and not @has_twins(phone, checksum)
}

// Whether a closing fragment needs no base, or has one that can take this many bytes.
pub spec fn State.base_can_take(self, phone: Phone, closing: Piece, size: Int) -> Bool {
  checksum = closing.base else return true
  any number: Int { @can_extend(phone, number, checksum, size) }
}

// Whether this is what the phone has with that checksum.
spec fn State.has_base(self, phone: Phone, checksum: u32, base: Base?) -> Bool {
  match base {
    none => not @has_checksum(phone, checksum)
    some(:several) => @has_twins(phone, checksum)
    some(:one(number, size)) => not @has_twins(phone, checksum)
      and @books.row((phone, number)) is some(book)
      and book.checksum == checksum
      and book.text.size == size
  }
}

// Whether a phone has too many parts pending, or has no room for another book.
pub spec fn State.is_at_a_quota(self, phone: Phone) -> Bool {
  @slots.rows_with(it => it.pending, phone).size() > 10_000
    or @books.count_in(:under(phone)) >= 10_000
}

pub spec fn State.has_piles_of(self, earlier: State) -> Bool {
  identical(@slots, earlier.slots)
    and identical(@retired, earlier.retired)
    and identical(@retired_additions, earlier.retired_additions)
}

pub spec fn State.has_traces_of(self, earlier: State) -> Bool { identical(@traces, earlier.traces) }

// ## Piles

pub fn State.pile(self, id: PileId) -> Pile {
  claim result.slots.size == id.count
  claim every index, slot in result.slots { slot == @slot_at(id.slot_key(index)) }
  claim parts_of(result) == @parts(id)

  Pile { slots: List.filled_by(id.count, index => @slots.get(id.slot_key(index)) else Slot {}) }
}

// Returns the phone's piles that have a pending fragment, in order of reference and part count.
pub fn State.pending_piles(self, phone: Phone) -> List<PileId> {
  claim result.all_distinct(id => id) and every id in result { id.phone == phone }
  claim every key: SlotKey {
    if key.0 == phone and @slot_at(key).has_pending() {
      any id in result { id.reference == key.1 and id.count == key.2 }
    }
  }

  keys = @slots.all_with_key(it => it.pending, phone).keys()
  prove every key: SlotKey {
    if key.0 == phone and @slot_at(key).has_pending() { keys.has(key) }
  }

  piles = Set.of(keys.map(((_, reference, count, _)) => (reference, count))).keys().sorted()
  prove every key in keys { piles.has((key.1, key.2)) }
  piles.map(((reference, count)) => PileId { phone, reference, count })
}

// Returns the phone's piles that have a pending addition to a book with one of these checksums.
pub fn State.piles_adding_to(self, phone: Phone, checksums: [u32]) -> List<PileId> {
  claim every id in result { id.phone == phone and @holds_an_addition(id.slot_key(0)) }
  claim every key: SlotKey, closing: Piece {
    if key.0 == phone
        and @slot_at(key).is_pending(closing)
        and closing.base is some(checksum)
        and checksums.has(checksum) {
      result.has(PileId { phone, reference: key.1, count: key.2 })
    }
  }

  var piles = Set<PileId>()
  for at, checksum in checksums {
    invariant every id in piles { id.phone == phone and @holds_an_addition(id.slot_key(0)) }
    invariant every key: SlotKey, closing: Piece {
      if key.0 == phone
          and @slot_at(key).is_pending(closing)
          and closing.base is some(done)
          and checksums[..at].has(done) {
        piles.has(PileId { phone, reference: key.1, count: key.2 })
      }
    }

    keys = @slots.all_with_key(it => it.base, (phone, checksum)).keys()

    prove every key in keys {
      key.0 == phone and any held in @slot_at(key).copies {
        held.piece.base == checksum and @slot_at(key).holds(held.piece)
      }
    }

    piles.extend(keys.map(((_, reference, count, _)) => PileId { phone, reference, count }))
  }

  piles.keys()
}

pub fn State.lacks_a_part(self, id: PileId) -> Bool {
  claim if result {
    any index in 0..id.count { @slot_at(id.slot_key(index)).copies.is_empty() }
  }

  for index in 0..id.count {
    if not @slots.has(id.slot_key(index)) { return true }
  }

  false
}

// Returns whether a piece has gone into a book as this part, however long ago.
pub fn State.has_joined(self, id: PileId, index: Size, piece: Piece) -> Bool {
  claim result == @is_joined(id.slot_key(index), piece)

  key = id.slot_key(index)
  if @slots.get(key) is some(slot) and slot.has_joined(piece) { return true }
  base = piece.base else return @retired.has(piece_key(key, piece))
  @retired_additions.has(addition_key(piece_key(key, piece), base))
}

pub fn State.save_pile(edit self, id: PileId, pile: Pile) {
  require pile.slots.size == id.count
  claim if fails { @is_at_a_quota(id.phone) }
  claim identical(@books, old @books)
  claim every key: SlotKey {
    @slot_at(key) == if id.owns(key) { pile.slots[key.3 - 1] } else { (old self).slot_at(key) }
  }

  // A mark is never forgotten.
  claim every key: SlotKey, piece: Piece {
    @is_joined(key, piece) == ((old self).is_joined(key, piece) or @slot_at(key).has_joined(piece))
  }

  spec before = self
  for index, slot in pile.slots {
    invariant every key: SlotKey {
      @slot_at(key)
        == if id.owns(key) and key.3 <= index { pile.slots[key.3 - 1] } else { before.slot_at(key) }
    }

    @save_slot(id.slot_key(index), slot)
  }

  @forget_finished_ways(id, pile)
  pending_parts = @slots.count_by(it => it.pending, id.phone)
  if pending_parts > max_pending_parts_per_phone { fail Rejection.full }
}

fn State.save_slot(edit self, key: SlotKey, slot: Slot) {
  claim identical(@books, old @books)
  claim every each: SlotKey {
    @slot_at(each) == if each == key { slot } else { (old self).slot_at(each) }
  }

  claim every each: SlotKey, piece: Piece {
    @is_joined(each, piece)
      == ((old self).is_joined(each, piece) or @slot_at(each).has_joined(piece))
  }

  saved = @slots.get(key) else Slot {}
  if saved == slot { return }

  for at, held in saved.copies {
    invariant every done in saved.copies[..at] {
      if done.is_joined and not slot.has_joined(done.piece) { @is_retired(key, done.piece) }
    }

    if held.is_joined and not slot.has_joined(held.piece) { @retire(key, held.piece) }
  }

  if slot.copies.is_empty() { @slots.remove(key) } else { @slots.put(key, slot) }
}

fn State.retire(edit self, key: SlotKey, piece: Piece) {
  base = piece.base else return @retired.put(piece_key(key, piece), ())
  @retired_additions.put(addition_key(piece_key(key, piece), base), ())
}

// ## Waiting additions

pub fn State.has_pending_addition(self, id: PileId) -> Bool {
  @slots.read(id.slot_key(id.count - 1), slot => {
    slot.copies.any(held => not held.is_joined and held.piece.base is not none)
  }) == true
}

pub fn State.waiting_ways(self, id: PileId) -> List<List<Piece>> {
  @waiting.get((id.phone, id.reference, id.count))?.ways else []
}

pub fn State.add_waiting(edit self, id: PileId, ways: [List<Piece>]) {
  if ways.is_empty() { return }
  @waiting.put((id.phone, id.reference, id.count), Waiting { ways: @waiting_ways(id) + ways })
}

// Forgets the ways that have been joined, or have lost a piece to a DROP.
fn State.forget_finished_ways(edit self, id: PileId, pile: Pile) {
  var ways = @waiting_ways(id)
  size_before = ways.size
  ways.retain(
    way => pile.has_way(way) and not pile.slots[id.count - 1].has_joined(way[id.count - 1])
  )
  if ways.size == size_before { return }

  key = (id.phone, id.reference, id.count)
  if ways.is_empty() { @waiting.remove(key) } else { @waiting.put(key, Waiting { ways }) }
}

// ## Copies that were let go

pub fn State.save_trace(edit self, id: PileId, index: Size, held: Held) {
  // A copy that was passed again has a trace already, and an older one may have another rank.
  if @trace_of_copy(id, index, held.piece, held.sent) is some(earlier) {
    @traces.remove(id.trace_key(earlier.order()))
  }

  @traces.put(id.trace_key(held.order(index)), trace_of(index, held))
}

fn State.trace_of_copy(self, id: PileId, index: Size, piece: Piece, sent: Moment) -> Trace? {
  tied = (id.phone, id.reference, id.count, sent)
  traces = @traces.all_with_key(it => it.piece, id.sums_key(index, piece)).under(tied).values()
  traces.first_where(trace => trace.is_of(piece))
}

// Returns the traces of all of a piece's copies.
fn State.traces_of(self, id: PileId, index: Size, piece: Piece) -> List<Trace> {
  traces = @traces.all_with_key(it => it.piece, id.sums_key(index, piece)).values()
  traces.filter(trace => trace.is_of(piece))
}

// Forgets the pending copies that were let go, if they were sent before `cutoff` or there's none.
// A pending piece's latest copy is always held, so the pile shows which pieces those are.
pub fn State.drop_traces(edit self, id: PileId, pile: Pile, cutoff: Moment?) {
  for index, slot in pile.slots {
    for piece in slot.pending_pieces() {
      for trace in @traces_of(id, index, piece) {
        if cutoff is some(time) and trace.sent >= time { continue }
        @traces.remove(id.trace_key(trace.order()))
      }
    }
  }
}

// Returns the rank of a copy that's arriving. It goes after the others with its time and part
// number, unless it's one of them that was let go.
pub fn State.rank_for(
  self,
  id: PileId,
  pile: Pile,
  index: Size,
  piece: Piece,
  sent: Moment,
) -> Int {
  if @trace_of_copy(id, index, piece, sent) is some(trace) { return trace.rank }

  tied = (id.phone, id.reference, id.count, sent, index)
  ranks = @traces.all().under(tied).reversed().limit(1).values().map(trace => trace.rank)
    + pile.slots[index].copies.filter(held => held.sent == sent).map(held => held.rank)
  (ranks.max() else 0) + 1
}

// Looks up the history of a pile, which may have changed since it was saved. If a way is given,
// that goes back to the first copy of each of its pending pieces.
pub fn State.history(self, id: PileId, pile: Pile, way: [Piece] = []) -> History {
  traces = @traces_near(id, pile, way)
  closings = pile.slots[id.count - 1].copies.filter(held => not held.is_joined)
  checksums =
    closings.filter_map(held => held.piece.checksum) + traces.filter_map(each => each.checksum)
  History {
    traces,
    book_checksums: Set.of(checksums.filter(checksum => @has_book_in(id, checksum))),
  }
}

fn State.has_book_in(self, id: PileId, checksum: u32) -> Bool {
  key = (id.phone, id.reference, id.count, checksum)
  @retired.count_by(it => it.closing, key) > 0
    or @retired_additions.count_by(it => it.closing, key) > 0
    or @slots.read(id.slot_key(id.count - 1), slot => slot.closes_a_book(checksum)) == true
}

// Returns the traces on each side of each copy that's held, or is of one of the way's pending
// pieces, as far as its burst could reach. The rest aren't read, so a long history doesn't slow a
// pile down.
fn State.traces_near(self, id: PileId, pile: Pile, way: [Piece]) -> List<Trace> {
  prefix = (id.phone, id.reference, id.count)
  if @traces.count_under(prefix) == 0 { return [] }

  var keys = @gaps_with_held(id, pile)
  for index, piece in way {
    if pile.slots[index].has_joined(piece) { continue }
    keys += @traces_of(id, index, piece).map(trace => id.trace_key(trace.order()))
  }

  keys.sort()

  // A walk that meets the one before it would find nothing more.
  var earlier = Set<Trace>(), later = Set<Trace>()
  for key in keys {
    for row in @traces.all().under(prefix).before(key).reversed().limit(id.count) {
      if not earlier.add(row.value()) { break }
    }
  }

  for key in reverse keys {
    for row in @traces.all().under(prefix).from(key).limit(id.count) {
      if not later.add(row.value()) { break }
    }
  }

  earlier.union(later).keys()
}

// Returns one key from each gap between the pile's traces in which a copy that's held was sent.
fn State.gaps_with_held(self, id: PileId, pile: Pile) -> List<TraceKey> {
  held = pile.places().map(place => pile.held(place).order(place.slot))
  var keys = List<TraceKey>(), gap_end: SendOrder? = none
  for order in held.sorted() {
    if gap_end is some(end) and order <= end { continue }

    key = id.trace_key(order)
    keys.push(key)
    next = @traces.all().under((id.phone, id.reference, id.count)).from(key).limit(1).values()
    if next.is_empty() { break }
    gap_end = next[0].order()
  }

  keys
}
