// The joined pieces that their slots have had no room for. A phone repeats a part of all the
// uploads that it has kept, and the old ones would otherwise fill the slot as if they were new.
part of state

// This is one set. It takes two tables because the first was saved before there were additions, and
// its keys have no place for a base.
type Retired {
  pieces: store.Table<PieceKey, (), store.InMemory, RetiredIndexes> = store.Table(),
  addition_ends: store.Table<AdditionKey, (), store.InMemory, RetiredIndexes> = store.Table(),
}

pub Retired is store.Tables {
  pieces as "retired"
  addition_ends as "retired_additions"
}

data RetiredIndexes { closing: store.Index<(PileId, u32)> }

RetiredIndexes is store.Indexes<PieceKey, ()> {
  fn add_keys(edit self, key: PieceKey, _row: ()) {
    if book_closed_by(key) is some(book) { @closing.add(book) }
  }
}

RetiredIndexes is store.Indexes<AdditionKey, ()> {
  fn add_keys(edit self, key: AdditionKey, _row: ()) {
    if book_closed_by(without_base(key)) is some(book) { @closing.add(book) }
  }
}

spec fn Retired.holds(self, slot: SlotId, piece: Piece) -> Bool {
  base = piece.base else return @pieces.row(slot.piece_key(piece)) is not none
  @addition_ends.row(slot.addition_key(piece, base)) is not none
}

fn Retired.has(self, slot: SlotId, piece: Piece) -> Bool {
  base = piece.base else return @pieces.has(slot.piece_key(piece))
  @addition_ends.has(slot.addition_key(piece, base))
}

fn Retired.add(edit self, slot: SlotId, piece: Piece) {
  base = piece.base else return @pieces.put(slot.piece_key(piece), ())
  @addition_ends.put(slot.addition_key(piece, base), ())
}

fn Retired.closes_a_book(self, id: PileId, checksum: u32) -> Bool {
  @pieces.count_by(it => it.closing, (id, checksum)) > 0
    or @addition_ends.count_by(it => it.closing, (id, checksum)) > 0
}
