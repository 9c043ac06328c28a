// The keys that rows are saved under. They're tuples because that's what is on disk, and the store
// won't read a tuple back as a record. To change a key's shape, or what a number in it means, every
// saved row would have to be converted, and earlier releases couldn't open the data afterwards. So
// they stay as they are, and the rest of the program uses ids.
part of state

type BookKey = (Phone, Int)

fn BookId.key(self) -> BookKey { (@phone, @number) }

type PileKey = (Phone, Reference, PartNumber)

fn PileId.key(self) -> PileKey { (@phone, @reference, @count) }

// ## Slots

// A pile and a part number. That's saved counting from 1.
type SlotKey = (Phone, Reference, PartNumber, Int)

fn SlotId.key(self) -> SlotKey { (@pile.phone, @pile.reference, @pile.count, @index + 1) }

fn slot_with_key(key: SlotKey) -> SlotId {
  (phone, reference, count, part) = key
  SlotId { pile: PileId { phone, reference, count }, index: part - 1 }
}

fn phone_in(key: SlotKey) -> Phone {
  (phone, _, _, _) = key
  phone
}

// ## Retired pieces

// A slot's key, and then a piece's body and checksum.
type PieceKey = (Phone, Reference, PartNumber, Int, Text, Int)

// A piece's key, and then its base's checksum.
type AdditionKey = (Phone, Reference, PartNumber, Int, Text, Int, u32)

// A key can't hold an optional, so none is saved as a number that no checksum can be.
fn checksum_in_key(checksum: u32?) -> Int {
  if checksum is some(sum) { Int(sum) } else { -1 }
}

fn SlotId.piece_key(self, piece: Piece) -> PieceKey {
  (phone, reference, count, part) = @key()
  (phone, reference, count, part, piece.body, checksum_in_key(piece.checksum))
}

fn SlotId.addition_key(self, piece: Piece, base: u32) -> AdditionKey {
  (phone, reference, count, part, body, checksum) = @piece_key(piece)
  (phone, reference, count, part, body, checksum, base)
}

fn without_base(key: AdditionKey) -> PieceKey {
  (phone, reference, count, part, body, checksum, _) = key
  (phone, reference, count, part, body, checksum)
}

// Returns a closing piece's pile and checksum, or none for any other piece.
fn book_closed_by(key: PieceKey) -> (PileId, u32)? {
  (phone, reference, count, _, _, checksum) = key
  (PileId { phone, reference, count }, try u32.of(checksum))
}

// ## Traces

// A pile and then a SendOrder, so a pile's traces are in the order that they were sent. The slot is
// saved as its index, counting from 0.
type TraceKey = (Phone, Reference, PartNumber, Moment, Int, Int)

// All but the rank, which is what the copies with one time and slot share.
type TieKey = (Phone, Reference, PartNumber, Moment, Int)

fn PileId.trace_key(self, order: SendOrder) -> TraceKey {
  (@phone, @reference, @count, order.sent, order.slot, order.rank)
}

fn SlotId.tie_key(self, sent: Moment) -> TieKey {
  (@pile.phone, @pile.reference, @pile.count, sent, @index)
}

// Converts a key that was saved before copies had ranks.
fn with_first_rank(saved: TieKey) -> TraceKey? {
  (phone, reference, count, sent, index) = saved
  (phone, reference, count, sent, index, 0)
}

fn slot_of_trace(key: TraceKey) -> SlotId {
  (phone, reference, count, _, index, _) = key
  SlotId { pile: PileId { phone, reference, count }, index }
}
