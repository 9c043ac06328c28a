// A pile holds the fragments from one phone that have the same reference and part count. Since
// references are reused, they may belong to several uploads.
import server/store
import ./fragment { Piece }
import ./ways { is_way, parts_of }

const max_pending = 16

// Beyond this, a slot lets a copy go if it can spare one, and otherwise grows. It leaves room for
// the fragment that has just arrived, so that the search can try it.
pub const soft_copy_limit = max_pending + 1

// A fragment stays in its pile after it's joined. A late copy of it is then recognized, and a later
// backup that has the same piece can still use it. Of a part's copies that have one time, the first
// to arrive has the lowest `rank`.
pub data Held { piece: Piece, sent: Moment, is_joined: Bool = false, rank: Int = 0 }

// Puts a pile's copies in the order that they were sent, whether they're held or were let go.
pub data SendOrder { sent: Moment, slot: Size, rank: Int }
pub SendOrder is Ordered

pub fn Held.order(self, slot: Size) -> SendOrder { SendOrder { sent: @sent, slot, rank: @rank } }

// Every fragment that claims one part number, in the order that they arrived.
pub data Slot { copies: List<Held> = [] }

pub Slot is store.Row {
  version = 2

  fn upgrade(take old: SlotV1) -> Slot {
    Slot { copies: List.filled_by(old.copies.size, at => Held { ..old.copies[at], rank: at + 1 }) }
  }
}

// Its copies had no ranks. They go after those that it had let go, which have rank 0.
data SlotV1 { copies: List<Held> = [] }
pub SlotV1 is store.Row

// `slots[0]` is part 1, and the last slot has the closing fragments.
pub data Pile { slots: List<Slot> } where slots.size >= 1

// Where a fragment is in its pile.
pub data Place { slot: Size, position: Size }

pub fn Pile.held(self, place: Place) -> read Held { @slots[place.slot].copies[place.position] }

pub fn Pile.places(self) -> List<Place> {
  var places = List<Place>()
  for slot in 0..@slots.size {
    for position in 0..@slots[slot].copies.size { places.push(Place { slot, position }) }
  }

  places
}

// Returns each closing piece that's pending, in the order that they arrived.
pub fn Pile.pending_closings(self) -> List<Piece> {
  claim every closing in result { @slots[@slots.size - 1].holds(closing) }
  claim every closing: Piece {
    if @slots[@slots.size - 1].is_pending(closing) { result.has(closing) }
  }

  @slots[@slots.size - 1].pending_pieces()
}

// Returns whether the pile holds each of a way's pieces.
pub fn Pile.has_way(self, way: [Piece]) -> Bool {
  claim result == is_way(parts_of(self), way)

  if way.size != @slots.size { return false }
  for slot, piece in way {
    if not @slots[slot].copies.any(held => held.piece == piece) { return false }
  }

  true
}

pub fn Slot.pending_pieces(self) -> List<Piece> {
  var pieces = List<Piece>()
  for held in @copies {
    if not held.is_joined { pieces.push_unique(held.piece) }
  }

  pieces
}

pub fn Slot.has_pending(self) -> Bool { @copies.any(held => not held.is_joined) }

pub fn Slot.has_joined(self, piece: Piece) -> Bool {
  @copies.any(held => held.is_joined and held.piece == piece)
}

// Returns the position of a piece's only copy, unless it has several or none.
pub fn Slot.only_copy_of(self, piece: Piece) -> Size? {
  if @copies.count(held => held.piece == piece) > 1 { return none }
  @copies.find_where(held => held.piece == piece)
}

pub fn Slot.closes_a_book(self, checksum: u32) -> Bool {
  @copies.any(held => held.is_joined and held.piece.checksum == checksum)
}

pub spec fn Slot.holds(self, piece: Piece) -> Bool {
  any held in @copies { held.piece == piece }
}

// Whether it holds a copy of the piece that a DROP with this time would keep.
pub spec fn Slot.holds_since(self, piece: Piece, time: Moment) -> Bool {
  any held in @copies { held.piece == piece and held.sent >= time }
}

pub spec fn Slot.is_pending(self, piece: Piece) -> Bool { @holds(piece) and not @has_joined(piece) }

// Whether 16 pieces other than this one are waiting for their books.
pub spec fn Slot.is_full_of_others(self, piece: Piece) -> Bool {
  any others: List<Piece> {
    others.size >= 16
      and others.all_distinct(other => other)
      and every other in others { other != piece and @is_pending(other) }
  }
}

// Returns whether this piece may stay in the slot if no book takes it.
pub fn Slot.can_keep_pending(self, piece: Piece) -> Bool {
  claim result or @is_full_of_others(piece)

  var others = List<Piece>()
  for held in @copies {
    invariant others.all_distinct(other => other)
    invariant every other in others { other != piece and @is_pending(other) }

    if held.piece != piece and not @has_joined(held.piece) { others.push_unique(held.piece) }
  }

  others.size < max_pending
}

// The positions of the copies that a full slot should hold on to.
pub data Reserved {
  in_use: List<Size> = [],  // Pending uploads are counting on these, so they go last.
  needed: List<Size> = [],  // Waiting additions need these, so they stay even if the slot grows.
}

// Holds a copy, unless the gateway has passed this very one before. It has to be marked if its
// piece is in a book, which the slot can't tell once that piece has left it. Returns the copy that
// was let go to make room, if any.
pub fn Slot.add(edit self, arrival: Held, reserved: Reserved) -> Held? {
  // Making room never loses a piece that isn't in a book yet, whether it's old or new, or leaves
  // only an earlier copy of it.
  claim every held in old @copies { held.is_joined or @holds_since(held.piece, held.sent) }
  claim @holds_since(arrival.piece, arrival.sent)

  // Nothing is made up, and nothing comes to count as joined unless it's already in a book.
  claim every other: Piece {
    if @holds(other) { other == arrival.piece or (old self).holds(other) }
  }

  claim every other: Piece {
    if @has_joined(other) {
      (old self).has_joined(other) or (arrival.is_joined and other == arrival.piece)
    }
  }

  // So a pending piece stays pending.
  claim every other: Piece {
    if (old self).is_pending(other) and not (arrival.is_joined and other == arrival.piece) {
      @is_pending(other)
    }
  }

  if @copies.any(held => held.piece == arrival.piece and held.sent == arrival.sent) { return none }

  is_joined = arrival.is_joined or @has_joined(arrival.piece)
  @copies.push(Held { ..arrival, is_joined })
  if @copies.size <= soft_copy_limit { return none }

  // A book's copy goes first, then a stray's, and a pending upload's last.
  newest = @copies.size - 1
  pending = List.filled_by(newest, at => Size(at)).filter(at => not @copies[at].is_joined)
  kept = reserved.needed + [newest]
  spare = @first_spare(reserved.in_use + pending + kept)
    else @first_spare(reserved.in_use + kept)
    else @first_spare(kept)
  @copies.remove(try spare)
}

// A copy is spare if it's part of a book, or if the same piece was sent again later.
fn Slot.first_spare(self, passed_over: [Size]) -> Size? {
  for at, held in @copies {
    if passed_over.has(at) { continue }
    if held.is_joined
        or @copies.any(other => other.sent > held.sent and other.piece == held.piece) {
      return at
    }
  }

  none
}

// Drops the pending fragments that were sent before `cutoff`, or all of them, and returns how many.
pub fn Slot.drop_pending(edit self, cutoff: Moment?) -> Size {
  claim @copies == (old self).left_by_drop(cutoff)
  claim result == old @copies.size - @copies.size

  size_before = @copies.size
  @copies.retain(held => held.is_joined or (cutoff is some(time) and held.sent >= time))
  size_before - @copies.size
}

pub spec fn Slot.left_by_drop(self, cutoff: Moment?) -> [Held] {
  time = cutoff else return @copies.filter(held => held.is_joined)
  @copies.filter(held => held.is_joined or not (held.sent < time))
}

// Marks every copy of a piece as part of a book.
pub fn Slot.mark_joined(edit self, piece: Piece) {
  claim @copies.map(held => held.piece) == (old @copies).map(held => held.piece)
  claim @copies.map(held => held.sent) == (old @copies).map(held => held.sent)
  claim every other: Piece {
    @has_joined(other) == ((old self).has_joined(other) or (other == piece and @holds(piece)))
  }

  for edit held in @copies {
    if held.piece == piece { held.is_joined = true }
  }
}
