// Reads and saves piles, which have a row for each slot.
part of state

const max_pending_parts_per_phone = 10_000

// `base` finds a closing slot by each checksum that its pending additions name.
data SlotIndexes { pending: store.Index<Phone>, base: store.Index<(Phone, u32)> }

SlotIndexes is store.Indexes<SlotKey, Slot> {
  fn add_keys(edit self, key: SlotKey, slot: Slot) {
    claim every phone: Phone {
      @pending.has(phone) == ((old @pending).has(phone) or (phone == key.0 and slot.has_pending()))
    }

    claim every phone: Phone, checksum: u32 {
      @base.has((phone, checksum))
        == ((old @base).has((phone, checksum))
          or (phone == key.0
            and any held in slot.copies { not held.is_joined and held.piece.base == checksum }))
    }

    if slot.has_pending() { @pending.add(key.0) }
    for held in slot.copies {
      if not held.is_joined and held.piece.base is some(checksum) { @base.add((key.0, checksum)) }
    }
  }
}

pub fn State.pile(self, id: PileId) -> Pile {
  claim result.slots.size == id.count
  claim every index, slot in result.slots { slot == @slot_at(id.slot_key(index)) }
  claim parts_of(result) == @parts(id)

  Pile { slots: List.filled_by(id.count, index => @slots.get(id.slot_key(index)) else Slot {}) }
}

// Returns the phone's piles that have a pending fragment, in order of reference and part count.
pub fn State.pending_piles(self, phone: Phone) -> List<PileId> {
  claim result.all_distinct(id => id) and every id in result { id.phone == phone }
  claim every key: SlotKey {
    if key.0 == phone and @slot_at(key).has_pending() {
      any id in result { id.reference == key.1 and id.count == key.2 }
    }
  }

  keys = @slots.all_with_key(it => it.pending, phone).keys()
  prove every key: SlotKey {
    if key.0 == phone and @slot_at(key).has_pending() { keys.has(key) }
  }

  piles = Set.of(keys.map(((_, reference, count, _)) => (reference, count))).keys().sorted()
  prove every key in keys { piles.has((key.1, key.2)) }
  piles.map(((reference, count)) => PileId { phone, reference, count })
}

// Returns the phone's piles that have a pending addition to a book with one of these checksums.
pub fn State.piles_adding_to(self, phone: Phone, checksums: [u32]) -> List<PileId> {
  claim every id in result { id.phone == phone and @holds_an_addition(id.slot_key(0)) }
  claim every key: SlotKey, closing: Piece {
    if key.0 == phone
        and @slot_at(key).is_pending(closing)
        and closing.base is some(checksum)
        and checksums.has(checksum) {
      result.has(PileId { phone, reference: key.1, count: key.2 })
    }
  }

  var piles = Set<PileId>()
  for at, checksum in checksums {
    invariant every id in piles { id.phone == phone and @holds_an_addition(id.slot_key(0)) }
    invariant every key: SlotKey, closing: Piece {
      if key.0 == phone
          and @slot_at(key).is_pending(closing)
          and closing.base is some(done)
          and checksums[..at].has(done) {
        piles.has(PileId { phone, reference: key.1, count: key.2 })
      }
    }

    keys = @slots.all_with_key(it => it.base, (phone, checksum)).keys()

    prove every key in keys {
      key.0 == phone and any held in @slot_at(key).copies {
        held.piece.base == checksum and @slot_at(key).holds(held.piece)
      }
    }

    piles.extend(keys.map(((_, reference, count, _)) => PileId { phone, reference, count }))
  }

  piles.keys()
}

pub fn State.lacks_a_part(self, id: PileId) -> Bool {
  claim if result {
    any index in 0..id.count { @slot_at(id.slot_key(index)).copies.is_empty() }
  }

  for index in 0..id.count {
    if not @slots.has(id.slot_key(index)) { return true }
  }

  false
}

// Returns whether a piece has gone into a book as this part, however long ago.
pub fn State.has_joined(self, id: PileId, index: Size, piece: Piece) -> Bool {
  claim result == @is_joined(id.slot_key(index), piece)

  key = id.slot_key(index)
  if @slots.get(key) is some(slot) and slot.has_joined(piece) { return true }
  base = piece.base else return @retired.has(piece_key(key, piece))
  @retired_additions.has(addition_key(piece_key(key, piece), base))
}

pub fn State.save_pile(edit self, id: PileId, pile: Pile) {
  require pile.slots.size == id.count
  claim if fails { @is_at_a_quota(id.phone) }
  claim identical(@books, old @books)
  claim every key: SlotKey {
    @slot_at(key) == if id.owns(key) { pile.slots[key.3 - 1] } else { (old self).slot_at(key) }
  }

  // A mark is never forgotten.
  claim every key: SlotKey, piece: Piece {
    @is_joined(key, piece) == ((old self).is_joined(key, piece) or @slot_at(key).has_joined(piece))
  }

  spec before = self
  for index, slot in pile.slots {
    invariant every key: SlotKey {
      @slot_at(key)
        == if id.owns(key) and key.3 <= index { pile.slots[key.3 - 1] } else { before.slot_at(key) }
    }

    @save_slot(id.slot_key(index), slot)
  }

  @forget_finished_ways(id, pile)
  pending_parts = @slots.count_by(it => it.pending, id.phone)
  if pending_parts > max_pending_parts_per_phone { fail Rejection.full }
}

fn State.save_slot(edit self, key: SlotKey, slot: Slot) {
  claim identical(@books, old @books)
  claim every each: SlotKey {
    @slot_at(each) == if each == key { slot } else { (old self).slot_at(each) }
  }

  claim every each: SlotKey, piece: Piece {
    @is_joined(each, piece)
      == ((old self).is_joined(each, piece) or @slot_at(each).has_joined(piece))
  }

  saved = @slots.get(key) else Slot {}
  if saved == slot { return }

  for at, held in saved.copies {
    invariant every done in saved.copies[..at] {
      if done.is_joined and not slot.has_joined(done.piece) { @is_retired(key, done.piece) }
    }

    if held.is_joined and not slot.has_joined(held.piece) { @retire(key, held.piece) }
  }

  if slot.copies.is_empty() { @slots.remove(key) } else { @slots.put(key, slot) }
}

fn State.retire(edit self, key: SlotKey, piece: Piece) {
  base = piece.base else return @retired.put(piece_key(key, piece), ())
  @retired_additions.put(addition_key(piece_key(key, piece), base), ())
}
