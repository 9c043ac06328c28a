// Reads and saves piles, which have a row for each slot.
part of state

const max_pending_parts_per_phone = 10_000

// `base` finds a closing slot by each checksum that its pending additions name.
data SlotIndexes { pending: store.Index<Phone>, base: store.Index<(Phone, u32)> }

SlotIndexes is store.Indexes<SlotKey, Slot> {
  fn add_keys(edit self, key: SlotKey, slot: Slot) {
    spec owner = phone_in(key)
    claim every phone: Phone {
      @pending.has(phone) == ((old @pending).has(phone) or (phone == owner and slot.has_pending()))
    }

    claim every phone: Phone, checksum: u32 {
      @base.has((phone, checksum))
        == ((old @base).has((phone, checksum))
          or (phone == owner
            and any held in slot.copies { not held.is_joined and held.piece.base == checksum }))
    }

    if slot.has_pending() { @pending.add(phone_in(key)) }
    for held in slot.copies {
      if not held.is_joined and held.piece.base is some(checksum) {
        @base.add((phone_in(key), checksum))
      }
    }
  }
}

pub fn State.pile(self, id: PileId) -> Pile {
  claim result.slots.size == id.count
  claim every index, each in result.slots { each == @slot_at(id.slot(index)) }
  claim parts_of(result) == @parts(id)

  Pile { slots: List.filled_by(id.count, index => @slots.get(id.slot(index).key()) else Slot {}) }
}

// Returns a pile for a command to add fragments to, or drop them from, and then save.
pub fn State.pile_to_edit(edit self, id: PileId) -> Pile {
  @save_waiting_ways(id)
  @pile(id)
}

// Returns the phone's piles that have a pending fragment, in order of reference and part count.
pub fn State.pending_piles(self, phone: Phone) -> List<PileId> {
  claim result.all_distinct(id => id) and every id in result { id.phone == phone }
  claim every slot: SlotId {
    if slot.pile.phone == phone and @slot_at(slot).has_pending() { result.has(slot.pile) }
  }

  slots = @slots.all_with_key(it => it.pending, phone).keys().map(slot_with_key)
  prove every slot: SlotId {
    if slot.pile.phone == phone and @slot_at(slot).has_pending() { slots.has(slot) }
  }

  piles = Set.of(slots.map(slot => (slot.pile.reference, slot.pile.count))).keys().sorted()
  prove every slot in slots { piles.has((slot.pile.reference, slot.pile.count)) }
  piles.map(((reference, count)) => PileId { phone, reference, count })
}

// Returns the phone's piles that have a pending addition to a book with one of these checksums.
pub fn State.piles_adding_to(self, phone: Phone, checksums: [u32]) -> List<PileId> {
  claim every id in result { id.phone == phone and @holds_an_addition(id) }
  claim every slot: SlotId, closing: Piece {
    if slot.pile.phone == phone
        and @slot_at(slot).is_pending(closing)
        and closing.base is some(checksum)
        and checksums.has(checksum) {
      result.has(slot.pile)
    }
  }

  var piles = Set<PileId>()
  for at, checksum in checksums {
    invariant every id in piles { id.phone == phone and @holds_an_addition(id) }
    invariant every slot: SlotId, closing: Piece {
      if slot.pile.phone == phone
          and @slot_at(slot).is_pending(closing)
          and closing.base is some(done)
          and checksums[..at].has(done) {
        piles.has(slot.pile)
      }
    }

    slots = @slots.all_with_key(it => it.base, (phone, checksum)).keys().map(slot_with_key)

    prove every slot in slots {
      slot.pile.phone == phone and any held in @slot_at(slot).copies {
        held.piece.base == checksum and @slot_at(slot).holds(held.piece)
      }
    }

    piles.extend(slots.map(slot => slot.pile))
  }

  piles.keys()
}

pub fn State.lacks_a_part(self, id: PileId) -> Bool {
  claim if result {
    any index in 0..id.count { @slot_at(id.slot(index)).copies.is_empty() }
  }

  for index in 0..id.count {
    if not @slots.has(id.slot(index).key()) { return true }
  }

  false
}

// Returns whether a piece has gone into a book as this part, however long ago.
pub fn State.has_joined(self, slot: SlotId, piece: Piece) -> Bool {
  claim result == @is_joined(slot, piece)

  if @slots.get(slot.key()) is some(saved) and saved.has_joined(piece) { return true }
  @retired.has(slot, piece)
}

pub fn State.save_pile(edit self, id: PileId, pile: Pile) {
  require pile.slots.size == id.count
  claim if fails { @is_at_a_quota(id.phone) }
  claim identical(@books, old @books)
  claim every slot: SlotId {
    @slot_at(slot) == if id.owns(slot) { pile.slots[slot.index] } else { (old self).slot_at(slot) }
  }

  // A mark is never forgotten.
  claim every slot: SlotId, piece: Piece {
    @is_joined(slot, piece)
      == ((old self).is_joined(slot, piece) or @slot_at(slot).has_joined(piece))
  }

  spec before = self
  for index, contents in pile.slots {
    invariant every slot: SlotId {
      @slot_at(slot)
        == if id.owns(slot) and slot.index < index {
          pile.slots[slot.index]
        } else {
          before.slot_at(slot)
        }
    }

    @save_slot(id.slot(index), contents)
  }

  @forget_finished_ways(id, pile)
  pending_parts = @slots.count_by(it => it.pending, id.phone)
  if pending_parts > max_pending_parts_per_phone { fail Rejection.full }
}

fn State.save_slot(edit self, slot: SlotId, contents: Slot) {
  claim identical(@books, old @books)
  claim every each: SlotId {
    @slot_at(each) == if each == slot { contents } else { (old self).slot_at(each) }
  }

  claim every each: SlotId, piece: Piece {
    @is_joined(each, piece)
      == ((old self).is_joined(each, piece) or @slot_at(each).has_joined(piece))
  }

  saved = @slots.get(slot.key()) else Slot {}
  if saved == contents { return }

  for at, held in saved.copies {
    invariant every done in saved.copies[..at] {
      if done.is_joined and not contents.has_joined(done.piece) { @retired.holds(slot, done.piece) }
    }

    if held.is_joined and not contents.has_joined(held.piece) { @retired.add(slot, held.piece) }
  }

  if contents.copies.is_empty() {
    @slots.remove(slot.key())
  } else {
    @slots.put(slot.key(), contents)
  }
}
