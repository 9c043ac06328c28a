// What names a phone, and each of its books, piles and slots.
part of state

// Only the international form is allowed, so that one phone has one spelling.
pub type Phone = Text where is_phone(it)

fn is_phone(text: Str) -> Bool {
  digits = text.strip_prefix("+") else return false
  1 <= digits.size <= 15 and digits[0] != '0' and digits.bytes.all(byte => byte.is_digit())
}

// Each phone's books are numbered from 1, in the order that they were joined or copied.
pub data BookId { phone: Phone, number: Int }

pub data PileId { phone: Phone, reference: Reference, count: PartNumber }
pub PileId is Ordered

// A pile has a slot for each part. `index` counts them from 0, as `Pile.slots` does.
pub data SlotId { pile: PileId, index: Size }
pub SlotId is Ordered

pub fn PileId.slot(self, index: Size) -> SlotId { SlotId { pile: self, index } }

pub fn PileId.closing_slot(self) -> SlotId { @slot(@count - 1) }

pub spec fn PileId.owns(self, slot: SlotId) -> Bool { slot.pile == self and slot.index < @count }
