import ./helpers { at }

fn piece(number: Int) -> Piece { Piece { body: "{number}" } }

fn full_slot() -> Slot {
  var slot = Slot {}
  for number in 0..max_copies { slot.add(piece(number), at(0s)) }
  slot
}

test "a fragment that the gateway passes twice is held once, but a repeat is held again" {
  var slot = Slot {}
  for sent in [0s, 0s, 1h] { slot.add(piece(1), at(sent)) }
  expect slot.copies.map(held => held.sent) == [at(0s), at(1h)]
}

test "a late copy of a joined fragment isn't pending" {
  var slot = Slot {}
  slot.add(piece(1), at(1h))
  slot.mark_joined(piece(1))
  slot.add(piece(1), at(0s))
  expect not slot.has_pending()
}

test "a full slot refuses a new piece rather than lose a pending one" {
  var slot = full_slot()
  expect slot.add(piece(99), at(1h)) fails :full
}

test "a full slot makes room by forgetting a joined piece" {
  var slot = full_slot()
  slot.mark_joined(piece(5))
  slot.add(piece(99), at(1h))
  expect slot.copies.map(held => held.piece)
    == full_slot().copies.map(held => held.piece).filter(each => each != piece(5)) + [piece(99)]
}

test "a repeat takes the place of its original in a full slot" {
  var slot = full_slot()
  slot.add(piece(5), at(1h))
  expect slot.copies.size == max_copies
  expect slot.copies.filter(held => held.piece == piece(5)).map(held => held.sent) == [at(1h)]
}
