import ./helpers { at }

fn piece(number: Int) -> Piece { Piece { body: "{number}" } }

fn Slot.receive(edit self, number: Int, sent: Duration) {
  _ = @add(Held { piece: piece(number), sent: at(sent) }, Reserved {})
}

fn slot_of(pieces: Size) -> Slot {
  var slot = Slot {}
  for number in 0..pieces { slot.receive(number, 0s) }
  slot
}

test "a fragment that the gateway passes twice is held once, but a repeat is held again" {
  var slot = Slot {}
  for sent in [0s, 0s, 1h] { slot.receive(1, sent) }
  expect slot.copies.map(held => held.sent) == [at(0s), at(1h)]
}

test "a late copy of a joined fragment isn't pending" {
  var slot = Slot {}
  slot.receive(1, 1h)
  slot.mark_joined(piece(1))
  slot.receive(1, 0s)
  expect not slot.has_pending()
}

test "16 pending pieces leave room for their repeats, and for no other until one is joined" {
  var slot = slot_of(16)
  expect slot.can_keep_pending(piece(5)) and not slot.can_keep_pending(piece(99))

  slot.receive(0, 1h)
  slot.mark_joined(piece(5))
  expect slot.can_keep_pending(piece(99))
}

test "a full slot makes room by forgetting a joined piece" {
  var slot = slot_of(soft_copy_limit)
  slot.mark_joined(piece(5))
  slot.receive(99, 1h)
  expect slot.copies.map(held => held.piece)
    == slot_of(soft_copy_limit).copies.map(held => held.piece).filter(each => each != piece(5))
      + [piece(99)]
}

test "a repeat takes the place of its original in a full slot" {
  var slot = slot_of(16)
  for sent in [1h, 2h] { slot.receive(5, sent) }
  expect slot.copies.size == soft_copy_limit
  expect slot.copies.filter(held => held.piece == piece(5)).map(held => held.sent)
    == [at(1h), at(2h)]
}

test "a full slot lets go of a book's copy, then a stray's, and then a pending upload's" {
  var slot = slot_of(15)
  for number in [0, 1] { slot.receive(number, 1h) }
  slot.mark_joined(piece(2))
  for number in [2, 1, 0] {
    arrival = Held { piece: piece(90 + number), sent: at(2h) }
    expect slot.add(arrival, Reserved { in_use: [0] })?.piece == piece(number)
  }
}

test "the copies in a slot from before ranks are ranked as they arrived" {
  slot = Slot.upgrade(SlotV1 { copies: slot_of(3).copies })
  expect slot.copies.map(held => (held.piece, held.rank))
    == [(piece(0), 1), (piece(1), 2), (piece(2), 3)]
}
