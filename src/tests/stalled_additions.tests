// Additions that no repeat could help, as they're waiting for a base or are oversize.
import ../helpers {
  addition, ama, checksum_of, kofi, pages, request_on, tangled_scraps, text_request, upload,
}
import ../state { BookId, PileId, State }
import ./gateway {
  answer_request, asked_for, expect_unasked, kofi_sends, pending_lines, receipt_for, receive_on,
  saved_texts, send,
}
import ./samples { state_with_the_largest_book, state_with_week_1, week_1, week_2, week_3 }

// Returns the texts of an addition of seven parts to the book "A. ", or "B. " and so on.
fn lettered_addition(letter: Str) -> List<Text> {
  addition(7, "{letter.upper_ascii()}. ", List.filled_by(7, at => "{letter}{at + 1} "))
}

fn state_with_additions_in_scraps() -> State {
  var state = State.new()
  uploads = ["a", "b", "c", "d", "e"].map(letter => lettered_addition(letter))
  for days, scrap in tangled_scraps() {
    texts = scrap.map(((number, slot)) => uploads[number][slot])
    expect receive_on(edit state, 1 + days, texts) == "OK pending"
  }

  for base in ["A. ", "B. ", "E. "] {
    expect pending_lines(edit state).any(line => line.ends_with("waiting {checksum_of(base)}"))
  }

  state
}

test "an addition is asked for while it lacks parts, and then waits for its base" {
  var state = State.new()
  third = "3 1 2027-01-18T10:00:00.000Z waiting 8068b804"
  expect receive_on(edit state, 18, week_3) == "OK pending"
  expect receive_on(edit state, 11, week_2[1..]) == "OK pending"
  expect pending_lines(edit state) == ["2 2 2027-01-11T10:00:05.000Z missing 1", third]
  expect send(edit state, "ASK {ama}") == "OK 1\ngsm7 \"?AgIBAAAA\""

  expect receive_on(edit state, 11, week_2[..1]) == "OK pending"
  expect send(edit state, text_request(kofi, 0s, week_1[0])) == "OK joined 1"
  expect_unasked(edit state, ["2 2 2027-01-11T10:00:00.000Z waiting ddd3426b", third])
  expect send(edit state, "RECEIPT {ama}") == "OK 0"
}

test "a waiting addition can be dropped" {
  var state = State.new()
  expect receive_on(edit state, 11, week_2) == "OK pending"
  expect send(edit state, "DROP {ama} 2 2") == "OK 2"
  expect receive_on(edit state, 4, week_1) == "OK joined 1"
}

test "a garbled addition waits for its base, and is asked for once that's saved" {
  var state = State.new()
  expect receive_on(edit state, 11, ["020102K?k? ", week_2[1]]) == "OK pending"
  expect_unasked(edit state, ["2 2 2027-01-11T10:00:00.000Z waiting ddd3426b"])
  expect receive_on(edit state, 4, week_1) == "OK joined 1"
  expect pending_lines(edit state) == ["2 2 2027-01-11T10:00:00.000Z ambiguous"]
  expect asked_for(edit state) == [(2, 2, 1), (2, 2, 2)]
}

test "an addition that two texts agree with waits for its base too" {
  var state = State.new()
  texts = addition(7, "Ama 5. ", ["plumless", "!"])
  for day, text in ["070102buckeroo", texts[0], texts[1]] {
    expect receive_on(edit state, 11 + day, [text]) == "OK pending"
  }

  expect pending_lines(edit state)
    == ["7 2 2027-01-11T10:00:00.000Z missing 2", "7 2 2027-01-12T10:00:00.000Z waiting ddd3426b"]
}

test "a waiting addition is told from the upload that came between its parts" {
  var state = State.new()
  for day, text in [week_2[0], "020102Esi ", week_2[1]] {
    expect receive_on(edit state, 11 + day, [text]) == "OK pending"
  }

  expect pending_lines(edit state)
    == ["2 2 2027-01-11T10:00:00.000Z waiting ddd3426b", "2 2 2027-01-12T10:00:00.000Z missing 2"]
}

test "with no base, an addition whose parts came apart and don't agree is asked for" {
  var state = State.new()
  expect receive_on(edit state, 11, ["020102K?k? "]) == "OK pending"
  expect receive_on(edit state, 12, week_2[1..]) == "OK pending"
  expect pending_lines(edit state) == ["2 2 2027-01-11T10:00:00.000Z ambiguous"]
  expect asked_for(edit state) == [(2, 2, 1), (2, 2, 2)]
}

test "a base that lost its end isn't hidden by an addition that lost its beginning" {
  var state = State.new()
  base = upload(2, ["Ama ", "5. "])
  expect receive_on(edit state, 4, base[..1]) == "OK pending"
  expect receive_on(edit state, 11, week_2[1..]) == "OK pending"
  answer_request(edit state, 24h * 12, [base, week_2])
  expect saved_texts(state) == ["Ama 5. ", "Ama 5. Kɔkɔ 8. "]
}

test "a base isn't hidden by its repeat that came together with an addition's" {
  var state = State.new()
  base = upload(2, ["Ama ", "5. "])
  expect receive_on(edit state, 4, base[..1]) == "OK pending"
  expect receive_on(edit state, 11, week_2[1..]) == "OK pending"
  expect receive_on(edit state, 12, [base[0], week_2[1]]) == "OK pending"
  for day in 13..15 { answer_request(edit state, 24h * day, [base, week_2]) }
  expect saved_texts(state) == ["Ama 5. ", "Ama 5. Kɔkɔ 8. "]
}

test "repeats of waiting additions aren't asked about, however they're mixed" {
  var state = State.new()
  first = addition(7, "a", pages("first", 3))
  second = addition(7, "b", pages("second", 3))
  expect receive_on(edit state, 4, first) == "OK pending"
  expect receive_on(edit state, 5, second) == "OK pending"
  listed = pending_lines(edit state)
  expect receive_on(edit state, 6, [first[0], second[1]]) == "OK pending"
  expect_unasked(edit state, listed)
}

test "what came with a waiting addition's closing fragment isn't asked about after that's let go" {
  var state = State.new()
  expect receive_on(edit state, 11, ["020102K?k? ", week_2[1]]) == "OK pending"
  for day in 12..32 { expect receive_on(edit state, day, week_2) == "OK pending" }
  expect_unasked(edit state, ["2 2 2027-01-11T10:00:00.000Z waiting ddd3426b"])
}

test "a waiting addition doesn't hide the same book when that's sent whole" {
  var state = State.new()
  whole = upload(2, ["Ama 5. ", "Kɔkɔ 8. "])
  expect receive_on(edit state, 11, week_2) == "OK pending"
  expect receive_on(edit state, 12, whole[1..]) == "OK pending"
  expect asked_for(edit state) == [(2, 2, 1)]
  expect receive_on(edit state, 13, whole[..1]) == "OK joined 1"
  expect_unasked(edit state, ["2 2 2027-01-11T10:00:00.000Z stray 1-2"])
}

test "a waiting addition that came in scraps among others is joined by its base, or a copy of it" {
  var state = state_with_additions_in_scraps()
  if each(false, true) {
    expect kofi_sends(edit state, 19, ["010101A. be701701"]) == "OK joined 1"
    expect send(edit state, "COPY {kofi} 1 {ama}") == "OK 1"
  } else {
    expect receive_on(edit state, 19, ["010101A. be701701"]) == "OK joined 1 2"
  }

  expect saved_texts(state) == ["A. ", "A. a1 a2 a3 a4 a5 a6 a7 "]
  expect send(edit state, "RECEIPT {ama}") == receipt_for("c969d824")
}

test "a waiting addition is joined by a base that has its reference and part count" {
  var state = state_with_additions_in_scraps()
  texts = upload(7, ["A", ".", " ", "", "", "", ""])
  expect receive_on(edit state, 19, each(texts, texts.reversed())) == "OK joined 1 2"
  expect send(edit state, "RECEIPT {ama}") == receipt_for("c969d824")
}

test "the way that's kept for a waiting addition goes when it's joined or dropped" {
  var state = State.new()
  id = PileId { phone: ama, reference: 2, count: 2 }
  expect receive_on(edit state, 11, week_2 + week_2) == "OK pending"
  expect state.waiting_ways(id).size == 1

  request = each(request_on(4, week_1[0]), "DROP {ama} 2 2 2027-01-11T10:00:01Z")
  expect send(edit state, request)
    == if request.starts_with("DROP") { "OK 1" } else { "OK joined 1 2" }
  expect state.waiting_ways(id).is_empty()
}

test "a waiting addition keeps a piece that it shares with a book, even from its own base" {
  var state = State.new()
  expect receive_on(edit state, 1, upload(7, ["Members. ", "1."])) == "OK joined 1"
  texts = addition(7, "Ama 5. ", ["Members. ", "2."])
  for days, text in texts { _ = receive_on(edit state, 2 + days, [text]) }

  // These fill the first slot, with books or with uploads that lost their ends.
  (others, parts) = each((15, 2), (16, 2), (30, 2), (16, 1))
  for day in 4..4 + others {
    _ = receive_on(edit state, day, upload(7, pages("day {day}", 2))[..parts])
  }

  base = upload(7, ["Ama ", "5. "])
  expect receive_on(edit state, 40, base[1..]) == "OK pending"
  expect pending_lines(edit state).any(line => line.ends_with("waiting ddd3426b"))
  expect receive_on(edit state, 40, base[..1]).starts_with("OK joined")
  expect saved_texts(state).last() == "Ama 5. Members. 2."
}

test "an addition that would make a book of over 100,000 bytes is oversize" {
  set_time_limit(120s)
  var state = state_with_the_largest_book()
  expect state.book(BookId { phone: ama, number: 4 }).text.size == 100_000
  oversize = "5 1 2027-01-11T10:00:00.000Z oversize"
  expect receive_on(edit state, 11, ["+050101xfe071171ab205038"]) == "OK pending"
  expect_unasked(edit state, [oversize])

  // A garbled one is asked for until it's known what it would make.
  texts = addition(6, "x".repeat(100_000), ["ɔ", ""])
  expect receive_on(edit state, 12, ["060102?", texts[1]]) == "OK pending"
  expect asked_for(edit state) == [(6, 2, 1), (6, 2, 2)]
  expect receive_on(edit state, 13, texts[..1]) == "OK pending"
  expect_unasked(edit state, [oversize, "6 2 2027-01-12T10:00:00.000Z oversize"])
}

test "an addition whose base's checksum is garbled waits, and is a stray once it comes rightly" {
  var state = state_with_week_1()
  expect receive_on(edit state, 11, ["+030101Yaw 2.ddd3426c30a265be"]) == "OK pending"
  expect_unasked(edit state, ["3 1 2027-01-11T10:00:00.000Z waiting ddd3426c"])
  expect receive_on(edit state, 12, ["+030101Yaw 2.ddd3426b30a265be"]) == "OK joined 2"
  expect pending_lines(edit state) == ["3 1 2027-01-11T10:00:00.000Z stray 1"]
}
