// How additions are joined to their bases.
import ../helpers { addition, ama, kofi, pages, text_request, upload }
import ../state { State }
import ./gateway {
  all_parts, asked_for, expect_unasked, pending_lines, receipt_for, receive_on, saved_texts, send,
}
import ./samples { state_with_week_1, week_1, week_2, week_3 }

test "each addition makes a book of its own, unless the phone has that one already" {
  var state = state_with_week_1()
  expect receive_on(edit state, 11, week_2[..1]) == "OK pending"
  expect receive_on(edit state, 11, week_2[1..]) == "OK joined 2"
  expect receive_on(edit state, 18, week_3) == "OK joined 3"
  expect send(edit state, "BOOK {ama} 3") == `OK "Ama 5. Kɔkɔ 8. Yaw 2."`
  expect send(edit state, "BOOK {ama} 1") == `OK "Ama 5. "`
  expect send(edit state, "BOOKS {ama}").lines()[1..] == [
    "1 2027-01-04T10:00:00.000Z 7",
    "2 2027-01-11T10:00:00.000Z 17",
    "3 2027-01-18T10:00:00.000Z 23",
  ]

  expect send(edit state, "RECEIPT {ama}") == receipt_for("6593e4b5")
  expect receive_on(edit state, 18, week_3) == "OK known"
  expect receive_on(edit state, 19, ["+040101ddd3426bddd3426b"]) == "OK joined 1"
  expect send(edit state, "RECEIPT {ama}") == receipt_for("ddd3426b")
}

test "an addition's time is raised to its base's, as that stands at the join" {
  var state = state_with_week_1()
  expect receive_on(edit state, 19, upload(9, ["Ama 5. "])) == "OK joined 1"
  expect receive_on(edit state, 11, week_2) == "OK joined 2"
  expect receive_on(edit state, 25, upload(10, ["Ama 5. "])) == "OK joined 1"
  expect send(edit state, "BOOKS {ama}").ends_with("2 2027-01-19T10:00:00.000Z 17")
}

test "a garbled addition is asked for again, and leaves a stray, however many follow" {
  var state = state_with_week_1()
  expect receive_on(edit state, 11, ["020102K?k? ", week_2[1]]) == "OK pending"
  expect pending_lines(edit state) == ["2 2 2027-01-11T10:00:00.000Z ambiguous"]
  expect send(edit state, "ASK {ama}") == "OK 1\ngsm7 \"?AgIBgAAA\""
  expect receive_on(edit state, 12, week_2[..1]) == "OK joined 2"
  for day in 13..33 {
    expect_unasked(edit state, ["2 2 2027-01-11T10:00:00.000Z stray 1"])
    texts = addition(2, "Ama 5. ", pages("day {day}", 2))
    expect receive_on(edit state, day, texts) == "OK joined {day - 10}"
  }

  // The slot has let this go, and only the very same fragment is known.
  expect receive_on(edit state, 40, week_2[1..]) == "OK known"
  expect receive_on(edit state, 41, ["0202028. 8068b804"]) == "OK pending"
  expect receive_on(edit state, 42, ["+0202028. 000000008068b804"]) == "OK pending"
}

test "an addition shares a reference with a whole upload, and a book can be a base twice" {
  var state = state_with_week_1()
  expect receive_on(edit state, 11, week_2[..1]) == "OK pending"
  expect receive_on(edit state, 12, ["020102Esi "]) == "OK pending"
  expect receive_on(edit state, 13, week_2[1..]) == "OK joined 2"
  expect receive_on(edit state, 14, ["0202021.34cd5477"]) == "OK joined 3"
  expect receive_on(edit state, 15, ["+040101Yaw 2.ddd3426b30a265be"]) == "OK joined 4"
  expect saved_texts(state) == ["Ama 5. ", "Ama 5. Kɔkɔ 8. ", "Esi 1.", "Ama 5. Yaw 2."]
}

test "an addition is ambiguous if two books have its base's checksum" {
  var state = State.new()
  expect receive_on(edit state, 4, ["010101plumless4ddb0c25"]) == "OK joined 1"
  expect receive_on(edit state, 4, ["020101buckeroo4ddb0c25"]) == "OK joined 2"
  expect receive_on(edit state, 11, ["+030101 5.4ddb0c253ad9909d"]) == "OK pending"
  expect pending_lines(edit state) == ["3 1 2027-01-11T10:00:00.000Z ambiguous"]
}

test "an addition is ambiguous if two texts agree with it" {
  var state = state_with_week_1()
  expect receive_on(edit state, 11, ["070102buckeroo"]) == "OK pending"
  expect receive_on(edit state, 12, addition(7, "Ama 5. ", ["plumless", "!"])) == "OK pending"
  expect pending_lines(edit state).has("7 2 2027-01-12T10:00:00.000Z ambiguous")
}

test "a base has to be saved, even if it's the empty book" {
  var state = State.new()
  expect receive_on(edit state, 4, addition(7, "", ["Ama 5. "])) == "OK pending"
  expect saved_texts(state).is_empty()
  expect receive_on(edit state, 5, upload(8, [""])) == "OK joined 1 2"
}

test "a base joins the additions that were waiting for it, and those that add to them" {
  var state = State.new()
  expect receive_on(edit state, 18, week_3) == "OK pending"
  expect receive_on(edit state, 11, week_2) == "OK pending"
  expect send(edit state, text_request(kofi, 0s, week_1[0])) == "OK joined 1"
  expect saved_texts(state).is_empty()

  expect receive_on(edit state, 19, week_1) == "OK joined 1 2 3"
  expect state.map_books(ama, (_, book) => "{book.sent}").all(sent => sent.contains("19T10:00:00"))
  expect pending_lines(edit state).is_empty()
  expect send(edit state, "RECEIPT {ama}") == receipt_for("6593e4b5")
}

test "of several additions to a late base, the last that was sent makes the newest book" {
  var state = State.new()
  expect receive_on(edit state, 18, addition(0, "Ama 5. ", ["Yaw 2."])) == "OK pending"
  expect receive_on(edit state, 11, addition(255, "Ama 5. ", ["Esi 1."])) == "OK pending"
  expect receive_on(edit state, 5, addition(254, "Ama 5. ", [""])) == "OK pending"
  expect receive_on(edit state, 19, week_1) == "OK joined 1 1 2 3"
  expect send(edit state, "RECEIPT {ama}") == receipt_for("30a265be")
}

test "a base completes a slot full of its own additions" {
  var state = State.new()
  for week in reverse 1..=16 {
    expect receive_on(edit state, week, addition(7, "x".repeat(week), ["x"])) == "OK pending"
  }

  expect receive_on(edit state, 17, addition(7, "x".repeat(17), ["x"])) == "ERR full"
  expect receive_on(edit state, 18, upload(7, ["x"]))
    == "OK joined {all_parts(17).map(n => "{n}").join(" ")}"
  expect saved_texts(state) == all_parts(17).map(size => "x".repeat(size))
}

test "two books with one checksum that are joined at once are neither of them a base" {
  var state = State.new()
  twins = addition(7, "Ama 5. ", ["plumless"]) + addition(9, "Ama 5. ", ["buckeroo"])
  expect receive_on(edit state, 11, twins) == "OK pending"
  expect receive_on(edit state, 18, addition(each(7..=9), "Ama 5. buckeroo", ["!"])) == "OK pending"
  expect receive_on(edit state, 4, week_1) == "OK joined 1 2 3"
}

test "an addition's closing fragment is held and asked about like any other" {
  var state = State.new()
  expect receive_on(edit state, 11, ["+0202028. ddd3426b8068b804"]) == "OK pending"
  expect pending_lines(edit state) == ["2 2 2027-01-11T10:00:05.000Z missing 1"]
  expect asked_for(edit state) == [(2, 2, 1)]
  expect send(edit state, "DROP {ama} 2 2") == "OK 1"
}
