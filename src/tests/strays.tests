// Which pending fragments are strays, and that nothing is asked for on their account.
import ../helpers { ama, garbled_a, pages, upload, upload_a, upload_b }
import ../state { State }
import ./gateway { asked_for, expect_unasked, pending_lines, receive_on, receive_parts, send }
import ./samples { receive_many_books }

const garbled_stray = "7 3 2027-01-04T10:00:05.000Z stray 2"
const recut_a: List<Text> = ["070103Ama ", "0702035. Kɔkɔ 8. ", "070303Yaw 2.6593e4b5"]

fn state_with_a_stray() -> State {
  var state = State.new()
  expect receive_on(edit state, 4, garbled_a) == "OK pending"
  expect pending_lines(edit state) == ["7 3 2027-01-04T10:00:00.000Z ambiguous"]
  expect send(edit state, "ASK {ama}") == "OK 1\ngsm7 \"?BwMBwAAA\""
  expect receive_on(edit state, 5, upload_a) == "OK known"
  expect send(edit state, "BOOKS {ama}") == "OK 1\n1 2027-01-04T10:00:00.000Z 23"
  state
}

test "a garbled part of a saved book is a stray, which isn't asked about and can be dropped" {
  var state = state_with_a_stray()
  expect_unasked(edit state, [garbled_stray])
  expect send(edit state, "DROP {ama} 7 3") == "OK 1"
  expect pending_lines(edit state).is_empty()
}

test "a stray belongs to no upload, but can still go into a book" {
  var state = state_with_a_stray()
  expect receive_on(edit state, 11, upload_b[..2]) == "OK pending"
  expect pending_lines(edit state) == [garbled_stray, "7 3 2027-01-11T10:00:00.000Z missing 3"]
  expect send(edit state, "ASK {ama}") == "OK 1\ngsm7 \"?BwMDAAAA\""

  expect receive_on(edit state, 12, ["070303Esi 1.9046f5af"]) == "OK joined 2"
  expect send(edit state, "BOOK {ama} 2") == `OK "Ama 5. K?k? 8. Esi 1."`
  expect pending_lines(edit state) == ["7 3 2027-01-11T10:00:00.000Z missing 3"]
}

test "a garbled closing fragment of a saved book is a stray" {
  var state = State.new()
  start: List<Text> = ["070103Ama 5. ", "070203Kofi 8. "]
  expect receive_on(edit state, 4, start + ["070303Y?da.584ca066"]) == "OK pending"
  expect receive_on(edit state, 5, start + ["070303Yɛda.584ca066"]) == "OK joined 1"
  expect_unasked(edit state, ["7 3 2027-01-04T10:00:10.000Z stray 3"])

  // It's listed after an earlier upload, and adds nothing to the request for that.
  earlier = upload(7, pages("earlier", 3))
  expect receive_on(edit state, 3, [earlier[0], earlier[2]]) == "OK pending"
  expect pending_lines(edit state)
    == ["7 3 2027-01-03T10:00:00.000Z missing 2", "7 3 2027-01-04T10:00:10.000Z stray 3"]
  expect asked_for(edit state) == [(7, 3, 2)]
}

test "a saved book that's sent again with other cuts leaves one line of strays" {
  var state = State.new()
  expect receive_on(edit state, 4, upload_a) == "OK joined 1"
  expect receive_on(edit state, 5, recut_a) == "OK known"
  expect_unasked(edit state, ["7 3 2027-01-05T10:00:00.000Z stray 1-2"])
}

test "a stray stays one, however many books follow" {
  var state = state_with_a_stray()
  for day in 6..26 {
    expect receive_on(edit state, day, upload(7, pages("day {day}", 3))) == "OK joined {day - 4}"
    expect_unasked(edit state, [garbled_stray])
  }
}

test "a stray is known for one when it arrives many books late" {
  var state = State.new()
  expect receive_on(edit state, 4, [garbled_a[0], garbled_a[2]]) == "OK pending"
  expect receive_on(edit state, 5, [upload_a[1]]) == "OK joined 1"
  receive_many_books(edit state, 6)
  expect receive_on(edit state, 4, [garbled_a[1]]) == "OK pending"
  expect receive_on(edit state, 30, ["070303Y?w 2.6593e4b5"]) == "OK pending"
  expect_unasked(edit state, [garbled_stray, "7 3 2027-01-30T10:00:10.000Z stray 3"])
}

test "an upload that was sent just before a book doesn't turn into a stray as more follow" {
  var state = State.new()
  receive_parts(edit state, 0s, upload(7, pages("cut short", 3)), [1])
  receive_parts(edit state, 1m, upload_a, [1, 2, 3])
  receive_many_books(edit state, 6)
  expect pending_lines(edit state) == ["7 3 2027-01-01T00:00:00.000Z missing 2-3"]
}

test "a book makes no strays under another reference or part count" {
  var state = State.new()
  expect receive_on(edit state, 4, upload_a) == "OK joined 1"
  if each(false, true) { receive_many_books(edit state, 6) }
  expect receive_on(edit state, 5, ["070202Yaw 2.6593e4b5", "080303Yaw 2.6593e4b5"]) == "OK pending"
  expect asked_for(edit state) == [(7, 2, 1), (8, 3, 1), (8, 3, 2)]
}

// ## Fragments with the same time

test "an unfinished upload is still asked for once the fragment that came after it is let go" {
  var state = State.new()
  expect receive_on(edit state, 4, ["070102Kofi ", "070102Ama ", "0702025. ddd3426b"])
    == "OK joined 1"
  for day in 5..=20 {
    expect receive_on(edit state, day, upload(7, ["week {day}", "."])) == "OK joined {day - 3}"
    expect pending_lines(edit state) == ["7 2 2027-01-04T10:00:00.000Z missing 2"]
    expect send(edit state, "ASK {ama}") == "OK 1\ngsm7 \"?BwICAAAA\""
  }
}

test "a stray stays one, however often the fragment that came after its closing one is repeated" {
  var state = State.new()
  esi: List<Text> = ["070303Esi 1.34cd5477"]
  expect receive_on(edit state, 4, garbled_a + esi) == "OK pending"
  expect receive_on(edit state, 5, upload_a) == "OK known"
  for day in 6..=22 {
    expect receive_on(edit state, day, esi) == "OK pending"
    lines = pending_lines(edit state)
    expect lines.size == 2 and lines[0] == garbled_stray and lines[1].ends_with("missing 1-2")
    expect send(edit state, "ASK {ama}") == "OK 1\ngsm7 \"?BwMBgAAA\""
  }
}

test "a fragment that's passed again after it was let go keeps its place" {
  var state = State.new()
  (first, second) = each(("Ama ", "Kofi "), ("plumless", "buckeroo"))
  expect receive_on(edit state, 3, upload(7, [first, "1."])) == "OK joined 1"
  expect receive_on(edit state, 4, ["070102{first}"]) == "OK known"
  expect receive_on(edit state, 4, ["070102{second}", upload(7, [first, "1."])[1]]) == "OK known"
  for day in 5..45 {
    expect receive_on(edit state, day, upload(7, ["week {day}", "."])) == "OK joined {day - 3}"
    if day == 25 {
      expect receive_on(edit state, 4, ["070102{first}"]) == "OK known"
    }

    expect_unasked(edit state, ["7 2 2027-01-04T10:00:00.000Z stray 1"])
  }
}

test "later books add nothing to a request once their closing fragments are let go" {
  var state = State.new()
  expect receive_on(edit state, 4, upload(7, pages("cut short", 2))[1..]) == "OK pending"
  for day in 5..30 {
    texts = upload(7, pages("day {min(day, 10)}", 2))
    expect receive_on(edit state, day, if day <= 10 { texts } else { texts[1..] }).starts_with("OK")
    expect asked_for(edit state) == [(7, 2, 1)]
  }
}
