// What PENDING lists, what a full slot takes, and what DROP discards.
import ../helpers { ama, kofi, pages, upload }
import ../state { State }
import ./gateway {
  answer_request, expect_recovered, pending_lines, receive, receive_on, receive_parts, send,
}

// Leaves 16 different pieces pending for part 1 of 2, from uploads that the phone has given up on.
fn fill_first_slot(edit state: State) {
  for week in 0..16 {
    receive_parts(edit state, 168h * week, upload(7, pages("week {week}", 2)), [1])
  }
}

test "uploads that share a reference are listed apart, and repeats go to the one that needs them" {
  var state = State.new()
  monday = upload(7, pages("a", 6))
  friday = upload(7, pages("b", 6))
  receive_parts(edit state, 96h, friday, [1, 2, 3, 4])
  receive_parts(edit state, 0s, monday, [1, 5, 6])
  expect pending_lines(edit state)
    == ["7 6 2027-01-01T00:00:00.000Z missing 2-4", "7 6 2027-01-05T00:00:00.000Z missing 5-6"]

  receive_parts(edit state, 120h, monday, [2, 4])
  receive_parts(edit state, 121h, friday, [5, 6])
  expect pending_lines(edit state) == ["7 6 2027-01-01T00:00:00.000Z missing 3"]
  expect send(edit state, "PENDING {kofi}") == "OK 0"
}

test "a piece that a new backup shares with a book isn't missing" {
  var state = State.new()
  receive_parts(edit state, 0s, upload(7, ["Members. ", "Week 1. ", "5"]), [1, 2, 3])
  receive_parts(edit state, 168h, upload(7, ["Members. ", "Week 2. ", "8"]), [1, 3])
  expect pending_lines(edit state) == ["7 3 2027-01-08T00:00:00.000Z missing 2"]
}

test "an upload isn't hidden by another's closing fragment, unless they were sent together" {
  (pause, status) = each((2h, "missing 3"), (1m, "stray 1-2"))
  var state = State.new()
  other = upload(7, pages("b", 3))
  receive_parts(edit state, 0s, upload(7, pages("a", 3)), [1, 2])
  receive_parts(edit state, pause, other, [3])
  expect pending_lines(edit state) == ["7 3 2027-01-01T00:00:00.000Z ambiguous"]

  receive_parts(edit state, 24h, other, [1, 2])
  expect pending_lines(edit state) == ["7 3 2027-01-01T00:00:00.000Z {status}"]
}

test "DROP discards one pile's pending fragments, which lets an ambiguous upload be sent again" {
  var state = State.new()
  texts = upload(7, ["plumless", "!"])
  receive_parts(edit state, 0s, upload(8, ["a", "b"]), [1])
  receive_parts(edit state, 0s, upload(7, ["buckeroo", "!"]), [1])
  receive_parts(edit state, 1m, texts, [1, 2])
  expect send(edit state, "BOOKS {ama}") == "OK 0"

  expect send(edit state, "DROP {ama} 7 2") == "OK 3"
  expect pending_lines(edit state) == ["8 2 2027-01-01T00:00:00.000Z missing 2"]

  receive_parts(edit state, 24h, texts, [1, 2])
  expect send(edit state, "DROP {ama} 7 2") == "OK 0"
  expect send(edit state, "BOOK {ama} 1") == `OK "plumless!"`
  expect receive(edit state, 48h, texts[0]) == "OK known"
}

test "a full slot takes the fragment that completes a book, and refuses one that doesn't" {
  var state = State.new()
  fill_first_slot(edit state)
  texts = upload(7, pages("new", 2))
  expect receive(edit state, 168h * 16, texts[0]) == "ERR full"
  expect receive(edit state, 168h * 16 + 1s, texts[1]) == "OK pending"
  expect receive(edit state, 168h * 17, texts[0]) == "OK joined 1"
  expect pending_lines(edit state).size == 16
}

test "two full slots don't lock each other" {
  var state = State.new()
  books = List.filled_by(32, week => pages("week {week}", 2))
  uploads = books.map(pieces => upload(7, pieces))
  for week, texts in uploads {
    receive_parts(edit state, 168h * week, texts, [week % 2 + 1])
  }

  answer_request(edit state, 168h * 32, uploads)
  expect_recovered(edit state, books)
}

test "a full slot keeps a piece of a book for the backup that has just sent it again" {
  var state = State.new()
  receive_parts(edit state, -168h, upload(7, ["Members. ", "5"]), [1, 2])
  fill_first_slot(edit state)
  texts = upload(7, ["Members. ", "8"])
  expect receive(edit state, 168h * 16, texts[0]) == "OK known"
  expect receive(edit state, 168h * 16 + 1s, texts[1]) == "OK joined 2"
}

test "DROP with a time clears abandoned uploads, and keeps this week's" {
  var state = State.new()
  for week in 1..=16 {
    expect receive_on(edit state, 3 + week, ["070102week {week}"]) == "OK pending"
  }

  expect receive_on(edit state, 20, ["070102week 17"]) == "ERR full"

  expect send(edit state, "DROP {ama} 7 2 yesterday") == "ERR bad"
  expect send(edit state, "DROP {ama} 7 2 2027-01-19T10:00:00Z") == "OK 15"
  expect receive_on(edit state, 20, ["070102week 17"]) == "OK pending"
  expect receive_on(edit state, 19, ["070202.7cb34034"]) == "OK joined 1"
  expect send(edit state, "BOOK {ama} 1") == `OK "week 16."`
}

test "each copy of a fragment is dropped by its own time" {
  var state = State.new()
  for day in [6, 4, 5] {
    expect receive_on(edit state, day, ["070102Ama "]) == "OK pending"
  }

  expect send(edit state, "DROP {ama} 7 2 2027-01-06T11:00:00+01:00") == "OK 2"
  expect pending_lines(edit state) == ["7 2 2027-01-06T10:00:00.000Z missing 2"]
}

test "once its rival is dropped, an upload is joined by passing one of its texts again" {
  var state = State.new()
  texts = upload(7, ["plumless", "!"])
  expect receive_on(edit state, 4, ["070102buckeroo"]) == "OK pending"
  expect receive_on(edit state, 5, texts) == "OK pending"
  expect send(edit state, "DROP {ama} 7 2 2027-01-05T00:00:00Z") == "OK 1"
  expect receive_on(edit state, 5, texts[..1]) == "OK joined 1"
}

test "PENDING and ASK go by reference and then part count" {
  var state = State.new()
  for days, text in ["0a0102a", "090103b", "090102c"] {
    expect receive_on(edit state, 4 + days, [text]) == "OK pending"
  }

  expect pending_lines(edit state) == [
    "9 2 2027-01-06T10:00:00.000Z missing 2",
    "9 3 2027-01-05T10:00:00.000Z missing 2-3",
    "10 2 2027-01-04T10:00:00.000Z missing 2",
  ]

  expect send(edit state, "ASK {ama}") == "OK 1\ngsm7 \"?CQICAAAACQMCgAAACgICAAAA\""
}
