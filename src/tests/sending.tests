// SEND, of a whole book or of what follows one that the phone has.
import ../helpers { addition, ama, kofi, pages, text_request, texts_in, upload }
import ../state { BookId, State }
import ./gateway { all_parts, receive_on, receive_parts, send }
import ./samples { state_with_the_largest_book, state_with_week_1, week_2, week_3 }

test "a book that's sent back can be uploaded again unchanged" {
  var state = State.new()
  pieces = pages("Yɛtuaa sika no", 9) + pages("Ama paid €5", 30)
  receive_parts(edit state, 0s, upload(7, pieces), all_parts(39))

  for text in texts_in(send(edit state, "SEND {ama} 1")) {
    expect send(edit state, text_request(kofi, 24h, text)).starts_with("OK")
  }

  expect state.book(BookId { phone: kofi, number: 1 }).text == pieces.join("")
}

test "a book with a letter that fits in no text isn't sent, but can be read" {
  var state = State.new()
  pieces: List<Text> = ["ɔ" + "\u{301}".repeat(40), "\u{301}".repeat(40)]
  receive_parts(edit state, 0s, upload(7, pieces), [1, 2])
  expect send(edit state, "SEND {ama} 1") == "ERR unsendable"
  expect send(edit state, "BOOK {ama} 1") == "OK \"{pieces.join("")}\""
}

test "a phone that has an earlier book is sent just the rest, if that takes fewer texts" {
  var state = State.new()
  first = "a".repeat(200)
  receive_parts(edit state, 0s, upload(1, [first[..100], first[100..]]), [1, 2])
  for at, rest in ["b".repeat(137), "b".repeat(138), "ɔ", "ɔ\u{301}"] {
    receive_parts(edit state, 24h, addition(2 + at, first, [rest, ""]), [1, 2])
  }

  expect send(edit state, "SEND {ama} 2 1")
    == "OK 1\ngsm7 \"+020101{"b".repeat(137)}599af0587b1c9579\""
  expect texts_in(send(edit state, "SEND {ama} 3 1")) == addition(3, first, ["b".repeat(138), ""])
  expect texts_in(send(edit state, "SEND {ama} 3")).size == 3
  expect texts_in(send(edit state, "SEND {ama} 1 1")) == addition(1, first, [""])
  for (number, held) in [(5, 4), (1, 2), (4, 2)] {
    expect send(edit state, "SEND {ama} {number} {held}") == send(edit state, "SEND {ama} {number}")
  }

  expect send(edit state, "SEND {ama} 2 9") == "ERR missing"
  expect send(edit state, "SEND {ama} 9 2") == "ERR missing"
}

test "a book is sent whole if an addition would take as many texts" {
  var state = state_with_week_1()
  expect receive_on(edit state, 11, week_2 + week_3) == "OK joined 3"
  expect send(edit state, "SEND {ama} 3 2") == "OK 1\nucs2 \"030101Ama 5. Kɔkɔ 8. Yaw 2.6593e4b5\""
}

test "a book that's too long to send whole is restored in steps" {
  set_time_limit(120s)
  var state = state_with_the_largest_book()
  expect send(edit state, "SEND {ama} 4") == "ERR unsendable"
  expect send(edit state, "SEND {ama} 4 2") == "ERR unsendable"
  for step in ["1", "2 1", "3 2", "4 3"] {
    texts = texts_in(send(edit state, "SEND {ama} {step}"))
    expect texts.size == 163
    for text in texts {
      expect send(edit state, text_request(kofi, 0s, text)).starts_with("OK")
    }
  }

  expect state.book(BookId { phone: kofi, number: 4 }).text == "x".repeat(100_000)
}

test "a book is sent back with its number, modulo 256, as its reference" {
  var state = State.new()
  for week in 1..=257 {
    expect receive_on(edit state, 4, upload(7, ["Week {week}"])) == "OK joined {week}"
  }

  expect send(edit state, "SEND {ama} 255") == "OK 1\ngsm7 \"ff0101Week 25526cb0614\""
  expect send(edit state, "SEND {ama} 256") == "OK 1\ngsm7 \"000101Week 256bfc257ae\""
  expect send(edit state, "SEND {ama} 257") == "OK 1\ngsm7 \"010101Week 257c8c56738\""
}
