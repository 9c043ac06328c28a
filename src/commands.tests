import ./helpers { ama, kofi, pages, text_request, upload }
import ./tests/gateway {
  all_parts, answer_request, asked_for, expect_recovered, pending_lines, receive, receive_on,
  receive_parts, saved_texts, send,
}

test "a rejected request is told why" {
  var state = State.new()
  for (line, rejection) in [
    ("", "unknown"),
    ("books {ama}", "unknown"),
    ("BOOKS", "bad"),
    ("BOOKS {ama} 1", "bad"),
    ("BOOKS 0201234567", "bad"),
    ("BOOKS +0233201234567", "bad"),
    ("BOOKS +1234567890123456", "bad"),
    ("RECEIPT", "bad"),
    ("RECEIPT {ama} 1", "bad"),
    ("DROP {ama} 7", "bad"),
    ("DROP {ama} 256 2", "bad"),
    ("DROP {ama} 7 0", "bad"),
    ("DROP {ama} 7 2 ", "bad"),
    ("DROP {ama} 7 2 2027-01-19", "bad"),
    ("DROP {ama} 7 2 2027-01-19T10:00:00Z 1", "bad"),
    ("BOOK {ama} one", "bad"),
    ("BOOK {ama} 1", "missing"),
    ("SEND {ama}", "bad"),
    ("SEND {ama} 0", "missing"),
    ("SEND {ama} 2 x", "bad"),
    ("SEND {ama} 2 1 1", "bad"),
    ("BOOK {ama} 2 1", "bad"),
    ("TEXT {ama} 2027-01-04T10:00:00Z", "bad"),
    ("TEXT {ama} Monday \"070102a\"", "bad"),
    ("TEXT {ama} 2027-01-04T10:00:00Z 070102a", "bad"),
    ("TEXT {ama} 2027-01-04T10:00:00Z \"070102\\ud83d\"", "bad"),
    ("TEXT {ama} 2027-01-04T10:00:00Z \"Call me back\"", "fragment"),
    (text_request(ama, 0s, "+020102Kɔkɔ "), "fragment"),
    (text_request(ama, 0s, "+010101ddd3426b"), "fragment"),
    (text_request(ama, 0s, "+070101" + "a".repeat(154)), "long"),
    (text_request(ama, 0s, "070102" + "a".repeat(155)), "long"),
    (text_request(ama, 0s, "070102" + "ɛ".repeat(65)), "long"),
  ] {
    expect send(edit state, line) == "ERR {rejection}"
  }
}

test "any line gets a reply" (name: Text, arguments: Text) {
  var state = State.new()
  expect not send(edit state, "{each(name, "TEXT {ama}", "BOOK", "COPY {ama}")} {arguments}")
    .is_empty()
}

test "a book is read back with its letters, spaces and line breaks" {
  var state = State.new()
  expect receive(edit state, 0s, upload(7, [" Ɛkɔ \"5\"\nAma "])[0]) == "OK joined 1"
  expect send(edit state, "BOOK {ama} 1") == `OK " Ɛkɔ \"5\"\nAma "`
  expect send(edit state, "BOOKS {ama}") == "OK 1\n1 2027-01-01T00:00:00.000Z 15"
}

test "each phone has its own books, and one that's sent twice is kept once" {
  var state = State.new()
  expect receive(edit state, 0s, upload(7, ["week 1"])[0]) == "OK joined 1"
  expect receive(edit state, 1h, upload(8, ["week 1"])[0]) == "OK joined 1"
  expect send(edit state, "BOOKS {kofi}") == "OK 0"
  expect send(edit state, "BOOK {kofi} 1") == "ERR missing"
  expect send(edit state, text_request(kofi, 0s, upload(7, ["other"])[0])) == "OK joined 1"
}

// These two words have the same CRC-32.
test "different books with the same checksum are both kept" {
  var state = State.new()
  expect receive(edit state, 0s, upload(7, ["plumless"])[0]) == "OK joined 1"
  expect receive(edit state, 0s, upload(7, ["buckeroo"])[0]) == "OK joined 2"
}

test "fragments are sorted by phone, reference and part count" {
  var state = State.new()
  texts = upload(7, ["Ama ", "ɔdɔ"])
  expect receive(edit state, 1m, texts[1]) == "OK pending"
  expect send(edit state, text_request(kofi, 0s, texts[0])) == "OK pending"
  expect receive(edit state, 0s, upload(8, ["Ama ", "ɔdɔ"])[0]) == "OK pending"
  expect receive(edit state, 0s, upload(7, ["Ama ", "ɔ", "dɔ"])[0]) == "OK pending"

  expect receive(edit state, 0s, texts[0]) == "OK joined 1"
  expect send(edit state, "BOOKS {ama}") == "OK 1\n1 2027-01-01T00:00:00.000Z 9"
  for text in texts { expect receive(edit state, 72h, text) == "OK known" }
}

test "one fragment can complete two books" {
  var state = State.new()
  expect receive(edit state, 0s, upload(7, ["Week 1. ", "5"])[1]) == "OK pending"
  expect receive(edit state, 24h, upload(7, ["Week 1. ", "5 8"])[1]) == "OK pending"
  expect receive(edit state, 24h, "070102Week 1. ") == "OK joined 1 2"
}

test "a wrong checksum makes no book" {
  var state = State.new()
  expect receive(edit state, 0s, "070101123456789cbf43927") == "OK pending"
  expect send(edit state, "BOOKS {ama}") == "OK 0"
}

// ## Pending uploads

test "uploads that share a reference are listed apart, and repeats go to the one that needs them" {
  var state = State.new()
  monday = upload(7, pages("a", 6))
  friday = upload(7, pages("b", 6))
  receive_parts(edit state, 96h, friday, [1, 2, 3, 4])
  receive_parts(edit state, 0s, monday, [1, 5, 6])
  expect pending_lines(edit state)
    == ["7 6 2027-01-01T00:00:00.000Z missing 2-4", "7 6 2027-01-05T00:00:00.000Z missing 5-6"]

  receive_parts(edit state, 120h, monday, [2, 4])
  receive_parts(edit state, 121h, friday, [5, 6])
  expect pending_lines(edit state) == ["7 6 2027-01-01T00:00:00.000Z missing 3"]
  expect send(edit state, "PENDING {kofi}") == "OK 0"
}

test "a piece that a new backup shares with a book isn't missing" {
  var state = State.new()
  receive_parts(edit state, 0s, upload(7, ["Members. ", "Week 1. ", "5"]), [1, 2, 3])
  receive_parts(edit state, 168h, upload(7, ["Members. ", "Week 2. ", "8"]), [1, 3])
  expect pending_lines(edit state) == ["7 3 2027-01-08T00:00:00.000Z missing 2"]
}

test "an upload isn't hidden by another's closing fragment, unless they were sent together" {
  (pause, status) = each((2h, "missing 3"), (1m, "stray 1-2"))
  var state = State.new()
  other = upload(7, pages("b", 3))
  receive_parts(edit state, 0s, upload(7, pages("a", 3)), [1, 2])
  receive_parts(edit state, pause, other, [3])
  expect pending_lines(edit state) == ["7 3 2027-01-01T00:00:00.000Z ambiguous"]

  receive_parts(edit state, 24h, other, [1, 2])
  expect pending_lines(edit state) == ["7 3 2027-01-01T00:00:00.000Z {status}"]
}

test "DROP discards one pile's pending fragments, which lets an ambiguous upload be sent again" {
  var state = State.new()
  texts = upload(7, ["plumless", "!"])
  receive_parts(edit state, 0s, upload(8, ["a", "b"]), [1])
  receive_parts(edit state, 0s, upload(7, ["buckeroo", "!"]), [1])
  receive_parts(edit state, 1m, texts, [1, 2])
  expect send(edit state, "BOOKS {ama}") == "OK 0"

  expect send(edit state, "DROP {ama} 7 2") == "OK 3"
  expect pending_lines(edit state) == ["8 2 2027-01-01T00:00:00.000Z missing 2"]

  receive_parts(edit state, 24h, texts, [1, 2])
  expect send(edit state, "DROP {ama} 7 2") == "OK 0"
  expect send(edit state, "BOOK {ama} 1") == `OK "plumless!"`
  expect receive(edit state, 48h, texts[0]) == "OK known"
}

// Leaves 16 different pieces pending for part 1 of 2, from uploads that the phone has given up on.
fn fill_first_slot(edit state: State) {
  for week in 0..16 {
    receive_parts(edit state, 168h * week, upload(7, pages("week {week}", 2)), [1])
  }
}

test "a full slot takes the fragment that completes a book, and refuses one that doesn't" {
  var state = State.new()
  fill_first_slot(edit state)
  texts = upload(7, pages("new", 2))
  expect receive(edit state, 168h * 16, texts[0]) == "ERR full"
  expect receive(edit state, 168h * 16 + 1s, texts[1]) == "OK pending"
  expect receive(edit state, 168h * 17, texts[0]) == "OK joined 1"
  expect pending_lines(edit state).size == 16
}

test "two full slots don't lock each other" {
  var state = State.new()
  books = List.filled_by(32, week => pages("week {week}", 2))
  uploads = books.map(pieces => upload(7, pieces))
  for week, texts in uploads {
    receive_parts(edit state, 168h * week, texts, [week % 2 + 1])
  }

  answer_request(edit state, 168h * 32, uploads)
  expect_recovered(edit state, books)
}

test "a full slot keeps a piece of a book for the backup that has just sent it again" {
  var state = State.new()
  receive_parts(edit state, -168h, upload(7, ["Members. ", "5"]), [1, 2])
  fill_first_slot(edit state)
  texts = upload(7, ["Members. ", "8"])
  expect receive(edit state, 168h * 16, texts[0]) == "OK known"
  expect receive(edit state, 168h * 16 + 1s, texts[1]) == "OK joined 2"
}

test "DROP with a time clears abandoned uploads, and keeps this week's" {
  var state = State.new()
  for week in 1..=16 {
    expect receive_on(edit state, 3 + week, ["070102week {week}"]) == "OK pending"
  }

  expect receive_on(edit state, 20, ["070102week 17"]) == "ERR full"

  expect send(edit state, "DROP {ama} 7 2 yesterday") == "ERR bad"
  expect send(edit state, "DROP {ama} 7 2 2027-01-19T10:00:00Z") == "OK 15"
  expect receive_on(edit state, 20, ["070102week 17"]) == "OK pending"
  expect receive_on(edit state, 19, ["070202.7cb34034"]) == "OK joined 1"
  expect send(edit state, "BOOK {ama} 1") == `OK "week 16."`
}

test "each copy of a fragment is dropped by its own time" {
  var state = State.new()
  for day in [6, 4, 5] {
    expect receive_on(edit state, day, ["070102Ama "]) == "OK pending"
  }

  expect send(edit state, "DROP {ama} 7 2 2027-01-06T11:00:00+01:00") == "OK 2"
  expect pending_lines(edit state) == ["7 2 2027-01-06T10:00:00.000Z missing 2"]
}

test "once its rival is dropped, an upload is joined by passing one of its texts again" {
  var state = State.new()
  texts = upload(7, ["plumless", "!"])
  expect receive_on(edit state, 4, ["070102buckeroo"]) == "OK pending"
  expect receive_on(edit state, 5, texts) == "OK pending"
  expect send(edit state, "DROP {ama} 7 2 2027-01-05T00:00:00Z") == "OK 1"
  expect receive_on(edit state, 5, texts[..1]) == "OK joined 1"
}

// ## Asking for repeats

test "one text asks for what several uploads lack, and names a part once" {
  var state = State.new()
  expect send(edit state, "ASK {ama}") == "OK 0"

  receive_parts(edit state, 0s, upload(7, pages("a", 4)), [1, 4])
  receive_parts(edit state, 24h, upload(7, pages("b", 4)), [1, 2])
  receive_parts(edit state, 48h, upload(9, pages("c", 2)), [2])
  expect send(edit state, "ASK {ama}") == "OK 1\ngsm7 \"?BwQCwAAACQIBAAAA\""
  expect asked_for(edit state) == [(7, 4, 2), (7, 4, 3), (7, 4, 4), (9, 2, 1)]
}

test "a later backup that arrives whole adds nothing to the request for an earlier one" {
  var state = State.new()
  receive_parts(edit state, 0s, upload(7, pages("a", 3)), [1, 3])
  receive_parts(edit state, 168h, upload(7, pages("b", 3)), [1, 2, 3])
  expect asked_for(edit state) == [(7, 3, 2)]
}

test "all of an ambiguous upload is asked for" {
  var state = State.new()
  receive_parts(edit state, 0s, upload(7, pages("a", 3)), [1, 2])
  receive_parts(edit state, 24h, upload(7, pages("b", 3)), [3])
  expect asked_for(edit state) == [(7, 3, 1), (7, 3, 2), (7, 3, 3)]
}

test "repeats of more books than a slot holds are known, and don't crowd out the one that's wanted" {
  books = each(17, 18, 40)
  var state = State.new()
  uploads = List.filled_by(books + 1, week => upload(7, pages("week {week}", 2)))
  for week in 0..books {
    receive_parts(edit state, 168h * week, uploads[week], [1, 2])
  }

  receive_parts(edit state, 168h * books, uploads[books], [2])
  expect asked_for(edit state) == [(7, 2, 1)]

  later = 168h * (books + 1)
  for week in 0..books {
    expect receive(edit state, later + 5s * week, uploads[week][0]) == "OK known"
  }

  expect pending_lines(edit state).size == 1
  expect receive(edit state, later + 1h, uploads[books][0]) == "OK joined {books + 1}"
  for texts in uploads {
    expect receive(edit state, later + 2h, texts[1]) == "OK known"
  }

  expect pending_lines(edit state).is_empty()
}

test "repeats of many books don't push out a pending upload's part that's also in a book" {
  var state = State.new()
  uploads = List.filled_by(20, week => upload(7, pages("week {week}", 3)))
  for week, texts in uploads { receive_parts(edit state, 168h * week, texts, [1, 2, 3]) }

  receive_parts(edit state, 168h * 20, upload(7, pages("week 19", 1) + pages("new", 2)), [1, 3])
  listed = pending_lines(edit state)
  expect listed == ["7 3 2027-05-21T00:00:00.000Z missing 2"]

  for week in 0..19 {
    receive_parts(edit state, 168h * 21 + 1m * week, uploads[week], [1])
  }

  expect pending_lines(edit state) == listed
}

test "an upload that lacks just its closing fragment is joined by it, whatever came between" {
  var state = State.new()
  uploads = List.filled_by(8, week => upload(7, pages("week {week}", 6)))
  for week, texts in uploads { receive_parts(edit state, 168h * week, texts, all_parts(6)) }

  texts = upload(7, pages("week 0", 1) + pages("new", 5))
  receive_parts(edit state, 168h * 8, texts, all_parts(5))
  for part in 1..=5 {
    for week in 1..8 {
      receive_parts(edit state, 168h * 9 + 24h * part + 1m * week, uploads[week], [part])
    }
  }

  expect pending_lines(edit state) == ["7 6 2027-02-26T00:00:00.000Z missing 6"]
  expect receive(edit state, 168h * 10, texts[5]) == "OK joined 9"
}

test "a lost part that's also in a book isn't asked for forever" {
  var state = State.new()
  books = List.filled_by(3, week => pages("week {week}", 1) + ["Members. ", "Total {week}"])
  uploads = books.map(pieces => upload(7, pieces))
  receive_parts(edit state, 0s, uploads[0], [1, 2, 3])
  receive_parts(edit state, 168h, uploads[1], [1])
  receive_parts(edit state, 336h, uploads[2], [3])
  expect asked_for(edit state) == [(7, 3, 2)]

  for day in 0..3 { answer_request(edit state, 360h + 24h * day, uploads) }
  expect_recovered(edit state, books)
}

// The bits of `shared` choose the parts that all three backups have in common, and those of
// `arrived` choose their fragments that get through.
test "whatever three short backups share and lose, answering the requests settles them" {
  (shared, arrived) = (each(0..8), each(0..512))
  books = List.filled_by(3, week => List.filled_by(3, at => {
    pages(if (shared >> at) % 2 == 1 { "all" } else { "week {week}" }, 3)[at]
  }))

  var state = State.new(), heard_of = List<Text>()
  uploads = books.map(pieces => upload(7, pieces))
  for week, texts in uploads {
    parts = all_parts(3).filter(part => (arrived >> (3 * week + part - 1)) % 2 == 1)
    receive_parts(edit state, 168h * week, texts, parts)
    if parts.any(part => uploads.count(other => other.has(texts[part - 1])) == 1) {
      heard_of.push(books[week].join(""))
    }
  }

  for day in 0..4 { answer_request(edit state, 360h + 24h * day, uploads) }
  expect asked_for(edit state).is_empty()
  expect heard_of.all(text => saved_texts(state).has(text))
  expect saved_texts(state).all(text => books.any(pieces => pieces.join("") == text))
}

// The lost parts come back one at a time, but they look like repeats of those books, and the search
// has too many other books' parts to try before them.
test "lost parts that are also in old books are placed once they come with the closing fragment" {
  var state = State.new()
  old_uploads = List.filled_by(16, week => upload(7, pages("week {week}", 5)))
  for week, texts in old_uploads { receive_parts(edit state, 168h * week, texts, all_parts(5)) }

  pieces = List.filled_by(3, at => pages("week {at + 8}", 3)[at]) + pages("new", 2)
  texts = upload(7, pieces)
  receive_parts(edit state, 168h * 16, texts, [4, 5])
  for part in 1..=3 {
    for week in 0..16 {
      receive_parts(edit state, 168h * (16 + part) + 1m * week, old_uploads[week], [part])
    }

    receive_parts(edit state, 168h * (16 + part) + 1m * 16, texts, [part])
  }

  expect pending_lines(edit state) == ["7 5 2027-04-23T00:00:03.000Z missing 1-3"]
  expect asked_for(edit state) == [(7, 5, 1), (7, 5, 2), (7, 5, 3), (7, 5, 5)]

  answer_request(edit state, 168h * 50, old_uploads + [texts])
  expect send(edit state, "BOOK {ama} 17") == "OK \"{pieces.join("")}\""
}
