import time
import ./helpers {
  addition, ama, checksum_of, garbled_a, kofi, pages, request_on, tangled_scraps, text_request,
  upload, upload_a, upload_b,
}
import ./tests/gateway {
  all_parts, answer_request, asked_for, expect_recovered, expect_unasked, kofi_sends, pending_lines,
  receipt_for, receive, receive_on, receive_parts, saved_texts, send,
}
import ./tests/samples {
  esi_book, receive_many_books, state_with_the_largest_book, state_with_week_1, week_1, week_2,
  week_3,
}

test "a rejected request is told why" {
  var state = State.new()
  for (line, rejection) in [
    ("", "unknown"),
    ("books {ama}", "unknown"),
    ("BOOKS", "bad"),
    ("BOOKS {ama} 1", "bad"),
    ("BOOKS 0201234567", "bad"),
    ("BOOKS +0233201234567", "bad"),
    ("BOOKS +1234567890123456", "bad"),
    ("RECEIPT", "bad"),
    ("RECEIPT {ama} 1", "bad"),
    ("DROP {ama} 7", "bad"),
    ("DROP {ama} 256 2", "bad"),
    ("DROP {ama} 7 0", "bad"),
    ("DROP {ama} 7 2 ", "bad"),
    ("DROP {ama} 7 2 2027-01-19", "bad"),
    ("DROP {ama} 7 2 2027-01-19T10:00:00Z 1", "bad"),
    ("BOOK {ama} one", "bad"),
    ("BOOK {ama} 1", "missing"),
    ("SEND {ama}", "bad"),
    ("SEND {ama} 0", "missing"),
    ("SEND {ama} 2 x", "bad"),
    ("SEND {ama} 2 1 1", "bad"),
    ("BOOK {ama} 2 1", "bad"),
    ("TEXT {ama} 2027-01-04T10:00:00Z", "bad"),
    ("TEXT {ama} Monday \"070102a\"", "bad"),
    ("TEXT {ama} 2027-01-04T10:00:00Z 070102a", "bad"),
    ("TEXT {ama} 2027-01-04T10:00:00Z \"070102\\ud83d\"", "bad"),
    ("TEXT {ama} 2027-01-04T10:00:00Z \"Call me back\"", "fragment"),
    (text_request(ama, 0s, "+020102Kɔkɔ "), "fragment"),
    (text_request(ama, 0s, "+010101ddd3426b"), "fragment"),
    (text_request(ama, 0s, "+070101" + "a".repeat(154)), "long"),
    (text_request(ama, 0s, "070102" + "a".repeat(155)), "long"),
    (text_request(ama, 0s, "070102" + "ɛ".repeat(65)), "long"),
  ] {
    expect send(edit state, line) == "ERR {rejection}"
  }
}

test "any line gets a reply" (name: Text, arguments: Text) {
  var state = State.new()
  expect not send(edit state, "{each(name, "TEXT {ama}", "BOOK", "COPY {ama}")} {arguments}")
    .is_empty()
}

test "a book is read back with its letters, spaces and line breaks" {
  var state = State.new()
  expect receive(edit state, 0s, upload(7, [" Ɛkɔ \"5\"\nAma "])[0]) == "OK joined 1"
  expect send(edit state, "BOOK {ama} 1") == `OK " Ɛkɔ \"5\"\nAma "`
  expect send(edit state, "BOOKS {ama}") == "OK 1\n1 2027-01-01T00:00:00.000Z 15"
}

test "each phone has its own books, and one that's sent twice is kept once" {
  var state = State.new()
  expect receive(edit state, 0s, upload(7, ["week 1"])[0]) == "OK joined 1"
  expect receive(edit state, 1h, upload(8, ["week 1"])[0]) == "OK joined 1"
  expect send(edit state, "BOOKS {kofi}") == "OK 0"
  expect send(edit state, "BOOK {kofi} 1") == "ERR missing"
  expect send(edit state, text_request(kofi, 0s, upload(7, ["other"])[0])) == "OK joined 1"
}

// These two words have the same CRC-32.
test "different books with the same checksum are both kept" {
  var state = State.new()
  expect receive(edit state, 0s, upload(7, ["plumless"])[0]) == "OK joined 1"
  expect receive(edit state, 0s, upload(7, ["buckeroo"])[0]) == "OK joined 2"
}

test "fragments are sorted by phone, reference and part count" {
  var state = State.new()
  texts = upload(7, ["Ama ", "ɔdɔ"])
  expect receive(edit state, 1m, texts[1]) == "OK pending"
  expect send(edit state, text_request(kofi, 0s, texts[0])) == "OK pending"
  expect receive(edit state, 0s, upload(8, ["Ama ", "ɔdɔ"])[0]) == "OK pending"
  expect receive(edit state, 0s, upload(7, ["Ama ", "ɔ", "dɔ"])[0]) == "OK pending"

  expect receive(edit state, 0s, texts[0]) == "OK joined 1"
  expect send(edit state, "BOOKS {ama}") == "OK 1\n1 2027-01-01T00:00:00.000Z 9"
  for text in texts { expect receive(edit state, 72h, text) == "OK known" }
}

test "one fragment can complete two books" {
  var state = State.new()
  expect receive(edit state, 0s, upload(7, ["Week 1. ", "5"])[1]) == "OK pending"
  expect receive(edit state, 24h, upload(7, ["Week 1. ", "5 8"])[1]) == "OK pending"
  expect receive(edit state, 24h, "070102Week 1. ") == "OK joined 1 2"
}

test "a wrong checksum makes no book" {
  var state = State.new()
  expect receive(edit state, 0s, "070101123456789cbf43927") == "OK pending"
  expect send(edit state, "BOOKS {ama}") == "OK 0"
}

// ## Pending uploads

test "uploads that share a reference are listed apart, and repeats go to the one that needs them" {
  var state = State.new()
  monday = upload(7, pages("a", 6))
  friday = upload(7, pages("b", 6))
  receive_parts(edit state, 96h, friday, [1, 2, 3, 4])
  receive_parts(edit state, 0s, monday, [1, 5, 6])
  expect pending_lines(edit state)
    == ["7 6 2027-01-01T00:00:00.000Z missing 2-4", "7 6 2027-01-05T00:00:00.000Z missing 5-6"]

  receive_parts(edit state, 120h, monday, [2, 4])
  receive_parts(edit state, 121h, friday, [5, 6])
  expect pending_lines(edit state) == ["7 6 2027-01-01T00:00:00.000Z missing 3"]
  expect send(edit state, "PENDING {kofi}") == "OK 0"
}

test "a piece that a new backup shares with a book isn't missing" {
  var state = State.new()
  receive_parts(edit state, 0s, upload(7, ["Members. ", "Week 1. ", "5"]), [1, 2, 3])
  receive_parts(edit state, 168h, upload(7, ["Members. ", "Week 2. ", "8"]), [1, 3])
  expect pending_lines(edit state) == ["7 3 2027-01-08T00:00:00.000Z missing 2"]
}

test "an upload isn't hidden by another's closing fragment, unless they were sent together" {
  (pause, status) = each((2h, "missing 3"), (1m, "stray 1-2"))
  var state = State.new()
  other = upload(7, pages("b", 3))
  receive_parts(edit state, 0s, upload(7, pages("a", 3)), [1, 2])
  receive_parts(edit state, pause, other, [3])
  expect pending_lines(edit state) == ["7 3 2027-01-01T00:00:00.000Z ambiguous"]

  receive_parts(edit state, 24h, other, [1, 2])
  expect pending_lines(edit state) == ["7 3 2027-01-01T00:00:00.000Z {status}"]
}

test "DROP discards one pile's pending fragments, which lets an ambiguous upload be sent again" {
  var state = State.new()
  texts = upload(7, ["plumless", "!"])
  receive_parts(edit state, 0s, upload(8, ["a", "b"]), [1])
  receive_parts(edit state, 0s, upload(7, ["buckeroo", "!"]), [1])
  receive_parts(edit state, 1m, texts, [1, 2])
  expect send(edit state, "BOOKS {ama}") == "OK 0"

  expect send(edit state, "DROP {ama} 7 2") == "OK 3"
  expect pending_lines(edit state) == ["8 2 2027-01-01T00:00:00.000Z missing 2"]

  receive_parts(edit state, 24h, texts, [1, 2])
  expect send(edit state, "DROP {ama} 7 2") == "OK 0"
  expect send(edit state, "BOOK {ama} 1") == `OK "plumless!"`
  expect receive(edit state, 48h, texts[0]) == "OK known"
}

// Leaves 16 different pieces pending for part 1 of 2, from uploads that the phone has given up on.
fn fill_first_slot(edit state: State) {
  for week in 0..16 {
    receive_parts(edit state, 168h * week, upload(7, pages("week {week}", 2)), [1])
  }
}

test "a full slot takes the fragment that completes a book, and refuses one that doesn't" {
  var state = State.new()
  fill_first_slot(edit state)
  texts = upload(7, pages("new", 2))
  expect receive(edit state, 168h * 16, texts[0]) == "ERR full"
  expect receive(edit state, 168h * 16 + 1s, texts[1]) == "OK pending"
  expect receive(edit state, 168h * 17, texts[0]) == "OK joined 1"
  expect pending_lines(edit state).size == 16
}

test "two full slots don't lock each other" {
  var state = State.new()
  books = List.filled_by(32, week => pages("week {week}", 2))
  uploads = books.map(pieces => upload(7, pieces))
  for week, texts in uploads {
    receive_parts(edit state, 168h * week, texts, [week % 2 + 1])
  }

  answer_request(edit state, 168h * 32, uploads)
  expect_recovered(edit state, books)
}

test "a full slot keeps a piece of a book for the backup that has just sent it again" {
  var state = State.new()
  receive_parts(edit state, -168h, upload(7, ["Members. ", "5"]), [1, 2])
  fill_first_slot(edit state)
  texts = upload(7, ["Members. ", "8"])
  expect receive(edit state, 168h * 16, texts[0]) == "OK known"
  expect receive(edit state, 168h * 16 + 1s, texts[1]) == "OK joined 2"
}

test "DROP with a time clears abandoned uploads, and keeps this week's" {
  var state = State.new()
  for week in 1..=16 {
    expect receive_on(edit state, 3 + week, ["070102week {week}"]) == "OK pending"
  }

  expect receive_on(edit state, 20, ["070102week 17"]) == "ERR full"

  expect send(edit state, "DROP {ama} 7 2 yesterday") == "ERR bad"
  expect send(edit state, "DROP {ama} 7 2 2027-01-19T10:00:00Z") == "OK 15"
  expect receive_on(edit state, 20, ["070102week 17"]) == "OK pending"
  expect receive_on(edit state, 19, ["070202.7cb34034"]) == "OK joined 1"
  expect send(edit state, "BOOK {ama} 1") == `OK "week 16."`
}

test "each copy of a fragment is dropped by its own time" {
  var state = State.new()
  for day in [6, 4, 5] {
    expect receive_on(edit state, day, ["070102Ama "]) == "OK pending"
  }

  expect send(edit state, "DROP {ama} 7 2 2027-01-06T11:00:00+01:00") == "OK 2"
  expect pending_lines(edit state) == ["7 2 2027-01-06T10:00:00.000Z missing 2"]
}

test "once its rival is dropped, an upload is joined by passing one of its texts again" {
  var state = State.new()
  texts = upload(7, ["plumless", "!"])
  expect receive_on(edit state, 4, ["070102buckeroo"]) == "OK pending"
  expect receive_on(edit state, 5, texts) == "OK pending"
  expect send(edit state, "DROP {ama} 7 2 2027-01-05T00:00:00Z") == "OK 1"
  expect receive_on(edit state, 5, texts[..1]) == "OK joined 1"
}

// ## Asking for repeats

test "one text asks for what several uploads lack, and names a part once" {
  var state = State.new()
  expect send(edit state, "ASK {ama}") == "OK 0"

  receive_parts(edit state, 0s, upload(7, pages("a", 4)), [1, 4])
  receive_parts(edit state, 24h, upload(7, pages("b", 4)), [1, 2])
  receive_parts(edit state, 48h, upload(9, pages("c", 2)), [2])
  expect send(edit state, "ASK {ama}") == "OK 1\ngsm7 \"?BwQCwAAACQIBAAAA\""
  expect asked_for(edit state) == [(7, 4, 2), (7, 4, 3), (7, 4, 4), (9, 2, 1)]
}

test "a later backup that arrives whole adds nothing to the request for an earlier one" {
  var state = State.new()
  receive_parts(edit state, 0s, upload(7, pages("a", 3)), [1, 3])
  receive_parts(edit state, 168h, upload(7, pages("b", 3)), [1, 2, 3])
  expect asked_for(edit state) == [(7, 3, 2)]
}

test "all of an ambiguous upload is asked for" {
  var state = State.new()
  receive_parts(edit state, 0s, upload(7, pages("a", 3)), [1, 2])
  receive_parts(edit state, 24h, upload(7, pages("b", 3)), [3])
  expect asked_for(edit state) == [(7, 3, 1), (7, 3, 2), (7, 3, 3)]
}

test "repeats of more books than a slot holds are known, and don't crowd out the one that's wanted" {
  books = each(17, 18, 40)
  var state = State.new()
  uploads = List.filled_by(books + 1, week => upload(7, pages("week {week}", 2)))
  for week in 0..books {
    receive_parts(edit state, 168h * week, uploads[week], [1, 2])
  }

  receive_parts(edit state, 168h * books, uploads[books], [2])
  expect asked_for(edit state) == [(7, 2, 1)]

  later = 168h * (books + 1)
  for week in 0..books {
    expect receive(edit state, later + 5s * week, uploads[week][0]) == "OK known"
  }

  expect pending_lines(edit state).size == 1
  expect receive(edit state, later + 1h, uploads[books][0]) == "OK joined {books + 1}"
  for texts in uploads {
    expect receive(edit state, later + 2h, texts[1]) == "OK known"
  }

  expect pending_lines(edit state).is_empty()
}

test "repeats of many books don't push out a pending upload's part that's also in a book" {
  var state = State.new()
  uploads = List.filled_by(20, week => upload(7, pages("week {week}", 3)))
  for week, texts in uploads { receive_parts(edit state, 168h * week, texts, [1, 2, 3]) }

  receive_parts(edit state, 168h * 20, upload(7, pages("week 19", 1) + pages("new", 2)), [1, 3])
  listed = pending_lines(edit state)
  expect listed == ["7 3 2027-05-21T00:00:00.000Z missing 2"]

  for week in 0..19 {
    receive_parts(edit state, 168h * 21 + 1m * week, uploads[week], [1])
  }

  expect pending_lines(edit state) == listed
}

test "an upload that lacks just its closing fragment is joined by it, whatever came between" {
  var state = State.new()
  uploads = List.filled_by(8, week => upload(7, pages("week {week}", 6)))
  for week, texts in uploads { receive_parts(edit state, 168h * week, texts, all_parts(6)) }

  texts = upload(7, pages("week 0", 1) + pages("new", 5))
  receive_parts(edit state, 168h * 8, texts, all_parts(5))
  for part in 1..=5 {
    for week in 1..8 {
      receive_parts(edit state, 168h * 9 + 24h * part + 1m * week, uploads[week], [part])
    }
  }

  expect pending_lines(edit state) == ["7 6 2027-02-26T00:00:00.000Z missing 6"]
  expect receive(edit state, 168h * 10, texts[5]) == "OK joined 9"
}

test "a lost part that's also in a book isn't asked for forever" {
  var state = State.new()
  books = List.filled_by(3, week => pages("week {week}", 1) + ["Members. ", "Total {week}"])
  uploads = books.map(pieces => upload(7, pieces))
  receive_parts(edit state, 0s, uploads[0], [1, 2, 3])
  receive_parts(edit state, 168h, uploads[1], [1])
  receive_parts(edit state, 336h, uploads[2], [3])
  expect asked_for(edit state) == [(7, 3, 2)]

  for day in 0..3 { answer_request(edit state, 360h + 24h * day, uploads) }
  expect_recovered(edit state, books)
}

// The bits of `shared` choose the parts that all three backups have in common, and those of
// `arrived` choose their fragments that get through.
test "whatever three short backups share and lose, answering the requests settles them" {
  (shared, arrived) = (each(0..8), each(0..512))
  books = List.filled_by(3, week => List.filled_by(3, at => {
    pages(if (shared >> at) % 2 == 1 { "all" } else { "week {week}" }, 3)[at]
  }))

  var state = State.new(), heard_of = List<Text>()
  uploads = books.map(pieces => upload(7, pieces))
  for week, texts in uploads {
    parts = all_parts(3).filter(part => (arrived >> (3 * week + part - 1)) % 2 == 1)
    receive_parts(edit state, 168h * week, texts, parts)
    if parts.any(part => uploads.count(other => other.has(texts[part - 1])) == 1) {
      heard_of.push(books[week].join(""))
    }
  }

  for day in 0..4 { answer_request(edit state, 360h + 24h * day, uploads) }
  expect asked_for(edit state).is_empty()
  expect heard_of.all(text => saved_texts(state).has(text))
  expect saved_texts(state).all(text => books.any(pieces => pieces.join("") == text))
}

// The lost parts come back one at a time, but they look like repeats of those books, and the search
// has too many other books' parts to try before them.
test "lost parts that are also in old books are placed once they come with the closing fragment" {
  var state = State.new()
  old_uploads = List.filled_by(16, week => upload(7, pages("week {week}", 5)))
  for week, texts in old_uploads { receive_parts(edit state, 168h * week, texts, all_parts(5)) }

  pieces = List.filled_by(3, at => pages("week {at + 8}", 3)[at]) + pages("new", 2)
  texts = upload(7, pieces)
  receive_parts(edit state, 168h * 16, texts, [4, 5])
  for part in 1..=3 {
    for week in 0..16 {
      receive_parts(edit state, 168h * (16 + part) + 1m * week, old_uploads[week], [part])
    }

    receive_parts(edit state, 168h * (16 + part) + 1m * 16, texts, [part])
  }

  expect pending_lines(edit state) == ["7 5 2027-04-23T00:00:03.000Z missing 1-3"]
  expect asked_for(edit state) == [(7, 5, 1), (7, 5, 2), (7, 5, 3), (7, 5, 5)]

  answer_request(edit state, 168h * 50, old_uploads + [texts])
  expect send(edit state, "BOOK {ama} 17") == "OK \"{pieces.join("")}\""
}

// ## Strays

const garbled_stray = "7 3 2027-01-04T10:00:05.000Z stray 2"
const recut_a: List<Text> = ["070103Ama ", "0702035. Kɔkɔ 8. ", "070303Yaw 2.6593e4b5"]

fn state_with_a_stray() -> State {
  var state = State.new()
  expect receive_on(edit state, 4, garbled_a) == "OK pending"
  expect pending_lines(edit state) == ["7 3 2027-01-04T10:00:00.000Z ambiguous"]
  expect send(edit state, "ASK {ama}") == "OK 1\ngsm7 \"?BwMBwAAA\""
  expect receive_on(edit state, 5, upload_a) == "OK known"
  expect send(edit state, "BOOKS {ama}") == "OK 1\n1 2027-01-04T10:00:00.000Z 23"
  state
}

test "a garbled part of a saved book is a stray, which isn't asked about and can be dropped" {
  var state = state_with_a_stray()
  expect_unasked(edit state, [garbled_stray])
  expect send(edit state, "DROP {ama} 7 3") == "OK 1"
  expect pending_lines(edit state).is_empty()
}

test "a stray belongs to no upload, but can still go into a book" {
  var state = state_with_a_stray()
  expect receive_on(edit state, 11, upload_b[..2]) == "OK pending"
  expect pending_lines(edit state) == [garbled_stray, "7 3 2027-01-11T10:00:00.000Z missing 3"]
  expect send(edit state, "ASK {ama}") == "OK 1\ngsm7 \"?BwMDAAAA\""

  expect receive_on(edit state, 12, ["070303Esi 1.9046f5af"]) == "OK joined 2"
  expect send(edit state, "BOOK {ama} 2") == `OK "Ama 5. K?k? 8. Esi 1."`
  expect pending_lines(edit state) == ["7 3 2027-01-11T10:00:00.000Z missing 3"]
}

test "a garbled closing fragment of a saved book is a stray" {
  var state = State.new()
  start: List<Text> = ["070103Ama 5. ", "070203Kofi 8. "]
  expect receive_on(edit state, 4, start + ["070303Y?da.584ca066"]) == "OK pending"
  expect receive_on(edit state, 5, start + ["070303Yɛda.584ca066"]) == "OK joined 1"
  expect_unasked(edit state, ["7 3 2027-01-04T10:00:10.000Z stray 3"])

  // It's listed after an earlier upload, and adds nothing to the request for that.
  earlier = upload(7, pages("earlier", 3))
  expect receive_on(edit state, 3, [earlier[0], earlier[2]]) == "OK pending"
  expect pending_lines(edit state)
    == ["7 3 2027-01-03T10:00:00.000Z missing 2", "7 3 2027-01-04T10:00:10.000Z stray 3"]
  expect asked_for(edit state) == [(7, 3, 2)]
}

test "a saved book that's sent again with other cuts leaves one line of strays" {
  var state = State.new()
  expect receive_on(edit state, 4, upload_a) == "OK joined 1"
  expect receive_on(edit state, 5, recut_a) == "OK known"
  expect_unasked(edit state, ["7 3 2027-01-05T10:00:00.000Z stray 1-2"])
}

test "a stray stays one, however many books follow" {
  var state = state_with_a_stray()
  for day in 6..26 {
    expect receive_on(edit state, day, upload(7, pages("day {day}", 3))) == "OK joined {day - 4}"
    expect_unasked(edit state, [garbled_stray])
  }
}

test "a stray is known for one when it arrives many books late" {
  var state = State.new()
  expect receive_on(edit state, 4, [garbled_a[0], garbled_a[2]]) == "OK pending"
  expect receive_on(edit state, 5, [upload_a[1]]) == "OK joined 1"
  receive_many_books(edit state, 6)
  expect receive_on(edit state, 4, [garbled_a[1]]) == "OK pending"
  expect receive_on(edit state, 30, ["070303Y?w 2.6593e4b5"]) == "OK pending"
  expect_unasked(edit state, [garbled_stray, "7 3 2027-01-30T10:00:10.000Z stray 3"])
}

test "an upload that was sent just before a book doesn't turn into a stray as more follow" {
  var state = State.new()
  receive_parts(edit state, 0s, upload(7, pages("cut short", 3)), [1])
  receive_parts(edit state, 1m, upload_a, [1, 2, 3])
  receive_many_books(edit state, 6)
  expect pending_lines(edit state) == ["7 3 2027-01-01T00:00:00.000Z missing 2-3"]
}

test "a book makes no strays under another reference or part count" {
  var state = State.new()
  expect receive_on(edit state, 4, upload_a) == "OK joined 1"
  if each(false, true) { receive_many_books(edit state, 6) }
  expect receive_on(edit state, 5, ["070202Yaw 2.6593e4b5", "080303Yaw 2.6593e4b5"]) == "OK pending"
  expect asked_for(edit state) == [(7, 2, 1), (8, 3, 1), (8, 3, 2)]
}

// ## Fragments with the same time

test "an unfinished upload is still asked for once the fragment that came after it is let go" {
  var state = State.new()
  expect receive_on(edit state, 4, ["070102Kofi ", "070102Ama ", "0702025. ddd3426b"])
    == "OK joined 1"
  for day in 5..=20 {
    expect receive_on(edit state, day, upload(7, ["week {day}", "."])) == "OK joined {day - 3}"
    expect pending_lines(edit state) == ["7 2 2027-01-04T10:00:00.000Z missing 2"]
    expect send(edit state, "ASK {ama}") == "OK 1\ngsm7 \"?BwICAAAA\""
  }
}

test "a stray stays one, however often the fragment that came after its closing one is repeated" {
  var state = State.new()
  esi: List<Text> = ["070303Esi 1.34cd5477"]
  expect receive_on(edit state, 4, garbled_a + esi) == "OK pending"
  expect receive_on(edit state, 5, upload_a) == "OK known"
  for day in 6..=22 {
    expect receive_on(edit state, day, esi) == "OK pending"
    lines = pending_lines(edit state)
    expect lines.size == 2 and lines[0] == garbled_stray and lines[1].ends_with("missing 1-2")
    expect send(edit state, "ASK {ama}") == "OK 1\ngsm7 \"?BwMBgAAA\""
  }
}

test "a fragment that's passed again after it was let go keeps its place" {
  var state = State.new()
  (first, second) = each(("Ama ", "Kofi "), ("plumless", "buckeroo"))
  expect receive_on(edit state, 3, upload(7, [first, "1."])) == "OK joined 1"
  expect receive_on(edit state, 4, ["070102{first}"]) == "OK known"
  expect receive_on(edit state, 4, ["070102{second}", upload(7, [first, "1."])[1]]) == "OK known"
  for day in 5..45 {
    expect receive_on(edit state, day, upload(7, ["week {day}", "."])) == "OK joined {day - 3}"
    if day == 25 {
      expect receive_on(edit state, 4, ["070102{first}"]) == "OK known"
    }

    expect_unasked(edit state, ["7 2 2027-01-04T10:00:00.000Z stray 1"])
  }
}

test "later books add nothing to a request once their closing fragments are let go" {
  var state = State.new()
  expect receive_on(edit state, 4, upload(7, pages("cut short", 2))[1..]) == "OK pending"
  for day in 5..30 {
    texts = upload(7, pages("day {min(day, 10)}", 2))
    expect receive_on(edit state, day, if day <= 10 { texts } else { texts[1..] }).starts_with("OK")
    expect asked_for(edit state) == [(7, 2, 1)]
  }
}

// ## A book's time

test "a backup isn't dated by a piece that it shares with an unfinished upload" {
  var state = State.new()
  expect receive_on(edit state, 4, upload_a[..2]) == "OK pending"
  expect receive_on(edit state, 11, upload_b) == "OK joined 1"
  expect receive_on(edit state, 12, upload_a[2..]) == "OK joined 2"
  expect send(edit state, "BOOKS {ama}")
    == "OK 2\n1 2027-01-11T10:00:00.000Z 23\n2 2027-01-04T10:00:05.000Z 23"
}

test "a backup isn't dated by another upload's piece, however many books came between" {
  var state = State.new()
  expect receive_on(edit state, 3, upload_a) == "OK joined 1"
  _ = receive_on(edit state, 4, [upload_b[1], upload_a[each(0, 2)]])
  receive_many_books(edit state, 6)
  expect receive_on(edit state, 30, upload(7, ["Esi 1. ", "Kɔkɔ 9. ", "Yaw 4."])) == "OK joined 22"
  expect send(edit state, "BOOKS {ama}").ends_with("22 2027-01-30T10:00:00.000Z 23")
}

fn time_of_book(state: State, number: Int) -> Text { time.format(state.book((ama, number)).sent) }

test "a backup keeps its date however often it's repeated, but for the copies that are dropped" {
  (drop, day_of_book, newest) = each(
    ("8 3", "04", "34cd5477"),
    ("7 3 2027-01-08T00:00:00Z", "08", "34cd5477"),
    ("7 3", "29", "6593e4b5"),
  )

  var state = State.new()
  for day in 4..=28 {
    expect receive_on(edit state, day, garbled_a) == "OK pending"
    if day == 11 {
      expect receive_on(edit state, day, esi_book) == "OK joined 1"
    }
  }

  expect send(edit state, "DROP {ama} {drop}").starts_with("OK")
  expect receive_on(edit state, 29, upload_a).starts_with("OK")
  expect time_of_book(state, 2) == "2027-01-{day_of_book}T10:00:00.000Z"
  expect send(edit state, "RECEIPT {ama}") == receipt_for(newest)
}

// Sends texts five seconds apart, from 10:00 on this day.
fn receive_run(edit state: State, day: Int, texts: [Text]) {
  for at, text in texts {
    expect receive(edit state, 24h * (day - 1) + 10h + 5s * at, text).starts_with("OK")
  }
}

test "six backups that are repeated together each keep their date" {
  var state = State.new()
  texts = List.filled_by(6, k => upload(7, ["Ama {k}. ", "Kɔkɔ {k}. ", "Yaw 2."])).join([])
  garbled = texts.map(text => text.replace("ɔ", "?"))
  for k in 0..6 { receive_run(edit state, 4 + k, garbled[3 * k..3 * k + 3]) }
  expect receive_on(edit state, 11, esi_book) == "OK joined 1"
  for day in 12..=13 { receive_run(edit state, day, garbled) }
  receive_run(edit state, 14, texts)

  for k in 0..6 {
    expect time_of_book(state, 2 + k) == "2027-01-0{4 + k}T10:00:00.000Z"
  }

  expect send(edit state, "RECEIPT {ama}") == receipt_for("34cd5477")
}

test "a book isn't dated by a copy of another text with the same checksum" {
  var state = State.new()
  expect receive_on(edit state, 4, upload(7, ["plumless"])) == "OK joined 1"
  for day in 5..25 { _ = receive_on(edit state, day, upload(7, ["week {day}"])) }
  expect receive_on(edit state, 25, upload(7, ["buckeroo"])) == "OK joined 22"
  expect time_of_book(state, 22) == "2027-01-25T10:00:00.000Z"
}

// ## Additions

test "each addition makes a book of its own, unless the phone has that one already" {
  var state = state_with_week_1()
  expect receive_on(edit state, 11, week_2[..1]) == "OK pending"
  expect receive_on(edit state, 11, week_2[1..]) == "OK joined 2"
  expect receive_on(edit state, 18, week_3) == "OK joined 3"
  expect send(edit state, "BOOK {ama} 3") == `OK "Ama 5. Kɔkɔ 8. Yaw 2."`
  expect send(edit state, "BOOK {ama} 1") == `OK "Ama 5. "`
  expect send(edit state, "BOOKS {ama}").lines()[1..] == [
    "1 2027-01-04T10:00:00.000Z 7",
    "2 2027-01-11T10:00:00.000Z 17",
    "3 2027-01-18T10:00:00.000Z 23",
  ]

  expect send(edit state, "RECEIPT {ama}") == receipt_for("6593e4b5")
  expect receive_on(edit state, 18, week_3) == "OK known"
  expect receive_on(edit state, 19, ["+040101ddd3426bddd3426b"]) == "OK joined 1"
  expect send(edit state, "RECEIPT {ama}") == receipt_for("ddd3426b")
}

test "an addition's time is raised to its base's, as that stands at the join" {
  var state = state_with_week_1()
  expect receive_on(edit state, 19, upload(9, ["Ama 5. "])) == "OK joined 1"
  expect receive_on(edit state, 11, week_2) == "OK joined 2"
  expect receive_on(edit state, 25, upload(10, ["Ama 5. "])) == "OK joined 1"
  expect send(edit state, "BOOKS {ama}").ends_with("2 2027-01-19T10:00:00.000Z 17")
}

test "a garbled addition is asked for again, and leaves a stray, however many follow" {
  var state = state_with_week_1()
  expect receive_on(edit state, 11, ["020102K?k? ", week_2[1]]) == "OK pending"
  expect pending_lines(edit state) == ["2 2 2027-01-11T10:00:00.000Z ambiguous"]
  expect send(edit state, "ASK {ama}") == "OK 1\ngsm7 \"?AgIBgAAA\""
  expect receive_on(edit state, 12, week_2[..1]) == "OK joined 2"
  for day in 13..33 {
    expect_unasked(edit state, ["2 2 2027-01-11T10:00:00.000Z stray 1"])
    texts = addition(2, "Ama 5. ", pages("day {day}", 2))
    expect receive_on(edit state, day, texts) == "OK joined {day - 10}"
  }

  // The slot has let this go, and only the very same fragment is known.
  expect receive_on(edit state, 40, week_2[1..]) == "OK known"
  expect receive_on(edit state, 41, ["0202028. 8068b804"]) == "OK pending"
  expect receive_on(edit state, 42, ["+0202028. 000000008068b804"]) == "OK pending"
}

test "an addition shares a reference with a whole upload, and a book can be a base twice" {
  var state = state_with_week_1()
  expect receive_on(edit state, 11, week_2[..1]) == "OK pending"
  expect receive_on(edit state, 12, ["020102Esi "]) == "OK pending"
  expect receive_on(edit state, 13, week_2[1..]) == "OK joined 2"
  expect receive_on(edit state, 14, ["0202021.34cd5477"]) == "OK joined 3"
  expect receive_on(edit state, 15, ["+040101Yaw 2.ddd3426b30a265be"]) == "OK joined 4"
  expect saved_texts(state) == ["Ama 5. ", "Ama 5. Kɔkɔ 8. ", "Esi 1.", "Ama 5. Yaw 2."]
}

test "an addition is ambiguous if two books have its base's checksum" {
  var state = State.new()
  expect receive_on(edit state, 4, ["010101plumless4ddb0c25"]) == "OK joined 1"
  expect receive_on(edit state, 4, ["020101buckeroo4ddb0c25"]) == "OK joined 2"
  expect receive_on(edit state, 11, ["+030101 5.4ddb0c253ad9909d"]) == "OK pending"
  expect pending_lines(edit state) == ["3 1 2027-01-11T10:00:00.000Z ambiguous"]
}

test "an addition is ambiguous if two texts agree with it" {
  var state = state_with_week_1()
  expect receive_on(edit state, 11, ["070102buckeroo"]) == "OK pending"
  expect receive_on(edit state, 12, addition(7, "Ama 5. ", ["plumless", "!"])) == "OK pending"
  expect pending_lines(edit state).has("7 2 2027-01-12T10:00:00.000Z ambiguous")
}

test "a base has to be saved, even if it's the empty book" {
  var state = State.new()
  expect receive_on(edit state, 4, addition(7, "", ["Ama 5. "])) == "OK pending"
  expect saved_texts(state).is_empty()
  expect receive_on(edit state, 5, upload(8, [""])) == "OK joined 1 2"
}

test "a base joins the additions that were waiting for it, and those that add to them" {
  var state = State.new()
  expect receive_on(edit state, 18, week_3) == "OK pending"
  expect receive_on(edit state, 11, week_2) == "OK pending"
  expect send(edit state, text_request(kofi, 0s, week_1[0])) == "OK joined 1"
  expect saved_texts(state).is_empty()

  expect receive_on(edit state, 19, week_1) == "OK joined 1 2 3"
  expect state.map_books(ama, (_, book) => "{book.sent}").all(sent => sent.contains("19T10:00:00"))
  expect pending_lines(edit state).is_empty()
  expect send(edit state, "RECEIPT {ama}") == receipt_for("6593e4b5")
}

test "of several additions to a late base, the last that was sent makes the newest book" {
  var state = State.new()
  expect receive_on(edit state, 18, addition(0, "Ama 5. ", ["Yaw 2."])) == "OK pending"
  expect receive_on(edit state, 11, addition(255, "Ama 5. ", ["Esi 1."])) == "OK pending"
  expect receive_on(edit state, 5, addition(254, "Ama 5. ", [""])) == "OK pending"
  expect receive_on(edit state, 19, week_1) == "OK joined 1 1 2 3"
  expect send(edit state, "RECEIPT {ama}") == receipt_for("30a265be")
}

test "a base completes a slot full of its own additions" {
  var state = State.new()
  for week in reverse 1..=16 {
    expect receive_on(edit state, week, addition(7, "x".repeat(week), ["x"])) == "OK pending"
  }

  expect receive_on(edit state, 17, addition(7, "x".repeat(17), ["x"])) == "ERR full"
  expect receive_on(edit state, 18, upload(7, ["x"]))
    == "OK joined {all_parts(17).map(n => "{n}").join(" ")}"
  expect saved_texts(state) == all_parts(17).map(size => "x".repeat(size))
}

test "two books with one checksum that are joined at once are neither of them a base" {
  var state = State.new()
  twins = addition(7, "Ama 5. ", ["plumless"]) + addition(9, "Ama 5. ", ["buckeroo"])
  expect receive_on(edit state, 11, twins) == "OK pending"
  expect receive_on(edit state, 18, addition(each(7..=9), "Ama 5. buckeroo", ["!"])) == "OK pending"
  expect receive_on(edit state, 4, week_1) == "OK joined 1 2 3"
}

test "an addition's closing fragment is held and asked about like any other" {
  var state = State.new()
  expect receive_on(edit state, 11, ["+0202028. ddd3426b8068b804"]) == "OK pending"
  expect pending_lines(edit state) == ["2 2 2027-01-11T10:00:05.000Z missing 1"]
  expect asked_for(edit state) == [(2, 2, 1)]
  expect send(edit state, "DROP {ama} 2 2") == "OK 1"
}

// ## Additions that no repeat could help

test "an addition is asked for while it lacks parts, and then waits for its base" {
  var state = State.new()
  third = "3 1 2027-01-18T10:00:00.000Z waiting 8068b804"
  expect receive_on(edit state, 18, week_3) == "OK pending"
  expect receive_on(edit state, 11, week_2[1..]) == "OK pending"
  expect pending_lines(edit state) == ["2 2 2027-01-11T10:00:05.000Z missing 1", third]
  expect send(edit state, "ASK {ama}") == "OK 1\ngsm7 \"?AgIBAAAA\""

  expect receive_on(edit state, 11, week_2[..1]) == "OK pending"
  expect send(edit state, text_request(kofi, 0s, week_1[0])) == "OK joined 1"
  expect_unasked(edit state, ["2 2 2027-01-11T10:00:00.000Z waiting ddd3426b", third])
  expect send(edit state, "RECEIPT {ama}") == "OK 0"
}

test "a waiting addition can be dropped" {
  var state = State.new()
  expect receive_on(edit state, 11, week_2) == "OK pending"
  expect send(edit state, "DROP {ama} 2 2") == "OK 2"
  expect receive_on(edit state, 4, week_1) == "OK joined 1"
}

test "a garbled addition waits for its base, and is asked for once that's saved" {
  var state = State.new()
  expect receive_on(edit state, 11, ["020102K?k? ", week_2[1]]) == "OK pending"
  expect_unasked(edit state, ["2 2 2027-01-11T10:00:00.000Z waiting ddd3426b"])
  expect receive_on(edit state, 4, week_1) == "OK joined 1"
  expect pending_lines(edit state) == ["2 2 2027-01-11T10:00:00.000Z ambiguous"]
  expect asked_for(edit state) == [(2, 2, 1), (2, 2, 2)]
}

test "an addition that two texts agree with waits for its base too" {
  var state = State.new()
  texts = addition(7, "Ama 5. ", ["plumless", "!"])
  for day, text in ["070102buckeroo", texts[0], texts[1]] {
    expect receive_on(edit state, 11 + day, [text]) == "OK pending"
  }

  expect pending_lines(edit state)
    == ["7 2 2027-01-11T10:00:00.000Z missing 2", "7 2 2027-01-12T10:00:00.000Z waiting ddd3426b"]
}

test "a waiting addition is told from the upload that came between its parts" {
  var state = State.new()
  for day, text in [week_2[0], "020102Esi ", week_2[1]] {
    expect receive_on(edit state, 11 + day, [text]) == "OK pending"
  }

  expect pending_lines(edit state)
    == ["2 2 2027-01-11T10:00:00.000Z waiting ddd3426b", "2 2 2027-01-12T10:00:00.000Z missing 2"]
}

test "with no base, an addition whose parts came apart and don't agree is asked for" {
  var state = State.new()
  expect receive_on(edit state, 11, ["020102K?k? "]) == "OK pending"
  expect receive_on(edit state, 12, week_2[1..]) == "OK pending"
  expect pending_lines(edit state) == ["2 2 2027-01-11T10:00:00.000Z ambiguous"]
  expect asked_for(edit state) == [(2, 2, 1), (2, 2, 2)]
}

test "a base that lost its end isn't hidden by an addition that lost its beginning" {
  var state = State.new()
  base = upload(2, ["Ama ", "5. "])
  expect receive_on(edit state, 4, base[..1]) == "OK pending"
  expect receive_on(edit state, 11, week_2[1..]) == "OK pending"
  answer_request(edit state, 24h * 12, [base, week_2])
  expect saved_texts(state) == ["Ama 5. ", "Ama 5. Kɔkɔ 8. "]
}

test "a base isn't hidden by its repeat that came together with an addition's" {
  var state = State.new()
  base = upload(2, ["Ama ", "5. "])
  expect receive_on(edit state, 4, base[..1]) == "OK pending"
  expect receive_on(edit state, 11, week_2[1..]) == "OK pending"
  expect receive_on(edit state, 12, [base[0], week_2[1]]) == "OK pending"
  for day in 13..15 { answer_request(edit state, 24h * day, [base, week_2]) }
  expect saved_texts(state) == ["Ama 5. ", "Ama 5. Kɔkɔ 8. "]
}

test "repeats of waiting additions aren't asked about, however they're mixed" {
  var state = State.new()
  first = addition(7, "a", pages("first", 3))
  second = addition(7, "b", pages("second", 3))
  expect receive_on(edit state, 4, first) == "OK pending"
  expect receive_on(edit state, 5, second) == "OK pending"
  listed = pending_lines(edit state)
  expect receive_on(edit state, 6, [first[0], second[1]]) == "OK pending"
  expect_unasked(edit state, listed)
}

test "what came with a waiting addition's closing fragment isn't asked about after that's let go" {
  var state = State.new()
  expect receive_on(edit state, 11, ["020102K?k? ", week_2[1]]) == "OK pending"
  for day in 12..32 { expect receive_on(edit state, day, week_2) == "OK pending" }
  expect_unasked(edit state, ["2 2 2027-01-11T10:00:00.000Z waiting ddd3426b"])
}

test "a waiting addition doesn't hide the same book when that's sent whole" {
  var state = State.new()
  whole = upload(2, ["Ama 5. ", "Kɔkɔ 8. "])
  expect receive_on(edit state, 11, week_2) == "OK pending"
  expect receive_on(edit state, 12, whole[1..]) == "OK pending"
  expect asked_for(edit state) == [(2, 2, 1)]
  expect receive_on(edit state, 13, whole[..1]) == "OK joined 1"
  expect_unasked(edit state, ["2 2 2027-01-11T10:00:00.000Z stray 1-2"])
}

// Returns the texts of an addition of seven parts to the book "A. ", or "B. " and so on.
fn lettered_addition(letter: Str) -> List<Text> {
  addition(7, "{letter.upper_ascii()}. ", List.filled_by(7, at => "{letter}{at + 1} "))
}

fn state_with_additions_in_scraps() -> State {
  var state = State.new()
  uploads = ["a", "b", "c", "d", "e"].map(letter => lettered_addition(letter))
  for days, scrap in tangled_scraps() {
    texts = scrap.map(((number, slot)) => uploads[number][slot])
    expect receive_on(edit state, 1 + days, texts) == "OK pending"
  }

  for base in ["A. ", "B. ", "E. "] {
    expect pending_lines(edit state).any(line => line.ends_with("waiting {checksum_of(base)}"))
  }

  state
}

test "a waiting addition that came in scraps among others is joined by its base, or a copy of it" {
  var state = state_with_additions_in_scraps()
  if each(false, true) {
    expect kofi_sends(edit state, 19, ["010101A. be701701"]) == "OK joined 1"
    expect send(edit state, "COPY {kofi} 1 {ama}") == "OK 1"
  } else {
    expect receive_on(edit state, 19, ["010101A. be701701"]) == "OK joined 1 2"
  }

  expect saved_texts(state) == ["A. ", "A. a1 a2 a3 a4 a5 a6 a7 "]
  expect send(edit state, "RECEIPT {ama}") == receipt_for("c969d824")
}

test "a waiting addition is joined by a base that has its reference and part count" {
  var state = state_with_additions_in_scraps()
  texts = upload(7, ["A", ".", " ", "", "", "", ""])
  expect receive_on(edit state, 19, each(texts, texts.reversed())) == "OK joined 1 2"
  expect send(edit state, "RECEIPT {ama}") == receipt_for("c969d824")
}

test "the way that's kept for a waiting addition goes when it's joined or dropped" {
  var state = State.new()
  id = PileId { phone: ama, reference: 2, count: 2 }
  expect receive_on(edit state, 11, week_2 + week_2) == "OK pending"
  expect state.history(id, state.pile(id)).waiting.size == 1

  request = each(request_on(4, week_1[0]), "DROP {ama} 2 2 2027-01-11T10:00:01Z")
  expect send(edit state, request)
    == if request.starts_with("DROP") { "OK 1" } else { "OK joined 1 2" }
  expect state.history(id, state.pile(id)).waiting.is_empty()
}

test "a waiting addition keeps a piece that it shares with a book, even from its own base" {
  var state = State.new()
  expect receive_on(edit state, 1, upload(7, ["Members. ", "1."])) == "OK joined 1"
  texts = addition(7, "Ama 5. ", ["Members. ", "2."])
  for days, text in texts { _ = receive_on(edit state, 2 + days, [text]) }

  // These fill the first slot, with books or with uploads that lost their ends.
  (others, parts) = each((15, 2), (16, 2), (30, 2), (16, 1))
  for day in 4..4 + others {
    _ = receive_on(edit state, day, upload(7, pages("day {day}", 2))[..parts])
  }

  base = upload(7, ["Ama ", "5. "])
  expect receive_on(edit state, 40, base[1..]) == "OK pending"
  expect pending_lines(edit state).any(line => line.ends_with("waiting ddd3426b"))
  expect receive_on(edit state, 40, base[..1]).starts_with("OK joined")
  expect saved_texts(state).last() == "Ama 5. Members. 2."
}

test "an addition that would make a book of over 100,000 bytes is oversize" {
  set_time_limit(120s)
  var state = state_with_the_largest_book()
  expect state.book((ama, 4)).text.size == 100_000
  oversize = "5 1 2027-01-11T10:00:00.000Z oversize"
  expect receive_on(edit state, 11, ["+050101xfe071171ab205038"]) == "OK pending"
  expect_unasked(edit state, [oversize])

  // A garbled one is asked for until it's known what it would make.
  texts = addition(6, "x".repeat(100_000), ["ɔ", ""])
  expect receive_on(edit state, 12, ["060102?", texts[1]]) == "OK pending"
  expect asked_for(edit state) == [(6, 2, 1), (6, 2, 2)]
  expect receive_on(edit state, 13, texts[..1]) == "OK pending"
  expect_unasked(edit state, [oversize, "6 2 2027-01-12T10:00:00.000Z oversize"])
}
