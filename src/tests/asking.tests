// What ASK wants repeated, and that the repeats settle it.
import ../helpers { ama, pages, upload }
import ../state { State }
import ./gateway {
  all_parts, answer_request, asked_for, expect_recovered, pending_lines, receive, receive_parts,
  saved_texts, send,
}

test "one text asks for what several uploads lack, and names a part once" {
  var state = State.new()
  expect send(edit state, "ASK {ama}") == "OK 0"

  receive_parts(edit state, 0s, upload(7, pages("a", 4)), [1, 4])
  receive_parts(edit state, 24h, upload(7, pages("b", 4)), [1, 2])
  receive_parts(edit state, 48h, upload(9, pages("c", 2)), [2])
  expect send(edit state, "ASK {ama}") == "OK 1\ngsm7 \"?BwQCwAAACQIBAAAA\""
  expect asked_for(edit state) == [(7, 4, 2), (7, 4, 3), (7, 4, 4), (9, 2, 1)]
}

test "a later backup that arrives whole adds nothing to the request for an earlier one" {
  var state = State.new()
  receive_parts(edit state, 0s, upload(7, pages("a", 3)), [1, 3])
  receive_parts(edit state, 168h, upload(7, pages("b", 3)), [1, 2, 3])
  expect asked_for(edit state) == [(7, 3, 2)]
}

test "all of an ambiguous upload is asked for" {
  var state = State.new()
  receive_parts(edit state, 0s, upload(7, pages("a", 3)), [1, 2])
  receive_parts(edit state, 24h, upload(7, pages("b", 3)), [3])
  expect asked_for(edit state) == [(7, 3, 1), (7, 3, 2), (7, 3, 3)]
}

test "repeats of more books than a slot holds are known, and don't crowd out the one that's wanted" {
  books = each(17, 18, 40)
  var state = State.new()
  uploads = List.filled_by(books + 1, week => upload(7, pages("week {week}", 2)))
  for week in 0..books {
    receive_parts(edit state, 168h * week, uploads[week], [1, 2])
  }

  receive_parts(edit state, 168h * books, uploads[books], [2])
  expect asked_for(edit state) == [(7, 2, 1)]

  later = 168h * (books + 1)
  for week in 0..books {
    expect receive(edit state, later + 5s * week, uploads[week][0]) == "OK known"
  }

  expect pending_lines(edit state).size == 1
  expect receive(edit state, later + 1h, uploads[books][0]) == "OK joined {books + 1}"
  for texts in uploads {
    expect receive(edit state, later + 2h, texts[1]) == "OK known"
  }

  expect pending_lines(edit state).is_empty()
}

test "repeats of many books don't push out a pending upload's part that's also in a book" {
  var state = State.new()
  uploads = List.filled_by(20, week => upload(7, pages("week {week}", 3)))
  for week, texts in uploads { receive_parts(edit state, 168h * week, texts, [1, 2, 3]) }

  receive_parts(edit state, 168h * 20, upload(7, pages("week 19", 1) + pages("new", 2)), [1, 3])
  listed = pending_lines(edit state)
  expect listed == ["7 3 2027-05-21T00:00:00.000Z missing 2"]

  for week in 0..19 {
    receive_parts(edit state, 168h * 21 + 1m * week, uploads[week], [1])
  }

  expect pending_lines(edit state) == listed
}

test "an upload that lacks just its closing fragment is joined by it, whatever came between" {
  var state = State.new()
  uploads = List.filled_by(8, week => upload(7, pages("week {week}", 6)))
  for week, texts in uploads { receive_parts(edit state, 168h * week, texts, all_parts(6)) }

  texts = upload(7, pages("week 0", 1) + pages("new", 5))
  receive_parts(edit state, 168h * 8, texts, all_parts(5))
  for part in 1..=5 {
    for week in 1..8 {
      receive_parts(edit state, 168h * 9 + 24h * part + 1m * week, uploads[week], [part])
    }
  }

  expect pending_lines(edit state) == ["7 6 2027-02-26T00:00:00.000Z missing 6"]
  expect receive(edit state, 168h * 10, texts[5]) == "OK joined 9"
}

test "a lost part that's also in a book isn't asked for forever" {
  var state = State.new()
  books = List.filled_by(3, week => pages("week {week}", 1) + ["Members. ", "Total {week}"])
  uploads = books.map(pieces => upload(7, pieces))
  receive_parts(edit state, 0s, uploads[0], [1, 2, 3])
  receive_parts(edit state, 168h, uploads[1], [1])
  receive_parts(edit state, 336h, uploads[2], [3])
  expect asked_for(edit state) == [(7, 3, 2)]

  for day in 0..3 { answer_request(edit state, 360h + 24h * day, uploads) }
  expect_recovered(edit state, books)
}

// The bits of `shared` choose the parts that all three backups have in common, and those of
// `arrived` choose their fragments that get through.
test "whatever three short backups share and lose, answering the requests settles them" {
  (shared, arrived) = (each(0..8), each(0..512))
  books = List.filled_by(3, week => List.filled_by(3, at => {
    pages(if (shared >> at) % 2 == 1 { "all" } else { "week {week}" }, 3)[at]
  }))

  var state = State.new(), heard_of = List<Text>()
  uploads = books.map(pieces => upload(7, pieces))
  for week, texts in uploads {
    parts = all_parts(3).filter(part => (arrived >> (3 * week + part - 1)) % 2 == 1)
    receive_parts(edit state, 168h * week, texts, parts)
    if parts.any(part => uploads.count(other => other.has(texts[part - 1])) == 1) {
      heard_of.push(books[week].join(""))
    }
  }

  for day in 0..4 { answer_request(edit state, 360h + 24h * day, uploads) }
  expect asked_for(edit state).is_empty()
  expect heard_of.all(text => saved_texts(state).has(text))
  expect saved_texts(state).all(text => books.any(pieces => pieces.join("") == text))
}

// The lost parts come back one at a time, but they look like repeats of those books, and the search
// has too many other books' parts to try before them.
test "lost parts that are also in old books are placed once they come with the closing fragment" {
  var state = State.new()
  old_uploads = List.filled_by(16, week => upload(7, pages("week {week}", 5)))
  for week, texts in old_uploads { receive_parts(edit state, 168h * week, texts, all_parts(5)) }

  pieces = List.filled_by(3, at => pages("week {at + 8}", 3)[at]) + pages("new", 2)
  texts = upload(7, pieces)
  receive_parts(edit state, 168h * 16, texts, [4, 5])
  for part in 1..=3 {
    for week in 0..16 {
      receive_parts(edit state, 168h * (16 + part) + 1m * week, old_uploads[week], [part])
    }

    receive_parts(edit state, 168h * (16 + part) + 1m * 16, texts, [part])
  }

  expect pending_lines(edit state) == ["7 5 2027-04-23T00:00:03.000Z missing 1-3"]
  expect asked_for(edit state) == [(7, 5, 1), (7, 5, 2), (7, 5, 3), (7, 5, 5)]

  answer_request(edit state, 168h * 50, old_uploads + [texts])
  expect send(edit state, "BOOK {ama} 17") == "OK \"{pieces.join("")}\""
}
