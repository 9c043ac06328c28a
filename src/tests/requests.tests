// Rejecting a request, joining a simple upload, and reading its book back.
import ../helpers { ama, kofi, text_request, upload }
import ../state { State }
import ./gateway { receive, send }

test "a rejected request is told why" {
  var state = State.new()
  for (line, rejection) in [
    ("", "unknown"),
    ("books {ama}", "unknown"),
    ("BOOKS", "bad"),
    ("BOOKS {ama} 1", "bad"),
    ("BOOKS 0201234567", "bad"),
    ("BOOKS +0233201234567", "bad"),
    ("BOOKS +1234567890123456", "bad"),
    ("RECEIPT", "bad"),
    ("RECEIPT {ama} 1", "bad"),
    ("DROP {ama} 7", "bad"),
    ("DROP {ama} 256 2", "bad"),
    ("DROP {ama} 7 0", "bad"),
    ("DROP {ama} 7 2 ", "bad"),
    ("DROP {ama} 7 2 2027-01-19", "bad"),
    ("DROP {ama} 7 2 2027-01-19T10:00:00Z 1", "bad"),
    ("BOOK {ama} one", "bad"),
    ("BOOK {ama} 1", "missing"),
    ("SEND {ama}", "bad"),
    ("SEND {ama} 0", "missing"),
    ("SEND {ama} 2 x", "bad"),
    ("SEND {ama} 2 1 1", "bad"),
    ("BOOK {ama} 2 1", "bad"),
    ("TEXT {ama} 2027-01-04T10:00:00Z", "bad"),
    ("TEXT {ama} Monday \"070102a\"", "bad"),
    ("TEXT {ama} 2027-01-04T10:00:00Z 070102a", "bad"),
    ("TEXT {ama} 2027-01-04T10:00:00Z \"070102\\ud83d\"", "bad"),
    ("TEXT {ama} 2027-01-04T10:00:00Z \"Call me back\"", "fragment"),
    (text_request(ama, 0s, "+020102Kɔkɔ "), "fragment"),
    (text_request(ama, 0s, "+010101ddd3426b"), "fragment"),
    (text_request(ama, 0s, "+070101" + "a".repeat(154)), "long"),
    (text_request(ama, 0s, "070102" + "a".repeat(155)), "long"),
    (text_request(ama, 0s, "070102" + "ɛ".repeat(65)), "long"),
  ] {
    expect send(edit state, line) == "ERR {rejection}"
  }
}

test "any line gets a reply" (name: Text, arguments: Text) {
  var state = State.new()
  expect not send(edit state, "{each(name, "TEXT {ama}", "BOOK", "COPY {ama}")} {arguments}")
    .is_empty()
}

test "a book is read back with its letters, spaces and line breaks" {
  var state = State.new()
  expect receive(edit state, 0s, upload(7, [" Ɛkɔ \"5\"\nAma "])[0]) == "OK joined 1"
  expect send(edit state, "BOOK {ama} 1") == `OK " Ɛkɔ \"5\"\nAma "`
  expect send(edit state, "BOOKS {ama}") == "OK 1\n1 2027-01-01T00:00:00.000Z 15"
}

test "each phone has its own books, and one that's sent twice is kept once" {
  var state = State.new()
  expect receive(edit state, 0s, upload(7, ["week 1"])[0]) == "OK joined 1"
  expect receive(edit state, 1h, upload(8, ["week 1"])[0]) == "OK joined 1"
  expect send(edit state, "BOOKS {kofi}") == "OK 0"
  expect send(edit state, "BOOK {kofi} 1") == "ERR missing"
  expect send(edit state, text_request(kofi, 0s, upload(7, ["other"])[0])) == "OK joined 1"
}

// These two words have the same CRC-32.
test "different books with the same checksum are both kept" {
  var state = State.new()
  expect receive(edit state, 0s, upload(7, ["plumless"])[0]) == "OK joined 1"
  expect receive(edit state, 0s, upload(7, ["buckeroo"])[0]) == "OK joined 2"
}

test "fragments are sorted by phone, reference and part count" {
  var state = State.new()
  texts = upload(7, ["Ama ", "ɔdɔ"])
  expect receive(edit state, 1m, texts[1]) == "OK pending"
  expect send(edit state, text_request(kofi, 0s, texts[0])) == "OK pending"
  expect receive(edit state, 0s, upload(8, ["Ama ", "ɔdɔ"])[0]) == "OK pending"
  expect receive(edit state, 0s, upload(7, ["Ama ", "ɔ", "dɔ"])[0]) == "OK pending"

  expect receive(edit state, 0s, texts[0]) == "OK joined 1"
  expect send(edit state, "BOOKS {ama}") == "OK 1\n1 2027-01-01T00:00:00.000Z 9"
  for text in texts { expect receive(edit state, 72h, text) == "OK known" }
}

test "one fragment can complete two books" {
  var state = State.new()
  expect receive(edit state, 0s, upload(7, ["Week 1. ", "5"])[1]) == "OK pending"
  expect receive(edit state, 24h, upload(7, ["Week 1. ", "5 8"])[1]) == "OK pending"
  expect receive(edit state, 24h, "070102Week 1. ") == "OK joined 1 2"
}

test "a wrong checksum makes no book" {
  var state = State.new()
  expect receive(edit state, 0s, "070101123456789cbf43927") == "OK pending"
  expect send(edit state, "BOOKS {ama}") == "OK 0"
}
