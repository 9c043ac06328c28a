import ./helpers { ama, kofi, pages, text_request, upload }
import ./queries

// Handles a request as talk.stet does, but without a disk. A rejected request's draft is discarded.
fn send(edit state: State, line: Str) -> Text {
  var draft = copy state
  reply = respond(edit draft, line) catch e { return "ERR {e.name}" }
  state = draft
  reply
}

fn respond(edit state: State, line: Str) -> Text {
  match protocol.parse(line) {
    :query(query) => queries.run(state, query)
    :command(command) => run(edit state, command)
  }
}

fn receive(edit state: State, sent: Duration, text: Text) -> Text {
  send(edit state, text_request(ama, sent, text))
}

test "a rejected request is told why" {
  var state = State.new()
  for (line, rejection) in [
    ("", "unknown"),
    ("books {ama}", "unknown"),
    ("BOOKS", "bad"),
    ("BOOKS {ama} 1", "bad"),
    ("BOOKS 0201234567", "bad"),
    ("BOOKS +0233201234567", "bad"),
    ("BOOKS +1234567890123456", "bad"),
    ("DROP {ama} 7", "bad"),
    ("DROP {ama} 256 2", "bad"),
    ("DROP {ama} 7 0", "bad"),
    ("BOOK {ama} one", "bad"),
    ("BOOK {ama} 1", "missing"),
    ("TEXT {ama} 2027-01-04T10:00:00Z", "bad"),
    ("TEXT {ama} Monday \"070102a\"", "bad"),
    ("TEXT {ama} 2027-01-04T10:00:00Z 070102a", "bad"),
    ("TEXT {ama} 2027-01-04T10:00:00Z \"070102\\ud83d\"", "bad"),
    ("TEXT {ama} 2027-01-04T10:00:00Z \"Call me back\"", "fragment"),
    (text_request(ama, 0s, "070102" + "a".repeat(155)), "long"),
    (text_request(ama, 0s, "070102" + "ɛ".repeat(65)), "long"),
  ] {
    expect send(edit state, line) == "ERR {rejection}"
  }
}

test "any line gets a reply" (name: Text, arguments: Text) {
  var state = State.new()
  expect not send(edit state, "{each(name, "TEXT {ama}", "BOOK")} {arguments}").is_empty()
}

test "a book is read back with its letters, spaces and line breaks" {
  var state = State.new()
  expect receive(edit state, 0s, upload(7, [" Ɛkɔ \"5\"\nAma "])[0]) == "OK joined 1"
  expect send(edit state, "BOOK {ama} 1") == `OK " Ɛkɔ \"5\"\nAma "`
  expect send(edit state, "BOOKS {ama}") == "OK 1\n1 2027-01-01T00:00:00.000Z 15"
}

test "each phone has its own books, and one that's sent twice is kept once" {
  var state = State.new()
  expect receive(edit state, 0s, upload(7, ["week 1"])[0]) == "OK joined 1"
  expect receive(edit state, 1h, upload(8, ["week 1"])[0]) == "OK joined 1"
  expect send(edit state, "BOOKS {kofi}") == "OK 0"
  expect send(edit state, "BOOK {kofi} 1") == "ERR missing"
  expect send(edit state, text_request(kofi, 0s, upload(7, ["other"])[0])) == "OK joined 1"
}

// These two words have the same CRC-32.
test "different books with the same checksum are both kept" {
  var state = State.new()
  expect receive(edit state, 0s, upload(7, ["plumless"])[0]) == "OK joined 1"
  expect receive(edit state, 0s, upload(7, ["buckeroo"])[0]) == "OK joined 2"
}

test "fragments are sorted by phone, reference and part count" {
  var state = State.new()
  texts = upload(7, ["Ama ", "ɔdɔ"])
  expect receive(edit state, 1m, texts[1]) == "OK pending"
  expect send(edit state, text_request(kofi, 0s, texts[0])) == "OK pending"
  expect receive(edit state, 0s, upload(8, ["Ama ", "ɔdɔ"])[0]) == "OK pending"
  expect receive(edit state, 0s, upload(7, ["Ama ", "ɔ", "dɔ"])[0]) == "OK pending"

  expect receive(edit state, 0s, texts[0]) == "OK joined 1"
  expect send(edit state, "BOOKS {ama}") == "OK 1\n1 2027-01-01T00:00:00.000Z 9"
  for text in texts { expect receive(edit state, 72h, text) == "OK known" }
}

test "one fragment can complete two books" {
  var state = State.new()
  expect receive(edit state, 0s, upload(7, ["Week 1. ", "5"])[1]) == "OK pending"
  expect receive(edit state, 24h, upload(7, ["Week 1. ", "5 8"])[1]) == "OK pending"
  expect receive(edit state, 24h, "070102Week 1. ") == "OK joined 1 2"
}

test "a wrong checksum makes no book" {
  var state = State.new()
  expect receive(edit state, 0s, "070101123456789cbf43927") == "OK pending"
  expect send(edit state, "BOOKS {ama}") == "OK 0"
}

// ## Pending uploads

// Sends these parts of an upload in one burst.
fn receive_parts(edit state: State, start: Duration, texts: [Text], parts: [Int]) {
  for part in parts {
    expect receive(edit state, start + 1s * (part - 1), texts[part - 1]).starts_with("OK")
  }
}

fn pending_lines(edit state: State) -> List<Text> {
  send(edit state, "PENDING {ama}").lines()[1..].map(line => "{line}")
}

test "uploads that share a reference are listed apart, and repeats go to the one that needs them" {
  var state = State.new()
  monday = upload(7, pages("a", 6))
  friday = upload(7, pages("b", 6))
  receive_parts(edit state, 96h, friday, [1, 2, 3, 4])
  receive_parts(edit state, 0s, monday, [1, 5, 6])
  expect pending_lines(edit state)
    == ["7 6 2027-01-01T00:00:00.000Z missing 2-4", "7 6 2027-01-05T00:00:00.000Z missing 5-6"]

  receive_parts(edit state, 120h, monday, [2, 4])
  receive_parts(edit state, 121h, friday, [5, 6])
  expect pending_lines(edit state) == ["7 6 2027-01-01T00:00:00.000Z missing 3"]
  expect send(edit state, "PENDING {kofi}") == "OK 0"
}

test "a piece that a new backup shares with a book isn't missing" {
  var state = State.new()
  receive_parts(edit state, 0s, upload(7, ["Members. ", "Week 1. ", "5"]), [1, 2, 3])
  receive_parts(edit state, 168h, upload(7, ["Members. ", "Week 2. ", "8"]), [1, 3])
  expect pending_lines(edit state) == ["7 3 2027-01-08T00:00:00.000Z missing 2"]
}

test "an upload isn't hidden by another's closing fragment" {
  var state = State.new()
  other = upload(7, pages("b", 3))
  receive_parts(edit state, 0s, upload(7, pages("a", 3)), [1, 2])
  receive_parts(edit state, 1m, other, [3])
  expect pending_lines(edit state) == ["7 3 2027-01-01T00:00:00.000Z ambiguous"]

  receive_parts(edit state, 24h, other, [1, 2])
  expect pending_lines(edit state) == ["7 3 2027-01-01T00:00:00.000Z missing 3"]
}

test "DROP discards one pile's pending fragments, which lets an ambiguous upload be sent again" {
  var state = State.new()
  texts = upload(7, ["plumless", "!"])
  receive_parts(edit state, 0s, upload(8, ["a", "b"]), [1])
  receive_parts(edit state, 0s, upload(7, ["buckeroo", "!"]), [1])
  receive_parts(edit state, 1m, texts, [1, 2])
  expect send(edit state, "BOOKS {ama}") == "OK 0"

  expect send(edit state, "DROP {ama} 7 2") == "OK 3"
  expect pending_lines(edit state) == ["8 2 2027-01-01T00:00:00.000Z missing 2"]

  receive_parts(edit state, 24h, texts, [1, 2])
  expect send(edit state, "DROP {ama} 7 2") == "OK 0"
  expect send(edit state, "BOOK {ama} 1") == `OK "plumless!"`
  expect receive(edit state, 48h, texts[0]) == "OK known"
}
