// Makes requests of a State as a gateway would, but with no connection or disk. Ama's phone is the
// one that's meant unless another is named.
import ../commands
import ../helpers { ama, kofi, parts_asked_for, request_on, text_request, texts_in }
import ../protocol
import ../queries
import ../state { Phone, State }

// Handles a request as talk.stet does. One that's rejected fails, and its draft is discarded.
pub fn request(edit state: State, line: Str) -> Text {
  var draft = copy state
  reply = match protocol.parse(line) {
    :query(query) => queries.run(draft, query)
    :command(command) => commands.run(edit draft, command)
  }

  state = draft
  reply
}

// Returns the reply, even if that's a rejection.
pub fn send(edit state: State, line: Str) -> Text {
  request(edit state, line) catch e { "ERR {e.name}" }
}

// ## Passing texts

pub fn receive(edit state: State, sent: Duration, text: Text) -> Text {
  send(edit state, text_request(ama, sent, text))
}

// Sends these parts of an upload in one burst.
pub fn receive_parts(edit state: State, start: Duration, texts: [Text], parts: [Int]) {
  for part in parts {
    expect receive(edit state, start + 1s * (part - 1), texts[part - 1]).starts_with("OK")
  }
}

pub fn all_parts(count: Size) -> List<Int> { List.filled_by(count, index => index + 1) }

// Returns the reply to the last text.
pub fn receive_on(edit state: State, day: Int, texts: [Text], phone: Str = ama) -> Text {
  var reply = ""
  for text in texts { reply = send(edit state, request_on(day, text, phone)) }
  reply
}

pub fn kofi_sends(edit state: State, day: Int, texts: [Text]) -> Text {
  receive_on(edit state, day, texts, kofi)
}

// The phone repeats what it's asked for from each upload in turn, and nothing is lost.
pub fn answer_request(edit state: State, start: Duration, uploads: [List<Text>]) {
  wanted = asked_for(edit state).map(((_, _, part)) => part)
  for at, texts in uploads { receive_parts(edit state, start + 5m * at, texts, wanted) }
}

// ## Reading back

pub fn saved_texts(state: State, phone: Phone = ama) -> List<Text> {
  state.map_books(phone, (_, book) => book.text)
}

pub fn pending_lines(edit state: State) -> List<Text> {
  send(edit state, "PENDING {ama}").lines()[1..].map(line => "{line}")
}

pub fn asked_for(edit state: State) -> List<(Int, Int, Int)> {
  texts_in(send(edit state, "ASK {ama}")).flat_map(text => parts_asked_for(text))
}

pub fn receipt_for(checksum: Str) -> Text { "OK 1\ngsm7 \"!{checksum}\"" }

pub fn expect_unasked(edit state: State, lines: [Text]) {
  expect pending_lines(edit state) == lines
  expect send(edit state, "ASK {ama}") == "OK 0"
}

pub fn expect_recovered(edit state: State, books: [List<Text>]) {
  expect saved_texts(state).sorted() == books.map(pieces => pieces.join("")).sorted()
  expect send(edit state, "ASK {ama}") == "OK 0"
}
