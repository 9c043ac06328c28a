// The commands that only read.
import json
import time
import ./protocol { Query }
import ./state { State }

// Returns the reply.
pub fn run(state: State, query: Query) -> Text {
  match query {
    :books(phone) => listing(
      state.map_books(phone, (number, book) => "{number} {time.format(book.sent)} {book.text.size}")
    )
    :book(phone, number) => "OK {json.encode(state.book(phone, number).text)}"
  }
}

fn listing(lines: [Text]) -> Text {
  var reply = "OK {lines.size}"
  for line in lines { reply.add("\n{line}") }
  reply
}
