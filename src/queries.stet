// The commands that only read.
import json
import time
import ./bases { Bases }
import ./bursts
import ./fragment { checksum_size, PartNumber }
import ./history { History }
import ./packing
import ./pending
import ./pile { Pile }
import ./protocol { Query }
import ./rejection { Rejection }
import ./repeats { Wanted }
import ./sms { Sms }
import ./stalled
import ./state { BookId, Phone, State }

// Returns the reply.
pub fn run(state: State, query: Query) -> Text {
  match query {
    :pending(phone) => listing(describe_pending(state, phone))
    :ask(phone) => outgoing(ask_for_repeats(state, phone))
    :receipt(phone) => outgoing(receipt(state, phone))
    :books(phone) => listing(
      state.map_books(phone, (number, book) => "{number} {time.format(book.sent)} {book.text.size}")
    )
    :book(id) => "OK {json.encode(state.book(id).text)}"
    :send(id, held) => {
      // References wrap round on the way back too.
      reference = u8.wrap(id.number)
      book = state.book(id)
      messages = match held {
        some(number) =>
          packing.pack_after(book, state.book(BookId { phone: id.phone, number }), reference)
        none => packing.pack(book, reference)
      }

      outgoing(messages else fail Rejection.unsendable)
    }
  }
}

fn listing(lines: [Text]) -> Text {
  var reply = "OK {lines.size}"
  for line in lines { reply.add("\n{line}") }
  reply
}

// Lists texts for the gateway to send.
fn outgoing(messages: [Sms]) -> Text {
  listing(messages.map(message => "{message.encoding.name} {json.encode(message.text)}"))
}

fn ask_for_repeats(state: State, phone: Phone) -> List<Sms> {
  repeats.ask_for(state.pending_piles(phone).map(id => {
    pile = state.pile(id)
    history = state.history(id, pile)
    additions = stalled.find(pile, history, state.bases(phone, pile))
    parts = pending.wanted_parts(pile, history, additions)
    Wanted { reference: id.reference, count: id.count, parts }
  }))
}

// Tells the phone which book it can add to, if it has any.
fn receipt(state: State, phone: Phone) -> List<Sms> {
  claim result.size <= 1
  claim if result.is_empty() {
    every number: Int { state.book_at(BookId { phone, number }) is none }
  }

  claim every message in result {
    any number: Int {
      state.is_newest(phone, number)
        and state.book_at(BookId { phone, number }) is some(book)
        and message.text == "!{Int(book.checksum).hex(8)}"
    }
  }

  // Whoever restores the book that's named loses no pages that we have with its time.
  claim every message in result {
    any number: Int {
      state.book_at(BookId { phone, number }) is some(book)
        and message.text == "!{Int(book.checksum).hex(8)}"
        and every other: Int {
          if state.book_at(BookId { phone, number: other }) is some(rival)
              and rival.sent >= book.sent
              and book.text.bytes.is_prefix_of(rival.text.bytes) {
            rival.text == book.text
          }
        }
    }
  }

  book = state.newest_book(phone) else return []
  text = "!{Int(book.checksum).hex(checksum_size)}"
  [Sms.checked(text) else panic("nine characters fit in a text")]
}

fn describe_pending(state: State, phone: Phone) -> List<Text> {
  var lines = List<Text>()
  for id in state.pending_piles(phone) {
    pile = state.pile(id)
    for (began, status) in statuses(pile, state.history(id, pile), state.bases(phone, pile)) {
      lines.push("{id.reference} {id.count} {time.format(began)} {status}")
    }
  }

  lines
}

// Describes a pile's uploads and strays, each after its time, earliest first.
fn statuses(pile: Pile, history: History, bases: Bases) -> List<(Moment, Text)> {
  var found = List<(Moment, Text)>()
  additions = stalled.find(pile, history, bases)
  for each in additions {
    status: Text = match each.cause {
      :waiting(base) => "waiting {Int(base).hex(checksum_size)}"
      :oversize => "oversize"
    }

    found.push((each.began, status))
  }

  held_bursts = bursts.split(pile, history)
  for upload in stalled.other_uploads(pile, held_bursts, additions) {
    missing = upload.missing()
    status: Text = if missing.is_empty() { "ambiguous" } else { "missing {ranges(missing)}" }
    found.push((upload.began, status))
  }

  for strays in pending.strays(pile, held_bursts) {
    found.push((strays.began, "stray {ranges(strays.parts)}"))
  }

  found.sorted_by(((began, _)) => began)
}

// Writes rising numbers as "1-3,5".
fn ranges(numbers: [PartNumber]) -> Text {
  var text = ""
  for at, number in numbers {
    if at == 0 or numbers[at - 1] != number - 1 {
      text.add(if at == 0 { "{number}" } else { ",{number}" })
    } else if numbers.get(at + 1) != number + 1 {
      text.add("-{number}")
    }
  }

  text
}
