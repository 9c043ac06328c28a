// Parses a line into a request. README.md lists the commands.
import json
import time
import ./fragment { Fragment, PartNumber, Reference }
import ./rejection { Rejection }
import ./sms
import ./state { BookId, Phone, PileId }

pub type Request = query(Query) | command(Command)

pub type Query =
  | books(phone: Phone)
  | book(BookId)
  | send(id: BookId, held: Int?)
  | pending(phone: Phone)
  | ask(phone: Phone)
  | receipt(phone: Phone)

pub type Command =
  | receive(phone: Phone, sent: Moment, fragment: Fragment)
  | drop(id: PileId, cutoff: Moment?)
  | copy_book(original: BookId, other: Phone)

pub fn parse(line: [u8]) -> Request {
  text = line.utf8() else fail Rejection.unknown
  (name, rest) = text.cut(' ')
  arguments = rest else ""
  match name {
    "TEXT" => :command(parse_receive(arguments))
    "PENDING" => :query(:pending(parse_phone(arguments)))
    "ASK" => :query(:ask(parse_phone(arguments)))
    "RECEIPT" => :query(:receipt(parse_phone(arguments)))
    "DROP" => :command(parse_drop(arguments))
    "COPY" => {
      [phone, number, other] = arguments.split(' ').list() else fail Rejection.bad
      :command(:copy_book(parse_book_id(phone, number), parse_phone(other)))
    }
    "BOOKS" => :query(:books(parse_phone(arguments)))
    "BOOK" => {
      [phone, number] = arguments.split(' ').list() else fail Rejection.bad
      :query(:book(parse_book_id(phone, number)))
    }
    "SEND" => :query(parse_send(arguments))
    else => fail Rejection.unknown
  }
}

fn parse_receive(arguments: Str) -> Command {
  (phone, after_phone) = arguments.cut(' ')
  (sent, quoted) = (after_phone else fail Rejection.bad).cut(' ')
  :receive(parse_phone(phone), parse_time(sent), parse_fragment(quoted else fail Rejection.bad))
}

fn parse_drop(arguments: Str) -> Command {
  match arguments.split(' ').list() {
    [phone, reference, count] => :drop(parse_pile_id(phone, reference, count), none)
    [phone, reference, count, cutoff] =>
      :drop(parse_pile_id(phone, reference, count), parse_time(cutoff))
    else => fail Rejection.bad
  }
}

fn parse_send(arguments: Str) -> Query {
  match arguments.split(' ').list() {
    [phone, number] => :send(parse_book_id(phone, number), none)
    [phone, number, held] => :send(parse_book_id(phone, number), parse_number(held))
    else => fail Rejection.bad
  }
}

fn parse_book_id(phone: Str, number: Str) -> BookId {
  BookId { phone: parse_phone(phone), number: parse_number(number) }
}

fn parse_pile_id(phone: Str, reference: Str, count: Str) -> PileId {
  PileId {
    phone: parse_phone(phone),
    reference: Reference.of(parse_number(reference)) else fail Rejection.bad,
    count: PartNumber.of(parse_number(count)) else fail Rejection.bad,
  }
}

fn parse_phone(word: Str) -> Phone { Phone.of(word) else fail Rejection.bad }

fn parse_number(word: Str) -> Int { word.parse_digits(10) else fail Rejection.bad }

fn parse_time(word: Str) -> Moment { time.parse(word) else fail Rejection.bad }

fn parse_fragment(quoted: Str) -> Fragment {
  // Plain `decode` would turn half of a surrogate pair into another letter.
  text = json.decode_strict<Text>(quoted) catch _ { fail Rejection.bad }
  if not sms.width(text).fits() { fail Rejection.long }
  fragment.parse(text) else fail Rejection.fragment
}
