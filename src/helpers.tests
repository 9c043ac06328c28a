// What a phone and a gateway do, written from README.md without the server's code.
import codec
import crc
import json
import time

pub const ama = "+233201234567"
pub const kofi = "+233551112222"

// The tables of GSM 03.38, in their own order, without the escape code.
pub const gsm_basic = "@£$¥èéùìòÇ\nØø\rÅåΔ_ΦΓΛΩΠΨΣΘΞÆæßÉ !\"#¤%&'()*+,-./0123456789:;<=>?"
  + "¡ABCDEFGHIJKLMNOPQRSTUVWXYZÄÖÑÜ§¿abcdefghijklmnopqrstuvwxyzäöñüà"

pub const gsm_extension = "\u{c}^\{}\\[~]|€"

// Returns the texts of an upload whose book is these pieces.
pub fn upload(reference: Int, pieces: [Text]) -> List<Text> {
  var texts = List<Text>()
  for index, piece in pieces {
    texts.push("{reference.hex(2)}{(index + 1).hex(2)}{pieces.size.hex(2)}{piece}")
  }

  texts[pieces.size - 1].add(Int(crc.crc32(0, pieces.join(""))).hex(8))
  texts
}

// Returns the texts that add these pieces to the book `base`.
pub fn addition(reference: Int, base: Str, pieces: [Text]) -> List<Text> {
  var texts = upload(reference, pieces)
  edit closing = texts[pieces.size - 1]
  closing.truncate(closing.size - 8)
  closing = "+{closing}{checksum_of(base)}{checksum_of(base + pieces.join(""))}"
  texts
}

pub fn checksum_of(book: Str) -> Text { Int(crc.crc32(0, book)).hex(8) }

// Returns pieces for a book, each different from any other book's.
pub fn pages(title: Str, count: Size) -> List<Text> {
  List.filled_by(count, index => "{title} page {index + 1}. ")
}

// Reads a request for repeats, and returns each part that it names, after its reference and count.
pub fn parts_asked_for(text: Str) -> List<(Int, Int, Int)> {
  bytes = codec.from_base64(text.strip_prefix("?") else panic("no ?")) else panic("not base64")
  var parts = List<(Int, Int, Int)>()
  for entry in bytes.chunks(6) {
    parts.push((entry[0], entry[1], entry[2]))
    for bit in 0..24 {
      if (entry[3 + bit / 8] >> (7 - bit % 8)) % 2 == 1 {
        parts.push((entry[0], entry[1], Int(entry[2]) + 1 + bit))
      }
    }
  }

  parts
}

// Returns the texts in a reply to ASK or SEND.
pub fn texts_in(reply: Str) -> List<Text> {
  lines = reply.lines()
  expect lines[0] == "OK {lines.size - 1}"
  lines[1..].map(line => json.try_decode<Text>(line[5..]) else panic("not a JSON string"))
}

// Times in the tests count from the start of 2027.
pub fn at(offset: Duration) -> Moment { Moment.from_seconds(1_798_761_600) + offset }

pub fn text_request(phone: Str, sent: Duration, text: Text) -> Text {
  "TEXT {phone} {time.format(at(sent))} {json.encode(text)}"
}

// On its day in January, part 1 is sent at 10:00, and each other part five seconds after the last.
pub fn request_on(day: Int, text: Text, phone: Str = ama) -> Text {
  part = text.trim_prefix("+")[2..4].parse_digits(16) else panic("not a fragment")
  text_request(phone, 24h * (day - 1) + 10h + 5s * (part - 1), text)
}

// Two backups that share their first part, and the first of them with a part garbled on its way.
pub const upload_a: List<Text> = ["070103Ama 5. ", "070203Kɔkɔ 8. ", "070303Yaw 2.6593e4b5"]
pub const upload_b: List<Text> = ["070103Ama 5. ", "070203Kɔkɔ 9. ", "070303Yaw 3.6bf3c1b7"]
pub const garbled_a: List<Text> = ["070103Ama 5. ", "070203K?k? 8. ", "070303Yaw 2.6593e4b5"]

// The parts of five uploads of seven parts, a to e, that come on each of 18 days. Each is given as
// its upload's position and its slot.
pub fn tangled_scraps() -> List<List<(Int, Int)>> {
  days = "e1 e2|d2|c4|b1|d4|a4 a6|a7|b3|e5|e3|e7|c1 c5|b2|a2 a3|d1|a1 a5|b4 b5 b6 b7|e4 e6"
  days.split('|').map(day => day.words().map(name => (Int(name[0] - 'a'), Int(name[1] - '1'))))
}
