expect parse("2a010bAma ɛ")
  == Fragment { reference: 42, part: 1, count: 11, piece: Piece { body: "Ama ɛ" } }

expect parse("FF0202ɔCBF43926")?.piece == Piece { body: "ɔ", checksum: 0xcbf43926 }
expect parse("00020200000000")?.piece == Piece { body: "", checksum: 0 }

expect parse("+0202028. DDD3426B8068b804")?.piece
  == Piece { body: "8. ", checksum: 0x8068b804, base: 0xddd3426b }

expect parse("+0401010000000000000000")?.piece == Piece { body: "", checksum: 0, base: 0 }

test "a text that isn't a fragment is refused" {
  for text in [
    "",
    "2a010",
    "Call me back",
    "2a0002part zero",
    "2a0302past the count",
    "2a0100no parts",
    "+a0102a sign",
    "2a010ɛ",
    "2a0202short",
    "2a0202ends in 1234567g",
    "2a0202ɔ1234567",
    "+",
    "+020102Kɔkɔ ",
    "+020102not the last part ddd3426b8068b804",
    "+010101ddd3426b",
    "+010101ɔdd3426b8068b804",
    "+010101+dd3426b8068b804",
    "++010101ddd3426b8068b804",
  ] {
    expect parse(text) is none
  }
}

test "a fragment reads back as it was written" (fragment: Fragment) {
  expect parse(fragment.write()) == fragment
}

test "any text after a header is read or refused" (rest: Text) {
  expect parse("070102{rest}")?.piece == Piece { body: rest }
  if parse("070202{rest}") is some(closing) {
    expect closing.piece.body.size == rest.size - checksum_size
  }
}
