import random
import ./helpers { at }

// Eleven parts have two pieces each, which makes 2,048 ways. The rest have one, of any length, and
// some of those were repeated. The piece that was sent later is the likelier.
test "wherever uploads differ, a book is found if it's among the 1,024 likeliest ways" (seed: u64) {
  var rng = random.new(seed)
  count = 11 + rng.below(60)
  var differs = List.filled_by(count, slot => slot < 11)
  rng.shuffle(edit differs)

  var slots = List<Slot>(), way = List<Piece>(), likelier_ways = 0
  for slot, has_rival in differs {
    piece = Piece { body: "ɔ{slot}".repeat(rng.below(12)) }
    var copies = List.filled_by(1 + rng.below(2), repeat => Held { piece, sent: at(1h * repeat) })
    if has_rival {
      is_likelier = rng.below(2)
      copies.push(Held { piece: Piece { body: "rival {slot}" }, sent: at(4h * is_likelier - 1h) })
      likelier_ways = 2 * likelier_ways + is_likelier
    }

    slots.push(Slot { copies })
    way.push(piece)
  }

  base = each(none, some(u32(0xddd3_426b)))
  closing = Piece { body: ".", checksum: crc.crc32(base else 0, text_of(way) + "."), base }
  slots.push(Slot { copies: [Held { piece: closing, sent: at(24h) }] })
  expect find_ways(Pile { slots }, [], closing)
    == if likelier_ways < 1_024 { Findings.one(way + [closing]) } else { Findings.nothing }
}
