import ./helpers { parts_asked_for }

fn texts_for(all_wanted: [Wanted]) -> List<Text> { ask_for(all_wanted).map(sms => sms.text) }

expect texts_for([]).is_empty()

// The bytes are 07 1e 02 a0 00 01.
expect texts_for([Wanted { reference: 7, count: 30, parts: [2, 3, 5, 26] }]) == ["?Bx4CoAAB"]

test "one text can ask for all of the longest upload" {
  parts: List<PartNumber> = List.filled_by(255, index => PartNumber(index + 1))
  [text] = texts_for([Wanted { reference: 255, count: 255, parts }]) else panic("not one text")
  expect parts_asked_for(text) == parts.map(part => (255, 255, Int(part)))
}

test "a text is filled before another is begun" {
  (uploads, sizes) = each((19, "153"), (20, "153 9"), (38, "153 153"))
  wanted = List.filled_by(uploads, index => Wanted { reference: u8(index), count: 9, parts: [4] })
  expect texts_for(wanted).map(text => "{text.size}").join(" ") == sizes
}

// Tries every entry that could name the first part.
fn fewest_entries(parts: [PartNumber]) -> Int {
  var fewest = List.filled(parts.size + 1, 0)
  for start in reverse 0..parts.size {
    fewest[start] = parts.size
    for last in start..parts.size {
      if parts[last] - parts[start] <= 24 {
        fewest[start] = min(fewest[start], 1 + fewest[last + 1])
      }
    }
  }

  fewest[0]
}

test "just the wanted parts are asked for, in the fewest texts" (
  piles: List<(u8, List<PartNumber>)>,
) {
  var all_wanted = List<Wanted>(), expected = List<(Int, Int, Int)>(), entries = 0
  for (reference, numbers) in piles {
    parts = Set.of(numbers).keys().sorted()
    all_wanted.push(Wanted { reference, count: 255, parts })
    for part in parts { expected.push((reference, 255, part)) }
    entries += fewest_entries(parts)
  }

  texts = texts_for(all_wanted)
  expect texts.flat_map(text => parts_asked_for(text)) == expected
  expect texts.size == entries.ceil_div(19)
  expect texts.all(text => text.size <= 160)
}
