// Writes the texts that ask a phone for repeats. Each is "?" and then entries of six bytes, in
// base64: a reference, a part count, a part that's wanted, and a bit for each of the next 24 parts.
//
// Entries are all one size, and each stands alone. So a text that's lost spoils no other, and the
// fewest entries make the fewest texts.
import codec
import ./fragment { PartNumber, Reference }
import ./sms { Sms }

const following_parts = 24
const entries_per_text = (sms.max_septets - 1) / 8

// The parts that are wanted from one pile, in rising order.
pub data Wanted { reference: Reference, count: PartNumber, parts: List<PartNumber> }

pub fn ask_for(all_wanted: [Wanted]) -> List<Sms> {
  var entries = List<Text>()
  for wanted in all_wanted {
    for window in windows(wanted.parts) { entries.push(entry(wanted, window)) }
  }

  entries.chunks(entries_per_text).map(chunk => {
    Sms.checked("?{chunk.join("")}") else panic("base64 is all in the GSM alphabet")
  })
}

// Groups rising part numbers into as few entries as can name them.
fn windows(parts: [PartNumber]) -> List<List<PartNumber>> {
  // Each part is in one group, which one entry can span.
  claim result.flat_map(group => group) == parts
  claim every group in result { is_within_span(group) }

  // No entry could span the first parts of two groups, so fewer entries wouldn't do.
  claim every i in 1..result.size { result[i][0] > result[i - 1][0] + 24 }

  var groups = List<List<PartNumber>>(), start = 0
  while start < parts.size {
    invariant if start < parts.size and groups.last() is some(last) { parts[start] > last[0] + 24 }

    var end = start + 1
    while end < parts.size and parts[end] <= parts[start] + following_parts { end += 1 }
    groups.push(copy parts[start..end])
    start = end
  }

  groups
}

spec fn is_within_span(group: [PartNumber]) -> Bool {
  group.size >= 1 and every part in group { part <= group[0] + 24 }
}

fn entry(wanted: Wanted, window: [PartNumber]) -> Text {
  var bits: u32 = 0
  for part in window[1..] { bits |= u32(1) << (following_parts - (part - window[0])) }

  var bytes: List<u8> = [wanted.reference, u8(wanted.count), u8(window[0])]
  bytes.extend(bits.be_bytes()[1..])
  codec.base64(bytes)
}
