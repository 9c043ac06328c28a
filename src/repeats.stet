// Writes the texts that ask a phone for repeats. Each is "?" and then entries of six bytes, in
// base64: a reference, a part count, a part that's wanted, and a bit for each of the next 24 parts.
//
// Entries are all one size, and each stands alone. So a text that's lost spoils no other, and the
// fewest entries make the fewest texts.
import codec
import ./fragment { PartNumber, Reference }
import ./sms { Sms }

const following_parts = 24
const entries_per_text = (sms.max_septets - 1) / 8

// The parts that are wanted from one pile, in rising order.
pub data Wanted { reference: Reference, count: PartNumber, parts: List<PartNumber> }

pub spec fn is_rising(parts: [PartNumber]) -> Bool {
  every i in 0..parts.size {
    every j in 0..i { parts[j] < parts[i] }
  }
}

pub fn ask_for(all_wanted: [Wanted]) -> List<Sms> {
  proved require every wanted in all_wanted { is_rising(wanted.parts) }
  proved require is_one_for_each_pile(all_wanted)

  // A phone that reads the texts finds every wanted part, and no other.
  claim every part: Part {
    is_wanted(all_wanted, part) == any message in result {
      any entry in entries_in(message.text.bytes) { names(entry, part) }
    }
  }

  // No entries that name all of those parts would fit in fewer texts.
  claim every other: List<List<u8>> {
    if names_all(other, all_wanted) { result.size <= other.size.ceil_div(19) }
  }

  entries = entries_for(all_wanted)
  prove every other: List<List<u8>> {
    if names_all(other, all_wanted) { entries.size <= other.size }
  } by {
    none_serves_two(entries, other)
  }

  var messages = List<Sms>(), start = 0
  while start < entries.size {
    invariant start == min(19 * messages.size, entries.size)
      and 19 * messages.size < entries.size + 19
    invariant messages.flat_map(message => entries_in(message.text.bytes)) == entries[..start]

    end = min(start + entries_per_text, entries.size)
    messages.push(request(entries[start..end]))
    start = end
  }

  messages
}

fn request(entries: [List<u8>]) -> Sms {
  proved require entries.size <= 19 and every entry in entries { entry.size == 6 }
  claim entries_in(result.text.bytes) == entries

  var bytes = List<u8>()
  for at, entry in entries {
    invariant bytes.size == 6 * at and every i in 0..at { bytes[6 * i..6 * i + 6] == entries[i] }

    bytes.extend(entry)
  }

  text = "?{codec.base64(bytes)}"

  // So this can't panic.
  prove sms.width(text).fits() by { sms.plain_is_narrow(text) }
  Sms.checked(text) else panic("base64 is all in the GSM alphabet")
}

fn entries_for(all_wanted: [Wanted]) -> List<List<u8>> {
  proved require every wanted in all_wanted { is_rising(wanted.parts) }
  proved require is_one_for_each_pile(all_wanted)
  claim every entry in result { entry.size == 6 }
  claim every part: Part {
    is_wanted(all_wanted, part) == any entry in result { names(entry, part) }
  }

  claim are_far_apart(result)

  var entries = List<List<u8>>()
  for at, wanted in all_wanted {
    invariant every entry in entries { entry.size == 6 }
    invariant every part: Part {
      is_wanted(all_wanted[..at], part) == any entry in entries { names(entry, part) }
    }

    invariant every entry in entries { is_wanted(all_wanted[..at], first_named(entry)) }
    invariant are_far_apart(entries)

    entries += pile_entries(wanted)
  }

  entries
}

fn pile_entries(wanted: Wanted) -> List<List<u8>> {
  proved require is_rising(wanted.parts)
  claim every entry in result { entry.size == 6 and wanted.has(first_named(entry)) }
  claim every part: Part {
    wanted.has(part) == any entry in result { names(entry, part) }
  }

  claim are_far_apart(result)

  windows(wanted.parts).map(window => entry(wanted, window))
}

// Groups rising part numbers into as few entries as can name them.
fn windows(parts: [PartNumber]) -> List<List<PartNumber>> {
  proved require is_rising(parts)

  // Each part is in one group, which one entry can span.
  claim result.flat_map(group => group) == parts
  claim every group in result { is_within_span(group) }

  // No entry could span the first parts of two groups, so fewer entries wouldn't do.
  claim every i in 0..result.size {
    every j in 0..i { result[i][0] > result[j][0] + 24 }
  }

  var groups = List<List<PartNumber>>(), start = 0
  while start < parts.size {
    invariant if start < parts.size and groups.last() is some(last) { parts[start] > last[0] + 24 }

    var end = start + 1
    while end < parts.size and parts[end] <= parts[start] + following_parts { end += 1 }
    groups.push(copy parts[start..end])
    start = end
  }

  groups
}

spec fn is_within_span(group: [PartNumber]) -> Bool {
  group.size >= 1 and is_rising(group) and every part in group { part <= group[0] + 24 }
}

fn entry(wanted: Wanted, window: [PartNumber]) -> List<u8> {
  proved require is_within_span(window)
  claim result.size == 6 and result[0] == wanted.reference and result[1] == wanted.count
  claim result[2] == window[0]
  claim every number: PartNumber { has_number(result, number) == window.has(number) }

  var bits: u32 = 0
  for at in 1..window.size {
    invariant every bit in 0..24 {
      ((bits >> bit) % 2 == 1) == any i in 1..at { window[i] == window[0] + 24 - bit }
    }

    place = following_parts - (window[at] - window[0])
    prove every bit in 0..24 {
      (((bits | (u32(1) << place)) >> bit) % 2 == 1) == ((bits >> bit) % 2 == 1 or bit == place)
    } by {
      setting_a_bit(bits, place, bit)
    }

    bits |= u32(1) << place
  }

  var bytes: List<u8> = [wanted.reference, u8(wanted.count), u8(window[0])]
  bytes.extend(bits.be_bytes()[1..])
  prove every bit in 0..24 {
    (bytes[3 + bit / 8] >> (7 - bit % 8)) % 2 == (bits >> (23 - bit)) % 2
  }

  bytes
}

// ## How a phone reads a request

data Part { reference: Reference, count: u8, number: u8 }

spec fn entries_in(text: [u8]) -> [[u8]] {
  if text.first() != '?' { return [] }
  bytes = codec.base64_decoded_across_lines(text[1..]) else return []
  range_list(0, bytes.size / 6).map(i => bytes[6 * i..6 * i + 6])
}

spec fn names(entry: [u8], part: Part) -> Bool {
  entry.size == 6
    and entry[0] == part.reference
    and entry[1] == part.count
    and has_number(entry, part.number)
}

// After the entry's own part comes a bit for each of the next 24, highest bit first.
spec fn has_number(entry: [u8], number: Int) -> Bool {
  if entry.size != 6 { return false }
  bit = number - entry[2] - 1
  number == entry[2] or (0 <= bit < 24 and (entry[3 + bit / 8] >> (7 - bit % 8)) % 2 == 1)
}

spec fn first_named(entry: [u8]) -> Part {
  Part { reference: entry.get(0) else 0, count: entry.get(1) else 0, number: entry.get(2) else 0 }
}

spec fn Wanted.has(self, part: Part) -> Bool {
  @reference == part.reference
    and @count == part.count
    and any each in @parts { each == part.number }
}

spec fn is_wanted(all_wanted: [Wanted], part: Part) -> Bool {
  any wanted in all_wanted { wanted.has(part) }
}

// ## Why fewer entries wouldn't do

pub spec fn is_one_for_each_pile(all_wanted: [Wanted]) -> Bool {
  all_wanted.all_distinct(wanted => (wanted.reference, wanted.count))
}

spec fn names_all(entries: [[u8]], all_wanted: [Wanted]) -> Bool {
  every part: Part {
    if is_wanted(all_wanted, part) {
      any entry in entries { names(entry, part) }
    }
  }
}

// Whether the entries for one pile begin more than 24 parts apart.
spec fn are_far_apart(entries: [[u8]]) -> Bool {
  every i in 0..entries.size {
    every j in 0..i {
      later = first_named(entries[i])
      earlier = first_named(entries[j])
      later.reference != earlier.reference
        or later.count != earlier.count
        or later.number > earlier.number + 24
    }
  }
}

// Each of our entries begins with a part that takes a different one of the others to name.
proof fn none_serves_two(ours: [[u8]], others: [[u8]]) {
  require are_far_apart(ours)
  require every entry in ours {
    any other in others { names(other, first_named(entry)) }
  }

  claim ours.size <= others.size

  pigeonhole_in_range(
    ours,
    entry => others.find_where(other => names(other, first_named(entry))) else 0,
    0,
    others.size,
  )
}

proof fn setting_a_bit(bits: u32, place: Int, bit: Int) {
  require 0 <= place < 24 and 0 <= bit < 24
  claim (((bits | (u32(1) << place)) >> bit) % 2 == 1)
    == ((bits >> bit) % 2 == 1 or bit == place) by bits
}
