// What fits in one text message. That's 160 septets of the GSM 03.38 alphabet, or if any character
// is outside that alphabet, 70 units of UCS-2.

pub const max_septets = 160
pub const max_units = 70

pub type Encoding = gsm7 | ucs2

// The room that some text takes in each encoding. A character that GSM doesn't have counts as more
// septets than a message holds, so that widths can simply be added.
pub data Width { septets: Size, units: Size }

const outside_gsm = max_septets + 1

fn septets(char: Char) -> Size {
  match char {
    '\u{c}' | '^' | '{' | '}' | '\\' | '[' | '~' | ']' | '|' | '€' => 2  // after an escape
    '\n' | '\r' | ' '..='Z' | '_' | 'a'..='z' => 1
    '£' | '¥' | '¤' | '§' | '¡' | '¿' => 1
    'à' | 'ä' | 'å' | 'æ' | 'è' | 'é' | 'ì' | 'ñ' | 'ò' | 'ö' | 'ø' | 'ù' | 'ü' | 'ß' => 1
    'Ä' | 'Å' | 'Æ' | 'Ç' | 'É' | 'Ñ' | 'Ö' | 'Ø' | 'Ü' => 1
    'Γ' | 'Δ' | 'Θ' | 'Λ' | 'Ξ' | 'Π' | 'Σ' | 'Φ' | 'Ψ' | 'Ω' => 1
    else => outside_gsm
  }
}

// Phones send a character beyond U+FFFF, such as an emoji, as a surrogate pair.
fn units(char: Char) -> Size {
  if Int(char) > 0xffff { 2 } else { 1 }
}

pub fn width(text: Str) -> Width {
  chars = text.char_list()
  Width { septets: chars.sum(char => septets(char)), units: chars.sum(char => units(char)) }
}

pub fn Width.fits(self) -> Bool { @septets <= max_septets or @units <= max_units }

// One text message.
pub type Sms { pub readonly text: Text, pub readonly encoding: Encoding }
  // It's never over the limit of the encoding that it's marked with.
  claim match @encoding {
    :gsm7 => width(@text).septets <= 160
    :ucs2 => width(@text).units <= 70
  }

// Returns none if the text doesn't fit in one message.
pub fn Sms.checked(take text: Text) -> Sms? {
  claim (result is not none) == width(old text).fits()
  claim if result is some(message) { message.text == old text }

  needed = width(text)
  if not needed.fits() { return none }
  Sms { text, encoding: if needed.septets <= max_septets { :gsm7 } else { :ucs2 } }
}

pub proof fn widths_add(first: Str, second: Str, both: Str) {
  require both.bytes == first.bytes + second.bytes
  claim width(both).septets == width(first).septets + width(second).septets
  claim width(both).units == width(first).units + width(second).units
}

// Whether the text has only the characters of hex, of base64 and of a request's "?".
pub spec fn is_plain(text: [u8]) -> Bool {
  every byte in text {
    byte is '0'..='9' | 'a'..='z' | 'A'..='Z' | '+' | '/' | '=' | '?'
  }
}

pub proof fn plain_is_narrow(text: Str) {
  require is_plain(text.bytes)
  claim width(text).septets == text.size and width(text).units == text.size

  prove text.char_list().size == text.size
  prove every i, char in text.char_list() { Int(u32(char)) == text.bytes[i] }
}
