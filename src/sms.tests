import ./helpers { gsm_basic, gsm_extension }

fn encoding_of(take text: Text) -> Encoding? { Sms.checked(text)?.encoding }

expect encoding_of("a".repeat(160)) == :gsm7
expect encoding_of("a".repeat(161)) is none
expect encoding_of("€".repeat(80)) == :gsm7
expect encoding_of("€".repeat(80) + "a") is none
expect encoding_of("ɛ" + "a".repeat(69)) == :ucs2
expect encoding_of("ɛ" + "a".repeat(70)) is none
expect encoding_of("💰".repeat(35)) == :ucs2
expect encoding_of("💰".repeat(35) + "a") is none

test "the alphabet is the one in the standard's table" {
  basic = gsm_basic.char_list()
  extension = gsm_extension.char_list()
  expect basic.size == 127 and extension.size == 10

  // The euro sign is the last of them, at U+20AC.
  for code in 0..0x2200 {
    char = Char.of(u32(code)) else panic("there are no surrogates this low")
    expected = if basic.has(char) { 1 } else if extension.has(char) { 2 } else { outside_gsm }
    expect septets(char) == expected
  }
}
