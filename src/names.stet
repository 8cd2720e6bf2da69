// Ids and sellers' names can be written by anyone, so they're never printed as they are.

// Shows each control character as \u and four hex digits.
pub fn escaped(text: Str) -> Text {
  claim not has_control(result)

  var shown = ""
  for char in text.chars {
    invariant not has_control(shown)

    code = Int(char)
    if code is 0..=0x1f | 0x7f..=0x9f {
      shown.add(`\u` + code.hex(4))
    } else {
      shown.push_char(char)
    }
  }

  shown
}

// Whether this UTF-8 has any of U+0000 to U+001F, or of U+007F to U+009F.
pub spec fn has_control(bytes: [u8]) -> Bool {
  any at, byte in bytes {
    byte < 0x20 or byte == 0x7f or (at > 0 and bytes[at - 1] == 0xc2 and byte < 0xa0)
  }
}
