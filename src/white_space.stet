// What a notice can have and still look blank.

// Besides what `Str.is_blank` allows, that's the soft hyphen and the marks of direction.
pub spec fn is_white_space(code: Int) -> Bool {
  is_blank_char(code) or code is 0xad | 0x61c | 0x200e | 0x200f | 0x202a..=0x202c | 0x2066..=0x2069
}

pub fn looks_blank(text: Str) -> Bool {
  claim result == every c in text.chars.remaining() { is_white_space(Int(c)) }

  text.chars.all(c => c.is_space() or is_invisible(c))
}

table is_invisible(c: Char) -> Bool {
  '\u{200b}'..='\u{200d}' or '\u{2060}' or '\u{feff}' => true
  '\u{ad}'                              => true
  '\u{61c}' or '\u{200e}' or '\u{200f}' => true
  '\u{202a}'..='\u{202c}' or '\u{2066}'..='\u{2069}' => true
  else                                  => false
}

expect looks_blank(each("", " \t\n\u{a0}\u{3000}", "\u{200b}\u{200c}\u{200d}\u{2060}\u{feff}"))
expect looks_blank("\u{ad}\u{61c}\u{200e}\u{200f}\u{202a}\u{202b}\u{202c}")
expect looks_blank("\u{2066}\u{2067}\u{2068}\u{2069}")
expect not looks_blank(each("\u{200f}a", "\u{34f}", "\u{2061}", "\u{2065}", "\u{206a}", "\u{3164}"))
