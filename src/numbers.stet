// Numbers, and how a language writes them. A number stays text from the request to the reply, so
// it's never rounded.
import json { Json }
import unicode

pub const max_number_size = 64

// A decimal number in ASCII, such as "-1234567.50".
pub type Number = Text where is_number(it)

fn is_number(text: Str) -> Bool {
  (whole, fraction) = text.trim_prefix("-").cut('.')
  text.size <= max_number_size
    and is_digits(whole)
    and (whole == "0" or not whole.starts_with("0"))
    and (fraction is none or (fraction is some(digits) and is_digits(digits)))
}

fn is_digits(text: Str) -> Bool { not text.is_empty() and text.bytes.all(c => c.is_digit()) }

// A script's ten digits. Unicode has to agree that they're 0 to 9 in order, so that a slip in the
// operator's file can't change a number's value.
pub type Numerals = List<Char> where are_numerals(it)

fn are_numerals(chars: [Char]) -> Bool {
  if chars.size != 10 { return false }
  for value, c in chars {
    if c == ',' or unicode.digit_value(c) != some(value) { return false }
  }

  true
}

pub type GroupSize = Int where 1 <= it <= 9

// The sizes of a whole number's groups of digits. In 12,34,567 the last has 3, and the others 2.
pub data Grouping is Json { last: GroupSize, others: GroupSize }

// Whether a comma comes before a digit that is this many places from the end of the whole part.
fn Grouping.starts_group(self, places: Int) -> Bool {
  places >= @last and (places - @last) % @others == 0
}

pub data NumberStyle { numerals: Numerals, grouping: Grouping }

pub fn NumberStyle.write(self, number: Number) -> Text {
  // **Numbers.** A reader who ignores the commas sees just the sign, digits and point that were
  // given.
  claim read_back(result.chars.remaining()) == read_back(number.chars.remaining())

  // Every digit is in this style's own script.
  claim every c in result.chars.remaining() { c == ',' or @is_own(c) }

  point = number.find_or_end('.')
  first_digit = if number.starts_with("-") { 1 } else { 0 }
  chars = number.char_list()
  var written = List<Char>()
  for at, c in chars {
    invariant read_back(written) == read_back(chars[..at])

    if at > first_digit and @grouping.starts_group(point - at) { written.push(',') }
    written.push(if unicode.digit_value(c) is some(value) { @numerals[value] } else { c })
  }

  text_of(written)
}

spec fn NumberStyle.is_own(self, c: Char) -> Bool {
  unicode.digit_value(c) is none or @numerals.has(c)
}

fn text_of(chars: [Char]) -> Text {
  claim result.chars.remaining() == chars

  var text = ""
  for c in chars { text.push_char(c) }

  text
}

// What a character means to a reader, whatever its script.
pub type Reading = digit(Int) | sign(Char)

pub spec fn read_back(chars: [Char]) -> [Reading] {
  chars.filter(c => c != ',').map(c => reading_of(c))
}

spec fn reading_of(c: Char) -> Reading {
  if unicode.digit_value(c) is some(value) { :digit(value) } else { :sign(c) }
}
