// Numbers, and how a language writes them. A number stays text from the request to the reply, so
// it's never rounded.
import json { Json }
import unicode
import ./white_space { is_white_space, looks_blank }

pub const max_number_size = 64

// A decimal number in ASCII, such as "-1234567.50".
pub type Number = Text where is_number(it)

fn is_number(text: Str) -> Bool {
  (whole, fraction) = text.trim_prefix("-").cut('.')
  text.size <= max_number_size
    and is_digits(whole)
    and (whole == "0" or not whole.starts_with("0"))
    and (fraction is none or (fraction is some(digits) and is_digits(digits)))
}

fn is_digits(text: Str) -> Bool { not text.is_empty() and text.bytes.all(c => c.is_digit()) }

// A language's ten digits. Unicode has to agree that they're 0 to 9 in order, so that a slip in the
// operator's file can't change a number's value. They're consecutive, and so from one set.
pub type Numerals = List<Char> where are_numerals(it)

fn are_numerals(chars: [Char]) -> Bool {
  if chars.size != 10 { return false }
  for value, c in chars {
    if c == ',' or unicode.digit_value(c) != some(value) { return false }
    if Int(c) != Int(chars[0]) + value { return false }
  }

  true
}

pub type GroupSize = Int where 1 <= it <= 9

// The sizes of a whole number's groups of digits. In 12,34,567 the last has 3, and the others 2.
pub data Grouping is Json { last: GroupSize, others: GroupSize }

// Whether a comma comes before a digit that is this many places from the end of the whole part.
fn Grouping.starts_group(self, places: Int) -> Bool {
  claim result == @fills_groups(places)

  places >= @last and (places - @last) % @others == 0
}

// Whether cutting groups off the end of a number can leave a cut with this many digits after it.
spec fn Grouping.fills_groups(self, places: Int) -> Bool {
  claim result == (places >= @last and (places - @last) % @others == 0)
  decreases max(places, 0)

  if places <= @last { places == @last } else { @fills_groups(places - @others) }
}

// A number's characters, with a comma before each group of its whole part but the first.
spec fn Grouping.grouped(self, chars: [Char]) -> [Char] {
  point = chars.find_where(c => c == '.') else chars.size
  first_digit = if chars.first() == '-' { 1 } else { 0 }
  range_list(0, chars.size).flat_map(at => {
    if at > first_digit and @fills_groups(point - at) { [',', chars[at]] } else { [chars[at]] }
  })
}

fn Grouping.add_commas(self, chars: [Char]) -> List<Char> {
  claim result == @grouped(chars)
  claim result.filter(c => c != ',') == chars.filter(c => c != ',')

  point = chars.find('.') else chars.size
  first_digit = if chars.first() == '-' { 1 } else { 0 }
  var written = List<Char>()
  for at, c in chars {
    if at > first_digit and @starts_group(point - at) { written.push(',') }
    written.push(c)
  }

  written
}

pub data NumberStyle { numerals: Numerals, grouping: Grouping }

pub fn NumberStyle.write(self, number: Number) -> Text {
  // **Numbers.** A reader who ignores the commas sees just the sign, digits and point that were
  // given.
  claim read_back(result.chars.remaining()) == read_back(number.chars.remaining())

  // Every digit is one of this style's numerals.
  claim every c in result.chars.remaining() { c == ',' or @is_own(c) }

  // No number mixes sets of digits, since one set's 4 can look like another's 8.
  claim every c in result.chars.remaining() {
    if c != ',' and unicode.digit_value(c) is some(value) { Int(c) - value == Int(@numerals[0]) }
  }

  // The commas are just those between this style's groups.
  claim result.chars.remaining().map(c => reading_of(c))
    == @grouping.grouped(number.chars.remaining()).map(c => reading_of(c))

  claim not looks_blank(result)

  proof is_not_blank(number)
  @spell(@grouping.add_commas(number.char_list()))
}

pub spec fn NumberStyle.is_own(self, c: Char) -> Bool {
  unicode.digit_value(c) is none or @numerals.has(c)
}

fn NumberStyle.spell(self, chars: [Char]) -> Text {
  claim result.chars.remaining() == chars.map(c => @numeral_for(c))
  claim read_back(result.chars.remaining()) == read_back(chars) by {
    read_alike(result.chars.remaining(), chars)
  }

  claim if looks_blank(result) {
    every c in chars { is_white_space(Int(c)) }
  }

  var text = ""
  for c in chars { text.push_char(@numeral_for(c)) }

  text
}

// Leaves anything but a digit as it is.
fn NumberStyle.numeral_for(self, c: Char) -> Char {
  claim reading_of(result) == reading_of(c) and (result == ',') == (c == ',')
  claim result == ',' or @is_own(result)
  claim is_white_space(Int(result)) == is_white_space(Int(c))

  if unicode.digit_value(c) is some(value) { @numerals[value] } else { c }
}

// What a character means to a reader, whatever its script.
pub type Reading = digit(Int) | sign(Char)

pub spec fn read_back(chars: [Char]) -> [Reading] {
  chars.filter(c => c != ',').map(c => reading_of(c))
}

spec fn reading_of(c: Char) -> Reading {
  if unicode.digit_value(c) is some(value) { :digit(value) } else { :sign(c) }
}

proof fn read_alike(a: [Char], b: [Char]) {
  require a.size == b.size
  require every at, c in a {
    reading_of(c) == reading_of(b[at]) and (c == ',') == (b[at] == ',')
  }

  claim read_back(a) == read_back(b)

  if not a.is_empty() {
    last = a.size - 1
    read_alike(a[..last], b[..last])
    prove a == a[..last] + [a[last]] and b == b[..last] + [b[last]]
  }
}

proof fn is_not_blank(number: Number) {
  claim any c in number.chars.remaining() { c != ',' and not is_white_space(Int(c)) }
}
