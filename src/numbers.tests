fn style(numerals: Str, last: GroupSize, others: GroupSize) -> NumberStyle {
  NumberStyle { numerals: numerals.char_list(), grouping: Grouping { last, others } }
}

test "digits are grouped in lakhs and crores" {
  indian = style("0123456789", 3, 2)
  expect indian.write("0") == "0"
  expect indian.write("999") == "999"
  expect indian.write("1000") == "1,000"
  expect indian.write("99999") == "99,999"
  expect indian.write("100000") == "1,00,000"
  expect indian.write("10000000") == "1,00,00,000"
  expect indian.write("-999") == "-999"
  expect indian.write("-12345.678900") == "-12,345.678900"
}

test "the numerals and the grouping are the ones supplied" {
  expect style("०१२३४५६७८९", 3, 2).write("-1234567890.50") == "-१,२३,४५,६७,८९०.५०"
  expect style("۰۱۲۳۴۵۶۷۸۹", 3, 3).write("1234567") == "۱,۲۳۴,۵۶۷"
}

test "a number that no float or integer could hold is kept exactly" {
  expect style("0123456789", 3, 2).write("90071992547409930000001.005")
    == "90,07,19,92,54,74,09,93,00,00,001.005"
}

test "the commas are where cutting groups off the end puts them" (
  whole: u64,
  fraction: u32?,
  is_negative: Bool,
  last: GroupSize,
  others: GroupSize,
) {
  var rest = "{whole}", size = Int(last), groups = List<Text>()
  while rest.size > size {
    groups.insert(0, rest.last_bytes(size))
    rest.truncate(rest.size - size)
    size = others
  }

  groups.insert(0, rest)
  sign = if is_negative { "-" } else { "" }
  ending = if fraction is some(digits) { ".{digits}" } else { "" }
  expect style("0123456789", last, others).write("{sign}{whole}{ending}")
    == "{sign}{groups.join(",")}{ending}"
}

expect is_number(each("0", "-0.5", "10", "1.50", "9".repeat(64)))
expect not is_number(each("", "-", "--1", "+1", "1.", ".5", "1.2.3", "1,000", "1e3", "007", "१"))
expect not is_number("9".repeat(65))

expect not are_numerals(each("", "012345678", "0123456798", "०१२३४५६७८८", "abcdefghij").char_list())

// The Arabic script has two sets, and the mathematical ones are next to each other in Unicode.
const digit_sets: List<Text> = [
  "0123456789", "০১২৩৪৫৬৭৮৯", "٠١٢٣٤٥٦٧٨٩", "۰۱۲۳۴۵۶۷۸۹", "𝟎𝟏𝟐𝟑𝟒𝟓𝟔𝟕𝟖𝟗", "𝟘𝟙𝟚𝟛𝟜𝟝𝟞𝟟𝟠𝟡",
]

test "numerals are refused if any one of them is from another set" {
  own = each(digit_sets)
  other = each(digit_sets)
  for value, stray in other.char_list() {
    var chars = own.char_list()
    chars[value] = stray
    expect are_numerals(chars) == (own == other)
  }
}
