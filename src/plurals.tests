fn rules_of(conditions: [(Text, Text)]) -> PluralRules {
  PluralRules.parse(Map.of_pairs(conditions))
}

test "zero is singular in Hindi, and plural in English" {
  counts: List<Count> = [0, 1, 2, 21]
  hindi = rules_of([("one", "n = 0..1")])
  english = rules_of([("one", "n=1")])
  expect counts.map(count => hindi.form_of(count)) == [:one, :one, :other, :other]
  expect counts.map(count => english.form_of(count)) == [:other, :one, :other, :other]
  expect english.forms() == [:one, :other]
}

test "a language may have just one form" (count: Count) {
  expect rules_of([]).forms() == [:other]
  expect rules_of([]).form_of(count) == :other
}

test "remainders, lists, ranges, `and` and `or` work as in CLDR's rules for Russian" (
  large: Count,
) {
  russian = rules_of([
    ("many", "n % 10 = 0 or n % 10 = 5..9 or n % 100 = 11,12..14"),
    ("few", "n % 10 = 2..4 and n % 100 != 12..14"),
  ])
  counts: List<Count> = List.filled_by(130, n => Count(n)) + [large]
  for count in counts {
    expected: Form = match (count / 10 % 10, count % 10) {
      (1, _) => :many
      (_, 1) => :other
      (_, 2..=4) => :few
      else => :many
    }

    expect russian.form_of(count) == expected
  }
}

test "the order of the conditions in the file doesn't matter" {
  rules = rules_of([("few", "n = 1..5"), ("one", "n = 1")])
  expect rules.form_of(1) == :one and rules.form_of(2) == :few
}

test "a condition that can't be read is refused" {
  text = each("", "n", "n =", "i = 1", "n = 2..1", "n % 0 = 1", "n = 1 or", "n == 1", "n = -1")
  expect rules_of([("one", text)]) fails RuleError { .. }
}

expect rules_of([(each("several", "other"), "n = 3")]) fails RuleError { .. }

test "a form that no count has is refused" {
  expect rules_of([("one", "n = 1..2"), ("two", "n = 2")]) fails RuleError { .. }
  expect rules_of([("one", "n = 1 or n != 1")]) fails RuleError { .. }
  expect rules_of([("many", "n != 0 and n % 1000000 = 0")]).form_of(2_000_000) == :many
}

test "a form that only rare counts have is accepted" {
  expect rules_of([("many", "n = 2000..2999")]).form_of(2500) == :many
}

test "divisors are refused if finding their examples would take too long" {
  expect rules_of([("one", "n % 1000 = 999 and n % 1001 = 1000")]).form_of(1_000_999) == :one

  text = each("n % 1001 = 1 and n % 1002 = 1", "n % 2 = 1 and n % 9223372036854775807 = 1")
  expect rules_of([("one", text)]) fails RuleError {
    explanation: "its divisors have too many remainders to try together",
  }
}

test "CLDR's longest rules, which are Cornish, are accepted" {
  cornish = rules_of([
    ("zero", "n = 0"),
    ("one", "n = 1"),
    (
      "two",
      "n % 100 = 2,22,42,62,82"
        + " or n % 1000 = 0 and n % 100000 = 1000..20000,40000,60000,80000"
        + " or n != 0 and n % 1000000 = 100000",
    ),
    ("few", "n % 100 = 3,23,43,63,83"),
    ("many", "n != 1 and n % 100 = 1,21,41,61,81"),
  ])
  counts: List<Count> = [0, 1, 1_100_000, 123, 41, 21_000]
  expect counts.map(count => cornish.form_of(count)) == Form.all
}
