// A language's plural rules, which say what form a word takes after a count. They're written as in
// Unicode's CLDR, with just the operand n, since a count is whole: "n % 10 = 2..4 and n != 12,13".

pub type Count = Int where it >= 0

// The first form whose condition holds is used, in this order. `other` has no condition.
pub type Form = zero | one | two | few | many | other

type Divisor = Int where it > 0
data Span { low: Count, high: Count } where low <= high
data Relation { divisor: Divisor?, is_negated: Bool, spans: List<Span> }

// It holds if all the relations of any one alternative do.
data Condition { alternatives: List<List<Relation>> }

data Rule { form: Form, condition: Condition }

// After `laps` times this divisor, its remainders and those of every smaller one repeat together.
// In CLDR that takes one lap, since each divisor is a multiple of the smaller ones.
data Cycle { divisor: Divisor, laps: Int }

// This bounds the search for examples, which grows with the product of all the cycles' laps.
const max_laps = 1000

pub type PluralRules { rules: List<Rule>, cycles: List<Cycle> }

pub data RuleError { explanation: Text }

// Reads the conditions, by the names of their forms.
pub fn PluralRules.parse(conditions: Map<Text, Text>) -> PluralRules {
  var rules = List<Rule>()
  for name, text in conditions {
    form = Form.from_name(name) else fail RuleError { explanation: "{name} isn't a plural form" }
    if form is :other {
      fail RuleError { explanation: "the form other takes no condition" }
    }

    condition = parse_condition(text)
      else fail RuleError { explanation: "can't read the condition for {name}: {text}" }
    rules.push(Rule { form, condition })
  }

  rules.sort_by(rule => Int(rule.form))
  cycles = cycles_of(relations_of(rules))
    else fail RuleError { explanation: "its divisors have too many remainders to try together" }
  plurals = PluralRules { rules, cycles }

  // Translators would have to write a case that they could never see an example of.
  for form in plurals.forms() {
    if plurals.least_count(form) is none {
      fail RuleError { explanation: "no count has the form {form.name}" }
    }
  }

  plurals
}

// Returns none only for a form that the language doesn't have, since `parse` checks the others.
pub fn PluralRules.least_count(self, form: Form) -> Count? {
  claim if result is some(count) { @form_of(count) == form }

  (sample_counts + @further_samples([])).filter(count => @form_of(count) == form).min()
}

// The counts that are tried, in order, to find examples of a form.
pub const sample_counts: List<Count> =
  List.filled_by(1000, n => Count(n)) + List.filled_by(16, power => Count(10.pow(power + 3)))

// The counts to try when all of a form's samples are `taken`. They're just after each count that's
// taken, and where a relation next starts or stops holding. They include the first count of each
// form that isn't taken.
pub fn PluralRules.further_samples(self, taken: [Count]) -> List<Count> {
  relations = relations_of(@rules)
  var counts = Set.of(edges_of(relations, none) + taken.filter_map(count => added(count, 1)))

  // A larger divisor picks out a stretch of counts, within which a smaller one then looks.
  for cycle in reverse @cycles {
    Cycle { divisor, laps } = cycle
    starts = counts.keys()
    for edge in edges_of(relations, divisor) {
      nearest = starts.filter_map(start => added(start, (edge - start).floor_mod(divisor)))
      for lap in 0..laps {
        counts.extend(nearest.filter_map(count => added(count, lap * divisor)))
      }
    }
  }

  counts.keys().sorted()
}

fn relations_of(rules: [Rule]) -> List<Relation> {
  rules.flat_map(rule => rule.condition.alternatives.join([]))
}

// Returns a cycle for each divisor, smallest first, or none if they're too long to search.
fn cycles_of(relations: [Relation]) -> List<Cycle>? {
  var cycles = List<Cycle>(), period = 1, all_laps = 1
  for divisor in Set.of(relations.filter_map(relation => relation.divisor)).keys().sorted() {
    laps = period / period.gcd(divisor)
    period = try laps.checked_mul(divisor)
    all_laps = try all_laps.checked_mul(laps)
    cycles.push(Cycle { divisor, laps })
  }

  if all_laps <= max_laps { cycles } else { none }
}

// The operands at which a relation with this divisor may start or stop holding.
fn edges_of(relations: [Relation], divisor: Divisor?) -> List<Count> {
  spans =
    relations.filter(relation => relation.divisor == divisor).flat_map(relation => relation.spans)
  [Count(0)] + spans.map(span => span.low) + spans.filter_map(span => added(span.high, 1))
}

fn added(count: Count, more: Count) -> Count? { Count.of(try count.checked_add(more)) }

// The forms that the language has.
pub fn PluralRules.forms(self) -> List<Form> { @rules.map(rule => rule.form) + [Form.other] }

pub fn PluralRules.form_of(self, count: Count) -> Form {
  claim @forms().has(result)

  // It's the form of the first rule that the count meets, or `other` if it meets none.
  claim match @rules.find_where(rule => meets(count, rule.condition)) {
    some(at) => result == @rules[at].form
    none => result is :other
  }

  @rules.first_where(rule => rule.condition.holds(count))?.form else :other
}

spec fn meets(count: Count, condition: Condition) -> Bool {
  any relations in condition.alternatives {
    every relation in relations {
      if relation.is_negated { not is_listed(count, relation) } else { is_listed(count, relation) }
    }
  }
}

spec fn is_listed(count: Count, relation: Relation) -> Bool {
  any span in relation.spans {
    match relation.divisor {
      some(divisor) => span.low <= count % divisor <= span.high
      none => span.low <= count <= span.high
    }
  }
}

fn Condition.holds(self, count: Count) -> Bool {
  claim result == meets(count, self)

  @alternatives.any(relations => relations.all(relation => relation.holds(count)))
}

fn Relation.holds(self, count: Count) -> Bool {
  operand = if @divisor is some(divisor) { count % divisor } else { count }
  @spans.any(span => span.low <= operand <= span.high) != @is_negated
}

fn parse_condition(text: Str) -> Condition? {
  var alternatives = List<List<Relation>>()
  for alternative in text.split_text(" or ") {
    var relations = List<Relation>()
    for relation in alternative.split_text(" and ") { relations.push(try parse_relation(relation)) }

    alternatives.push(relations)
  }

  Condition { alternatives }
}

fn parse_relation(text: Str) -> Relation? {
  (left, right) = text.cut('=')
  (operand, modulus) = left.trim_suffix("!").cut('%')
  if operand.trim() != "n" { return none }

  var divisor: Divisor? = none
  if modulus is some(digits) { divisor = try Divisor.of(try parse_count(digits.trim())) }

  var spans = List<Span>()
  for item in (try right).split(',') {
    (first, last) = item.cut_text("..")
    low = try parse_count(first.trim())
    high = try parse_count((last else first).trim())
    if low > high { return none }
    spans.push(Span { low, high })
  }

  Relation { divisor, is_negated: left.ends_with("!"), spans }
}

pub fn parse_count(digits: Str) -> Count? { Count.of(try digits.parse_digits(10)) }
