// Fills in a template. It has been parsed already, so nothing ever looks inside a value.
import ./completeness { is_complete, is_content, Placeholder, says_something, shows }
import ./languages { Language }
import ./names { Name }
import ./numbers { NumberStyle }
import ./plurals { Count, PluralRules }
import ./template { Case, Part, Piece, Plural, Selector, Template }
import ./values { Value, Values }
import ./white_space { looks_blank }

// Unicode's marks that keep the text between them from changing the direction of what's around it.
const isolate_start = "\u{2068}"
const isolate_end = "\u{2069}"

// ## The rule

// The case that a count calls for: its own if the plural has one, and otherwise its form's.
pub spec fn selector_for(plural: Plural, rules: PluralRules, count: Count) -> Selector {
  if any case in plural.cases { case.selector == :exactly(count) } {
    :exactly(count)
  } else {
    :form(rules.form_of(count))
  }
}

// What a reader should be shown of one part of a template.
spec fn due_pieces(part: Part, rules: PluralRules, values: Values) -> [Piece] {
  match part {
    :piece(piece) => [piece]
    :plural(plural) => {
      some(:count(count)) = values.get(plural.count) else return []
      selector = selector_for(plural, rules, count)
      at = plural.cases.find_where(case => case.selector == selector) else return []
      plural.cases[at].pieces
    }
  }
}

spec fn has_blank_name(values: Values) -> Bool {
  any _, value in values { value is :name(name) and looks_blank(name) }
}

// ## Filling in

// There has to be a value of the right kind for each placeholder.
pub fn render(
  template: Template,
  placeholders: [Placeholder],
  language: Language,
  values: Values,
  isolates_values: Bool = false,
) -> Text {
  proved require is_complete(template, placeholders, language.plurals.forms())

  spec chosen = template.parts.flat_map(part => due_pieces(part, language.plurals, values))

  // **Names.** The result is the template's pieces in order, with the right case of each plural,
  // and each is filled in just once.
  claim result.bytes
    == chosen.flat_map(piece => marked(piece, language.numbers, values, isolates_values).bytes)

  // Whatever the counts are, the reader is told every value. The one exception is a count that has
  // a case of its own, such as =0.
  claim every placeholder in placeholders {
    chosen.has(:slot(placeholder.name))
      or any part in template.parts { has_own_case(part, placeholder.name, values) }
  }

  // **No blank notices.** Only a caller's blank name can leave the reader with nothing to read.
  claim if looks_blank(result) { has_blank_name(values) }

  pieces = chosen_pieces(template, language.plurals, values)
  var text = ""
  for at, piece in pieces {
    invariant if looks_blank(text) and any done in pieces[..at] { is_content(done) } {
      has_blank_name(values)
    }

    text.add(marked(piece, language.numbers, values, isolates_values))
  }

  text
}

fn marked(piece: Piece, style: NumberStyle, values: Values, isolates_values: Bool) -> Text {
  // **Direction.** Isolating adds a pair of marks to each value, and changes nothing else.
  claim if isolates_values and piece is :slot(_) {
    result.bytes == "\u{2068}".bytes + filled(piece, style, values).bytes + "\u{2069}".bytes
  } else {
    result == filled(piece, style, values)
  }

  claim if is_content(piece) and looks_blank(result) { has_blank_name(values) }

  text = filled(piece, style, values)
  if isolates_values and piece is :slot(_) { "{isolate_start}{text}{isolate_end}" } else { text }
}

fn filled(piece: Piece, style: NumberStyle, values: Values) -> Text {
  claim if piece is :text(text) { result == text }
  claim if piece is :slot(slot) and values.get(slot) is some(:name(name)) { result == name }
  claim if piece is :slot(slot) and values.get(slot) is some(:amount(amount)) {
    result == style.write(amount)
  }

  claim if piece is :slot(slot) and values.get(slot) is some(:count(count)) {
    result == style.write(digits_of(count))
      and numbers.read_back(result.chars.remaining())
        == numbers.read_back(digits_of(count).chars.remaining())
  }

  // No number is shown in another language's numerals.
  claim if piece is :slot(slot) and values.get(slot) is some(:count(_) | :amount(_)) {
    every c in result.chars.remaining() { c == ',' or style.is_own(c) }
  }

  claim if is_content(piece) and looks_blank(result) { has_blank_name(values) }

  match piece {
    :text(text) => text
    :slot(slot) => match values.get(slot) else panic("each placeholder has a value") {
      :name(name) => name
      :count(count) => style.write(digits_of(count))
      :amount(amount) => style.write(amount)
    }
  }
}

fn digits_of(count: Count) -> Text {
  claim result.bytes == signed_decimal(count)

  "{count}"
}

// Replaces each plural with the pieces of one of its cases.
fn chosen_pieces(template: Template, rules: PluralRules, values: Values) -> List<Piece> {
  claim result == template.parts.flat_map(part => due_pieces(part, rules, values))
  claim every name: Name {
    if (any part in template.parts { shows(part, name) }) {
      result.has(:slot(name)) or any part in template.parts { has_own_case(part, name, values) }
    }
  }

  claim if (any part in template.parts { says_something(part) }) {
    any piece in result { is_content(piece) }
  }

  var pieces = List<Piece>()
  for part in template.parts { pieces.append(pieces_of(part, rules, values)) }

  pieces
}

fn pieces_of(part: Part, rules: PluralRules, values: Values) -> List<Piece> {
  claim result == due_pieces(part, rules, values)
  claim every name: Name {
    if shows(part, name) { result.has(:slot(name)) or has_own_case(part, name, values) }
  }

  claim if says_something(part) {
    any piece in result { is_content(piece) }
  }

  match part {
    :piece(piece) => [piece]
    :plural(plural) => {
      some(:count(count)) = values.get(plural.count) else panic("a plural's value is a count")
      case = case_for(plural, rules, count) else panic("a complete plural has every form")
      case.pieces
    }
  }
}

// A case for the exact count wins over the one for its form.
pub fn case_for(plural: Plural, rules: PluralRules, count: Count) -> read Case? {
  claim if result is some(case) { case.selector == selector_for(plural, rules, count) }

  form = rules.form_of(count)
  plural.cases.first_where(case => case.selector == :exactly(count))
    else plural.cases.first_where(case => case.selector == :form(form))
}

// No count is left without a case in a complete template.
pub proof fn every_count_has_a_case(
  template: Template,
  placeholders: [Placeholder],
  rules: PluralRules,
  plural: Plural,
  count: Count,
) {
  require is_complete(template, placeholders, rules.forms()), template.parts.has(:plural(plural))

  claim case_for(plural, rules, count) is not none
}

spec fn has_own_case(part: Part, name: Name, values: Values) -> Bool {
  part is :plural(plural)
    and plural.count == name
    and values.get(name) is some(:count(count))
    and any case in plural.cases { case.selector == :exactly(count) }
}
