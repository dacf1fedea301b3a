// Whether a template has all the placeholders of its message and all the plural cases of its
// language, and says something whichever cases are chosen.
import ./names { Name }
import ./plurals { Form }
import ./refusal { refuse }
import ./template { Case, Part, Piece, Plural, Template }
import ./white_space { looks_blank }

pub type Kind = name | count | amount
pub data Placeholder { name: Name, kind: Kind }

pub fn Placeholder.text(self) -> Text { "{@name}:{@kind.name}" }

pub type Problem =
  | not_shown(Name)
  | no_plural(Name)
  | unknown_placeholder(Name)
  | not_a_count(Name)
  | missing_case(Name, Form)
  | needless_case(Name, Form)
  | could_be_blank

pub fn Problem.text(self) -> Text {
  match self {
    :not_shown(name) => "\{{name}} isn't always shown"
    :no_plural(name) => "the count {name} needs a plural"
    :unknown_placeholder(name) => "the message has no placeholder {name}"
    :not_a_count(name) => "the message has no count {name}"
    :missing_case(name, form) => "the plural of {name} lacks the case {form.name}"
    :needless_case(name, form) => "the plural of {name} can't have the case {form.name}"
    :could_be_blank => "the notice could be blank"
  }
}

// ## The rule

pub spec fn is_complete(template: Template, placeholders: [Placeholder], forms: [Form]) -> Bool {
  (every placeholder in placeholders { is_covered(template.parts, placeholder, forms) })
    and (every part in template.parts { is_sound(part, placeholders, forms) })
    and (any part in template.parts { says_something(part) })
}

pub spec fn is_covered(parts: [Part], placeholder: Placeholder, forms: [Form]) -> Bool {
  (any part in parts { shows(part, placeholder.name) })
    and (placeholder.kind is not :count
      or forms.size == 1
      or any part in parts { part is :plural(plural) and plural.count == placeholder.name })
}

pub spec fn shows(part: Part, name: Name) -> Bool {
  match part {
    :piece(piece) => piece == :slot(name)
    :plural(plural) => not plural.cases.is_empty() and every case in plural.cases {
      case.pieces.has(:slot(name)) or (plural.count == name and case.selector is :exactly(_))
    }
  }
}

pub spec fn is_sound(part: Part, placeholders: [Placeholder], forms: [Form]) -> Bool {
  match part {
    :piece(piece) => is_declared(piece, placeholders)
    :plural(plural) => placeholders.has(Placeholder { name: plural.count, kind: :count })
      and (every form: Form {
        forms.has(form) == any case in plural.cases { case.selector == :form(form) }
      })
      and (every case in plural.cases {
        every piece in case.pieces { is_declared(piece, placeholders) }
      })
  }
}

pub spec fn is_declared(piece: Piece, placeholders: [Placeholder]) -> Bool {
  if piece is :slot(name) {
    any placeholder in placeholders { placeholder.name == name }
  } else {
    true
  }
}

pub fn says_something(part: Part) -> Bool {
  match part {
    :piece(piece) => is_content(piece)
    :plural(plural) => plural.cases.all(case => case.pieces.any(piece => is_content(piece)))
  }
}

// Whether it's an inserted value, or text besides white space.
pub fn is_content(piece: Piece) -> Bool {
  match piece {
    :text(text) => not looks_blank(text)
    :slot(_) => true
  }
}

// Whether they have the same names, each with the same kind, in any order.
pub spec fn are_alike(ours: [Placeholder], theirs: [Placeholder]) -> Bool {
  every placeholder: Placeholder { ours.has(placeholder) == theirs.has(placeholder) }
}

// A complete template needs none of its exact cases.
pub proof fn stays_complete(
  template: Template,
  placeholders: [Placeholder],
  forms: [Form],
  count: Name,
) {
  require is_complete(template, placeholders, forms), forms.has(:other)

  claim is_complete(template.without_exact_cases(count), placeholders, forms)

  prove every part in template.parts {
    is_as_complete(part.without_exact_cases(count), part, placeholders, forms)
  } by {
    part_stays_complete(part, placeholders, forms, count)
  }
}

spec fn is_as_complete(
  after: Part,
  before: Part,
  placeholders: [Placeholder],
  forms: [Form],
) -> Bool {
  is_sound(after, placeholders, forms)
    and (if says_something(before) { says_something(after) })
    and (every name: Name {
      if shows(before, name) { shows(after, name) }
    })
    and (if before is :plural(was) { after is :plural(now) and now.count == was.count })
}

proof fn part_stays_complete(part: Part, placeholders: [Placeholder], forms: [Form], count: Name) {
  require is_sound(part, placeholders, forms), forms.has(:other)

  claim is_as_complete(part.without_exact_cases(count), part, placeholders, forms)
}

// ## Finding what breaks it

pub fn check_complete(template: Template, placeholders: [Placeholder], forms: [Form]) {
  claim succeeds == is_complete(template, placeholders, forms)

  found = problems(template, placeholders, forms)
  if not found.is_empty() {
    fail refuse(:incomplete, Set.of(found.map(problem => problem.text())).keys().join("; "))
  }
}

// `forms` are the ones that the template's language has.
pub fn problems(template: Template, placeholders: [Placeholder], forms: [Form]) -> List<Problem> {
  claim result.is_empty() == is_complete(template, placeholders, forms)

  var found = placeholders.flat_map(
    placeholder => placeholder_problems(template.parts, placeholder, forms)
  ) + template.parts.flat_map(part => part_problems(part, placeholders, forms))
  if not template.parts.any(part => says_something(part)) { found.push(:could_be_blank) }

  found
}

fn placeholder_problems(parts: [Part], placeholder: Placeholder, forms: [Form]) -> List<Problem> {
  claim result.is_empty() == is_covered(parts, placeholder, forms)

  Placeholder { name, kind } = placeholder
  var found = List<Problem>()
  if not parts.any(part => always_shows(part, name)) { found.push(:not_shown(name)) }

  has_plural = parts.any(part => part is :plural(plural) and plural.count == name)
  if kind is :count and forms.size != 1 and not has_plural { found.push(:no_plural(name)) }

  found
}

// Only a case for one exact count may put that count into words. A form such as `one` may not,
// since in Hindi it's also used for 0.
fn always_shows(part: Part, name: Name) -> Bool {
  claim result == shows(part, name)

  match part {
    :piece(piece) => piece == :slot(name)
    :plural(plural) => not plural.cases.is_empty() and plural.cases.all(case => {
      case.pieces.has(:slot(name)) or (plural.count == name and case.selector is :exactly(_))
    })
  }
}

fn part_problems(part: Part, placeholders: [Placeholder], forms: [Form]) -> List<Problem> {
  claim result.is_empty() == is_sound(part, placeholders, forms)

  match part {
    :piece(piece) => piece_problems(piece, placeholders)
    :plural(plural) => {
      var found = form_problems(plural, forms)
      if not placeholders.has(Placeholder { name: plural.count, kind: :count }) {
        found.push(:not_a_count(plural.count))
      }

      found + plural.cases.flat_map(case => case_problems(case, placeholders))
    }
  }
}

fn form_problems(plural: Plural, forms: [Form]) -> List<Problem> {
  claim result.is_empty() == every form: Form {
    forms.has(form) == any case in plural.cases { case.selector == :form(form) }
  }

  var found = List<Problem>()
  for form in Form.all {
    has_case = plural.cases.any(case => case.selector == :form(form))
    if forms.has(form) and not has_case { found.push(:missing_case(plural.count, form)) }
    if has_case and not forms.has(form) { found.push(:needless_case(plural.count, form)) }
  }

  found
}

fn case_problems(case: Case, placeholders: [Placeholder]) -> List<Problem> {
  claim result.is_empty() == every piece in case.pieces { is_declared(piece, placeholders) }

  case.pieces.flat_map(piece => piece_problems(piece, placeholders))
}

fn piece_problems(piece: Piece, placeholders: [Placeholder]) -> List<Problem> {
  claim result.is_empty() == is_declared(piece, placeholders)

  :slot(name) = piece else return []
  if placeholders.any(placeholder => placeholder.name == name) { return [] }
  [:unknown_placeholder(name)]
}
