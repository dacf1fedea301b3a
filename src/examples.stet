// Generates the examples that an editor inspects before a template is published.
import ./completeness { is_complete, Placeholder }
import ./languages { Language }
import ./names { Name }
import ./plurals { Count, Form, PluralRules, sample_counts }
import ./rendering { case_for, render, selector_for }
import ./template { Case, Plural, Selector, Template }
import ./values { Value, Values }

// Two, so that a Hindi translator sees that the case `one` is used for 0 as well as for 1.
const examples_per_form = 2

// An example of a case that no count reaches sets aside the exact cases of the count `unused`.
pub data Example { values: Values, text: Text, unused: Name? = none }

// The template that an example fills in.
pub spec fn Example.view_of(self, template: Template) -> Template {
  if @unused is some(count) { template.without_exact_cases(count) } else { template }
}

// Whether each case of each plural is the one that some example fills in.
pub spec fn show_every_case(examples: [Example], template: Template, rules: PluralRules) -> Bool {
  every part in template.parts {
    if part is :plural(plural) { show_plural(examples, plural, rules) }
  }
}

spec fn show_plural(examples: [Example], plural: Plural, rules: PluralRules) -> Bool {
  every case in plural.cases {
    any example in examples { example.selects(case.selector, plural, rules) }
  }
}

spec fn Example.selects(self, selector: Selector, plural: Plural, rules: PluralRules) -> Bool {
  some(:count(count)) = @values.get(plural.count) else return false
  if @unused == plural.count {
    selector == :form(rules.form_of(count))
  } else {
    selector == selector_for(plural, rules, count)
  }
}

// Returns examples of each plural case that can be reached, and then one with large numbers. The
// other cases come last, since a change to the language's rules could bring them into use.
pub fn generate(
  template: Template,
  placeholders: [Placeholder],
  language: Language,
) -> List<Example> {
  proved require is_complete(template, placeholders, language.plurals.forms())

  claim not result.is_empty()
  claim show_every_case(result, template, language.plurals)
  claim every example in result {
    is_complete(example.view_of(template), placeholders, language.plurals.forms())
      and example.text == render(example.view_of(template), placeholders, language, example.values)
  }

  var large = Values()
  for position, placeholder in placeholders {
    large[placeholder.name] = sample_value(placeholder, position)
  }

  rules = language.plurals
  forms = rules.forms()
  counts = counts_to_show(template, rules)
  var examples = List<Example>()
  for at, (name, count) in counts {
    invariant every each in counts[..at] { has_example(examples, each.0, each.1, none) }

    var values = copy large
    values[name] = :count(count)
    examples.push(Example { values, text: render(template, placeholders, language, values) })
  }

  examples.push(Example { values: large, text: render(template, placeholders, language, large) })
  unused = unused_counts(template, placeholders, forms, rules, counts)
  for at, (name, count) in unused {
    invariant every each in counts { has_example(examples, each.0, each.1, none) }
    invariant every each in unused[..at] { has_example(examples, each.0, each.1, each.0) }

    var values = copy large
    values[name] = :count(count)
    proof completeness.stays_complete(template, placeholders, forms, name)
    text = render(template.without_exact_cases(name), placeholders, language, values)
    examples.push(Example { values, text, unused: name })
  }

  prove every part in template.parts {
    if part is :plural(plural) { show_plural(examples, plural, rules) }
  } by {
    if part is :plural(plural) { plural_is_shown(plural, rules, counts, unused, examples) }
  }

  examples
}

// Each placeholder's value is different, so that two that were swapped stand out.
fn sample_value(placeholder: Placeholder, position: Size) -> Value {
  match placeholder.kind {
    :name => :name("[{placeholder.name}]")
    :count => :count(Count(100_000 * position + 123_456))
    :amount => :amount("{position + 1}2345678.50")
  }
}

fn counts_to_show(template: Template, rules: PluralRules) -> List<(Name, Count)> {
  claim every part in template.parts {
    if part is :plural(plural) {
      every case in plural.cases {
        if case.selector is :exactly(count) { result.has((plural.count, count)) }
      }
    }
  }

  var counts = Set<(Name, Count)>()
  for part in template.parts {
    :plural(plural) = part else continue
    for case in plural.cases {
      for count in counts_reaching(case, plural, rules) { counts.add((plural.count, count)) }
    }
  }

  counts.keys()
}

fn counts_reaching(case: Case, plural: Plural, rules: PluralRules) -> List<Count> {
  if case.selector is :exactly(count) { return [count] }

  usual = first_reaching(sample_counts, case, plural, rules)
  if not usual.is_empty() { return usual }

  // Each usual sample of this form has a case of its own, but a rarer count may still get here.
  taken = plural.cases.filter_map(each => if each.selector is :exactly(count) {
    some(count)
  } else {
    none
  })

  first_reaching(rules.further_samples(taken), case, plural, rules)
}

fn first_reaching(samples: [Count], case: Case, plural: Plural, rules: PluralRules) -> List<Count> {
  var counts = List<Count>()
  for count in samples {
    if case_for(plural, rules, count)?.selector == case.selector { counts.push(count) }
    if counts.size == examples_per_form { break }
  }

  counts
}

// Returns the form's least count, for each placeholder and form with a case that `counts` miss.
fn unused_counts(
  template: Template,
  placeholders: [Placeholder],
  forms: [Form],
  rules: PluralRules,
  counts: [(Name, Count)],
) -> List<(Name, Count)> {
  claim every part in template.parts {
    if part is :plural(plural)
        and placeholders.has(Placeholder { name: plural.count, kind: :count }) {
      every form in forms {
        is_reached(form, plural, rules, counts)
          or any each in result { each.0 == plural.count and rules.form_of(each.1) == form }
      }
    }
  }

  var unused = List<(Name, Count)>()
  for placeholder in placeholders {
    for form in forms {
      is_unused = template.parts.any(part => {
        part is :plural(plural)
          and plural.count == placeholder.name
          and not is_reached(form, plural, rules, counts)
      })

      if is_unused {
        unused.push((placeholder.name, rules.least_count(form) else panic("each form has a count")))
      }
    }
  }

  unused
}

fn is_reached(form: Form, plural: Plural, rules: PluralRules, counts: [(Name, Count)]) -> Bool {
  claim if result {
    any each in counts {
      each.0 == plural.count and selector_for(plural, rules, each.1) == :form(form)
    }
  }

  counts.any(((name, count)) => {
    name == plural.count and case_for(plural, rules, count)?.selector == :form(form)
  })
}

// A line with the arguments, as a caller would write them, and then the text, indented.
pub fn Example.report(self) -> Text {
  arguments = @values.map((name, value) => match value {
    :name(text) => " {name}={text}"
    :count(count) => " {name}={count}"
    :amount(amount) => " {name}={amount}"
  })

  heading = if @unused is none { "EXAMPLE" } else { "UNUSED" }
  "{heading}{arguments.join("")}\n  {@text.replace("\n", "\n  ")}"
}

// ## Why every case is shown

spec fn has_example(examples: [Example], name: Name, count: Count, unused: Name?) -> Bool {
  any example in examples {
    example.unused == unused and example.values.get(name) == some(:count(count))
  }
}

proof fn plural_is_shown(
  plural: Plural,
  rules: PluralRules,
  counts: [(Name, Count)],
  unused: [(Name, Count)],
  examples: [Example],
) {
  require every case in plural.cases {
    match case.selector {
      :exactly(count) => counts.has((plural.count, count))
      :form(form) => is_reached(form, plural, rules, counts)
        or any each in unused { each.0 == plural.count and rules.form_of(each.1) == form }
    }
  }

  require every each in counts { has_example(examples, each.0, each.1, none) }
  require every each in unused { has_example(examples, each.0, each.1, each.0) }

  claim show_plural(examples, plural, rules)
}
