// The names, counts and amounts that a caller supplies for a message's placeholders.
import ./completeness { Kind, Placeholder }
import ./names { Name }
import ./numbers { max_number_size, Number }
import ./plurals { Count, parse_count }
import ./refusal { refuse }

const max_name_size = 1024

// A line break in a name could forge a line of the message, and a mark of direction could reorder
// the digits after it.
pub type GivenName = Text where is_given_name(it)

fn is_given_name(text: Str) -> Bool {
  text.size <= max_name_size and not text.char_list().any(c => c.is_unsafe_to_print())
}

pub type Value = name(GivenName) | count(Count) | amount(Number)
pub type Values = Map<Name, Value>

pub spec fn is_of_kind(value: Value, kind: Kind) -> Bool {
  match value {
    :name(_) => kind is :name
    :count(_) => kind is :count
    :amount(_) => kind is :amount
  }
}

// A name or an amount is kept as it was given, and a count has the value of its digits.
pub spec fn is_given_as(value: Value, text: Str) -> Bool {
  match value {
    :name(name) => name == text
    :count(count) => text.parse_digits(10) == some(Int(count))
    :amount(amount) => amount == text
  }
}

pub spec fn suits(text: Str, kind: Kind) -> Bool {
  match kind {
    :name => GivenName.of(text) is not none
    :count => text.parse_digits(10) is not none
    :amount => Number.of(text) is not none
  }
}

// Reads the caller's arguments, which have to be just the ones that the message has.
pub fn bind(placeholders: [Placeholder], arguments: Map<Name, Text>) -> Values {
  claim succeeds
    == ((every name, _ in arguments {
      any placeholder in placeholders { placeholder.name == name }
    })
      and (every placeholder in placeholders {
        arguments.get(placeholder.name) is some(text) and suits(text, placeholder.kind)
      }))

  // Each placeholder gets the value that was given under its own name.
  claim if succeeds {
    every placeholder in placeholders {
      result.get(placeholder.name) is some(value)
        and arguments.get(placeholder.name) is some(text)
        and is_given_as(value, text)
    }
  }

  // A name that looks like a number is still a name.
  claim if succeeds {
    every name, value in result {
      any placeholder in placeholders {
        placeholder.name == name and is_of_kind(value, placeholder.kind)
      }
    }
  }

  for name, _ in arguments {
    if not placeholders.any(placeholder => placeholder.name == name) {
      fail refuse(:bad, "the message has no placeholder {name}")
    }
  }

  var values = Values()
  for placeholder in placeholders {
    text = arguments.get(placeholder.name)
      else fail refuse(:bad, "the message needs {placeholder.text()}")
    values[placeholder.name] = parse_value(placeholder.kind, text)
      else fail refuse(:bad, "{placeholder.name} has to be {description_of(placeholder.kind)}")
  }

  values
}

fn parse_value(kind: Kind, text: Str) -> Value? {
  claim (result is not none) == suits(text, kind)
  claim if result is some(value) { is_given_as(value, text) and is_of_kind(value, kind) }

  match kind {
    :name => :name(try GivenName.of(text))
    :count => :count(try parse_count(text))
    :amount => :amount(try Number.of(text))
  }
}

fn description_of(kind: Kind) -> Text {
  match kind {
    :name => "at most {max_name_size} bytes, with no control characters or marks of direction"
    :count => "a whole number from 0 to {Int.max_value()}"
    :amount => "a number such as -1234.50, of at most {max_number_size} characters"
  }
}
