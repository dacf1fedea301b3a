// Parses the arguments of MESSAGE, such as: who="Asha Rao" n=3 fee=1250.50
import scan { Scanner }
import ./names { Name }
import ./protocol { parse_name }
import ./refusal { refuse }

const ends_name = ascii_set("= ")
const special_in_quotes = ascii_set(`"\`)

pub fn parse(text: Str) -> Map<Name, Text> {
  var scanner = scan.new(text), arguments = Map<Name, Text>()
  loop {
    scanner.skip_while(" ")
    if scanner.is_at_end() { return arguments }

    name = parse_name(scanner.eat_until_one_of(ends_name))
    if not scanner.eat("=") { fail refuse(:bad, "write {name}=value") }
    if arguments.has(name) { fail refuse(:bad, "{name} comes twice") }
    arguments[name] =
      read_value(edit scanner) else fail refuse(:bad, "the value of {name} isn't quoted properly")
  }
}

fn read_value(edit scanner: Scanner) -> Text? {
  if not scanner.eat(`"`) {
    word = scanner.eat_until(' ')
    return if word.has('"') { none } else { word }
  }

  var value = ""
  loop {
    value.add(scanner.eat_until_one_of(special_in_quotes))
    if scanner.eat(`\"`) {
      value.add(`"`)
    } else if scanner.eat(`\\`) {
      value.add(`\`)
    } else if scanner.eat(`"`) and (scanner.is_at_end() or scanner.eat(" ")) {
      return value
    } else {
      return none
    }
  }
}
