// Puts the portal's languages in the order that a reader would like them. The reader's side is
// written as in HTTP's Accept-Language, so that a portal can pass on what a browser sent.
import ./languages { Language }

type Weight = Int where 0 <= it <= 1000  // In thousandths. 0 means "never this".

// A range is a language such as "ta", a regional one such as "ta-in", or "*" for those not named.
data Wish { range: Text, weight: Weight }

pub type Preferences { wishes: List<Wish> }
  // The heaviest come first.
  claim every at, wish in @wishes {
    every earlier in 0..at { @wishes[earlier].weight >= wish.weight }
  }

// Reads a list such as "ta-IN, hi;q=0.8, *;q=0".
pub fn Preferences.parse(text: Str) -> Preferences? {
  var wishes = List<Wish>()
  for item in text.split(',') {
    if item.is_blank() { continue }
    (range, parameter) = item.cut(';')
    if not is_range(range.trim()) { return none }
    weight = try parse_weight((parameter else "q=1").trim().lower_ascii())
    wishes.push(Wish { range: range.trim().lower_ascii(), weight })
  }

  wishes.sort_by(wish => -wish.weight)
  Preferences { wishes }
}

fn is_range(text: Str) -> Bool {
  text == "*" or text.split('-').all(part => {
    1 <= part.size <= 8 and part.bytes.all(c => c.is_letter() or c.is_digit())
  })
}

fn parse_weight(parameter: Str) -> Weight? {
  (whole, point) = (try parameter.strip_prefix("q=")).cut('.')
  fraction = point else ""
  if whole.size != 1 or fraction.size > 3 { return none }
  Weight.of(try "{whole}{fraction.pad_end(3, '0')}".parse_digits(10))
}

// Returns the languages that the reader accepts, best first. Those that the reader didn't ask for
// come last, in the operator's order.
pub fn Preferences.rank(self, offered: [Language]) -> List<Language> {
  // A language that the reader refused by name is left out.
  claim every language in result { offered.has(language) and not @has_refusal(language.tag) }

  // A reader who says "*;q=0" gets no language that they didn't ask for.
  claim if @has_refusal("*") {
    every language in result {
      any wish in @wishes { wish.asks_for(language.tag) }
    }
  }

  // Apart from a refusal by name, only "*;q=0" leaves one out, and never one that the reader asked
  // for.
  claim every language in offered {
    if not @has_refusal(language.tag)
        and (not @has_refusal("*") or any wish in @wishes { wish.asks_for(language.tag) }) {
      result.has(language)
    }
  }

  // Whatever comes before a language that was asked for was wanted at least as much.
  claim every at, language in result {
    every earlier in 0..at {
      every wish in @wishes {
        if wish.asks_for(language.tag) { @wants(result[earlier].tag, wish.weight) }
      }
    }
  }

  offered.filter(language => not @refuses(language.tag)).sorted_by(language => @place(language.tag))
}

spec fn Preferences.has_refusal(self, range: Str) -> Bool {
  any wish in @wishes { wish.range == range and wish.weight == 0 }
}

spec fn Preferences.wants(self, tag: Str, at_least: Weight) -> Bool {
  any wish in @wishes {
    wish.weight >= at_least and (wish.asks_for(tag) or wish.asks_for("*"))
  }
}

// Refusing one region's form of a language, as in "en-us;q=0", doesn't refuse the language.
fn Preferences.refuses(self, tag: Str) -> Bool {
  range = @range_for(tag)
  @wishes.any(wish => wish.weight == 0 and wish.range == range)
}

fn Preferences.place(self, tag: Str) -> Int {
  range = @range_for(tag)
  @wishes.find_where(wish => wish.asks_for(range)) else @wishes.size
}

// Returns the tag if the reader named that language, and otherwise "*".
fn Preferences.range_for(self, tag: Str) -> Text {
  if @wishes.any(wish => wish.range == tag or wish.asks_for(tag)) { tag } else { "*" }
}

fn Wish.asks_for(self, tag: Str) -> Bool { @weight > 0 and @range.cut('-').0 == tag }
