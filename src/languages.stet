// The portal's languages, as the operator supplies them.
import json { Json }
import ./numbers { Grouping, NumberStyle, Numerals }
import ./plurals { PluralRules }
import ./refusal { refuse }

// The twelve that are used if the operator doesn't name a file.
pub const built_in: [u8] = embed "languages.json"

pub type Tag = Text where is_tag(it), "has to be two or three lower-case letters"

fn is_tag(text: Str) -> Bool { 2 <= text.size <= 3 and text.bytes.all(c => c is 'a'..='z') }

pub data Language { tag: Tag, name: Text, plurals: PluralRules, numbers: NumberStyle }

// A language as it's written in the file.
data Entry is Json {
  tag: Tag,
  name: Text,
  numerals: Text,
  grouping: Grouping,
  plurals: Map<Text, Text>,
}

pub data InvalidLanguages { explanation: Text }

// Reads a file of languages. Their order is the one that replies fall back in.
pub fn parse(source: [u8]) -> List<Language> {
  entries = json.decode_strict<List<Entry>>(source) catch e {
    fail InvalidLanguages { explanation: "{e}" }
  }

  if entries.is_empty() { fail InvalidLanguages { explanation: "there are none" } }

  var languages = List<Language>()
  for entry in entries {
    if languages.any(earlier => earlier.tag == entry.tag) {
      fail entry.invalid("it's listed twice")
    }

    languages.push(entry.to_language())
  }

  languages
}

fn Entry.to_language(self) -> Language {
  if @name.is_blank() or @name.char_list().any(c => c.is_unsafe_to_print()) {
    fail @invalid("its name has to be one line of text")
  }

  numerals = Numerals.of(@numerals.char_list())
    else fail @invalid("its numerals have to be the digits 0 to 9 in order, all from one set")
  rules = PluralRules.parse(@plurals) catch e { fail @invalid(e.explanation) }
  Language {
    tag: @tag,
    name: @name,
    plurals: rules,
    numbers: NumberStyle { numerals, grouping: @grouping },
  }
}

fn Entry.invalid(self, explanation: Str) -> InvalidLanguages {
  InvalidLanguages { explanation: "{@tag}: {explanation}" }
}

// One line of the reply to LANGUAGES, which tells a translator the cases that a plural needs.
pub fn Language.summary(self) -> Text {
  forms = @plurals.forms().map(form => form.name).join(",")
  "{@tag} {forms} {@numbers.write("1234567.89")} {@name}"
}

pub fn find(offered: [Language], tag: Str) -> read Language {
  offered.first_where(language => language.tag == tag)
    else fail refuse(:missing, "that language isn't in LANGUAGES")
}
