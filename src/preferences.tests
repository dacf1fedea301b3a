// Ranks the first four languages, which are en, hi, bn and mr.
fn ranked(text: Str) -> Text {
  preferences = Preferences.parse(text) else return "refused"
  offered = languages.parse(languages.built_in)
  preferences.rank(offered[..4]).map(language => "{language.tag}").join(" ")
}

test "the reader's languages come first, and then the rest in the operator's order" {
  expect ranked("") == "en hi bn mr"
  expect ranked("mr") == "mr en hi bn"
  expect ranked("fr, bn,, mr") == "bn mr en hi"
}

test "a higher weight comes first, and ties keep the reader's order" {
  expect ranked("hi;q=0.5, mr;q=0.55, bn") == "bn mr hi en"
  expect ranked("mr ; q=0.5, hi;q=0.500, bn;q=0.001") == "mr hi bn en"
}

test "a region or a script stands for its language" {
  expect ranked("BN-in, en;q=0.9, bn;q=0.8") == "bn en hi mr"
  expect ranked("hi-Deva-IN") == "hi en bn mr"
  expect ranked("hin") == "en hi bn mr"
}

test "a star stands for the languages that weren't named" {
  expect ranked("mr, *;q=0.5, en;q=0.1") == "mr hi bn en"
  expect ranked("mr-IN, *;q=0") == "mr"
  expect ranked("*;q=0") == ""
}

test "a weight of zero refuses a language" {
  expect ranked("en;q=0") == "hi bn mr"
  expect ranked("en-IN, en;q=0.0, *") == "hi bn mr"
  expect ranked("en-US;q=0") == "en hi bn mr"
  expect ranked("en-US;q=0, hi, *;q=0") == "hi"
}

test "a list that can't be read is refused" {
  text = each("hi en", "hi;", "hi;q=", "hi;q=2", "hi;q=1.001", "hi;q=0.0001", "hi;x=1", "hi-", "हि")
  expect ranked(text) == "refused"
}

// ## Against a model

// `language` is the one that the range stands for, and `is_whole` says that it has no region.
table Range | text: Str    | language: Str | is_whole: Bool {
  star      | "*"          | "*"           | true
  en        | "en"         | "en"          | true
  en_us     | "en-US"      | "en"          | false
  hi        | "HI"         | "hi"          | true
  hi_deva   | "hi-Deva-IN" | "hi"          | false
  hin       | "hin"        | "hin"         | true
  ta        | "ta"         | "ta"          | true
  ta_in     | "Ta-in"      | "ta"          | false
  odia      | "or"         | "or"          | true
  pa        | "pa"         | "pa"          | true
  es_pa     | "es-PA"      | "es"          | false
}

table Quality | text: Str     | thousandths: Int {
  unstated    | ""            | 1000
  full        | ";q=1.000"    | 1000
  more        | ";q=0.55"     | 550
  half        | ";q=0.5"      | 500
  also_half   | " ; Q=0.500 " | 500
  little      | ";q=0.06"     | 60
  least       | ";q=0.001"    | 1
  zero        | ";q=0"        | 0
  also_zero   | ";q=0.00"     | 0
}

data Item { range: Range, quality: Quality }

// Goes down the weights, and along the list for each, taking the languages as they're asked for.
fn plain_ranking(items: [Item], tags: [Text]) -> List<Text> {
  asking = items.filter(item => item.quality.thousandths > 0)
  refusing = items.filter(item => item.quality.thousandths == 0 and item.range.is_whole)
  unnamed = tags.filter(tag => not (asking + refusing).any(item => item.range.language == tag))

  var ranking = List<Text>()
  for thousandths in reverse Quality.all.map(quality => quality.thousandths).sorted() {
    for item in asking {
      if item.quality.thousandths == thousandths { ranking.append(item.covered(tags, unnamed)) }
    }
  }

  refused = refusing.flat_map(item => item.covered(tags, unnamed))
  Set.of(ranking + tags).keys().filter(tag => not refused.has(tag))
}

fn Item.covered(self, tags: [Text], unnamed: [Text]) -> List<Text> {
  if @range is :star { copy unnamed } else { tags.filter(tag => tag == @range.language) }
}

test "a drawn list ranks all twelve languages as a plain model does" (items: List<Item>) {
  offered = languages.parse(languages.built_in)
  tags = offered.map(language => "{language.tag}")

  // A long list refuses nearly everything, so its beginnings are tried too.
  for size in 0..=items.size {
    text = items[..size].map(item => "{item.range.text}{item.quality.text}").join(", ")
    preferences = Preferences.parse(text) else panic("{text} was refused")
    expect preferences.rank(offered).map(language => "{language.tag}")
      == plain_ranking(items[..size], tags)
  }
}
