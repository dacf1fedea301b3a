// Ranks the first four languages, which are en, hi, bn and mr.
fn ranked(text: Str) -> Text {
  preferences = Preferences.parse(text) else return "refused"
  offered = languages.parse(languages.built_in)
  preferences.rank(offered[..4]).map(language => "{language.tag}").join(" ")
}

test "the reader's languages come first, and then the rest in the operator's order" {
  expect ranked("") == "en hi bn mr"
  expect ranked("mr") == "mr en hi bn"
  expect ranked("fr, bn,, mr") == "bn mr en hi"
}

test "a higher weight comes first, and ties keep the reader's order" {
  expect ranked("hi;q=0.5, mr;q=0.55, bn") == "bn mr hi en"
  expect ranked("mr ; q=0.5, hi;q=0.500, bn;q=0.001") == "mr hi bn en"
}

test "a region or a script stands for its language" {
  expect ranked("BN-in, en;q=0.9, bn;q=0.8") == "bn en hi mr"
  expect ranked("hi-Deva-IN") == "hi en bn mr"
  expect ranked("hin") == "en hi bn mr"
}

test "a star stands for the languages that weren't named" {
  expect ranked("mr, *;q=0.5, en;q=0.1") == "mr hi bn en"
  expect ranked("mr-IN, *;q=0") == "mr"
  expect ranked("*;q=0") == ""
}

test "a weight of zero refuses a language" {
  expect ranked("en;q=0") == "hi bn mr"
  expect ranked("en-IN, en;q=0.0, *") == "hi bn mr"
  expect ranked("en-US;q=0") == "en hi bn mr"
  expect ranked("en-US;q=0, hi, *;q=0") == "hi"
}

test "a list that can't be read is refused" {
  text = each("hi en", "hi;", "hi;q=", "hi;q=2", "hi;q=1.001", "hi;q=0.0001", "hi;x=1", "hi-", "हि")
  expect ranked(text) == "refused"
}
