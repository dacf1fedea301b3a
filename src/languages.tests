const tamil = `{"tag": "ta", "name": "Tamil", "numerals": "0123456789", `
  + `"grouping": {"last": 3, "others": 3}, "plurals": {"one": "n = 1"}}`

fn fault_in(file: Str) -> Text {
  _ = parse(file) catch e { return e.explanation }
  "none"
}

fn fault_after_replacing(part: Str, replacement: Str) -> Text {
  fault_in("[{tamil.replace(part, replacement)}]")
}

test "twelve languages are built in" {
  expect parse(built_in).map(language => language.summary()) == [
    "en one,other 12,34,567.89 English",
    "hi one,other १२,३४,५६७.८९ हिन्दी",
    "bn one,other ১২,৩৪,৫৬৭.৮৯ বাংলা",
    "mr one,other १२,३४,५६७.८९ मराठी",
    "te one,other ౧౨,౩౪,౫౬౭.౮౯ తెలుగు",
    "ta one,other ௧௨,௩௪,௫௬௭.௮௯ தமிழ்",
    "gu one,other ૧૨,૩૪,૫૬૭.૮૯ ગુજરાતી",
    "ur one,other ۱۲,۳۴,۵۶۷.۸۹ اردو",
    "kn one,other ೧೨,೩೪,೫೬೭.೮೯ ಕನ್ನಡ",
    "or one,other ୧୨,୩୪,୫୬୭.୮୯ ଓଡ଼ିଆ",
    "ml one,other ൧൨,൩൪,൫൬൭.൮൯ മലയാളം",
    "pa one,other ੧੨,੩੪,੫੬੭.੮੯ ਪੰਜਾਬੀ",
  ]
}

test "zero is singular in five of them" {
  singular = parse(built_in).filter(language => language.plurals.form_of(0) is :one)
  expect singular.map(language => "{language.tag}") == ["hi", "bn", "gu", "kn", "pa"]
}

test "a mistake in the file is refused, and named" {
  expect fault_in("[{tamil}]") == "none"
  expect fault_in("[]") == "there are none"
  expect fault_in("[{tamil}, {tamil}]") == "ta: it's listed twice"
  expect fault_after_replacing("89", "98")
    == "ta: its numerals have to be the digits 0 to 9 in order, all from one set"
  expect fault_after_replacing("Tamil", `a\nb`) == "ta: its name has to be one line of text"
  expect fault_after_replacing("n = 1", "n is 1") == "ta: can't read the condition for one: n is 1"
  expect fault_after_replacing(`"ta"`, `"TA"`).contains("two or three lower-case letters")
  expect fault_after_replacing(`"last": 3`, `"last": 0`).contains("grouping.last")
  expect fault_after_replacing("plurals", "plural").contains("plural")
}
