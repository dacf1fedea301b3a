[
  {
    "tag": "en",
    "name": "English",
    "numerals": "0123456789",
    "grouping": { "last": 3, "others": 2 },
    "plurals": { "one": "n = 1" }
  },
  {
    "tag": "hi",
    "name": "हिन्दी",
    "numerals": "०१२३४५६७८९",
    "grouping": { "last": 3, "others": 2 },
    "plurals": { "one": "n = 0..1" }
  },
  {
    "tag": "bn",
    "name": "বাংলা",
    "numerals": "০১২৩৪৫৬৭৮৯",
    "grouping": { "last": 3, "others": 2 },
    "plurals": { "one": "n = 0..1" }
  },
  {
    "tag": "mr",
    "name": "मराठी",
    "numerals": "०१२३४५६७८९",
    "grouping": { "last": 3, "others": 2 },
    "plurals": { "one": "n = 1" }
  },
  {
    "tag": "te",
    "name": "తెలుగు",
    "numerals": "౦౧౨౩౪౫౬౭౮౯",
    "grouping": { "last": 3, "others": 2 },
    "plurals": { "one": "n = 1" }
  },
  {
    "tag": "ta",
    "name": "தமிழ்",
    "numerals": "௦௧௨௩௪௫௬௭௮௯",
    "grouping": { "last": 3, "others": 2 },
    "plurals": { "one": "n = 1" }
  },
  {
    "tag": "gu",
    "name": "ગુજરાતી",
    "numerals": "૦૧૨૩૪૫૬૭૮૯",
    "grouping": { "last": 3, "others": 2 },
    "plurals": { "one": "n = 0..1" }
  },
  {
    "tag": "ur",
    "name": "اردو",
    "numerals": "۰۱۲۳۴۵۶۷۸۹",
    "grouping": { "last": 3, "others": 2 },
    "plurals": { "one": "n = 1" }
  },
  {
    "tag": "kn",
    "name": "ಕನ್ನಡ",
    "numerals": "೦೧೨೩೪೫೬೭೮೯",
    "grouping": { "last": 3, "others": 2 },
    "plurals": { "one": "n = 0..1" }
  },
  {
    "tag": "or",
    "name": "ଓଡ଼ିଆ",
    "numerals": "୦୧୨୩୪୫୬୭୮୯",
    "grouping": { "last": 3, "others": 2 },
    "plurals": { "one": "n = 1" }
  },
  {
    "tag": "ml",
    "name": "മലയാളം",
    "numerals": "൦൧൨൩൪൫൬൭൮൯",
    "grouping": { "last": 3, "others": 2 },
    "plurals": { "one": "n = 1" }
  },
  {
    "tag": "pa",
    "name": "ਪੰਜਾਬੀ",
    "numerals": "੦੧੨੩੪੫੬੭੮੯",
    "grouping": { "last": 3, "others": 2 },
    "plurals": { "one": "n = 0..1" }
  }
]
