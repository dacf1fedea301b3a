import ./languages { Language }

// Returns one of the languages that are built in.
pub fn language(tag: Str) -> Language {
  offered = languages.parse(languages.built_in)
  offered.first_where(each => each.tag == tag) else panic("it's built in")
}
