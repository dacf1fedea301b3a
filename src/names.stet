// The names that a client gives to sections, messages and placeholders.

pub type Name = Text where is_name(it)

pub const name_rule = "1 to 64 of a-z, 0-9, '_', '-' and '.', beginning with a letter"

fn is_name(text: Str) -> Bool {
  1 <= text.size <= 64
    and text[0] is 'a'..='z'
    and text.bytes.all(c => c is 'a'..='z' | '0'..='9' | '_' | '-' | '.')
}

expect is_name("tax.refund-due_2") and is_name("a".repeat(64))
expect not is_name(each("", "2nd", "Tax", "a b", "a/b", "कर", "a".repeat(65)))
