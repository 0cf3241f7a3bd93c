// The auction's vocabulary.

// What a family, a variety or a grower goes by. There's one spelling of each, so that two sales of
// the same thing always match.
pub type Code = Text where is_code(it), "must be 1 to 40 lower-case letters, digits or hyphens"

fn is_code(text: Str) -> Bool {
  1 <= text.size <= 40 and text.bytes.all(byte => byte is 'a'..='z' | '0'..='9' | '-')
}

pub type Name = Text where 1 <= it.char_count() <= 100
