// The names of agents and languages. Each is one word of the protocol.

pub type Name = Text where is_word(it)
pub type Language = Text where is_word(it)

pub const max_languages = 32

// What an agent speaks, with their main language first.
pub type Languages = List<Language> where 1 <= it.size <= max_languages

fn is_word(text: Str) -> Bool {
  1 <= text.size <= 32 and text.bytes.all(byte => byte is 'a'..='z' | '0'..='9' | '-' | '.')
}
