// Headings, titles and names match regardless of case, extra spaces and whether quotes are curly.
import unicode

pub fn single_spaced(name: Str) -> Text { unicode.words(name).join(" ") }

// Two names match if they have the same key.
pub fn key_of(name: Str) -> Text { unicode.name_key(straightened(single_spaced(name))) }

fn straightened(text: Str) -> Text {
  text.replace("‘", "'").replace("’", "'").replace("“", "\"").replace("”", "\"")
}

expect key_of(" ÉLAN\u{a0} vital\n") == key_of("e\u{301}lan Vital")
expect key_of("Ann Marie") != key_of("Annmarie") and key_of("Rose") != key_of("Rosé")
