// How headings, titles and names are shown, and when two of them match.
import unicode

// For showing the author's own text. It keeps a no-break space, which she may have meant.
pub fn one_line(text: Str, if_blank: Str) -> Text {
  if text.is_blank() { if_blank } else { text.words().list().join(" ") }
}

// For text that's pasted or matched. Unlike `one_line`, it makes a no-break space a plain one,
// since nobody can see which of the two a list has.
pub fn single_spaced(name: Str) -> Text { unicode.words(name).join(" ") }

expect one_line(" The\nlast  ferry ", "Untitled") == "The last ferry"
expect one_line(" \n", "Untitled") == "Untitled"
expect one_line("St\u{a0}Ives", "") == "St\u{a0}Ives" and single_spaced("St\u{a0}Ives") == "St Ives"

// Two names match if they have the same key, which ignores case, extra spaces and whether quotes
// are curly.
pub fn key_of(name: Str) -> Text { unicode.name_key(straightened(single_spaced(name))) }

fn straightened(text: Str) -> Text {
  text.replace("‘", "'").replace("’", "'").replace("“", "\"").replace("”", "\"")
}

expect key_of(" ÉLAN\u{a0} vital\n") == key_of("e\u{301}lan Vital")
expect key_of("Ann Marie") != key_of("Annmarie") and key_of("Rose") != key_of("Rosé")
