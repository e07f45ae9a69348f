// The author's own words, written so that a Markdown reader shows them as she typed them.
import unicode

// Text that's all on one line, and doesn't begin with a space.
pub fn escaped(line: Str) -> Text {
  var text = ""
  for (at, char) in unicode.char_indices(line) {
    if is_markup(line[..at], char, line[at..]) { text.add("\\") }
    text.push_char(char)
  }

  text
}

// `rest` begins with `char`. Marks that are common in prose are left alone wherever they're
// harmless, since the outline is read as plain text too.
fn is_markup(before: Str, char: Char, rest: Str) -> Bool {
  match char {
    '\\' | '`' | '*' | '_' | '[' | '<' | '>' | '#' | '~' | '|' => true
    '&' => not rest.starts_with("& ")
    '-' | '+' | '=' | ':' => before.is_empty()
    '.' | ')' => not before.is_empty() and before.bytes.all(byte => byte.is_digit())
    else => false
  }
}

expect escaped("Salt & Smoke: a well-kept secret (part 2).")
  == "Salt & Smoke: a well-kept secret (part 2)."

// A block quote, in which each line stays a line of its own.
pub fn quoted(notes: Str) -> Text {
  lines =
    notes.trim().replace("\r\n", "\n").replace("\r", "\n").lines().map(it => escaped(it.trim()))
  var text = ""
  for at, line in lines {
    needs_break = line != "" and at + 1 < lines.size and lines[at + 1] != ""
    text.add(if needs_break { "> {line}  \n" } else { "> {line}\n" })
  }

  text
}
