// A strict reader of Markdown, written from CommonMark's rules and GitHub's tables and strikeouts.
// It knows headings, list items, quotes and backslashes, and refuses anything else that a real
// reader might act on.

// Each line that isn't empty, as its mark and the text that a reader would show for it. A
// paragraph's mark is ¶.
pub fn read_markdown(markdown: Str) -> List<Text> {
  var shown = List<Text>()
  lines = markdown.replace("\r", "\n").lines()
  for at, line in lines {
    if line == "" { continue }
    (mark, rest) = line.cut(' ')
    text = rest else ""
    match mark {
      "#" | "##" | "###" => shown.push("{mark} {inline(text)}")
      "-" => shown.push("- {block(text)}")
      ">" => {
        // Without two spaces at its end, a line would run on into the next.
        next = lines.get(at + 1) else ""
        if text != "" and next != "" and next != "> " { expect text.ends_with("  ") }
        shown.push("> {block(text.strip_suffix("  ") else text)}")
      }
      else => shown.push("¶ {block(line)}")
    }
  }

  shown
}

// Its start could open a list or a block of code, or make the line above a heading or a table.
fn block(text: Str) -> Text {
  for start in [" ", "\t", "-", "+", "=", ":"] { expect not text.starts_with(start) }
  rest = text[text.bytes.skip(0, ascii_set("0123456789"))..]
  if rest != text {
    expect not rest.starts_with(".") and not rest.starts_with(")")
  }

  inline(text)
}

fn inline(text: Str) -> Text {
  var shown = "", is_escaped = false, previous = ' '
  for char in text.chars {
    if is_escaped {
      expect char is '!'..='/' | ':'..='@' | '['..='`' | '{'..='~'
      shown.push_char(char)
      is_escaped = false
      previous = ' '
      continue
    }

    expect char is not '`' | '*' | '_' | '[' | '<' | '>' | '#' | '~' | '|'
    if previous == '&' { expect char == ' ' }
    if char == '\\' { is_escaped = true } else { shown.push_char(char) }
    previous = char
  }

  expect not is_escaped
  shown
}
