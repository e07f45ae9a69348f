// Phrases that the page and the outline share.

// A change in trust, with a real minus sign.
pub fn signed(number: Int) -> Text {
  if number > 0 { "+{number}" } else if number < 0 { "−{-number}" } else { "0" }
}

pub fn words_text(count: Int) -> Text {
  if count == 1 { "1 word" } else { "{count.with_commas()} words" }
}

// The browser replaces any characters that the device doesn't allow in a file's name.
pub fn file_name(title: Str, extension: Str) -> Text { "{title.first_bytes(120)}.{extension}" }

expect signed(3) == "+3" and signed(0) == "0" and signed(-2) == "−2"
expect words_text(1) == "1 word" and words_text(12_400) == "12,400 words"
