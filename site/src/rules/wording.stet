// Phrases that the page and the outline share.
import ./pacing { word_count }
import ./scene { Scene }
import ./stage { number_in }

// A change in trust, with a real minus sign.
pub fn signed(number: Int) -> Text {
  if number > 0 { "+{number}" } else if number < 0 { "−{-number}" } else { "0" }
}

pub fn words_text(count: Int) -> Text {
  if count == 1 { "1 word" } else { "{count.with_commas()} words" }
}

// Such as "5 scenes · 10,000 words".
pub fn tally(scenes: [Scene]) -> Text {
  "{scenes.size.with_noun("scene", "scenes")} · {words_text(word_count(scenes))}"
}

// Such as "3. Voyage", or "Dream (set aside)" for a scene that isn't in the reading order.
pub fn numbered(scene: Scene, order: [Scene]) -> Text {
  match number_in(order, scene.id) {
    some(number) => "{number}. {scene.name()}"
    none => "{scene.name()} (set aside)"
  }
}

// The browser replaces any characters that the device doesn't allow in a file's name.
pub fn file_name(title: Str, extension: Str) -> Text { "{title.first_bytes(120)}.{extension}" }

expect signed(3) == "+3" and signed(0) == "0" and signed(-2) == "−2"
expect words_text(1) == "1 word" and words_text(12_400) == "12,400 words"
