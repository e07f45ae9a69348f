// A flag has to reach the author wherever she looks, however many others there are.
import test_tabs { css }
import ../rules/example_books { plain_book, tangled_book }
import ./page_helpers { carry, open_book, open_scene }

with test_tabs

const ball_flags: List<Text> = [
  "Before its setup, “Voyage”",
  "Before its setup, “Kiss”",
  "Before its setup, “Vows”",
  "Its setup, “Dream”, is set aside",
  "Its setup, “Gale”, is set aside",
]

const ball_details: List<Text> = [
  "1,000 words, from Ann’s viewpoint",
  "With Ann, Bo",
  "Trust: Ann +2, Bo −1",
  "Pays off scene 3, “Voyage” ⚠ which comes later",
  "Pays off scene 4, “Kiss” ⚠ which comes later",
  "Pays off scene 5, “Vows” ⚠ which comes later",
  "⚠ Pays off a scene that is set aside",
]

const voyage_details: List<Text> = [
  "3,000 words, from Bo’s viewpoint",
  "With Bo",
  "Trust: Ann 0, Bo 0",
  "Pays off scene 1, “Ball”",
  "Pays off scene 5, “Vows” ⚠ which comes later",
  "⚠ Pays off a scene that is set aside",
]

test "a card has a flag for each setup that it doesn't follow, and so has its editor" {
  tab = open_book(tangled_book())
  expect tab.texts(css("[data-scene='1'] .flag")) == ball_flags
  expect tab.texts(css("[data-scene='3'] .flag"))
    == ["Before its setup, “Vows”", "Its setup, “Dream”, is set aside"]
  expect tab.count(css(".flag")) == 7
  open_scene(tab, 1)
  expect tab.texts(css("dialog .flag")) == ball_flags
}

test "every flag in the book is worth a look" {
  tab = open_book(tangled_book())
  expect tab.texts(css(".findings .unready")) == [
    "Payoff before its setup “Ball” needs “Voyage” first.",
    "Payoff before its setup “Ball” needs “Kiss” first.",
    "Payoff before its setup “Ball” needs “Vows” first.",
    "Payoff before its setup “Voyage” needs “Vows” first.",
    "Setup is set aside “Ball” needs “Dream”.",
    "Setup is set aside “Ball” needs “Gale”.",
    "Setup is set aside “Voyage” needs “Dream”.",
  ]

  // The small book's two long stretches are counted too.
  expect tab.texts(css(".findings .badge")) == ["9"]
}

test "the outline names every setup and keeps every warning, on the screen and in the file" {
  tab = open_book(tangled_book())
  tab.click("Outline")
  tab.click("Download")
  text = tab.downloads()[0].text()
  for (number, details) in [(1, ball_details), (3, voyage_details)] {
    expect tab.texts(css(".entry:nth-child({number} of .entry) li")) == details
    expect text.contains("\n\n- {details.join("\n- ")}\n\n")
  }
}

test "a carried scene's flags are worth a look at once, but reach the card when it's put down" {
  (title, keys, finding, flag) = each(
    (
      "Kiss",
      "right right",
      "Setup is set aside “Vows” needs “Kiss”.",
      "Its setup, “Kiss”, is set aside",
    ),
    (
      "Vows",
      "left",
      "Payoff before its setup “Vows” needs “Kiss” first.",
      "Before its setup, “Kiss”",
    ),
  )
  tab = open_book(plain_book())
  carry(tab, title, keys.split(' ').list())
  expect tab.texts(css(".findings .unready")) == [finding] and tab.count(css(".flag")) == 0
  tab.press("enter")
  expect tab.texts(css("[data-scene='5'] .flag")) == [flag] and tab.count(css(".flag")) == 1
}
