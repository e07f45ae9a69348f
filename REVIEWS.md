# Reviews

## 2027-01-09, at ef0b202

**No bug found.** I read the code and its claims, and drove the built page in Chromium with real keys and a mouse. I tried:

- 42 drags at three window sizes, comparing the verdict and the figures in the air with what was saved, and moves by keys across 13 stages.
- The editor with half-typed names, numbers such as "1,200" and "2.5k", Japanese input, double clicks, shortcuts under a dialog, and Undo.
- Emptying Set aside with and without payoffs in the book, and taking it back.
- 17 pasted lists with odd quotes, names, stages and Unicode, each pasted again if it applied, and a preview at a phone's size.
- Two tabs, full storage, a killed browser, backups that were empty, cut short or doubled, and Markdown full of marks.
- 1,000 scenes, where a key took 0.1 s, a move 0.2 s, and a 998-row preview under 10 s.

### For the owner to decide

Each of these was seen, and is either a limit that README.md names or a fair choice. Those that could hurt most come first.

1. **A paste can take a lead out of a scene while its preview seems to keep them.** Call a lead "James, Duke of Ash", and paste "Ann, James, Duke of Ash" under Appears for a scene that has both leads. The preview's Old and New read the same. After "Apply" he's absent, the scene has two strangers called "James" and "Duke of Ash", and the couple count as apart. Likewise, "Ann, Bo" pasted into a new book whose leads have no names yet looks right, and makes the whole book "Apart". Should the preview point out names that aren't a lead's, as it does for Viewpoint?
2. **"Empty Set aside" can't be undone once another tab changes anything.** Empty it, and type one letter in a second tab. Undo is then disabled in the first, and the scenes and their notes are gone for good. README.md says that Undo ends there, or at a reload, but you waived the question because you have Undo. (It does still ask if a scene in the book pays off one that's set aside. That question is first in README.md.)
3. **Two stray quotes in a pasted list swallow the rows between them.** Give Ball the notes `"Never again, she says` and, two rows down, give Voyage `He is 6'2"`. The rows for Letter and Voyage become part of Ball's notes, and their word counts aren't applied. Ditto marks in two Stage cells likewise lose a row. The preview shows the result, but reports no mistake.
4. **A setup that's typed but not picked is dropped without a word.** In Ball's "Pays off", type "Kiss", a later scene's whole title, and press "Done". No link is made, so there's no flag. A name that's left in "Who else appears" is kept.
5. **Enter picks a longer name over the one that was typed.** If the book has a Vivian, type "Ian" in "Who else appears" and press Enter. Vivian is added, and the list offers no Ian. Leaving the field adds a name as it was typed.
6. **A paste can miss or mistake a title,** though the preview shows it. `Ann’s ball` doesn't match `Ann's ball`, nor `"I do"` a scene whose title has those quotes, so each adds a second scene. Under Pays off, "Letter; Kiss" links Letter and Kiss, and not the scene of that name.
7. **With scenes but no word counts, the chart says "Add scenes to the stages below".** Paste only titles and trust into a new book to see it. What's missing is their lengths.
8. **Two tabs that save in the same instant lose one change, with no message.** A script did it 20 times out of 20. One person at one keyboard hardly could.

## 2027-01-09, again, at 53683d4

**One bug found.** I read the code, and drove the released page in Chromium where the review above hadn't been. I tried:

- Pressing a card's handle and then each line on the board, 37 times by mouse and 37 by an emulated finger.
- A phone's size, upright and on its side: a long press, dragging to the edge, scrolling with a scene lifted, and the editor.
- A 60-scene outline printed to PDF from dark mode, with a note that runs over three pages.
- The downloaded outline in a real Markdown reader (Go's), with and without GitHub's extensions. 400 titles and notes of random marks all read back as typed, apart from spacing.
- The browser's own Undo inside fields, across scenes and after a stage was moved or removed.
- Blocked storage, a backup with a byte order mark, odd characters in notes, and titles that make awkward file names.
- Long notes: 300 rows of 425,000 characters in all were previewed in 0.4 s, and a key then took 0.05 s.
- 5,200 random clicks, drags and keys. Nothing broke, and the columns, the number of flags and the word count always matched what was saved.

### Bug: pressing a green line puts the scene somewhere else

"How it works" says to move a scene by pressing "its dotted handle and then its new place", and that green lines show where it can go. So the scene should land on the line that's pressed. SPEC.md has lifting show where a scene could go "without preceding its setup", so a green line should never raise a flag.

**With a mouse, it goes to the foot of the column,** whichever of that column's lines is clicked.

- On a first visit, at 1400 by 900, click the handle of "Rescuing the seal pup", and then the green line just below scene 7, where the page's notice suggests putting it. It should become scene 8. It becomes scene 11, and both long stretches are still there.
- Take a book whose Meeting has Ball and Letter, and whose Middle has Voyage and Kiss, where Kiss pays off Letter. Click Letter's handle, and then the green line between Voyage and Kiss. Middle should read Voyage, Letter, Kiss, with no flag. It reads Voyage, Kiss, Letter, which is a place that was marked red, and Kiss is flagged as before its setup.

**With a finger, it's often a row out, or doesn't move.** 22 of the 37 taps on a line went wrong. In that same book, at 390 by 800:

- Tap Voyage's handle, and then the green line below Letter. Meeting should read Ball, Letter, Voyage. It reads Ball, Voyage, Letter.
- Tap Voyage's handle, and then the green line above Kiss, which is where it is already. Nothing should change. Middle reads Kiss, Voyage.
- Tap Letter's handle, and then the green line above Voyage. Letter should head Middle. It's let go, and stays in Meeting.

The wrong move is saved with no warning, and Undo takes it back. Pressing a card, and not a line, gives the scene that card's row.

### For the owner to decide

These were seen too, and follow on from the eight above.

9. **On a phone, scrolling the editor can change a lead's trust.** Open a scene, and swipe upward from a point on the right of Ann's slider. The sheet scrolls, and her shift goes from 0 to +4 and is saved. Chromium does that with any slider, but these two lie across the middle of a sheet that's taller than the screen.
10. **A lead who is typed under "Who else appears" is taken for a stranger.** Leave "Bo appears" unticked in a scene of 7,000 words, and add "Bo" there. The card says "With Bo" and the outline "With Ann, Bo", while "Worth a look" says "Apart for 7,000 words". A pasted list takes that same name for the lead.
11. **Web addresses in notes get backslashes in the Markdown outline.** `https://en.wikipedia.org/wiki/Regency_era` is written with `Regency\_era`, and `&` and `#` fare the same. A reader shows the right text, as README.md promises. But one that makes links of addresses linked only as far as `/wiki/Regency`, and an address that's copied from the file itself is wrong.
