# Reviews

## 2027-01-09, at ef0b202

**No bug found.** I read the code and its claims, and drove the built page in Chromium with real keys and a mouse. I tried:

- 42 drags at three window sizes, comparing the verdict and the figures in the air with what was saved, and moves by keys across 13 stages.
- The editor with half-typed names, numbers such as "1,200" and "2.5k", Japanese input, double clicks, shortcuts under a dialog, and Undo.
- Emptying Set aside with and without payoffs in the book, and taking it back.
- 17 pasted lists with odd quotes, names, stages and Unicode, each pasted again if it applied, and a preview at a phone's size.
- Two tabs, full storage, a killed browser, backups that were empty, cut short or doubled, and Markdown full of marks.
- 1,000 scenes, where a key took 0.1 s, a move 0.2 s, and a 998-row preview under 10 s.

### For the owner to decide

Each of these was seen, and is either a limit that README.md names or a fair choice. Those that could hurt most come first.

1. **A paste can take a lead out of a scene while its preview seems to keep them.** Call a lead "James, Duke of Ash", and paste "Ann, James, Duke of Ash" under Appears for a scene that has both leads. The preview's Old and New read the same. After "Apply" he's absent, the scene has two strangers called "James" and "Duke of Ash", and the couple count as apart. Likewise, "Ann, Bo" pasted into a new book whose leads have no names yet looks right, and makes the whole book "Apart". Should the preview point out names that aren't a lead's, as it does for Viewpoint?
2. **"Empty Set aside" can't be undone once another tab changes anything.** Empty it, and type one letter in a second tab. Undo is then disabled in the first, and the scenes and their notes are gone for good. README.md says that Undo ends there, or at a reload, but you waived the question because you have Undo. (It does still ask if a scene in the book pays off one that's set aside. That question is first in README.md.)
3. **Two stray quotes in a pasted list swallow the rows between them.** Give Ball the notes `"Never again, she says` and, two rows down, give Voyage `He is 6'2"`. The rows for Letter and Voyage become part of Ball's notes, and their word counts aren't applied. Ditto marks in two Stage cells likewise lose a row. The preview shows the result, but reports no mistake.
4. **A setup that's typed but not picked is dropped without a word.** In Ball's "Pays off", type "Kiss", a later scene's whole title, and press "Done". No link is made, so there's no flag. A name that's left in "Who else appears" is kept.
5. **Enter picks a longer name over the one that was typed.** If the book has a Vivian, type "Ian" in "Who else appears" and press Enter. Vivian is added, and the list offers no Ian. Leaving the field adds a name as it was typed.
6. **A paste can miss or mistake a title,** though the preview shows it. `Ann’s ball` doesn't match `Ann's ball`, nor `"I do"` a scene whose title has those quotes, so each adds a second scene. Under Pays off, "Letter; Kiss" links Letter and Kiss, and not the scene of that name.
7. **With scenes but no word counts, the chart says "Add scenes to the stages below".** Paste only titles and trust into a new book to see it. What's missing is their lengths.
8. **Two tabs that save in the same instant lose one change, with no message.** A script did it 20 times out of 20. One person at one keyboard hardly could.
