# Reviews

## 2027-01-08, at 098422f: no bug found

### What was tried
- **Answers.** A separate model agreed with the built program on 5,744 random hands of one to five tags, with repeats, 1s and random limits. That covered each list of targets, and 15,685 solved prices: their ways, grades, order and clue, the clue on the card, and the ways written on the key.
- **Seeds.** 4,021 packs from given tags and 50 dealt ones were the same with and without `--clue`. So were the dealt packs' keys, byte for byte.
- **Arguments.** Empty, repeated, misplaced and out-of-range options, the lowest seed, the highest count, and limits that leave no hand to deal.
- **Saving.** Nested, linked and oddly named folders, six runs into one folder at once, an empty old key, a folder or a link in a file's place, a full standard output, and a name of 210 bytes. No card was left without its key, and no other file was touched.
- **Pictures.** Five cards with clues, and their keys, in Chromium, including five 19-digit tags with every limit. Nothing overlapped. A card and keys of 3, 77 and 126 sheets were printed to A4 PDFs, and their page breaks measured. No other browser or real printer was tried.
- **Time.** Of fifteen deals of up to 1,000 cards, the slowest took 25 seconds. The one below took longer.

### For the owner to decide
1. **A one-step card gets no clue.** `cards 3 12 -n 2 --clue -o week` saves the plain cards under their plain names, says why, and exits with 0. The ticket makes no such exception, but the clue would be the whole answer. This is the open question in NOTES.md.
2. **Page breaks drift on a very long key.** Chromium's A4 sheet holds 297.13 mm of the picture, and the key allows for 297. `solve 1 2 3 4 5 --price 5 -o week` has 458 ways on 77 sheets. From sheet 56, the top edge of a sheet's first row falls on the sheet before, by 2.8 mm at the end. With `--price 1`, on 126 sheets, that reaches about 9 mm, which cuts through the stars and "Way N" but not the trees. Shorter keys print whole, so this only matters if anyone prints more than 55 sheets.
3. **"Few hands fit" is also said when plenty do.** `cards --deal 5 -n 30 --seed 1 -o week` says it, and is done in 6 seconds. With `-n 1000` it takes 80. A teacher might loosen a request that was fine. NOTES.md names this.
4. **A pack that fails partway doesn't print its seed.** With a folder in the place of the third key, `cards --seed 7 -o week` leaves two cards, prints only the error, and exits with 3. Without `--seed`, the teacher couldn't finish that same pack. NOTES.md says that the earlier files stay.
