# Reviews

## 2027-01-08, at 098422f: no bug found

### What was tried
- **Answers.** A separate model agreed with the built program on 5,744 random hands of one to five tags, with repeats, 1s and random limits. That covered each list of targets, and 15,685 solved prices: their ways, grades, order and clue, the clue on the card, and the ways written on the key.
- **Seeds.** 4,021 packs from given tags and 50 dealt ones were the same with and without `--clue`. So were the dealt packs' keys, byte for byte.
- **Arguments.** Empty, repeated, misplaced and out-of-range options, the lowest seed, the highest count, and limits that leave no hand to deal.
- **Saving.** Nested, linked and oddly named folders, six runs into one folder at once, an empty old key, a folder or a link in a file's place, a full standard output, and a name of 210 bytes. No card was left without its key, and no other file was touched.
- **Pictures.** Five cards with clues, and their keys, in Chromium, including five 19-digit tags with every limit. Nothing overlapped. A card and keys of 3, 77 and 126 sheets were printed to A4 PDFs, and their page breaks measured. No other browser or real printer was tried.
- **Time.** Of fifteen deals of up to 1,000 cards, the slowest took 25 seconds. The one below took longer.

### For the owner to decide
1. **A one-step card gets no clue.** `cards 3 12 -n 2 --clue -o week` saves the plain cards under their plain names, says why, and exits with 0. The ticket makes no such exception, but the clue would be the whole answer. This is the open question in NOTES.md.
2. **Page breaks drift on a very long key.** Chromium's A4 sheet holds 297.13 mm of the picture, and the key allows for 297. `solve 1 2 3 4 5 --price 5 -o week` has 458 ways on 77 sheets. From sheet 56, the top edge of a sheet's first row falls on the sheet before, by 2.8 mm at the end. With `--price 1`, on 126 sheets, that reaches about 9 mm, which cuts through the stars and "Way N" but not the trees. Shorter keys print whole, so this only matters if anyone prints more than 55 sheets.
3. **"Few hands fit" is also said when plenty do.** `cards --deal 5 -n 30 --seed 1 -o week` says it, and is done in 6 seconds. With `-n 1000` it takes 80. A teacher might loosen a request that was fine. NOTES.md names this.
4. **A pack that fails partway doesn't print its seed.** With a folder in the place of the third key, `cards --seed 7 -o week` leaves two cards, prints only the error, and exits with 3. Without `--seed`, the teacher couldn't finish that same pack. NOTES.md says that the earlier files stay.

## 2027-01-08, at d1ebc23: no bug found

This one looked where the review above didn't. The code is the same, so that review's four points still stand.

### What was tried
- **Dealt packs.** A separate model went through every hand for 450 random requests and limits, with two to four tags, or five under an `--up-to` of 10 or less. The 306 packs that were made were whole, fitted, and were as even as they could be. Each card showed the right price, tags, hint and number of ways. The other 144 were rightly refused, with the right count and nothing saved.
- **Old seeds.** Each of those packs came out the same, byte for byte, from its printed seed, and from a build of 28c824e, before clues. So did 121 without limits from a build of b62d042, before limits.
- **Interruptions.** Ctrl-C, a hangup or a terminate signal stops a slow deal at once. Sixty runs that were interrupted or killed while saving left no broken picture, and no card without its key. Some left a hidden temporary file. A limit on file size, a closed standard output, and a closed or full standard error did no harm.
- **Paths and numbers.** About fifty spellings of `--out`, with `..`, links, a loop of links, a deleted working folder and a name that isn't UTF-8. Tags such as `010`, `1,000` and `0x10`, and each side of the overflow limit, with and without limits.
- **Real text widths.** Chromium measured the text on 1,611 cards and 1,373 keys, in Liberation Sans and the wider DejaVu Sans. None overlapped other text, or left its sign, result box, panel or page.
- **Blank sheets.** Twenty keys of up to ten sheets each made an A4 PDF with the right number of pages, including five that end exactly at the foot of a sheet. No other browser or real printer was tried.
- **Time.** Of fourteen more deals of five tags, including three that had to rule out every hand, the slowest took 25 seconds.

### For the owner to decide
1. **A young class gets the same sum on several days of a week.** `cards --ops add,subtract --up-to 10 --seed 1 -o week` has three cards whose Way 1 is `2 + 3 + 5 = 10`, from 2 3 5 6, 2 3 4 5 and 2 3 5 9. Every seed from 1 to 200 repeated a Way 1 within its five cards. With `--up-to 20`, 8 of them did, and with no limits none did. This keeps the rules, since other tags make another puzzle, and grade 1 takes its turns though it has only two sums up to 10. Should a pack avoid repeating an answer? For now, `--deal 3` avoids it.
2. **Tables that aren't given as one list make another pack, with no warning.** `cards --tables 2 3 4 5 10 -o week` makes cards for the 2 table from the tags 3 4 5 10. `--tables 2 --tables 5 --tables 10` keeps only the 10 table, as NOTES.md says. The cards and their names do show the limit that was used.
3. **The advice for an empty pack never names the limits.** `cards --ops add,subtract --grade 3 -o week` and `cards --up-to 4 -o week` rightly exit with 1, but say "Try other tags, a higher --max-ways or a wider range of prices". More ways or a wider range can't help either of them.
4. **A long way is written very small.** On the key from `solve 1000 2000 3000 4000 5000 --price 1005 -o week`, the line `1000 + (2000 + 3000) ÷ (5000 − 4000) = 1005` is in 2 mm type, which is under 6 points.
