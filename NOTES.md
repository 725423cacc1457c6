# Notes

## Rules that must always hold
1. Every way on a key makes the price and uses each tag at most once. Each of its steps comes to a positive whole number, and keeps the limits printed on the card.
2. A pupil who keeps to the card's rules never finds a way that the key has missed. A printed key shows each way whole on one sheet.
3. Reordered or rebracketed sums and products count as one way, and nothing else does.
4. A price's grade is that of its easiest way: nobody who keeps to the card's rules can make it with easier operations.
5. A price that the program chooses can be made, in only a few ways, and is within each end of the range that the teacher gave.
6. No two cards in a pack have the same Way 1, however it's arranged.
7. The grades take turns in a pack. Whatever the seed, it's only short or uneven when no card that fits the teacher's request and limits, and has a new Way 1, is left to fill the gap.
8. A card doesn't give its answer away, and is never saved without its key.
9. A clue is a step of Way 1 on that card's key, so a pupil who follows it can reach the price within the card's limits.
10. Asking for clues never changes which puzzles a seed gives.
11. The teacher is always told the seed of a pack that couldn't be saved.

## Other rules
- Differences and quotients count as parts of sums and products. So `9 − (5 − 2)`, `9 + 2 − 5` and `9 − 5 + 2` are one way, and so are `12 ÷ (6 ÷ 3)` and `12 × 3 ÷ 6`. But `2 + 2` and `2 × 2` are two, as are `7 × 1` and `7 ÷ 1`.
- Of two ways with the same grade, the one with fewer steps is the easier.
- Tags may be left over, and a tag that equals the price is a way with no steps.
- Tags with the same number are interchangeable, so swapping them isn't a new way. The order in which tags are given doesn't matter.
- Each way is shown in the arrangement with the fewest brackets, and then the smallest results along the way, among those that keep the limits.
- `--tables 2-12` is still a limit, since it rules out `13 × 2`. It rules out `1 × 1` and `1 ÷ 1` too, as there's no 1 table.
- A list has no spaces, and a range may be one table, as in `5-5`.
- If an option other than `--ops` and `--tables` is given twice, the last one counts.
- A list in pieces is reported ahead of any other wrong argument, though `--help` still works. `--tables 2 5,10` counts as one. `--tables 2 -- 3 4` doesn't.
- `--max-price` may be above `--up-to`. A high `--up-to` doesn't raise the default highest price.
- Tags are dealt from 2 to 12, 15, 20 and 25.
- One card's Way 1 may be Way 2 of another in the same pack.
- If saving fails partway, the earlier files stay.
- An unfinished pack's seed has its own line, after the error. If the table's reader has gone, the seed is given and the exit code is 141. A run that's ended by a signal, such as Ctrl-C, gives no seed.
- A later run into the same folder never replaces a different puzzle, or the other version of the same one.
- A card names only the allowed signs, and has no hint if none of its grade's is allowed. That only happens when `solve` is given a price that's on a tag.
- If a card has to go without its clue, the command says why on standard error, and still succeeds.
- A card with a clue has a smaller price sign, to make room for it.
- A key's heading has a line for each limit. The one for `--ops` reads "Use + − only."
- A key's row that moves to the next sheet starts 6 mm down it. The bottom margin is cut short where it would start a blank sheet.
