# Notes

## Rules that must always hold
1. Every answer on a key really makes the price, and uses each tag at most once.
2. Every step comes to a positive whole number.
3. A pupil who keeps to the card's rules never finds a way that the key has missed.
4. Reordered or rebracketed sums and products count as one solution, and nothing else does.
5. A price's grade is that of its easiest solution: nobody who keeps to the card's rules can make it with easier operations.
6. A price that the program chooses can be made, and in only a few ways.
7. A card doesn't give its answer away, and is never saved without its key.
8. Every chosen price is within each end of the range that the teacher gave.
9. Whatever the seed, a pack is only short or uneven when no card that fits the teacher's request and limits, and has a new Way 1, is left to fill the gap.
10. A printed key shows every way, each whole on one sheet.
11. Every step on a key keeps the limits printed on its card.
12. A clue is a step of the easiest way on that card's key, so a pupil who follows it can reach the price within the card's limits.
13. Asking for clues never changes which puzzles a seed gives.
14. No two cards in a pack have the same Way 1, however it's arranged.
15. The teacher is always told the seed of a pack that couldn't be saved.

## Other rules
- Differences and quotients count as parts of sums and products. So `9 − (5 − 2)`, `9 + 2 − 5` and `9 − 5 + 2` are one solution, and so are `12 ÷ (6 ÷ 3)` and `12 × 3 ÷ 6`. But `2 + 2` and `2 × 2` are two, as are `7 × 1` and `7 ÷ 1`.
- A solution's grade is that of its hardest operation, in the order + − × ÷. The number of steps only breaks ties.
- Tags may be left over, and a tag that equals the price is a solution with no steps.
- Tags with the same number are interchangeable, so swapping them isn't a new solution. The order in which tags are given doesn't matter.
- A way counts, once, if any arrangement of it keeps all the limits at every step. So `--ops subtract` allows `9 − (5 − 2)`.
- Each solution is shown in the arrangement with the fewest brackets, and then the smallest results along the way, among those that keep the limits.
- `--tables 2-12` is still a limit, since it rules out `13 × 2`. It rules out `1 × 1` and `1 ÷ 1` too, as there's no 1 table.
- A list has no spaces, and a range may be one table, as in `5-5`.
- If an option other than `--ops` and `--tables` is given twice, the last one counts.
- A list in pieces is reported ahead of any other wrong argument, though `--help` still works. `--tables 2 5,10` counts as one. `--tables 2 -- 3 4` doesn't.
- `--max-price` may be above `--up-to`. A high `--up-to` doesn't raise the default highest price.
- `targets` and `cards` leave out a price that's on a tag or one step away within the limits. With just two tags, one step is allowed. `solve` takes any price.
- Tags are dealt from 2 to 12, 15, 20 and 25, leaving out those above `--up-to`, with no repeats on a card.
- In a pack, the grades take turns, and the others fill in for one that runs out. When dealing, a grade has only run out once no hand has a new Way 1 for it, so the seed never decides whether a pack can be made.
- Only Way 1 decides whether two cards are the same puzzle. One card's Way 1 may be another's Way 2.
- If `cards` can't find as many as were asked for, it saves none. If saving fails partway, the earlier files stay.
- An unfinished pack's seed has its own line, after the error. It's also given if the table's reader has gone, and the exit code is then 141, as for any command. A run that's ended by a signal, such as Ctrl-C, gives no seed.
- Files are named for their grade, price, tags, limits and clue, so a later run into the same folder never replaces a different puzzle, or the other version of the same one.
- A card names only the allowed signs, and has no hint if none of its grade's is allowed. That only happens when `solve` is given a price that's on a tag.
- A card has no clue if its easiest way has fewer than two steps. It's then the plain card, under the plain name, and the command says why on standard error and succeeds.
- `solve --clue` prints the sentence even for a way of one step, since the teacher sees that answer anyway. A price that's on a tag has no step, so there's no sentence.
- A card with a clue has a smaller price sign, to make room for it.
- A key's heading has a line for each limit. The one for `--ops` reads "Use + − only."
- A key shows every solution, and grows taller when they don't fit in one row. A row that moves to the next sheet starts 6 mm down it. The bottom margin is cut short where it would start a blank sheet.
