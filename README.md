# Make the Asking Price

This program makes arithmetic puzzles for a teacher to print and give to a class. Each card shows a price and up to five numbered tags. The pupils have to reach the price by adding, subtracting, multiplying and dividing. They may use each tag at most once, and every step has to come to a positive whole number.

The program finds all the really different ways to make a price, so `2 + 3` and `3 + 2` count as one. It chooses prices that have only a few ways. Each card comes with a key for the teacher, which draws every way as a small calculation tree. The easiest comes first, and is called Way 1.

## Make a week of cards

Build the program once, in this folder:

    stet build -o asking-price

Then ask it for a pack of five cards, one for each morning:

    $ ./asking-price cards --seed 7 --out week
    price  grade  ways  tags        file
       25      1     2  2 4 7 12    grade1-25-from-2-4-7-12.card.svg
       19      2     1  8 9 12 20   grade2-19-from-8-9-12-20.card.svg
       71      3     2  3 9 10 11   grade3-71-from-3-9-10-11.card.svg
       22      4     2  2 3 6 9     grade4-22-from-2-3-6-9.card.svg
       70      4     1  4 11 20 25  grade4-70-from-4-11-20-25.card.svg
    seed 7

Each row is a card. The first asks for 25 from the tags 2, 4, 7 and 12. It has two ways, which are `2 + 4 + 7 + 12` and `2 × (4 + 12) − 7`.

The grade says which operations the easiest way needs, and the card shows it as stars. A pack is spread over the grades.

| Grade | It can be done with |
|-|-|
| 1 | + |
| 2 | + − |
| 3 | + − × |
| 4 | + − × ÷ |

The seed decides which puzzles you get. Leave out `--seed 7` for a fresh pack. The last line always gives the seed, so you can make any pack again.

### Print them

The folder `week` now has a `.card.svg` and a `.key.svg` for each row. Open them in a browser, and print on A4 at full size (100%), with no margins.

A card takes half a sheet, and so does a key with one row of trees. A longer key is still one picture, but a row that would cross the end of a sheet starts the next one. A browser's sheets can differ slightly from A4: in Chromium, the top of a row starts to fall on the sheet before after about 55 sheets.

## Choose other puzzles

By default, each card is dealt four tags of its own. You can give the tags yourself, or ask for more of them, one grade or fewer ways:

    ./asking-price cards 2 7 12 25 --count 3 --out week
    ./asking-price cards --deal 5 --grade 4 --max-ways 1 --out hard

A price is normally from 10 to 200, and has at most three ways. `--min-price`, `--max-price` and `--max-ways` change that. If you give both ends of the range, they're taken as given, and refused if they cross. If you give just one, the other's default gives way:
- With only `--max-price`, at 10 or less, the lowest price is 1.
- With only `--min-price`, at 200 or more, the highest price is twice that, or 2⁶³ − 1 if that's less.

The program never chooses a price that's on a tag or only one step away. With just two tags, one step is allowed.

No two cards in a pack have the same Way 1, however it's arranged, though a price may come twice by different ways. If a grade has no new Way 1 left, the others fill in. If there are too few in all, nothing is saved.

Before it gives up, the program rules out every hand of tags that it could deal, which can take a minute or two with `--deal 5`. A deal that's still going after two seconds says so, once, on standard error.

## Fit the puzzles to a class

This makes a week for a young class that adds and subtracts up to 20:

    ./asking-price cards --ops add,subtract --up-to 20 --out week

`cards`, and the commands `targets` and `solve` below, take three limits, alone or together. Order and repeats in a list don't matter.

| Limit | What it allows |
|-|-|
| `--ops add,subtract` | Only these operations, from `add`, `subtract`, `multiply` and `divide`. Naming all four is no limit. |
| `--up-to 20` | No tag, step result or price above 20. Higher tags aren't dealt. With no `--min-price`, an `--up-to` of 10 or less makes the lowest price 1. |
| `--tables 2-5,10` | A multiplication needs one of its numbers in the list, and the other at most 12. A division has to undo one of those, so the 5 table allows `20 ÷ 4` and `20 ÷ 5`. Tables run from 2 to 12. |

Give each list once, with commas. Every command refuses these, with exit code 2 and nothing saved:
- `--ops` or `--tables` given more than once.
- A tag straight after the value of `--tables`, as in `--tables 2 3 4` or `--tables=2 3 4`. Tags can go anywhere else, such as before `--tables`.

The limits become the puzzle's rules, and are printed on its card and key. An answer that breaks one isn't a solution, so the number of ways, the grade and "one step away" all go by the solutions that keep them. A way counts if any arrangement of it does:

    $ ./asking-price solve 4 8 10 --price 5 --up-to 20
    5 from 4 8 10: 1 way, grade 4
      grade 4  10 ÷ (8 ÷ 4)

Grades keep their numbers, so with `--ops add,multiply`, needing × is still grade 3. A file's name has the limits after the tags, as in `grade3-19-from-3-4-5-ops-am-upto-30-tables-2-5-10.card.svg`.

A tag, `--price` or `--min-price` above `--up-to` is refused, and so is `--tables` when neither × nor ÷ is allowed.

If a pack is short, or `targets` finds no price, the advice names those of `--grade`, `--ops`, `--up-to` and `--tables` that are in force. It doesn't work out which is to blame.

## Give a clue to pupils who are stuck

`cards` and `solve` take `--clue`, which puts the first step of the key's Way 1 on the card, without its result. That's the leftmost step whose two numbers are both tags. `solve` also prints it as its last line, to read aloud:

    $ ./asking-price solve 2 3 7 --price 23 --clue
    23 from 2 3 7: 1 way, grade 3
      grade 3  2 + 3 × 7
    Start with 3 × 7.

A card with a clue and its key have `-clue` at the end of their names, as in `grade3-23-from-2-3-7-clue.card.svg`. The key's picture is the same. A seed gives the same puzzles either way, so this puts both versions in one folder:

    ./asking-price cards --seed 7 --out week
    ./asking-price cards --seed 7 --out week --clue

If Way 1 is a single step, as it always is when `cards` has just two tags, a clue would be the whole answer. So that card is saved without one, under its plain name, and the command says so. `solve` still prints the step for you. A price that's on a tag has no step, and so no clue at all.

## See what some tags can make

`targets` lists the prices that `cards` would choose from, and saves nothing:

    $ ./asking-price targets 2 3 7 --min-price 8 --max-price 13
    price  grade  ways  easiest
       12      1     1  2 + 3 + 7
        8      2     2  3 − 2 + 7
       11      3     1  2 × 7 − 3
       13      3     1  2 × 3 + 7

## Solve one price

`solve` prints every way to make a price. It takes any price, even one that's on a tag or one step away:

    $ ./asking-price solve 2 3 7 --price 8
    8 from 2 3 7: 2 ways, grade 2
      grade 2  3 − 2 + 7
      grade 3  2 × (7 − 3)

Add `--out FOLDER` to save its card and key.

## If a command fails

The exit code is 1 if there's no such puzzle, 2 for a wrong argument, and 3 if the output can't be saved. If `cards` has chosen its pack and then can't save it or print its table, it gives the seed on standard error, so that you can finish the same pack.

Every command refuses tags if any step with them would pass 2⁶³ − 1, even a step that has nothing to do with the price. A step that a limit rules out doesn't count, so with `--up-to` this never happens. Five tags up to 6,200 always fit.

## What's proved

`stet prove` proves these rules for every input. A rule about a result covers the calls that finish and succeed. "Rearrangement" means what `src/rearrangement.stet` defines: the same terms of a sum or a product, in any order and bracketing. The code that merges ways is written separately, and is proved to agree with it.

**Limits**
- No tag, step or price breaks its puzzle's limits. Every puzzle that's solved, listed or saved has the limits that you gave.
- A pupil who keeps the limits never finds a way that's been missed, or one of a lower grade. Below, only solutions and steps that keep the limits count.

**Solutions**
- Every solution that's found makes the price, uses each tag at most once, and comes to a positive whole number at every step.
- No way is missed: any solution that a pupil can write is a rearrangement of one that's listed. If the search finds none, the price can't be made.
- No way is listed twice: no two that are listed are rearrangements of each other. Ways that use different numbers are never merged.
- The operations of a price's grade are enough to make it, and those of a lower grade aren't.

**The price range**
- The defaults give way just as described above. Every price that `targets` lists or `cards` saves is within each end that was given.

**Targets**
- The search for targets finds every price that fits the request, once, and no other. A price fits if, within the limits, it has the range, the number of ways and the grade that were asked for, and isn't on a tag or one step away. With just two tags, one step is allowed.

**Packs**
- Every card's price fits the request. No card's Way 1 is another's, or a rearrangement of it. There are never more cards than were asked for.
- With given tags, every card has those tags, and a pack is only short if it already has every price that fits. No grade is two cards behind another, unless it has no price left.
- With dealt tags, each card has the right number of tags from the deck, with no repeats. A pack is only short if it already has the Way 1 of every puzzle that fits, from any hand. No grade is two cards behind another, unless no hand has a card with a new Way 1 left for it.
- `cards` chooses its pack for the request and the limits that you gave, and only says that it found too few if the pack really is short.

**Clues**
- A clue is Way 1's leftmost step on two tags, so a pupil who follows it can reach the price within the limits. Way 1 has the lowest grade.
- With `--clue`, a puzzle's clue is chosen for its card, unless there's no step or that step alone makes the price. Without `--clue`, none is.
- With or without `--clue`, a pack is chosen from the tags, request, limits and seed that you gave.

**Keys**
- The space that's set aside for each row of a key overlaps no other, and is whole on one 297 mm sheet of A4.

**Saving**
- A card is saved only after the same puzzle's key has been saved in the same folder. Each file holds that puzzle's own card or key, and the two names differ only in their endings.
- `cards` saves nothing unless it found the whole pack, and saves only puzzles from that pack.
- If `cards` ends with an error after it has chosen a whole pack, it always goes on to report the seed that chose it.

## What's only tested

The proofs are about puzzles as data. They don't cover reading the command line, or turning a puzzle into text, pictures and file names. `stet test --scripts` tests those, and everything else below. The tests of whole commands are in `src/end_to_end/`, with a file for each subject, and the scripts in `test/` run the built program.

**Solutions**
- The definition of a rearrangement is the right one. An independent model has to find the same ways, with the same grades, for every price that its test hands can make, with and without limits.
- Ways, targets and packs go from easy to hard, so Way 1 has the fewest steps at its grade. Each way is shown in the arrangement that reads best, and reads back as the same steps.
- Tags are only refused as too large if a step would pass 2⁶³ − 1, and five up to 6,200 fit. Overflow itself is checked as the program runs.

**Dealing**
- The deck has the right numbers, hands vary from card to card, and a seed repeats a pack, with or without `--clue`.
- Ordinary deals take at most ten seconds, slow ones say so within five, and quick ones are silent. The ordinary ones include five cards of four tags under a range of limits, and `--deal 5 --ops add,subtract --up-to 50`.

**Commands**
- The options, the refusal of a list in pieces, the exit codes and the printed text are as described above. That includes the line with an unfinished pack's seed.
- `solve` searches for your tags and price, `targets` lists nothing beyond what its search found, and `cards` saves every card of its pack, once.
- "Can't be made" and "no price fits" are said just when the search found nothing.

**Cards**
- A card has the right stars and words, including its limits and its clue, and gives no answer away. That's tried at every grade, and for different numbers of ways.
- Only a way of fewer than two steps leaves a card without its clue, and a clue is the step that a teacher would read off the written way.
- For sample puzzles, a script checks that the sign, tags, stars and words stay on the card and clear of each other, even with a clue and every limit at its longest. It compares the clue with the key's first tree, checks its size, and checks that it changes neither the key nor the card's other words.

**Keys**
- For sample puzzles with from one way to hundreds, a script follows each tree's lines, redoes its arithmetic, and compares it with the way written under it and with the panel's stars. It reads the limits off the card, and checks the key's heading and every step against them.
- The script also checks that the ways are drawn in their spaces: trees stay inside their panels, each panel is whole on one sheet, and no sheet is blank. Widths of text are estimated, since the viewer chooses the font.

**Saving**
- A crash, a failing disk or a power cut leaves no card without its whole key, and the seed given after a failed save finishes the same pack. These faults are simulated.
