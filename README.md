# Make the Asking Price

Makes arithmetic puzzles for a class: reach a price from up to five numbered tags, by adding, subtracting, multiplying and dividing. Each tag is used at most once, and every step has to come to a positive whole number. The program finds all the really different solutions, ignoring rearranged sums and products. It chooses prices that have only a few, and saves SVG cards, with keys drawn as calculation trees.

Build it with `stet build -o asking-price`.

## Make a week of cards

    ./asking-price cards --out week

This deals four tags to each of five cards, spread over the grades. It saves a `.card.svg` and a `.key.svg` for each, which a browser prints at half a sheet of A4. It also prints a seed, and `--seed` makes the same cards again. You can give the tags, or ask for other puzzles:

    ./asking-price cards 2 7 12 25 --count 3 --out week
    ./asking-price cards --deal 5 --grade 4 --max-ways 1 --out hard

By default, a price is from 10 to 200 and has at most three solutions. `--min-price`, `--max-price` and `--max-ways` change that.

## See what some tags can make

    $ ./asking-price targets 2 3 7 --min-price 8 --max-price 13
    price  grade  ways  easiest
       12      1     1  2 + 3 + 7
        8      2     2  3 − 2 + 7
       11      3     1  2 × 7 − 3
       13      3     1  2 × 3 + 7

## Solve one price

    $ ./asking-price solve 2 3 7 --price 8
    8 from 2 3 7: 2 ways, grade 2
      grade 2  3 − 2 + 7
      grade 3  2 × (7 − 3)

Add `--out FOLDER` to save its card and key.

## Grades

A price has the grade of its easiest solution, which a card shows as stars.

| Grade | It can be done with |
|-|-|
| 1 | + |
| 2 | + − |
| 3 | + − × |
| 4 | + − × ÷ |

The exit code is 1 if there's no such puzzle, 2 for a wrong argument, and 3 if the output can't be saved.

## What's proved

- Every solution that's found makes the price, uses each tag at most once, and comes to a positive whole number at every step.
- The search misses no expression, so a price that "can't be made" really can't.
- Each group of expressions that make the price is listed exactly once. Which expressions belong in one group is only tested.
- The operations of a price's grade are enough to make it, and those of a lower grade aren't.
- Every price in a list of targets is within the range, the number of ways and the grade that were asked for.
- A card is saved only after its key has been.

## What's only tested

- That the groups are just the rearrangements. Solution counts and grades are compared with an independent model, for every price that its test hands can make.
- That obvious prices are left out, and that a pack's cards are all different, fit the request and are spread over the grades.
- The command line, the printed text and the pictures. One test reads keys by following their lines, and redoes their arithmetic.

Overflow is checked at run time: tags are refused if any step with them would pass 2⁶³ − 1.
