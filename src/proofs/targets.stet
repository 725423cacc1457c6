// Proves that a price is near the tags just when one of its listed ways is short.
part of targets

proof fn short_ways_have_near_prices(puzzle: Puzzle) {
  claim every way in puzzle.solutions {
    if tags_in(way).size <= 1 { puzzle.tags.has(puzzle.price) }
  } by {
    short_way_is_near(way, puzzle.tags, puzzle.limits)  // A way with no steps is a tag.
  }

  claim every way in puzzle.solutions {
    if tags_in(way).size == 2 { is_one_step_from(puzzle.price, puzzle.tags, puzzle.limits) }
  } by {
    short_way_is_near(way, puzzle.tags, puzzle.limits)
  }
}

proof fn short_way_is_near(way: Expression, tags: [Int], limits: Limits) {
  require is_solution(way, tags, limits, way.value()), tags_in(way).size <= 2
  claim if way is :tag(_) {
    tags.has(way.value())
  } else {
    is_one_step_from(way.value(), tags, limits)
  }

  if way is :tag(number) { prove tags_in(way).count_of(number) == 1 }
  if way is :step(operation, left, right, _) {
    prove left.value is :tag(_) and right.value is :tag(_)
    prove tags_in(way) == [left.value.value(), right.value.value()]
    if tags.find(left.value.value()) is some(i) {
      if tags.without(i).find(right.value.value()) is some(k) {
        j = if k < i { k } else { k + 1 }
        prove is_true(tags[i], operation, tags[j], way.value())
      }
    }
  }
}

proof fn near_prices_have_short_ways(puzzle: Puzzle) {
  claim if puzzle.tags.has(puzzle.price) {
    any way in puzzle.solutions { tags_in(way).size <= 1 }
  }

  claim if is_one_step_from(puzzle.price, puzzle.tags, puzzle.limits) {
    any way in puzzle.solutions { tags_in(way).size <= 2 }
  }

  (tags, limits, price) = (puzzle.tags, puzzle.limits, puzzle.price)
  if tags.has(price) { listed_way_is_as_short(puzzle, :tag(price)) }
  prove every i in 0..tags.size {
    every j in 0..tags.size {
      every operation: Operation {
        if i != j
            and is_true(tags[i], operation, tags[j], price)
            and is_known(tags[i], operation, tags[j], price, limits) {
          any way in puzzle.solutions { tags_in(way).size <= 2 }
        }
      }
    }
  } by {
    written: Expression =
      :step(operation, Frozen.of(:tag(tags[i])), Frozen.of(:tag(tags[j])), price)
    listed_way_is_as_short(puzzle, written)  // The key has this step, or a rearrangement of it.
  }
}

proof fn listed_way_is_as_short(puzzle: Puzzle, written: Expression) {
  require is_solution(written, puzzle.tags, puzzle.limits, puzzle.price)
  claim any way in puzzle.solutions { tags_in(way).size == tags_in(written).size }

  if puzzle.solutions.first_where(way => is_rearrangement(way, written)) is some(way) {
    rearranging_keeps_the_tags(way, written)
  }
}
