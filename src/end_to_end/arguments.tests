// Which command lines are refused, and what the refusal says.
import server/scenarios { CommandResult, run_command }
import ../main { listing, refusal, saved_file_count, with_tool }

fn given_twice(option: Str, example: Str) -> CommandResult {
  advice = "Give one list with commas, as in {option} {example}"
  refusal(2, "{option} was given more than once. {advice} (see --help)")
}

fn tag_after_tables() -> CommandResult {
  advice = "Give one list with commas, as in --tables 2,5,10. Any tags can go before --tables"
  refusal(2, "a number follows the value of --tables. {advice} (see --help)")
}

type Kind = tag | ops | tables | other

table Piece     | words: Str           | kind: Kind {
  tag           | "3"                  | :tag
  signed_tag    | "+4"                 | :tag
  ops           | "--ops add,multiply" | :ops
  joined_ops    | "--ops=subtract"     | :ops
  tables        | "--tables 2-3,10"    | :tables
  joined_tables | "--tables=4"         | :tables
  other         | "--up-to 30"         | :other
}

type Pieces = List<Piece> where it.size <= 8

test "tags and prices are positive, and there are one to five tags" with scenarios {
  arguments = each("-p 3", "1 2 3 4 5 6 -p 3", "0 3 -p 3", "-1 4 -p 3", "1.5 2 -p 3", "3 -p 0", "3")
  with_tool(() => {
    refused = run_command("solve {arguments}")
    expect refused.exit_code == 2 and refused.stdout == ""
  })
}

test "cards refuses tags with --deal, and too many or too large ones" with scenarios {
  with_tool(() => {
    for tags in ["3 12", "12 3"] {
      expect run_command("cards {tags} --deal 3 -o week")
        == refusal(2, "give tags or --deal, not both (see --help)")
    }

    expect run_command("cards 3 12 --deal 3 -o week --up-to 10")
      == refusal(2, "a tag is above --up-to (see --help)")
    expect run_command("cards --deal 6 -o week").exit_code == 2
    expect run_command("cards 1 2 3 4 5 6 -o week").exit_code == 2
    expect run_command("cards 9999999999 9999999999 -o week")
      == refusal(2, "the tags are too large: a step passes 9223372036854775807")
    expect saved_file_count() == 0
  })
}

test "a wrong limit is refused by name, and nothing is saved" with scenarios {
  command = each("solve 2 3 7 -p 12 -o week", "targets 2 3 7", "cards 2 3 7 -n 1 -o week")
  wrong = [
    ("--ops", ["", ",", "add,", ",add", "add,,divide", "plus", "Add", "add-divide"]),
    ("--tables", ["", "2,", "2,,3", "1", "13", "1-5", "2-13", "5-2", "2-", "-5", "2-3-4", "two"]),
    ("--tables", ["2 --ops add,subtract", "99999999999999999999"]),
    ("--up-to", ["", "0", "-1", "6"]),
  ]
  with_tool(() => {
    for (option, values) in wrong {
      for value in values {
        refused = run_command("{command} {option}={value}")
        expect refused.exit_code == 2 and refused.stdout == "" and refused.stderr.contains(option)
      }
    }

    expect saved_file_count() == 0
  })
}

test "a given tag or price can't be above --up-to, but --max-price can" with scenarios {
  with_tool(() => {
    expect run_command("targets 3 8 25 --up-to 20")
      == refusal(2, "a tag is above --up-to (see --help)")
    expect run_command("solve 3 7 -p 21 --up-to 20")
      == refusal(2, "--price is above --up-to (see --help)")
    for command in ["targets 2 3 7", "cards -o week"] {
      expect run_command("{command} --min-price 21 --up-to 20")
        == refusal(2, "--min-price is above --up-to (see --help)")
    }

    expect run_command("targets 2 3 7 --min-price 20 --max-price 99 --up-to 20")
      == listing(["   20      3     1  2 × (3 + 7)"])
  })
}

test "a list in pieces is refused, and nothing is saved" with scenarios {
  with_tool(() => {
    expect run_command("cards --tables 2 3 4 5 10 -o week") == tag_after_tables()
    expect run_command("cards --tables 2 --tables 5 --tables 10 -o week")
      == given_twice("--tables", "2,5,10")
    expect run_command("targets 2 3 7 --ops add --ops subtract")
      == given_twice("--ops", "add,subtract")
    expect saved_file_count() == 0
  })
}

test "a command takes each list whole, or refuses it" (pieces: Pieces) with scenarios {
  set_time_limit(120s)
  line = pieces.map(piece => piece.words).join(" ")
  tags_first = pieces.sorted_by(piece => piece.kind != :tag).map(piece => piece.words).join(" ")
  var refusals = List<CommandResult>()
  for at, piece in pieces {
    if at > 0 and pieces[at - 1].kind == :tables and piece.kind == :tag {
      refusals.push(tag_after_tables())
    }
  }

  if pieces.count(piece => piece.kind == :ops) > 1 {
    refusals.push(given_twice("--ops", "add,subtract"))
  }

  if pieces.count(piece => piece.kind == :tables) > 1 {
    refusals.push(given_twice("--tables", "2,5,10"))
  }

  with_tool(() => {
    for command in ["solve -p 12 -o week", "targets", "cards -n 1 --seed 1 -o week"] {
      expected = refusals.first() else run_command("{command} {tags_first}")
      expect run_command("{command} {line}") == expected
      expect expected.stderr.contains("with commas") == (refusals.size > 0)
    }

    expect refusals.is_empty() or saved_file_count() == 0
  })
}

test "a list in pieces is named as the fault, even if it also breaks another rule" with scenarios {
  with_tool(() => {
    for tables in ["2 3 4 5 6 8 10", "2 5,10", "2 3-5", "2, 5, 10", "2 5 --deal 3"] {
      expect run_command("cards --tables {tables} -o week") == tag_after_tables()
    }

    expect run_command("cards --ops multiply --ops add --tables 2 -o week")
      == given_twice("--ops", "add,subtract")
  })
}

test "what only looks like a list in pieces isn't refused as one" with scenarios {
  with_tool(() => {
    expect run_command("targets --tables 3 -- 2 3 7") == run_command("targets 2 3 7 --tables 3")
    expect run_command("cards --tables 2 3 --help") == run_command("cards --help")
    expect run_command("cards --ops add --out=--ops").exit_code == 0
    expect run_command("cards --tables --up-to 20 -o week").stderr.contains("needs a value")
  })
}

test "other options can be repeated, and tags can follow them" with scenarios {
  with_tool(() => {
    expect run_command("solve --tables 3 --price 8 --price 23 2 3 7")
      == CommandResult { stdout: "23 from 2 3 7: 1 way, grade 3\n  grade 3  2 + 3 × 7\n" }
  })
}
