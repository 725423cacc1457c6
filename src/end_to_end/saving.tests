// Saving that goes wrong, runs that share a folder, and output that has lost its reader.
import server/scenarios {
  CommandResult, check_concurrent, main_host, power_loss, read_file, run_command, start_command,
  write_file,
}
import ../card
import ../helpers { solved }
import ../key
import ../main { with_tool }

fn seed_line(seed: Int) -> Text {
  "asking-price: to finish this pack, run the command again with --seed {seed}\n"
}

test "a card isn't saved if its key can't be" with scenarios {
  with_tool(() => {
    write_file("week/grade2-8-from-2-3-7.key.svg/in-the-way", "")
    expect run_command("solve 7 3 2 -p 8 --out week").exit_code == 3
    expect read_file("week/grade2-8-from-2-3-7.card.svg") is none
  })
}

test "no crash or failing disk leaves a card without its whole key" with scenarios {
  with_tool(() => {
    ended = simulate(() => run_command("cards 12 3 -n 2 --seed 7 -o week"))
    power_loss()
    for (price, name) in [(15, "week/grade1-15-from-3-12"), (36, "week/grade3-36-from-3-12")] {
      if ended.exit_code == 0 or read_file("{name}.card.svg") is not none {
        expect read_file("{name}.card.svg") == card.draw(solved([3, 12], price))
        expect read_file("{name}.key.svg") == key.draw(solved([3, 12], price))
      }
    }
  })
}

test "a pack that fails partway gives its seed" with scenarios {
  blocked = "week/grade3-71-from-3-9-10-11.key.svg"
  with_tool(() => {
    write_file("{blocked}/notes.txt", "in the way\n")
    expect run_command("cards --seed 7 -o week") == CommandResult {
      exit_code: 3,
      stderr: "asking-price: \"{blocked}\": it's a folder\n{seed_line(7)}",
    }

    expect read_file("week/grade2-19-from-8-9-12-20.card.svg") is not none
    expect read_file("week/grade3-71-from-3-9-10-11.card.svg") is none
  })
}

test "however the disk fails, the seed that's given finishes the same pack" with scenarios {
  set_time_limit(120s)
  command = "cards 3 4 5 -n 2 -o week"
  with_tool(() => {
    ended = simulate(() => run_command(command))
    if ended.exit_code is 0 | 137 | 143 { return }  // It finished, or a signal ended it.

    seed = ended.stderr.words().last()?.to_int() else panic("no seed was given")
    expect ended.exit_code == 3 and ended.stderr.ends_with(seed_line(seed))

    finished = run_command("{command}-again --seed {seed}")
    expect finished.exit_code == 0
    main_host().edit_disk(
      disk => for path, _ in disk.files {
        if path.ends_with(".key.svg") {
          expect finished.stdout.contains((path.cut_last('/').1 else path).trim_suffix("key.svg"))
        }
      }
    )
  })
}

test "two runs can save into one folder at once" with scenarios {
  with_tool(() => check_concurrent("cards 12 3 -n 2 --seed 7 -o week", "solve 3 12 -p 15 -o week"))
}

test "a reader that goes away ends the tool with 141" with scenarios {
  with_tool(() => {
    process = start_command("solve 2 4 6 -p 12")
    process.close_output()
    expect process.wait_for_exit(1m) == 141
  })
}

test "the seed is given if the table's reader has gone" with scenarios {
  with_tool(() => {
    process = start_command("cards --seed 7 -o week")
    process.close_output()
    expect process.wait_for_exit(1m) == 141
    expect process.stderr().ends_with(seed_line(7))
  })
}
