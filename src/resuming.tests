// Opening a saved ride, by --resume or --print.
import server/scenarios {
  CommandResult, main_host, read_file_bytes, run_command, start_command, write_file,
}
import ./main
import ./samples { apples, goat, grandad, six, writers_lines }
import ./stock
import ./terminal {
  enter, from_title, go_on, make_folder, reminder, resume, saved_lines, sit, start_ride,
}

test "--print and --resume give back the ride that was left" with scenarios {
  scenarios.run(main.main, autostart: false, () => {
    first = sit("", [six, grandad, "/save ride", "/meant coil", goat, "/poem", "/quit"])
    saved = read_file_bytes("ride")
    expect sit("--print ride", ["/undo"]) + go_on == from_title(first)

    app = resume("ride")
    again = app.stdout().strip_prefix("Welcome back.\n\n") else panic("no welcome")
    expect again.starts_with("   1  {grandad}\n") and first.contains("{again}Mind the step.")
    expect again.contains("\nLine 5 is yours. End on FALL.\n")
    senses = enter(app, "/senses spring")
    expect senses.contains("a coil of metal (line 1)\n") and senses.contains("after winter\n")
    expect read_file_bytes("ride") == saved
    expect enter(app, "/undo").starts_with("Back we go, to line 3.")
    expect enter(app, "/undo").starts_with("Back we go, to line 1.")
    expect saved_lines("ride").is_empty()
  })
}

test "a ride that's resumed after every line is the one that's typed straight through"
    with scenarios {
  scenarios.run(main.main, autostart: false, () => {
    var typed = List<Str>()
    for turn, line in writers_lines {
      if turn % 5 == 0 { typed.extend([line, "/meant \"a pony\"", "/undo"]) }
      typed.push(line)
      if turn % 7 == 1 { typed.push("/meant spring trap") }
    }

    straight = start_command("--seed 5")
    _ = enter(straight, six)
    _ = sit("--seed 5", [six, "/save ride"])
    for line in typed + ["/meant coil", "/undo", typed[typed.size - 1]] {
      app = resume("ride")
      expect enter(app, line) == enter(straight, line).replace(reminder, "")
      app.close_input()
      expect app.wait_for_exit(1s) == 0
    }

    straight.close_input()
    expect straight.wait_for_exit(1s) == 0
    last = sit("--resume ride", [])
    expect last.contains("That's the last line!") and not last.contains("To go on")
    expect from_title(last) == from_title(straight.stdout())
  })
}

test "a correction of a line that was taken back survives a kill" with scenarios {
  scenarios.run(main.main, autostart: false, () => {
    app = start_ride(["/save ride", grandad, "/meant \"a pony's name\"", "/undo"])
    app.signal(:kill)
    expect run_command("--print ride") == CommandResult { stdout: "The page is blank.\n" }
    again = resume("ride")
    expect again.stdout().starts_with("Welcome back.\n\nThe page is blank.\n")
    expect enter(again, "My granddad mended it with one new spring")
      .contains("to mean: a pony's name.")
  })
}

test "a line that was sent back stays so after a kill, and the ride goes on the same"
    with scenarios {
  scenarios.run(main.main, autostart: false, () => {
    arguments = "--seed {each(1..4)}"
    (app, straight) = (start_command(arguments), start_command(arguments))
    for line in [six, "/save ride", grandad, goat] { _ = enter(app, line) }

    new_line = copy enter(app, "/again 2").lines()[2].trim_prefix("   2  ")
    app.signal(:kill)
    expect sit("--print ride", []).contains("\n    {grandad}\n    {new_line}\n    {goat}\n")
    for line in [six, "/save other", grandad, goat, "/again 2"] { _ = enter(straight, line) }

    resumed = resume("ride")
    for line in ["/again", apples] { expect enter(resumed, line) == enter(straight, line) }
  })
}

test "a ride opens when a correction has shown that he repeated a sense" with scenarios {
  scenarios.run(main.main, autostart: false, () => {
    app = start_ride([grandad, goat, apples])
    expect app.stdout().contains("ring, post ~\n{reminder}Line 7 is yours.")
    reply = enter(app, "We had a picnic on the bank")
    gloss = (reply.cut_text("My \"spring\" means: ").1 else "").cut('.').0
    sense = stock.words[0].senses.first_where(each => each.gloss == gloss) else panic("{reply}")
    _ = enter(app, "/meant 1 spring {sense.name}") + enter(app, "/save ride")
    his_line = reply.lines().first_where(row => row.starts_with("   8  ")) else panic("{reply}")
    again = sit("--resume ride", [])
    expect sit("--resume ride", ["/undo"]).contains("ring, post ~\nLine 7 is yours.")
    expect again.contains("\n{his_line}\n") and again.contains("{gloss} (again)\n")
  })
}

test "a name that starts with a dash can be resumed" with scenarios {
  scenarios.run(main.main, autostart: false, () => {
    _ = sit("", [six, grandad, "/save -ride"])
    expect sit("--resume -ride", []).contains(grandad)
  })
}

test "a bad file is named with its reason, and nothing is changed or made" with scenarios {
  scenarios.run(main.main, autostart: false, () => {
    _ = sit("", [six, grandad, goat, "/save ride"])
    whole = read_file_bytes("ride") else []
    write_file("empty", "")
    make_folder("poems")
    write_file("notes", "shopping")
    write_file("printed", sit("--print ride", []))
    write_file("half", whole[..whole.size / 2])
    write_file("edited", whole.replace("crooked post", "crooked ring"))
    write_file("locked", whole)
    main_host().edit_disk(disk => disk.denied = ["locked"])
    before = main_host().edit_disk(disk => copy disk.files)
    for option in ["--resume", "--print"] {
      for (name, reason) in [
        ("missing", "no such file or folder"),
        ("empty", "it's empty"),
        ("poems", "it's a folder"),
        ("notes", "it isn't a saved ride"),
        ("printed", "it isn't a saved ride"),
        ("half", "it's cut short or damaged"),
        ("edited", "line 3 of its poem breaks the rotation"),
        ("locked", "access is denied"),
      ] {
        expect run_command("{option} {name}", input: "/save new\n")
          == CommandResult { exit_code: 2, stderr: "carousel: {name}: {reason}\n" }
      }
    }

    for options in [
      "--resume ride --seed 1",
      "--seed 1 --print ride",
      "--print ride --resume ride",
    ] {
      result = run_command(options, input: "{apples}\n")
      expect result.exit_code == 2 and result.stdout == "" and result.stderr.contains("only one of")
    }

    expect main_host().edit_disk(disk => copy disk.files) == before
  })
}
