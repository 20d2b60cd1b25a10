// Saving, resuming and printing, with the real main on a simulated machine.
import sim
import tasks
import server/scenarios {
  CommandResult, main_host, read_file, read_file_bytes, remove_file, run_command, set_disk_fault,
  start_command, write_file,
}
import ./main
import ./samples { apples, goat, grandad, six, writers_lines }
import ./stock
import ./terminal {
  Exit, enter, fall_behind, from_title, go_on, is_refusal, last_line, leave, make_folder, reminder,
  rename, resume, saved_lines, sit, start_ride,
}

test "each line, correction and /undo is in the file by the next prompt" with scenarios {
  scenarios.run(main.main, autostart: false, () => {
    app = start_ride([])
    expect enter(app, "/save").starts_with("No file is in use.")
    expect enter(app, "/SAVE  My  Ride ")
      .starts_with("Saved in My  Ride. I'll keep it up to date.\n")
    expect saved_lines("My  Ride").is_empty()
    _ = enter(app, grandad)
    expect saved_lines("My  Ride").size == 2
    _ = enter(app, "/meant \"a pony\"")
    expect (read_file_bytes("My  Ride") else []).contains("a pony")
    _ = enter(app, "/undo")
    expect saved_lines("My  Ride").is_empty()
    expect enter(app, "/save").starts_with("The file in use is My  Ride.\n")
    expect enter(app, "/help").contains("/save FILE")
    expect enter(app, "/saved").starts_with("I don't know /saved.")
  })
}

test "a /save that's refused or fails changes nothing, and one that works moves on" with scenarios {
  scenarios.run(main.main, autostart: false, () => {
    write_file("notes", "shopping")
    make_folder("poems")
    app = start_ride([grandad, "/save my first ride"])
    for name in ["notes", "nowhere/ride", "poems", "notes/ride", ".", "/dev/null"] {
      expect is_refusal(enter(app, "/save {name}"))
    }

    expect not is_refusal(enter(app, goat))
    expect read_file("notes") == "shopping" and saved_lines("my first ride").size == 4
    expect not is_refusal(enter(app, "/save second") + enter(app, apples))
    expect saved_lines("my first ride").size == 4 and saved_lines("second").size == 6
    expect is_refusal(enter(app, "/save my first ride"))
  })
}

test "/save takes any name for the file in use, but not a copy's" with scenarios {
  scenarios.run(main.main, autostart: false, () => {
    app = start_ride([grandad, "/save ride", "/save ride", "/save ./ride", goat])
    write_file("copy", read_file_bytes("ride") else [])
    expect is_refusal(enter(app, "/save copy"))
    expect not is_refusal(enter(app, apples))
    expect saved_lines("ride").size == 6 and saved_lines("copy").size == 4
  })
}

test "a file that was removed is written again" with scenarios {
  scenarios.run(main.main, autostart: false, () => {
    app = start_ride([grandad, "/save ride"])
    remove_file("ride")
    expect not is_refusal(enter(app, each(goat, "/meant coil", "/save ride", "/save ./ride")))
    expect saved_lines("ride")[0] == grandad
  })
}

test "a file that something else has changed is left alone, and no longer in use" with scenarios {
  scenarios.run(main.main, autostart: false, () => {
    app = start_ride([grandad, "/save ride"])
    other: Text? = each(some("shopping"), some(""), none)
    remove_file("ride")
    if other is some(text) { write_file("ride", text) } else { make_folder("ride") }
    expect is_refusal(enter(app, each(goat, "/undo", "/again", "/save ride", "/save ./ride")))
    expect enter(app, "/save").starts_with("No file is in use.")
    expect not is_refusal(enter(app, "/meant 1 coil"))
    expect read_file("ride") == other
  })
}

test "after a full disk the last save is whole, and he tries again at the next change"
    with scenarios {
  scenarios.run(main.main, autostart: false, () => {
    app = start_ride([grandad, "/save ride"])
    set_disk_fault(:full)
    reply = enter(app, goat)
    expect is_refusal(reply) and reply.contains("Line 5 is yours.")
    expect not is_refusal(enter(app, "/poem") + enter(app, "oops"))
    expect is_refusal(enter(app, "/save other")) and read_file_bytes("other") is none
    expect saved_lines("ride").size == 2
    set_disk_fault(:ok)
    expect not is_refusal(enter(app, apples))
    expect saved_lines("ride").size == 6
  })
}

test "a save that failed at its last step is still his own, but isn't up to date" with scenarios {
  scenarios.run(main.main, autostart: false, () => {
    app = start_ride([grandad, "/save ride"])
    set_disk_fault(:error_after(1))
    expect is_refusal(enter(app, goat)) and saved_lines("ride").size == 4
    set_disk_fault(:ok)
    if each(true, false) {
      expect not is_refusal(enter(app, apples)) and saved_lines("ride").size == 6
    } else {
      // A power cut could still undo it.
      expect enter(app, "/save").starts_with("The file in use is ride, but it isn't up to date.")
      expect leave(app, :quit).ends_with(go_on) and saved_lines("ride").size == 4
    }
  })
}

test "--print and --resume give back the ride that was left" with scenarios {
  scenarios.run(main.main, autostart: false, () => {
    first = sit("", [six, grandad, "/save ride", "/meant coil", goat, "/poem", "/quit"])
    saved = read_file_bytes("ride")
    expect sit("--print ride", ["/undo"]) + go_on == from_title(first)

    app = resume("ride")
    again = app.stdout().strip_prefix("Welcome back.\n\n") else panic("no welcome")
    expect again.starts_with("   1  {grandad}\n") and first.contains("{again}Mind the step.")
    expect again.contains("\nLine 5 is yours. End on FALL.\n")
    senses = enter(app, "/senses spring")
    expect senses.contains("a coil of metal (line 1)\n") and senses.contains("after winter\n")
    expect read_file_bytes("ride") == saved
    expect enter(app, "/undo").starts_with("Back we go, to line 3.")
    expect enter(app, "/undo").starts_with("Back we go, to line 1.")
    expect saved_lines("ride").is_empty()
  })
}

test "a ride that's resumed after every line is the one that's typed straight through"
    with scenarios {
  scenarios.run(main.main, autostart: false, () => {
    var typed = List<Str>()
    for turn, line in writers_lines {
      if turn % 5 == 0 { typed.extend([line, "/meant \"a pony\"", "/undo"]) }
      typed.push(line)
      if turn % 7 == 1 { typed.push("/meant spring trap") }
    }

    straight = start_command("--seed 5")
    _ = enter(straight, six)
    _ = sit("--seed 5", [six, "/save ride"])
    for line in typed + ["/meant coil", "/undo", typed[typed.size - 1]] {
      app = resume("ride")
      expect enter(app, line) == enter(straight, line).replace(reminder, "")
      app.close_input()
      expect app.wait_for_exit(1s) == 0
    }

    straight.close_input()
    expect straight.wait_for_exit(1s) == 0
    last = sit("--resume ride", [])
    expect last.contains("That's the last line!") and not last.contains("To go on")
    expect from_title(last) == from_title(straight.stdout())
  })
}

test "a correction of a line that was taken back survives a kill" with scenarios {
  scenarios.run(main.main, autostart: false, () => {
    app = start_ride(["/save ride", grandad, "/meant \"a pony's name\"", "/undo"])
    app.signal(:kill)
    expect run_command("--print ride") == CommandResult { stdout: "The page is blank.\n" }
    again = resume("ride")
    expect again.stdout().starts_with("Welcome back.\n\nThe page is blank.\n")
    expect enter(again, "My granddad mended it with one new spring")
      .contains("to mean: a pony's name.")
  })
}

test "a line that was sent back stays so after a kill, and the ride goes on the same"
    with scenarios {
  scenarios.run(main.main, autostart: false, () => {
    arguments = "--seed {each(1..4)}"
    (app, straight) = (start_command(arguments), start_command(arguments))
    for line in [six, "/save ride", grandad, goat] { _ = enter(app, line) }

    new_line = copy enter(app, "/again 2").lines()[2].trim_prefix("   2  ")
    app.signal(:kill)
    expect sit("--print ride", []).contains("\n    {grandad}\n    {new_line}\n    {goat}\n")
    for line in [six, "/save other", grandad, goat, "/again 2"] { _ = enter(straight, line) }

    resumed = resume("ride")
    for line in ["/again", apples] { expect enter(resumed, line) == enter(straight, line) }
  })
}

test "a ride opens when a correction has shown that he repeated a sense" with scenarios {
  scenarios.run(main.main, autostart: false, () => {
    app = start_ride([grandad, goat, apples])
    expect app.stdout().contains("ring, post ~\n{reminder}Line 7 is yours.")
    reply = enter(app, "We had a picnic on the bank")
    gloss = (reply.cut_text("My \"spring\" means: ").1 else "").cut('.').0
    sense = stock.words[0].senses.first_where(each => each.gloss == gloss) else panic("{reply}")
    _ = enter(app, "/meant 1 spring {sense.name}") + enter(app, "/save ride")
    his_line = reply.lines().first_where(row => row.starts_with("   8  ")) else panic("{reply}")
    again = sit("--resume ride", [])
    expect sit("--resume ride", ["/undo"]).contains("ring, post ~\nLine 7 is yours.")
    expect again.contains("\n{his_line}\n") and again.contains("{gloss} (again)\n")
  })
}

test "of two terminals on one ride, the second to change it has to save elsewhere" with scenarios {
  scenarios.run(main.main, autostart: false, () => {
    _ = sit("", [six, grandad, "/save ride"])
    (first, second) = (resume("ride"), resume("ride"))
    expect not is_refusal(enter(first, goat) + enter(first, apples))
    letter = "A letter came for you in the post"
    reply = enter(second, letter)
    expect reply.contains("\n   4  ") and is_refusal(reply)
    expect enter(second, "/save").starts_with("No file is in use.")
    expect is_refusal(enter(second, "/save ride"))
    expect enter(second, "/save other").starts_with("Saved in other.")
    expect saved_lines("ride").size == 6 and sit("--print ride", []).contains(goat)
    expect saved_lines("other").size == 4 and sit("--print other", []).contains(letter)
  })
}

test "a name that starts with a dash can be resumed" with scenarios {
  scenarios.run(main.main, autostart: false, () => {
    _ = sit("", [six, grandad, "/save -ride"])
    expect sit("--resume -ride", []).contains(grandad)
  })
}

test "a bad file is named with its reason, and nothing is changed or made" with scenarios {
  scenarios.run(main.main, autostart: false, () => {
    _ = sit("", [six, grandad, goat, "/save ride"])
    whole = read_file_bytes("ride") else []
    write_file("empty", "")
    make_folder("poems")
    write_file("notes", "shopping")
    write_file("printed", sit("--print ride", []))
    write_file("half", whole[..whole.size / 2])
    write_file("edited", whole.replace("crooked post", "crooked ring"))
    write_file("locked", whole)
    main_host().edit_disk(disk => disk.denied = ["locked"])
    before = main_host().edit_disk(disk => copy disk.files)
    for option in ["--resume", "--print"] {
      for (name, reason) in [
        ("missing", "no such file or folder"),
        ("empty", "it's empty"),
        ("poems", "it's a folder"),
        ("notes", "it isn't a saved ride"),
        ("printed", "it isn't a saved ride"),
        ("half", "it's cut short or damaged"),
        ("edited", "line 3 of its poem breaks the rotation"),
        ("locked", "access is denied"),
      ] {
        expect run_command("{option} {name}", input: "/save new\n")
          == CommandResult { exit_code: 2, stderr: "carousel: {name}: {reason}\n" }
      }
    }

    for options in [
      "--resume ride --seed 1",
      "--seed 1 --print ride",
      "--print ride --resume ride",
    ] {
      result = run_command(options, input: "{apples}\n")
      expect result.exit_code == 2 and result.stdout == "" and result.stderr.contains("only one of")
    }

    expect main_host().edit_disk(disk => copy disk.files) == before
  })
}

test "the reminder comes back as soon as the file is no longer in use" with scenarios {
  scenarios.run(main.main, autostart: false, () => {
    app = start_ride([grandad, goat, "/save ride"])
    write_file("ride", "shopping")
    expect enter(app, apples).contains(" ~\n{reminder}")
    expect not enter(app, "/save other").contains(reminder)
  })
}

test "while its folder is away the ride goes on, and its file isn't up to date" with scenarios {
  scenarios.run(main.main, autostart: false, () => {
    make_folder("poems")
    app = start_ride([grandad, "/save poems/ride"])
    rename("poems", "away")
    reply = enter(app, goat)
    expect reply.contains("\n   4  ") and is_refusal(reply)
    if each(true, false) {
      shown = leave(app, each(Exit.all))
      expect shown.contains(goat)
        and shown.ends_with(
          "BANK never got its turn.\nNot saved: poems/ride: no such file or folder.\n"
        )
      expect saved_lines("away/ride").size == 2
    } else {
      rename("away", "poems")
      expect not is_refusal(enter(app, apples)) and saved_lines("poems/ride").size == 6
      expect leave(app, :quit).ends_with("--resume poems/ride\n")
    }
  })
}

test "/save alone says that the file is behind, until it has caught up" with scenarios {
  scenarios.run(main.main, autostart: false, () => {
    app = fall_behind()
    behind = "The file in use is d/ride, but it isn't up to date.\n"
    expect enter(app, "/save").starts_with(behind)
    rename("away", "d")
    expect enter(app, "/save").starts_with(behind)
    _ = enter(app, each("/undo", "/save d/ride"))
    expect enter(app, "/save").starts_with("The file in use is d/ride.\n")
  })
}

// The turns that a sitting has finished, as far as it has said: it went on to the next prompt, and
// hadn't said "Not saved".
fn promised_turns(shown: Str) -> Int {
  var promised = 0
  for turn, reply in shown.split_text(" is yours.") {
    if shown.contains("Line {2 * turn + 1} is yours.") and not is_refusal(reply) { promised = turn }
  }

  promised
}

test "whatever fails, the file opens and has all that he didn't say was lost" with scenarios {
  scenarios.run(main.main, autostart: false, () => {
    _ = sit("", [six, "/save ride"])
    typed = [grandad, goat, apples]
    result = simulate(() => run_command("--resume ride", input: "{typed.join("\n")}\n"))
    lines = saved_lines("ride")
    expect lines.size >= 2 * promised_turns(result.stdout)
    for turn in 0..lines.size / 2 { expect lines[2 * turn] == typed[turn] }

    expect not result.stdout.contains("something else")

    // The input may fail too, so he may have heard fewer lines than were typed.
    if result.stdout.ends_with(go_on) { expect lines.size == 2 * result.stdout.count("take your") }
    if result.exit_code == 0 {
      expect from_title(result.stdout).contains(apples)
      expect lines.size == 6 or is_refusal(last_line(result.stdout))
    }
  })
}

test "whatever fails, a first save is whole or isn't there, and harms no other file"
    with scenarios {
  scenarios.run(main.main, autostart: false, () => {
    write_file("notes", "shopping")
    result = simulate(() => run_command("", input: "{six}\n{grandad}\n/save notes\n/save ride\n"))
    expect read_file("notes") == "shopping" and not result.stdout.contains("Saved in notes")
    if result.stdout.contains("Saved in ride") or read_file_bytes("ride") is not none {
      expect saved_lines("ride")[0] == grandad
    }
  })
}

test "of three terminals that save at once, just one does, and the others are told" with scenarios {
  scenarios.run(main.main, autostart: false, () => {
    is_new = each(true, false)
    if not is_new { _ = sit("", [six, "/save ride"]) }
    apps = List.filled_by(3, n => if is_new { start_ride(["{n} spring"]) } else { resume("ride") })
    replies = simulate(only: [], () => {
      tasks.map_index(3, n => enter(apps[n], if is_new { "/save ride" } else { "{n} spring" }))
    })

    for n, reply in replies {
      expect is_refusal(reply) == (saved_lines("ride")[0] != "{n} spring")
    }

    expect replies.count(reply => is_refusal(reply)) == 2
  })
}

test "Ctrl-C at any point of a save lets it finish" with scenarios {
  scenarios.run(main.main, autostart: false, () => {
    app = start_ride(["/save ride"])
    operation = each(1..=40)
    (code, pressed) = sim.pause_at_file_operation(
      operation,
      1m,
      () => {
        app.type_text("{grandad}\n")
        app.wait_for_exit(10s)
      },
      _ => app.signal(:int),
    )

    if operation == 40 { expect pressed is none }  // So no operation was left out.
    if pressed is not none {
      expect code == 130 and from_title(app.stdout()) == sit("--print ride", []) + go_on
    }

    expect saved_lines("ride")[0] == grandad
  })
}
