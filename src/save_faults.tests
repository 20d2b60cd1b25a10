// Saves that fail, are interrupted or race with one another.
import sim
import tasks
import server/scenarios { read_file, read_file_bytes, run_command, set_disk_fault, write_file }
import ./main
import ./samples { apples, goat, grandad, six }
import ./terminal {
  Exit, enter, fall_behind, from_title, go_on, is_refusal, last_line, leave, make_folder, rename,
  resume, saved_lines, sit, start_ride,
}

// The turns that a sitting has finished, as far as it has said: it went on to the next prompt, and
// hadn't said "Not saved".
fn promised_turns(shown: Str) -> Int {
  var promised = 0
  for turn, reply in shown.split_text(" is yours.") {
    if shown.contains("Line {2 * turn + 1} is yours.") and not is_refusal(reply) { promised = turn }
  }

  promised
}

test "after a full disk the last save is whole, and he tries again at the next change"
    with scenarios {
  scenarios.run(main.main, autostart: false, () => {
    app = start_ride([grandad, "/save ride"])
    set_disk_fault(:full)
    reply = enter(app, goat)
    expect is_refusal(reply) and reply.contains("Line 5 is yours.")
    expect not is_refusal(enter(app, "/poem") + enter(app, "oops"))
    expect is_refusal(enter(app, "/save other")) and read_file_bytes("other") is none
    expect saved_lines("ride").size == 2
    set_disk_fault(:ok)
    expect not is_refusal(enter(app, apples))
    expect saved_lines("ride").size == 6
  })
}

test "a save that failed at its last step is still his own, but isn't up to date" with scenarios {
  scenarios.run(main.main, autostart: false, () => {
    app = start_ride([grandad, "/save ride"])
    set_disk_fault(:error_after(1))
    expect is_refusal(enter(app, goat)) and saved_lines("ride").size == 4
    set_disk_fault(:ok)
    if each(true, false) {
      expect not is_refusal(enter(app, apples)) and saved_lines("ride").size == 6
    } else {
      // A power cut could still undo it.
      expect enter(app, "/save").starts_with("The file in use is ride, but it isn't up to date.")
      expect leave(app, :quit).ends_with(go_on) and saved_lines("ride").size == 4
    }
  })
}

test "while its folder is away the ride goes on, and its file isn't up to date" with scenarios {
  scenarios.run(main.main, autostart: false, () => {
    make_folder("poems")
    app = start_ride([grandad, "/save poems/ride"])
    rename("poems", "away")
    reply = enter(app, goat)
    expect reply.contains("\n   4  ") and is_refusal(reply)
    if each(true, false) {
      shown = leave(app, each(Exit.all))
      expect shown.contains(goat)
        and shown.ends_with(
          "BANK never got its turn.\nNot saved: poems/ride: no such file or folder.\n"
        )
      expect saved_lines("away/ride").size == 2
    } else {
      rename("away", "poems")
      expect not is_refusal(enter(app, apples)) and saved_lines("poems/ride").size == 6
      expect leave(app, :quit).ends_with("--resume poems/ride\n")
    }
  })
}

test "/save alone says that the file is behind, until it has caught up" with scenarios {
  scenarios.run(main.main, autostart: false, () => {
    app = fall_behind()
    behind = "The file in use is d/ride, but it isn't up to date.\n"
    expect enter(app, "/save").starts_with(behind)
    rename("away", "d")
    expect enter(app, "/save").starts_with(behind)
    _ = enter(app, each("/undo", "/save d/ride"))
    expect enter(app, "/save").starts_with("The file in use is d/ride.\n")
  })
}

test "whatever fails, the file opens and has all that he didn't say was lost" with scenarios {
  scenarios.run(main.main, autostart: false, () => {
    _ = sit("", [six, "/save ride"])
    typed = [grandad, goat, apples]
    result = simulate(() => run_command("--resume ride", input: "{typed.join("\n")}\n"))
    lines = saved_lines("ride")
    expect lines.size >= 2 * promised_turns(result.stdout)
    for turn in 0..lines.size / 2 { expect lines[2 * turn] == typed[turn] }

    expect not result.stdout.contains("something else")

    // The input may fail too, so he may have heard fewer lines than were typed.
    if result.stdout.ends_with(go_on) { expect lines.size == 2 * result.stdout.count("take your") }
    if result.exit_code == 0 {
      expect from_title(result.stdout).contains(apples)
      expect lines.size == 6 or is_refusal(last_line(result.stdout))
    }
  })
}

test "whatever fails, a first save is whole or isn't there, and harms no other file"
    with scenarios {
  scenarios.run(main.main, autostart: false, () => {
    write_file("notes", "shopping")
    result = simulate(() => run_command("", input: "{six}\n{grandad}\n/save notes\n/save ride\n"))
    expect read_file("notes") == "shopping" and not result.stdout.contains("Saved in notes")
    if result.stdout.contains("Saved in ride") or read_file_bytes("ride") is not none {
      expect saved_lines("ride")[0] == grandad
    }
  })
}

test "of three terminals that save at once, just one does, and the others are told" with scenarios {
  scenarios.run(main.main, autostart: false, () => {
    is_new = each(true, false)
    if not is_new { _ = sit("", [six, "/save ride"]) }
    apps = List.filled_by(3, n => if is_new { start_ride(["{n} spring"]) } else { resume("ride") })
    replies = simulate(only: [], () => {
      tasks.map_index(3, n => enter(apps[n], if is_new { "/save ride" } else { "{n} spring" }))
    })

    for n, reply in replies {
      expect is_refusal(reply) == (saved_lines("ride")[0] != "{n} spring")
    }

    expect replies.count(reply => is_refusal(reply)) == 2
  })
}

test "Ctrl-C at any point of a save lets it finish" with scenarios {
  scenarios.run(main.main, autostart: false, () => {
    app = start_ride(["/save ride"])
    operation = each(1..=40)
    (code, pressed) = sim.pause_at_file_operation(
      operation,
      1m,
      () => {
        app.type_text("{grandad}\n")
        app.wait_for_exit(10s)
      },
      _ => app.signal(:int),
    )

    if operation == 40 { expect pressed is none }  // So no operation was left out.
    if pressed is not none {
      expect code == 130 and from_title(app.stdout()) == sit("--print ride", []) + go_on
    }

    expect saved_lines("ride")[0] == grandad
  })
}
