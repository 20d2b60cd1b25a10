// Saving, resuming and printing, with the real main on a simulated machine.
import server/scenarios {
  HostProcess, becomes_true, main_host, read_file, read_file_bytes, remove_file, set_disk_fault,
  start_command, write_file,
}
import ./main
import ./ride_file

const six = "spring light post ring fall bank"
const grandad = "My grandad mended it with one new spring"
const goat = "She tied her goat to a crooked post"
const apples = "The apples ripen in the fall"

fn is_at_prompt(shown: Str) -> Bool {
  last = shown.lines().last() else return false
  last.starts_with("Unused senses of") or last.starts_with("That's the last line!")
}

// Types a line, and returns all that's printed up to the end of the next prompt.
fn enter(app: HostProcess, line: Str) -> Text {
  at = app.stdout().size
  app.type_text("{line}\n")
  expect becomes_true(10s, () => is_at_prompt(app.stdout()[at..]))
  app.stdout()[at..]
}

fn start_ride(lines: [Str]) -> HostProcess {
  app = start_command("")
  _ = enter(app, six)
  for line in lines { expect not is_refusal(enter(app, line)) }

  app
}

fn is_refusal(reply: Str) -> Bool { reply.lines().any(row => row.starts_with("Not saved: ")) }

fn saved_lines(name: Str) -> List<Text> {
  contents = read_file_bytes(name) else panic("{name} is missing")
  ride_file.decode(contents).so_far.lines.map(line => line.text)
}

fn make_folder(name: Str) { main_host().edit_disk(disk => disk.folders[name] = true) }

test "each line, correction and /undo is in the file by the next prompt" with scenarios {
  scenarios.run(main.main, autostart: false, () => {
    app = start_ride([])
    expect enter(app, "/save").starts_with("No file is in use.")
    expect enter(app, "/SAVE  My  Ride ")
      .starts_with("Saved in My  Ride. I'll keep it up to date.\n")
    expect saved_lines("My  Ride").is_empty()
    _ = enter(app, grandad)
    expect saved_lines("My  Ride").size == 2
    _ = enter(app, "/meant \"a pony\"")
    expect (read_file_bytes("My  Ride") else []).contains("a pony")
    _ = enter(app, "/undo")
    expect saved_lines("My  Ride").is_empty()
    expect enter(app, "/save").starts_with("The file in use is My  Ride.\n")
    expect enter(app, "/help").contains("/save FILE")
    expect enter(app, "/saved").starts_with("I don't know /saved.")
  })
}

test "a /save that's refused or fails changes nothing, and one that works moves on" with scenarios {
  scenarios.run(main.main, autostart: false, () => {
    write_file("notes", "shopping")
    make_folder("poems")
    app = start_ride([grandad, "/save my first ride"])
    for name in ["notes", "nowhere/ride", "poems", "notes/ride", ".", "/dev/null"] {
      expect is_refusal(enter(app, "/save {name}"))
    }

    expect not is_refusal(enter(app, goat))
    expect read_file("notes") == "shopping" and saved_lines("my first ride").size == 4
    expect not is_refusal(enter(app, "/save second") + enter(app, apples))
    expect saved_lines("my first ride").size == 4 and saved_lines("second").size == 6
    expect is_refusal(enter(app, "/save my first ride"))
  })
}

test "/save takes any name for the file in use, but not a copy's" with scenarios {
  scenarios.run(main.main, autostart: false, () => {
    app = start_ride([grandad, "/save ride", "/save ride", "/save ./ride", goat])
    write_file("copy", read_file_bytes("ride") else [])
    expect is_refusal(enter(app, "/save copy"))
    expect not is_refusal(enter(app, apples))
    expect saved_lines("ride").size == 6 and saved_lines("copy").size == 4
  })
}

test "a file that was removed is written again" with scenarios {
  scenarios.run(main.main, autostart: false, () => {
    app = start_ride([grandad, "/save ride"])
    remove_file("ride")
    expect not is_refusal(enter(app, each(goat, "/meant coil", "/save ride", "/save ./ride")))
    expect saved_lines("ride")[0] == grandad
  })
}

test "a file that something else has changed is left alone, and no longer in use" with scenarios {
  scenarios.run(main.main, autostart: false, () => {
    app = start_ride([grandad, "/save ride"])
    other: Text? = each(some("shopping"), some(""), none)
    remove_file("ride")
    if other is some(text) { write_file("ride", text) } else { make_folder("ride") }
    expect is_refusal(enter(app, each(goat, "/undo", "/save ride", "/save ./ride")))
    expect enter(app, "/save").starts_with("No file is in use.")
    expect not is_refusal(enter(app, "/meant 1 coil"))
    expect read_file("ride") == other
  })
}

test "after a full disk the last save is whole, and he tries again at the next change"
    with scenarios {
  scenarios.run(main.main, autostart: false, () => {
    app = start_ride([grandad, "/save ride"])
    set_disk_fault(:full)
    reply = enter(app, goat)
    expect is_refusal(reply) and reply.contains("Line 5 is yours.")
    expect not is_refusal(enter(app, "/poem") + enter(app, "oops"))
    expect is_refusal(enter(app, "/save other")) and read_file_bytes("other") is none
    expect saved_lines("ride").size == 2
    set_disk_fault(:ok)
    expect not is_refusal(enter(app, apples))
    expect saved_lines("ride").size == 6
  })
}

test "a save that failed at its last step isn't taken for something else's" with scenarios {
  scenarios.run(main.main, autostart: false, () => {
    app = start_ride([grandad, "/save ride"])
    set_disk_fault(:error_after(1))
    expect is_refusal(enter(app, goat)) and saved_lines("ride").size == 4
    set_disk_fault(:ok)
    expect not is_refusal(enter(app, apples))
    expect saved_lines("ride").size == 6
  })
}
