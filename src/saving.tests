// What /save does, and which files he will and won't write.
import server/scenarios { read_file, read_file_bytes, remove_file, write_file }
import ./main
import ./samples { apples, goat, grandad, six }
import ./terminal { enter, is_refusal, make_folder, reminder, resume, saved_lines, sit, start_ride }

test "each line, correction and /undo is in the file by the next prompt" with scenarios {
  scenarios.run(main.main, autostart: false, () => {
    app = start_ride([])
    expect enter(app, "/save").starts_with("No file is in use.")
    expect enter(app, "/SAVE  My  Ride ")
      .starts_with("Saved in My  Ride. I'll keep it up to date.\n")
    expect saved_lines("My  Ride").is_empty()
    _ = enter(app, grandad)
    expect saved_lines("My  Ride").size == 2
    _ = enter(app, "/meant \"a pony\"")
    expect (read_file_bytes("My  Ride") else []).contains("a pony")
    _ = enter(app, "/undo")
    expect saved_lines("My  Ride").is_empty()
    expect enter(app, "/save").starts_with("The file in use is My  Ride.\n")
    expect enter(app, "/help").contains("/save FILE")
    expect enter(app, "/saved").starts_with("I don't know /saved.")
  })
}

test "/save has to wait until the words are picked" with scenarios {
  scenarios.run(main.main, autostart: false, () => {
    expect sit("", ["/save ride"])
      .contains("\nPick your six words first, or type /quit to leave.\n")
    expect read_file_bytes("ride") is none
  })
}

test "a tilde and quotes are part of a file's name" with scenarios {
  scenarios.run(main.main, autostart: false, () => {
    app = start_ride([])
    expect enter(app, "/save ~/ride").starts_with("Not saved: ~/ride: no such file or folder.\n")
    _ = enter(app, "/save \"ride\"")
    expect saved_lines("\"ride\"").is_empty() and read_file_bytes("ride") is none
  })
}

test "a /save that's refused or fails changes nothing, and one that works moves on" with scenarios {
  scenarios.run(main.main, autostart: false, () => {
    write_file("notes", "shopping")
    make_folder("poems")
    app = start_ride([grandad, "/save my first ride"])
    for name in ["notes", "nowhere/ride", "poems", "notes/ride", ".", "/dev/null"] {
      expect is_refusal(enter(app, "/save {name}"))
    }

    expect not is_refusal(enter(app, goat))
    expect read_file("notes") == "shopping" and saved_lines("my first ride").size == 4
    expect not is_refusal(enter(app, "/save second") + enter(app, apples))
    expect saved_lines("my first ride").size == 4 and saved_lines("second").size == 6
    expect is_refusal(enter(app, "/save my first ride"))
  })
}

test "/save takes any name for the file in use, but not a copy's" with scenarios {
  scenarios.run(main.main, autostart: false, () => {
    app = start_ride([grandad, "/save ride", "/save ride", "/save ./ride", goat])
    write_file("copy", read_file_bytes("ride") else [])
    expect is_refusal(enter(app, "/save copy"))
    expect not is_refusal(enter(app, apples))
    expect saved_lines("ride").size == 6 and saved_lines("copy").size == 4
  })
}

test "a file that was removed is written again" with scenarios {
  scenarios.run(main.main, autostart: false, () => {
    app = start_ride([grandad, "/save ride"])
    remove_file("ride")
    expect not is_refusal(enter(app, each(goat, "/meant coil", "/save ride", "/save ./ride")))
    expect saved_lines("ride")[0] == grandad
  })
}

test "a file that something else has changed is left alone, and no longer in use" with scenarios {
  scenarios.run(main.main, autostart: false, () => {
    app = start_ride([grandad, "/save ride"])
    other: Text? = each(some("shopping"), some(""), none)
    remove_file("ride")
    if other is some(text) { write_file("ride", text) } else { make_folder("ride") }
    expect is_refusal(enter(app, each(goat, "/undo", "/again", "/save ride", "/save ./ride")))
    expect enter(app, "/save").starts_with("No file is in use.")
    expect not is_refusal(enter(app, "/meant 1 coil"))
    expect read_file("ride") == other
  })
}

test "of two terminals on one ride, the second to change it has to save elsewhere" with scenarios {
  scenarios.run(main.main, autostart: false, () => {
    _ = sit("", [six, grandad, "/save ride"])
    (first, second) = (resume("ride"), resume("ride"))
    expect not is_refusal(enter(first, goat) + enter(first, apples))
    letter = "A letter came for you in the post"
    reply = enter(second, letter)
    expect reply.contains("\n   4  ") and is_refusal(reply)
    expect enter(second, "/save").starts_with("No file is in use.")
    expect is_refusal(enter(second, "/save ride"))
    expect enter(second, "/save other").starts_with("Saved in other.")
    expect saved_lines("ride").size == 6 and sit("--print ride", []).contains(goat)
    expect saved_lines("other").size == 4 and sit("--print other", []).contains(letter)
  })
}

test "the reminder comes back as soon as the file is no longer in use" with scenarios {
  scenarios.run(main.main, autostart: false, () => {
    app = start_ride([grandad, goat, "/save ride"])
    write_file("ride", "shopping")
    expect enter(app, apples).contains(" ~\n{reminder}")
    expect not enter(app, "/save other").contains(reminder)
  })
}
