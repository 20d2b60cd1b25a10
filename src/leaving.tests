// Leaving by /quit, Ctrl-D or Ctrl-C: the poem, the last save and his last line.
import tasks
import server/scenarios {
  HostProcess, becomes_true, read_file, read_file_bytes, remove_file, run_command, start_command,
  write_file,
}
import ./main
import ./page
import ./prompts
import ./ride_file
import ./samples { apples, goat, grandad, ride_after, six, writers_lines }
import ./terminal {
  Exit, enter, fall_behind, final_poem, from_title, go_on, is_refusal, last_line, leave,
  make_folder, play, rename, resume, saved_lines, sit, start_ride,
}

type Turns = Int where 0 <= it <= 20
type Aside = nothing | undo | correct | mistype
type Event = write | undo | correct | again | save | move_folder | remove | overwrite
type Events = List<Event> where it.size <= 10

// Types on a terminal, and waits until the program asks for more.
fn start_typing(keys: Str, prompt: Str) -> HostProcess {
  app = start_command("--seed 1", has_terminal: true)
  app.type_text(keys)
  expect becomes_true(1s, () => app.stdout().contains(prompt))
  app
}

test "Ctrl-C hands over the poem, without a half-typed line" with scenarios {
  scenarios.run(main.main, autostart: false, () => {
    output = leave(start_typing("{six}\n{grandad}\nhalf a li", "Line 3 is yours"), :ctrl_c)
    lines = final_poem(output)
    expect lines.size == 2 and lines[0] == grandad and output.contains("BANK never got its turn.")
  })
}

test "Ctrl-C before the first line just stops" with scenarios {
  scenarios.run(main.main, autostart: false, () => {
    for (keys, prompt) in [("post\n", "So far: post."), ("{six}\n", "Line 1 is yours")] {
      expect leave(start_typing(keys, prompt), :ctrl_c) == ""
    }
  })
}

test "/quit hands over what has been written, with its corrections" with scenarios {
  scenarios.run(main.main, autostart: false, () => {
    output = play("{six}\nO spring\n/meant water\n/quit\na post\n")
    expect final_poem(output).size == 2
    expect output.contains("water rising from the ground (as you told me)")
    expect not play("/help\n/quit\n{six}\n").contains("Stanza 1")
  })
}

test "leaving before the first line prints no poem" with scenarios {
  scenarios.run(main.main, autostart: false, () => {
    for input in ["", "post\n", "{six}\n"] { expect not play(input).contains("JOURNEYS") }

    expect play("walrus\n").contains("I have no \"walrus\" in stock. Try that line again.")
    expect run_command("--seed x").exit_code == 2
  })
}

test "however and whenever the writer leaves, all that follows is the poem so far" (
  turns: Turns,
  aside: Aside,
  exit: Exit,
  has_terminal: Bool,
) with scenarios {
  scenarios.run(main.main, autostart: false, () => {
    var typed = copy writers_lines[..turns]
    match aside {
      :nothing => {}
      :undo => typed.push("/undo")
      :correct => typed.push("/meant spring coil")
      :mistype => typed.push("oops")
    }

    var riding = ride_after([]), shown = ""
    app = start_command("--seed 1", has_terminal: has_terminal)
    app.type_text("{six}\n")
    for line in typed {
      shown.add("{prompts.next(riding.so_far)}\n{riding.hear(line)}\n\n")
      app.type_text("{line}\n")
    }

    shown.add("{prompts.next(riding.so_far)}\n")
    expect becomes_true(1s, () => app.stdout().ends_with(shown))
    var expected = if riding.so_far.lines.is_empty() {
      ""
    } else {
      "{page.souvenir(riding.so_far)}\n"
    }

    if exit is :ctrl_c {
      // This is the next line of the poem, but for its Enter.
      app.type_text(writers_lines.get(riding.so_far.lines.size.ceil_div(2)) else "")
      _ = tasks.sleep(10ms)

      // A terminal shows the half-typed line, so the poem needs a fresh one.
      if has_terminal and expected != "" { expected = "\n{expected}" }
    }

    expect leave(app, exit) == expected
  })
}

test "every way of leaving says how to go on, even from a blank page or a removed file"
    with scenarios {
  scenarios.run(main.main, autostart: false, () => {
    has_poem = each(true, false)
    app = start_ride(["/save ride", if has_poem { grandad } else { "oops" }])
    printed = sit("--print ride", [])
    if each(false, true) { remove_file("ride") }
    expect leave(app, each(Exit.all)) == if has_poem { printed + go_on } else { go_on }
    expect sit("--print ride", []) == printed
  })
}

test "a ride whose name has a space is kept up to date, and quoted as he says how to go on"
    with scenarios {
  scenarios.run(main.main, autostart: false, () => {
    app = start_ride(["/save my poem", grandad, "/meant coil", "/meant water"])
    expect sit("--print 'my poem'", []).contains("water rising from the ground (as you told me)")
    expect last_line(leave(app, :quit)) == "To go on, start me with --resume 'my poem'"

    (first, second) = (resume("'my poem'"), resume("'my poem'"))
    expect not is_refusal(enter(first, "/meant coil")) and is_refusal(enter(second, "/meant leap"))
    expect sit("--print 'my poem'", []).contains("a coil of metal (as you told me)")
  })
}

test "leaving a file that something else has changed gives the poem, and a warning" with scenarios {
  scenarios.run(main.main, autostart: false, () => {
    app = start_ride([grandad, "/save ride"])
    printed = sit("--print ride", [])
    _ = sit("--resume ride", [goat])
    last = leave(app, each(Exit.all)).strip_prefix(printed) else panic("no poem")
    expect last.starts_with("Not saved: something else has changed ride") and last.count("\n") == 1
    expect saved_lines("ride").size == 4
  })
}

test "as the writer leaves, he notices a change that kept the file's size" with scenarios {
  scenarios.run(main.main, autostart: false, () => {
    app = start_ride(["/save ride", grandad, "/meant coil"])
    size = read_file_bytes("ride")?.size
    _ = sit("--resume ride", ["/meant water"])
    expect read_file_bytes("ride")?.size == size
    expect last_line(leave(app, each(Exit.all)))
      .starts_with("Not saved: something else has changed ride")
    expect sit("--print ride", []).contains("water rising from the ground (as you told me)")
  })
}

test "a file that's behind is saved as the writer leaves" with scenarios {
  scenarios.run(main.main, autostart: false, () => {
    app = fall_behind()
    rename("away", "d")
    shown = leave(app, each(Exit.all))
    expect saved_lines("d/ride").size == 6
    expect shown == sit("--print d/ride", []) + "To go on, start me with --resume d/ride\n"
  })
}

test "if that last save fails, his last line says so, even for a finished poem" with scenarios {
  scenarios.run(main.main, autostart: false, () => {
    app = fall_behind()
    if each(false, true) {
      for line in writers_lines[3..] { _ = enter(app, line) }
    }

    shown = leave(app, each(Exit.all))
    expect from_title(shown).contains(apples) and shown.contains("THE JOURNEYS")
    expect is_refusal(last_line(shown)) and saved_lines("away/ride").size == 2
  })
}

test "Enter after the last line saves a file that's behind, or says why it can't" with scenarios {
  scenarios.run(main.main, autostart: false, () => {
    make_folder("d")
    app = start_ride(["/save d/ride"] + writers_lines[..19])
    rename("d", "away")
    expect is_refusal(enter(app, writers_lines[19]))
    is_back = each(true, false)
    if is_back { rename("away", "d") }
    app.type_text("\n")
    expect app.wait_for_exit(1s) == 0
    shown = from_title(app.stdout())
    if is_back {
      expect shown == sit("--print d/ride", []) and saved_lines("d/ride").size == 39
    } else {
      expect last_line(shown) == "Not saved: d/ride: no such file or folder."
      expect saved_lines("away/ride").size == 38
    }
  })
}

test "that last save leaves alone what something else has written" with scenarios {
  scenarios.run(main.main, autostart: false, () => {
    app = fall_behind()
    rename("away", "d")
    write_file("d/ride", "shopping")
    expect is_refusal(last_line(leave(app, each(Exit.all))))
    expect read_file("d/ride") == "shopping"
  })
}

test "whatever came before, leaving puts the whole ride in the file or ends on \"Not saved\"" (
  events: Events,
  is_near_end: Bool,
  exit: Exit,
) with scenarios {
  scenarios.run(main.main, autostart: false, () => {
    var twin = ride_after(writers_lines[..if is_near_end { 19 } else { 0 }]), folder = "d"
    make_folder("d")
    write_file("d/ride", ride_file.encode(twin))
    app = resume("d/ride")
    for event in events {
      var typed: Text = "/poem"
      match event {
        :write => typed = writers_lines.get(twin.so_far.lines.size.ceil_div(2)) else "oops"
        :undo => typed = "/undo"
        :correct => typed = "/meant 1 coil"
        :again => typed = "/again"
        :save => typed = "/save d/ride"
        :move_folder => {
          other = if folder == "d" { "away" } else { "d" }
          rename(folder, other)
          folder = other
        }
        :remove => remove_file("{folder}/ride")
        :overwrite => write_file("{folder}/ride", "shopping")
      }

      _ = enter(app, typed)
      if event is not :save { _ = twin.hear(typed) }
    }

    if enter(app, "/save").starts_with("No file is in use.") { return }
    found = read_file_bytes("{folder}/ride")
    can_save = folder == "d" and found != concat(["shopping"])
    expect is_refusal(last_line(leave(app, exit))) == not can_save
    expect read_file_bytes("{folder}/ride")
      == if can_save { some(ride_file.encode(twin)) } else { found }
  })
}
