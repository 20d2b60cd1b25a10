// Helpers for the tests that run the real main on a simulated machine.
import io
import server/scenarios {
  HostProcess, becomes_true, main_host, read_file_bytes, run_command, start_command,
}
import ./ride_file
import ./samples { apples, goat, grandad, six }

pub const go_on = "To go on, start me with --resume ride\n"
pub const reminder = "To keep this ride, type /save and a file name.\n"
pub const title = "    Spring, Light, Post, Ring, Fall, Bank\n"

pub fn start_ride(lines: [Str]) -> HostProcess {
  app = start_command("")
  _ = enter(app, six)
  for line in lines { expect not is_refusal(enter(app, line)) }

  app
}

pub fn resume(name: Str) -> HostProcess {
  app = start_command("--resume {name}")
  expect becomes_true(1s, () => is_at_prompt(app.stdout()))
  app
}

// A ride of six lines, whose file d/ride has two, and whose folder is now called away.
pub fn fall_behind() -> HostProcess {
  make_folder("d")
  app = start_ride(["/save d/ride", grandad])
  rename("d", "away")
  for line in [goat, apples] { expect is_refusal(enter(app, line)) }

  app
}

// Types a line, and returns all that's printed up to the end of the next prompt.
pub fn enter(app: HostProcess, line: Str) -> Text {
  at = app.stdout().size
  app.type_text("{line}\n")
  expect becomes_true(10s, () => is_at_prompt(app.stdout()[at..]))
  app.stdout()[at..]
}

fn is_at_prompt(shown: Str) -> Bool {
  last = shown.lines().last() else return false
  last.starts_with("Unused senses of") or last.starts_with("That's the last line!")
}

pub table Exit | code: Int {
  quit         | 0
  ctrl_d       | 0
  ctrl_c       | 130
}

// Returns what's printed from then on, after the reply that /quit gets.
pub fn leave(app: HostProcess, exit: Exit) -> Text {
  at = app.stdout().size
  match exit {
    :quit => app.type_text("/quit\n")
    :ctrl_d => app.close_input()
    :ctrl_c => app.signal(:int)
  }

  expect app.wait_for_exit(1s) == exit.code and app.stderr() == ""
  reply = if exit is :quit { "Mind the step.\n\n" } else { "" }
  expect app.stdout()[at..].starts_with(reply)
  app.stdout()[at + reply.size..]
}

// Runs the program on this input, which has to go well, and returns what's printed.
pub fn play(input: [u8], arguments: Str = "--seed 1") -> Text {
  result = run_command(arguments, input: input)
  expect result.exit_code == 0 and result.stderr == ""
  result.stdout
}

// Runs a whole sitting, which ends with its input.
pub fn sit(arguments: Str, lines: [Str]) -> Text {
  play(lines.map(line => "{line}\n").join(""), arguments)
}

pub fn from_title(shown: Str) -> Text { title + (shown.cut_text(title).1 else panic("no poem")) }

// The lines of the poem that's printed at the end.
pub fn final_poem(output: Str) -> List<Text> {
  after_title = output.cut_text(title).1 else ""
  rows = after_title.cut_text("THE JOURNEYS").0.lines()
  rows.filter(row => not row.is_blank()).map(row => copy row.trim())
}

pub fn last_line(shown: Str) -> Text { shown.lines().last() else panic("nothing was printed") }

pub fn is_refusal(reply: Str) -> Bool { reply.lines().any(row => row.starts_with("Not saved: ")) }

pub fn saved_lines(name: Str) -> List<Text> {
  contents = read_file_bytes(name) else panic("{name} is missing")
  ride_file.decode(contents).so_far.lines.map(line => line.text)
}

pub fn make_folder(name: Str) { main_host().edit_disk(disk => disk.folders[name] = true) }

pub fn rename(from: Str, to: Str) {
  main_host().run_function(() => io.rename("./{from}", "./{to}") catch e { panic("{e}") })
}
