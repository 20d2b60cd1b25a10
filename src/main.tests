// These tests run the real main on a simulated machine.
import system { FakeEnv, FakeLog, FakeStdout }
import server/scenarios { becomes_true, start_command }
import ./prompts
import ./samples { grandad, ride_after, six, whole_poem, writers_lines }
import ./terminal { enter, final_poem, play }

const readme: Str = embed "../README.md"

test "the README's example runs as it's shown" with scenarios {
  scenarios.run(main, autostart: false, () => {
    app = start_command("--seed 1")
    var shown = "Type six of them, or press Enter and I'll pick.\n"
    expect becomes_true(1s, () => app.stdout().ends_with(shown))
    for line in [six, grandad, "/meant coil"] { shown.add("{line}\n{enter(app, line)}") }

    expect readme.contains("```text\n{shown}```")
  })
}

test "a whole ride prints the writer's lines as typed, and every word's journey" with scenarios {
  scenarios.run(main, autostart: false, () => {
    output = play("{whole_poem}\n")
    lines = final_poem(output)
    expect lines.size == 39
    for turn, typed in writers_lines { expect lines[2 * turn] == typed }

    expect output.count("rode 7 times") == 6
  })
}

test "a seed repeats a ride, and another changes it" with scenarios {
  scenarios.run(main, autostart: false, () => {
    expect play(whole_poem) == play(whole_poem)
    expect play(whole_poem) != play(whole_poem, "--seed 2")
  })
}

test "seed 5 gives the lines that it always has" with scenarios {
  scenarios.run(main, autostart: false, () => {
    lines = final_poem(play(whole_poem, "--seed 5"))
    expect List.filled_by(19, turn => lines[2 * turn + 1]) == [
      "I see my grandmother now in a different light.",
      "Her goat is mastermind to a smuggling ring.",
      "The orchard will wait; on that, at least, I bank.",
      "The dark has seen her kitchen, and crouches to spring.",
      "The herons laugh once, and all our hearts are light.",
      "I photograph the kettle, then delete the post.",
      "The letters slide as the plane begins to bank.",
      "All round the city the baited traps will spring.",
      "I sell the suitcase before the prices fall.",
      "Have you seen the night? asks each flyer I post.",
      "I keep my window warm, like the coals I bank.",
      "All talk of my narrow mattress now has a hollow ring.",
      "The river sweeps her blue apron over the fall.",
      "The old dog stands guard and will not quit the post.",
      "The hares go wading through the evening light.",
      "I pledge the slow train my hand, and give my ring.",
      "The long cloud has seen proud empires rise and fall.",
      "The sentry walks home, each step so full of spring.",
      "I leave you the candle, the sawdust of the ring, and a clerk's well-salaried post.",
    ]
  })
}

test "a line that's refused costs nothing" with scenarios {
  scenarios.run(main, autostart: false, () => {
    junk: List<u8> = [0xff, '\n']
    output = play(concat(["{six}\nO\tspring\nmy posts\n\n\u{1b}[2J post\n", junk, "a post\n"]))
    expect output.contains("Not quite: the last word has to be exactly \"post\".")
    expect output.count("I can't read that.") == 2 and not output.contains("\u{1b}")
    lines = final_poem(output)
    expect lines.size == 4 and lines[0] == "O spring" and lines[2] == "a post"
  })
}

test "main prints each prompt and each reply whole, and then the poem" with scenarios {
  scenarios.run(main, autostart: false, () => {
    var riding = ride_after([]), expected = ""
    typed = writers_lines[..2] + ["/meant job", "oops", "/poem"] + writers_lines[2..] + [""]
    for line in typed {
      expected.add("{prompts.next(riding.so_far)}\n{riding.hear(line)}\n\n")
    }

    expect play("{six}\n{typed.join("\n")}\n").cut_text("{commands.help}\n\n").1
      == "{expected}{page.souvenir(riding.so_far)}\n"
  })
}

test "space around a line or a command doesn't count, and space inside a line is kept"
    with scenarios {
  scenarios.run(main, autostart: false, () => {
    output = play("/poem\n{six}\n  O   spring \r\na post\n /undo \n")
    expect output.contains("Pick your six words first")
    expect final_poem(output).size == 2 and output.contains("\n    O   spring\n")
  })
}

test "a line keeps its quotes, dashes, accents and invisible characters" with scenarios {
  scenarios.run(main, autostart: false, () => {
    typed = "“It’s cafe\u{301}—café—wea\u{ad}ther”… 'O' SPRING \u{2764}\u{fe0f}"
    expect final_poem(play("{six}\n{typed}\n"))[0] == typed
  })
}

// Gives its input a byte at a time, and then fails, as a terminal does when it hangs up.
shared type HangingUp { input: List<u8> }

HangingUp is Stdin {
  fn read_into(edit self, edit into: [u8]) -> Stdin.read_into {
    if @input.is_empty() { return :failed(:denied) }
    into[0] = @input.remove(0)
    :ok(1)
  }

  fn read(self, _max_bytes: Int) -> Stdin.read { panic("an io.Reader calls read_into") }
  fn open_file(self) -> Stdin.open_file { :stream }
  fn stat_file(self) -> Stdin.stat_file { :stream }
}

test "input that fails in the middle of a ride still ends with the poem"
    with Env = FakeEnv {},
      Log = FakeLog {},
      Console, Stdout = FakeStdout {},
      Signals = sockets.FakeSignals.new() {
  with Stdin = HangingUp { input: concat(["{six}\nO spring\n"]) } { expect main() == 2 }
  expect final_poem(Stdout.out.utf8_lossy()).first() == "O spring"
}
