// Six Words on a Carousel. This module reads the options, hands each typed line to the booth, the
// ride or the keeper, and prints their replies. It ends the sitting on /quit, Ctrl-D or Ctrl-C.
import cli
import io
import random { Rng }
import sockets
import system
import tasks
import unicode
import ./booth { Booth }
import ./commands
import ./keeper { Keeper }
import ./page
import ./poem { SixWords }
import ./prompts
import ./ride { Ride }
import ./ride_file { BadFile }

// Write a sestina, taking turns with the carousel's operator.
data Options {
  seed: Int?,            // get the same answers whenever you type the same lines
  // These are any text, since /save takes any name, even one that starts with a dash.
  resume: cli.AnyText?,  // go on with a ride that you saved
  print: cli.AnyText?,   // print the poem and the journeys of a ride that you saved
}
  where [seed is none, resume is none, print is none].count(is_absent => not is_absent) <= 1,
    "give only one of --seed, --resume and --print"

Options is cli.Cli {
  seed as "--seed N", resume as "--resume FILE", print as "--print FILE"
}

fn say(text: Str) { Console.print("{text}\n") }

// Asks until it gets a line that's safe to print back. Returns none at the end of the input, or
// after Ctrl-C.
fn ask(edit input: io.Reader, prompt: Str) -> Text? {
  loop {
    Console.print(prompt)
    bytes = try (input.read_line() catch io.Error { reason: :canceled, .. } { none })

    // Input that's always ready is read without a wait, and only a wait would notice Ctrl-C.
    if not tasks.yield_now() { return none }
    if bytes.utf8() is some(raw) {
      text = raw.replace("\t", " ")
      if page.can_show(text) { return unicode.trim(text) }
    }

    say("I can't read that. An arrow key, perhaps? Please type it again.")
  }
}

fn pick_words(edit input: io.Reader, edit rng: Rng) -> SixWords? {
  var picking = Booth()
  loop {
    if picking.six_words() is some(words) { return words }
    line = try ask(edit input, picking.prompt())
    match commands.parse(line) {
      :command(:quit) => return none
      :command(_) | :save(_) => say("Pick your six words first, or type /quit to leave.")
      :blank | :words => {
        picking.hear(line, edit rng) catch refusal { say("{refusal} Try that line again.") }
      }
    }
  }
}

fn go_round(edit input: io.Reader, edit riding: Ride, edit keeping: Keeper) {
  while not riding.is_over {
    line = ask(edit input, prompts.next(riding.so_far, keeping.has_file())) else return
    if commands.parse(line) is :save(name) {
      say(keeping.save(name, riding))
      continue
    }

    // The change is saved first, since a print can end the program.
    reply = riding.hear(line)
    trouble = keeping.catch_up(riding)
    say(reply)
    if trouble is some(warning) { say(warning) }
  }
}

fn ride_and_print(
  edit input: io.Reader,
  greeting: Str,
  edit riding: Ride,
  edit keeping: Keeper,
) -> u8 {
  var exit_code: u8 = 0
  say(greeting)
  go_round(edit input, edit riding, edit keeping) catch e {
    exit_code = io.report(2, "carousel: {e}")
  }

  // After Ctrl-C, a terminal's cursor is still on the half-typed line.
  has_poem = not riding.so_far.lines.is_empty()
  if (has_poem or keeping.has_file()) and tasks.is_canceled() and Terminal.is_terminal(:input) {
    Console.print("")
  }

  // However the ride ended, the writer gets what was written, before any wait for the disk.
  if has_poem { Console.print(page.souvenir(riding.so_far)) }
  if keeping.save_on_leaving(riding) is some(line) { Console.print(line) }
  exit_code
}

fn ride_until_interrupted(
  edit input: io.Reader,
  greeting: Str,
  take riding: Ride,
  take keeping: Keeper,
) -> u8 {
  // He takes as long as he needs to print the poem, though a second Ctrl-C stops him at once.
  (exit_code, received) = sockets.until_signal([:int], forever, () => {
    ride_and_print(edit input, greeting, edit riding, edit keeping)
  })

  if received is some(signal) { Signals.exit_with_signal(signal) }
  exit_code
}

fn new_ride(seed: Int) -> u8 {
  var rng = random.new(seed), input = io.stdin()
  say(booth.welcome())
  picked = pick_words(edit input, edit rng) catch e { return io.report(2, "carousel: {e}") }
  words = picked else return 0
  ride_until_interrupted(edit input, "\nHold tight! {commands.help}", Ride(words, rng), Keeper())
}

// Says why, if the file can't be used.
fn open_saved(name: Text) -> (Ride, Keeper)? {
  keeper.open(name) catch e {
    message = match e {
      io.Error(failure) => failure.unquoted()
      BadFile(reason) => "{name}: {reason}"
    }

    Log.line("carousel: {system.unquoted_line(message)}")
    none
  }
}

fn resume_ride(name: Text) -> u8 {
  (riding, keeping) = open_saved(name) else return 2
  var input = io.stdin()
  greeting = "Welcome back.\n\n{page.draft(riding.so_far)}"
  ride_until_interrupted(edit input, greeting, riding, keeping)
}

fn print_ride(name: Text) -> u8 {
  claim never uses files except [files.read]
  claim never uses Stdin

  (riding, _) = open_saved(name) else return 2
  Console.print(
    if riding.so_far.lines.is_empty() { page.blank } else { page.souvenir(riding.so_far) }
  )
  0
}

fn main() -> u8 {
  options = cli.read<Options>("carousel") catch e { return cli.report(e) }
  if options.print is some(name) { return print_ride(name.text()) }
  if options.resume is some(name) { return resume_ride(name.text()) }
  new_ride(options.seed else Random.below(Int.max_value()))
}
