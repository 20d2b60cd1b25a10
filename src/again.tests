// Sending back a line of the operator's.
import ./english
import ./form
import ./page
import ./prompts
import ./ride { Ride }
import ./ride_file
import ./samples { apples, goat, grandad, needed, ride_after, writers_lines }

fn text_of(riding: Ride, number: Int) -> Text { riding.so_far.lines[number - 1].text }

fn glosses_of(riding: Ride, number: Int) -> List<Text> {
  riding.so_far.lines[number - 1].uses.map(use => page.gloss(riding.so_far, use.seat, use.meaning))
}

test "/again sends back his latest line, and frees the sense that it had" (seed: Int) {
  var riding = ride_after([grandad, goat], seed)
  old_gloss = glosses_of(riding, 4)[0]
  reply = riding.hear("/again")
  (text, gloss) = (text_of(riding, 4), glosses_of(riding, 4)[0])
  expect reply == "Let me try line 4 again.\n\n   4  {text}\n      My \"ring\" means: {gloss}."
  expect english.words(text).last() == "ring" and gloss != old_gloss
  expect prompts.next(riding.so_far).starts_with("Line 5 is yours. End on FALL.\n")
  senses = riding.hear("/senses ring") + "\n"
  expect senses.contains(" {gloss} (line 4)\n") and senses.contains(" {old_gloss}\n")
}

test "/again 2 changes only line 2, as often as it's sent back" (seed: Int) {
  var riding = ride_after([grandad, goat, apples], seed)
  for _ in 0..21 {
    before = copy riding
    reply = riding.hear("/again 2")
    (text, gloss) = (text_of(riding, 2), glosses_of(riding, 2)[0])
    expect reply.ends_with("   2  {text}\n      My \"light\" means: {gloss}.")
    expect text != text_of(before, 2) and gloss != glosses_of(before, 2)[0]
    expect english.words(text).last() == "light" and text.lower_ascii().contains("my grandad")
    expect not text.contains("goat") and not text.contains("apples")
    for at in [0, 2, 3, 4, 5] { expect riding.so_far.lines[at] == before.so_far.lines[at] }
  }

  journey = page.journey(riding.so_far, 1).lines().map(row => copy row)
  expect journey[0] == "LIGHT rode 1 time, in 1 sense:"
  expect journey[1].ends_with(glosses_of(riding, 2)[0])
}

test "his new line has the capitals and punctuation of the line just above" (seed: Int) {
  var riding = ride_after([grandad.lower_ascii(), "{goat}.", "/again 2", "/again 4"], seed)
  (second, fourth) = (text_of(riding, 2), text_of(riding, 4))
  expect not second.ends_with(".")
  expect second.starts_with("I ") or not english.is_capitalized(second)
  expect english.is_capitalized(fourth) and fourth.last_bytes(1) is "." | "?"
}

test "/undo takes back a turn, and doesn't bring back the old line" (seed: Int) {
  var riding = ride_after([grandad, "/meant coil", goat, "/again 2"], seed)
  second = text_of(riding, 2)
  expect riding.hear("/undo") == "Back we go, to line 3."
  expect riding.hear("/poem") == "   1  {grandad}\n   2  {second}"
  expect riding.hear("/senses spring").contains("a coil of metal (line 1)\n")
}

test "an /again that's refused changes nothing, not even his later answers" (seed: Int) {
  var riding = ride_after([], seed)
  for typed in ["/again", "/again 1"] { expect riding.hear(typed) == "I have no such line." }

  for line in [grandad, goat] { _ = riding.hear(line) }

  for number in ["0", "5", "6", "40", "9223372036854775807", "99999999999999999999"] {
    expect riding.hear("/again {number}") == "I have no such line."
  }

  for number in ["3", "003"] {
    expect riding.hear("/again {number}") == "Line 3 is yours, not mine."
  }

  for other in ["ring", "-2", "+2", "2 4", "2.", "1_0", "٢", "99999999999999999999x"] {
    expect riding.hear("/again {other}") == "Type /again, or /again and a line number."
  }

  var plain = ride_after([grandad, goat], seed)
  expect ride_file.encode(riding) == ride_file.encode(plain)
  expect riding.hear(apples) == plain.hear(apples)
}

test "/help lists /again, which takes any capitals, and space or zeros before its number" {
  var riding = ride_after([grandad, goat])
  expect riding.hear("/help").contains("\n  /again ")
  typed: Text = each("/AGAIN 2", "/again   2", "/again \u{a0}2", "/again {"0".repeat(30)}2")
  expect riding.hear(typed).starts_with("Let me try line 2 again.\n")
}

// A finished ride, in which the writer too has always meant an unused sense.
fn ride_with_no_repeats(seed: Int) -> Ride {
  var riding = ride_after([], seed)
  for at in 0..form.line_count by 2 {
    before = copy riding.so_far
    _ = riding.hear("a window in {needed(riding)}")
    for seat in form.seats(at) {
      _ = riding.hear("/meant {before.words[seat].senses[before.unused_senses(seat)[0]].name}")
    }
  }

  riding
}

test "if any other sense would be a repeat, he says the same one in other words" {
  var riding = ride_with_no_repeats(each(0..5))
  for number in 2..=38 by 2 {
    for _ in 0..3 {
      (text, glosses) = (text_of(riding, number), glosses_of(riding, number))
      expect riding.hear("/again {number}").starts_with("Let me try line {number} again.\n")
      expect text_of(riding, number) != text and glosses_of(riding, number) == glosses
    }
  }

  expect page.souvenir(riding.so_far).count("rode 7 times, in 7 senses") == 6
}

test "when he keeps the sense, he changes more than the image" {
  var riding = ride_after(writers_lines, 5)
  expect text_of(riding, 32) == "I pledge the slow train my hand, and give my ring."
  expect riding.hear("/again 32").ends_with("means: a band for the finger.")
  expect not text_of(riding, 32).contains("pledge")
}

test "in a finished poem, each word of his envoi line changes its sense if it has one free" {
  var riding = ride_with_no_repeats(each(0..5))
  (frees_ring, frees_post) = (each(false, true), each(false, true))
  expected = [
    if frees_ring { glosses_of(riding, 11)[0] } else { glosses_of(riding, 38)[0] },
    if frees_post { glosses_of(riding, 3)[0] } else { glosses_of(riding, 38)[1] },
  ]

  if frees_ring { _ = riding.hear("/meant 11 \"an opera\"") }
  if frees_post { _ = riding.hear("/meant 3 \"a newspaper\"") }
  expect riding.hear("/again").starts_with("Let me try line 38 again.\n")
  expect glosses_of(riding, 38) == expected
  expect riding.hear("/again 39") == "Line 39 is yours, not mine."
  expect prompts.next(riding.so_far).starts_with("That's the last line!") and not riding.is_over
}

test "seed 1 gives the new lines that it always has" {
  var riding = ride_after([grandad, goat, "/again"])
  expect text_of(riding, 4) == "Her goat ducks through the ropes and into the ring"
  _ = riding.hear("/again 2")
  expect text_of(riding, 2) == "My thoughts, like wrens, seek my grandad as a place to light"
}

test "with seed 5, line 32 goes between two wordings, and the envoi still finds another" {
  var riding = ride_after(writers_lines, 5)
  pawn = "I pawn the morning to buy a diamond ring."
  for expected in [pawn, "I pledge the slow train my hand, and give my ring.", pawn] {
    _ = riding.hear("/again 32")
    expect text_of(riding, 32) == expected
  }

  _ = riding.hear("/again")
  expect text_of(riding, 38)
    == "I leave you the cottage, the sawdust of the ring, and a gallop past the post."
}
