// How he guesses once the writer has corrected him.
import random
import ./page
import ./prompts
import ./ride { Ride }
import ./samples { apples, back_at_spring, goat, grandad, hear_all, ride_after }
import ./stock

// The line about grandad, with its spelling mended.
const mended = "My granddad mended it with one new spring"

fn takes_spring_as(reply: Str, gloss: Str) -> Bool {
  reply.starts_with("      I take your \"spring\" to mean: {gloss}.\n")
}

test "a line that mostly repeats a corrected one is taken in the corrected sense" {
  (correction, gloss) = each(("/meant coil", "a coil of metal"), ("/meant \"a pony\"", "a pony"))
  var riding = back_at_spring("In April I rode my Spring", correction)
  expect riding.hear("I rode all April, on dear Spring")
    .starts_with("      I take your \"spring\" to mean: {gloss}.\n\n")
}

test "a line that's only half the same is guessed afresh" {
  var riding = back_at_spring("In April I rode my Spring", "/meant coil")
  expect riding.hear("April snow, and spring").contains("to mean: the season after winter.")
}

test "a correction reaches a line of small words that nearly repeats it" {
  var words = stock.words[..6].map(word => copy word)
  words.swap(0, 4)
  var riding = Ride(words, random.new(1))
  _ = hear_all(edit riding, ["I will not let you fall", "/meant love"])
  love = page.gloss(riding.so_far, 0, riding.so_far.lines[0].uses[0].meaning)
  for line in [
    "And I will not let you fall",
    "I will never let you fall",
    "Darling, I will not let you fall",
  ] {
    expect hear_all(edit riding, ["/undo", line])
      .starts_with("      I take your \"fall\" to mean: {love}.\n")
  }

  _ = hear_all(edit riding, ["/undo", "I will see you in the fall"])
  expect riding.so_far.lines[0].uses[0].meaning is :listed(sense)
    and words[0].senses[sense].name == "autumn"
}

test "one shared word doesn't carry a correction to another line" {
  var riding = ride_after(["The old clock in the garden shed had lost its spring", "/meant coil"])
  (line, gloss) = each(
    ("And now in the garden it is spring", "the season after winter"),
    ("The old clock had lost its spring", "a coil of metal"),
  )

  expect takes_spring_as(hear_all(edit riding, ["/undo", line]), gloss)
}

test "a line of small words has to share more than two thirds of them" {
  var riding = ride_after(["It was his spring", "/meant coil"]), untaught = ride_after([])
  expect takes_spring_as(
    hear_all(edit riding, ["/undo", "And it was his spring"]),
    "a coil of metal",
  )
  line = "It was in spring"
  expect hear_all(edit riding, ["/undo", line]).lines()[0] == untaught.hear(line).lines()[0]
}

test "he remembers a correction when its line is taken back and mended" (seed: Int) {
  var riding = ride_after([grandad, "/meant coil", "/undo"], seed)
  expect prompts.next(riding.so_far)
    .ends_with("spring: season, coil, water, leap, bounce, arise, trap")
  expect takes_spring_as(riding.hear(mended), "a coil of metal")
  _ = hear_all(edit riding, [goat, apples, "We had a picnic on the bank"])
  expect page.gloss(riding.so_far, 0, riding.so_far.lines[7].uses[0].meaning) != "a coil of metal"
}

test "of two corrected lines that were taken back, the later decides" {
  var riding = ride_after([grandad, "/meant coil", "/undo", mended, "/meant \"a pony's name\""])
  for line in [grandad, mended] {
    expect takes_spring_as(hear_all(edit riding, ["/undo", line]), "a pony's name")
  }
}

test "the line that was typed last decides, whichever was corrected or taken back last" {
  var riding = back_at_spring(grandad, "/meant coil")
  _ = hear_all(edit riding, [mended, "/meant trap", "/meant 1 water"])
  for _ in 0..each(1, 12) { _ = riding.hear("/undo") }

  expect takes_spring_as(riding.hear(grandad), "to set off a trap or a surprise")
}

test "a line that was taken back leaves no sense used, no image and no trace" (seed: Int) {
  var riding = ride_after([], seed)
  reply =
    hear_all(edit riding, [grandad, "/meant coil", "/undo", "The lambs are born in early spring"])
  expect takes_spring_as(reply, "the season after winter")
  souvenir = page.souvenir(riding.so_far)
  expect riding.so_far.lines.size == 2 and not souvenir.contains("grandad")
  expect souvenir.contains("Left for another ride: coil, water, leap, bounce, arise, trap\n")
}
