import ./dictionary { Word }
import ./prompts
import ./samples { needed, pass_turns, ride_after }
import ./stock

// The odd words go where he would borrow them, so that his own line has to fit around them.
fn ride_with(words: [Text], seed: Int) {
  var rng = random.new(seed)
  var riding = Ride(rng.sample(stock.words, 6), rng)
  for turn in 0..20 {
    odd = words[turn % words.size]
    leads: List<Text> = ["The", "A word to", "My {odd}", "At {odd}'s"]
    typed = "{leads[rng.below(4)]} {odd} in {needed(riding)}"
    _ = riding.hear(typed)
    expect riding.so_far.lines[2 * turn].text == typed
  }

  souvenir = page.souvenir(riding.so_far)
  for name in riding.so_far.word_names() {
    expect souvenir.contains("\n\n{name.upper_ascii()} rode 7 times, ")
  }
}

test "/undo takes back a turn, with the senses that it used" {
  var riding = ride_after([])
  expect riding.hear("/undo") == "There's nothing to take back."
  _ = riding.hear("April, and spring")
  before = riding.so_far
  expect riding.hear("/undo 3") == "Type /undo by itself."
  expect riding.hear("/quit now") == "Type /quit by itself." and not riding.is_over
  _ = riding.hear("a letter in the post")
  expect riding.hear("/undo") == "Back we go, to line 3."
  expect riding.so_far == before

  pass_turns(edit riding, 19)
  expect riding.hear("/undo") == "Back we go, to line 39."
}

test "he can answer a line with any words in it" (first: Text, others: List<Text>, seed: Int) {
  ride_with([first] + others, seed)
}

test "he can answer words that look like his patterns, or change size with their case" {
  odd: Text = each("*", "<2>", "is/are", "İ", "ß", "ǆ", "ΟΔΟΣ", "ſpring", "'", "\u{301}", "Ann’s")
  ride_with([odd], each(0..4))
}

test "if a line has its end word twice, the later is guessed at and quoted" {
  var riding = ride_after([])
  expect riding.hear("In spring the cat is about to spring").contains("to mean: to jump suddenly.")
  expect page.journey(riding.so_far, 0).contains("...about to spring")
}

test "a ride goes on when its words run out of senses" (seed: Int) {
  words = stock.words[..6].map(word => Word { name: word.name, senses: word.senses[..1] })
  var riding = Ride(words, random.new(seed))
  pass_turns(edit riding, 4)
  expect prompts.next(riding.so_far) == "Line 9 is yours. End on FALL."
  expect riding.hear("/meant 1 \"a pony\"") == "Thank you. In line 1, \"spring\" means: a pony."
  pass_turns(edit riding, 16)
  expect riding.so_far.is_finished()
}

test "a character that can't be seen neither hides an end word nor makes one" {
  var riding = ride_after([])
  expect riding.hear("my off\u{ad}spring").starts_with("Not quite")
  typed: Text = each("O spring \u{2764}\u{fe0f}", "O spring\u{203c}\u{fe0f}", "O spr\u{ad}ing")
  _ = riding.hear(typed)
  expect riding.so_far.lines.first()?.text == typed
}
