import ./dictionary { Word }
import ./samples { needed, pass_turns, ride_after }
import ./stock

test "/undo takes back a turn, with the senses that it used" {
  var riding = ride_after([])
  expect riding.hear("/undo") == "There's nothing to take back."
  _ = riding.hear("April, and spring")
  before = riding.so_far
  expect riding.hear("/undo 3") == "Type /undo by itself."
  expect riding.hear("/quit now") == "Type /quit by itself." and not riding.is_over
  _ = riding.hear("a letter in the post")
  expect riding.hear("/undo") == "Back we go, to line 3."
  expect riding.so_far == before

  pass_turns(edit riding, 19)
  expect riding.hear("/undo") == "Back we go, to line 39."
}

test "/senses explains a word, and /poem numbers the lines" {
  var riding = ride_after(["April, and spring"])
  expect riding.hear("/senses").starts_with("POST\n  mail        the mail\n")
  expect riding.hear("/senses Spring").contains("the season after winter (line 1)\n")
  expect riding.hear("/senses walrus") == "\"walrus\" isn't one of our six."
  expect riding.hear("/poem").starts_with("   1  April, and spring\n   2  ")
  expect riding.hear("/poet") == "I don't know /poet. Try /help."
}

test "the prompt names the stanza's order, the line's words and their unused senses" {
  var riding = ride_after([])
  pass_turns(edit riding, 3)
  expect riding.prompt().starts_with("""
    ~ Stanza 2 of 6: bank, spring, fall, light, ring, post ~
    To keep this ride, type /save and a file name.
    Line 7 is yours. End on BANK.
    Unused senses of bank:
    """)
  pass_turns(edit riding, 16)
  expect riding.prompt().starts_with("Line 39 is yours. Use BANK, and end on SPRING.\n")
}

test "a line that's refused is told which word it lacks" {
  var riding = ride_after([])
  pass_turns(edit riding, 18)
  expect riding.hear("the fall of light") == "Not quite: the last word has to be exactly \"fall\"."
  expect riding.hear("only the fall") == "Not quite: this line needs \"light\" in it too."
}

test "he never borrows one of the six words, though he would borrow another of the stock" (
  seed: Int,
) {
  var riding = ride_after(["The ring in the Post, a bank in spring"], seed)
  expect riding.so_far.lines[1].borrowed is some("horse" | "fairground" | "ticket" | "organ")
  _ = riding.hear("The note in the post")
  expect riding.so_far.lines[3].borrowed == "note"
}

// The odd words go where he would borrow them, so that his own line has to fit around them.
fn ride_with(words: [Text], seed: Int) {
  var rng = random.new(seed)
  var riding = Ride(rng.sample(stock.words, 6), rng)
  for turn in 0..20 {
    odd = words[turn % words.size]
    leads: List<Text> = ["The", "A word to", "My {odd}", "At {odd}'s"]
    typed = "{leads[rng.below(4)]} {odd} in {needed(riding)}"
    _ = riding.hear(typed)
    expect riding.so_far.lines[2 * turn].text == typed
  }

  souvenir = page.souvenir(riding.so_far)
  for name in riding.so_far.word_names() {
    expect souvenir.contains("\n\n{name.upper_ascii()} rode 7 times, ")
  }
}

test "he can answer a line with any words in it" (first: Text, others: List<Text>, seed: Int) {
  ride_with([first] + others, seed)
}

test "he can answer words that look like his patterns, or change size with their case" {
  odd: Text = each("*", "<2>", "is/are", "İ", "ß", "ǆ", "ΟΔΟΣ", "ſpring", "'", "\u{301}", "Ann’s")
  ride_with([odd], each(0..4))
}

// The words whose senses a reply lists.
fn headings(reply: Str) -> Text {
  reply.lines().filter(row => row == row.upper_ascii()).join(" ")
}

test "/meant and /senses alone list the senses of the right words, in the envoi too" {
  var riding = ride_after([])
  pass_turns(edit riding, 19)
  expect headings(riding.hear("/meant")) == "LIGHT FALL"
  expect headings(riding.hear("/senses")) == "BANK SPRING"
  pass_turns(edit riding, 1)
  expect headings(riding.hear("/senses")) == "SPRING LIGHT POST RING FALL BANK"
  expect riding.hear("/help") == help
}

test "he says how to correct him on the first line, and whenever he has only a hunch" {
  var riding = ride_after([])
  expect riding.hear("April, and spring").contains("type /meant")
  expect not riding.hear("a letter in the post").contains("type /meant")
  reply = riding.hear("O fall")
  expect reply.contains("It's only a hunch") and reply.contains("type /meant")
}

test "if a line has its end word twice, the later is guessed at and quoted" {
  var riding = ride_after([])
  expect riding.hear("In spring the cat is about to spring").contains("to mean: to jump suddenly.")
  expect page.journey(riding.so_far, 0).contains("...about to spring")
}

test "a ride goes on when its words run out of senses" (seed: Int) {
  words = stock.words[..6].map(word => Word { name: word.name, senses: word.senses[..1] })
  var riding = Ride(words, random.new(seed))
  pass_turns(edit riding, 4)
  expect riding.prompt() == "Line 9 is yours. End on FALL."
  expect riding.hear("/meant 1 \"a pony\"") == "Thank you. In line 1, \"spring\" means: a pony."
  pass_turns(edit riding, 16)
  expect riding.so_far.is_finished()
}

test "a character that can't be seen neither hides an end word nor makes one" {
  var riding = ride_after([])
  expect riding.hear("my off\u{ad}spring").starts_with("Not quite")
  typed: Text = each("O spring \u{2764}\u{fe0f}", "O spring\u{203c}\u{fe0f}", "O spr\u{ad}ing")
  _ = riding.hear(typed)
  expect riding.so_far.lines.first()?.text == typed
}

// His line 2, after this line 1.
fn answer_to(line: Str, seed: Int) -> Text { ride_after([line], seed).so_far.lines[1].text }

// His line 2 has the image, with no "the" of his own before it.
fn expect_borrowed(line: Str, image: Str, seed: Int) {
  answer = answer_to(line, seed)
  expect answer.contains(image) or answer.starts_with(english.capitalize(image))
  expect not answer.lower_ascii().contains("the {image.lower_ascii()}")
}

test "he spells a name as the writer did, and keeps a hyphen" (seed: Int) {
  for (line, image) in [
    ("I walked with Daisy in the spring", "Daisy"),
    ("I met Robin in the spring", "Robin"),
    ("I walked beside the Thames in spring", "the Thames"),
    ("I lost my T-shirt in the spring", "my T-shirt"),
    ("the half-moon rises in the spring", "the half-moon"),
    ("Daisies open in the spring", "the daisies"),
    ("I SAW THE HORSE IN SPRING", "the horse"),
    ("We Walked Beside The River In Spring", "the river"),
  ] {
    expect_borrowed(line, image, seed)
  }
}

test "he borrows all of a name, or of a hyphenated word" (seed: Int) {
  for (line, image) in [
    ("We sailed into New York's harbor in the spring", "New York's harbor"),
    ("I borrowed Anne-Marie's boat last spring", "Anne-Marie's boat"),
    ("We were married at St. Mary's church that spring", "St. Mary's church"),
    ("I borrowed Uncle Bob's boat last spring", "Uncle Bob's boat"),
    ("We met Aunt May in the spring", "Aunt May"),
    ("We met Will Smith in the spring", "Will Smith"),
    ("I visit my mother-in-law every spring", "my mother-in-law"),
  ] {
    expect_borrowed(line, image, seed)
  }

  answer = answer_to("I picked the forget-me-nots in the spring", seed).lower_ascii()
  expect answer.contains("the forget-me-nots")
    or not (answer.contains("the forget") or answer.contains("nots"))
}

test "an owner keeps its apostrophe" (seed: Int) {
  for image in ["James' Ford", "my boss' car"] {
    expect_borrowed("I drove {image} last spring", image, seed)
  }
}

test "a journey's quote keeps a hyphen" {
  var riding = ride_after(["He found a well-hidden spring"])
  expect page.journey(riding.so_far, 0).contains("  ...well-hidden spring  ")
}

test "he doesn't take \"is\" or \"has\" for an owner" (seed: Int) {
  expect not answer_to("Tom's asleep by the spring", seed).contains("asleep")
  expect not answer_to("The sun's gone down behind the spring", seed).contains("gone")
  expect_borrowed("Grandpa's sofa has lost a spring", "Grandpa's sofa", seed)
  expect_borrowed("I prune my mother's roses in the spring", "my mother's roses", seed)
}

test "his verb agrees with feet, people, the news, a canvas and Mrs. Woods" {
  (opening, image, verb) = each(
    ("My feet were cold", "my feet", "are"),
    ("The people", "the people", "are"),
    ("I heard the news", "the news", "is"),
    ("I stretched the canvas", "the canvas", "is"),
    ("We met Mrs. Woods", "mrs. woods", "is"),
  )

  var verbs = Set<Text>()
  for seed in 0..30 {
    var riding = Ride([0, 6, 2, 3, 4, 5].map(at => copy stock.words[at]), random.new(seed))
    _ = riding.hear("{opening} in the spring")
    answer = riding.so_far.lines[1].text.lower_ascii()
    after = answer.cut_text(image).1 else panic("he didn't borrow it")
    if after.words().first() is some(next) and next is "is" | "are" { verbs.add(next) }
  }

  expect verbs.keys() == [verb]
}
