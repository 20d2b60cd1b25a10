// What he borrows for his line in a real ride. imagery.tests has how images are found.
import random
import ./english
import ./ride { Ride }
import ./samples { ride_after }
import ./stock

// His line 2, after this line 1.
fn answer_to(line: Str, seed: Int) -> Text { ride_after([line], seed).so_far.lines[1].text }

// The same with "draw" as the second word, since its patterns have "is" or "are" after the image.
fn answer_on_draw(line: Str, seed: Int) -> Text {
  var riding = Ride([0, 6, 2, 3, 4, 5].map(at => copy stock.words[at]), random.new(seed))
  _ = riding.hear(line)
  riding.so_far.lines[1].text
}

// His line 2 has the image, with no "the" of his own before it.
fn expect_borrowed(line: Str, image: Str, seed: Int) {
  answer = answer_to(line, seed)
  expect answer.contains(image) or answer.starts_with(english.capitalize(image))
  expect not answer.lower_ascii().contains("the {image.lower_ascii()}")
}

test "he never borrows one of the six words, though he would borrow another of the stock" (
  seed: Int,
) {
  var riding = ride_after(["The ring in the Post, a bank in spring"], seed)
  expect riding.so_far.lines[1].borrowed is some("horse" | "fairground" | "ticket" | "organ")
  _ = riding.hear("The note in the post")
  expect riding.so_far.lines[3].borrowed == "note"
}

test "he spells a name as the writer did, and keeps a hyphen" (seed: Int) {
  for (line, image) in [
    ("I walked with Daisy in the spring", "Daisy"),
    ("I met Robin in the spring", "Robin"),
    ("I walked beside the Thames in spring", "the Thames"),
    ("I lost my T-shirt in the spring", "my T-shirt"),
    ("the half-moon rises in the spring", "the half-moon"),
    ("Daisies open in the spring", "the daisies"),
    ("I SAW THE HORSE IN SPRING", "the horse"),
    ("We Walked Beside The River In Spring", "the river"),
  ] {
    expect_borrowed(line, image, seed)
  }
}

test "he borrows all of a name, or of a hyphenated word" (seed: Int) {
  for (line, image) in [
    ("We sailed into New York's harbor in the spring", "New York's harbor"),
    ("I borrowed Anne-Marie's boat last spring", "Anne-Marie's boat"),
    ("We were married at St. Mary's church that spring", "St. Mary's church"),
    ("I borrowed Uncle Bob's boat last spring", "Uncle Bob's boat"),
    ("We met Aunt May in the spring", "Aunt May"),
    ("We met Will Smith in the spring", "Will Smith"),
    ("I visit my mother-in-law every spring", "my mother-in-law"),
  ] {
    expect_borrowed(line, image, seed)
  }

  answer = answer_to("I picked the forget-me-nots in the spring", seed).lower_ascii()
  expect answer.contains("the forget-me-nots")
    or not (answer.contains("the forget") or answer.contains("nots"))
}

test "an owner keeps its apostrophe" (seed: Int) {
  for image in ["James' Ford", "my boss' car"] {
    expect_borrowed("I drove {image} last spring", image, seed)
  }
}

test "he doesn't take \"is\" or \"has\" for an owner" (seed: Int) {
  expect not answer_to("Tom's asleep by the spring", seed).contains("asleep")
  expect not answer_to("The sun's gone down behind the spring", seed).contains("gone")
  expect_borrowed("Grandpa's sofa has lost a spring", "Grandpa's sofa", seed)
  expect_borrowed("I prune my mother's roses in the spring", "my mother's roses", seed)
}

test "his verb agrees with feet, people, the news, a canvas and Mrs. Woods" {
  (opening, image, verb) = each(
    ("My feet were cold", "my feet", "are"),
    ("The people", "the people", "are"),
    ("I heard the news", "the news", "is"),
    ("I stretched the canvas", "the canvas", "is"),
    ("We met Mrs. Woods", "mrs. woods", "is"),
  )

  var verbs = Set<Text>()
  for seed in 0..30 {
    answer = answer_on_draw("{opening} in the spring", seed).lower_ascii()
    after = answer.cut_text(image).1 else panic("he didn't borrow it")
    if after.words().first() is some(next) and next is "is" | "are" { verbs.add(next) }
  }

  expect verbs.keys() == [verb]
}

test "he knows a name only by a capital in the middle of a sentence" {
  for (line, image) in [
    ("We met Elizabeth I in the spring", "Elizabeth"),
    ("We met John F. Kennedy in the spring", "John F"),
    ("New York is cold in spring", "York"),
    ("MY RUSTY GATE CREAKS IN THE SPRING", "my RUSTY gate"),
  ] {
    expect answer_to(line, 1) == "I think of {image}, and my old heart grows light"
  }

  expect answer_to("She said, \"The river is high\" in spring", 1)
    == "We leave The river in song, our spirits light"
}

test "Miss isn't a title" {
  expect answer_on_draw("We met Miss Woods in the spring", 2)
    == "Miss Woods are there in every breath I draw"
}

test "he gives a capital to a lone Grandma, and to a name that opens his line" {
  expect answer_to("grandma baked in the spring", 1)
    == "Grandma laughs once, and all our hearts are light"
  expect answer_on_draw("I sold it on eBay last spring", 2)
    == "EBay is there in every breath I draw"
}
