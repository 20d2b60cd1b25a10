import ./dictionary { Word }
import ./stock

fn blank_poem() -> Poem {
  Poem(List.filled_by(6, at => stock.words[at % stock.words.size]))
}

// Adds a line of the writer's, which has these words before its end words, and returns the answer.
fn answer(edit so_far: Poem, opening: Str, seed: Int) -> Text {
  seats = form.seats(so_far.lines.size)
  text = opening + " " + seats.map(seat => so_far.words[seat].name).join(" ")
  so_far.add(Line { text, uses: seats.map(seat => Use { seat, meaning: :listed(0) }) })
  var rng = random.new(seed)
  take_turn(edit so_far, edit rng)
  so_far.lines[so_far.lines.size - 1].text
}

test "he builds every line from the writer's image, in the envoi too" (seed: Int) {
  var so_far = blank_poem()
  expect answer(edit so_far, "a lame fox in the", seed).contains("the lame fox")
  for _ in 1..19 {
    expect answer(edit so_far, "and so to", seed).contains("the lame fox")
  }
}

test "he takes up an image that he hasn't used, and lets old ones go" (seed: Int) {
  var so_far = blank_poem()
  first = answer(edit so_far, "a fox and a barn in", seed)
  expect answer(edit so_far, "and so to", seed).contains("the fox") != first.contains("the fox")
  for _ in 0..2 { _ = answer(edit so_far, "a kettle in", seed) }

  for _ in 0..3 {
    expect answer(edit so_far, "a kettle in", seed).contains("the kettle")
  }
}

test "with no image in the poem, he looks around the carousel" (seed: Int) {
  var so_far = blank_poem()
  line = answer(edit so_far, "and so to", seed)
  expect scenery.any(image => line.contains(image.phrase))
}

test "verbs and pronouns agree with the image" {
  pattern = "* leans/lean, and I lift it/them"
  crow = Image { noun: "crow", phrase: "the crow", kind: :being }
  expect fill(pattern, crow) == "the crow leans, and I lift it"
  expect fill(pattern, Image { ..crow, phrase: "the crows", is_plural: true })
    == "the crows lean, and I lift them"
}

test "he follows the writer's capitals and punctuation" {
  expect in_style_of("“Here is spring,”", "the post") == "The post."
  expect in_style_of("here is spring", "the post") == "the post"
  expect in_style_of("and here is spring.", "the post") == "The post."
  expect in_style_of("and here is spring,", "the post") == "the post."
  expect in_style_of("Here is spring.", "what post?") == "What post?"
}

test "the current imagery is that of the writer's last three lines that had any" {
  var so_far = blank_poem()
  for opening in ["a fox in", "a barn in", "and so to", "a kettle and a cup in", "a crow in"] {
    _ = answer(edit so_far, opening, 1)
  }

  expect current_imagery(so_far.words, so_far.lines)
      .map(images => images.map(image => image.noun).join(" "))
    == ["crow", "kettle cup", "barn"]
}

test "he uses the pattern for the image's kind, or the one that suits anything" {
  sense = Sense { name: "", gloss: "", being: "b", place: "p", thing: "t", anything: "a" }
  (noun, suited) = each(("fox", "b"), ("barn", "p"), ("kettle", "t"), ("window", "a"))
  image = imagery.in_line(noun, [])[0]
  var rng = random.new(1)
  expect Set.of(List.filled_by(50, _ => stanza_pattern(sense, image, edit rng)))
    == Set.of([copy suited, "a"])
}

test "he takes his style from the writer's latest line" (seed: Int) {
  var so_far = blank_poem()
  for opening in ["a fox in", "And so to", "and so to", "And so to"] {
    line = answer(edit so_far, opening, seed)

    // Some patterns open with "I", or with a quotation.
    if not line.starts_with("I") and not line.starts_with("“") {
      expect english.is_capitalized(line) == english.is_capitalized(opening)
    }
  }
}

test "his scenery has no word of the stock in it" {
  for image in scenery {
    expect english.words(image.phrase).all(word => stock.find(word) is none)
  }
}

test "a sentence is over whatever closes around its last mark" {
  closing = each("", "\"", "”", "'", "’", ")", "’”")
  mark = each(".", "!", "?")
  expect in_style_of("and so to spring{mark}{closing}", "the post") == "The post."
  expect in_style_of("and so. To spring,{closing}", "the post") == "the post."
}

test "a line that's sent back takes its image and its style from above, never from below" (
  seed: Int,
) {
  var so_far = blank_poem(), rng = random.new(seed)
  for opening in ["and so to", "A fox in", "a kettle in"] { _ = answer(edit so_far, opening, seed) }

  for at in [1, 3] { try_again(edit so_far, at, edit rng) }

  (second, fourth) = (so_far.lines[1].text, so_far.lines[3].text)
  expect scenery.any(image => second.contains(image.phrase))
  expect second.starts_with("I ") or not english.is_capitalized(second)
  expect fourth.lower_ascii().contains("the fox") and english.is_capitalized(fourth)
}

test "with one image and one sense to say, he still finds other words, for any sense in stock" {
  opening = each("a fox in", "a barn in", "a kettle in", "a window in", "I met Daisy in")
  (first, sense) = (each(0, 6), each(0..7))
  var rng = random.new(sense)
  var so_far = Poem(stock.words[first..first + 6].map(word => {
    Word { name: word.name, senses: [word.senses[sense]] }
  }))

  for at in 1..form.line_count by 2 {
    _ = answer(edit so_far, opening, at)
    for _ in 0..4 {
      before = english.words(so_far.lines[at].text)
      try_again(edit so_far, at, edit rng)
      expect english.words(so_far.lines[at].text) != before
    }
  }
}

test "another capital or hyphen doesn't make another line" (seed: Int) {
  var rng = random.new(seed)
  var so_far =
    Poem(stock.words[..6].map(word => Word { name: word.name, senses: word.senses[..1] }))
  _ = answer(edit so_far, "the half-moon, the half moon, the Half Moon in", seed)
  for _ in 0..10 {
    before = so_far.lines[1].text.lower_ascii().replace("-", " ")
    try_again(edit so_far, 1, edit rng)
    expect so_far.lines[1].text.lower_ascii().replace("-", " ") != before
  }
}
