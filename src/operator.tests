import ./stock

fn blank_poem() -> Poem {
  Poem(List.filled_by(6, at => stock.words[at % stock.words.size]))
}

// Adds a line of the writer's, which has these words before its end words, and returns the answer.
fn answer(edit so_far: Poem, opening: Str, seed: Int) -> Text {
  seats = form.seats(so_far.lines.size)
  text = opening + " " + seats.map(seat => so_far.words[seat].name).join(" ")
  so_far.add(Line { text, uses: seats.map(seat => Use { seat, meaning: :listed(0) }) })
  var rng = random.new(seed)
  take_turn(edit so_far, edit rng)
  so_far.lines[so_far.lines.size - 1].text
}

test "he builds every line from the writer's image, in the envoi too" (seed: Int) {
  var so_far = blank_poem()
  expect answer(edit so_far, "a lame fox in the", seed).contains("the lame fox")
  for _ in 1..19 {
    expect answer(edit so_far, "and so to", seed).contains("the lame fox")
  }
}

test "he takes up an image that he hasn't used, and lets old ones go" (seed: Int) {
  var so_far = blank_poem()
  first = answer(edit so_far, "a fox and a barn in", seed)
  expect answer(edit so_far, "and so to", seed).contains("the fox") != first.contains("the fox")
  for _ in 0..2 { _ = answer(edit so_far, "a kettle in", seed) }

  for _ in 0..3 {
    expect answer(edit so_far, "a kettle in", seed).contains("the kettle")
  }
}

test "with no image in the poem, he looks around the carousel" (seed: Int) {
  var so_far = blank_poem()
  line = answer(edit so_far, "and so to", seed)
  expect scenery.any(image => line.contains(image.phrase))
}

test "verbs and pronouns agree with the image" {
  pattern = "* leans/lean, and I lift it/them"
  crow = Image { noun: "crow", phrase: "the crow", kind: :being }
  expect fill(pattern, crow) == "the crow leans, and I lift it"
  expect fill(pattern, Image { ..crow, phrase: "the crows", is_plural: true })
    == "the crows lean, and I lift them"
}

test "he follows the writer's capitals and punctuation" {
  expect in_style_of("“Here is spring,”", "the post") == "The post."
  expect in_style_of("here is spring", "the post") == "the post"
  expect in_style_of("and here is spring.", "the post") == "The post."
  expect in_style_of("and here is spring,", "the post") == "the post."
  expect in_style_of("Here is spring.", "what post?") == "What post?"
}
