import ./word { Sense }

// Six words with three senses each, so that the senses soon run out.
fn blank_poem() -> Poem {
  senses = ["x", "y", "z"].map(name => Sense { name, gloss: name })
  Poem(["spring", "light", "post", "ring", "fall", "bank"].map(name => Word { name, senses }))
}

fn Poem.try_text(edit self, text: Str) { @add(Line { text, uses: [] }) }

// Adds a line that's nothing but its end words, each in the given sense.
fn Poem.write(edit self, sense: Size) {
  seats = form.seats(@lines.size)
  text = seats.map(seat => @words[seat].name).join(" ")
  @add(Line { text, uses: seats.map(seat => Use { seat, meaning: :listed(sense) }) })
}

test "a line may dress its end word in capitals and punctuation" {
  var poem = blank_poem()
  text = each("spring", "O SPRING!", "she said, “spring…”", "a hair-spring —", "'Spring' ")
  poem.try_text(text)
  expect poem.lines.map(line => line.text) == [text]
}

test "a line that ends on anything else is refused" {
  var poem = blank_poem()
  text = each("", "…", "the light", "spring came", "offspring", "springs", "spring's", "spring 2")
  expect poem.try_text(text) fails Misfit.wrong_end(0)
  expect poem.lines.is_empty()
}

test "a line of the envoi needs both its words, in order" {
  var poem = blank_poem()
  for _ in 0..36 { poem.write(0) }

  expect poem.try_text("only the fall") fails Misfit.missing_middle(1)
  expect poem.try_text("the fall of light") fails Misfit.wrong_end(4)
  poem.try_text("the light of fall")
  poem.write(0)
  expect not poem.is_finished()
  poem.write(0)
  expect poem.is_finished()
}
