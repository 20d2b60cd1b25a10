import ./dictionary { Sense }

// Six words with three senses each, so that the senses soon run out.
fn blank_poem() -> Poem {
  senses = ["x", "y", "z"].map(name => Sense { name, gloss: name })
  Poem(["spring", "light", "post", "ring", "fall", "bank"].map(name => Word { name, senses }))
}

// Adds a line whose words the writer means in the given sense, and the operator in a neglected one.
fn Poem.try_text(edit self, text: Str, sense: Size = 0) {
  is_writers = form.author(@lines.size) is :writer
  uses = form.seats(@lines.size).map(seat => Use {
    seat,
    meaning: :listed(if is_writers { sense } else { @neglected_senses(seat)[0] }),
  })

  @add(Line { text, uses })
}

// Adds a line that's nothing but its end words.
fn Poem.write(edit self, sense: Size) {
  @try_text(form.seats(@lines.size).map(seat => @words[seat].name).join(" "), sense)
}

test "a line may dress its end word in capitals and punctuation" {
  var poem = blank_poem()
  text = each("spring", "O SPRING!", "she said, “spring…”", "a hair-spring —", "'Spring' ")
  poem.try_text(text)
  expect poem.lines.map(line => line.text) == [text]
}

test "a line that ends on anything else is refused" {
  var poem = blank_poem()
  text = each("", "…", "the light", "spring came", "offspring", "springs", "spring's", "spring 2")
  expect poem.try_text(text) fails Misfit.wrong_end(0)
  expect poem.lines.is_empty()
}

test "a line of the envoi needs both its words, in order" {
  var poem = blank_poem()
  for _ in 0..36 { poem.write(0) }

  expect poem.try_text("only the fall") fails Misfit.missing_middle(1)
  expect poem.try_text("the fall of light") fails Misfit.wrong_end(4)
  poem.try_text("the light of fall")
  poem.write(0)
  expect not poem.is_finished()
  poem.write(0)
  expect poem.is_finished()
}

test "a sense that either of them has used is no longer neglected, for that word alone" {
  var poem = blank_poem()
  poem.write(1)
  expect poem.neglected_senses(0) == [0, 2]
  expect poem.neglected_senses(1) == [0, 1, 2]
  poem.write(0)
  expect poem.neglected_senses(1) == [1, 2]
}

test "once every sense is used, the one that has waited longest comes around" {
  var poem = blank_poem()

  // The first word ends lines 1, 8, 16 and 23, of which the writer has the first and the last.
  for _ in 0..16 { poem.write(1) }

  expect poem.unused_senses(0).is_empty()
  expect poem.neglected_senses(0) == [1]
  for _ in 16..23 { poem.write(1) }

  expect poem.neglected_senses(0) == [0]
}

test "a correction uses up the sense that was meant, and frees the one that was guessed" {
  var poem = blank_poem()
  poem.write(0)
  poem.correct(0, 0, :listed(2))
  expect poem.neglected_senses(0) == [0, 1]
  poem.correct(0, 0, :own("a surname"))
  expect poem.neglected_senses(0) == [0, 1, 2]
}

test "a wrong guess stays used if another line has that sense" {
  var poem = blank_poem()

  // The third word ends lines 3, 12 and 13, of which the operator has the second.
  for _ in 0..13 { poem.write(0) }

  poem.correct(12, 0, :own("a surname"))
  expect poem.unused_senses(2) == [2]
}

test "a line of his is replaced only by one that has its end word" {
  var poem = blank_poem()
  for _ in 0..3 { poem.write(0) }

  uses: List<Use> = [Use { seat: 1, meaning: :listed(2) }]
  expect poem.replace(1, Line { text: "a new post", uses }) fails Misfit.wrong_end(1)
  expect poem.unused_senses(1) == [1, 2]
  poem.replace(1, Line { text: "a new light", uses })
  expect poem.lines.map(line => line.text) == ["spring", "a new light", "post"]
  expect poem.unused_senses(1) == [0, 1]
}

test "a line that's sent back gets a sense that no line has, or else keeps the only free one" {
  var poem = blank_poem()

  // The second word ends lines 2, 10 and 17, of which the writer has the last.
  for _ in 0..2 { poem.write(2) }

  expect poem.senses_to_replace(1, 1) == [1, 2]
  for _ in 2..10 { poem.write(2) }

  expect poem.senses_to_replace(1, 1) == [2]
  for _ in 10..17 { poem.write(2) }

  expect poem.senses_to_replace(1, 1) == [0] and poem.senses_to_replace(9, 1) == [1]
}

test "if other lines have every sense, it gets the one that has waited longest, but not its own" {
  var poem = blank_poem()

  // Lines 2, 10, 17, 21, 30 and 31 have the second word, in the senses 0, 1, 2, 2, 0 and 2.
  for _ in 0..31 { poem.write(2) }

  expect poem.senses_to_replace(1, 1) == [1]
  poem.correct(16, 0, :listed(1))
  expect poem.neglected_senses(1) == [1] and poem.senses_to_replace(9, 1) == [0]
}
