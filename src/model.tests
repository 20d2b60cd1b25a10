// Plays random rides, and checks the rules against a model that reads only what was printed.
import random
import ./dictionary { Sense, Word }
import ./guess
import ./memory { Lesson, Memory }
import ./page
import ./poem { SixWords }
import ./prompts
import ./ride { Ride }
import ./ride_file
import ./stock

const scheme = "1 2 3 4 5 6 6 1 5 2 4 3 3 6 4 1 2 5 5 3 2 6 1 4 4 5 1 3 6 2 2 4 6 5 3 1 25 43 61"

// How the writer's lines begin, with the images in each. Some share most of their words, and some
// exactly half. One of the six words goes at the #, where any other word would be part of an image.
table Opening  | text: Str                | images: Str {
  crows        | "The crows"              | "the crows"
  kitchen      | "My cold kitchen"        | "my cold kitchen"
  window       | "My cold kitchen window" | "the window"
  old_kitchen  | "Your old kitchen"       | "your old kitchen"
  letter       | "A letter"               | "the letter"
  cannot       | "I cannot"               | ""
  clock        | "Your old clock"         | "your old clock"
  two_images   | "A fox in the orchard"   | "the fox,the orchard"
  as_noun      | "The # in my barn"       | "my barn"
  as_plural    | "The #s in"              | ""
  as_adjective | "A # lamp"               | "the lamp"
}

const scenery = "the painted horse,the fairground,the paper ticket,the wheezing organ"

type Pick = Int where 0 <= it < 100
type Move = write(Pick) | correct(Pick, Pick) | own_sense(Pick) | undo | again(Pick) | mistype(Text)

// One appearance of a word, in the sense that was last announced for it.
data Heard { line: Int, word: Text, gloss: Text }

// One end word of a line that the writer typed, and the gloss that they gave it, if any.
data Typed { line: Int, text: Text, word: Text, meant: Text? = none }

type Model {
  riding: Ride,
  twin: Ride,
  names: List<Text>,
  lines: List<Text> = [],
  heard: List<Heard> = [],
  typed: List<Typed> = [],  // Nothing ever leaves this list.
  openings: List<Opening> = [],
}

fn Model.new(words: [Word], rng: random.Rng) -> Model {
  Model { riding: Ride(words, rng), twin: Ride(words, rng), names: words.map(word => word.name) }
}

fn Model.words_of(self, line: Int) -> List<Text> {
  scheme.words().list()[line - 1].bytes.map(digit => @names[Int(digit - '1')])
}

fn stock_word(name: Str) -> Word { stock.find(name) else panic("it's in stock") }
fn senses_of(name: Str) -> List<Sense> { stock_word(name).senses }

// The image in a line that follows one of these patterns, or none if it follows none of them.
fn image_in(line: Str, patterns: [Text]) -> Text? {
  for pattern in patterns {
    for is_plural in [false, true] {
      (start, end) = inflect(pattern, is_plural).lower_ascii().cut('*')
      if line.lower_ascii().strip_prefix(start) is some(rest)
          and rest.trim_suffix(".").strip_suffix(end else "") is some(image) {
        return image
      }
    }
  }

  none
}

// Keeps one of each pair of forms, such as "leans/lean".
fn inflect(pattern: Str, is_plural: Bool) -> Text {
  pattern.split(' ')
    .map(piece => {
      (one, some(many)) = piece.cut('/') else return copy piece
      if is_plural { copy many } else { one + many[many.trim_chars(ascii_set(",;:?")).size..] }
    })
    .join(" ")
}

// All the ways in which the operator can say these senses in one line.
fn patterns_for(senses: [Sense]) -> List<Text> {
  [middle, end] =
    senses else return [senses[0].being, senses[0].place, senses[0].thing, senses[0].anything]

  [
    "I leave you *, {middle.keepsake}, and {end.keepsake}",
    "for *, {middle.keepsake}; for you, {end.keepsake}",
    "remember *, {middle.keepsake}, {end.keepsake}",
  ]
}

fn between(text: Str, opening: Str, closing: Str) -> Text {
  (text.cut_text(opening).1 else panic("no {opening} in {text}")).cut_text(closing).0
}

// The names of a word's senses that no line has, as they were last announced or corrected.
fn Model.unused(self, word: Str) -> List<Text> {
  senses_of(word)
    .filter(sense => not @heard.any(each => each.word == word and each.gloss == sense.gloss))
    .map(sense => sense.name)
}

fn Model.prompt(self, has_file: Bool) -> Text {
  line = @lines.size + 1
  if line == 40 {
    return "That's the last line! Correct me with /meant, or press Enter for your poem."
  }

  var text = ""
  if line == 37 {
    text.add("~ The envoi: three lines to say goodbye, with two words in each ~\n")
  } else if line % 6 == 1 {
    order = List.filled_by(6, row => @words_of(line + row)[0])
    text.add("~ Stanza {(line + 5) / 6} of 6: {order.join(", ")} ~\n")
  }

  if line is 7 | 13 | 19 | 25 | 31 | 37 and not has_file {
    text.add("To keep this ride, type /save and a file name.\n")
  }

  loud = @words_of(line).map(word => word.upper_ascii())
  text.add("Line {line} is yours. ")
  text.add(if line < 37 { "End on {loud[0]}." } else { "Use {loud[0]}, and end on {loud[1]}." })

  for word in @words_of(line) {
    unused = @unused(word).join(", ")
    if unused != "" { text.add("\nUnused senses of {word}: {unused}") }
  }

  text
}

fn plain_words(line: Str) -> List<Text> {
  line.lower_ascii().words().map(word => copy word.trim_chars(ascii_set(",.;:?!")))
}

// Whether over two thirds of a line's different words are in another, or it has none to look for.
fn is_nearly_within(line: Str, other: Str, end_word: Str) -> Bool {
  var different = plain_words(line).filter(word => word != end_word).sorted()
  different.dedup()
  missing = different.count(word => not plain_words(other).has(word))
  missing == 0 or different.size - missing > 2 * missing
}

fn mostly_repeats(line: Str, earlier: Str, end_word: Str) -> Bool {
  ignored = plain_words("{end_word} a and cannot i in my the your")
  telling = plain_words(line).filter(word => not ignored.has(word))
  if telling.all(word => word == telling[0]) {
    return is_nearly_within(line, earlier, end_word) and is_nearly_within(earlier, line, end_word)
  }

  repeated = telling.count(word => plain_words(earlier).has(word))
  repeated > telling.size - repeated
}

// The gloss that he should guess. The cues aren't modeled, since guess.tests has their examples.
fn Model.guess(self, word: Str, text: Str) -> Text {
  taught = @typed.last_where(each => {
    each.meant is not none and each.word == word and mostly_repeats(text, each.text, word)
  })

  if taught?.meant is some(gloss) { return gloss }
  :listed(sense) = guess.from_cues(stock_word(word), text).meaning else panic("cues give no other")
  senses_of(word)[sense].gloss
}

// Every line is typed through here, so the prompt is checked in every state that a ride reaches.
fn Model.type_in(edit self, text: Str) -> Text {
  for has_file in [false, true] {
    expect prompts.next(@riding.so_far, has_file) == @prompt(has_file)
  }

  reply = @riding.hear(text)

  // A twin is saved and resumed before every line, and must never differ.
  @twin = ride_file.decode(ride_file.encode(@twin))
  expect @twin.hear(text) == reply and @twin.so_far == @riding.so_far
  reply
}

fn Model.write(edit self, pick: Pick) {
  if @lines.size == 39 { return }
  line = @lines.size + 1
  opening = Opening.all[pick % Opening.all.size]
  start = opening.text.replace("#", @names[pick % 6])
  text = "{start} and the {@words_of(line).join(", the ")}."
  reply = @type_in(text) + "\n"
  @lines.push(text)
  @openings.push(opening)
  for word in @words_of(line) {
    gloss = between(reply, "your \"{word}\" to mean: ", ".\n")
    expect gloss == @guess(word, text)
    @typed.push(Typed { line, text, word })
    @heard.push(Heard { line, word, gloss })
  }

  if line < 39 { @lines.push(@check_answer(line + 1, reply)) }
}

// Notes the senses that he announced, and returns his line.
fn Model.check_answer(edit self, line: Int, reply: Str) -> Text {
  answer = between(reply, " {line}  ", "\n")
  needed = @words_of(line)
  bare = answer.trim_chars(ascii_set(".?"))
  expect bare.ends_with(" {needed[needed.size - 1]}")
  var announced = List<Sense>()
  for word in needed {
    gloss = between(reply, "My \"{word}\" means: ", ".\n")
    used = @heard.filter(each => each.word == word).map(each => each.gloss)
    expect answer.contains(word)
    announced.push(senses_of(word).first_where(sense => sense.gloss == gloss) else panic("{gloss}"))
    expect not used.has(gloss) or senses_of(word).all(sense => used.has(sense.gloss))
    @heard.push(Heard { line, word, gloss })
  }

  // His words say the senses that he announced, around a current image.
  expect image_in(answer, patterns_for(announced)) is some(image) and @images_above(line).has(image)
  expect plain_words(answer).filter(word => @names.has(word)) == needed
  answer
}

fn Model.images_above(self, line: Int) -> List<Text> {
  recent = @openings[..line / 2].map(opening => opening.images).filter(images => images != "")
  listed = if recent.is_empty() { copy scenery } else { recent.last_items(3).join(",") }
  listed.split(',').map(image => copy image)
}

fn Model.correct(edit self, pick: Pick, sense: Pick?) {
  writers = @heard.filter(each => each.line % 2 == 1)
  if writers.is_empty() { return }
  wrong = writers[pick % writers.size]
  senses = senses_of(wrong.word)
  var typed = "\"my own\"", gloss = "my own"
  if sense is some(choice) {
    typed = senses[choice % senses.size].name
    gloss = senses[choice % senses.size].gloss
  }

  command = "/meant {wrong.line} {wrong.word}"
  reply = @type_in("{command} {typed}")
  for edit each in @heard {
    if each == wrong { each.gloss = gloss }
  }

  // The line that's in the poem is the last that was typed for its place.
  at = @typed.find_last_where(each => each.line == wrong.line and each.word == wrong.word)
  @typed[at else panic("the writer typed it")].meant = gloss

  var expected = "Thank you. In line {wrong.line}, \"{wrong.word}\" means: {gloss}."
  if sense is none {
    free = @unused(wrong.word).join(", ")
    expected.add("\nThat's a sense of your own, so I may still use: {free}.")
    expected.add("\nIf you meant one of those, type {command} and its name.")
  }

  expect reply == expected
}

fn Model.undo(edit self) {
  _ = @type_in("/undo")
  if @lines.size % 2 == 0 { _ = @lines.pop() }
  _ = @lines.pop()
  _ = @openings.pop()
  count = @lines.size
  @heard.retain(each => each.line <= count)
}

// With no number, it's his latest line.
fn Model.again(edit self, number: Int?) {
  before = ride_file.encode(@riding)
  reply = @type_in(if number is some(typed) { "/again {typed}" } else { "/again" })
  line = number else if @lines.size == 39 { 38 } else { @lines.size }
  if line < 1 or line > @lines.size {
    expect reply == "I have no such line." and ride_file.encode(@riding) == before
  } else if line % 2 == 1 {
    expect reply == "Line {line} is yours, not mine." and ride_file.encode(@riding) == before
  } else {
    @check_new_line(line, reply + "\n")
  }

  expect @riding.so_far.lines.map(each => each.text) == @lines
}

fn Model.check_new_line(edit self, line: Int, reply: Str) {
  expect reply.starts_with("Let me try line {line} again.\n")
  sent_back = @heard.filter(each => each.line == line)
  @heard.retain(each => each.line != line)
  could_change = sent_back.filter(each => @unused(each.word).any(name => {
    senses_of(each.word).any(sense => sense.name == name and sense.gloss != each.gloss)
  }))

  answer = @check_answer(line, reply)
  expect plain_words(answer) != plain_words(@lines[line - 1])
  expect not could_change.any(each => @heard.has(each))
  @lines[line - 1] = answer
  @heard.sort_by(each => each.line)
}

test "any ride agrees with a model of the rules" (seed: Int, moves: List<Move>) {
  var rng = random.new(seed)
  words = rng.sample(stock.words, 6)
  var model = Model(words, rng)
  for move in moves {
    match move {
      :write(pick) => model.write(pick)
      :correct(pick, sense) => model.correct(pick, sense)
      :own_sense(pick) => model.correct(pick, none)
      :undo => model.undo()
      :again(pick) => model.again(if pick < 20 { none } else { pick % (model.lines.size + 2) })
      :mistype(text) => for typed in ["{text} oops", "/meant oops {text}", "/senses {text}"] {
        _ = model.type_in(typed)
      }
    }
  }

  // Few lists of moves are long enough to reach the envoi, so every ride goes on to it.
  while model.lines.size < 39 {
    model.write(rng.below(100))
    model.correct(rng.below(100), rng.below(100))
  }

  for _ in 0..4 { model.again(2 + 2 * rng.below(19)) }

  model.again(none)
  expect model.riding.so_far.lines.map(line => line.text) == model.lines
  for seat, name in model.names {
    stops = page.journey(model.riding.so_far, seat).lines()[1..8].map(stop => copy stop)
    for turn, heard in model.heard.filter(each => each.word == name) {
      expect stops[turn].trim_start().starts_with("{heard.line} ")
        and stops[turn].contains(heard.gloss)
    }
  }
}

// Lines 5 and 9 end on the same word, so their corrections compete, in the poem and out of it.
test "a ride that's taken back and rewritten over and over agrees with the model" (seed: Int) {
  var rng = random.new(seed)
  words = rng.sample(stock.words, 6)
  var model = Model(words, rng)
  for _ in 0..6 {
    while model.lines.size < 10 { model.write(rng.below(4)) }

    for _ in 0..3 {
      model.correct(rng.below(100), if rng.below(4) > 0 { rng.below(100) } else { none })
    }

    model.again(rng.below(12))
    for _ in 0..=rng.below(5) { model.undo() }
  }
}

// With so few words to draw from, lines repeat them, and often share exactly a half or two thirds.
test "a correction reaches just the lines that the model says it does" (seed: Int) {
  var rng = random.new(seed)
  six: SixWords = stock.words[..6]
  pool = "a and I in my The the clock Clock, garden shed spring".words().list()
  for _ in 0..30 {
    lines = List.filled_by(2, _ => {
      List.filled_by(rng.below(8), _ => pool[rng.below(pool.size)]).join(" ") + " spring"
    })

    var taught = Memory()
    taught.learn(Lesson { turn: 1, text: lines[0], seat: 0, meaning: :own("a pony") })
    expect (guess.in_line(six, taught, 0, lines[1]).meaning is :own(_))
      == mostly_repeats(lines[1], lines[0], "spring")
  }
}
