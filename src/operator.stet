// The carousel's operator, who answers each of the writer's lines with one of his own.
import random { Rng }
import ./dictionary { Sense }
import ./english
import ./form { LineIndex, Seat }
import ./imagery { Image }
import ./poem { Line, Poem, SixWords, Use }

// How many of the writer's lines make up the current imagery. Lines with no image don't count.
const lines_in_mind = 3

// What he can see from where he stands, for when the poem has no image yet.
const scenery: List<Image> = [
  Image { noun: "horse", phrase: "the painted horse", kind: :being },
  Image { noun: "fairground", phrase: "the fairground", kind: :place },
  Image { noun: "ticket", phrase: "the paper ticket", kind: :thing },
  Image { noun: "organ", phrase: "the wheezing organ", kind: :other },
]

// <1> and <2> stand for the keepsakes of the line's two words.
const envoi_patterns: List<Text> = [
  "I leave you *, <1>, and <2>",
  "for *, <1>; for you, <2>",
  "remember *, <1>, <2>",
]

// What he has chosen for a line, before he puts it into words.
data Idea { image: Image, uses: List<Use>, pattern: Text }

// Adds the operator's line to the poem.
pub fn take_turn(edit so_far: Poem, edit rng: Rng) {
  require so_far.lines.size < form.line_count and form.author(so_far.lines.size) is :operator
  claim so_far.lines.size == (old so_far).lines.size + 1
  claim so_far.lines[..so_far.lines.size - 1] == (old so_far).lines
  claim every use in so_far.lines[so_far.lines.size - 1].uses { (old so_far).is_fair(use) }
  claim so_far.words == (old so_far).words
  claim is_answer(so_far.words, (old so_far).lines, so_far.lines[so_far.lines.size - 1])

  at = so_far.lines.size
  idea = pick_idea(so_far, at, edit rng)
  so_far.add(write_out(so_far, at, idea)) catch _ {
    panic("each of a word's patterns ends on that word")
  }
}

// The line is the poem's next, or one that was sent back.
fn pick_idea(so_far: Poem, at: LineIndex, edit rng: Rng) -> Idea {
  require at <= so_far.lines.size

  image = pick_image(so_far, at, edit rng)
  end_seat = form.end_seat(at)
  end_sense = pick_sense(so_far, at, end_seat, edit rng)
  ending = so_far.words[end_seat].senses[end_sense]
  var uses = List<Use>(), pattern = ""
  if form.middle_seat(at) is some(seat) {
    sense = pick_sense(so_far, at, seat, edit rng)
    uses.push(Use { seat, meaning: :listed(sense) })
    middle = so_far.words[seat].senses[sense]
    pattern = envoi_pattern(middle, ending, edit rng)
  } else {
    pattern = stanza_pattern(ending, image, edit rng)
  }

  uses.push(Use { seat: end_seat, meaning: :listed(end_sense) })
  Idea { image, uses, pattern }
}

fn write_out(so_far: Poem, at: Size, idea: Idea) -> Line {
  require 0 < at <= so_far.lines.size

  text = in_style_of(so_far.lines[at - 1].text, fill(idea.pattern, idea.image))
  Line { text, uses: idea.uses, borrowed: idea.image.noun }
}

// Writes a new line in place of one of his that was sent back.
pub fn try_again(edit so_far: Poem, at: Size, edit rng: Rng) {
  require at < so_far.lines.size and form.author(at) is :operator
  claim so_far.lines.size == (old so_far).lines.size
  claim is_second_try(old so_far, so_far, at)

  sent_back = english.words(so_far.lines[at].text)
  var idea = pick_idea(so_far, at, edit rng)
  var patterns = [idea.pattern] + suitable_patterns(so_far.words, idea)

  // If he has had to keep the senses, it takes another pattern to make a real change. So he prefers
  // the one with the most words that weren't in the old line.
  if idea.uses == so_far.lines[at].uses {
    patterns.sort_with((a, b) => count_new_words(a, sent_back) > count_new_words(b, sent_back))
  }

  for pattern in take patterns {
    idea.pattern = pattern
    line = write_out(so_far, at, idea)
    if english.words(line.text) == sent_back { continue }
    so_far.replace(at, line) catch _ { panic("each of a word's patterns ends on that word") }
    return
  }

  panic("each sense has patterns that differ")
}

// The patterns that say an idea's senses and suit its image. There are always at least two.
fn suitable_patterns(words: SixWords, idea: Idea) -> List<Text> {
  ending = chosen_sense(words, idea.uses[idea.uses.size - 1])
  [middle, _] = idea.uses else return [for_kind(ending, idea.image), ending.anything]
  envoi_patterns.map(frame => with_keepsakes(frame, chosen_sense(words, middle), ending))
}

fn chosen_sense(words: SixWords, use: Use) -> read Sense {
  :listed(sense) = use.meaning else panic("he only chooses listed senses")
  words[use.seat].senses[sense]
}

fn count_new_words(pattern: Str, old_words: [Text]) -> Size {
  english.words(pattern).count(word => not old_words.has(word))
}

fn pick_sense(so_far: Poem, at: Size, seat: Seat, edit rng: Rng) -> Size {
  spec use = Use { seat, meaning: :listed(result) }
  claim so_far.is_fair(use)
  claim if at < so_far.lines.size { so_far.is_fair_at(at, use) }

  choices = if at < so_far.lines.size {
    so_far.senses_to_replace(at, seat)
  } else {
    so_far.neglected_senses(seat)
  }

  choices[rng.below(choices.size)]
}

// Leans toward the newest image that he hasn't yet borrowed.
fn pick_image(so_far: Poem, at: Size, edit rng: Rng) -> Image {
  require at <= so_far.lines.size
  claim is_current(so_far.words, so_far.lines[..at], result)

  above = so_far.lines[..at]
  var candidates = List<(Int, Image)>()
  for age, images in current_imagery(so_far.words, above) {
    invariant age == 0 or candidates.size > 0
    invariant every candidate in candidates { is_current(so_far.words, above, candidate.1) }

    for image in images {
      times_borrowed = so_far.lines.count(line => line.borrowed == image.noun)
      candidates.push((2 * age + 5 * times_borrowed + rng.below(4), image))
    }
  }

  (_, image) = candidates.min_by(((staleness, _)) => staleness) else panic("there's always scenery")
  image
}

// The images of the writer's latest lines among these, newest line first.
fn current_imagery(words: SixWords, lines: [Line]) -> List<List<Image>> {
  require lines.size <= form.line_count
  claim result.size > 0 and every images in result { images.size > 0 }
  claim every images in result {
    every image in images { is_current(words, lines, image) }
  }

  end_words = words.map(word => word.name)
  var found = List<List<Image>>()
  for at, line in reverse lines {
    invariant found.size == min(vivid_lines_from(words, lines, at), lines_in_mind)

    if form.author(at) is :operator or found.size == lines_in_mind { continue }
    images = imagery.in_line(line.text, end_words)
    if not images.is_empty() { found.push(images) }
  }

  if found.is_empty() { [scenery] } else { found }
}

// Usually the line that was made for this kind of image.
fn stanza_pattern(sense: Sense, image: Image, edit rng: Rng) -> Text {
  claim is_stanza_pattern(sense, result)

  if rng.below(5) == 0 or image.kind is :other { sense.anything } else { for_kind(sense, image) }
}

// An image of no known kind comes closest to a thing.
fn for_kind(sense: Sense, image: Image) -> Text {
  match image.kind {
    :being => sense.being
    :place => sense.place
    :thing | :other => sense.thing
  }
}

fn envoi_pattern(middle: Sense, ending: Sense, edit rng: Rng) -> Text {
  claim is_envoi_pattern(middle, ending, result)

  with_keepsakes(envoi_patterns[rng.below(envoi_patterns.size)], middle, ending)
}

fn with_keepsakes(frame: Str, middle: Sense, ending: Sense) -> Text {
  frame.replace("<1>", middle.keepsake).replace("<2>", ending.keepsake)
}

pub fn fill(pattern: Str, image: Image) -> Text {
  pattern.words().map(piece => agree(piece, image.is_plural)).join(" ").replace("*", image.phrase)
}

// Turns "leans/lean," into "leans," or "lean,".
fn agree(piece: Str, is_plural: Bool) -> Text {
  (singular, some(plural)) = piece.cut('/') else return piece
  if is_plural { plural } else if plural.ends_with(",") { "{singular}," } else { singular }
}

// Leaves off the period if the writer used no punctuation, and the capital if the writer's line
// had none and its sentence is still open.
fn in_style_of(model: Str, line: Str) -> Text {
  is_bare = model.bytes.last() is some(last) and last.is_letter()
  is_sentence_over = english.ends_sentence(model)
  has_capital =
    english.words_as_written(model).first() is some(first) and english.is_capitalized(first)
  var styled: Text = if has_capital or is_sentence_over { english.capitalize(line) } else { line }
  if not is_bare and not line.ends_with("?") { styled.add(".") }
  styled
}

// Whether a line is one that the operator may write after these: it has a fair sense for each of
// its end words, and its text says those senses around a current image.
pub spec fn is_answer(words: SixWords, earlier: [Line], line: Line) -> Bool {
  says_its_senses(words, earlier, line)
    and every use in line.uses { poem.is_fair_after(words, earlier, use) }
}

// Whether a poem is an earlier one, but for other words in one line of the operator's. Its senses
// are fair whether or not the line that was sent back counts, so they're new ones wherever they can
// be without a repeat.
pub spec fn is_second_try(before: Poem, after: Poem, at: Size) -> Bool {
  at < before.lines.size
    and at % 2 == 1
    and after.words == before.words
    and after.lines.get(at) is some(line)
    and after.lines == before.lines.with_item_at(at, line)
    and english.words(line.text) != english.words(before.lines[at].text)
    and says_its_senses(before.words, before.lines[..at], line)
    and every use in line.uses { before.is_fair_at(at, use) and before.is_fair(use) }
}

spec fn says_its_senses(words: SixWords, earlier: [Line], line: Line) -> Bool {
  0 < earlier.size < form.line_count
    and line.uses.map(use => use.seat) == form.seats(earlier.size)
    and any image: Image {
      any pattern: Text {
        is_current(words, earlier, image)
          and is_pattern_for(words, line.uses, pattern)
          and line.text == in_style_of(earlier[earlier.size - 1].text, fill(pattern, image))
      }
    }
}

// He may use the scenery only while none of the writer's lines has an image.
spec fn is_current(words: SixWords, lines: [Line], image: Image) -> Bool {
  if vivid_lines_from(words, lines, 0) == 0 {
    scenery.has(image)
  } else {
    is_recent(words, lines, image)
  }
}

// Whether an image is in one of the writer's last three lines that had any.
spec fn is_recent(words: SixWords, lines: [Line], image: Image) -> Bool {
  any at in 0..lines.size {
    writers_images(words, lines, at).has(image) and vivid_lines_from(words, lines, at) <= 3
  }
}

// How many of the writer's lines have an image, from this one on.
spec fn vivid_lines_from(words: SixWords, lines: [Line], at: Int) -> Int {
  decreases lines.size - at
  claim result >= 0

  if at >= lines.size { return 0 }
  vivid_lines_from(words, lines, at + 1)
    + if writers_images(words, lines, at).is_empty() { 0 } else { 1 }
}

spec fn writers_images(words: SixWords, lines: [Line], at: Int) -> [Image] {
  if at % 2 == 0 and lines.get(at) is some(line) {
    imagery.in_line(line.text, words.map(word => word.name))
  } else {
    []
  }
}

spec fn sense_of(words: SixWords, use: Use) -> Sense? {
  if use.meaning is :listed(sense) { words[use.seat].senses.get(sense) } else { none }
}

// Whether a pattern is one of those that were written for these senses.
spec fn is_pattern_for(words: SixWords, uses: [Use], pattern: Str) -> Bool {
  match uses {
    [end] => sense_of(words, end) is some(sense) and is_stanza_pattern(sense, pattern)
    [middle, end] => sense_of(words, middle) is some(first)
      and sense_of(words, end) is some(last)
      and is_envoi_pattern(first, last, pattern)
    else => false
  }
}

spec fn is_stanza_pattern(sense: Sense, pattern: Str) -> Bool {
  pattern == sense.being
    or pattern == sense.place
    or pattern == sense.thing
    or pattern == sense.anything
}

spec fn is_envoi_pattern(middle: Sense, ending: Sense, pattern: Str) -> Bool {
  any frame in envoi_patterns {
    pattern == frame.replace("<1>", middle.keepsake).replace("<2>", ending.keepsake)
  }
}
