// Works out what the writer means by /meant [LINE] [WORD] [SENSE].
import unicode
import ./dictionary { Word }
import ./english
import ./form
import ./poem { Meaning, Poem, Use }

// One end word of one line.
pub data Spot { at: Size, position: Size }

// With no sense given, the writer is asking which there are for these spots.
pub type Correction = change(Spot, Meaning) | list_senses(List<Spot>)

pub type Problem =
  | no_line_yet
  | not_your_line
  | word_not_there(Text)
  | which_word
  | open_quote
  | unknown_sense(said: Text, at: Size, word: Text)

Problem is Shown {
  fn text(self) -> Text {
    match self {
      :no_line_yet => "You haven't written a line yet."
      :not_your_line => "That isn't one of your lines. /poem shows their numbers."
      :word_not_there(name) => "I can't find \"{name}\" as your end word there."
      :which_word => "That line has two of our words, so name one first, as in /meant WORD \"...\""
      :open_quote => "A sense of your own has to end the line, with a closing quote."
      :unknown_sense(said, at, word) => """
        Line {at + 1} has no sense called "{said}". /meant {at + 1} lists its senses.
        {own_sense_advice(at, word)}
        """
    }
  }
}

// The command names its line and word, since without them it would correct the last line.
pub fn own_sense_advice(at: Size, word: Str) -> Text {
  "For your own sense, use quotes: /meant {at + 1} {word} \"a racehorse's name\""
}

pub fn understand(so_far: Poem, request: Str) -> Correction {
  claim if succeeds { is_valid(so_far, result) }

  plain = request.replace("“", "\"").replace("”", "\"")
  (unquoted, quoted) = plain.cut('"')
  var words = english.words(unquoted)
  var spots = writers_spots(so_far)
  if spots.is_empty() { fail Problem.no_line_yet }

  // The number is read with its sign, so that -1 isn't taken for line 1.
  (first, after_first) = unquoted.trim_start().cut(' ')
  if first.to_int() is some(number) {
    words = english.words(after_first else "")
    spots.retain(spot => spot.at + 1 == number)
    prove every spot in spots { is_writers(so_far, spot) }
    if spots.is_empty() { fail Problem.not_your_line }
  }

  if not words.is_empty() and so_far.word_names().has(words[0]) {
    name = words.remove(0)
    spots.retain(spot => word_at(so_far, spot).name == name)
    prove every spot in spots { is_writers(so_far, spot) }
    if spots.is_empty() { fail Problem.word_not_there(name) }
  }

  latest = spots[spots.size - 1]
  spots.retain(spot => spot.at == latest.at)
  prove every spot in spots { is_writers(so_far, spot) }
  if not words.is_empty() {
    return named_sense(so_far, spots, words)
      else fail Problem.unknown_sense(words.join(" "), latest.at, word_at(so_far, latest).name)
  }

  rest = quoted else return :list_senses(spots)
  own_words = unicode.trim(rest.strip_suffix("\"") else fail Problem.open_quote)
  if own_words.is_empty() { return :list_senses(spots) }

  // A listed sense is still that sense if it's put in quotes.
  if named_sense(so_far, spots, english.words(own_words)) is some(change) { return change }
  [spot] = spots else fail Problem.which_word
  :change(spot, :own(own_words))
}

fn named_sense(so_far: Poem, spots: [Spot], said: [Text]) -> Correction? {
  proved require every spot in spots { is_writers(so_far, spot) }
  claim if result is some(change) { is_valid(so_far, change) }

  for spot in spots {
    for sense, known in word_at(so_far, spot).senses {
      if is_same_phrase(said, known.name) or is_same_phrase(said, known.gloss) {
        return :change(spot, :listed(sense))
      }
    }
  }

  none
}

// Goes by words, so that capitals and punctuation don't matter, and nor does an opening "a" or
// "to".
fn is_same_phrase(said: [Text], phrase: Str) -> Bool {
  without_opening(said) == without_opening(english.words(phrase))
}

fn without_opening(words: [Text]) -> [Text] {
  if words is ["a" | "an" | "the" | "to", ..] { words[1..] } else { words }
}

fn writers_spots(so_far: Poem) -> List<Spot> {
  claim every spot in result { is_writers(so_far, spot) }

  var spots = List<Spot>()
  for at, line in so_far.lines {
    if form.author(at) is :operator { continue }
    for position in 0..line.uses.size { spots.push(Spot { at, position }) }
  }

  spots
}

fn word_at(so_far: Poem, spot: Spot) -> read Word {
  so_far.words[so_far.lines[spot.at].uses[spot.position].seat]
}

// Whether a correction is about the writer's own lines, and has a sense that its word can take.
spec fn is_valid(so_far: Poem, correction: Correction) -> Bool {
  match correction {
    :change(spot, meaning) => is_writers(so_far, spot) and poem.is_known(so_far.words, Use {
      seat: so_far.lines[spot.at].uses[spot.position].seat,
      meaning,
    })
    :list_senses(spots) => every spot in spots { is_writers(so_far, spot) }
  }
}

spec fn is_writers(so_far: Poem, spot: Spot) -> Bool {
  spot.at < so_far.lines.size
    and spot.at % 2 == 0
    and spot.position < so_far.lines[spot.at].uses.size
}
