// The poem so far. Every line gets in through this module, whoever wrote it.
import ./english
import ./form { LineIndex, Seat }
import ./word { Word }

pub type SixWords = List<Word> where it.size == 6

// A sense of a word, by its position in the word's list.
pub type Meaning = listed(Size)

// One appearance of an end word.
pub data Use { seat: Seat, meaning: Meaning }

pub data Line { text: Text, uses: List<Use> }

pub type Misfit = wrong_end(Seat) | missing_middle(Seat)

pub type Poem { pub readonly words: SixWords, pub readonly lines: List<Line> }
  claim @lines.size <= form.line_count
  // Every line has the end words that the rotation calls for.
  claim every at in 0..@lines.size { misfit(@words, at, @lines[at].text) is none }

// Says what keeps a text from being the given line of a sestina on these words.
pub fn misfit(words: SixWords, at: LineIndex, text: Str) -> Misfit? {
  claim (result is none) == fits(words, at, english.words(text))

  said = english.words(text)
  end = form.end_seat(at)
  if said.is_empty() or said[said.size - 1] != words[end].name { return :wrong_end(end) }
  middle = try form.middle_seat(at)
  if said[..said.size - 1].has(words[middle].name) { none } else { :missing_middle(middle) }
}

spec fn fits(words: SixWords, at: LineIndex, said: [Text]) -> Bool {
  said.size > 0
    and said[said.size - 1] == words[form.end_seat(at)].name
    and if form.middle_seat(at) is some(middle) { said[..said.size - 1].has(words[middle].name) }
}

pub fn Poem.new(take words: SixWords) -> Poem { Poem { words, lines: [] } }

pub fn Poem.is_finished(self) -> Bool { @lines.size == form.line_count }

// Adds the next line, or fails and leaves the poem as it was.
pub fn Poem.add(edit self, take line: Line) {
  require @lines.size < form.line_count
  claim fails == (misfit(@words, (old @lines).size, (old line).text) is not none)
  claim @lines == if succeeds { old @lines + [old line] } else { old @lines }
  claim @words == old @words

  if misfit(@words, @lines.size, line.text) is some(reason) { fail reason }
  @lines.push(line)
}
