// The poem so far. Every line gets in through this module, whoever wrote it.
import ./english
import ./form { LineIndex, Seat }
import ./dictionary { Word }

pub type SixWords = List<Word> where it.size == 6

// A sense of a word, by its position in the word's list, or in the writer's own words if the list
// doesn't have it.
pub type Meaning = listed(Size) | own(Text)

// One appearance of an end word.
pub data Use { seat: Seat, meaning: Meaning, is_corrected: Bool = false }

// `turn` numbers the writer's lines as they were typed, counting those that were taken back.
// `borrowed` is the noun that the operator built his line from.
pub data Line { text: Text, uses: List<Use>, turn: Size = 0, borrowed: Text? = none }

pub type Misfit = wrong_end(Seat) | missing_middle(Seat)

pub type Poem { pub readonly words: SixWords, pub readonly lines: List<Line> }
  claim @lines.size <= form.line_count
  // Every line has the end words that the rotation calls for.
  claim every at in 0..@lines.size { misfit(@words, at, @lines[at].text) is none }
  // Each of those words, and no other, has a sense in that line.
  claim every at in 0..@lines.size { @lines[at].uses.map(use => use.seat) == form.seats(at) }
  // A sense that a line is said to have is one that its word has.
  claim every line in @lines {
    every use in line.uses { is_known(@words, use) }
  }

// Says what keeps a text from being the given line of a sestina on these words.
pub fn misfit(words: SixWords, at: LineIndex, text: Str) -> Misfit? {
  claim (result is none) == fits(words, at, english.words(text))

  said = english.words(text)
  end = form.end_seat(at)
  if said.is_empty() or said[said.size - 1] != words[end].name { return :wrong_end(end) }
  middle = try form.middle_seat(at)
  if said[..said.size - 1].has(words[middle].name) { none } else { :missing_middle(middle) }
}

spec fn fits(words: SixWords, at: LineIndex, said: [Text]) -> Bool {
  said.size > 0
    and said[said.size - 1] == words[form.end_seat(at)].name
    and if form.middle_seat(at) is some(middle) { said[..said.size - 1].has(words[middle].name) }
}

pub spec fn is_known(words: SixWords, use: Use) -> Bool {
  if use.meaning is :listed(sense) { sense < words[use.seat].senses.size }
}

pub fn Poem.new(take words: SixWords) -> Poem { Poem { words, lines: [] } }

// Why a saved ride can't be taken up again.
pub type Flaw = breaks_rotation(at: Size) | unsound

// A poem as it was saved. The operator's lines aren't judged again, since a later correction may
// have shown that he repeated a sense.
pub fn Poem.restore(take words: SixWords, take lines: List<Line>) -> Poem {
  claim if succeeds { result.words == old words and result.lines == old lines }
  claim every earlier: Poem {
    if earlier.words == old words and earlier.lines == old lines { succeeds }
  }

  if lines.size > form.line_count { fail Flaw.unsound }
  for at, line in lines {
    if misfit(words, at, line.text) is not none
        or line.uses.map(use => use.seat) != form.seats(at) {
      fail Flaw.breaks_rotation(at)
    }

    if not line.uses.all(use => can_mean(words[use.seat], use.meaning)) { fail Flaw.unsound }
  }

  Poem { words, lines }
}

pub fn can_mean(word: Word, meaning: Meaning) -> Bool {
  if meaning is :listed(sense) { sense < word.senses.size } else { true }
}

pub fn Poem.word_names(self) -> List<Text> { @words.map(word => word.name) }

pub fn Poem.is_finished(self) -> Bool { @lines.size == form.line_count }

// Adds the next line, or fails and leaves the poem as it was.
pub fn Poem.add(edit self, take line: Line) {
  require @lines.size < form.line_count
  proved require line.uses.map(use => use.seat) == form.seats(@lines.size)
  proved require every use in line.uses { is_known(@words, use) }
  proved require if form.author(@lines.size) is :operator {
    every use in line.uses { @is_fair(use) }
  }

  claim fails == (misfit(@words, (old @lines).size, (old line).text) is not none)
  claim @lines == if succeeds { old @lines + [old line] } else { old @lines }
  claim @words == old @words

  if misfit(@words, @lines.size, line.text) is some(reason) { fail reason }
  @lines.push(line)
}

// Puts a new line in place of one of the operator's, or fails and leaves the poem as it was.
pub fn Poem.replace(edit self, at: Size, take line: Line) {
  require at < @lines.size and form.author(at) is :operator
  proved require line.uses.map(use => use.seat) == form.seats(at)
  proved require every use in line.uses { @is_fair_at(at, use) }
  claim fails == (misfit(@words, at, (old line).text) is not none)
  claim @lines == if succeeds { (old @lines).with_item_at(at, old line) } else { old @lines }
  claim @words == old @words

  if misfit(@words, at, line.text) is some(reason) { fail reason }
  @lines[at] = line
}

// Removes the writer's last line, and the operator's answer to it.
pub fn Poem.take_back(edit self) {
  require @lines.size > 0
  claim @words == old @words and @lines == (old @lines)[..@lines.size]
  claim form.author(@lines.size) is :writer and 1 <= (old @lines).size - @lines.size <= 2

  last = @lines.size - 1
  @lines.truncate(if form.author(last) is :writer { last } else { last - 1 })
}

// Records what the writer meant by one end word of one of their lines.
pub fn Poem.correct(edit self, at: Size, position: Size, meaning: Meaning) {
  require at < @lines.size and form.author(at) is :writer and position < @lines[at].uses.size
  proved require is_known(@words, Use { seat: @lines[at].uses[position].seat, meaning })

  // That one meaning changes, and nothing else.
  claim @words == old @words
  claim @is_correction_of(old self, at, position, meaning)

  // The operator can't now pick the sense that the writer meant, while he has another.
  claim {
    seat = @lines[at].uses[position].seat
    not @is_fair(Use { seat, meaning })
      or every other in 0..@words[seat].senses.size { @is_used(seat, other) }
  }

  edit use = @lines[at].uses[position]
  use.meaning = meaning
  use.is_corrected = true
}

// Whether this poem is an earlier one, but for the meaning of one end word of the writer's.
pub spec fn Poem.is_correction_of(
  self,
  before: Poem,
  at: Size,
  position: Size,
  meaning: Meaning,
) -> Bool {
  at < before.lines.size
    and form.author(at) is :writer
    and position < before.lines[at].uses.size
    and {
      line = before.lines[at]
      use = Use { seat: line.uses[position].seat, meaning, is_corrected: true }
      @lines == before.lines.with_item_at(at, Line {
        ..line,
        uses: line.uses.with_item_at(position, use),
      })
    }
}

fn Line.has_sense(self, seat: Seat, sense: Size) -> Bool {
  @uses.any(use => use.seat == seat and use.meaning == :listed(sense))
}

// The latest line that has a word in this sense. It's always worked out from the lines, so that a
// correction has nothing else to update.
pub fn Poem.last_heard(self, seat: Seat, sense: Size) -> Size? {
  claim (result is not none) == @is_used(seat, sense)

  @lines.find_last_where(line => line.has_sense(seat, sense))
}

// The senses of a word that no line has used, in the word's own order.
pub fn Poem.unused_senses(self, seat: Seat) -> List<Size> {
  claim every sense in result {
    sense < @words[seat].senses.size and not @is_used(seat, sense)
  }

  claim every sense in 0..@words[seat].senses.size { @is_used(seat, sense) or result.has(sense) }

  var unused = List<Size>()
  for sense in 0..@words[seat].senses.size {
    if @last_heard(seat, sense) is none { unused.push(sense) }
  }

  unused
}

// The senses that the operator may choose from: the unused ones, or if there are none, the one that
// has waited longest.
pub fn Poem.neglected_senses(self, seat: Seat) -> List<Size> {
  claim result.size > 0
  claim every sense in result { @is_fair(Use { seat, meaning: :listed(sense) }) }

  unused = @unused_senses(seat)
  if not unused.is_empty() { return unused }
  [@longest_waiting(seat, List.filled_by(@words[seat].senses.size, sense => Size(sense)))]
}

// The senses that the operator may choose from when this line of his is sent back.
pub fn Poem.senses_to_replace(self, at: Size, seat: Seat) -> List<Size> {
  require at < @lines.size
  claim result.size > 0
  claim every sense in result { @is_fair_at(at, Use { seat, meaning: :listed(sense) }) }

  // Nor is it the sense that was sent back, while the word has one that no line has.
  claim every sense in result { @is_fair(Use { seat, meaning: :listed(sense) }) }

  unused = @unused_senses(seat)
  if not unused.is_empty() { return unused }
  var others = List<Size>()
  for sense in 0..@words[seat].senses.size {
    invariant every other in others { other < sense }
    invariant every other in 0..sense { is_used_in(@lines[..at] + @lines[at + 1..], seat, other) }

    // Only this line has the sense. He keeps it, or he'd repeat another while it went unused.
    if not @is_heard_elsewhere(at, seat, sense) { return [sense] }
    if not @lines[at].has_sense(seat, sense) { others.push(sense) }
  }

  // A word that has just one sense has no other to offer.
  if others.is_empty() { [0] } else { [@longest_waiting(seat, others)] }
}

// Of these senses of a word, the one whose latest line is furthest up the poem.
fn Poem.longest_waiting(self, seat: Seat, senses: [Size]) -> Size {
  claim senses.has(result)

  senses.min_by(sense => @last_heard(seat, sense) else panic("every sense has been used"))
    else panic("there's a sense to choose")
}

fn Poem.is_heard_elsewhere(self, at: Size, seat: Seat, sense: Size) -> Bool {
  require at < @lines.size
  claim result == is_used_in(@lines[..at] + @lines[at + 1..], seat, sense)

  @lines[..at].any(line => line.has_sense(seat, sense))
    or @lines[at + 1..].any(line => line.has_sense(seat, sense))
}

pub spec fn Poem.is_used(self, seat: Seat, sense: Int) -> Bool { is_used_in(@lines, seat, sense) }

// Whether the operator may make this use in the poem's next line.
pub spec fn Poem.is_fair(self, use: Use) -> Bool { is_fair_after(@words, @lines, use) }

// Whether he may make it in place of one of its lines. All the others count, above and below.
pub spec fn Poem.is_fair_at(self, at: Size, use: Use) -> Bool {
  at < @lines.size and is_fair_after(@words, @lines[..at] + @lines[at + 1..], use)
}

spec fn is_used_in(lines: [Line], seat: Seat, sense: Int) -> Bool {
  any line in lines {
    any use in line.uses {
      use.seat == seat and use.meaning is :listed(meant) and meant == sense
    }
  }
}

// The operator never repeats a sense of a word while an unused one remains.
pub spec fn is_fair_after(words: SixWords, lines: [Line], use: Use) -> Bool {
  count = words[use.seat].senses.size
  use.meaning is :listed(sense)
    and sense < count
    and (not is_used_in(lines, use.seat, sense)
      or every other in 0..count { is_used_in(lines, use.seat, other) })
}
