// The shape of a sestina: which end words each line needs, and whose turn it is.

pub const stanza_size = 6
pub const envoi_start = 36
pub const line_count = 39

// One of the six end words, named by its position in the first stanza.
pub type Seat = Int where 0 <= it < 6

// Lines count from 0 here, and from 1 on the screen.
pub type LineIndex = Int where 0 <= it < line_count

type Stanza = Int where 0 <= it < 6
pub type Author = writer | operator

const stanzas: [[Seat; 6]; 6] = [
  [0, 1, 2, 3, 4, 5],
  [5, 0, 4, 1, 3, 2],
  [2, 5, 3, 0, 1, 4],
  [4, 2, 1, 5, 0, 3],
  [3, 4, 0, 2, 5, 1],
  [1, 3, 5, 4, 2, 0],
]

const envoi_middles: [Seat; 3] = [1, 3, 5]
const envoi_ends: [Seat; 3] = [4, 2, 0]

// The word that a line has to end on.
pub fn end_seat(line: LineIndex) -> Seat {
  if line < envoi_start {
    stanzas[line / stanza_size][line % stanza_size]
  } else {
    envoi_ends[line - envoi_start]
  }
}

// The word that a line of the envoi has to hold before its end word.
pub fn middle_seat(line: LineIndex) -> Seat? {
  claim (result is none) == (line < 36)

  if line < envoi_start { none } else { envoi_middles[line - envoi_start] }
}

// The words that a line needs, in the order that they're read.
pub fn seats(line: LineIndex) -> List<Seat> {
  if middle_seat(line) is some(middle) { [middle, end_seat(line)] } else { [end_seat(line)] }
}

pub fn author(line: LineIndex) -> Author {
  if line % 2 == 0 { :writer } else { :operator }
}

// The first stanza has the words as they were picked.
claim every seat: Seat { end_seat(seat) == seat }

// Each later stanza takes the one before it in a spiral: last, first, fifth, second, fourth, third.
claim every stanza: Stanza {
  if stanza > 0 {
    every row in 0..6 {
      end_seat(stanza * 6 + row) == end_seat((stanza - 1) * 6 + [5, 0, 4, 1, 3, 2][row])
    }
  }
}

// No stanza ends two lines on the same word, so none leaves a word out.
claim every a: LineIndex, b: LineIndex {
  if a < b < 36 and a / 6 == b / 6 { end_seat(a) != end_seat(b) }
}

// The envoi has all six words.
claim every seat: Seat {
  any line in 36..39 { end_seat(line) == seat or middle_seat(line) == seat }
}

test "the end words are those of the textbook scheme" {
  var scheme = ""
  for line in 0..line_count {
    if line > 0 and (line % 6 == 0 or line > 36) { scheme.add(" ") }
    for seat in seats(line) { scheme.add("{seat + 1}") }
  }

  expect scheme == "123456 615243 364125 532614 451362 246531 25 43 61"
}

test "the writer opens and closes, and shares each word evenly in the stanzas" {
  expect author(0) == :writer and author(38) == :writer
  seat = each(0..6)
  var turns = 0
  for line in 0..envoi_start {
    if end_seat(line) == seat and author(line) == :writer { turns += 1 }
  }

  expect turns == 3
}
