// Lines, poems and rides for other modules' tests.
import random
import ./dictionary { Word }
import ./form
import ./poem { Line, Poem, Use }
import ./ride { Ride }
import ./stock

// The line that picks the stock's first six words, and three that can open a poem on them.
pub const six = "spring light post ring fall bank"
pub const grandad = "My grandad mended it with one new spring"
pub const goat = "She tied her goat to a crooked post"
pub const apples = "The apples ripen in the fall"

// All that's typed in a whole ride: the six words, and then the writer's twenty lines.
pub const whole_poem: Str = embed "../test/poem.txt"
pub const writers_lines: List<Str> = whole_poem.lines()[1..]

// A ride on the stock's first six words, once these lines have been typed.
pub fn ride_after(lines: [Str], seed: Int = 1) -> Ride {
  var riding = Ride(stock.words[..6], random.new(seed))
  _ = hear_all(edit riding, lines)
  riding
}

// Types each line, and returns the reply to the last.
pub fn hear_all(edit riding: Ride, lines: [Str]) -> Text {
  var reply = ""
  for line in lines { reply = riding.hear(line) }

  reply
}

// The words that the writer's next line needs.
pub fn needed(riding: Ride) -> Text {
  form.seats(riding.so_far.lines.size).map(seat => riding.so_far.words[seat].name).join(" ")
}

// Takes some of the writer's turns, with lines that are nothing but their end words.
pub fn pass_turns(edit riding: Ride, turns: Int) {
  for _ in 0..turns { _ = riding.hear(needed(riding)) }
}

// The writer always means a word's first sense, and the operator its first neglected one.
pub fn poem_of(line_count: Size, words: [Word] = stock.words[..6]) -> Poem {
  var so_far = Poem(words)
  for at in 0..line_count {
    seats = form.seats(at)
    uses = seats.map(seat => Use {
      seat,
      meaning: :listed(if at % 2 == 0 { 0 } else { so_far.neglected_senses(seat)[0] }),
    })

    names = seats.map(seat => so_far.words[seat].name).join(" and ")
    so_far.add(Line { text: "Line {at + 1} has {names}.", uses })
  }

  so_far
}

// Writes the first 22 lines, and returns the ride at the writer's second "spring".
pub fn back_at_spring(first_line: Str, correction: Str) -> Ride {
  var riding = ride_after([first_line, correction])
  pass_turns(edit riding, 10)
  riding
}
