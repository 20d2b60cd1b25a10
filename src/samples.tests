// Poems for other modules' tests.
import ./dictionary { Word }
import ./form
import ./poem { Line, Poem, Use }
import ./stock

// The writer always means a word's first sense, and the operator its first neglected one.
pub fn poem_of(line_count: Size, words: [Word] = stock.words[..6]) -> Poem {
  var so_far = Poem(words)
  for at in 0..line_count {
    seats = form.seats(at)
    uses = seats.map(seat => Use {
      seat,
      meaning: :listed(if at % 2 == 0 { 0 } else { so_far.neglected_senses(seat)[0] }),
    })

    names = seats.map(seat => so_far.words[seat].name).join(" and ")
    so_far.add(Line { text: "Line {at + 1} has {names}.", uses })
  }

  so_far
}
