import ./dictionary { Sense }
import ./poem { Line }
import ./samples { poem_of }
import ./stock

fn change(at: Size, position: Size, meaning: Meaning) -> Correction {
  :change(Spot { at, position }, meaning)
}

test "a sense alone corrects the writer's last line" {
  expect understand(
    poem_of(4),
    each("job", "JOB.", "post job", "3 job", "3 post job", "\"Job\"", "a job"),
  ) == change(2, 0, :listed(3))
}

test "a number or a word reaches an earlier line" {
  expect understand(poem_of(24), "1 coil") == change(0, 0, :listed(1))
  expect understand(poem_of(26), "spring coil") == change(22, 0, :listed(1))
}

test "quotes give a sense of the writer's own" {
  expect understand(poem_of(2), each("\"Mr. Spring\"", "“Mr. Spring”", "1 spring \" Mr. Spring \""))
    == change(0, 0, :own("Mr. Spring"))
}

test "in the envoi, the sense or the word says which of the two is meant" {
  expect understand(poem_of(39), "shore") == change(38, 0, :listed(1))
  expect understand(poem_of(39), "coil") == change(38, 1, :listed(1))
  expect understand(poem_of(39), "bank \"a name\"") == change(38, 0, :own("a name"))
  expect understand(poem_of(39), "\"a name\"") fails Problem.which_word
}

test "with no sense, the writer is asking for the list" {
  expect understand(poem_of(4), each("", "\"\"")) == :list_senses([Spot { at: 2, position: 0 }])
}

test "a request that makes no sense is refused" {
  expect understand(poem_of(0), "coil") fails Problem.no_line_yet
  expect understand(
    poem_of(4),
    each("2 glow", "0 coil", "5 drop", "-1 coil"),
  ) fails Problem.not_your_line
  expect understand(poem_of(4), "light glow") fails Problem.word_not_there("light")
  expect understand(poem_of(4), each("\" oops", "\"a name\" oops")) fails Problem.open_quote
  expect understand(poem_of(4), "coil") fails Problem.unknown_sense("coil", 2, "post")
}

test "every sense in stock can be named, or copied from the screen with its punctuation" {
  word = each(stock.words)
  var so_far = Poem(List.filled(6, word))
  so_far.add(Line { text: word.name, uses: [Use { seat: 0, meaning: :listed(0) }] })
  for at, sense in word.senses {
    for typed in [sense.name, sense.gloss, "{sense.name}.", "{sense.gloss}."] {
      expect understand(so_far, "\"{typed}\"") == change(0, 0, :listed(at))
      expect understand(so_far, typed) == change(0, 0, :listed(at))
    }
  }
}

// A sense's name and its gloss, each bare and after every word that a writer might put first.
fn ways_to_name(sense: Sense) -> List<Text> {
  (first, rest) = sense.gloss.cut(' ')
  bare_gloss = if first is "a" | "an" | "the" | "to" { rest else "" } else { sense.gloss }
  var ways = List<Text>()
  for lead in ["", "a ", "An ", "the ", "to "] {
    ways.extend(["{lead}{sense.name}", "{lead}{bare_gloss}"])
  }

  ways
}

test "every way to name a sense reaches that sense, whichever word shares its line" {
  word = each(stock.words)
  for other in stock.words.filter(each => each.name != word.name) {
    // The first line of the envoi has the second word, and then the fifth.
    rest = stock.words.filter(each => each.name != word.name and each.name != other.name)
    so_far = poem_of(37, [rest[0], other, rest[1], rest[2], word, rest[3]])
    for at, sense in word.senses {
      for typed in ways_to_name(sense) {
        expect understand(so_far, typed) == change(36, 1, :listed(at))
        expect understand(so_far, "{word.name} \"{typed}\"") == change(36, 1, :listed(at))
      }
    }
  }
}

test "a sense of the writer's own may have a listed one's words in it" {
  typed: Text = each("a coil of rope", "not a coil", "the", "a pony called Coil")
  expect understand(poem_of(2), "\"{typed}\"") == change(0, 0, :own(typed))
}
