import ./stock

// The name of the sense that's guessed for a line's last word.
fn guessed(text: Str) -> Text {
  word = stock.find(english.words(text).last() else "") else panic("not a stock word")
  :listed(sense) = from_cues(word, text).meaning else panic("not a listed sense")
  word.senses[sense].name
}

test "the words around an end word give its sense away" {
  expect guessed("The crocuses are late again this spring") == "season"
  expect guessed("Grandpa's sofa jabs me with a spring") == "coil"
  expect guessed("We filled our bottles at the spring") == "water"
  expect guessed("The kitchen fills with morning light") == "glow"
  expect guessed("Her suitcase was surprisingly light") == "weight"
  expect guessed("I tied the dog to a post") == "pole"
  expect guessed("No letters for me in today's post") == "mail"
  expect guessed("On my window ledge the pigeons light") == "alight"
  expect guessed("I heard the doorbell ring") == "chime"
  expect guessed(each("I pick up the phone and ring", "Find a phone, and give us a ring")) == "call"
  expect guessed("The swans are nesting by the bank") == "shore"
  expect guessed("The singer could not reach the note") == "music"
}

test "grammar outweighs a stray cue" {
  expect guessed("In the garden something is about to spring") == "leap"
  expect guessed("The lamp is one I cannot light") == "kindle"
}

test "with nothing to go on, the commonest sense is only a hunch" {
  expect from_cues(stock.words[0], "O spring") == Guess { meaning: :listed(0), is_hunch: true }
  expect not from_cues(stock.words[0], "April, and spring").is_hunch
}

test "a line like one that was corrected is read as the writer said" {
  words: SixWords = List.filled(6, stock.words[0])
  text = "April was the name of my pony, Spring"
  var taught = Memory()
  taught.learn(Lesson { turn: 1, text, seat: 0, meaning: :own("a name") })

  expect in_line(words, taught, 0, "In April I rode my pony Spring").meaning == :own("a name")
  expect in_line(words, taught, 0, "April snow melts into spring").meaning == :listed(0)
  expect in_line(words, taught, 1, text).meaning == :listed(0)
}
