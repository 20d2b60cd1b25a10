// These check every word in stock, so that a new one needs no tests of its own.
import ./dictionary { Sense }
import ./english
import ./guess
import ./imagery { Image }
import ./operator

fn patterns(sense: Sense) -> List<Text> { [sense.being, sense.place, sense.thing, sense.anything] }

// All that the operator can say in this sense, around an image that's no cue for anything.
fn sayings(sense: Sense) -> List<Text> {
  var found: List<Text> = [sense.keepsake]
  for is_plural in [false, true] {
    image = Image { noun: "quince", phrase: "the quince", kind: :other, is_plural }
    for pattern in patterns(sense) { found.push(operator.fill(pattern, image)) }
  }

  found
}

test "each word has a sense for every stanza, and no two senses share a name" {
  var names = Set.of(words.map(word => word.name))
  for word in words {
    expect word.senses.size >= 6
    for sense in word.senses {
      expect english.words(sense.name) == [sense.name] and not names.has(sense.name)
      names.add(sense.name)
    }
  }
}

test "each pattern has room for one image" {
  word = each(words)
  for sense in word.senses {
    for pattern in patterns(sense) { expect pattern.count("*") == 1 }
  }
}

test "no pattern puts \"the\" before its image, which may be a name" {
  word = each(words)
  for sense in word.senses {
    for pattern in patterns(sense) { expect not pattern.contains("the *") }
  }
}

test "each saying ends on its word, and has no other word of the stock" {
  word = each(words)
  for sense in word.senses {
    for saying in sayings(sense) {
      said = english.words(saying)
      expect said.last() == word.name
      expect said.filter(each => find(each) is not none) == [word.name]
    }
  }
}

test "the operator would take each of his own sayings in the sense that he meant" {
  var misread = List<Text>()
  for word in words {
    for at, sense in word.senses {
      for saying in sayings(sense) {
        if guess.from_cues(word, saying).meaning != :listed(at) { misread.push_unique(saying) }
      }
    }
  }

  expect misread.join("\n") == ""
}

test "no two senses of a word share a gloss or a saying, so neither can pass for the other" {
  word = each(words)
  for at, sense in word.senses {
    for other in word.senses[..at] {
      expect sense.gloss != other.gloss
      expect not sayings(sense).any(saying => sayings(other).has(saying))
    }
  }
}

test "a telephone that rings is the sound of a bell, in the writer's lines and in his" {
  word = find("ring") else panic("it's in stock")
  call = word.senses.first_where(sense => sense.name == "call") else panic("ring has that sense")
  for saying in sayings(call) { expect saying.ends_with(" a ring") }

  line = each("All night I heard the telephone ring", "I wait for the phone to ring")
  :listed(at) = guess.from_cues(word, line).meaning else panic("cues give no other")
  expect word.senses[at].name == "chime"
}

test "a plural image has a plural verb and pronoun, even away from the start of a line" {
  (name, wanted) = each(
    ("bank", "all of the fields sleep in a cold seed bank"),
    ("pitch", "night tars the fields until they're black as pitch"),
  )

  image = Image { noun: "fields", phrase: "the fields", kind: :place, is_plural: true }
  word = find(name) else panic("it's in stock")
  expect word.senses.any(sense => operator.fill(sense.place, image) == wanted)
}
