import random
import unicode

fn phrases(text: Str) -> List<Text> {
  in_line(text, ["spring", "light"].map(word => copy word)).map(image => image.phrase)
}

test "an image keeps its owner and its adjective" {
  expect phrases("A rusty gate leans on my mother's roses")
    == ["the rusty gate", "my mother's roses"]
  expect phrases("Grandpa’s sofa, the Paris train") == ["Grandpa's sofa", "the Paris train"]
  expect phrases("Mother hums at the kitchen window") == ["Mother", "the kitchen window"]
  expect phrases("moon, rain") == ["the moon", "the rain"]
}

test "an image knows its kind and its number" {
  expect in_line("Geese cross the marsh", []) == [
    Image { noun: "geese", phrase: "the geese", kind: :being, is_plural: true },
    Image { noun: "marsh", phrase: "the marsh", kind: :place },
  ]
}

test "a verb isn't taken for a noun" {
  expect phrases("the sun streams in") == ["the sun"]
  expect phrases("the moon rose") == ["the moon"]
  expect phrases(each("I watch and wait", "she leaves", "I saw her run to it")).is_empty()
}

test "a new noun or a name is known by where it stands" {
  expect phrases("an accordion in tune") == ["the accordion"]
  expect phrases("your old harmonica is flat") == ["your old harmonica"]
  expect phrases(each("the tuba wheezed", "a tuba wheezes")) == ["the tuba"]
  expect phrases(each("the freshly painted", "the purple heliotropes")).is_empty()
  expect phrases("I wrote to Maria in haste") == ["Maria"]
  expect phrases(each("the shy and gentle", "All Is Said And Done", "the way it was")).is_empty()
}

test "an end word is never part of an image" {
  expect phrases("the spring rain on the lights in Spring") == ["the rain"]
  expect phrases(each("Spring's garden", "the light’s garden")) == ["the garden"]
}

test "any text can be searched" (text: Text) {
  expect in_line(text, []).all(image => not image.phrase.is_empty())
}

// One word of a drawn line, and what was typed before it.
data Piece { gap: Text, word: Text }

const vocabulary = """
  the The THE a A an its my My her with With to in and I old Old cold half Half T t shirt Shirt moon
  daisy Daisy DAISY robin Robin rose Rose Danube tuba Tuba iPhone Élise Anna's mother Mother crows
  Will May May's Uncle Bob's eBay's mother's law of spring Spring
  """

const hyphens: List<Text> = ["-", "\u{2010}", "\u{2011}"]

// Whether a word is a name: it has a capital in the middle of a sentence, and some word of its line
// starts in lower case. This model is kept apart from the code that it checks.
fn is_named(line: [Piece], at: Int) -> Bool {
  at > 0
    and not line[at].gap.starts_with(".")
    and not line[at].gap.starts_with("!")
    and line[at].word.char_list().any(c => unicode.is_upper(c))
    and line.any(piece => unicode.is_lower(piece.word.char_list()[0]))
}

// Whether an image that began at this word, or ended just before it, would take part of a
// hyphenated word or of names that stand together.
fn is_bad_cut(line: [Piece], at: Int) -> Bool {
  0 < at < line.size
    and line[at].gap != ", "
    and (hyphens.has(line[at].gap)
      or [at - 1, at].all(each => is_named(line, each) and line[each].word != "I"))
}

// Whether a phrase is a fair way to borrow these words of the line.
fn is_fair_copy(phrase: Str, line: [Piece], first: Int, last: Int) -> Bool {
  if is_bad_cut(line, first) or is_bad_cut(line, last + 1) { return false }
  var rest = phrase, has_name = false
  for at in reverse first..=last {
    piece = line[at]
    borrowed = rest.last_bytes(piece.word.size)
    has_name = has_name or is_named(line, at)
    if unicode.lower(borrowed) != unicode.lower(piece.word) { return false }
    if is_named(line, at) and borrowed != piece.word { return false }
    rest = rest[..rest.size - borrowed.size]
    if at > first {
      rest =
        rest.strip_suffix(if hyphens.has(piece.gap) { piece.gap } else { " " }) else return false
    }
  }

  rest == "" or (rest == "the " and not has_name)
}

test "any image is whole, and keeps its capitals and hyphens, and no name gains a \"the\"" (
  seed: Int,
) {
  var rng = random.new(seed)
  words = vocabulary.words().list()
  gaps = hyphens + [" ", " ", " ", " ", " ", " ", " ", " - ", "--", ", ", ". ", "!” "]
  for _ in 0..100 {
    line = List.filled_by(1 + rng.below(7), _ => Piece {
      gap: gaps[rng.below(gaps.size)],
      word: words[rng.below(words.size)],
    })

    text = line.map(piece => piece.gap + piece.word).join("")
    for image in in_line(text, ["spring"]) {
      expect not english.words(image.phrase).has("spring")
      var is_fair = false
      for last, piece in line {
        if unicode.lower(piece.word) != image.noun { continue }
        for first in 0..=last {
          is_fair = is_fair or is_fair_copy(image.phrase, line, first, last)
        }
      }

      if not is_fair { panic("\"{text}\" gave \"{image.phrase}\"") }
    }
  }
}

test "a name is borrowed as a name, whatever else its word can be" {
  name: Text = each("Maria", "Daisy", "Robin", "Rose", "Dawn", "Rivers", "McCoy", "NASA", "Mother")
  frame = each("I walked with # in", "I wrote to # in", "Today, # sang in", "and so. But # sang in")
  expect phrases(frame.replace("#", name)) == [name]
}

test "a name of several words is borrowed whole" {
  name: Text = each("Robin Hood", "Mary-Jane", "London Bridge", "Mr. Fox", "the River Danube")
  expect phrases("I saw {name} in it") == [name]
  expect phrases("I took the New York train") == ["the New York train"]
  expect phrases("I wore T-shirts, and my old T-shirt") == ["T-shirts", "my old T-shirt"]
}

test "a name keeps the word that the writer put before it, and gains none" {
  image: Text = each("a Ford", "my old Ford", "The Hague", "a Paris train", "Anna's Daisy")
  expect phrases("I saw {image} in it") == [image]
  expect phrases("A Ford, the day Maria came") == ["a Ford", "Maria"]
  expect phrases("I walk my Irish setter").is_empty()
}

test "a capital makes no name at the start of a sentence, or in a line with no word in lower case" {
  expect phrases(each("It ends. Daisies open", "Is it so?” Daisies open", "I Picked Daisies"))
    == ["the daisies"]
}

test "a dash isn't a hyphen" {
  expect phrases(each("the cold - moon", "the cold--moon")) == ["the cold moon"]
}

test "Daisy isn't a thing, and the Thames isn't plural" {
  expect in_line("with Daisy by the Thames", []) == [
    Image { noun: "daisy", phrase: "Daisy", kind: :other },
    Image { noun: "thames", phrase: "the Thames", kind: :place },
  ]
}

test "a hyphenated word is borrowed whole, as a noun or as an owner" {
  image: Text = each(
    "my great-great-grandmother",
    "her father-in-law's garden",
    "the old half-moon",
    "the rose-bush",
    "the apple-trees",
    "the jack-o'-lantern",
    "my mother\u{2011}in\u{2011}law",
  )

  expect phrases("I saw {image} in it") == [image]
  expect phrases("Half-moons rise. Anne-Marie's boat") == ["the half-moons", "Anne-Marie's boat"]
  expect phrases("the well-worn path, my rose-colored coat") == ["the path", "the coat"]
}

test "a hyphenated word has the kind and the number of its head" {
  (word, is_plural) =
    each(("sister-in-law", false), ("sisters-in-law", true), ("sister-in-laws", true))
  expect in_line("my {word} sang", []) is [image]
    and image.kind == :being
    and image.is_plural == is_plural
}

test "names that stand together are whole, even with an owner or a small word among them" {
  image: Text =
    each("Aunt May's boat", "New York's Central Park", "Gone With The Wind", "eBay's Ford")
  expect phrases("I saw {image} in it") == [image]
  expect phrases("With Maria I walked") == ["Maria"]
}

test "Will and May are names beside another name, even across a hyphen" {
  name: Text = each("Will Smith", "Aunt May", "Rose-May", "Will-Tom")
  expect phrases("I saw {name} in it") == [name]
  expect phrases("I saw May in it").is_empty()
}

test "a name that another capital follows may not have ended, unless that's a plain \"I\"" {
  expect phrases(each("with Maria I'm glad", "with Anne-marie Tom's in")).is_empty()
  expect phrases(each("with Anne-marie I walked", "with Anne-marie I-spring")) == ["Anne-marie"]
}

test "he passes over what he can't take whole" {
  expect phrases(
    each(
      "the spring-water in",
      "to Palm Springs Hotel in",
      "at Uncle Bob's in",
      "I said, “When Tom is",
    )
  ).is_empty()
  expect phrases(each("to Spring Hill's garden", "my in-laws' garden")) == ["the garden"]
}

test "wherever an owner stands, he borrows it with its apostrophe or not at all" {
  owner: Text =
    each("James'", "Giles’", "Max'", "my boss'", "the boys'", "my half-sisters'", "Anna's")
  frame = each(
    "# in",
    "I saw # in",
    "'Twas # in",
    "I said 'no' to # in",
    "I said, '# is here.' So",
    "‘I saw # in it’",
  )
  plain = owner.replace("’", "'")
  word = english.words(owner).last() else panic("it has a word")
  for owned in ["Ford", "car", "boats", "watch", "old car", "tuba", "spring", "very own", ""] {
    for phrase in phrases(frame.replace("#", "{owner} {owned}")) {
      expect phrase.contains(plain) or not english.words(phrase).has(word)
    }
  }

  for owned in ["Ford", "car", "boats", "watch"] {
    expect phrases(frame.replace("#", "{owner} {owned}")) == ["{plain} {owned}"]
  }
}

test "an owner keeps its apostrophe in a quotation that runs on to another line" {
  image: Text = each("James' Ford", "my boss' car")
  expect phrases("I said, 'I drove {image} in") == [image]
}

test "a closing quote isn't an owner's apostrophe" {
  expect phrases("I sang 'Yellow Roses' all day") == ["Yellow Roses"]
  expect phrases("the 'glass' door") == ["the glass door"]
  expect phrases("I said 'the roses' by the boys' boat") == ["the roses", "the boys' boat"]
}

test "after 's he borrows a name or a noun that he knows, and no other word" {
  owner = each("Tom's", "the sun's", "my father-in-law's", "Aunt May's")
  frame = each("so # by it", "so # wheezed", "so # I think", "so #, and")
  for word in ["asleep", "gone", "singing", "tuba", "always", "bone-idle", "half-asleep"] {
    expect phrases(frame.replace("#", "{owner} {word}")).is_empty()
  }

  for word in ["sofa", "roses", "watch", "half-sister", "Ford", "Rolls-Royce"] {
    expect phrases(frame.replace("#", "{owner} {word}")) == ["{owner} {word}"]
  }
}

test "a bare apostrophe can't stand for a verb, so any noun may follow it" {
  expect phrases("my boss' tuba wheezed") == ["my boss' tuba"]
}

fn are_plural(text: Str) -> List<Bool> { in_line(text, []).map(image => image.is_plural) }

test "a noun whose ending misleads has its own number, wherever it stands" {
  frame = each("the # in", "My old # in", "THE # IN", "Tom's # in", "my boss' # in", "the sea-# in")
  for word in ["feet", "teeth", "people", "People", "geese"] {
    expect are_plural(frame.replace("#", word)) == [true]
  }

  for word in ["news", "News", "canvas", "gas", "lens", "atlas", "bus"] {
    expect are_plural(frame.replace("#", word)) == [false]
  }
}

test "any other unknown noun goes by its ending" {
  expect are_plural("the lenses in the tubas by the abyss in the cattle in")
    == [true, true, false, false]
}

test "a name with a title is singular, though what it owns or describes may not be" {
  title = each("Mr", "Mrs", "Ms", "Dr", "St") + each(". ", " ")
  name = title + each("Woods", "Jones", "Ann Rivers", "Smith-Fields", "Feet", "Fox")
  expect are_plural(each("We met {name} in", "{name} came in", "my old {name} in")) == [false]
  expect are_plural(each("We fed {name}'s cats", "We took the {title}Louis trains")) == [true]
}
