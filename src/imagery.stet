// Finds the images in a line, worded so that the operator can set them in a line of his own.
import unicode
import ./english { word_set }
import ./nouns { Kind }

// For "a rusty gate", the noun is "gate" and the phrase is "the rusty gate".
pub data Image { noun: Text, phrase: Text, kind: Kind, is_plural: Bool = false }

// Words such as "that" are left out, since a verb often follows them.
const noun_leads = word_set("the a an my your his her its our their")

const adjectives = word_set("""
  old new young small little big great long tall high low deep wide thin cold warm hot wet dry dark
  pale bright soft hard slow quick quiet loud empty full broken rusty dusty heavy tired lost dead
  red blue green yellow white black gray grey brown golden silver wild sweet bitter good bad poor
  first last next same other only whole best worst most least few
  """)

// Nouns that paint no picture.
const dull_nouns = word_set(
  "way end edge kind sort rest top bottom middle back front side time thing things lot bit day"
)

// An image never has one of the end words in it, which would be one more use of that word.
pub fn in_line(text: Str, end_words: [Text]) -> List<Image> {
  claim every image in result {
    every end in end_words { not english.is_form_of(image.noun, end) }
  }

  var found = List<Image>()
  for part in english.clauses(text) {
    clause = Clause { written: english.words_as_written(part), end_words }
    for at in 0..clause.written.size {
      if clause.image_at(at) is some(image) { found.push(image) }
    }
  }

  found
}

type Clause { written: List<Text>, end_words: [Text] }

// The word at a position in lower case, or "" beyond either end of the clause.
fn Clause.word(self, at: Int) -> Text { unicode.lower(@written.get(at) else "") }

// Whether the word at a position could be part of an image.
fn Clause.is_vivid(self, at: Int) -> Bool {
  word = @word(at)
  root = word.cut('\'').0
  not word.is_empty()
    and not english.is_small(word)
    and not english.is_small(root)
    and not @end_words.any(end => english.is_form_of(word, end))
}

fn Clause.image_at(self, at: Size) -> Image? {
  word = @word(at)
  if not @is_vivid(at) or word.has('\'') { return none }
  if nouns.look_up(word) is some(noun) {
    if not @is_known_noun(at, noun) { return none }
    return Image { noun: word, phrase: @phrase(at), kind: noun.kind, is_plural: noun.is_plural }
  }

  if @is_new_noun(at) {
    return Image { noun: word, phrase: @phrase(at), kind: :other, is_plural: looks_plural(word) }
  }

  if @is_name(at) { Image { noun: word, phrase: @written[at], kind: :other } } else { none }
}

// Whether a word on the operator's lists is the head of a noun phrase here.
fn Clause.is_known_noun(self, at: Size, noun: nouns.Noun) -> Bool {
  previous = @word(at - 1)
  if english.verb_leads.has(previous) { return false }
  if nouns.doubtful.has(@word(at)) and not @is_introduced(at) { return false }

  // In "the sun streams" the second word is a verb, and in "the kitchen window" it's the head.
  if noun.is_plural { return nouns.look_up(previous) is none }
  next = @word(at + 1)
  nouns.doubtful.has(next) or not (nouns.look_up(next) is some(head) and not head.is_plural)
}

// Whether an unknown word stands where only a noun could, as in "the accordion in the hall".
fn Clause.is_new_noun(self, at: Size) -> Bool {
  word = @word(at)
  next = @word(at + 1)
  @is_introduced(at)
    and @word(at - 1) != "her"  // Compare "I saw her run to the gate".
    and not adjectives.has(word)
    and not dull_nouns.has(word)
    and not word.ends_with("ly")
    and (english.is_small(next) or @is_verb_after(at))
    and next is not "of" | "and" | "but" | "or" | "yet"
}

// As in "the tuba wheezed" or "a tuba wheezes". With "the", the second could be a plural noun.
fn Clause.is_verb_after(self, at: Size) -> Bool {
  next = @word(at + 1)
  (next.ends_with("ed") and next.size > 5) or (looks_plural(next) and @word(at - 1) is "a" | "an")
}

// Whether a word follows "the", "the old", "Anna's" or the like.
fn Clause.is_introduced(self, at: Size) -> Bool {
  noun_leads.has(@word(at - 1))
    or (adjectives.has(@word(at - 1)) and noun_leads.has(@word(at - 2)))
    or @is_owner(at - 1)
}

fn Clause.is_owner(self, at: Int) -> Bool { @is_vivid(at) and @word(at).ends_with("'s") }

// Whether a word has a capital that isn't explained by the start of a clause or by a title.
fn Clause.is_name(self, at: Size) -> Bool {
  at > 0
    and english.is_capitalized(@written[at])
    and (@word(at - 1) == "i" or not english.is_capitalized(@written[at - 1]))
    and not noun_leads.has(@word(at - 1))
    and not (@written.get(at + 1) is some(next) and next != "I" and english.is_capitalized(next))
}

fn Clause.phrase(self, at: Size) -> Text {
  noun = @word(at)
  previous = @word(at - 1)
  if noun_leads.has(previous) { return "{definite(previous)} {noun}" }
  if @is_vivid(at - 1) and noun_leads.has(@word(at - 2)) and not looks_plural(previous) {
    return "{definite(@word(at - 2))} {@written[at - 1]} {noun}"
  }

  if @is_owner(at - 1) and english.is_capitalized(@written[at - 1]) {
    return "{@written[at - 1]} {noun}"
  }

  if nouns.family.has(noun) { english.capitalize(noun) } else { "the {noun}" }
}

// The two of them write in one voice, so "my" stays "my". What was "a gate" is now "the gate".
fn definite(lead: Str) -> Text {
  if lead is "a" | "an" | "its" { "the" } else { lead }
}

fn looks_plural(word: Str) -> Bool {
  word.ends_with("s") and word.last_bytes(2) is not "ss" | "us" | "is" | "'s"
}
