// Finds the images in a line, worded so that the operator can set them in a line of his own.
import unicode
import ./english { Token, word_set }
import ./nouns { Kind }

// For "a rusty gate", the noun is "gate" and the phrase is "the rusty gate".
pub data Image { noun: Text, phrase: Text, kind: Kind, is_plural: Bool = false }

// Words such as "that" are left out, since a verb often follows them.
const noun_leads = word_set("the a an my your his her its our their")

const adjectives = word_set("""
  old new young small little big great long tall high low deep wide thin cold warm hot wet dry dark
  pale bright soft hard slow quick quiet loud empty full broken rusty dusty heavy tired lost dead
  red blue green yellow white black gray grey brown golden silver wild sweet bitter good bad poor
  first last next same other only whole best worst most least few
  """)

// Nouns that paint no picture.
const dull_nouns = word_set(
  "way end edge kind sort rest top bottom middle back front side time thing things lot bit day"
)

// An image never has one of the end words in it, which would be one more use of that word.
pub fn in_line(text: Str, end_words: [Text]) -> List<Image> {
  claim every image in result {
    every end in end_words { not english.is_form_of(image.noun, end) }
  }

  var found = List<Image>()
  for tokens in english.clauses(text) {
    clause = Clause { tokens, end_words }
    for at in 0..tokens.size {
      if clause.image_at(at) is some(image) { found.push(image) }
    }
  }

  found
}

type Clause { tokens: [Token], end_words: [Text] }

// The word at a position in lower case, or "" beyond either end of the clause.
fn Clause.word(self, at: Int) -> Text { unicode.lower(@tokens.get(at)?.text else "") }

fn Clause.is_name(self, at: Int) -> Bool { @tokens.get(at)?.is_name else false }

// Whether the word at a position could be part of an image.
fn Clause.is_vivid(self, at: Int) -> Bool {
  word = @word(at)
  root = word.cut('\'').0
  not word.is_empty()
    and not english.is_small(word)
    and not english.is_small(root)
    and not @end_words.any(end => english.is_form_of(word, end))
}

fn Clause.image_at(self, at: Size) -> Image? {
  word = @word(at)
  if not @is_vivid(at) or word.has('\'') or @continues_name(at + 1) { return none }
  known = nouns.look_up(word)
  if known is some(noun) and @is_known_noun(at, noun) {
    // Daisy isn't a thing to be picked, as a daisy is.
    kind = if @is_name(at) and noun.kind is :thing { Kind.other } else { noun.kind }
    return Image { noun: word, phrase: @phrase(at), kind, is_plural: noun.is_plural }
  }

  if known is none and @is_new_noun(at) {
    return Image { noun: word, phrase: @phrase(at), kind: :other, is_plural: looks_plural(word) }
  }

  if @ends_name(at) { Image { noun: word, phrase: @phrase(at), kind: :other } } else { none }
}

// Whether a word on the operator's lists is the head of a noun phrase here.
fn Clause.is_known_noun(self, at: Size, noun: nouns.Noun) -> Bool {
  previous = @word(at - 1)
  if english.verb_leads.has(previous) { return false }
  if nouns.doubtful.has(@word(at)) and not @is_introduced(at) { return false }

  // In "the sun streams" the second word is a verb, and in "the kitchen window" it's the head.
  if noun.is_plural { return nouns.look_up(previous) is none }
  next = @word(at + 1)
  nouns.doubtful.has(next) or not (nouns.look_up(next) is some(head) and not head.is_plural)
}

// Whether an unknown word stands where only a noun could, as in "the accordion in the hall".
fn Clause.is_new_noun(self, at: Size) -> Bool {
  word = @word(at)
  next = @word(at + 1)
  @is_introduced(at)
    and @word(at - 1) != "her"  // Compare "I saw her run to the gate".
    and not adjectives.has(word)
    and not dull_nouns.has(word)
    and not word.ends_with("ly")
    and (english.is_small(next) or @is_verb_after(at))
    and next is not "of" | "and" | "but" | "or" | "yet"
}

// As in "the tuba wheezed" or "a tuba wheezes". With "the", the second could be a plural noun.
fn Clause.is_verb_after(self, at: Size) -> Bool {
  next = @word(at + 1)
  (next.ends_with("ed") and next.size > 5) or (looks_plural(next) and @word(at - 1) is "a" | "an")
}

// Whether a word follows "the", "the old", "Anna's" or the like.
fn Clause.is_introduced(self, at: Size) -> Bool {
  noun_leads.has(@word(at - 1))
    or (adjectives.has(@word(at - 1)) and noun_leads.has(@word(at - 2)))
    or @is_owner(at - 1)
}

fn Clause.is_owner(self, at: Int) -> Bool { @is_vivid(at) and @word(at).ends_with("'s") }

// Whether a word makes one name with the word before it, as in "London Bridge" or "T-shirt".
fn Clause.continues_name(self, at: Int) -> Bool {
  is_tied = if @tokens.get(at)?.joint == "-" {
    @is_name(at - 1) or @is_name(at)
  } else {
    @is_name(at - 1) and @is_name(at)
  }

  is_tied and @is_vivid(at - 1) and @is_vivid(at) and not @is_owner(at - 1) and not @is_owner(at)
}

// Where the name that runs up to this word starts. Any other word starts by itself.
fn Clause.start_of(self, at: Int) -> Int {
  var first = at
  while @continues_name(first) { first -= 1 }

  first
}

fn Clause.has_name(self, first: Int, last: Int) -> Bool {
  @tokens[first..last + 1].any(token => token.is_name)
}

// Whether a name ends here, and stands for something by itself.
fn Clause.ends_name(self, at: Size) -> Bool {
  first = @start_of(at)
  if not @has_name(first, at) { return false }
  next = @word(at + 1)

  // As in "my Irish setter" or "the New York train".
  describes_next = noun_leads.has(@word(first - 1))
    and @is_vivid(at + 1)
    and (first == at or nouns.look_up(next) is not none)
  not describes_next and (next == "i" or not @is_name(at + 1))
}

fn Clause.phrase(self, at: Size) -> Text {
  first = @start_of(at)
  if @is_lead(first - 1) { return @with_lead(first, at) }

  // Compare "my old Ford" with "the day Maria came".
  previous = @word(first - 1)
  is_modifier = if @is_name(at) {
    adjectives.has(previous) or @is_owner(first - 1)
  } else {
    @is_vivid(first - 1) and not looks_plural(previous)
  }

  modifier = @start_of(first - 1)
  if is_modifier and @is_lead(modifier - 1) { return @with_lead(modifier, at) }
  if @is_owner(first - 1) and english.is_capitalized(@tokens[first - 1].text) {
    return @quote(first - 1, at)
  }

  noun = @quote(first, at)
  if @has_name(first, at) { return noun }
  if nouns.family.has(noun) { english.capitalize(noun) } else { "the {noun}" }
}

// A word such as "my" that's tied to the next, as in "oh-my-stars", isn't borrowed with it.
fn Clause.is_lead(self, at: Int) -> Bool {
  noun_leads.has(@word(at)) and @tokens[at + 1].joint != "-"
}

// These words, and the one that leads up to them. "A Ford" doesn't become "the Ford".
fn Clause.with_lead(self, first: Int, last: Int) -> Text {
  lead = if @has_name(first - 1, last) { @spelling(first - 1) } else { definite(@word(first - 1)) }
  "{lead} {@quote(first, last)}"
}

// These words, joined as the writer joined them. All but the noun are as they were written.
fn Clause.quote(self, first: Int, last: Int) -> Text {
  var text = ""
  for at in first..last { text.add("{@tokens[at].text}{@tokens[at + 1].joint}") }

  text + @spelling(last)
}

fn Clause.spelling(self, at: Int) -> Text {
  if @is_name(at) { @tokens[at].text } else { @word(at) }
}

// The two of them write in one voice, so "my" stays "my". What was "a gate" is now "the gate".
fn definite(lead: Str) -> Text {
  if lead is "a" | "an" | "its" { "the" } else { lead }
}

fn looks_plural(word: Str) -> Bool {
  word.ends_with("s") and word.last_bytes(2) is not "ss" | "us" | "is" | "'s"
}
