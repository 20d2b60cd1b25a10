// Finds the images in a line, worded so that the operator can set them in a line of his own.
import unicode
import ./english { Gap, OwnerMark, Token, word_set }
import ./nouns { Kind, Noun }

// For "a rusty gate", the noun is "gate" and the phrase is "the rusty gate".
pub data Image { noun: Text, phrase: Text, kind: Kind, is_plural: Bool = false }

// Words such as "that" are left out, since a verb often follows them.
const noun_leads = word_set("the a an my your his her its our their")

const adjectives = word_set("""
  old new young small little big great long tall high low deep wide thin cold warm hot wet dry dark
  pale bright soft hard slow quick quiet loud empty full broken rusty dusty heavy tired lost dead
  red blue green yellow white black gray grey brown golden silver wild sweet bitter good bad poor
  first last next same other only whole best worst most least few
  """)

// Nouns that paint no picture.
const dull_nouns = word_set(
  "way end edge kind sort rest top bottom middle back front side time thing things lot bit day"
)

// An image never has one of the end words in it, which would be one more use of that word.
pub fn in_line(text: Str, end_words: [Text]) -> List<Image> {
  claim every image in result {
    every end in end_words { not english.is_form_of(image.noun, end) }
  }

  line = english.tokens(text)
  var found = List<Image>()
  for tokens in english.clauses(line) {
    clause = Clause { tokens, end_words }
    for at in 0..tokens.size {
      if clause.image_at(at) is some(image) { found.push(image) }
    }
  }

  found
}

type Clause { tokens: [Token], end_words: [Text] }

// The word at a position in lower case, or "" beyond either end of the clause.
fn Clause.word(self, at: Int) -> Str { @tokens.get(at)?.word else "" }

fn Clause.is_name(self, at: Int) -> Bool { @tokens.get(at)?.is_name else false }

fn Clause.owner_mark(self, at: Int) -> OwnerMark? { @tokens.get(at)?.owner_mark }

// Whether a word goes with the one before it, as in "T-shirt" or "London Bridge". An image has all
// of the words that are tied together, or none of them.
fn Clause.is_tied(self, at: Int) -> Bool { @follows_hyphen(at) or @continues_name(at) }

fn Clause.follows_hyphen(self, at: Int) -> Bool {
  0 < at < @tokens.size and @tokens[at].gap is :hyphen(_, _)
}

fn Clause.continues_name(self, at: Int) -> Bool {
  @is_name(at) and @is_name(at - 1) and not @is_speaker(at) and not @is_speaker(at - 1)
}

// As in "with Maria I walked".
fn Clause.is_speaker(self, at: Int) -> Bool {
  @tokens[at].text is "I" | "I'm" | "I'll" | "I'd" | "I've" and not @follows_hyphen(at + 1)
}

// The first of the words that are tied to this one.
fn Clause.first_tied(self, at: Int) -> Int {
  claim min(at, 0) <= result <= at

  var first = at
  while @is_tied(first) { first -= 1 }

  first
}

fn Clause.is_end_word(self, word: Str) -> Bool {
  @end_words.any(end => english.is_form_of(word, end))
}

// Whether the word at a position says enough to begin or end an image.
fn Clause.is_vivid(self, at: Int) -> Bool {
  word = @word(at)
  root = word.cut('\'').0
  is_first_name = root is "will" | "may" and (@continues_name(at) or @continues_name(at + 1))
  not word.is_empty()
    and (is_first_name or not (english.is_small(word) or english.is_small(root)))
    and not @is_end_word(word)
}

// Whether a word could be in an image, with those before it that are tied to it. He passes over
// "spring-water" if spring is an end word, and the opening of “When Tom comes”.
fn Clause.can_borrow(self, at: Int) -> Bool {
  if not @is_vivid(at) { return false }
  first = @first_tied(at)
  (first == at or @is_vivid(first) or @is_lead(first))
    and not @tokens[first..at].any(token => @is_end_word(token.word))
}

// The image that ends at this word.
fn Clause.image_at(self, at: Size) -> Image? {
  word = @word(at)
  if word.has('\'') or @is_tied(at + 1) or @owner_mark(at) is not none or not @can_borrow(at) {
    return none
  }

  noun = try @noun_at(at)
  is_plural = noun.is_plural and not @has_title(at)
  Image { noun: word, phrase: @phrase(at), kind: noun.kind, is_plural }
}

fn Clause.noun_at(self, at: Size) -> Noun? {
  known = @look_up(at)
  if known is some(noun) and @is_known_noun(at, noun) {
    // Daisy isn't a thing to be picked, as a daisy is.
    return if @is_name(at) and noun.kind is :thing { Noun { ..noun, kind: :other } } else { noun }
  }

  is_plural = nouns.misleading.get(@word(at))
  if known is none and @is_new_noun(at) {
    return Noun { kind: :other, is_plural: is_plural else looks_plural(@word(at)) }
  }

  if @ends_name(at) { Noun { kind: :other, is_plural: is_plural else false } } else { none }
}

// Whether a name with a title ends here. A title that opens a sentence is just before the name.
fn Clause.has_title(self, at: Size) -> Bool {
  first = @start_of(at)
  @has_name(first, at)
    and @tokens[max(first - 1, 0)..at].any(token => english.titles.has(token.text))
}

// A hyphenated word is known by its last part, as "half-moon" is, unless it's like
// "sisters-in-law".
fn Clause.look_up(self, at: Size) -> Noun? {
  for part in @start_of(at)..at {
    if @follows_hyphen(part + 1)
        and english.prepositions.has(@word(part + 1))
        and nouns.look_up(@word(part)) is some(head) {
      return Noun { ..head, is_plural: head.is_plural or looks_plural(@word(at)) }
    }
  }

  nouns.look_up(@word(at))
}

// Where the noun that ends here starts, for judging it by the word before. That's its last part,
// unless it's built on a noun that he knows, as "rose-bush" is and "well-worn" isn't.
fn Clause.noun_start(self, at: Size) -> Int {
  first = @start_of(at)
  has_noun = @tokens[first..at].any(token => nouns.look_up(token.word) is not none)
  if has_noun and not @has_name(first, at) { first } else { at }
}

// Whether a word on the operator's lists is the head of a noun phrase here.
fn Clause.is_known_noun(self, at: Size, noun: Noun) -> Bool {
  first = @noun_start(at)
  previous = @word(first - 1)
  if english.verb_leads.has(previous) { return false }
  if nouns.doubtful.has(@word(at)) and not @is_introduced(first) { return false }

  // In "the sun streams" the second word is a verb, and in "the kitchen window" it's the head.
  if noun.is_plural {
    return nouns.look_up(previous) is none or @is_owner(first - 1)
  }

  next = @word(at + 1)
  nouns.doubtful.has(next) or not (nouns.look_up(next) is some(head) and not head.is_plural)
}

// Whether an unknown word stands where only a noun could, as in "the accordion in the hall".
fn Clause.is_new_noun(self, at: Size) -> Bool {
  word = @word(at)
  next = @word(at + 1)
  first = @noun_start(at)

  // Compare "Tom's asleep".
  if @owner_mark(first - 1) is some(:apostrophe_s)
      and not @is_name(at)
      and not nouns.misleading.has(word) {
    return false
  }

  @is_introduced(first)
    and @word(first - 1) != "her"  // Compare "I saw her run to the gate".
    and not adjectives.has(word)
    and not dull_nouns.has(word)
    and not word.ends_with("ly")
    and (english.is_small(next) or @is_verb_after(at))
    and next is not "of" | "and" | "but" | "or" | "yet"
}

// As in "the tuba wheezed" or "a tuba wheezes". With "the", the second could be a plural noun.
fn Clause.is_verb_after(self, at: Size) -> Bool {
  next = @word(at + 1)
  (next.ends_with("ed") and next.size > 5) or (looks_plural(next) and @word(at - 1) is "a" | "an")
}

// Whether a word follows "the", "the old", "Anna's" or the like.
fn Clause.is_introduced(self, at: Int) -> Bool {
  @is_lead(at - 1) or (adjectives.has(@word(at - 1)) and @is_lead(at - 2)) or @is_owner(at - 1)
}

fn Clause.is_owner(self, at: Int) -> Bool { @is_vivid(at) and @owner_mark(at) is not none }

// Where the name or the hyphenated word that runs up to this word starts, leaving out what leads up
// to it in "The Hague" or "Anna's Daisy". Any other word starts by itself.
fn Clause.start_of(self, at: Int) -> Int {
  claim min(at, 0) <= result <= at

  var first = at
  while @follows_hyphen(first)
      or (@continues_name(first) and not @is_lead(first - 1) and not @is_owner(first - 1)) {
    first -= 1
  }

  first
}

fn Clause.has_name(self, first: Int, last: Int) -> Bool {
  @tokens[first..last + 1].any(token => token.is_name)
}

// Whether a name ends here, and stands for something by itself.
fn Clause.ends_name(self, at: Size) -> Bool {
  first = @start_of(at)
  if not @has_name(first, at) { return false }
  next = @word(at + 1)

  // As in "my Irish setter" or "the New York train".
  describes_next = noun_leads.has(@word(first - 1))
    and @is_vivid(at + 1)
    and (first == at or nouns.look_up(next) is not none)
  not describes_next and (next == "i" or not @is_name(at + 1))
}

fn Clause.phrase(self, at: Size) -> Text {
  // No phrase ends inside a hyphenated word, or among names that stand together.
  proved require not @is_tied(at + 1)

  first = @phrase_start(at)
  if @is_lead(first) { return @with_lead(first + 1, at) }
  quoted = @quote(first, at)
  if @has_name(first, at) or first < @start_of(at) { return quoted }
  noun = unicode.lower(quoted)
  if nouns.family.has(noun) { english.capitalize(noun) } else { "the {noun}" }
}

// The first word that he borrows with the noun that ends here.
fn Clause.phrase_start(self, at: Size) -> Int {
  // Nor does a phrase begin inside a hyphenated word, or among names that stand together.
  claim not @is_tied(result)

  first = @start_of(at)
  before = first - 1
  if @is_lead(before) { return before }
  if @is_modifier(before, at) {
    lead = @start_of(before) - 1
    if @is_lead(lead) { return lead }
  }

  if @is_tied(first) or @is_named_owner(before) { @first_tied(before) } else { first }
}

// Whether he would borrow a word from between "the" and a noun. He leaves out one like "well-worn".
fn Clause.is_modifier(self, at: Int, noun: Size) -> Bool {
  if not @can_borrow(at) { return false }
  if @is_owner(at) { return true }
  if @follows_hyphen(at) and not @has_name(@start_of(at), at) { return false }

  // Compare "my old Ford" with "the day Maria came".
  if @is_name(noun) { adjectives.has(@word(at)) } else { not looks_plural(@word(at)) }
}

// Whether an owner can do without a "the", as "Grandpa's" can even at the start of a sentence.
fn Clause.is_named_owner(self, at: Int) -> Bool {
  @is_owner(at)
    and @can_borrow(at)
    and @tokens[@first_tied(at)..at + 1].any(token => english.is_capitalized(token.text))
}

// A word such as "my" leads up to nothing if it's part of something else, as in "oh-my-stars" or
// "Plan A".
fn Clause.is_lead(self, at: Int) -> Bool {
  noun_leads.has(@word(at)) and not @is_tied(at) and not @follows_hyphen(at + 1)
}

// These words, and the one that leads up to them. "A Ford" doesn't become "the Ford".
fn Clause.with_lead(self, first: Int, last: Int) -> Text {
  lead = if @has_name(first - 1, last) { @spelling(first - 1) } else { definite(@word(first - 1)) }
  "{lead} {@quote(first, last)}"
}

// These words, joined as the writer joined them. All but the noun are as they were written.
fn Clause.quote(self, first: Int, last: Int) -> Text {
  var text = ""
  for at in first..last { text.add("{@tokens[at].text}{written(@tokens[at + 1].gap)}") }

  text + @spelling(last)
}

fn written(gap: Gap) -> Str {
  match gap {
    :space => " "
    :apostrophe => "' "
    :hyphen(_, typed) => typed
    :title_period => ". "
    :new_clause | :new_sentence => panic("an image is within one clause")
  }
}

fn Clause.spelling(self, at: Int) -> Text {
  if @is_name(at) { @tokens[at].text } else { @word(at) }
}

// The two of them write in one voice, so "my" stays "my". What was "a gate" is now "the gate".
fn definite(lead: Str) -> Text {
  if lead is "a" | "an" | "its" { "the" } else { lead }
}

fn looks_plural(word: Str) -> Bool {
  word.ends_with("s") and word.last_bytes(2) is not "ss" | "us" | "is" | "'s"
}
