// Which of a clause's words belong together. In "Anna's Aunt May" all three are a group, which is
// borrowed whole or not at all. "Aunt May" is a term, which stands for one thing.
import ../english { OwnerMark, Token, word_set }

// Words such as "that" are left out, since a verb often follows them.
pub const noun_leads = word_set("the a an my your his her its our their")

// Small words that are first names too, as they are in "Will Smith" and "Aunt May".
const first_names = word_set("will may")

pub data Clause { tokens: [Token], end_words: [Text] }

// The positions of some neighboring words, including both ends.
pub data Span { first: Int, last: Int }

// The word at a position in lower case, or "" beyond either end of the clause.
pub fn Clause.word(self, at: Int) -> Str { @tokens.get(at)?.word else "" }

pub fn Clause.is_name(self, at: Int) -> Bool { @tokens.get(at)?.is_name else false }

pub fn Clause.owner_mark(self, at: Int) -> OwnerMark? { @tokens.get(at)?.owner_mark }

pub fn Clause.tokens_in(self, span: Span) -> [Token] { @tokens[span.first..span.last + 1] }

pub fn Clause.has_name(self, span: Span) -> Bool { @tokens_in(span).any(token => token.is_name) }

// A word, with all those before it that are tied to it.
pub fn Clause.group(self, last: Int) -> Span {
  claim min(last, 0) <= result.first <= last and result.last == last

  var first = last
  while @is_tied(first) { first -= 1 }

  Span { first, last }
}

// A word, with the rest of the name or the hyphenated word that runs up to it. Unlike its group,
// this leaves out the first word of "The Hague" or "Anna's Daisy".
pub fn Clause.term(self, last: Int) -> Span {
  claim min(last, 0) <= result.first <= last and result.last == last

  var first = last
  while @follows_hyphen(first)
      or (@is_tied(first) and not @is_lead(first - 1) and not @is_owner(first - 1)) {
    first -= 1
  }

  Span { first, last }
}

// Whether a word is in the same group as the one before it, as in "T-shirt" or "London Bridge".
pub fn Clause.is_tied(self, at: Int) -> Bool { @follows_hyphen(at) or @continues_name(at) is :yes }

pub type Verdict = yes | maybe | no

// Whether a name just before this word goes on into it. He isn't sure of "Anne-marie Smith".
pub fn Clause.continues_name(self, at: Int) -> Verdict {
  if not @is_name(at) { return :no }

  // "I" has a capital wherever it stands, so it's no part of the name in "with Maria I walked".
  // Nor are "I'm" and the like, though only a plain "I" makes him sure of that.
  has_pronoun = [at - 1, at].any(each => {
    @tokens.get(each)?.text is some("I" | "I'm" | "I'll" | "I'd" | "I've")
      and not @follows_hyphen(each + 1)
  })

  if @is_name(at - 1) and not has_pronoun { return :yes }
  if @word(at) == "i" { :no } else { :maybe }
}

pub fn Clause.follows_hyphen(self, at: Int) -> Bool {
  0 < at < @tokens.size and @tokens[at].gap is :hyphen(_, _)
}

// Whether a word such as "my" leads up to a noun. It doesn't if it's part of something else, as in
// "oh-my-stars" or "Plan A".
pub fn Clause.is_lead(self, at: Int) -> Bool {
  noun_leads.has(@word(at)) and not @is_tied(at) and not @follows_hyphen(at + 1)
}

pub fn Clause.is_owner(self, at: Int) -> Bool { @owner_mark(at) is not none and @is_vivid(at) }

// Whether a word says enough to begin or end an image.
pub fn Clause.is_vivid(self, at: Int) -> Bool {
  not @word(at).is_empty() and not @is_small(at) and not @is_end_word(@word(at))
}

// Whether a word's group could be in an image. He passes over "spring-water" if spring is an end
// word, and the opening of “When Tom comes”.
pub fn Clause.can_borrow(self, last: Int) -> Bool {
  if not @is_vivid(last) { return false }
  first = @group(last).first
  (first == last or @is_vivid(first) or @is_lead(first))
    and not @tokens[first..last].any(token => @is_end_word(token.word))
}

// "It's" is as small as "it".
fn Clause.is_small(self, at: Int) -> Bool {
  root = @word(at).cut('\'').0
  is_first_name =
    first_names.has(root) and (@continues_name(at) is :yes or @continues_name(at + 1) is :yes)
  not is_first_name and (english.is_small(@word(at)) or english.is_small(root))
}

fn Clause.is_end_word(self, word: Str) -> Bool {
  @end_words.any(end => english.is_form_of(word, end))
}
