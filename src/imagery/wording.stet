// Words the phrase that he borrows for a noun.
import unicode
import ../english { Gap }
import ../nouns
import ./grouping { Clause, Span }

pub fn phrase(clause: Clause, last: Size) -> Text {
  // No phrase ends inside a hyphenated word, or among names that stand together.
  proved require not clause.is_tied(last + 1)

  borrowed = borrowed_with(clause, last)
  if clause.is_lead(borrowed.first) { return with_lead(clause, borrowed) }
  quoted = quote(clause, borrowed)
  if clause.has_name(borrowed) or borrowed != clause.term(last) { return quoted }
  noun = unicode.lower(quoted)
  if nouns.family.has(noun) { english.capitalize(noun) } else { "the {noun}" }
}

// The noun that ends here, with the words before it that he borrows too.
fn borrowed_with(clause: Clause, last: Size) -> Span {
  // No phrase begins inside a hyphenated word, or among names that stand together.
  claim not clause.is_tied(result.first) and result.last == last

  noun = clause.term(last)
  before = noun.first - 1
  if clause.is_lead(before) { return Span { first: before, last } }
  if is_modifier(clause, before, last) {
    lead = clause.term(before).first - 1
    if clause.is_lead(lead) { return Span { first: lead, last } }
  }

  if clause.is_tied(noun.first) or is_named_owner(clause, before) {
    return Span { first: clause.group(before).first, last }
  }

  noun
}

// Whether he would borrow a word from between "the" and a noun. He leaves out one like "well-worn".
fn is_modifier(clause: Clause, at: Int, noun: Size) -> Bool {
  if not clause.can_borrow(at) { return false }
  if clause.is_owner(at) { return true }
  if clause.follows_hyphen(at) and not clause.has_name(clause.term(at)) { return false }

  // Compare "my old Ford" with "the day Maria came".
  word = clause.word(at)
  if clause.is_name(noun) { english.adjectives.has(word) } else { not nouns.looks_plural(word) }
}

// Whether an owner can do without a "the", as "Grandpa's" can even at the start of a sentence.
fn is_named_owner(clause: Clause, at: Int) -> Bool {
  clause.is_owner(at)
    and clause.can_borrow(at)
    and clause.tokens_in(clause.group(at)).any(token => english.is_capitalized(token.text))
}

// These words, of which the first is one such as "a" or "my". "A Ford" doesn't become "the Ford".
fn with_lead(clause: Clause, words: Span) -> Text {
  Span { first, last } = words
  lead = if clause.has_name(words) { spelling(clause, first) } else { definite(clause.word(first)) }
  "{lead} {quote(clause, Span { first: first + 1, last })}"
}

// The two of them write in one voice, so "my" stays "my". What was "a gate" is now "the gate".
fn definite(lead: Str) -> Str {
  if lead is "a" | "an" | "its" { "the" } else { lead }
}

// These words, joined as the writer joined them. All but the noun are as they were written.
fn quote(clause: Clause, words: Span) -> Text {
  var text = ""
  for at in words.first..words.last {
    text.add(clause.tokens[at].text)
    text.add(written(clause.tokens[at + 1].gap))
  }

  text + spelling(clause, words.last)
}

// He copies just the marks that hold two words together.
fn written(gap: Gap) -> Str {
  match gap {
    :apostrophe => "' "
    :hyphen(_, typed) => typed
    :title_period => ". "
    :space | :new_clause | :new_sentence => " "
  }
}

fn spelling(clause: Clause, at: Int) -> Str {
  if clause.is_name(at) { clause.tokens[at].text } else { clause.word(at) }
}
