// Finds whether a term of a clause is a noun, and of what kind and number.
import ../english { word_set }
import ../nouns { Kind, Noun }
import ./grouping { Clause, Span }

// Nouns that paint no picture.
const dull_nouns = word_set(
  "way end edge kind sort rest top bottom middle back front side time thing things lot bit day"
)

// How he knows that a term is a noun.
type Evidence =
  | listed(Noun)       // Its last word is on his lists, as in "half-moon".
  | listed_head(Noun)  // The word before its preposition is, as in "sisters-in-law".
  | position           // It stands where only a noun could.
  | name               // He has only its capitals to go by.

pub fn noun(clause: Clause, term: Span) -> Noun? {
  evidence = try evidence_for(clause, term)
  Noun { kind: kind_of(clause, term, evidence), is_plural: takes_plural(clause, term, evidence) }
}

fn evidence_for(clause: Clause, term: Span) -> Evidence? {
  if head_before_preposition(clause, term) is some(head) {
    if is_main_noun(clause, term, :listed_head(head)) { return :listed_head(head) }
  } else if nouns.look_up(clause.word(term.last)) is some(listed) {
    if is_main_noun(clause, term, :listed(listed)) { return :listed(listed) }
  } else if stands_as_noun(clause, term) {
    return :position
  }

  if is_whole_name(clause, term) { :name } else { none }
}

fn kind_of(clause: Clause, term: Span, evidence: Evidence) -> Kind {
  match evidence {
    // Daisy isn't a thing to be picked, as a daisy is.
    :listed(known) | :listed_head(known) => if known.kind is :thing and clause.is_name(term.last) {
      :other
    } else {
      known.kind
    }
    :position | :name => :other
  }
}

// Whether his verb is plural. It isn't for "Mrs. Woods", whatever the form of her name.
fn takes_plural(clause: Clause, term: Span, evidence: Evidence) -> Bool {
  has_plural_form(clause.word(term.last), evidence) and not has_title(clause, term)
}

fn has_plural_form(last_word: Str, evidence: Evidence) -> Bool {
  match evidence {
    :listed(known) => known.is_plural
    :listed_head(head) => head.is_plural or nouns.looks_plural(last_word)  // "sister-in-laws"
    :position => nouns.plurals_without_s.has(last_word)
      or (nouns.looks_plural(last_word) and not nouns.singulars_with_s.has(last_word))
    :name => nouns.plurals_without_s.has(last_word)  // The s of "James" says nothing.
  }
}

// A title that opens a sentence isn't a name, so it's just before the term.
fn has_title(clause: Clause, term: Span) -> Bool {
  clause.has_name(term)
    and clause.tokens[max(term.first - 1, 0)..term.last].any(
      token => english.titles.has(token.text)
    )
}

// The "sisters" of "sisters-in-law", if it's on his lists.
fn head_before_preposition(clause: Clause, term: Span) -> Noun? {
  for at in term.first..term.last {
    if clause.follows_hyphen(at + 1)
        and english.prepositions.has(clause.word(at + 1))
        and nouns.look_up(clause.word(at)) is some(head) {
      return head
    }
  }

  none
}

// Whether a term that's on his lists is the main noun of its phrase here.
fn is_main_noun(clause: Clause, term: Span, evidence: Evidence) -> Bool {
  clue = clue_before(clause, term)
  if english.verb_leads.has(clause.word(clue)) { return false }
  if nouns.doubtful.has(clause.word(term.last)) and not introduces_noun(clause, clue) {
    return false
  }

  // In "the sun streams" the second word is a verb, and in "the kitchen window" it's the noun.
  if has_plural_form(clause.word(term.last), evidence) {
    return nouns.look_up(clause.word(clue)) is none or clause.is_owner(clue)
  }

  next = clause.word(term.last + 1)
  nouns.doubtful.has(next) or not (nouns.look_up(next) is some(head) and not head.is_plural)
}

// Whether a term that isn't on his lists stands where only a noun could, as in "the accordion in
// the hall".
fn stands_as_noun(clause: Clause, term: Span) -> Bool {
  word = clause.word(term.last)
  next = clause.word(term.last + 1)
  clue = clue_before(clause, term)
  introduces_noun(clause, clue)
    and (clause.owner_mark(clue) is not some(:apostrophe_s) or is_surely_noun(clause, term.last))
    and clause.word(clue) != "her"  // Compare "I saw her run to the gate".
    and not english.adjectives.has(word)
    and not dull_nouns.has(word)
    and not word.ends_with("ly")
    and (english.is_small(next) or has_verb_after(clause, term.last))
    and next is not "of" | "and" | "but" | "or" | "yet"
}

// No other word will do after 's, which may stand for "is" or "has", as in "Tom's asleep".
fn is_surely_noun(clause: Clause, at: Int) -> Bool {
  clause.is_name(at) or nouns.is_known(clause.word(at))
}

// Whether a term is all of a name, and stands for something by itself.
fn is_whole_name(clause: Clause, term: Span) -> Bool {
  if not clause.has_name(term) { return false }
  next = term.last + 1

  // As in "my Irish setter" or "the New York train".
  describes_next = grouping.noun_leads.has(clause.word(term.first - 1))
    and clause.is_vivid(next)
    and (term.first == term.last or nouns.look_up(clause.word(next)) is not none)
  not describes_next and clause.continues_name(next) is :no
}

// The position of the word that tells him whether a term is a noun. That's the one before its last
// part, or before all of it if it's built on a noun that he knows, as "rose-bush" is and
// "well-worn" isn't.
fn clue_before(clause: Clause, term: Span) -> Int {
  has_noun =
    clause.tokens[term.first..term.last].any(token => nouns.look_up(token.word) is not none)
  if has_noun and not clause.has_name(term) { term.first - 1 } else { term.last - 1 }
}

// Whether a word ends "the", "the old", "Anna's" or the like.
fn introduces_noun(clause: Clause, at: Int) -> Bool {
  clause.is_lead(at)
    or (english.adjectives.has(clause.word(at)) and clause.is_lead(at - 1))
    or clause.is_owner(at)
}

// As in "the tuba wheezed" or "a tuba wheezes". With "the", the second could be a plural noun.
fn has_verb_after(clause: Clause, at: Int) -> Bool {
  next = clause.word(at + 1)
  (next.ends_with("ed") and next.size > 5)
    or (nouns.looks_plural(next) and clause.word(at - 1) is "a" | "an")
}
