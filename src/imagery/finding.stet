// Finds whether a term of a clause is a noun, and of what kind and number.
import ../english { word_set }
import ../nouns { Noun }
import ./grouping { Clause, Span }

// Nouns that paint no picture.
const dull_nouns = word_set(
  "way end edge kind sort rest top bottom middle back front side time thing things lot bit day"
)

pub fn noun(clause: Clause, term: Span) -> Noun? {
  found = try untitled_noun(clause, term)
  Noun { ..found, is_plural: found.is_plural and not has_title(clause, term) }
}

fn untitled_noun(clause: Clause, term: Span) -> Noun? {
  listed = look_up(clause, term)
  if listed is some(found) and heads_its_phrase(clause, term, found.is_plural) {
    // Daisy isn't a thing to be picked, as a daisy is.
    is_named_thing = clause.is_name(term.last) and found.kind is :thing
    return if is_named_thing { Noun { ..found, kind: :other } } else { found }
  }

  word = clause.word(term.last)
  is_plural = nouns.misleading.get(word)
  if listed is none and stands_as_noun(clause, term) {
    return Noun { kind: :other, is_plural: is_plural else nouns.looks_plural(word) }
  }

  if is_whole_name(clause, term) {
    Noun { kind: :other, is_plural: is_plural else false }
  } else {
    none
  }
}

// A hyphenated word is known by its last part, as "half-moon" is, unless it's like
// "sisters-in-law".
fn look_up(clause: Clause, term: Span) -> Noun? {
  word = clause.word(term.last)
  for at in term.first..term.last {
    if clause.follows_hyphen(at + 1)
        and english.prepositions.has(clause.word(at + 1))
        and nouns.look_up(clause.word(at)) is some(head) {
      return Noun { ..head, is_plural: head.is_plural or nouns.looks_plural(word) }
    }
  }

  nouns.look_up(word)
}

// A title that opens a sentence isn't a name, so it's just before the term.
fn has_title(clause: Clause, term: Span) -> Bool {
  clause.has_name(term)
    and clause.tokens[max(term.first - 1, 0)..term.last].any(
      token => english.titles.has(token.text)
    )
}

// Whether a term that's on his lists is the main noun of its phrase here.
fn heads_its_phrase(clause: Clause, term: Span, is_plural: Bool) -> Bool {
  clue = clue_before(clause, term)
  if english.verb_leads.has(clause.word(clue)) { return false }
  if nouns.doubtful.has(clause.word(term.last)) and not introduces_noun(clause, clue) {
    return false
  }

  // In "the sun streams" the second word is a verb, and in "the kitchen window" it's the head.
  if is_plural {
    return nouns.look_up(clause.word(clue)) is none or clause.is_owner(clue)
  }

  next = clause.word(term.last + 1)
  nouns.doubtful.has(next) or not (nouns.look_up(next) is some(head) and not head.is_plural)
}

// Whether a term that isn't on his lists stands where only a noun could, as in "the accordion in
// the hall".
fn stands_as_noun(clause: Clause, term: Span) -> Bool {
  word = clause.word(term.last)
  next = clause.word(term.last + 1)
  clue = clue_before(clause, term)

  // Compare "Tom's asleep".
  may_follow_verb = clause.owner_mark(clue) is some(:apostrophe_s)
  if may_follow_verb and not clause.is_name(term.last) and not nouns.misleading.has(word) {
    return false
  }

  introduces_noun(clause, clue)
    and clause.word(clue) != "her"  // Compare "I saw her run to the gate".
    and not english.adjectives.has(word)
    and not dull_nouns.has(word)
    and not word.ends_with("ly")
    and (english.is_small(next) or has_verb_after(clause, term.last))
    and next is not "of" | "and" | "but" | "or" | "yet"
}

// Whether a term is all of a name, and stands for something by itself.
fn is_whole_name(clause: Clause, term: Span) -> Bool {
  if not clause.has_name(term) { return false }
  next = term.last + 1

  // As in "my Irish setter" or "the New York train".
  describes_next = grouping.noun_leads.has(clause.word(term.first - 1))
    and clause.is_vivid(next)
    and (term.first == term.last or nouns.look_up(clause.word(next)) is not none)
  not describes_next and clause.continues_name(next) is :no
}

// The position of the word that tells him whether a term is a noun. That's the one before its last
// part, or before all of it if it's built on a noun that he knows, as "rose-bush" is and
// "well-worn" isn't.
fn clue_before(clause: Clause, term: Span) -> Int {
  has_noun =
    clause.tokens[term.first..term.last].any(token => nouns.look_up(token.word) is not none)
  if has_noun and not clause.has_name(term) { term.first - 1 } else { term.last - 1 }
}

// Whether a word ends "the", "the old", "Anna's" or the like.
fn introduces_noun(clause: Clause, at: Int) -> Bool {
  clause.is_lead(at)
    or (english.adjectives.has(clause.word(at)) and clause.is_lead(at - 1))
    or clause.is_owner(at)
}

// As in "the tuba wheezed" or "a tuba wheezes". With "the", the second could be a plural noun.
fn has_verb_after(clause: Clause, at: Int) -> Bool {
  next = clause.word(at + 1)
  (next.ends_with("ed") and next.size > 5)
    or (nouns.looks_plural(next) and clause.word(at - 1) is "a" | "an")
}
