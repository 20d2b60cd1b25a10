// Finds the images in a line, worded so that the operator can set them in a line of his own.
import ./english
import ./imagery/finding
import ./imagery/grouping { Clause }
import ./imagery/wording
import ./nouns { Kind, Noun }

// For "a rusty gate", the noun is "gate" and the phrase is "the rusty gate".
pub data Image { noun: Text, phrase: Text, kind: Kind, is_plural: Bool = false }

// An image never has one of the end words in it, which would be one more use of that word.
pub fn in_line(text: Str, end_words: [Text]) -> List<Image> {
  claim every image in result {
    every end in end_words { not english.is_form_of(image.noun, end) }
  }

  line = english.tokens(text)
  var found = List<Image>()
  for tokens in english.clauses(line) {
    clause = Clause { tokens, end_words }
    for at in 0..tokens.size {
      if image_at(clause, at) is some(image) { found.push(image) }
    }
  }

  found
}

// The image that ends at this word.
fn image_at(clause: Clause, last: Size) -> Image? {
  word = clause.word(last)
  is_owner_or_contraction = word.has('\'') or clause.owner_mark(last) is not none
  if is_owner_or_contraction or clause.is_tied(last + 1) or not clause.can_borrow(last) {
    return none
  }

  Noun { kind, is_plural } = try finding.noun(clause, clause.term(last))
  Image { noun: word, phrase: wording.phrase(clause, last), kind, is_plural }
}
