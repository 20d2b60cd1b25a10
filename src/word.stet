// What the operator knows about an end word.

pub data Word { name: Text, senses: List<Sense> } where senses.size > 0

pub data Sense {
  name: Text,  // One word, which the writer types to correct a guess.
  gloss: Text,
}
