// What the operator knows about an end word.

pub data Word { name: Text, senses: List<Sense> } where senses.size > 0

pub type Role = noun | verb | noun_or_verb | adjective

pub data Sense {
  name: Text,  // One word, which the writer types to correct a guess.
  gloss: Text,
  role: Role = :noun,
  // Words that suggest this sense anywhere in a line, separated by spaces.
  cues: Text = "",
  // Phrases that suggest it, separated by commas, each with _ in place of the word at its end.
  phrases: Text = "",
}
