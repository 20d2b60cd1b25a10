// What the operator knows about an end word.

pub data Word { name: Text, senses: List<Sense> } where senses.size > 0

pub type Role = noun | verb | noun_or_verb | adjective

pub data Sense {
  name: Text,  // One word, which the writer types to correct a guess.
  gloss: Text,
  role: Role = :noun,
  // Words that suggest this sense anywhere in a line, separated by spaces.
  cues: Text = "",
  // Phrases that suggest it, separated by commas, each with _ in place of the word at its end.
  phrases: Text = "",
  // Lines that end on the word in this sense, for each kind of image. The image goes at the *, and
  // its number chooses between two forms such as is/are.
  being: Text = "",
  place: Text = "",
  thing: Text = "",
  anything: Text = "",
  // A noun phrase that ends on the word in this sense, for the envoi.
  keepsake: Text = "",
}
