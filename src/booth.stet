// The ticket booth, where the writer picks six words.
import random { Rng }
import ./dictionary { Word }
import ./english
import ./poem { SixWords }
import ./stock

pub fn welcome() -> Text {
  rows = stock.words.map(word => {
    "  {word.name.pad_end(8)}{word.senses.map(sense => sense.name).join(", ")}"
  })

  """
    SIX WORDS ON A CAROUSEL

    Step up! I run this carousel, and it only carries words. You pick six, and we
    take turns writing lines that end on them. They come around in a new order in
    every stanza: that's a sestina. It needn't rhyme. I keep track of the order,
    and I'll bring each word back in a sense that we haven't used.

    Here's my stock, with the senses that each word has:

    {rows.join("\n")}
    """
}

pub type Booth { picked: List<Word> }
  claim @picked.size <= 6
  // No word is picked twice.
  claim every a in 0..@picked.size {
    every b in 0..a { @picked[a].name != @picked[b].name }
  }

pub type Refusal = not_in_stock(Text) | picked_twice(Text) | too_many

Refusal is Shown {
  fn text(self) -> Text {
    match self {
      :not_in_stock(name) => "I have no \"{name}\" in stock."
      :picked_twice(name) => "\"{name}\" can only have one seat."
      :too_many => "There are only six seats."
    }
  }
}

pub fn Booth.new() -> Booth { Booth { picked: [] } }

pub fn Booth.six_words(self) -> SixWords? { SixWords.of(@picked) }

pub fn Booth.prompt(self) -> Text {
  if @picked.is_empty() { return "Type six of them, or press Enter and I'll pick." }
  names = @picked.map(word => word.name).join(", ")
  "So far: {names}. Type {6 - @picked.size} more, or press Enter and I'll pick the rest."
}

// Seats all the words on a line, or none of them. A blank line leaves the choice to chance.
pub fn Booth.hear(edit self, line: Str, edit rng: Rng) {
  var names = english.words(line)
  if line.is_blank() {
    free = stock.words.map(word => word.name).filter(name => not @has(name))
    names = rng.sample(free, 6 - @picked.size)
  }

  var tried = self
  for name in names { tried.seat(name) }

  self = tried
}

fn Booth.seat(edit self, name: Str) {
  word = stock.find(name) else fail Refusal.not_in_stock(name)
  if @has(word.name) { fail Refusal.picked_twice(name) }
  if @picked.size == 6 { fail Refusal.too_many }
  @picked.push(word)
}

fn Booth.has(self, name: Str) -> Bool { @picked.any(word => word.name == name) }
