// The words that a writer can pick from. Each lists its commonest sense first. A saved ride knows
// a word by its name and a sense by its position, so a new sense goes last.
import ./dictionary { Word }
import ./stock/bank
import ./stock/cast
import ./stock/charge
import ./stock/draw
import ./stock/fall
import ./stock/light
import ./stock/note
import ./stock/pitch
import ./stock/post
import ./stock/ring
import ./stock/spring
import ./stock/strike

pub const words: List<Word> = [
  spring.word,
  light.word,
  post.word,
  ring.word,
  fall.word,
  bank.word,
  draw.word,
  note.word,
  pitch.word,
  strike.word,
  cast.word,
  charge.word,
]

pub fn find(name: Str) -> Word? { try words.first_where(word => word.name == name) }
