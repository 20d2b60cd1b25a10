// The words that a writer can pick from. Each lists its commonest sense first.
import ./stock/light
import ./stock/post
import ./stock/spring
import ./dictionary { Word }

pub const words: List<Word> = [spring.word, light.word, post.word]

pub fn find(name: Str) -> Word? { try words.first_where(word => word.name == name) }
