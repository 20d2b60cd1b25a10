// Guesses which sense of an end word a line has, from the words around it.
import ./english
import ./form { Seat }
import ./memory { Lesson, Memory }
import ./poem { Meaning, SixWords }
import ./dictionary { Role, Sense, Word }

// A guess is a hunch if nothing in the line sets its sense apart from the others.
pub data Guess { meaning: Meaning, is_hunch: Bool }

// Guesses the sense of a word in a line that has it. The writer's corrections outrank any cue.
pub fn in_line(words: SixWords, taught: Memory, seat: Seat, text: Str) -> Guess {
  spec latest = taught.lessons.last_where(lesson => applies(words, lesson, seat, text))
  claim if latest is some(lesson) {
    not result.is_hunch and result.meaning == lesson.meaning
  } else {
    result == from_cues(words[seat], text)
  }

  word = words[seat]
  for lesson in reverse taught.lessons {
    if lesson.seat == seat and resembles(text, lesson.text, word.name) {
      return Guess { meaning: lesson.meaning, is_hunch: false }
    }
  }

  from_cues(word, text)
}

// Whether a lesson is about this word, in a line much like the text.
spec fn applies(words: SixWords, lesson: Lesson, seat: Seat, text: Str) -> Bool {
  lesson.seat == seat and resembles(text, lesson.text, words[seat].name)
}

// Whether most of what a line says, apart from its end word, was also in an earlier one.
fn resembles(text: Str, earlier_text: Str, end_word: Str) -> Bool {
  said = words_besides(text, end_word)
  heard = Set.of(words_besides(earlier_text, end_word))
  telling = said.filter(word => not english.is_small(word))
  if telling.any(word => word != telling[0]) {
    return telling.count(word => heard.has(word)) * 2 > telling.size
  }

  // One telling word is too little to go by, so the small ones count too, in both lines.
  different = Set.of(said)
  different == heard or different.intersection(heard).size * 3 > max(different.size, heard.size) * 2
}

fn words_besides(text: Str, end_word: Str) -> List<Text> {
  var words = english.words(text)
  words.retain(word => word != end_word)
  words
}

// A tie goes to the sense that's listed first, which is the commonest.
pub fn from_cues(word: Word, text: Str) -> Guess {
  said = english.words(text)
  at = said.find_last_where(each => each == word.name) else panic("the line has the word")
  scores = word.senses.map(sense => evidence(sense, said, at))
  best = scores.find_min_by(score => -score) else panic("a word has a sense")
  Guess { meaning: :listed(best), is_hunch: scores.count(score => score == scores[best]) > 1 }
}

// How strongly a line suggests this sense for its word at the given position.
fn evidence(sense: Sense, said: [Text], at: Size) -> Int {
  var score = 0
  for position, word in said {
    if position != at and sense.cues.words().any(cue => english.is_form_of(word, cue)) {
      score += if (position - at).abs() <= 2 { 4 } else { 3 }
    }
  }

  // A phrase of small words, such as "in the", is the likelier to be there by chance.
  for phrase in sense.phrases.split(',') {
    lead = english.words(phrase)
    if said[..at].last_items(lead.size) == lead {
      score += lead.sum(word => if english.is_small(word) { 2 } else { 5 })
    }
  }

  if role_after(said[..at]) is some(role) and can_play(sense.role, role) { score += 4 }
  score
}

// The part of speech that most likely follows these words.
fn role_after(before: [Text]) -> Role? {
  previous = try before.last()
  if is_determiner(previous) or english.prepositions.has(previous) { return :noun }
  if english.verb_leads.has(previous) { return :verb }
  if english.adjective_leads.has(previous) { return :adjective }

  // Compare "today's post" with "it's light".
  if english.owner_in(previous) is some(owner) {
    return if english.is_small(owner) { none } else { :noun }
  }

  // Compare "the bells ring" with "the brass ring".
  if previous.ends_with("s") and not previous.ends_with("ss") { return :verb }
  if before.size >= 2 and is_determiner(before[before.size - 2]) { :noun } else { none }
}

fn is_determiner(word: Str) -> Bool { english.articles.has(word) or english.possessives.has(word) }

fn can_play(sense: Role, wanted: Role) -> Bool {
  sense == wanted or (sense is :noun_or_verb and wanted is :noun | :verb)
}
