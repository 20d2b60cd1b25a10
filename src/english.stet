// Just enough English to take a line apart.
import unicode

// The words of a line, in lower case and without punctuation. A hyphen separates two words, so
// "half-light" ends on "light", while an apostrophe doesn't, so "spring's" isn't "spring".
pub fn words(line: Str) -> List<Text> {
  plain = unicode.lower(line).replace("’", "'")
  var found = List<Text>()
  for piece in unicode.split_where(plain, c => not is_in_word(c)) {
    word = piece.trim_chars("'")
    if not word.is_empty() { found.push(word) }
  }

  found
}

fn is_in_word(c: Char) -> Bool { unicode.is_letter(c) or unicode.is_digit(c) or c == '\'' }

test "case and punctuation aren't part of a word" {
  expect words("“O Café—half-LIGHT!” ") == ["o", "café", "half", "light"]
  expect words("I said 'spring', not spring’s 2") == ["i", "said", "spring", "not", "spring's", "2"]
  expect words(each("", " ... ", "''")).is_empty()
}
