// Just enough English to take a line apart.
import unicode

part english/tokens

pub const articles = word_set("the a an this that these those each every one some no another")
pub const possessives = word_set("my your his her its our their")

// Words that a verb usually follows.
pub const verb_leads = word_set("""
  i you we they he she it who to will would shall should can could may might must do does did not
  never won't can't cannot don't didn't couldn't wouldn't i'll i'd we'll you'll they'll let
  """)

// Words that an adjective usually follows.
pub const adjective_leads = word_set("""
  is are was were am be been so too very as feel feels felt seem seems seemed grow grows grew grown
  """)

pub const prepositions = word_set("""
  of in on at by for with from into onto over under through across above below beneath behind beside
  beyond between against along among around near past toward towards until till upon without inside
  outside like after before
  """)

pub const adjectives = word_set("""
  old new young small little big great long tall high low deep wide thin cold warm hot wet dry dark
  pale bright soft hard slow quick quiet loud empty full broken rusty dusty heavy tired lost dead
  red blue green yellow white black gray grey brown golden silver wild sweet bitter good bad poor
  first last next same other only whole best worst most least few
  """)

const other_small_words = word_set("""
  and or but nor yet if then than when where while which what how why because though me him us
  them has have had there here all still now just only again up down out off away once always
  """)

// The period after one of these doesn't end a sentence.
pub const titles = word_set("Mr Mrs Ms Dr St")

pub fn word_set(text: Str) -> Set<Text> { Set.of(text.words().map(word => copy word)) }

// Whether a word only holds a sentence together, and says nothing of its subject.
pub fn is_small(word: Str) -> Bool {
  articles.has(word)
    or possessives.has(word)
    or verb_leads.has(word)
    or adjective_leads.has(word)
    or prepositions.has(word)
    or other_small_words.has(word)
}

// Whether a word is the root itself, or the root with a regular ending.
pub fn is_form_of(word: Str, root: Str) -> Bool {
  if root.strip_suffix("e") is some(stem) and word.strip_prefix(stem) is some("ed" | "ing") {
    return true
  }

  if root.strip_suffix("y") is some(stem) and word.strip_prefix(stem) is some("ies" | "ied") {
    return true
  }

  ending = word.strip_prefix(root) else return false
  doubled = root.last_bytes(1)
  ending is "" | "s" | "es" | "'s" | "ed" | "ing"
    or ending.strip_prefix(doubled) is some("ed" | "ing")
}

// The "anna" of "anna's". He can't tell this 's from that of "is" or "has".
pub fn owner_in(word: Str) -> Str? { word.strip_suffix("'s") }

// The words of a line, in lower case and without punctuation. A hyphen separates two words, so
// "half-light" ends on "light", while an apostrophe doesn't, so "spring's" isn't "spring".
// A character that can't be seen, such as a soft hyphen, is passed over.
pub fn words(line: Str) -> List<Text> {
  plain = as_seen(line)
  in_lower_case(pieces(plain))
}

pub fn words_as_written(line: Str) -> List<Text> {
  plain = as_seen(line)
  pieces(plain).map(piece => copy piece.word)
}

// A word where it stands, with the text back to the word before, and on to the end of the line.
type Piece { before: Str, word: Str, after: Str }

fn pieces(plain: Str) -> List<Piece> {
  var found = List<Piece>(), rest = plain
  loop {
    (before, onward) = unicode.split_prefix_where(rest, c => c == '\'' or not is_in_word(c))
    if onward.is_empty() { return found }
    (run, _) = unicode.split_prefix_where(onward, c => is_in_word(c))
    (word, _) = unicode.split_suffix_where(run, c => c == '\'')
    rest = onward.trim_prefix(word)
    found.push(Piece { before, word, after: rest })
  }
}

fn in_lower_case(written: [Piece]) -> List<Text> { written.map(piece => unicode.lower(piece.word)) }

fn as_seen(line: Str) -> Text {
  unicode.split_where(line, c => unicode.is_default_ignorable(c)).join("").replace("’", "'")
}

// Whether a line's last mark, inside any quotes or brackets, is one that ends a sentence.
pub fn ends_sentence(line: Str) -> Bool {
  (inside, _) = unicode.split_suffix_where(line, c => c is '"' | '\'' | '”' | '’' | ')' | ']')
  inside.last_bytes(1) is "." | "!" | "?"
}

pub fn is_capitalized(text: Str) -> Bool {
  text.char_list().first() is some(c) and unicode.is_upper(c)
}

pub fn capitalize(text: Str) -> Text {
  first = unicode.first_graphemes(text, 1)
  unicode.upper(first) + text[first.size..]
}

fn is_in_word(c: Char) -> Bool {
  unicode.is_letter(c) or unicode.is_digit(c) or is_accent(c) or c == '\''
}

fn is_accent(c: Char) -> Bool { unicode.category(c) is :nonspacing_mark | :spacing_mark }

test "an accent doesn't split a word, even one that lower case brings out" {
  expect words(each("İspring", "e\u{301}spring")).size == 1
  expect words("spring\u{301}") != ["spring"]
}

test "case and punctuation aren't part of a word" {
  expect words("“O Café—half-LIGHT!” ") == ["o", "café", "half", "light"]
  expect words("I said 'spring', not spring’s 2") == ["i", "said", "spring", "not", "spring's", "2"]
  expect words(each("", " ... ", "''")).is_empty()
}

test "a root is known by its regular endings, and not by its first letters" {
  expect is_form_of(each("drop", "drops", "dropped", "dropping", "drop's"), "drop")
  expect is_form_of(each("dances", "danced", "dancing"), "dance")
  expect is_form_of(each("carries", "carried", "carrying"), "carry")
  expect not is_form_of(each("card", "carpet", "ca", ""), "car")
}
