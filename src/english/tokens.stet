// Reads what a line's capitals and punctuation say about its words.
part of english

// What comes between a word and the one before it.
pub type Gap =
  | space                            // With any stray - or ' around it.
  | apostrophe                       // As in "James' Ford", even if it may close a quotation.
  | hyphen(mark: Text, typed: Text)  // In "rock-'n'-roll", more was typed than the hyphen's mark.
  | title_period                     // As in "Mrs. Woods".
  | new_clause                       // A comma, or any other mark that doesn't end a sentence.
  | new_sentence                     // The start of a line is one too.

// How a word shows that it's an owner, as "Anna's" and "James'" do.
pub type OwnerMark = apostrophe_s | bare_apostrophe

pub data Token {
  gap: Gap,
  text: Text,  // As it was written.
  word: Text,  // In lower case.
  is_name: Bool,
  owner_mark: OwnerMark?,
}

pub fn tokens(line: Str) -> List<Token> {
  // These are the very words by which a line was let into the poem.
  claim words(line) returns _ and result.map(token => token.word) == words(line)

  plain = as_seen(line)
  written = pieces(plain)
  ends = quotation_ends(written)

  // A capital in the middle of a sentence makes a name, unless no word starts in lower case.
  has_lower = written.any(piece => starts_in_lower_case(piece.word))
  lowered = in_lower_case(written)
  var found = List<Token>()
  for at, word in take lowered {
    piece = written[at]
    gap: Gap = if at == 0 {
      :new_sentence
    } else {
      gap_between(written[at - 1], piece, ends.has(at - 1))
    }

    is_name = has_lower and gap is not :new_sentence and word != piece.word
    owner_mark = piece.owner_mark(word, ends.has(at))
    found.push(Token { gap, text: piece.word, word, is_name, owner_mark })
  }

  found
}

// The parts that its punctuation divides a line into.
pub fn clauses(line: [Token]) -> List<[Token]> {
  var found = List<[Token]>(), first = 0
  for next in 1..=line.size {
    if next == line.size or line[next].gap is :new_clause | :new_sentence {
      found.push(line[first..next])
      first = next
    }
  }

  found
}

fn starts_in_lower_case(word: Str) -> Bool {
  word.char_list().first() is some(c) and unicode.is_lower(c)
}

fn gap_between(previous: Piece, next: Piece, has_quotation_ended: Bool) -> Gap {
  typed = next.before
  if typed.trim_end() == "." and titles.has(previous.word) { return :title_period }
  mark = typed.trim_suffix("‘").trim_chars("'")
  if mark is "-" | "\u{2010}" | "\u{2011}" { return :hyphen(mark, typed) }
  marks = typed.char_list()
  if marks.any(c => c is '.' | '!' | '?') { return :new_sentence }
  if not marks.all(c => c.is_space() or c is '\'' | '-') { return :new_clause }

  // A quotation may run on to another line, so he's only sure that one of a single word has ended.
  is_quoted_alone = has_quotation_ended and previous.opens_quotation()
  if previous.may_be_bare_owner() and not is_quoted_alone { :apostrophe } else { :space }
}

fn Piece.owner_mark(self, word: Str, ends_quotation: Bool) -> OwnerMark? {
  if owner_in(word) is not none { return :apostrophe_s }
  if @may_be_bare_owner() and not ends_quotation { :bare_apostrophe } else { none }
}

fn Piece.may_be_bare_owner(self) -> Bool {
  @after.starts_with("'") and @word.last_bytes(1).lower_ascii() is "s" | "x" | "z"
}

// The position of the last word of each quotation in single quotes.
fn quotation_ends(written: [Piece]) -> Set<Int> {
  var ends = Set<Int>()
  for first, piece in written {
    if piece.opens_quotation() and last_quoted(written[first..]) is some(last) {
      ends.add(first + last)
    }
  }

  ends
}

// Where a quotation ends that opens at the first of these words. A mark that could be an owner's
// closes it only if no other does, so it does in 'the boys', but not in 'the boys' boat'.
fn last_quoted(onward: [Piece]) -> Size? {
  require onward.size > 0

  others = onward[1..].find_where(piece => piece.opens_quotation()) else onward.size - 1
  up_to_next = onward[..others + 1]
  up_to_next.find_where(piece => piece.has_closing_mark() and not piece.may_be_bare_owner())
    else up_to_next.find_where(piece => piece.may_be_bare_owner())
}

// An apostrophe before one of these doesn't open a quotation, and nor does one before a number.
const clipped_words =
  word_set("tis twas twere twill twixt tween neath til till cause em round bout")

fn Piece.opens_quotation(self) -> Bool {
  (@before.ends_with("'") or @before.ends_with("‘"))
    and not clipped_words.has(@word.lower_ascii())
    and @word.get(0) is not some('0'..='9')
}

fn Piece.has_closing_mark(self) -> Bool {
  (_, past_stops) = unicode.split_prefix_where(@after, c => c is '.' | ',' | '!' | '?')
  past_stops.starts_with("'")
}
