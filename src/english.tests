import ./imagery

// Every character that takes no room on the screen, such as a soft hyphen or an emoji's selector.
fn invisibles() -> List<Char> {
  ranges = unicode.property_ranges("Default_Ignorable_Code_Point") else panic("Unicode has it")
  var found = List<Char>()
  for range in ranges.chunks(2) {
    for code in range[0]..=range[1] { found.push(Char.of(u32(code)) else panic("it's a Char")) }
  }

  found
}

fn expect_same_reading(before: Str, hidden: Char, after: Str) {
  (seen, typed) = ("{before}{after}", "{before}{hidden}{after}")
  expect words_as_written(typed) == words_as_written(seen)
  expect imagery.in_line(typed, []) == imagery.in_line(seen, [])
}

test "any line is read as it looks" (before: Text, after: Text, pick: u16) {
  all = invisibles()
  expect_same_reading(before, all[pick % all.size], after)
}

test "no invisible character changes a line's words or images, inside a word or around it" {
  (before, after) = each(("my off", "spring"), ("the old", " gate"), ("'", "'tis"), ("O!", ""))
  for hidden in invisibles() { expect_same_reading(before, hidden, after) }
}

test "each gap between two words is read as one kind" {
  expect tokens("-so - Mrs. James' rock-'n, it! Is").map(token => token.gap) == [
    :new_sentence,
    :space,
    :title_period,
    :apostrophe,
    :hyphen("-", "-'"),
    :new_clause,
    :new_sentence,
  ]
}

fn owners(line: Str) -> List<Text> {
  tokens(line).filter(token => token.owner_mark is not none).map(token => token.text)
}

test "an apostrophe makes an owner, unless it's needed to close a quotation" {
  expect owners("Anna's and James' Ford") == ["Anna's", "James"]
  expect owners("'the boys' boat").is_empty()
  expect owners("'the boys' boat.'") == ["boys"]
  expect owners("'the boys' and the girls' 'boat'") == ["girls"]
}
