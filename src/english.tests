import ./imagery

// Every character that takes no room on the screen, such as a soft hyphen or an emoji's selector.
fn invisibles() -> List<Char> {
  ranges = unicode.property_ranges("Default_Ignorable_Code_Point") else panic("Unicode has it")
  var found = List<Char>()
  for range in ranges.chunks(2) {
    for code in range[0]..=range[1] { found.push(Char.of(u32(code)) else panic("it's a Char")) }
  }

  found
}

fn expect_same_reading(before: Str, hidden: Char, after: Str) {
  (seen, typed) = ("{before}{after}", "{before}{hidden}{after}")
  expect words_as_written(typed) == words_as_written(seen)
  expect imagery.in_line(typed, []) == imagery.in_line(seen, [])
}

test "any line is read as it looks" (before: Text, after: Text, pick: u16) {
  all = invisibles()
  expect_same_reading(before, all[pick % all.size], after)
}

test "no invisible character changes a line's words or images, inside a word or around it" {
  (before, after) = each(("my off", "spring"), ("the old", " gate"), ("'", "'tis"), ("O!", ""))
  for hidden in invisibles() { expect_same_reading(before, hidden, after) }
}
