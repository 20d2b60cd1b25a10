import ./samples { pass_turns, ride_after }

test "the prompt names the stanza's order, the line's words and their unused senses" {
  var riding = ride_after([])
  pass_turns(edit riding, 3)
  expect next(riding.so_far).starts_with("""
    ~ Stanza 2 of 6: bank, spring, fall, light, ring, post ~
    To keep this ride, type /save and a file name.
    Line 7 is yours. End on BANK.
    Unused senses of bank:
    """)
  pass_turns(edit riding, 16)
  expect next(riding.so_far).starts_with("Line 39 is yours. Use BANK, and end on SPRING.\n")
}
