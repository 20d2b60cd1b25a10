import ./samples { poem_of, ride_after }

test "a journey lists every appearance, with corrections and repeats" {
  var so_far = poem_of(39)
  so_far.correct(22, 0, :own("a surname"))
  expect journey(so_far, 0) == """
    SPRING rode 7 times, in 5 senses:
       1  you  ...1 has spring               the season after winter
       8  me   ...8 has spring               a coil of metal
      16  me   ...16 has spring              water rising from the ground
      23  you  ...23 has spring              a surname (as you told me)
      27  you  ...27 has spring              the season after winter (again)
      36  me   ...36 has spring              to jump suddenly
      39  you  ...bank and spring            the season after winter (again)
          Left for another ride: bounce, arise, trap
    """
}

test "a word in the middle of the envoi is quoted where it stands" {
  expect journey(poem_of(39), 5).contains("  39  you  ...39 has bank   ")
}

test "the poem is set in six stanzas and an envoi" {
  stanzas =
    verses(poem_of(39), is_numbered: false).split_text("\n\n").map(each => each.lines().size)
  expect stanzas == [6, 6, 6, 6, 6, 6, 3]
  expect verses(poem_of(2), is_numbered: true)
    == "   1  Line 1 has spring.\n   2  Line 2 has light."
}

test "an unfinished poem has journeys too" {
  text = souvenir(poem_of(1))
  expect text.contains("SPRING rode 1 time, in 1 sense:")
    and text.contains("BANK never got its turn.")
}

test "a correction that shows him to have repeated a sense marks his line" {
  var so_far = poem_of(8)
  so_far.correct(0, 0, :listed(1))
  expect journey(so_far, 0) == """
    SPRING rode 2 times, in 1 sense:
       1  you  ...1 has spring               a coil of metal (as you told me)
       8  me   ...8 has spring               a coil of metal (again)
          Left for another ride: season, water, leap, bounce, arise, trap
    """
}

test "a word's senses are listed with the latest line of each, whoever wrote it" {
  expect senses(poem_of(27), 0) == """
    SPRING
      season      the season after winter (line 27)
      coil        a coil of metal (line 8)
      water       water rising from the ground (line 16)
      leap        to jump suddenly
      bounce      liveliness in a step
      arise       to come from a source
      trap        to set off a trap or a surprise
    """
}

test "a quote has a word and the two before it, with no marks between them but hyphens" {
  gaps: List<(Text, Text)> = [
    ("-", "-"),
    ("\u{2011}", "\u{2011}"),
    ("'-", "-"),
    ("\u{ad}-", "-"),
    (" ", " "),
    (" - ", " "),
    ("--", " "),
    ("—", " "),
    ("' ", " "),
    (". ", " "),
  ]

  (first, second) = (each(gaps), each(gaps))
  (opening, dots) = each(("", ""), ("-", ""), ("one ", "..."), ("one-", "..."))
  expect lead_up("{opening}Mr{first.0}Fox{second.0}Spring-like", "spring")
    == "{dots}Mr{first.1}Fox{second.1}Spring"
}

test "a journey's quote keeps a hyphen" {
  var riding = ride_after(["He found a well-hidden spring"])
  expect journey(riding.so_far, 0).contains("  ...well-hidden spring  ")
}
