import ./commands
import ./samples { pass_turns, ride_after }

// The words whose senses a reply lists.
fn headings(reply: Str) -> Text {
  reply.lines().filter(row => row == row.upper_ascii()).join(" ")
}

test "a line that's refused is told which word it lacks" {
  var riding = ride_after([])
  pass_turns(edit riding, 18)
  expect riding.hear("the fall of light") == "Not quite: the last word has to be exactly \"fall\"."
  expect riding.hear("only the fall") == "Not quite: this line needs \"light\" in it too."
}

test "he says how to correct him on the first line, and whenever he has only a hunch" {
  var riding = ride_after([])
  expect riding.hear("April, and spring").contains("type /meant")
  expect not riding.hear("a letter in the post").contains("type /meant")
  reply = riding.hear("O fall")
  expect reply.contains("It's only a hunch") and reply.contains("type /meant")
}

test "/senses explains a word, and /poem numbers the lines" {
  var riding = ride_after(["April, and spring"])
  expect riding.hear("/senses").starts_with("POST\n  mail        the mail\n")
  expect riding.hear("/senses Spring").contains("the season after winter (line 1)\n")
  expect riding.hear("/senses walrus") == "\"walrus\" isn't one of our six."
  expect riding.hear("/poem").starts_with("   1  April, and spring\n   2  ")
  expect riding.hear("/poet") == "I don't know /poet. Try /help."
}

test "/meant and /senses alone list the senses of the right words, in the envoi too" {
  var riding = ride_after([])
  pass_turns(edit riding, 19)
  expect headings(riding.hear("/meant")) == "LIGHT FALL"
  expect headings(riding.hear("/senses")) == "BANK SPRING"
  pass_turns(edit riding, 1)
  expect headings(riding.hear("/senses")) == "SPRING LIGHT POST RING FALL BANK"
  expect riding.hear("/help") == commands.help
}
