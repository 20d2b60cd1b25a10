// What /meant does to a ride, and what he says to it. correction.tests has how it's read.
import ./form
import ./page
import ./prompts
import ./ride { Ride }
import ./samples { back_at_spring, grandad, hear_all, pass_turns, ride_after }

// Types the command that a reply gives for a sense of the writer's own.
fn Ride.follow_advice(edit self, reply: Str) -> Text {
  @hear(reply.cut_text("use quotes: ").1 else panic("no advice in {reply}"))
}

test "after a correction, the operator leaves that sense alone and may use the wrong guess" {
  var heard = Set<Text>()
  for seed in 0..60 {
    var riding = ride_after([], seed)
    expect riding.hear("April, and spring").contains("to mean: the season after winter.")
    expect riding.hear("/meant coil") == "Thank you. In line 1, \"spring\" means: a coil of metal."
    pass_turns(edit riding, 3)
    heard.add(page.gloss(riding.so_far, 0, riding.so_far.lines[7].uses[0].meaning))
  }

  expect heard.size == 6 and not heard.has("a coil of metal")
}

test "he leaves the coil alone however the writer names it" {
  request = each("\"coil of metal\"", "\"a coil\"", "the coil")
  var riding = back_at_spring("April, and spring", "/meant {request}")
  expect riding.so_far.lines[0].uses[0].meaning == :listed(1)
  expect not prompts.next(riding.so_far).contains("coil")
}

test "the last line can still be corrected" {
  var riding = ride_after([])
  pass_turns(edit riding, 20)
  expect riding.hear("/meant trap").starts_with("Thank you. In line 39")
  expect riding.hear("one more spring") == "The poem has all its lines." and not riding.is_over
  _ = riding.hear("")
  expect riding.is_over
}

test "a sense of the writer's own comes with a warning, and a listed one doesn't" {
  var riding = ride_after([])
  expect hear_all(edit riding, [grandad, "/meant \"coiled metal\""]).lines() == [
    "Thank you. In line 1, \"spring\" means: coiled metal.",
    "That's a sense of your own, so I may still use: season, coil, water, leap, bounce, arise, trap.",
    "If you meant one of those, type /meant 1 spring and its name.",
  ]

  expect riding.hear(each("/meant 1 spring coil", "/meant \"a coil\""))
    == "Thank you. In line 1, \"spring\" means: a coil of metal."
  expect page.unused_names(riding.so_far, 0) == "season, water, leap, bounce, arise, trap"
}

test "his advice on an earlier line corrects that line, and not the last" {
  var riding = ride_after(["April, and spring", "a letter in the post"])
  advice = riding.hear(each("/meant 1", "/meant spring pony"))
  expect riding.follow_advice(advice).lines()[0]
    == "Thank you. In line 1, \"spring\" means: a racehorse's name."
}

test "wherever he advises a command, it reaches the word that the writer asked about" {
  var riding = ride_after([])
  pass_turns(edit riding, each(1, 7, 19, 20))
  for at, line in riding.so_far.lines {
    if form.author(at) is :operator { continue }
    for position, use in line.uses {
      name = riding.so_far.words[use.seat].name
      for sense in ["", "walrus"] {
        var tried = copy riding
        advice = tried.hear("/meant {at + 1} {name} {sense}")
        _ = tried.follow_advice(advice)
        var expected = copy riding.so_far
        expected.correct(at, position, :own("a racehorse's name"))
        expect tried.so_far.lines == expected.lines
      }
    }
  }
}
