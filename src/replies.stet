// How the operator words his replies during a ride. keeper.stet has those about saving, and
// correction.stet those to a /meant that he can't follow.
import ./correction { Spot }
import ./english
import ./form { Seat }
import ./guess { Guess }
import ./page
import ./poem { Meaning, Misfit, Poem }

pub const take_your_time =
  "Take your time. Any plain sentence will do, and /senses may give you an idea."

pub const poem_is_full = "The poem has all its lines."
pub const nothing_to_undo = "There's nothing to take back."
pub const no_such_line = "I have no such line."
pub const not_a_line_number = "Type /again, or /again and a line number."
pub const goodbye = "Mind the step."

pub fn unknown_command(name: Str) -> Text { "I don't know {name}. Try /help." }

pub fn type_it_alone(name: Str) -> Text { "Type {name} by itself." }

pub fn undone(so_far: Poem) -> Text { "Back we go, to line {so_far.lines.size + 1}." }

pub fn not_his_line(at: Size) -> Text { "Line {at + 1} is yours, not mine." }

pub fn misfit(so_far: Poem, reason: Misfit) -> Text {
  match reason {
    :wrong_end(seat) => "Not quite: the last word has to be exactly \"{so_far.words[seat].name}\"."
    :missing_middle(seat) => "Not quite: this line needs \"{so_far.words[seat].name}\" in it too."
  }
}

// His guess at one end word of the line that's about to be added to this poem.
pub fn his_guess(so_far: Poem, seat: Seat, guessed: Guess) -> Text {
  opening = if guessed.is_hunch { "It's only a hunch, but I" } else { "I" }
  gloss = page.gloss(so_far, seat, guessed.meaning)
  var text = "      {opening} take your \"{so_far.words[seat].name}\" to mean: {gloss}."
  if so_far.lines.is_empty() or guessed.is_hunch {
    text.add("\n      If not, type /meant and the sense's name, or just /meant for a list.")
  }

  text
}

// A line of his, with its number and its senses.
pub fn his_line(so_far: Poem, at: Size) -> Text {
  require at < so_far.lines.size
  claim never panics

  var rows: List<Text> = [page.numbered(so_far, at)]
  for use in so_far.lines[at].uses {
    gloss = page.gloss(so_far, use.seat, use.meaning)
    rows.push("      My \"{so_far.words[use.seat].name}\" means: {gloss}.")
  }

  rows.join("\n")
}

pub fn second_try(so_far: Poem, at: Size) -> Text {
  require at < so_far.lines.size
  claim never panics

  "Let me try line {at + 1} again.\n\n{his_line(so_far, at)}"
}

// He can't tell whether the writer's own words mean a listed sense, so he says which are still
// free.
pub fn corrected(so_far: Poem, at: Size, seat: Seat, meaning: Meaning) -> Text {
  name = so_far.words[seat].name
  gloss = page.gloss(so_far, seat, meaning)
  thanks = "Thank you. In line {at + 1}, \"{name}\" means: {gloss}."
  unused = page.unused_names(so_far, seat)
  if meaning is :listed(_) or unused.is_empty() { return thanks }
  """
    {thanks}
    That's a sense of your own, so I may still use: {unused}.
    If you meant one of those, type /meant {at + 1} {name} and its name.
    """
}

// Answers a /meant that gives no sense.
pub fn senses_to_choose(so_far: Poem, spots: [Spot]) -> Text {
  lists = spots.map(spot => {
    seat = so_far.lines[spot.at].uses[spot.position].seat
    advice = correction.own_sense_advice(spot.at, so_far.words[seat].name)
    "{page.senses(so_far, seat)}\n{advice}"
  })

  lists.join("\n")
}

// Answers /senses, for the words that follow it or else for those that are coming up.
pub fn senses(so_far: Poem, names: Str) -> Text {
  var seats = List<Seat>()
  for name in english.words(names) {
    seats.push(so_far.word_names().find(name) else return "\"{name}\" isn't one of our six.")
  }

  if seats.is_empty() {
    seats = if so_far.is_finished() { [0, 1, 2, 3, 4, 5] } else { form.seats(so_far.lines.size) }
  }

  seats.map(seat => page.senses(so_far, seat)).join("\n")
}
