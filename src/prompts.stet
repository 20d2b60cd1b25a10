// How the operator asks for the writer's next line.
import unicode
import ./form
import ./page
import ./poem { Poem }

pub const reminder = "To keep this ride, type /save and a file name."

pub fn next(so_far: Poem, has_file: Bool = false) -> Text {
  claim never panics

  at = so_far.lines.size
  if at == form.line_count {
    return "That's the last line! Correct me with /meant, or press Enter for your poem."
  }

  var rows = List<Text>()
  if at % form.stanza_size == 0 {
    rows.push(heading(so_far, at))
    if at > 0 and not has_file { rows.push(reminder) }
  }

  names = form.seats(at).map(seat => unicode.upper(so_far.words[seat].name))
  rows.push("Line {at + 1} is yours. {demand(names)}")
  for seat in form.seats(at) {
    unused = page.unused_names(so_far, seat)
    if not unused.is_empty() {
      rows.push("Unused senses of {so_far.words[seat].name}: {unused}")
    }
  }

  rows.join("\n")
}

fn demand(names: [Text]) -> Text {
  if names is [middle, end] { "Use {middle}, and end on {end}." } else { "End on {names[0]}." }
}

fn heading(so_far: Poem, at: Size) -> Text {
  if at == form.envoi_start {
    return "~ The envoi: three lines to say goodbye, with two words in each ~"
  }

  var order = List<Text>()
  for line in at..at + form.stanza_size { order.push(so_far.words[form.end_seat(line)].name) }

  "~ Stanza {at / form.stanza_size + 1} of 6: {order.join(", ")} ~"
}
