// Lays out the poem and each word's journey.
import unicode
import ./english
import ./form { Seat }
import ./poem { Meaning, Poem }

pub const blank = "The page is blank."

// Whether a text is free of the characters that would control a terminal.
pub fn can_show(text: Str) -> Bool { not text.char_list().any(c => c.is_unsafe_to_print()) }

// The poem with a blank line between stanzas.
pub fn verses(so_far: Poem, is_numbered: Bool) -> Text {
  var rows = List<Text>()
  for at, line in so_far.lines {
    if at > 0 and at % form.stanza_size == 0 { rows.push("") }
    rows.push(if is_numbered { numbered(so_far, at) } else { "    {line.text}" })
  }

  rows.join("\n")
}

// The poem as /poem shows it.
pub fn draft(so_far: Poem) -> Text {
  if so_far.lines.is_empty() { blank } else { verses(so_far, is_numbered: true) }
}

pub fn numbered(so_far: Poem, at: Size) -> Text {
  number = "{at + 1}".pad_start(4)
  "{number}  {so_far.lines[at].text}"
}

pub fn gloss(so_far: Poem, seat: Seat, meaning: Meaning) -> Text {
  match meaning {
    :listed(sense) => so_far.words[seat].senses[sense].gloss
    :own(words) => words
  }
}

pub fn unused_names(so_far: Poem, seat: Seat) -> Text {
  so_far.unused_senses(seat).map(sense => so_far.words[seat].senses[sense].name).join(", ")
}

// Each appearance of a word: the line, who wrote it, the words that led up to it, and its sense.
pub fn journey(so_far: Poem, seat: Seat) -> Text {
  name = so_far.words[seat].name
  var stops = List<Text>(), visited = List<Meaning>()
  for at, line in so_far.lines {
    use = line.uses.first_where(each => each.seat == seat) else continue
    number = "{at + 1}".pad_start(4)
    who = if form.author(at) is :writer { "you" } else { "me " }
    quote = unicode.pad_end(lead_up(line.text, name), 28)
    var stop = "{number}  {who}  {quote}  {gloss(so_far, seat, use.meaning)}"
    if use.is_corrected { stop.add(" (as you told me)") }
    if visited.has(use.meaning) { stop.add(" (again)") }
    visited.push_unique(use.meaning)
    stops.push(stop)
  }

  if stops.is_empty() { return "{unicode.upper(name)} never got its turn." }
  var text = "{unicode.upper(name)} rode {stops.size.with_noun("time", "times")}, "
  text.add("in {visited.size.with_noun("sense", "senses")}:\n{stops.join("\n")}")
  unused = unused_names(so_far, seat)
  if not unused.is_empty() { text.add("\n      Left for another ride: {unused}") }
  text
}

// A word with the two before it, and any hyphens between them.
fn lead_up(text: Str, name: Str) -> Text {
  said = english.tokens(text)
  at = said.find_last_where(token => token.word == name) else panic("the line has the word")
  var quote = ""
  for before in max(at - 2, 0)..at {
    quote.add(said[before].text)
    quote.add(if said[before + 1].gap is :hyphen(mark, _) { mark } else { " " })
  }

  quote.add(said[at].text)
  if at < 3 { quote } else { "...{quote}" }
}

// What the writer takes home.
pub fn souvenir(so_far: Poem) -> Text {
  // A panic would lose the poem.
  claim never panics

  title = so_far.word_names().map(name => english.capitalize(name)).join(", ")
  var parts: List<Text> = ["    {title}", verses(so_far, is_numbered: false), "THE JOURNEYS"]
  for seat in 0..6 { parts.push(journey(so_far, seat)) }

  parts.join("\n\n")
}

// Every sense of a word, with the latest line that has used it.
pub fn senses(so_far: Poem, seat: Seat) -> Text {
  word = so_far.words[seat]
  var text = unicode.upper(word.name)
  for sense, known in word.senses {
    text.add("\n  {known.name.pad_end(12)}{known.gloss}")
    if so_far.last_heard(seat, sense) is some(at) { text.add(" (line {at + 1})") }
  }

  text
}
