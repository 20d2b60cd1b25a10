// All that a typed line can be.
import unicode
import ./form

pub const help = """
  Type a line that ends on the word I ask for, or one of these:
    /meant SENSE    correct my guess about your last line, as in /meant coil
    /meant 7 SENSE  the same for line 7, or /meant spring coil for your last "spring"
    /meant "..."    give a sense of your own, in quotes
    /senses [WORD]  explain the senses of the word that's coming up, or of another
    /poem           read the poem so far
    /undo           take back your last line, and my answer
    /again [LINE]   send back my latest line, or another of mine, as in /again 8
    /save FILE      keep this ride in a file, to go on with another day
    /quit           get off early, with what we've written
  """

pub type Typed =
  | blank
  | words            // A line for the poem, or before the ride, words to pick.
  | save(name: Str)  // This is for the keeper, since a ride knows nothing of files.
  | command(Command)

// What a ride obeys.
pub type Command =
  | meant(request: Str)  // correction.understand reads the request.
  | senses(names: Str)
  | poem
  | undo
  | again(request: Str)  // which_line reads the request.
  | help
  | quit
  | not_alone(name: Str)  // Something followed /undo or /quit.
  | unknown(name: Str)

pub fn parse(line: Str) -> Typed {
  claim never panics

  // Nothing but /save is kept from the ride.
  claim (result is :save(_)) == (line.cut(' ').0.lower_ascii() == "/save")

  if line.is_empty() { return :blank }
  if not line.starts_with("/") { return :words }
  (name, after_space) = line.cut(' ')
  rest = after_space else ""
  :command(match name.lower_ascii() {
    "/save" => return :save(unicode.trim(rest))
    "/meant" => :meant(rest)
    "/senses" => :senses(rest)
    "/poem" => :poem
    "/undo" | "/quit" if after_space is not none => :not_alone(name)
    "/undo" => :undo
    "/again" => :again(rest)
    "/help" => :help
    "/quit" => :quit
    else => :unknown(name)
  })
}

pub type SentBack = his(at: Size) | yours(at: Size) | no_such_line | not_a_number

// Reads what follows /again, in a poem that has this many lines.
pub fn which_line(request: Str, size: Size) -> SentBack {
  require size <= form.line_count
  spec said = unicode.trim(request)

  // He takes back just an even line of the poem: the one that's named, or else the latest.
  claim every at in 0..size {
    (result == :his(at))
      == (at % 2 == 1
        and if said.is_empty() { at + 2 >= size } else { said.parse_digits(10) == at + 1 })
  }

  digits = unicode.trim(request)
  if not digits.bytes.all(byte => byte.is_digit()) { return :not_a_number }
  number = if digits.is_empty() {
    size - size % 2
  } else {
    digits.parse_digits(10) else return :no_such_line  // It's too large for an Int.
  }

  if number == 0 or number > size { return :no_such_line }
  at = number - 1
  if form.author(at) is :operator { :his(at) } else { :yours(at) }
}
