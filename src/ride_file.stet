// The bytes of a saved ride: a line that says what it is, a checksum, and then the ride.
import bytes { Bytes }
import crc
import ./page
import ./poem { Flaw, SixWords }
import ./ride { Progress, Ride }
import ./stock

const heading = "Six Words on a Carousel: a saved ride\n"

data SavedRide { words: List<Text>, progress: Progress }

SavedRide is Bytes { is_saved = true }

pub type BadFile = empty | not_a_ride | damaged | breaks_rotation(at: Size)

pub BadFile is Shown {
  fn text(self) -> Text {
    match self {
      :empty => "it's empty"
      :not_a_ride => "it isn't a saved ride"
      :damaged => "it's cut short or damaged"
      :breaks_rotation(at) => "line {at + 1} of its poem breaks the rotation"
    }
  }
}

pub fn encode(riding: Ride) -> List<u8> {
  seal(SavedRide { words: riding.so_far.word_names(), progress: riding.progress() })
}

fn seal(saved: SavedRide) -> List<u8> {
  body = bytes.encode(saved)
  concat([heading, crc.crc32(0, body).be_bytes(), body])
}

pub fn decode(contents: [u8]) -> Ride {
  if contents.is_empty() { fail BadFile.empty }
  if heading.bytes.starts_with(contents) { fail BadFile.damaged }
  rest = contents.strip_prefix(heading) else fail BadFile.not_a_ride
  checksum = rest.be32(0) else fail BadFile.damaged
  saved = bytes.try_decode<SavedRide>(rest[4..]) else fail BadFile.damaged
  words = from_stock(saved.words) else fail BadFile.damaged
  riding = Ride.restore(words, saved.progress) catch Flaw(flaw) {
    match flaw {
      :breaks_rotation(at) => fail BadFile.breaks_rotation(at)
      :unsound => fail BadFile.damaged
    }
  }

  // The checksum comes last, since a broken rotation is the more telling reason.
  if checksum != crc.crc32(0, rest[4..]) or not is_printable(saved.progress) {
    fail BadFile.damaged
  }

  riding
}

fn from_stock(names: [Text]) -> SixWords? {
  if names.size != 6 or Set.of(names).size != 6 { return none }
  SixWords.of(names.filter_map(name => stock.find(name)))
}

// A line with control characters can't be typed in, so a file mustn't bring one in either.
fn is_printable(progress: Progress) -> Bool {
  meanings = progress.lines.flat_map(line => line.uses.map(use => use.meaning))
    + progress.lessons.map(lesson => lesson.meaning)
  progress.lines.all(line => page.can_show(line.text))
    and meanings.all(meaning => if meaning is :own(words) { page.can_show(words) } else { true })
}
