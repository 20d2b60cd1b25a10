import codec
import ./poem { Use }
import ./samples { goat, grandad, ride_after }

// It has a correction of each kind, and one of a line that was taken back.
fn sample_ride() -> Ride {
  ride_after([
    grandad,
    "/meant \"a pony's name\"",
    "/undo",
    "April, and spring",
    "/meant \"a surname\"",
    goat,
    "/meant job",
  ])
}

fn sample_saved() -> SavedRide {
  SavedRide { words: sample_ride().so_far.word_names(), progress: sample_ride().progress() }
}

test "a ride reads back as it was saved" {
  contents = encode(sample_ride())
  expect decode(contents).so_far == sample_ride().so_far
  expect encode(decode(contents)) == contents
}

// The first version that had /save wrote this, after one line and a correction.
const early_file = """
  U2l4IFdvcmRzIG9uIGEgQ2Fyb3VzZWw6IGEgc2F2ZWQgcmlkZQooYIrIgk6FPfaEog3fU3Bn2MdkHz3y8BiB9+bsH9RI
  WIhFkMvfHx7dQhw5j4HkH5xJQykjPOLLoQQ4DDFD6EXY8wABwSPBAVgoTXkgZ3JhbmRhZCBtZW5kZWQgaXQgd2l0aCBv
  bmUgbmV3IHNwcmluZwGiBP0BMUMKX9jzoQM4DCQo6EUAAcEjwQEB4FgoTXkgZ3JhbmRhZCBtZW5kZWQgaXQgd2l0aCBv
  bmUgbmV3IHNwcmluZ6EDOAwkKOhFAQDBI8EDAEdncmFuZGFkWDNJIHRoaW5rIG9mIG15IGdyYW5kYWQsIGFuZCBteSBv
  bGQgaGVhcnQgZ3Jvd3MgbGlnaHRmRnNwcmluZ0VsaWdodERwb3N0RHJpbmdEZmFsbERiYW5r
  """

test "a ride that an earlier version saved opens, and goes on as it did there" {
  var riding = decode(codec.from_base64(early_file) else panic("it's base64"))
  expect riding.so_far.lines[1].text == "I think of my grandad, and my old heart grows light"
  expect riding.hear("/senses spring").contains("a coil of metal (line 1)\n")
  expect riding.hear(goat).contains("   4  For her goat let all the steeple bells now ring\n")
  expect riding.hear("/again 2").starts_with("Let me try line 2 again.")
}

test "a file that's cut anywhere, added to, or changed in any one byte is refused" {
  whole = encode(sample_ride())
  expect decode(concat([whole, "\n"])) fails BadFile.damaged
  for at in 0..whole.size {
    if at > 0 { expect decode(whole[..at]) fails BadFile.damaged }
    for bit in [u8(1), 0x20, 0x80] {
      var changed = copy whole
      changed[at] ^= bit
      expect decode(changed) fails _
    }
  }
}

test "other files aren't taken for rides" {
  expect decode("") fails BadFile.empty
  expect decode("shopping") fails BadFile.not_a_ride
  expect decode(page.souvenir(sample_ride().so_far)) fails BadFile.not_a_ride
}

test "a poem that breaks the rotation is refused, even with a good checksum" {
  var saved = sample_saved()
  match each(0..4) {
    0 => saved.progress.lines[2].text = "She tied her goat to a crooked ring"
    1 => saved.progress.lines[2].uses = []
    2 => saved.progress.lines.swap(2, 3)
    else => saved.words.swap(2, 3)
  }

  expect decode(seal(saved)) fails BadFile.breaks_rotation(2)
  expect decode(
    encode(sample_ride()).replace("crooked post", "crooked ring")
  ) fails BadFile.breaks_rotation(2)
}

test "a ride that he could never have saved is refused, even with a good checksum" {
  var saved = sample_saved()
  match each(0..12) {
    0 => saved.words[5] = "walrus"
    1 => saved.words[5] = "spring"
    2 => saved.words.push("walrus")
    3 => _ = saved.words.pop()
    4 => _ = saved.progress.lines.pop()
    5 => saved.progress.lines = samples.poem_of(39).lines + saved.progress.lines[..1]
    6 => saved.progress.lines[1].uses = [Use { seat: 1, meaning: :listed(7) }]
    7 => saved.progress.lessons[0].meaning = :listed(7)
    8 => saved.progress.lessons.reverse()
    9 => saved.progress.lines[0].text = "\u{1b}[2J spring"
    10 => saved.progress.lines[0].uses[0].meaning = :own("\u{1b}[2J")
    else => saved.progress.lessons[0].meaning = :own("\u{1b}[2J")
  }

  expect decode(seal(saved)) fails BadFile.damaged
}

test "each sense keeps the position that saved rides know it by" {
  for row in [
    "spring season coil water leap bounce arise trap",
    "light glow weight kindle carefree insight signal alight",
    "post mail pole station job online notice finish",
    "ring jewel chime call circle arena gang tinge",
    "fall drop autumn love ruin cascade decline nightfall",
    "bank money shore drift rely tilt embers store",
    "draw sketch pull tie lure lottery breathe duel",
    "note message music cash heed mood scent renown",
    "pitch tone throw tar field camp patter lurch",
    "strike hit walkout flame hour bargain find erase",
    "cast actors fishing plaster shadow spell mold vote",
    "charge price electric rush accusation command ward blast",
  ] {
    (name, senses) = row.cut(' ')
    word = stock.find(name) else panic("{name} is in stock")
    expect word.senses[..7].map(sense => sense.name).join(" ") == senses
  }
}
