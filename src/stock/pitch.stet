import ../dictionary { Sense, Word }

pub const word = Word {
  name: "pitch",
  senses: [
    Sense {
      name: "tone",
      gloss: "how high or low a sound is",
      role: :noun,
      cues: """
        voice sing sang song high low tune choir violin whistle hum scream shrill ear key soprano
        siren
        """,
      phrases: "perfect _, in _, off _",
      being: "* sings/sing to me, a little under pitch",
      place: "* hums/hum all night at one low pitch",
      thing: "I tap * and listen for the pitch",
      anything: "I sing of * and never find the pitch",
      keepsake: "a song in perfect pitch",
    },
    Sense {
      name: "throw",
      gloss: "a throw",
      role: :noun_or_verb,
      cues: """
        ball baseball bat batter mound throw threw swing inning curve fast catcher glove toss hurl
        """,
      phrases: "first _, wild _",
      being: "* winds/wind up and throws/throw a wicked pitch",
      place: "clear over * I hurl my wildest pitch",
      thing: "I toss *, a slow and looping pitch",
      anything: "life throws * at me, a curving pitch",
      keepsake: "one slow and curving pitch",
    },
    Sense {
      name: "tar",
      gloss: "black tar",
      role: :noun,
      cues: "black dark tar night boil sticky hull seal barrel pine resin smear caulk",
      phrases: "as _, with _",
      being: "* goes/go out in a night as black as pitch",
      place: "night tars * until it's/they're black as pitch",
      thing: "I seal * with hot and sticky pitch",
      anything: "I lose * in a night as black as pitch",
      keepsake: "a night as black as pitch",
    },
    Sense {
      name: "field",
      gloss: "a field for games",
      role: :noun,
      cues: """
        football soccer cricket rugby goal grass muddy team player referee boot kick stadium
        whistle
        """,
      phrases: "on the _, across the _, onto the _, off the _",
      being: "* runs/run out, in boots, onto the pitch",
      place: "boys turn * into a football pitch",
      thing: "two boys kick * down the muddy pitch",
      anything: "the game is stopped: * is/are on the pitch",
      keepsake: "a muddy football pitch",
    },
    Sense {
      name: "camp",
      gloss: "to put up a tent",
      role: :verb,
      cues: "tent camp canvas peg pole campfire site",
      phrases: "tent to _, tents to _, tent we _",
      being: "* has/have a patched old tent to pitch",
      place: "beside * we find our tent to pitch",
      thing: "I drop *; there's still the tent to pitch",
      anything: "* looks/look in at every tent I pitch",
      keepsake: "a leaky tent to pitch",
    },
    Sense {
      name: "patter",
      gloss: "a seller's patter",
      role: :noun,
      cues: "sales salesman sell sold buy customer deal idea client bargain peddler barker vendor",
      phrases: "sales _, his _, elevator _",
      being: "* sells/sell moonshine with a practiced pitch",
      place: "“Come, buy *!” begins the salesman's pitch",
      thing: "the peddler lifts * and starts his pitch",
      anything: "I'd sell *, but I forget my pitch",
      keepsake: "a peddler's worn-out pitch",
    },
    Sense {
      name: "lurch",
      gloss: "to plunge like a ship",
      role: :verb,
      cues: "ship boat deck wave sea storm roll lurch heave swell sail ferry gale",
      phrases: "roll and _, heave and _",
      being: "* turns/turn green as the ship begins to pitch",
      place: "far from *, the small boats roll and pitch",
      thing: "* slides/slide down the deck with each wave's pitch",
      anything: "I cling to * as the decks roll and pitch",
      keepsake: "the boats that roll and pitch",
    },
  ],
}
