import ../dictionary { Sense, Word }

pub const word = Word {
  name: "draw",
  senses: [
    Sense {
      name: "sketch",
      gloss: "to make a picture",
      role: :verb,
      cues: """
        pencil crayon chalk charcoal paper ink pen sketch picture portrait face map child artist
        paint page outline
        """,
      phrases: "learn to _, learned to _, learning to _",
      being: "* sits/sit still; I find my chalk and draw",
      place: "* is/are more than my pencil can draw",
      thing: "I set * by a clean page, and draw",
      anything: "* is/are all my pencil wants to draw",
      keepsake: "a face for you to draw",
    },
    Sense {
      name: "pull",
      gloss: "to pull along or across",
      role: :verb,
      cues: "curtain blind shade cart wagon carriage horse ox oxen plow sled pull haul rein",
      phrases: "curtains _, horses _",
      being: "* has/have a heavy cart to draw",
      place: "dusk at *, and curtains still to draw",
      thing: "I load * on the cart the oxen draw",
      anything: "* is/are hidden by the blinds I draw",
      keepsake: "the curtains left to draw",
    },
    Sense {
      name: "tie",
      gloss: "a game that nobody wins",
      role: :noun,
      cues: """
        game chess score tie nil even win won lose lost team neither nobody stalemate argue
        quarrel
        """,
      phrases: "in a _, it a _, to a _",
      being: "* plays/play chess with me; we call it a draw",
      place: "our game beside * ends in a draw",
      thing: "we quarrel for *, and call it a draw",
      anything: "I wrestle with *; it ends in a draw",
      keepsake: "a chess game, called a draw",
    },
    Sense {
      name: "lure",
      gloss: "something that pulls a crowd",
      role: :noun,
      cues: "crowd tourist attraction star show audience visitor famous lure queue flock",
      phrases: "main _, big _, biggest _, real _",
      being: "crowds come for *, the season's biggest draw",
      place: "the tourists throng *, the county's draw",
      thing: "in my museum, * is/are the main draw",
      anything: "of all the sights, * is/are the main draw",
      keepsake: "the sideshow's biggest draw",
    },
    Sense {
      name: "lottery",
      gloss: "a picking of lots",
      role: :noun,
      cues: "lottery raffle ticket prize luck lucky number hat straw winner jackpot",
      phrases: "luck of the _, prize _, lucky _",
      being: "* holds/hold the lucky ticket in the draw",
      place: "they raffle off *; I miss the draw",
      thing: "I win * in the village prize draw",
      anything: "I got *: the plain luck of the draw",
      keepsake: "a ticket for the draw",
    },
    Sense {
      name: "breathe",
      gloss: "to take in breath or water",
      role: :verb,
      cues: "breath breathe lung air well water bucket sigh bath chimney pipe",
      phrases: "breath i _, breath to _, water to _",
      being: "* has/have one long, slow breath to draw",
      place: "I taste * in every breath I draw",
      thing: "* comes/come up with the water that I draw",
      anything: "* is/are there in every breath I draw",
      keepsake: "one long, slow breath to draw",
    },
    Sense {
      name: "duel",
      gloss: "the pulling of a weapon",
      role: :noun_or_verb,
      cues: """
        gun pistol sword holster duel sheriff outlaw cowboy noon quick blade gunslinger revolver
        """,
      phrases: "on the _, quick _",
      being: "* meets/meet me at noon, quick on the draw",
      place: "across *, two outlaws wait to draw",
      thing: "we duel for *; I'm slow on the draw",
      anything: "insult *, sir? Take your sword and draw",
      keepsake: "a sword too old to draw",
    },
  ],
}
