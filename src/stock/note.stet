import ../dictionary { Sense, Word }

pub const word = Word {
  name: "note",
  senses: [
    Sense {
      name: "message",
      gloss: "a short written message",
      role: :noun,
      cues: """
        write wrote written scribble paper pencil read leave left fridge door pocket fold sign pin
        pillow goodbye sorry love ink table
        """,
      phrases: "left a _, love _, your _",
      being: "* has/have gone, and left a folded note",
      place: "I leave * and pin up one short note",
      thing: "beneath * I find your scribbled note",
      anything: "“Look after *,” was all you wrote in the note",
      keepsake: "a folded goodbye note",
    },
    Sense {
      name: "music",
      gloss: "a musical sound",
      role: :noun,
      cues: """
        sing singer sang sung song piano violin fiddle flute trumpet choir hum play tune melody
        chord high low bird blackbird hold held organ
        """,
      phrases: "high _, wrong _, single _, last _",
      being: "* sings/sing out and holds/hold a single note",
      place: "across * there floats one fiddle note",
      thing: "I tap *: it/they hums/hum a low, sweet note",
      anything: "I hum for * one long, unsteady note",
      keepsake: "the blackbird's highest note",
    },
    Sense {
      name: "cash",
      gloss: "paper money",
      role: :noun,
      cues: """
        pound dollar euro ten five twenty fifty wallet purse pay paid change crisp crumpled money
        spend cashier
        """,
      phrases: "pound _, dollar _",
      being: "* pays/pay with a crumpled five-pound note",
      place: "I'd buy * with one forged ten-pound note",
      thing: "I sell * for a crisp ten-dollar note",
      anything: "I would not trade * for a fifty-pound note",
      keepsake: "a crumpled five-pound note",
    },
    Sense {
      name: "heed",
      gloss: "to take notice",
      role: :noun_or_verb,
      cues: "notice observe attention careful carefully watch heed detail",
      phrases: "take _, takes _, took _, taking _, i _, duly _",
      being: "* sees/see everything, and takes/take note",
      place: "I pass *, and no one else takes note",
      thing: "* has/have shifted by an inch, I note",
      anything: "* has/have changed, and only I take note",
      keepsake: "small things of which to take note",
    },
    Sense {
      name: "mood",
      gloss: "a hint of feeling",
      role: :noun,
      cues: """
        voice sadness sorrow doubt regret fear warning bitter sour hopeful tone end part laugh
        speak
        """,
      phrases: "on a _, on that _, sour _, happier _, hopeful _",
      being: "* speaks/speak, and in that voice, a warning note",
      place: "we leave * upon a hopeful note",
      thing: "you speak of * with a bitter note",
      anything: "our talk of * ends on a wistful note",
      keepsake: "an ending on a hopeful note",
    },
    Sense {
      name: "scent",
      gloss: "a trace of scent or flavor",
      role: :noun,
      cues: """
        wine perfume scent smell taste flavor oak vanilla cedar citrus smoke smoky tea coffee
        honey sip tongue
        """,
      phrases: "base _, top _, smoky _",
      being: "* sniffs/sniff the wine and finds/find a smoky note",
      place: "the honey tastes of *, one faint note",
      thing: "* smells/smell of cedar, with a smoky note",
      anything: "the wine recalls * in its last smoky note",
      keepsake: "a perfume's cedar note",
    },
    Sense {
      name: "renown",
      gloss: "importance",
      role: :noun,
      cues: "famous fame important nothing nobody person poet history happened",
      phrases: "of _, of some _, of little _, of no _, of any _",
      being: "* was/were once a personage of note",
      place: "all day, around *, nothing of note",
      thing: "I own *, and nothing else of note",
      anything: "except *, the day held nothing of note",
      keepsake: "a life of little note",
    },
  ],
}
