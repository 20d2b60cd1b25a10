import ../dictionary { Sense, Word }

pub const word = Word {
  name: "ring",
  senses: [
    Sense {
      name: "jewel",
      gloss: "a band for the finger",
      role: :noun,
      cues: """
        finger knelt kneel propose hand gold golden silver diamond wedding bride marry wed wear
        wore worn pawn vow engagement jewel promise widow knuckle
        """,
      phrases: "her _, his _, my _, your _, wedding _",
      being: "* still wears/wear a thin gold wedding ring",
      place: "somewhere near * I lost my wedding ring",
      thing: "I pawn * to buy a diamond ring",
      anything: "I pledge * my hand, and give my ring",
      keepsake: "a thin gold wedding ring",
    },
    Sense {
      name: "chime",
      gloss: "to sound like a bell",
      role: :verb,
      cues: """
        bell doorbell kettle church steeple tower chime toll ear echo hear sound loud hammer anvil
        noon sunday laughter clang alarm phone telephone
        """,
      phrases: "bells _, ears _, doorbell _, phone _, telephone _, phone to _, telephone to _",
      being: "* looks/look up as all the church bells ring",
      place: "across * the bells of evening ring",
      thing: "I tap * and hear it/them chime and ring",
      anything: "for * let all the steeple bells now ring",
      keepsake: "a bell for you to ring",
    },
    Sense {
      name: "call",
      gloss: "a call on the telephone",
      role: :noun_or_verb,
      cues: "phone telephone call dial number answer receiver hello wait voicemail tonight line",
      phrases: "me a _, you a _, her a _, him a _, us a _, second _, third _, to _, phone and _",
      being: "* dials/dial at last, and gives/give me a ring",
      place: "from a phone near * I give you a ring",
      thing: "I found *; I'll phone, give you a ring",
      anything: "I'd tell you of *, if you'd give me a ring",
      keepsake: "a phone for giving me a ring",
    },
    Sense {
      name: "circle",
      gloss: "a circle",
      role: :noun,
      cues: """
        circle round stain cup mug coffee table smoke dance dancer mushroom toadstool fairy moon
        halo tree trunk ripple stone year
        """,
      phrases: "in a _, smoke _, fairy _, another _",
      being: "* goes/go dancing round and round in a ring",
      place: "about * the toadstools make a ring",
      thing: "* has/have left, in the dust, a pale round ring",
      anything: "around * the dancers form a ring",
      keepsake: "smoke curling in a ring",
    },
    Sense {
      name: "arena",
      gloss: "a place for boxers or a circus",
      role: :noun,
      cues: """
        boxer boxing box fight fighter punch glove rope corner referee circus clown elephant bull
        crowd champion sawdust bout
        """,
      phrases: "into the _, in the _, boxing _, circus _",
      being: "* ducks/duck through the ropes and into the ring",
      place: "the circus fills *, a sawdust ring",
      thing: "the clown juggles * around the ring",
      anything: "I box with *, ten rounds in the ring",
      keepsake: "the sawdust of the ring",
    },
    Sense {
      name: "gang",
      gloss: "a band of criminals",
      role: :noun,
      cues: """
        spy spies smuggler smuggle thief thieves police crime criminal drug bust forger gang
        arrest detective
        """,
      phrases: "spy _, drug _, smuggling _",
      being: "* is/are mastermind to a smuggling ring",
      place: "police have traced to * a forgers' ring",
      thing: "* was/were stolen by a smuggling ring",
      anything: "police have linked * to a spy ring",
      keepsake: "the secrets of a spy ring",
    },
    Sense {
      name: "tinge",
      gloss: "the way that words strike the ear",
      role: :noun,
      cues: "word name truth true hollow familiar false story promise voice excuse phrase",
      phrases: "familiar _, hollow _, nice _, certain _",
      being: "* tells/tell stories with a hollow ring",
      place: "the name of * has a familiar ring",
      thing: "all talk of * now has a hollow ring",
      anything: "I say “*”: the words have a strange ring",
      keepsake: "a name with a familiar ring",
    },
  ],
}
