import ../dictionary { Sense, Word }

pub const word = Word {
  name: "light",
  senses: [
    Sense {
      name: "glow",
      gloss: "brightness to see by",
      role: :noun,
      cues: """
        sun moon star dawn dusk morning evening shadow dark glow shine shone gleam window gold
        golden silver bright dim beam fade lamp ray sky flicker
        """,
      phrases: "the _, of _, in the _, first _, half _, with _",
    },
    Sense {
      name: "weight",
      gloss: "not heavy",
      role: :adjective,
      cues: """
        heavy weigh weight feather carry lift load burden pack bag suitcase ounce air bone float
        thin arm
        """,
      phrases: "travel _, traveling _, travelling _, traveled _, so _",
    },
    Sense {
      name: "kindle",
      gloss: "to set burning",
      role: :verb,
      cues: """
        candle match fire stove cigarette pipe wick flame burn kindling damp wet wood lantern fuse
        torch smoke
        """,
      phrases: "to _, won't _, not _, got a _, for a _",
    },
    Sense {
      name: "carefree",
      gloss: "free of care",
      role: :adjective,
      cues: """
        heart mood spirit laugh laughter joke song sing merry glad happy talk tone cheer smile
        """,
      phrases: "keep it _, kept it _, heart is _, heart was _",
    },
    Sense {
      name: "insight",
      gloss: "a way of understanding",
      role: :noun,
      cues: """
        truth understand understood realize secret fact reveal lie reason explain mind know knew
        """,
      phrases: """
        new _, different _, another _, came to _, come to _, comes to _, brought to _, bring to _,
        shed _, some _, in that _
        """,
    },
    Sense {
      name: "signal",
      gloss: "a traffic signal",
      role: :noun,
      cues: """
        traffic red green amber car bus truck taxi brake stop corner street junction drive drove
        engine idle cross
        """,
      phrases: "red _, green _, at the _, traffic _, ran the _",
    },
    Sense {
      name: "alight",
      gloss: "to land and settle",
      role: :verb,
      cues: """
        bird sparrow crow finch wren butterfly moth bee dragonfly wing branch twig perch settle
        land flutter
        """,
      phrases: "place to _, nowhere to _, somewhere to _",
    },
  ],
}
