import ../dictionary { Sense, Word }

pub const word = Word {
  name: "light",
  senses: [
    Sense {
      name: "glow",
      gloss: "brightness to see by",
      role: :noun,
      cues: """
        sun moon star dawn dusk morning evening shadow dark glow shine shone gleam window gold
        golden silver bright dim beam fade lamp ray sky flicker
        """,
      phrases: "the _, of _, in the _, first _, half _, with _",
      being: "* goes/go wading through the evening light",
      place: "across * lies one long plank of light",
      thing: "I turn * until it/they fills/fill with light",
      anything: "the dawn has edged * with yellow light",
      keepsake: "an inch of morning light",
    },
    Sense {
      name: "weight",
      gloss: "not heavy",
      role: :adjective,
      cues: """
        heavy weigh weight feather carry lift load burden pack bag suitcase ounce air bone float
        thin arm
        """,
      phrases: "travel _, traveling _, travelling _, traveled _, so _",
      being: "I lift *, who has/have grown so strangely light",
      place: "I leave * with one bag, traveling light",
      thing: "I lift *; who knew it/they was/were so light?",
      anything: "I carry *, and find the load is light",
      keepsake: "a suitcase, very light",
    },
    Sense {
      name: "kindle",
      gloss: "to set burning",
      role: :verb,
      cues: """
        candle match fire stove cigarette pipe wick flame burn kindling damp wet wood lantern fuse
        torch smoke
        """,
      phrases: "to _, won't _, not _, got a _, for a _",
      being: "* brings/bring me a candle I can't light",
      place: "all round * are bonfires left to light",
      thing: "beside *, a damp match fails to light",
      anything: "for * I keep one candle yet to light",
      keepsake: "a candle you can light",
    },
    Sense {
      name: "carefree",
      gloss: "free of care",
      role: :adjective,
      cues: """
        heart mood spirit laugh laughter joke song sing merry glad happy talk tone cheer smile
        """,
      phrases: "keep it _, keep things _, kept it _, heart is _, heart was _",
      being: "* laughs/laugh once, and all our hearts are light",
      place: "we leave * in song, our spirits light",
      thing: "we joke about * to keep things light",
      anything: "I think of *, and my old heart grows light",
      keepsake: "a heart for once grown light",
    },
    Sense {
      name: "insight",
      gloss: "a way of understanding",
      role: :noun,
      cues: "truth understand understood realize secret fact reveal reason explain mind know knew",
      phrases: """
        new _, different _, another _, came to _, come to _, comes to _, brought to _, bring to _,
        shed _, some _, in that _
        """,
      being: "I see * now in a different light",
      place: "the truth about * has come to light",
      thing: "I find *, and old lies come to light",
      anything: "I understand * in a new light",
      keepsake: "a secret brought to light",
    },
    Sense {
      name: "signal",
      gloss: "a traffic signal",
      role: :noun,
      cues: """
        traffic red green amber car bus truck taxi brake stop corner street junction drive drove
        engine idle cross
        """,
      phrases: "red _, green _, at the _, waiting for the _, traffic _, ran the _",
      being: "* waits/wait with the buses at the light",
      place: "the last bus to * has run the light",
      thing: "* beside me, I brake for the light",
      anything: "I think of *, stopped at a traffic light",
      keepsake: "one long green traffic light",
    },
    Sense {
      name: "alight",
      gloss: "to land and settle",
      role: :verb,
      cues: """
        bird pigeon dove gull robin sparrow crow finch wren butterfly moth bee dragonfly wing
        branch twig perch settle land flutter
        """,
      phrases: "place to _, nowhere to _, somewhere to _",
      being: "near *, the tired sparrows light",
      place: "the crows wheel round *, nowhere to light",
      thing: "* is/are where the moth has picked to light",
      anything: "my thoughts, like wrens, seek * as a place to light",
      keepsake: "a twig where wrens may light",
    },
  ],
}
