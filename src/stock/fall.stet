import ../dictionary { Sense, Word }

pub const word = Word {
  name: "fall",
  senses: [
    Sense {
      name: "drop",
      gloss: "a drop to the ground",
      role: :noun_or_verb,
      cues: """
        rain snow leaf leaves tear apple petal ladder stair cliff edge slip trip stumble tumble
        ground catch drop height ash knee
        """,
      phrases: "let it _, to _, free _",
      being: "* climbs/climb high, and has/have so far to fall",
      place: "over * the first snows start to fall",
      thing: "I loose my hand and let * fall",
      anything: "I watch *, and feel the first rain fall",
      keepsake: "the ripe plums as they fall",
    },
    Sense {
      name: "autumn",
      gloss: "the season after summer",
      role: :noun,
      cues: """
        autumn september october november harvest pumpkin maple amber orange school summer winter
        geese rake cider woodsmoke year leaves season
        """,
      phrases: """
        in _, last _, next _, this _, every _, each _, until _, late _, early _, that _, of _,
        in the _, it is _, it was _
        """,
      being: "* smells/smell woodsmoke, and knows/know it is fall",
      place: "the maples round * burn red this fall",
      thing: "I put away * until next fall",
      anything: "I have not seen * since late last fall",
      keepsake: "the cider smell of fall",
    },
    Sense {
      name: "love",
      gloss: "to tumble into love",
      role: :verb,
      cues: "love heart kiss smile lover darling charm crush swoon fool",
      phrases: "for you i _, in love i _, hard i _",
      being: "* swore off love, and yet is/are first to fall",
      place: "we kiss beside *, and in love I fall",
      thing: "you lend *, and oh, in love I fall",
      anything: "it is for *, fool heart, that I fall",
      keepsake: "a fool in love, about to fall",
    },
    Sense {
      name: "ruin",
      gloss: "the loss of power or of grace",
      role: :noun_or_verb,
      cues: """
        empire king kingdom rome throne crown pride tyrant city wall siege regime eden adam eve
        grace sin rise troy
        """,
      phrases: "before a _, before the _, rise and _, empires _",
      being: "* has/have seen proud empires rise and fall",
      place: "* outlasts/outlast the kings, who rise and fall",
      thing: "for want of *, whole kingdoms fall",
      anything: "* will still be here when empires fall",
      keepsake: "the pride before a fall",
    },
    Sense {
      name: "cascade",
      gloss: "a waterfall",
      role: :noun,
      cues: """
        river water waterfall roar spray mist pool gorge rock salmon stream rainbow foam thunder
        canoe rapids
        """,
      phrases: "above the _, below the _, behind the _, over the _",
      being: "* stands/stand drenched in spray below the fall",
      place: "beyond * the river roars, a fall",
      thing: "the river sweeps * over the fall",
      anything: "I glimpse * through spray, behind the fall",
      keepsake: "the white roar of the fall",
    },
    Sense {
      name: "decline",
      gloss: "a drop in number or amount",
      role: :noun_or_verb,
      cues: """
        price temperature fever mercury degree share market rate wage number value profit
        barometer percent
        """,
      phrases: "prices _, sharp _",
      being: "* waits/wait for the price of bread to fall",
      place: "around * the rents and wages fall",
      thing: "I sell * before the prices fall",
      anything: "I nurse * and watch the fever fall",
      keepsake: "a fever soon to fall",
    },
    Sense {
      name: "nightfall",
      gloss: "to come on, as night or silence does",
      role: :verb,
      cues: "night dusk dark darkness evening shadow silence hush twilight quiet",
      phrases: "night _, evening _, dusk _, darkness _, silence _, shadows _",
      being: "* keeps/keep still, and lets/let the darkness fall",
      place: "across * I watch the evening fall",
      thing: "I hold * and let the silence fall",
      anything: "I sit beside * and let night fall",
      keepsake: "a dusk about to fall",
    },
  ],
}
