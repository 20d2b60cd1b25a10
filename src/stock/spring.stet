import ../dictionary { Sense, Word }

pub const word = Word {
  name: "spring",
  senses: [
    Sense {
      name: "season",
      gloss: "the season after winter",
      role: :noun,
      cues: """
        april march winter summer autumn thaw melt snow frost bloom blossom bud flower crocus
        daffodil tulip lilac green lamb robin swallow year garden seed warm season
        """,
      phrases: """
        in _, until _, till _, last _, next _, every _, each _, that _, early _, late _, of _,
        for _, since _, it is _, it was _
        """,
    },
    Sense {
      name: "coil",
      gloss: "a coil of metal",
      role: :noun,
      cues: """
        coil clock watch mattress bed sofa couch rust rusty metal steel wire wound wind tight
        creak squeak gear toy hinge broken snap loose engine machine screw
        """,
      phrases: "rusty _, rusted _, box _, like a _, on a _, coiled _",
    },
    Sense {
      name: "water",
      gloss: "water rising from the ground",
      role: :noun,
      cues: """
        water drink drank cold clear rock stone moss mountain hill well pool stream bubble thirst
        cup bucket jug pail source hidden fern bathe river
        """,
      phrases: "hot _, from the _, from a _, at the _, by the _, to the _",
    },
    Sense {
      name: "leap",
      gloss: "to jump suddenly",
      role: :verb,
      cues: """
        leap jump pounce crouch cat tiger fox hare deer frog lion panther poise ready wait muscle
        leg haunch prey
        """,
      phrases: "ready to _, about to _, poised to _, waiting to _",
    },
    Sense {
      name: "bounce",
      gloss: "liveliness in a step",
      role: :noun,
      cues: "step stride walk heel knee gait bounce dance feet foot limp lost",
      phrases: "its _, their _, his _, her _",
    },
    Sense {
      name: "arise",
      gloss: "to come from a source",
      role: :verb,
      cues: """
        hope idea sorrow grief trouble doubt question tear dream story root origin whence where
        eternal
        """,
      phrases: "from which _, hopes _",
    },
    Sense {
      name: "trap",
      gloss: "to set off a trap or a surprise",
      role: :verb,
      cues: "trap snare surprise ambush trick bait mouse news secret plot catch",
      phrases: "trap to _, traps _, surprise to _",
    },
  ],
}
