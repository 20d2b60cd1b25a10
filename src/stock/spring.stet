import ../dictionary { Sense, Word }

pub const word = Word {
  name: "spring",
  senses: [
    Sense {
      name: "season",
      gloss: "the season after winter",
      role: :noun,
      cues: """
        april march winter summer autumn thaw melt snow frost bloom blossom bud flower crocus
        daffodil tulip lilac green lamb robin swallow year garden seed warm season
        """,
      phrases: """
        in _, until _, till _, last _, next _, every _, each _, that _, early _, late _, of _,
        for _, since _, it is _, it was _
        """,
      being: "* sleeps/sleep through the frost and wakes/wake in spring",
      place: "the snow lets go of *, and it is spring",
      thing: "all winter long I saved * for spring",
      anything: "I dream of * from first frost until spring",
      keepsake: "one green week of spring",
    },
    Sense {
      name: "coil",
      gloss: "a coil of metal",
      role: :noun,
      cues: """
        coil clock clockwork watch mattress bed sofa couch rust rusty metal steel wire wound wind
        tight creak squeak gear toy hinge broken snap loose engine machine screw
        """,
      phrases: "rusty _, rusted _, box _, like a _, on a _, coiled _",
      being: "* runs/run all day on one small clockwork spring",
      place: "beneath * there creaks a rusty spring",
      thing: "inside * I hear a tight-wound spring",
      anything: "what drives * but some small, coiled steel spring?",
      keepsake: "a watch's broken spring",
    },
    Sense {
      name: "water",
      gloss: "water rising from the ground",
      role: :noun,
      cues: """
        water drink drank cold clear rock stone moss mountain hill well pool stream bubble thirst
        cup bucket jug pail source hidden fern bathe river
        """,
      phrases: "hot _, from the _, from a _, at the _, by the _, to the _",
      being: "* comes/come down to drink from the cold spring",
      place: "beyond *, through moss, there wells a spring",
      thing: "I rinse * in water from the spring",
      anything: "I see * deep in the mountain spring",
      keepsake: "cold water from the spring",
    },
    Sense {
      name: "leap",
      gloss: "to jump suddenly",
      role: :verb,
      cues: """
        leap jump pounce crouch cat tiger fox hare deer frog lion panther poise ready wait muscle
        leg haunch prey
        """,
      phrases: "ready to _, about to _, poised to _, waiting to _",
      being: "* is/are crouching low, about to spring",
      place: "across *, the startled hares all spring",
      thing: "a cat has eyed *, and waits to spring",
      anything: "the dark has seen *, and crouches to spring",
      keepsake: "a cat about to spring",
    },
    Sense {
      name: "bounce",
      gloss: "liveliness in a step",
      role: :noun,
      cues: "step stride walk heel knee gait bounce dance feet foot limp lost",
      phrases: "its _, their _, his _, her _",
      being: "* walks/walk home, each step so full of spring",
      place: "crossing *, my stride regains its spring",
      thing: "I fetch *; my step gets back its spring",
      anything: "one glimpse of *, and my step has its spring",
      keepsake: "a step that keeps its spring",
    },
    Sense {
      name: "arise",
      gloss: "to come from a source",
      role: :verb,
      cues: """
        hope idea sorrow grief trouble doubt question tear dream story root origin whence where
        eternal
        """,
      phrases: "from which _, hopes _",
      being: "ask * from where such sorrows spring",
      place: "out of * my oldest stories spring",
      thing: "strange, that from * such hopes should spring",
      anything: "it is from * that all my questions spring",
      keepsake: "the root from which hopes spring",
    },
    Sense {
      name: "trap",
      gloss: "to set off a trap or a surprise",
      role: :verb,
      cues: "trap mousetrap snare surprise ambush trick bait mouse news secret plot catch",
      phrases: "trap to _, traps _, mousetrap _, surprise to _",
      being: "* has/have one more surprise to spring",
      place: "all round * the baited traps will spring",
      thing: "I touch *, and hear the mousetrap spring",
      anything: "with * for bait, the trap is set to spring",
      keepsake: "one last surprise to spring",
    },
  ],
}
