import ../dictionary { Sense, Word }

pub const word = Word {
  name: "cast",
  senses: [
    Sense {
      name: "actors",
      gloss: "the actors in a play",
      role: :noun,
      cues: """
        actor play stage theater theatre curtain bow role audience rehearse film movie star
        applause show script crew
        """,
      phrases: "whole _, supporting _, entire _, of the _",
      being: "* takes/take a bow with all the cast",
      place: "* is/are the stage, and we the cast",
      thing: "* steals/steal the show from all the cast",
      anything: "my play has * heading up the cast",
      keepsake: "a bow from all the cast",
    },
    Sense {
      name: "fishing",
      gloss: "a throw of a line or a net",
      role: :noun_or_verb,
      cues: "fish fisherman rod net line trout river lake hook bait reel fly angler salmon pond",
      phrases: "nets _, first _",
      being: "* wades/wade in with a rod, and makes/make a cast",
      place: "beyond *, the fishing nets are cast",
      thing: "I hook * on my very first cast",
      anything: "I fish for * with one more patient cast",
      keepsake: "one more unhurried fishing cast",
    },
    Sense {
      name: "plaster",
      gloss: "a shell for a broken bone",
      role: :noun,
      cues: """
        plaster arm leg wrist ankle broken broke bone sign itch crutch hospital doctor sling heal
        """,
      phrases: "in a _, plaster _, my _, his _, her _",
      being: "* limps/limp home, one ankle in a cast",
      place: "I cross * on crutches, in a cast",
      thing: "I tripped on *; now my leg's in a cast",
      anything: "I doodle * on my plaster cast",
      keepsake: "a signed and grubby plaster cast",
    },
    Sense {
      name: "shadow",
      gloss: "to throw a shadow",
      role: :verb,
      cues: "shadow shade lamp sun moon long wall glow candle silhouette",
      phrases: "shadows _, shadow _",
      being: "* outruns/outrun the shadow that it/they cast",
      place: "across *, long shadows have been cast",
      thing: "how long a shadow * can cast",
      anything: "I live in the shadow * has/have cast",
      keepsake: "the shadows that we cast",
    },
    Sense {
      name: "spell",
      gloss: "to work a spell",
      role: :verb,
      cues: "spell witch wizard magic charm curse enchant wand hex sorcerer",
      phrases: "spell is _, spell was _",
      being: "* mutters/mutter, and the spell is cast",
      place: "over * a sleeping spell is cast",
      thing: "I wave * three times; the spell is cast",
      anything: "I'm under the old spell * has/have cast",
      keepsake: "a spell not fully cast",
    },
    Sense {
      name: "mold",
      gloss: "to shape in a mold",
      role: :verb,
      cues: "bronze iron metal mold mould molten statue bell foundry wax pour lead brass furnace",
      phrases: "in bronze _",
      being: "* stands/stand still as any statue cast",
      place: "for *, a great bronze bell is cast",
      thing: "I melt *, and a small bell is cast",
      anything: "in bronze I'd have * forever cast",
      keepsake: "a bronze bell, newly cast",
    },
    Sense {
      name: "vote",
      gloss: "to give a vote",
      role: :verb,
      cues: "vote ballot election poll count mayor elect voter",
      phrases: "votes are _, vote is _, votes _",
      being: "* is/are mayor, once the votes are cast",
      place: "all round * the ballots have been cast",
      thing: "* wins/win every vote that's cast",
      anything: "it's for * that my one vote is cast",
      keepsake: "a single vote to cast",
    },
  ],
}
