import ../dictionary { Sense, Word }

pub const word = Word {
  name: "charge",
  senses: [
    Sense {
      name: "price",
      gloss: "a price",
      role: :noun_or_verb,
      cues: "price pay paid cost fee free bill money dollar penny coin extra rent ticket cheap",
      phrases: "free of _, no _, extra _, small _, they _",
      being: "* will keep me company, free of charge",
      place: "to see * there is a small extra charge",
      thing: "they mend * for me, and make no charge",
      anything: "the morning brings *, all free of charge",
      keepsake: "one ride, free of charge",
    },
    Sense {
      name: "electric",
      gloss: "stored electricity",
      role: :noun_or_verb,
      cues: """
        battery phone electric spark static wire plug current lightning volt cable air dead
        crackle socket
        """,
      phrases: "its _, static _, electric _",
      being: "* crackles/crackle with a static charge",
      place: "the air above * holds an electric charge",
      thing: "I rub * and raise a static charge",
      anything: "I touch * and feel an electric charge",
      keepsake: "a battery's last charge",
    },
    Sense {
      name: "rush",
      gloss: "a headlong attack",
      role: :noun_or_verb,
      cues: """
        bull cavalry horse soldier bugle battle army rhino horn lance brigade gallop trumpet hoof
        hooves attack
        """,
      phrases: "lead the _, led the _, leads the _, ready to _, about to _",
      being: "* paws/paw the ground, about to charge",
      place: "across * the ghostly cavalry charge",
      thing: "I brandish * and lead the charge",
      anything: "a bugle sounds; * leads/lead the charge",
      keepsake: "a bugle sounding the charge",
    },
    Sense {
      name: "accusation",
      gloss: "an accusation",
      role: :noun,
      cues: """
        court judge guilty plead jury crime murder theft police deny denied arrest trial lawyer
        innocent accuse
        """,
      phrases: "deny the _, denies the _, murder _",
      being: "* pleads/plead guilty to the lesser charge",
      place: "I loved *; I won't deny the charge",
      thing: "theft of *: the judge reads out the charge",
      anything: "the court accuses *; I deny the charge",
      keepsake: "a guilty plea to every charge",
    },
    Sense {
      name: "command",
      gloss: "being in command",
      role: :noun,
      cues: "boss command captain lead control rule chief order",
      phrases: "in _, take _, takes _, took _",
      being: "the boss is out; * is/are now in charge",
      place: "all over *, the weeds take charge",
      thing: "whoever holds * shall be in charge",
      anything: "I like to think * is/are in charge",
      keepsake: "a day with no one in charge",
    },
    Sense {
      name: "ward",
      gloss: "someone or something in your care",
      role: :noun,
      cues: "nurse nanny tuck governess care child guardian tend young ward shepherd entrust",
      phrases: "in my _, in her _, in his _, in your _, young _, little _",
      being: "I tuck * in, my small and sleepy charge",
      place: "they went, and left * in my charge",
      thing: "you leave *, for safety, in my charge",
      anything: "I tend * as a nurse tends her charge",
      keepsake: "a nurse's sleepy charge",
    },
    Sense {
      name: "blast",
      gloss: "a load of explosive",
      role: :noun,
      cues: "dynamite fuse powder gunpowder blast explode explosive quarry detonate bomb depth",
      phrases: "depth _, set the _",
      being: "* trims/trim the fuse and sets/set the charge",
      place: "beneath * they lay a powder charge",
      thing: "* could explode, a hidden charge",
      anything: "* goes/go off in me like a depth charge",
      keepsake: "a damp gunpowder charge",
    },
  ],
}
