import ../dictionary { Sense, Word }

pub const word = Word {
  name: "bank",
  senses: [
    Sense {
      name: "money",
      gloss: "a place that keeps money",
      role: :noun,
      cues: """
        money cash coin loan debt owe saving account teller vault rob robber mortgage pay check
        cheque dollar penny rich broke wage interest
        """,
      phrases: "in the _, to the _, piggy _",
      being: "* counts/count out small coins at the bank",
      place: "* is/are mortgaged, every inch, to the bank",
      thing: "I lock * in a vault at the bank",
      anything: "I'd borrow on *, but for the bank",
      keepsake: "nine pennies in the bank",
    },
    Sense {
      name: "shore",
      gloss: "the side of a river",
      role: :noun,
      cues: """
        river stream water reed willow mud muddy fish heron swan otter boat swim swam grassy canal
        creek current ferry row duck
        """,
      phrases: "far _, other _, opposite _, along the _, on the _, river _",
      being: "* waits/wait among the reeds on the far bank",
      place: "the river leaves *, and floods its bank",
      thing: "* has/have washed up on the muddy bank",
      anything: "I row * across to the far bank",
      keepsake: "the willows on the bank",
    },
    Sense {
      name: "drift",
      gloss: "a heap of cloud or snow",
      role: :noun,
      cues: "cloud fog mist snow drift gray grey pile heap horizon plow storm",
      phrases: "fog _, cloud _, snow _",
      being: "* is/are swallowed by a low fog bank",
      place: "above *, clouds heap into a bank",
      thing: "I dig * out of a deep snow bank",
      anything: "fog hides * behind its long gray bank",
      keepsake: "snow drifted in a bank",
    },
    Sense {
      name: "rely",
      gloss: "to count on something",
      role: :verb,
      cues: "rely trust count promise sure certain luck hope faith depend bet",
      phrases: "you can _, i can _, i _, we _",
      being: "* keeps/keep faith; on that much you can bank",
      place: "* will wait; on that, at least, I bank",
      thing: "* is/are the luck on which I bank",
      anything: "I trust *; on little else I bank",
      keepsake: "a hope on which to bank",
    },
    Sense {
      name: "tilt",
      gloss: "to tilt in a turn",
      role: :verb,
      cues: """
        plane pilot wing gull swallow hawk turn tilt wheel glide glider fly soar dive jet sky
        swift
        """,
      phrases: "dip and _, wheel and _",
      being: "* looks/look up to see the swallows bank",
      place: "above * the gulls tilt wings and bank",
      thing: "* slides/slide as the plane begins to bank",
      anything: "I spot * as the plane starts to bank",
      keepsake: "the swifts that wheel and bank",
    },
    Sense {
      name: "embers",
      gloss: "to cover a fire so that it lasts",
      role: :verb,
      cues: "fire ember coal ash stove hearth grate overnight glow smolder",
      phrases: "fire to _, fires to _",
      being: "* has/have one last drowsy fire to bank",
      place: "all round * are evening fires to bank",
      thing: "I dry * by coals I've yet to bank",
      anything: "I keep * warm, like the coals I bank",
      keepsake: "a few red coals to bank",
    },
    Sense {
      name: "store",
      gloss: "a store of blood, seed or memory",
      role: :noun,
      cues: "blood seed memory data food donor donate store tin computer",
      phrases: "blood _, seed _, memory _, food _, data _",
      being: "* rolls/roll up a sleeve at the blood bank",
      place: "all of * sleeps/sleep in a cold seed bank",
      thing: "I file * in my memory bank",
      anything: "* stays/stay safe in my memory bank",
      keepsake: "the wheat in a seed bank",
    },
  ],
}
