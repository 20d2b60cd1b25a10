import ../dictionary { Sense, Word }

pub const word = Word {
  name: "post",
  senses: [
    Sense {
      name: "mail",
      gloss: "the mail",
      role: :noun_or_verb,
      cues: """
        letter mail stamp envelope parcel package card postcard send sent deliver arrive write
        wrote address bill news postman
        """,
      phrases: "in the _, by _, morning _, first _, second _, evening _, return of _, with the _",
    },
    Sense {
      name: "pole",
      gloss: "an upright pole",
      role: :noun,
      cues: """
        fence gate wood wooden lamp lean tie tied nail wire rope hitch tether rot rotten perch
        crow hawk oak iron sign field bed hammer
        """,
      phrases: "against a _, against the _, on a _, to a _, fence _, lamp _, deaf as a _, as a _",
    },
    Sense {
      name: "station",
      gloss: "the place where a guard stands",
      role: :noun,
      cues: """
        guard sentry soldier watch watchman duty desert abandon border army captain sentinel rifle
        leave left keep stand stood asleep
        """,
      phrases: "his _, her _, my _, your _, their _, at his _, at her _, at my _",
    },
    Sense {
      name: "job",
      gloss: "a job",
      role: :noun,
      cues: """
        job apply applied application interview hire salary teach teacher office clerk resign
        offer vacant accept appoint government career wage work
        """,
      phrases: "for the _, for a _, new _, took a _, took the _",
    },
    Sense {
      name: "online",
      gloss: "a message put online",
      role: :noun_or_verb,
      cues: """
        online blog phone screen scroll click like comment share delete photo selfie feed follower
        internet viral type tag thread
        """,
      phrases: "latest _, blog _",
    },
    Sense {
      name: "notice",
      gloss: "to put up a notice",
      role: :verb,
      cues: """
        notice poster sign flyer bulletin wall board door reward missing list result warning pin
        paste banner
        """,
      phrases: "they _",
    },
    Sense {
      name: "finish",
      gloss: "the end of a racecourse",
      role: :noun,
      cues: """
        race horse jockey win winner won gallop finish furlong neck nose bet favorite track runner
        lap
        """,
      phrases: "winning _, past the _, starting _, finishing _, pipped at the _",
    },
  ],
}
