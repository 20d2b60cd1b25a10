import ../dictionary { Sense, Word }

pub const word = Word {
  name: "post",
  senses: [
    Sense {
      name: "mail",
      gloss: "the mail",
      role: :noun_or_verb,
      cues: """
        letter mail stamp envelope parcel package card postcard send sent deliver arrive write
        wrote address bill news postman
        """,
      phrases: "in the _, by _, morning _, first _, second _, evening _, return of _, with the _",
      being: "* waits/wait all morning for the post",
      place: "no letter from * comes in the post",
      thing: "I wrap * and send it/them off by post",
      anything: "some word of * may yet come in the post",
      keepsake: "a letter lost in the post",
    },
    Sense {
      name: "pole",
      gloss: "an upright pole",
      role: :noun,
      cues: """
        fence gate wood wooden lamp lean tie tied nail wire rope hitch tether rot rotten perch
        crow hawk gull seagull dog oak iron sign field hammer carve
        """,
      phrases: "against a _, against the _, on a _, to a _, fence _, lamp _, deaf as a _, as a _",
      being: "* leans/lean, dozing, on a wooden post",
      place: "beyond *, one crow sits on a post",
      thing: "I leave * against a leaning post",
      anything: "I carve the name of * into a post",
      keepsake: "a fence's leaning post",
    },
    Sense {
      name: "station",
      gloss: "the place where a guard stands",
      role: :noun,
      cues: """
        guard sentry soldier watch watchman duty desert abandon border army captain sentinel rifle
        leave left keep stand stood asleep
        """,
      phrases: "his _, her _, my _, your _, their _, at his _, at her _, at my _",
      being: "* stands/stand guard and will not quit the post",
      place: "above * a sentry keeps his post",
      thing: "I guard * and never leave my post",
      anything: "for love of *, the sentry quits his post",
      keepsake: "a sentry at his post",
    },
    Sense {
      name: "job",
      gloss: "a job",
      role: :noun,
      cues: """
        job apply applied application interview hire salary teach teacher office clerk resign
        offer vacant accept appoint government career wage work
        """,
      phrases: "applied for the _, apply for the _, new _, took a _, took the _",
      being: "* applies/apply, in ink, to fill the post",
      place: "* wants/want a keeper; I accept the post",
      thing: "minding *: a poorly salaried post",
      anything: "they hire a clerk for *; I get the post",
      keepsake: "a clerk's well-salaried post",
    },
    Sense {
      name: "online",
      gloss: "a message put online",
      role: :noun_or_verb,
      cues: """
        online blog angry viral phone screen scroll click unliked comment share delete photo
        selfie feed follower internet type tag thread
        """,
      phrases: "latest _, blog _, my last _",
      being: "* scrolls/scroll past my brave, unanswered post",
      place: "nine strangers like * in my last post",
      thing: "I photograph *, then delete the post",
      anything: "I blog about *, in one more unread post",
      keepsake: "one unliked midnight post",
    },
    Sense {
      name: "notice",
      gloss: "to put up a notice",
      role: :verb,
      cues: """
        notice poster sign flyer bulletin wall board door reward missing list result warning pin
        paste banner
        """,
      phrases: "they _",
      being: "* has/have LOST and FOUND notices to post",
      place: "all round * are warnings they must post",
      thing: "reward for *, reads the sign I post",
      anything: "have you seen *? asks each flyer I post",
      keepsake: "a notice left to post",
    },
    Sense {
      name: "finish",
      gloss: "the end of a racecourse",
      role: :noun,
      cues: """
        race horse jockey win winner won gallop finish furlong neck nose bet favorite track runner
        lap
        """,
      phrases: "winning _, past the _, starting _, finishing _, pipped at the _",
      being: "* wins/win by a nose, first past the post",
      place: "the horses round * and pass the post",
      thing: "I bet *, and lose it/them at the post",
      anything: "I race *, and am pipped at the post",
      keepsake: "a gallop past the post",
    },
  ],
}
