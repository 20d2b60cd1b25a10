import ../dictionary { Sense, Word }

pub const word = Word {
  name: "strike",
  senses: [
    Sense {
      name: "hit",
      gloss: "to hit",
      role: :noun_or_verb,
      cues: """
        hit blow fist hammer snake cobra viper lightning iron anvil sword hawk coil hand fang
        twice
        """,
      phrases: "lightning _, ready to _, poised to _",
      being: "* holds/hold still: a snake, about to strike",
      place: "above * the lightning waits to strike",
      thing: "I raise * like a hammer, poised to strike",
      anything: "* is/are where the lightning means to strike",
      keepsake: "hot iron, fit to strike",
    },
    Sense {
      name: "walkout",
      gloss: "a refusal to work",
      role: :noun,
      cues: "worker union wage picket factory miner mill pay boss labor march hunger driver",
      phrases: "on _, general _, hunger _",
      being: "* wants/want better wages, and is/are on strike",
      place: "* stands/stand idle in the general strike",
      thing: "* has/have joined the union, gone on strike",
      anything: "the workers claim *, and call a strike",
      keepsake: "a mill gone out on strike",
    },
    Sense {
      name: "flame",
      gloss: "to scrape a match alight",
      role: :verb,
      cues: "match matches matchbox flint spark damp flame sulfur candle tinder",
      phrases: "match to _, match i _",
      being: "* has/have only one dry match to strike",
      place: "* leaps/leap up with every match I strike",
      thing: "I grope for *, and a match to strike",
      anything: "I see * in each damp match I strike",
      keepsake: "one last dry match to strike",
    },
    Sense {
      name: "hour",
      gloss: "to sound the hour",
      role: :verb,
      cues: "clock midnight hour twelve noon tower bell chime thirteen grandfather",
      phrases: "clock _, clocks _",
      being: "* lies/lie awake and hears/hear the hours strike",
      place: "across * the midnight clocks all strike",
      thing: "I hold * and hear the hall clock strike",
      anything: "I leave * as the clocks begin to strike",
      keepsake: "a clock about to strike",
    },
    Sense {
      name: "bargain",
      gloss: "to make a deal",
      role: :verb,
      cues: "deal bargain balance devil trade haggle handshake truce agree price",
      phrases: "bargain to _, deal to _, bargain we _",
      being: "* and I have a bargain to strike",
      place: "my soul for *: that's the deal I strike",
      thing: "your coat for *? A fair deal to strike",
      anything: "to keep *, what bargain would I strike?",
      keepsake: "a bargain left to strike",
    },
    Sense {
      name: "find",
      gloss: "a lucky find of gold or oil",
      role: :noun,
      cues: "gold oil silver lucky prospector dig pan vein rich nugget drill ore",
      phrases: "lucky _, gold _, oil _",
      being: "* pans/pan gravel, dreaming of a lucky strike",
      place: "they dig beneath * for a gold strike",
      thing: "I dig, and find *: a lucky strike",
      anything: "no gold, but *: my one lucky strike",
      keepsake: "a digger's lucky strike",
    },
    Sense {
      name: "erase",
      gloss: "to cross out",
      role: :verb,
      cues: "word name list record page pen ink cross erase delete editor sentence draft",
      phrases: "from the record _",
      being: "* reads/read my draft for words to strike",
      place: "* is/are a name the mapmakers strike",
      thing: "I list *, then take my pen, and strike",
      anything: "* is/are the one word my pen won't strike",
      keepsake: "a word I could not strike",
    },
  ],
}
