// The nouns that the operator knows, by what a line of his can do with them.
import ./english { word_set }

// A being can act, a place can be crossed and a thing can be picked up.
pub type Kind = being | place | thing | other

pub data Noun { kind: Kind, is_plural: Bool }

pub const family = word_set("""
  mother father mom mum mama dad papa grandmother grandfather grandma grandpa granny nana
  """)

// The weather and the sky are here too, since a poem lets them act.
const beings = word_set("""
  sister brother daughter son aunt uncle cousin wife husband bride lover friend neighbor neighbour
  stranger child baby boy girl man woman kid widow king queen sailor soldier farmer baker teacher
  doctor nurse priest poet painter singer dancer driver rider keeper fisherman postman sentry guard
  captain thief ghost angel clown boxer actor judge clerk crowd choir pilot jockey hunter traveler
  dog cat kitten puppy horse pony mare cow goat lamb sheep pig fox wolf hare rabbit deer mouse rat
  tiger lion bear otter squirrel whale fish trout salmon frog toad snake spider moth bee wasp ant
  butterfly beetle dragonfly bird crow raven gull owl heron hawk sparrow robin wren finch lark swan
  goose duck hen pigeon dove blackbird moon sun star wind rain snow fog mist storm thunder cloud
  frost tide breeze shadow
  waiter gardener miner butcher tailor student pupil boss player witch giant seagull eagle
  parrot chicken rooster bull donkey elephant monkey snail crab turtle firefly hound calf
  """)

const places = word_set("""
  house home kitchen attic cellar bedroom hall hallway room porch yard garden orchard farm barn shed
  field meadow pasture forest wood hill mountain valley cliff cave desert marsh moor island beach
  shore coast harbor harbour pier dock bay sea ocean lake pond river stream creek canal road street
  lane alley path highway bridge town city village market station platform church chapel school
  library hospital hotel office factory mill shop cafe café bakery theater theatre park playground
  fair fairground carnival circus graveyard cemetery castle tower lighthouse roof sky border garage
  cottage cabin carousel stadium prison courtyard square stage thames
  """)

const things = word_set("""
  apple pear peach plum cherry lemon berry bread loaf cake egg cup mug bowl plate spoon knife kettle
  teapot pot jar bottle jug bucket basket box bag suitcase purse wallet coin key lock clock watch
  lamp lantern candle mirror book diary notebook letter envelope postcard parcel map photograph photo
  picture ticket newspaper pen pencil brush comb needle thread button ribbon coat hat scarf glove
  shoe boot dress shirt apron sweater umbrella blanket quilt pillow chair stool table mattress sofa
  bed cradle doll toy kite balloon ball drum bell violin fiddle guitar piano trumpet flute radio
  phone telephone camera bicycle bike boat oar net rope anchor ladder hammer axe spade wheel stone
  pebble shell feather nest acorn seed leaf twig branch flower rose daisy tulip lily crocus daffodil
  necklace crown sword flag saddle glass bone
  cigarette doorbell drawer crayon onion potato tomato melon sandwich biscuit cookie teacup fork pan
  broom jacket sock slipper handkerchief towel backpack briefcase laptop desk sled skate whistle
  """)

const others = word_set("""
  window door gate wall fence floor ceiling stair chimney curtain stove fire smoke ash ember dust
  mud sand salt ice water wave grass moss ivy tree oak pine willow birch elm maple hedge wheat
  blossom lilac train bus car truck ship engine tea coffee wine milk honey soup ink hand face eye
  hair heart voice breath finger shoulder wing song music dream memory silence grief sorrow
  childhood wedding funeral war dawn dusk twilight sunset sunrise moonlight sunlight darkness night
  winter summer autumn horizon rainbow puddle grave bench
  morning evening afternoon midnight air earth world fountain waterfall lawn carpet shelf doorway
  """)

// These are often verbs or adjectives, so they count only right after a word such as "the".
pub const doubtful = word_set("""
  watch watches rose leaves bear bears duck ducks fish guard guards judge nurse fair square desert
  park parks stage home lock locks brush brushes comb combs thread threads dress dresses phone
  picture pictures hammer hammers face faces eye hand wave waves dream dreams water waters dust
  fire shed dove smoke smokes
  """)

const irregular_plurals = Map.of_pairs([
  ("children", "child"),
  ("men", "man"),
  ("women", "woman"),
  ("mice", "mouse"),
  ("geese", "goose"),
  ("leaves", "leaf"),
  ("wolves", "wolf"),
  ("knives", "knife"),
  ("loaves", "loaf"),
])

// Nouns whose endings would mislead him. They aren't among those above, which he borrows even with
// no word such as "the" before them.
pub const plurals_without_s = word_set("feet teeth people")
pub const singulars_with_s = word_set("news canvas gas lens atlas")

// Whether he knows a word for a noun, even if he doesn't know its kind.
pub fn is_known(word: Str) -> Bool {
  plurals_without_s.has(word) or singulars_with_s.has(word) or look_up(word) is not none
}

pub fn look_up(word: Str) -> Noun? {
  if kind_of(word) is some(kind) { return Noun { kind, is_plural: false } }
  for singular in possible_singulars(word) {
    if kind_of(singular) is some(kind) { return Noun { kind, is_plural: true } }
  }

  none
}

pub fn looks_plural(word: Str) -> Bool {
  word.ends_with("s") and word.last_bytes(2) is not "ss" | "us" | "is" | "'s"
}

fn possible_singulars(word: Str) -> List<Text> {
  var found = List<Text>()
  if irregular_plurals.get(word) is some(singular) { found.push(singular) }
  if word.strip_suffix("s") is some(stem) { found.push(stem) }
  if word.strip_suffix("ies") is some(stem) { found.push("{stem}y") }
  if word.strip_suffix("es") is some(stem) and stem.last_bytes(1) is "s" | "x" | "h" {
    found.push(stem)
  }

  found
}

fn kind_of(word: Str) -> Kind? {
  if family.has(word) or beings.has(word) { return :being }
  if places.has(word) { return :place }
  if things.has(word) { return :thing }
  if others.has(word) { :other } else { none }
}

test "a plural is traced to its singular" {
  expect look_up(each("foxes", "ponies", "geese", "crows"))
    == Noun { kind: :being, is_plural: true }
  expect look_up("glass") == Noun { kind: :thing, is_plural: false }
  expect look_up(each("cares", "hates", "s", "")) is none
}
