# Reviews

## 2027-01-07, of 157e28e
Two bugs, both in the wording of his lines. I found no crash, no lost save, and no break of the
rotation, the rule on senses or a correction. The words are spring, light, post, ring, fall, bank,
unless others are given.

### Bugs
**1. He cuts a name in two, most often when it owns something.** NOTES.md says "Names that stand
together are borrowed together", and in the middle of a sentence he does keep "New York", "Mary Jane"
and "Mr. Brown" whole. Each line below is line 1, with `--seed 1`. He should borrow the whole name or
none of it. What he writes is another place or person, and it stays in the poem.

| My line | His line 2 |
|-|-|
| We sailed into New York's harbor in the spring | We leave **York's harbor** in song, our spirits light |
| I borrowed Anne-Marie's boat last spring | We joke about **Marie's boat** to keep things light |
| We were married at St. Mary's church that spring | We leave **Mary's church** in song, our spirits light |
| I borrowed Uncle Bob's boat last spring | I see **Uncle** now in a different light |
| We met Aunt May in the spring | **Aunt** laughs once, and all our hearts are light |

Likewise "Mary Jane's dog" gives "Jane's dog", and "Mrs. Brown's cat" gives "Brown's cat". For the
first three, fourteen `/again`s brought only the same half of the name.

**2. Two of his lines open with a capital when I've left capitals off.** This one is slight. Pick
spring, note, post, ring, fall, bank with `--seed 11`, and write "the tuba in the spring". He answers
`“Look after the tuba,” was all you wrote in the note`. With pitch for note, `--seed 12` and "the river
in the spring", he answers `“Come, buy the river!” begins the salesman's pitch`. NOTES.md says that he
follows the writer in leaving off capitals, and no sentence had finished, so these should open in
lower case.

### For the owner to decide
These follow from what README.md or NOTES.md says, but could hurt a writer.
- **`/again` can be stuck between two lines, one of them the line that you complained of.** Type
  test/poem.txt with `--seed 5`, and then `/again 32` forty times. He alternates "I pawn the morning to
  buy a diamond ring." with "I pledge the slow train my hand, and give my ring.", always in the same
  sense. This is the open question in NOTES.md. The ticket asks for another sense, and the spec
  forbids it here. Should he at least have more to say, or tell you why the sense stays?
- **Leaving doesn't retry a failed save, or remind you of it.** `/save d/ride`, write a line, rename
  the folder d, and write two more, each of which gets `Not saved:`. Give d its name back and `/quit`.
  He prints all six lines and no warning, and the file has two. Meanwhile `/save` alone says "The file
  in use is d/ride.", with no hint that it's behind.
- **A sense in your own words leaves the listed one free.** With `--seed 6`, write "My grandad mended
  it with one new spring" and `/meant "coiled metal"`, and then "She tied her goat to a crooked post",
  "The apples ripen in the fall" and "We had a picnic on the bank". His line 8 ends on a "coiled steel
  spring". He does warn you, as you asked, but README.md called it proved that he couldn't.
- **Some names come back mangled by the rule for sentences.** "Daisy loved the spring" gives "the
  daisy", as README.md warns. Since any period but a title's ends a sentence, "John F. Kennedy" gives
  "John F", "the U.S." gives "the U", and "Prof. Smith" gives "Prof".
- **He may borrow a piece of a hyphenated word.** "the forget-me-nots" gives "the forget", and "my
  mother-in-law" and "my great-great-grandmother" become "my mother" and "Grandmother". The journeys'
  quotes drop hyphens too, as in "...T shirt post" and "...a free fall".

### What I tried
- 2,000 random rides on any six words, with odd Unicode, corrections, `/undo` and 56,000 `/again`s,
  against a model of my own for the end words, senses, poem and journeys. About 1,200 reached line
  39. Each was also saved at a random point and resumed, and gave the same answers.
- 78 lines with names, owners, hyphens and capitals, to see what he borrows. I read every pattern.
- Saving under odd names, through symbolic and hard links, from two terminals, and past a limit on
  file size. A file in use that was removed, emptied or replaced, and a folder that was renamed.
- The program's output and a saved file as its input, CR LF, a byte-order mark, bytes that aren't
  UTF-8, bad options, mistyped `/meant`s, and Ctrl-C and Ctrl-D on a terminal.
- Whole rides of 60 KB to 200 KB lines, saving all the while: at most 3.2 s each.
- Not tried: a file or folder that the user may not write to, since I ran as root, and a change by
  another program in the very instant of a save.

## 2027-01-07, a second review, of 633ac90
Three new bugs: one in how he follows a correction, and two in his wording. The code is as it was
for the review above, so its two bugs still stand. I found no crash and no lost save.

### Bugs
**1. He ignores a correction when I repeat a line of short, common words almost exactly.** Pick
fall, light, post, ring, spring, bank with `--seed 2`, and type:

    I will not let you fall
    /meant love
    /undo
    And I will not let you fall

He should take "fall" as love. Rule 7 of NOTES.md says that he guesses "a line much like it my way",
and this is the whole corrected line with one word added. He says `It's only a hunch, but I take
your "fall" to mean: a drop to the ground.` Go on with "She tied her goat to a crooked post", "The
apples ripen in the spring" and "We had a picnic on the bank". His line 8 is then "It is for the
picnic, fool heart, that I fall", in the very sense that I told him was mine.

It happens without `/undo` too, when the line comes back as a refrain at line 23, and with "I will
never let you fall". With spring first, "It was his spring", `/meant coil`, `/undo` and "And it was
his spring" gets "liveliness in a step", and he doesn't even call it a hunch. Yet the correction does
carry from "I will not let Anna fall" to "And I will not let Anna fall".

**2. His verb doesn't agree with some everyday nouns.** Pick spring, draw, post, ring, fall, bank.
Each line below is line 1. The verb should have the noun's number, as it does for "the three men".

| Seed | My line | His line 2 |
|-|-|-|
| 1 | My feet were cold in the spring | Of all the sights, **my feet is** the main draw |
| 1 | The people in the spring | Of all the sights, **the people is** the main draw |
| 1 | I heard the news in the spring | Of all the sights, **the news are** the main draw |
| 1 | I stretched the canvas in the spring | Of all the sights, **the canvas are** the main draw |
| 2 | We met Mrs. Woods in the spring | **Mrs. Woods are** there in every breath I draw |

**3. Three more ways in which he changes a name.** These are slight, and akin to bug 1 of the review
above. NOTES.md says that he keeps a name's capitals, and borrows names that stand together as one.
The first two have spring, light, post, ring, fall, bank and `--seed 1`. The third has bug 2's words
and `--seed 2`.

| My line | His line 2 | It should have |
|-|-|-|
| I drove James' Ford last spring | I think of **James Ford**, and my old heart grows light | James' Ford |
| We met Will Smith in the spring | I think of **Smith**, and my old heart grows light | Will Smith |
| I sold it on eBay last spring | **EBay** is there in every breath I draw | eBay |

The apostrophe is lost from other owners too: "my boss' car" gives "my boss car".

### For the owner to decide
The words are spring, light, post, ring, fall, bank, with `--seed 1`.
- **One shared word can carry a correction to a quite different line.** Correct "The old clock in the
  garden shed had lost its spring" to coil. At line 23, "And now in the garden it is spring" is then
  "a coil of metal", with no hint of doubt. Without the correction he rightly says the season. Is
  that "a line much like it"?
- **He takes the 's of "is" or "has" for an owner's.** "Tom's asleep by the spring" gets "I think of
  Tom's asleep, and my old heart grows light", and "The sun's gone down…" gives "the sun's gone".
  README.md warns of odd images, but these aren't English.
- **A journey counts my own sense twice if I type it with another capital.** `/meant "a pony"` at
  line 1 and `/meant "A pony"` at line 23 are two senses, with no "(again)".
- **He follows my style only in part.** "grandma baked in the spring" gets "Grandma laughs once…",
  with a capital. "MY RUSTY GATE CREAKS IN THE SPRING" gives "my RUSTY gate". A line that ends in a
  closing quote, an emoji or an invisible character gets a period, though it has none.
- **`--print` reads all of a file before it finds that it isn't a ride.** A mistaken 6 GB file took
  11 s and 6 GB of memory.

### What I tried
- The ticket's promises about older rides, against a build of 0ef36b1, from before `/again`. In 400
  random whole rides with corrections and `/undo`, the output was the same but for the help. Each
  was also saved by the old build at a random point, and ended the same when this one resumed it.
- Lines that nearly repeat a corrected one, and lines that barely do. About 65 lines with plurals,
  contractions, capitals and odd endings. `/again` on each of his lines in a finished poem.
- On a real terminal: closing it in the middle of a line, stopping and continuing the program,
  pasting a whole poem, Ctrl-D on a half-typed line, an arrow key, and Ctrl-C while picking words.
- Saving as `-`, `--print`, a 255-byte name, a folder and a device. Opening a pipe. Closed input, and
  output to a full device. I traced a save's system calls, to see which other files it touches.
- Still not tried: a file or folder that the user may not write to, since I too ran as root, and a
  change by another program in the very instant of a save.
