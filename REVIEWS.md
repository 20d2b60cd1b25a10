# Reviews

## 2027-01-07, of 157e28e
Two bugs, both in the wording of his lines. I found no crash, no lost save, and no break of the
rotation, the rule on senses or a correction. The words are spring, light, post, ring, fall, bank,
unless others are given.

### Bugs
**1. He cuts a name in two, most often when it owns something.** NOTES.md says "Names that stand
together are borrowed together", and in the middle of a sentence he does keep "New York", "Mary Jane"
and "Mr. Brown" whole. Each line below is line 1, with `--seed 1`. He should borrow the whole name or
none of it. What he writes is another place or person, and it stays in the poem.

| My line | His line 2 |
|-|-|
| We sailed into New York's harbor in the spring | We leave **York's harbor** in song, our spirits light |
| I borrowed Anne-Marie's boat last spring | We joke about **Marie's boat** to keep things light |
| We were married at St. Mary's church that spring | We leave **Mary's church** in song, our spirits light |
| I borrowed Uncle Bob's boat last spring | I see **Uncle** now in a different light |
| We met Aunt May in the spring | **Aunt** laughs once, and all our hearts are light |

Likewise "Mary Jane's dog" gives "Jane's dog", and "Mrs. Brown's cat" gives "Brown's cat". For the
first three, fourteen `/again`s brought only the same half of the name.

**2. Two of his lines open with a capital when I've left capitals off.** This one is slight. Pick
spring, note, post, ring, fall, bank with `--seed 11`, and write "the tuba in the spring". He answers
`“Look after the tuba,” was all you wrote in the note`. With pitch for note, `--seed 12` and "the river
in the spring", he answers `“Come, buy the river!” begins the salesman's pitch`. NOTES.md says that he
follows the writer in leaving off capitals, and no sentence had finished, so these should open in
lower case.

### For the owner to decide
These follow from what README.md or NOTES.md says, but could hurt a writer.
- **`/again` can be stuck between two lines, one of them the line that you complained of.** Type
  test/poem.txt with `--seed 5`, and then `/again 32` forty times. He alternates "I pawn the morning to
  buy a diamond ring." with "I pledge the slow train my hand, and give my ring.", always in the same
  sense. This is the open question in NOTES.md. The ticket asks for another sense, and the spec
  forbids it here. Should he at least have more to say, or tell you why the sense stays?
- **Leaving doesn't retry a failed save, or remind you of it.** `/save d/ride`, write a line, rename
  the folder d, and write two more, each of which gets `Not saved:`. Give d its name back and `/quit`.
  He prints all six lines and no warning, and the file has two. Meanwhile `/save` alone says "The file
  in use is d/ride.", with no hint that it's behind.
- **A sense in your own words leaves the listed one free.** With `--seed 6`, write "My grandad mended
  it with one new spring" and `/meant "coiled metal"`, and then "She tied her goat to a crooked post",
  "The apples ripen in the fall" and "We had a picnic on the bank". His line 8 ends on a "coiled steel
  spring". He does warn you, as you asked, but README.md called it proved that he couldn't.
- **Some names come back mangled by the rule for sentences.** "Daisy loved the spring" gives "the
  daisy", as README.md warns. Since any period but a title's ends a sentence, "John F. Kennedy" gives
  "John F", "the U.S." gives "the U", and "Prof. Smith" gives "Prof".
- **He may borrow a piece of a hyphenated word.** "the forget-me-nots" gives "the forget", and "my
  mother-in-law" and "my great-great-grandmother" become "my mother" and "Grandmother". The journeys'
  quotes drop hyphens too, as in "...T shirt post" and "...a free fall".

### What I tried
- 2,000 random rides on any six words, with odd Unicode, corrections, `/undo` and 56,000 `/again`s,
  against a model of my own for the end words, senses, poem and journeys. About 1,200 reached line
  39. Each was also saved at a random point and resumed, and gave the same answers.
- 78 lines with names, owners, hyphens and capitals, to see what he borrows. I read every pattern.
- Saving under odd names, through symbolic and hard links, from two terminals, and past a limit on
  file size. A file in use that was removed, emptied or replaced, and a folder that was renamed.
- The program's output and a saved file as its input, CR LF, a byte-order mark, bytes that aren't
  UTF-8, bad options, mistyped `/meant`s, and Ctrl-C and Ctrl-D on a terminal.
- Whole rides of 60 KB to 200 KB lines, saving all the while: at most 3.2 s each.
- Not tried: a file or folder that the user may not write to, since I ran as root, and a change by
  another program in the very instant of a save.
