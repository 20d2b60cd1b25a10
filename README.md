# Six Words on a Carousel

This terminal program helps a beginner write a sestina. A sestina is a poem of six stanzas, each of
six lines. The same six words end the lines of every stanza, in a new order each time. Three more
lines, called the envoi, close the poem with two of the words in each. It needn't rhyme.

Your partner is the carousel's operator. You pick six words from his stock of twelve, each of which
has seven senses. Then you write the odd lines, and he writes the even ones. He guesses which sense
you meant, and answers with a neglected sense of his own end word, in a line that's built around one
of your images. At the end you get the poem, and each word's journey, which lists the sense that it
had in each line.

## How to write a poem
Build the program and start it. The seed is optional, and makes him give the answers shown here.

    stet build
    tmp/main --seed 1

He welcomes you, lists his stock, and asks for your words. In this example you type three things: the
six words, the line about your grandad, and `/meant coil`, which corrects his guess.

```text
Type six of them, or press Enter and I'll pick.
spring light post ring fall bank

Hold tight! Type a line that ends on the word I ask for, or one of these:
  /meant SENSE    correct my guess about your last line, as in /meant coil
  /meant 7 SENSE  the same for line 7, or /meant spring coil for your last "spring"
  /meant "..."    give a sense of your own, in quotes
  /senses [WORD]  explain the senses of the word that's coming up, or of another
  /poem           read the poem so far
  /undo           take back your last line, and my answer
  /again [LINE]   send back my latest line, or another of mine, as in /again 8
  /save FILE      keep this ride in a file, to go on with another day
  /quit           get off early, with what we've written

~ Stanza 1 of 6: spring, light, post, ring, fall, bank ~
Line 1 is yours. End on SPRING.
Unused senses of spring: season, coil, water, leap, bounce, arise, trap
My grandad mended it with one new spring
      It's only a hunch, but I take your "spring" to mean: the season after winter.
      If not, type /meant and the sense's name, or just /meant for a list.

   2  I think of my grandad, and my old heart grows light
      My "light" means: free of care.

Line 3 is yours. End on POST.
Unused senses of post: mail, pole, station, job, online, notice, finish
/meant coil
Thank you. In line 1, "spring" means: a coil of metal.

Line 3 is yours. End on POST.
Unused senses of post: mail, pole, station, job, online, notice, finish
```

Go on like this to line 39, and then press Enter for your poem. You can leave sooner by `/quit`,
Ctrl-D or Ctrl-C, and you still get what you've written. To watch a whole ride, run
`tmp/main --seed 5 < test/poem.txt`.

Once you've corrected a line, he takes a line much like it your way. A sense that you give in your
own words uses up none of his, even if it means the same as one.

If you dislike a line of his, type `/again`, and he takes its end word in another sense. If the
poem's other lines have all six other senses, he says the same one in other words. He may then have
only two or three wordings to go between.

### Stopping and going on
Once you've typed `/save ride`, each change is in the file called ride before the next prompt, so you
can leave at any time, or just close the terminal. `/save` alone says which file is in use, and
whether it's behind.

    tmp/main --resume ride    # go on, as if you had never left
    tmp/main --print ride     # print the poem and the journeys

He writes over nothing but this ride's own last save. If the name is taken, if another terminal has
changed the file, or if the disk is full, he says `Not saved:` and why, and the ride goes on. If the
file is behind when you leave, he tries once more, unless you close the terminal.

### His limits
- He guesses by cue words, so if you range over a word's senses, expect to correct about two guesses
  in five. He compares lines only by the words that they share, so "I will not let it fall" follows
  a correction of "I will not let you fall", and "Never let me fall" doesn't.
- His lines are hand-written patterns. He may pick an odd image for one, such as "the fastest", or
  take a person for a place, as in "Across Mrs. Woods".
- He knows a name only by a capital in the middle of a sentence. At the start of one, Daisy becomes
  "the daisy", and New York "York". Quoted speech doesn't start a sentence, so from
  `She said, "The river is high"` he borrows "The river", capital and all.
- His only titles are Mr, Mrs, Ms, Dr and St. Any other period ends a sentence, so John F. Kennedy
  becomes "John F". A word in lower case parts two names, as in "the Statue of Liberty". "I" is no
  part of a name, so Elizabeth I becomes "Elizabeth".
- He follows your capitals and periods only in part. A line of his may open with "EBay", and "MY
  RUSTY GATE" gives "my RUSTY gate".
- He can't tell an owner's 's from that of "is" or "has", so after 's he borrows only a name or a
  noun that he knows. He passes over "Tom's tuba" along with "Tom's asleep".
- His verbs agree with the nouns that he knows, which include feet, teeth, people, news, canvas, gas,
  lens and atlas, and he takes a name with a title as singular. For other nouns he goes by the ending,
  so he writes "the cattle is" and "Miss Woods are".
- He can't notice a change that another program makes to a file in the very instant of his save. He
  refuses a file that was edited by hand, and he reads all of a file, however huge, before he judges
  it.

## What's proved
The three promises of the spec are proved, for every turn that doesn't crash.
1. **The end words follow the rotation.** Each stanza takes the words of the one before in the
   sestina's order, and the envoi has all six. Every line is checked as it goes in, so the poem never
   holds one that lacks its end words.
2. **He never repeats a sense while an unused one remains.** A line of yours counts in the sense that
   he guessed, until you correct it.
3. **His later choices respect your corrections.** A correction changes that one guess, and a listed
   sense that you name then counts as used. If he finds a new line much like some in which you
   corrected that word, he follows the one that you typed last, even if you took it back.

These are proved in the same way.
- A line of yours that fits goes in unchanged, and one that's refused leaves the poem alone.
- He makes his line from a pattern for the sense that he chose. Its image is one that he found in your
  last three lines that had any, or else something around the carousel.
- `/undo` takes back just your last turn. `/again` changes just the line that you sent back, and if
  it's refused, it changes nothing. That the new line's words differ is checked on every call.
- A ride can be rebuilt exactly from the parts that are saved, and opening one changes no file.
- No save, and no command but `/again`, can crash the ride. Nor can laying out the final poem.

## What's only tested
These jobs are only tested, though the rules above rely on several of them.
- He splits your line into words, guesses its senses from cues, and judges whether two lines are alike.
- He works out which line and which sense `/meant` names.
- He finds images, fits them into his patterns, and always has a line that ends on the right word. He
  doesn't crash while he reads your line, answers it or opens a file.
- He prints the right prompts, replies and journeys, and each way of leaving gives you the poem.
- He saves after every change, leaves other files alone, and reads back what he wrote.

The tests compare random rides with a separate model of the rules, and try saving through kills,
power cuts and disk errors. Only a reader can tell whether a pattern says the sense that it's filed
under.

## For the next programmer
NOTES.md has the rules in detail. `stet prove --thorough` checks the proofs, and
`stet test --thorough --scripts` runs the tests. These files are in src/.

| Subject | Code (.stet) | Tests (.tests) |
|-|-|-|
| What a typed line is, and what it does | main, commands, booth, ride | the same, and model |
| The rotation, and which senses are used | form, poem | poem |
| Guesses and corrections | guess, correction, memory | the same, and meant |
| Reading a line, and finding its images | english, nouns, imagery | english, imagery, borrowing |
| His lines | operator, stock, dictionary | operator, stock, again |
| What's printed | prompts, replies, page | the same |
| Saved rides | keeper, ride_file | ride_file, saving, save_faults, resuming, leaving |

The tests share their helpers in samples.tests and terminal.tests. A new word needs a file in
src/stock/ and an entry in src/stock.stet. A saved ride knows a sense by its position, so a new sense
goes last.
