# Six Words on a Carousel

Write a sestina with a partner who brings each of your six end words around again in a different
sense. You pick the words from a stock of twelve, each with seven senses, and then trade lines with
the carousel's operator. He guesses which sense you used, and answers with a neglected sense of his
own end word, built from an image in your lines. After 39 lines you get the poem, and each word's
journey through it.

    stet build
    tmp/main

To watch a whole ride, run `tmp/main --seed 5 < test/poem.txt`. A seed gives the same answers to the
same lines.

    Line 3 is yours. End on POST.
    Unused senses of post: mail, pole, station, job, online, notice, finish
    She tied her goat to a crooked post,
          I take your "post" to mean: an upright pole.

       4  Her goat is mastermind to a smuggling ring.
          My "ring" means: a band of criminals.

| Type | To |
|-|-|
| `/meant coil` | correct his guess about your last line. `/meant` alone lists the senses |
| `/meant 1 coil`, `/meant spring coil` | correct line 1, or your latest "spring" |
| `/meant "a pony's name"` | give a sense that he doesn't know. He says which listed ones he may still use |
| `/senses`, `/senses spring` | see what a word's senses mean, and where they were used |
| `/poem`, `/undo`, `/help` | read the poem, take back your last turn, or list the commands |
| `/again`, `/again 8` | send back his latest line, or line 8, and get a new one in its place |
| `/save FILE` | keep the ride in a file, which he keeps up to date. `/save` alone says which is in use, and if it's behind |
| `/quit`, Ctrl-D or Ctrl-C | stop early, with the poem and the journeys so far |

After `/again` he takes the end word in another sense. But he still never repeats a sense while one
is unused, so if the poem's other lines have all six others, he says the same one in other words.
He may then have just two wordings, or three in the envoi, so a second `/again` can bring back the
line that you first sent back.

Once you've typed `/save ride`, each line, correction, `/again` and `/undo` is in that file before
the next prompt, so you can get off at any time, or just close the terminal.

    tmp/main --resume ride    # go on, as if you had never left
    tmp/main --print ride     # print the poem and the journeys

He never writes over anything but this ride's own last save. If the name is taken, if another
terminal has changed the file, or if the disk is full, he says `Not saved:` and why, and the ride
goes on. If the file in use is behind when you leave by `/quit`, Ctrl-D or Ctrl-C, he tries once more,
and if that fails his last line is `Not saved:` too. Closing the terminal gives him no such chance.

Terminals take turns at saving, but he can't notice a change that some other program makes in the
very instant of his save. The file isn't for editing by hand, and a changed one is refused. He reads
all of a file before he judges it, so naming a huge one by mistake takes time and memory.

Each word has a file in src/stock/, and a new one needs a file there and an entry in src/stock.stet.
A saved ride knows a sense by its position, so a new sense goes last.

## What he gets wrong
He goes by cue words, so if you range over a word's senses, expect to correct about two guesses in
five. Once you've corrected a line, he takes a line much like it your way. He judges that only by
the words that they share, so he can misjudge a line: "I will not let it fall" follows a correction
of "I will not let you fall", and "Never let me fall" doesn't.

His lines are hand-written patterns, fitted around your images. He borrows a hyphenated word, or
names that stand together, whole or not at all, but he may still pick an odd image, such as "the
fastest". He knows a name only by a capital in the middle of a sentence, which has its limits:
- At the start of a sentence, Daisy becomes "the daisy", New York "York" and Mrs. Woods "Woods".
- Any period ends a sentence, but for that of Mr., Mrs., Ms., Dr. or St. So John F. Kennedy becomes
  "John F", the U.S. "the U", and Prof. Smith "Prof".
- A word in lower case parts two names, as in "the Statue of Liberty" or "Omar al-Rashid". He takes
  "I" for you, so Elizabeth I becomes "Elizabeth".
- Quoted speech doesn't start a sentence, so from `She said, "The river is high"` he borrows "The
  river", capital and all.

He follows your style only in part. A name that opens his line may gain a capital, so eBay becomes
"EBay". Even if you leave capitals off, he keeps one for "I", for "Grandma" and the like, and where
he opens with a quotation. In a line of capitals, "MY RUSTY GATE" gives "my RUSTY gate". He leaves off
his period only if your line ends in a letter, and not in a closing quote or an emoji.

He can't tell an owner's 's from that of "is" or "has", so after 's he borrows only a name, or a noun
that he knows. He passes over "Tom's tuba" along with "Tom's asleep", and takes "Tom's home" for a
place even if you meant that Tom is home. His verbs agree with the nouns on his lists. He also knows
that feet, teeth and people are plural, and that news, canvas, gas, lens, atlas and a name after Mr.,
Mrs., Ms., Dr. or St. are singular. For other nouns he goes by the ending, so he'll write "the cattle
is", "the cosmos are" and "Miss Woods are".

## What's proved
- Each stanza takes the end words of the one before in the sestina's spiral, and the envoi has all
  six.
- The poem never holds a line that lacks the end words of its place. This is checked as each line is
  added or replaced. That the operator's lines always pass, and how a line is split into words, are
  only tested.
- While the poem has room, a line of yours that has its end words and doesn't start with `/` goes
  in unchanged, the earlier lines stay, and he answers any but the last. Reading that line from the
  terminal, which drops the space at its ends, is only tested.
- The operator never chooses a sense that a line has used while that word has an unused one. A line
  of yours counts in the sense that he guessed, until you correct it.
- His line is made from a pattern that was written for the sense that he chose, or in the envoi
  from a phrase for each of the two. Fitting in the image, and announcing that same sense, are only
  tested.
- His image is one that he found in your last three lines that had any, or else something around
  the carousel. The noun of an image that he finds is never one of the six words. Finding and wording
  images, and knowing a word by its endings, are only tested.
- No image that he finds begins or ends between two words that he has read as joined by a hyphen, or
  as names that stand together. Reading your line that way, and copying out the words with their
  hyphens and apostrophes, are only tested.
- A correction changes that one guess in a line of yours, and nothing else in the poem. If you name
  a listed sense, that sense then counts as used. A sense in your own words uses up none of his, even
  if it means the same as one. Working out which line and sense `/meant` names is only tested.
- If your line resembles any in which you corrected that word, he guesses the sense of the one that
  you typed last, even if you took it back. He forgets a correction only when you correct the same
  word of the same line again. What counts as resembling is only tested.
- `/again` replaces his latest line, or the line of his that you number, and no other line changes.
  He builds the new line like any other, with an image from above it. That its words differ from
  the old line's is checked on every call. That he always has other words, and follows your capitals
  and punctuation, are only tested.
- After `/again` he takes an unused sense, if the word has one. If it has none, and only the line
  that you sent back had its sense, he keeps that sense.
- An `/again` that's refused changes nothing in the ride, down to his next random choice.
- `/undo` takes back your last line and any answer to it. No command but `/undo`, `/meant` and
  `/again` changes the poem, and nor does a line or a `/meant` that's refused.
- No line that you enter ends the ride but `/quit`, or a blank one once the poem is finished.
- Any ride can be restored from its words and its saved progress, and is then the very same ride,
  down to your corrections and his next random choice. No restored poem breaks the rotation.
  Writing those parts as bytes, reading them back and finding the words in the stock are only tested.
- A save that works puts that name in use. One that fails leaves the name in use as it was, or leaves
  none if he found the file changed. That he saves after every change, and what a save leaves on the
  disk, are only tested.
- When he sees you off with a file in use, he has just found the whole ride in it, or saved it there,
  or else his parting line starts `Not saved:`. That `/quit`, Ctrl-D and Ctrl-C all get that far, that
  the line is printed last, and that he saves whenever he can, are only tested.
- While no file is in use, a save can't write over any file. Once one is in use, it's only tested
  that he refuses a name that's taken, and leaves alone a file that something else has changed.
- `--print` changes no file and doesn't ask for input, and opening a ride changes no file.
- No save, and no command but `/again`, can crash the ride, and nor can laying out the prompt or the
  final poem and journeys. It's only tested that he can't crash while he opens a saved file, reads
  your line, guesses at it or writes one of his own. The rules above hold for each turn that doesn't
  crash.

## What's only tested
Besides what's named above: the guesses from cues, which sense he takes once all are used, what he
borrows after 's, the number of his verbs, the order of the envoi's words, the picking of the six
words, that each way of leaving gives you the poem, and all that's printed, including the prompts and
the journeys. Only a reader can tell whether a pattern says the sense that it's filed under. The tests
check that his own cues would take it that way.

Random rides with corrections, typing mistakes, undos and lines sent back are compared with a
separate model of the rules, in src/model.tests. It checks each prompt, each reply to a correction,
each guess that follows one, and the sense and image of each of his lines. The spelling of names and
hyphenated words is tested on random lines, and test/interrupt.py presses Ctrl-C on a real terminal.
One seed's lines and one saved file, both from before `/again`, are pinned by tests.

In those rides, a twin is saved and resumed before every line, and has to give the same answers.
src/saving.tests runs the whole program on a simulated disk, with kills, power cuts and disk errors
during a save, Ctrl-C at each step of one, and three terminals that save at once. test/saving.py
kills it on a real disk, and pastes his parting command into a shell. Leaving is tested after random
mishaps to the file, and the refusal of bad files on every cut and changed byte of a sample.
