# Six Words on a Carousel

Write a sestina with a partner who brings each of your six end words around again in a different
sense. You pick the words from a stock of twelve, each with seven senses, and then trade lines with
the carousel's operator. He guesses which sense you used, and answers with a neglected sense of his
own end word, built from an image in your lines. After 39 lines you get the poem, and each word's
journey through it.

    stet build
    tmp/main

To watch a whole ride, run `tmp/main --seed 5 < test/poem.txt`. A seed gives the same answers to the
same lines. Nothing is saved, so copy the poem from your terminal.

    Line 3 is yours. End on POST.
    Unused senses of post: mail, pole, station, job, online, notice, finish
    She tied her goat to a crooked post,
          I take your "post" to mean: an upright pole.

       4  Her goat is mastermind to a smuggling ring.
          My "ring" means: a band of criminals.

| Type | To |
|-|-|
| `/meant coil` | correct his guess about your last line. `/meant` alone lists the senses |
| `/meant 1 coil`, `/meant spring coil` | correct line 1, or your latest "spring" |
| `/meant "a pony's name"` | give a sense that he doesn't know |
| `/senses`, `/senses spring` | see what a word's senses mean, and where they were used |
| `/poem`, `/undo`, `/help` | read the poem, take back your last turn, or list the commands |
| `/quit`, or Ctrl-D | stop early, with the poem and the journeys so far |

He goes by cue words, so expect to correct about one guess in five. His lines are hand-written
patterns, fitted around your images. Each word has a file in src/stock/, and a new one needs a file
there and an entry in src/stock.stet.

## What's proved
- Each stanza takes the end words of the one before in the sestina's spiral, and the envoi has all
  six.
- The poem never holds a line that lacks the end words of its place, and never refuses one that has
  them. This is checked as each line is added. That the operator's lines always pass, and how a line
  is split into words, are only tested.
- The operator never chooses a sense that a line has used while that word has an unused one.
- A correction replaces that one guess and nothing else, and he can't then choose the sense that you
  meant while he has an unused one. Working out which line and sense `/meant` names is only tested.

## What's only tested
The guesses, the finding and use of images, that a pattern says the sense that it's filed under, the
order of the envoi's words, and all that's printed, including the journeys. Random rides with
corrections, typing mistakes and undos are compared with a separate model of the rules.
