# Notes
"I" is the writer, and "he" is the carousel's operator.

## Rules that must always hold
1. Every line ends on the word that the sestina's rotation calls for, whoever wrote it.
2. He never repeats a sense of a word while an unused one remains. The lines that are in the poem
   use up senses, mine as well as his, and no others do.
3. When I correct a guess, the sense that I meant counts as used from then on, and his wrong guess
   doesn't. He guesses a line much like it my way for the rest of the ride, whatever I take back,
   until I correct him otherwise.
4. He builds his line from an image in my lines above it, whenever he has found one.
5. He never borrows part of a hyphenated word, or of names that stand together.
6. My lines stay as I wrote them, and nothing that I mistype costs me the poem.
7. Finishing, or leaving by `/quit`, Ctrl-D or Ctrl-C, gives me every line so far and each word's
   journey, which shows the senses as I corrected them.
8. `/again` changes only the line of his that I sent back, and never to the same one word for word.
   One that's refused changes nothing, not even his later answers.
9. A ride that I've saved, with any version, opens with its lines unchanged. It goes on exactly as it
   would have if I had never left, and saving never changes his answers.
10. Saving overwrites nothing but this ride's own last save, and never costs me the poem.
11. However the program stops, even if it's killed, the file in use opens, and has all that I did
    before the last prompt unless he said `Not saved:`. If I leave by `/quit`, Ctrl-D or Ctrl-C,
    either it has the whole ride or that's how his last line starts.

## Other rules
### Lines
- The envoi's end words come in the order 2-5, 4-3, 6-1.
- An end word has to be exact, so "springs" isn't "spring". Capitals, punctuation and characters that
  can't be seen don't matter. A hyphen separates words, so "half-light" ends on "light".
- A line that starts with `/` is a command, and never goes into the poem.
- A line with control characters, or that isn't UTF-8, is asked for again. A tab becomes a space,
  and space at either end of a line is dropped.

### Senses and corrections
- Only a line's end words count as uses. If a line has one twice, the later counts.
- If every sense of a word has been used, he takes the one that has waited longest.
- I may repeat a sense, and the journey marks it "(again)". A sense in my own words is a repeat only
  if it's typed just the same, capitals and all.
- A journey quotes each end word with the two words before it, and any hyphens between them. So it
  may begin inside a hyphenated word.
- Only my lines can be corrected, and a correction never rewrites one of his, even if it shows that
  he repeated a sense.
- A listed sense's name or gloss is that sense even in quotes, whatever its capitals and punctuation,
  and with or without an opening "a", "an", "the" or "to".
- He never guesses what a sense in my own words means, or asks. He follows his thanks with the word's
  unused senses, if it has any, and the command that would name one of them.
- A new line with at least two different telling words, which are any but small ones such as "the"
  and "will", is much like a corrected line that has over half of them, counting repeats. Any other
  is much like it if their words are the same, or over two thirds of each line's words are in the
  other. There each different word counts once, small ones too. The word being guessed never counts.
- If a line is much like several corrected ones, the one that was typed last decides, whether or not
  it's still in the poem, and whichever was corrected last.

### Taking back and sending back
- A line that was taken back only guides his guesses. It gives him no image, and isn't in the poem
  or the journeys.
- I can send a line back as often as I like, even in a finished poem, and `/undo` never brings it
  back. `/again` is refused for a line of mine, a number that isn't in the poem, or anything but the
  digits 0 to 9. Space or zeros before the number don't matter.
- The new line takes each end word in a sense that no line above or below has, judging the envoi's
  two words separately. The old sense is then unused, so a second `/again` may bring it back.

### His lines
- His image is from my last three lines above his that had any. If none has, he uses what's around
  the carousel, even after `/again`. He never borrows one of the six words.
- He follows the line just above his in leaving off capitals and periods. But he has a capital after
  a finished sentence, for "I" or a lone "Grandma", and where he opens with a quotation. He leaves
  off the period only after a line that ends in a letter.
- A name is a word with a capital anywhere in it, in the middle of a sentence, so long as some word
  of that line starts in lower case. Names stand together if nothing but space, hyphens, apostrophes
  or a title's period comes between them. He keeps their capitals, and gives them no "the" that I
  didn't, so "a Ford" stays "a Ford". I'm, I'll, I'd and I've are no part of a name.
- A sentence starts with each line, and after `!`, `?` or a period that isn't a title's. A title
  counts with or without its period.
- A word is hyphenated if its parts are joined by one hyphen, with no space. Unicode's hyphen and
  non-breaking hyphen count too. He keeps each hyphen as it was typed.
- He passes over a hyphenated word, or names that stand together, if one of the six words is among
  them, or a small word is at either end, as in "father-to-be" or "Doctor Who". Will, May and an
  opening "The" or "My" don't count as small. He leaves out "well-worn" from "the well-worn path".
- An apostrophe after a last s, x or z makes an owner, as in "James' Ford", unless it's needed to
  close a quotation. He borrows an owner only with its apostrophe and what it owns. Between two
  words that he borrows, he keeps a doubtful one too, unless the word stands alone in quotes.

### Saving
- The name after `/save` is taken as typed, but for the space at its ends. So quotes and `~` are
  part of it. He makes no folders.
- `/save` refuses a name that's taken, unless it leads to the file in use, as `./ride` does to
  `ride`. One that works leaves the earlier file as it stands.
- If something else has changed the file in use, or put a folder in its place, he leaves it alone
  and no file is then in use. If it was only removed, he writes it again. He looks at it whenever he
  saves, and once more as I leave, even from a finished poem.
- After any other failure to save, the same file is in use, with its last good save whole. If that
  lacks a change, it's behind until a save works. He tries again at my next change to the ride, when
  `/save` names that file, or as I leave, but not for `/save` alone.
- If another terminal is saving the same file, he waits 5 seconds for it, and then that save fails.
- While no file is in use, the heading of each stanza after the first, and of the envoi, is followed
  by a reminder to save.
- `--resume` and `--print` refuse a file that's missing, unreadable, cut short, damaged or not a
  saved ride, or whose poem breaks the rotation. They name it and the reason on standard error, and
  print nothing else.

### Leaving
- Ctrl-C leaves out a half-typed line, and with no line in the poem it prints no poem. It lets a
  save finish. A second Ctrl-C stops the program without waiting for either.
- If I leave an unfinished ride whose file is up to date, the last line says how to resume it, even
  if the page is blank. It puts the name in single quotes for the shell, unless it has only letters
  and digits, of any script, and `._/-`. He never prints a control character, so a name that came
  from the command line with one can't be pasted back.
- The exit code is 0 however early I leave by `/quit` or Ctrl-D, even after `Not saved:`. It's 2 for
  a bad option, any two of `--seed`, `--resume` and `--print`, a bad file or unreadable input, and
  101 if output is lost. After Ctrl-C it ends by SIGINT, so a shell says 130.
