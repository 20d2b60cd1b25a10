# Notes

## Open questions about the spec
- **Is "I" a name that stands together with the one before it?** It has a capital, but he has never
  taken it for part of a name, and can't tell "Elizabeth I" from "with Maria I walked". He borrows
  "Elizabeth" and "Maria". The same goes for I'm, I'll, I'd and I've.
- **Which words are titles?** He has only Mr, Mrs, Ms, Dr and St, with or without a period, so he
  still writes "Miss Woods are".

## Rules that must always hold
1. Every line ends on the word that the sestina's rotation calls for, whoever wrote it.
2. The operator never repeats a sense of a word while an unused one remains. My lines count as uses.
3. When I correct a guess, the sense that I meant counts as used from then on, and his wrong guess
   doesn't.
4. The operator builds his line from an image in my lines above it, whenever he has found one.
5. My lines stay as I wrote them, and nothing that I mistype costs me the poem.
6. The finished poem comes with each word's journey, which shows the senses as I corrected them.
7. Once I've corrected a line, he guesses a line much like it my way for the rest of the ride,
   whatever I take back, until I correct him otherwise.
8. Only lines that are in the poem use up senses.
9. Leaving by `/quit`, Ctrl-D or Ctrl-C gives me every line of the poem so far.
10. A resumed ride goes on exactly as it would have if I had never left, and saving never changes
    his answers.
11. However the program stops, even if it's killed, the file in use opens. It has all that I did
    before the last prompt, unless he said `Not saved:`.
12. Saving overwrites nothing but this ride's own last save, and never costs me the poem.
13. `/again` changes only the line of his that I sent back, and never to the same one word for word.
    Every other line, guess and correction stays as it was.
14. An `/again` that's refused changes nothing, not even his later answers.
15. If I leave by `/quit`, Ctrl-D or Ctrl-C with a file in use, either it has the whole ride, or his
    last line starts `Not saved:`.
16. He never borrows part of a hyphenated word, or of names that stand together.
17. Rides that I've saved still open, with their lines unchanged. A seed gives the lines that it
    always has, unless a fix that I asked for changes a guess, an image or a verb in that ride.

## Other rules
- The writer has the odd lines, and so the first and the last.
- The poem closes with an envoi: three lines of two end words each, in the order 2-5, 4-3, 6-1.
- An end word has to be exact, so "springs" isn't "spring".
- Capitals and punctuation around an end word don't matter. A hyphen separates words, so
  "half-light" ends on "light". A character that can't be seen, such as a soft hyphen, is passed
  over.
- A line that starts with `/` is a command, and never goes into the poem.
- Only a line's end words count as uses. If a line has one twice, the later counts.
- If every sense of a word has been used, the operator takes the one that has waited longest.
- The writer may repeat a sense, and the journey marks it "(again)". A sense in the writer's own
  words is a repeat only if it's typed just the same, capitals and all.
- Only the writer's lines can be corrected. A sense in the writer's own words uses up none of the
  listed ones. A listed sense's name or gloss is that sense even in quotes, whatever its capitals
  and punctuation, and with or without an opening "a", "an", "the" or "to".
- He never guesses what a sense in the writer's own words means, or asks. He follows his thanks with
  the word's unused senses, if it has any, and the command that would name one of them.
- A correction never rewrites a line of the operator's, even if it shows that he repeated a sense.
- `/again` sends back his latest line, and `/again 8` line 8, as often as I like, even in a finished
  poem. It's refused for a line of mine, a number that isn't in the poem, or anything but the digits
  0 to 9. Space or zeros before the number don't matter.
- In place of a line that was sent back, he takes each end word in another sense, which no line
  above or below has. The old sense is then unused, so a second `/again` may bring it back. `/undo`
  never brings the old line back.
- If the poem's other lines have all the word's other senses, he keeps the sense that was sent back,
  and says it in other words. In the envoi, that goes for each word alone. He may have only two
  wordings to go between.
- His new line takes its imagery from my lines above it, and its style from the one just above. If
  those have no image, he uses what's around the carousel, even if a later line has one.
- A new line with at least two different telling words, which are any but small ones such as "the"
  and "will", is much like a corrected line that has over half of them, counting repeats. Any other
  is much like it if their words are the same, or over two thirds of each line's words are in the
  other. There each different word counts once, small ones too. The word being guessed never counts.
- If a line is much like several corrected ones, the one that was typed last decides, whether or not
  it's still in the poem, and whichever was corrected last.
- A line that was taken back only guides his guesses. It gives him no image, and isn't in the poem
  or the journeys.
- The current imagery is that of the writer's last three lines that had any. Until there's some, the
  operator uses what's around the carousel. He never borrows one of the six words as an image.
- A word with a capital anywhere in it, in the middle of a sentence, is a name, so long as some word
  of that line starts in lower case. A sentence starts with each line, and after `.`, `!` or `?`,
  though not after Mr., Mrs., Ms., Dr. or St. Quoted speech doesn't start one. So "John F. Kennedy"
  gives "John F", and "New York" gives "York" if it opens a line.
- He keeps a name's capitals, though one that opens his line may gain another, as "EBay" does. He
  gives it no "the" that the writer didn't, so "a Ford" stays "a Ford".
- Names stand together if nothing but space, hyphens, apostrophes or a title's period comes between
  them, as in "London Bridge" and "St. Mary's".
- A word is hyphenated if its parts are joined by one hyphen, with no space. Unicode's hyphen and
  non-breaking hyphen count too. He keeps each hyphen as it was typed.
- He passes over a hyphenated word, or names that stand together, if one of the six words is among
  them, or a small word is at either end, as in "father-to-be" or "Doctor Who". Will, May and an
  opening "The" or "My" don't count as small. He leaves out "well-worn" from "the well-worn path".
- An apostrophe after a last s, x or z makes an owner, as in "James' Ford", unless it's needed to
  close a quotation. He borrows an owner only with its apostrophe and what it owns. Between two
  words that he borrows, he keeps a doubtful one too, unless the word stands alone in quotes.
- A journey quotes each end word with the two words before it, and any hyphens between them. So it
  may begin inside a hyphenated word.
- He follows the writer in leaving off capitals and periods, but has a capital after a finished
  sentence, for "I" or a lone "Grandma", and where he opens with a quotation. He leaves off the
  period only after a line that ends in a letter.
- A line with control characters, or that isn't UTF-8, is asked for again. A tab becomes a space,
  and space at either end of a line is dropped, including indentation.
- Ctrl-C leaves out a half-typed line, and with no line in the poem it prints no poem. It lets a
  save finish. A second Ctrl-C stops the program without waiting for either.
- The name after `/save` is taken as typed, but for the space at its ends. So quotes and `~` are
  part of it. He makes no folders.
- `/save` refuses a name that's taken, unless it leads to the file in use, as `./ride` does to
  `ride`. One that's refused or fails doesn't change which file is in use, unless it names that file
  and finds it changed. One that works leaves the earlier file as it stands.
- If something else has changed the file in use, or put a folder in its place, he leaves it alone
  and no file is then in use. If it was only removed, he writes it again.
- He looks at the file in use once more as I leave, and saves it if it was removed or is behind. If
  that fails, or something else has changed it, the last line is `Not saved:` and the reason, even
  for a finished poem.
- After any other failure to save, the last good save stays whole. He tries again at my next line,
  correction, `/again` or `/undo` that changes the ride, when `/save` names that file, or as I leave.
- The file is behind from a change that couldn't be saved until a save works. `/save` alone then
  says that it isn't up to date, and doesn't try to save it.
- If another terminal is saving the same file, he waits 5 seconds for it, and then that save fails.
- While no file is in use, the heading of each stanza after the first, and of the envoi, is followed
  by a reminder to save.
- If I leave an unfinished ride whose file is up to date, the last line says how to resume it, even
  if the page is blank. It puts the name in single quotes for the shell, unless it has only letters
  and digits, of any script, and `._/-`. He never prints a control character, so a name that came
  from the command line with one can't be pasted back.
- `--resume` and `--print` refuse a file that's missing, unreadable, cut short, damaged or not a
  saved ride, or whose poem breaks the rotation. They name it and the reason on standard error, and
  print nothing else.
- The exit code is 0 however early the writer leaves by `/quit` or Ctrl-D, even after `Not saved:`.
  It's 2 for a bad option, any two of `--seed`, `--resume` and `--print`, a bad file or unreadable
  input, and 101 if output is lost. After Ctrl-C it ends by SIGINT, so a shell says 130.
