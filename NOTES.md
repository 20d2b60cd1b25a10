# Notes

## Open questions about the spec
- **Does the poem have an envoi?** The spec speaks only of stanzas. A sestina traditionally closes
  with three lines of two end words each, so this one does, in the common order 2-5, 4-3, 6-1.
- **Does "springs" count as "spring"?** No, since the rotation is to be followed exactly.
- **What if a correction shows that a line of the operator's repeated a sense?** His line stays, as
  the spec binds only his later choices.

## Rules that must always hold
1. Every line ends on the word that the sestina's rotation calls for, whoever wrote it.
2. The operator never repeats a sense of a word while an unused one remains. My lines count as uses.
3. When I correct a guess, the sense that I meant counts as used from then on, and his wrong guess
   doesn't.
4. The operator builds his line from an image in my lines, whenever he has found one.
5. My lines stay as I wrote them, and nothing that I mistype costs me the poem.
6. The finished poem comes with each word's journey, which shows the senses as I corrected them.
