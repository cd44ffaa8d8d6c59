# Notes

## Open questions
None.

## Rules that must always hold
1. A condition that I fixed is never loosened, and no other goes past the end of its ladder. If I
   fix two subjects, every design that I'm shown has both.
2. I see each design once, with the smallest penalty that admits it and what was conceded for it,
   however many styles or subjects it has.
3. No design that was left out is cheaper than one that I was shown, and I'm only shown fewer than
   I asked for if no more fit.
4. The search stops widening once it has settled the number that I asked for, and it never reads
   an index range twice as it widens, even for two ladders. Looking up a word isn't widening.
5. A change that was reported as saved survives a crash or a power cut, and one that was
   interrupted happened completely or not at all.
6. A damaged file is reported. It never gives me a wrong answer.
7. A segment file that's too new for its manifest is never deleted, overwritten or silently ignored.
8. A rescue prints only designs that are in my book, exactly as I saved them. Those that it prints
   and those that it reports lost add up to the whole book.
9. A word gives exactly the answer that its whole path gives, and flash never guesses between two
   categories.
10. The order in which I type my conditions never changes a design's penalty.

## Other rules
- A search needs at least one condition. A field that has none doesn't matter.
- A search reads no further for a tie. It shows the designs that it found first, and then the most
  recently saved. So the order of one field's ladders can decide which of the tied ones are shown.
- Each ladder of a field is judged by itself. One subject can meet several, as a rose meets both
  `--subject flower` and `--subject rose`, and a ladder that's typed twice is paid for twice.
- A rung needn't contain the one before it. It adds what it names to all that the earlier rungs
  admit, so `koi,dragon@2` means "a koi, or a dragon at a penalty of 2".
- A search may read on when a fixed condition admits nothing.
- A later rung may be free, as in `koi,dragon@0`. It's still listed as a concession, and the strict
  rungs are read first.
- A query is refused if its penalties could add up to more than fits in a signed 64-bit number.
- A size and a sitting time are whole numbers, from 1 up.
- What's added, imported or searched for has to be UTF-8.
- Names are trimmed, and two that differ only in case name the same design.
- Styles and subjects are saved in lower case, with no spaces around their parts. A comma separates
  two of them. None can have an @ or a blank part, or begin with the part `any` or `parent`, as a
  ladder couldn't name it. So the rungs `/any` and `/parent` are refused too. Neither they nor names
  can have control characters.
- A design may have both a category and one below it, as in `animal,animal/fish`. That's no repeat.
- A word is looked up in the whole book, whatever the other conditions admit, but only in its own
  field: a subject doesn't make a style's word ambiguous.
- A refusal lists every ambiguous word of the search, with its categories one to a line. A word that
  no design has gets one line for each field, however many rungs or ladders repeat it.
- `kio,parent@1,parent@2`, where no design has `kio`, names the word and exits with 2.
- Categories are sorted by the code points of their parts, with case ignored.
- Case is ignored by Unicode's rules, so `weiß`, `WEISS` and `weiss` match each other, in a name or
  in a search. Each keeps its own spelling, and changing a saved one takes `--replace`.
- Saving a design exactly as it's already stored succeeds, so an `add` or an `import` can be run
  again after a crash. The design then counts as the most recently saved.
- An import finds its columns by name and ignores others. It's refused if two designs have the same
  name, or two columns do.
- An export is in the order of saving, and exact, with nothing escaped for a spreadsheet. It reads
  no index, so exporting and importing into a new store recovers from a damaged index.
- A rescue counts a design as lost if it can't be read for any reason, such as a disk error or a
  file that it may not open. It says why, for each file that lost designs, and adds a total if
  several did. Damage that only touches removed or replaced designs loses nothing, and isn't shown.
- A search, an export, `subjects` and `styles` sync nothing, so they work on a failing disk.
- A change that's killed or exits with 3 may or may not have been saved, but never in part. Even if
  a search shows it, a power cut can still undo it, until an `init` or another change exits with 0,
  or the store refuses a change because of the designs that it has.
- Every command reports a lost file. Damage inside a segment is reported by a command that reads
  that page, and `check` reads them all. A rescue only reports what cost designs. Looking up a word
  reads the field's whole index, so it can report damage that a search by path wouldn't meet.
- A segment that's too new is reported ahead of a lost or damaged one. A wrong command line or CSV
  is still reported first, since the store isn't opened for it. The exception is a `parent` that
  climbs too far from a word, which only the store can tell, so any other mistake is named first.
- If an `init` is interrupted, run it again. It refuses a folder that has segments but no manifest.
- A half-written file, or a merged one that couldn't be removed, stays until the next change, and
  isn't read. Any file in the store that's named like `7.segment` and isn't in use counts as one,
  unless its number is too new.
