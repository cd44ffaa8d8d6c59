# Notes

## Open questions
- **What if an old manifest lists a segment that has been merged away since?** The refusal says to
  move the newer files out, but the store then reports that segment as missing. Its designs are in
  one of the files that were moved, which no command reads without the manifest that listed it. So
  only the whole backup makes the store work again.
- **Should a rescue get more out of a segment that's cut among its designs?** Their checksums come
  after them in the file, so such a cut leaves none of them vouched for, and all count as lost.
  Saving the part before the cut would take a new file format, with a checksum in each page.

## Rules that must always hold
1. A condition that I fixed is never loosened, and no other goes past the end of its ladder.
2. I see each design once, with the smallest penalty that admits it and what was conceded for it.
3. No design that was left out is cheaper than one that I was shown, and I'm only shown fewer than
   I asked for if no more fit.
4. The search stops widening once it has settled the number that I asked for, and it never reads
   an index range twice.
5. A change that was reported as saved survives a crash or a power cut, and one that was
   interrupted happened completely or not at all.
6. A damaged file is reported. It never gives me a wrong answer.
7. A segment file that's too new for its manifest is never deleted, overwritten or silently ignored.
8. A rescue prints only designs that are in my book, exactly as I saved them. Those that it prints
   and those that it reports lost add up to the whole book.

## Other rules
- A search needs at least one condition. A field that has none doesn't matter.
- A search reads no further for a tie. It shows the designs that it found first, and then the most
  recently saved.
- A rung needn't contain the one before it. It adds what it names to all that the earlier rungs
  admit, so `koi,dragon@2` means "a koi, or a dragon at a penalty of 2".
- A search may read on when a fixed condition admits nothing.
- A later rung may be free, as in `koi,dragon@0`. It's still listed as a concession, and the strict
  rungs are read first.
- A query is refused if its penalties could add up to more than fits in a signed 64-bit number.
- A size and a sitting time are whole numbers, from 1 up.
- What's added, imported or searched for has to be UTF-8.
- Names are trimmed, and two that differ only in case name the same design.
- Styles and subjects are saved in lower case, with no spaces around their parts. They can't have a
  comma, an @ or a blank part, or begin with the part `any` or `parent`, as a ladder couldn't name
  them. Neither they nor names can have control characters.
- Case is ignored by Unicode's rules, so `weiß`, `WEISS` and `weiss` match each other, in a name or
  in a search. Each keeps its own spelling, and changing a saved one takes `--replace`.
- Saving a design exactly as it's already stored succeeds, so an `add` or an `import` can be run
  again after a crash. The design then counts as the most recently saved.
- An import finds its columns by name and ignores others. It's refused if two designs have the same
  name, or two columns do.
- An export is in the order of saving, and exact, with nothing escaped for a spreadsheet. It reads
  no index, so exporting and importing into a new store recovers from a damaged index.
- A rescue counts a design as lost if it can't be read for any reason, such as a disk error or a
  file that it may not open. It says why, for each file that lost designs, and adds a total if
  several did. Damage that only touches removed or replaced designs loses nothing, and isn't shown.
- A search or an export syncs nothing, so it works on a failing disk.
- A change that's killed or exits with 3 may or may not have been saved, but never in part. Even if
  a search shows it, a power cut can still undo it, until an `init` or another change exits with 0,
  or the store refuses a change because of the designs that it has.
- Every command reports a lost file. Damage inside a segment is reported by a command that reads
  that page, and `check` reads them all. A rescue only reports what cost designs.
- A segment that's too new is reported ahead of a lost or damaged one. A wrong command line or CSV
  is still reported first, since the store isn't opened for it.
- If an `init` is interrupted, run it again. It refuses a folder that has segments but no manifest.
- A half-written file, or a merged one that couldn't be removed, stays until the next change, and
  isn't read. Any file in the store that's named like `7.segment` and isn't in use counts as one,
  unless its number is too new.
