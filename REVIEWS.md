# Reviews

## 2027-01-08, at 1ea579e

**No bug was found.** All of this was tried on the built program:
- 180 random histories of adds, imports, replacements and removals, against a separate model. Each
  step compared `export`, `styles`, `subjects` and six searches with words, `parent`, free rungs and
  up to three ladders on a field, in shuffled order. Categories included `weiß`, `ΟΔΟΣ`, `鯉`, `a-b`.
- Odd command lines and CSVs: repeated options, names like options, the largest numbers, a byte-order
  mark, CR LF, extra and blank columns, a header twice, and 139,000 different characters in categories.
- 400 damaged stores, with a flipped bit, an overwritten block, a cut or a swapped segment. `check`
  reported each, no command gave a wrong answer, and each rescue added up.
- Two writers, two readers and imports that were killed at random, all at once. No saved design was
  lost, and no import was seen in part. Power cuts weren't tried.
- Links to and inside a store, a store in a store, an export piped into an import, and closed or full
  output.
- A million designs, with 5,000 rungs, 200 ladders or `-n 1000000`, and a design with 100,000 subjects.
  No search took over 2 s. Importing the million over themselves took 8 s.

**For the owner to decide.** README.md or NOTES.md names each of these gaps, and each does as it says.
They're listed, worst first, because they could hurt a user.
1. **An old manifest can lose a whole import without a word.** Run `init`, copy `manifest`, import
   sample/designs.csv, and put the copy back. `check` says "The store is sound, and has 0 designs",
   and the next `add` overwrites the only file that has the 11. Should a segment that looks like a
   crash's leftover be named, or set aside?
2. **One bad byte in the manifest defeats a rescue.** Change its byte 40, and `export --rescue` prints
   nothing and exits with 3, though every segment is whole. Should there be a second copy?
3. **A cut among a segment's designs loses them all,** even those before the cut. The sample's segment,
   cut to 800 of its 1,510 bytes, gives 0 of 11. After one large import, that's the whole book.
4. **A change can succeed in a damaged store.** Change byte 40 of the sample's segment, and `add` still
   says "Saved 1 design", since it doesn't read that page. So a backup that's made without `check`
   can be damaged too.
5. **Your own file is deleted if it's named like a segment.** A copy kept in the store as `01.segment`
   or `0.segment` is gone after the next `add`, with no message.
6. **An export isn't escaped for a spreadsheet.** The name `=1+1` is printed as it is, so a spreadsheet
   may run it. That matters if you import other people's designs.
