# Reviews

## 2027-01-08, at 1ea579e

**No bug was found.** All of this was tried on the built program:
- 180 random histories of adds, imports, replacements and removals, against a separate model. Each
  step compared `export`, `styles`, `subjects` and six searches with words, `parent`, free rungs and
  up to three ladders on a field, in shuffled order. Categories included `weiß`, `ΟΔΟΣ`, `鯉`, `a-b`.
- Odd command lines and CSVs: repeated options, names like options, the largest numbers, a byte-order
  mark, CR LF, extra and blank columns, a header twice, and 139,000 different characters in categories.
- 400 damaged stores, with a flipped bit, an overwritten block, a cut or a swapped segment. `check`
  reported each, no command gave a wrong answer, and each rescue added up.
- Two writers, two readers and imports that were killed at random, all at once. No saved design was
  lost, and no import was seen in part. Power cuts weren't tried.
- Links to and inside a store, a store in a store, an export piped into an import, and closed or full
  output.
- A million designs, with 5,000 rungs, 200 ladders or `-n 1000000`, and a design with 100,000 subjects.
  No search took over 2 s. Importing the million over themselves took 8 s.

**For the owner to decide.** README.md or NOTES.md names each of these gaps, and each does as it says.
They're listed, worst first, because they could hurt a user.
1. **An old manifest can lose a whole import without a word.** Run `init`, copy `manifest`, import
   sample/designs.csv, and put the copy back. `check` says "The store is sound, and has 0 designs",
   and the next `add` overwrites the only file that has the 11. Should a segment that looks like a
   crash's leftover be named, or set aside?
2. **One bad byte in the manifest defeats a rescue.** Change its byte 40, and `export --rescue` prints
   nothing and exits with 3, though every segment is whole. Should there be a second copy?
3. **A cut among a segment's designs loses them all,** even those before the cut. The sample's segment,
   cut to 800 of its 1,510 bytes, gives 0 of 11. After one large import, that's the whole book.
4. **A change can succeed in a damaged store.** Change byte 40 of the sample's segment, and `add` still
   says "Saved 1 design", since it doesn't read that page. So a backup that's made without `check`
   can be damaged too.
5. **Your own file is deleted if it's named like a segment.** A copy kept in the store as `01.segment`
   or `0.segment` is gone after the next `add`, with no message.
6. **An export isn't escaped for a spreadsheet.** The name `=1+1` is printed as it is, so a spreadsheet
   may run it. That matters if you import other people's designs.

## 2027-01-08, a second review, at 4c68c17

**Two bugs were found,** both with unusual text. Neither loses a design. Each example is for bash in
a UTF-8 locale, and starts from `init` and an import of sample/designs.csv.

### Bug 1: with an invisible direction mark, a design can't be found or removed as flash shows it
Such a mark can come along with pasted text, above all in Hebrew or Arabic. This one is U+200E. A
search for a subject with U+200F or U+061C fails in the same way.

    ./flash book add $'Tulip\u200e' --size 5 --minutes 30 --style blackwork \
        --subject $'plant/flower/tulip\u200e'

That's saved. `subjects` and `search` then print `plant/flower/tulip` and `Tulip` with no mark, so
copying from their output gives the same results as typing:

| Then | What it did |
|-|-|
| `search --subject plant/flower/tulip` | "No design fits, even with every concession", and no warning |
| `search --subject tulip` | `no design has the subject "tulip"`, though `subjects` counts one |
| `search --subject plant/flower/tulip,parent@1` | Shows Tulip with that very subject, but at penalty 1, conceding `subject to plant/flower (+1)` |
| `remove Tulip` | `no design is named "Tulip"`, and exits with 1 |
| `add Tulip --size 6 … --replace`, with no marks | Keeps both. A search shows two designs named `Tulip`, and `subjects` has two identical rows |

**The right answer:** the searches show Tulip at penalty 0, and `remove` and `--replace` act on it.
README.md says that `subjects` lists the categories in use, and that a rung admits the category that
it names. It would also be right to refuse the first `add`, or to show that the text differs.

### Bug 2: 128 private-use characters are changed when they're typed
This is minor, as few users will have them. They're U+10FE80 to U+10FEFF, and are valid UTF-8.
U+10FE7F, U+10FF00, U+E000 and U+F8FF are saved as they're typed.

    printf 'name,size,style,subject,minutes\nSigil \U10FE80,5,blackwork,sign/\U10FE80,30\n' |
        ./flash book import -
    ./flash book search --subject $'sign/\U10FE80'
    ./flash book remove $'Sigil \U10FE80'
    ./flash book add $'P\U10FE80' --size 5 --minutes 5 --style a --subject $'x\U10FE80'

**What it did:** the import is saved, but the search says that no design fits, and `remove` that none
has that name. The `add` succeeds, but `export` has four other characters in place of each U+10FE80.

**The right answer:** the search finds Sigil, `remove` removes it, and the `add` is saved as it's
typed, as README.md says. Or else the text is refused, though NOTES.md has no rule against it.

### What else was tried, with nothing wrong
- 2,477 runs of 11 commands, with a fault put into one real system call each: a kill or a disk error
  at each call of 20 kinds, and a full disk or an interrupted call at some. The store was always as
  before or as after, exit code 0 always meant the right answer, and the next `add` worked. A trace of
  an import shows its syncs and renames in a safe order. Real power cuts weren't tried.
- 1,963 random searches against a separate model of the order of ties, and of `--explain` but for its
  page counts. They had several segments, free rungs, shared fields and numbers up to the largest.
- 1,741 subjects that mix combining accents, Hangul, ligatures and joiners. Each was searched for
  composed, decomposed and in capitals, and all survived an export and an import.
- Stores written by d51e6c4, 8f861a7 and d58084a. Two searches that repeat no option print just what
  d58084a prints, in about the same time.
- Four million designs, which took 13 s to import, and 28 s to replace 1.9 million in random order.
  Also names of 100,000 letters, paths of 1,000 parts, and 5,000 unknown words in a search.
- Missing option values, spaces in rungs, limits on open files and file size, closed standard input,
  a backup by hard links, odd folder names, and a folder or a pipe with the next segment's name.

### For the owner to decide
These are in addition to the six above.
1. **An export that's cut short can restore without a word.** Cut the sample's export to 131 bytes,
   and `import` says "Saved 2 designs". Nine are gone, and Pond pair takes 11 minutes, not 110. That's
   valid CSV, but README.md offers an export as a backup. Should a missing last newline get a warning?
2. **Text that looks the same can be two categories.** With a no-break space in its `fine line`, a
   design is left out of `--style "fine line"` with no warning. And by Unicode's rules for case, the
   Turkish `İnci` and `BALIK` aren't found by `inci` and `balık`, though that does get a warning.
3. **Private files don't stay private.** After `chmod 600 book/*`, a merge puts the designs in a new
   segment with mode 644, while the manifest keeps 600. Should a segment take the manifest's mode?
