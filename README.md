# flash

Keeps a tattoo artist's designs in a folder, and searches them by size, style, subject and sitting
time. If a search is too strict, flash loosens it in the cheapest steps until it has enough designs
to discuss, and says what was conceded for each.

    stet build -o flash
    ./flash book init
    ./flash book import sample/designs.csv
    ./flash book add "Lucky carp" --size 13 --style japanese/irezumi \
        --subject animal/fish/carp --minutes 100
    ./flash book search -n 4 --minutes ..120 --size 8..10,6..13@1,any@5 \
        --style japanese/irezumi,parent@2,any@6 --subject koi,parent@1,parent@4

```text
penalty  name          size  style             subject               minutes  conceded
      1  Pond pair       12  japanese/irezumi  animal/fish/koi           110  size to 6..13 (+1)
      2  Lucky carp      13  japanese/irezumi  animal/fish/carp          100  size to 6..13 (+1), subject to animal/fish (+1)
      2  Brush koi       10  japanese/sumi-e   animal/fish/koi            90  style to japanese (+2)
      3  Ink goldfish     9  japanese/sumi-e   animal/fish/goldfish       70  style to japanese (+2), subject to animal/fish (+1)
```

## Commands

| `flash STORE …` | |
|-|-|
| `init` | Makes an empty store. One that's already there is kept. |
| `add NAME --size CM --style STYLE --subject SUBJECT --minutes N` | Saves a design. Overwriting a different one of that name takes `--replace`. |
| `import FILE` | Saves all the designs in a CSV file (`-` is standard input), or none. It has `--replace` too. |
| `remove NAME` | Removes a design. |
| `search` | Shows the `-n` cheapest designs, 5 by default. `--explain` lists each index read. |
| `subjects`, `styles` | Lists every category in use, with the number of designs that have it or one below it. |
| `export` | Prints every design as CSV, or none if any can't be read. `--rescue` prints those that can. |
| `check` | Reads every page, and compares the indexes with the designs. |

The exit code is 0 for success, even if nothing is found, 1 for a change or a word that's refused, 2
for a wrong command line, and 3 for a file that's missing, damaged, out of date or can't be written.

**A design can have several styles and subjects,** with commas between them, as in
`--subject object/dagger,plant/rose`. In a CSV, that cell needs quotes. Each is saved as it's typed,
with no word looked up, and a repeat is dropped. Their order is kept, so changing it takes
`--replace`. Existing stores work as they are, but an older flash can't search such a design.

## Ladders

Each of `--size`, `--style`, `--subject` and `--minutes` takes a ladder: rungs with commas between
them. The first is what you want, and each later one admits more at the penalty after its `@`. That's
the whole price of the rung, so it can't be less than the one before. **A ladder of one rung is
fixed.** A design's penalty is the sum, over the ladders, of the cheapest rung that admits it.
A rung admits a design if it admits any one of its styles or subjects.

| A rung | Admits |
|-|-|
| `8`, `8..10`, `..120`, `20..` | those whole centimeters or minutes, with both ends |
| `animal/fish` | that style or subject, and all below it, such as `animal/fish/koi` |
| `/animal` | the same, for a top category. Any path may begin with a slash |
| `koi` | the same as the category in use that ends with that word, in any case |
| `parent` | the style or subject above the previous rung's. Above a top one is `any` |
| `any` | everything |

**A word** is a style or a subject with no slash. A category is in use if a design in the book has
it or one below it, so `fish` finds `animal/fish`. The search runs as if you'd typed the path:
`parent` climbs from there, and a concession shows it. If no design has the word, standard error
says so, and the search takes it for a top category. If several categories end with it, on any rung,
the search is refused, and you can type the one that you meant:

```text
flash: the style "traditional" could be any of these:
  japanese/traditional
  /traditional
```

**To ask for two subjects in one design,** give `--subject` once for each. `--style` can be repeated
too, but `--size` and `--minutes` can't. Each is a ladder of its own, and a design has to meet them
all. So `--subject dagger --subject rose` means both, where `--subject dagger,rose@0` means either.

    ./flash book add "Thorn blade" --size 12 --style blackwork \
        --subject object/dagger,plant/flower/rose --minutes 90
    ./flash book add "Peony blade" --size 16 --style blackwork \
        --subject object/dagger,plant/flower/peony --minutes 200
    ./flash book search -n 2 --subject dagger --subject rose,parent@2

```text
penalty  name         size  style      subject                           minutes  conceded
      0  Thorn blade    12  blackwork  object/dagger,plant/flower/rose        90  nothing
      2  Peony blade    16  blackwork  object/dagger,plant/flower/peony      200  subject plant/flower/rose to plant/flower (+2)
```

Where a field has several ladders, a concession names the one that gave way by its first rung.
They're listed by field, and then in the order that you typed.

`--explain` counts an entry for each style or subject that's read, and leaves out looking up words.
What one ladder has read isn't new to another, so a rung can admit designs with no new entries.

## Backing up and restoring

**To back up,** copy the whole folder to a new place while no command is changing it, and run `check`
on the copy. Or keep the output of `export`, which is safe at any time.

**To restore,** move the store's folder aside, and copy the whole backup to where it was. Don't put
back single files, or copy a backup over a store. Restore an export by `init` and `import` in a new
folder.

**An old manifest is refused.** Segments are numbered in the order in which they're saved, and an
interrupted change can only leave the next one after the manifest's time. If a file such as
`9.segment` has a higher number than that, every command names it, exits with 3 and alters nothing.
Moving those files out of the folder takes the store back to the manifest's time. That needs the
segments of that time too, so if a merge has removed one since, restore the whole backup.

**Some old manifests can't be noticed.** If the folder has no segment beyond that next one, as after
a single `add` or `import` or some removals, it looks just like what a crash leaves. The store then
goes back to the manifest's time without a word: removed designs return, and the next change deletes
or overwrites that one segment. It isn't named in a refusal either, so copy the whole folder before
you move anything out of it.

## Rescuing a damaged store

    ./flash book export --rescue > rescued.csv
    ./flash new-book init
    ./flash new-book import rescued.csv

A rescue prints every design that the checksums still vouch for, as `export` would, and alters no
file. It goes on past a damaged page, a file that's cut short and a segment that's missing, and never
prints a removed design or the old version of a replaced one. If no design is lost it exits with 0,
even if an index is damaged. Otherwise it exits with 3, and says what's lost on standard error:

```text
flash: book/1.segment lost 6 designs: no such file or folder
flash: book/3.segment lost 1 design: it's cut short
flash: 7 designs were lost in all
```

- **It needs the manifest,** which has the top checksums and says which designs were removed. If
  that's missing, damaged or refused as too old, a rescue fails as `export` does, and prints nothing.
  An old manifest that can't be noticed gives the book as it was then.
- **A page takes those below it with it,** since it holds their checksums. Most pages have just some
  dozens of designs. But damage to the top page of a segment's designs loses them all, and so does a
  cut anywhere among them, since that page comes last.

## How it works

**Storage.** A store is a `manifest` and a few segment files. A segment never changes, and holds
designs, with a B-tree index on the name and on each field. Each page's checksum is in its parent,
and the roots are in the manifest. A change syncs one new segment, which may merge the newest few,
and then replaces the manifest. So there's nothing to repair after a crash. Writers take turns, and
a reader sees the store as it was when it began.

**Search.** Whatever a rung admits is one range of an index. The search reads the cheapest unread
rung, less the ranges that it has read already. Once every ladder has admitted a design, it joins a
queue at the total of its cheapest combination, and it's settled when no unread rung costs less.
So combinations are visited by total penalty, and the empty ones take no work (src/widening.stet).
Ladders on the same field share what they read (src/search_readings.stet).

**Words.** A search with words first scans their field's index once, and takes each category's
spelling from a design that has it. `subjects` and `styles` do the same (src/categories.stet).

With a million designs, a search like the one above takes about 20 ms, and one that admits all of
them on every field about 1 s. Looking up words adds about 10 ms, or 50 ms if every design has a
subject of its own. `subjects` takes 40 ms for 2,000 categories, and 3 s for a million. Importing
a million designs takes 1.3 s and 700 MB, since an import or a merge builds its segment in memory.
Two subjects that each admit all of a million designs take 0.3 s, and twenty 12 s and 700 MB.

## What's proved, and what's tested

The proofs don't say that a command comes to an end, or that it never panics. That's only tested.

**Proved of a search** (`search.run`), once its words have been turned into paths:
- Each design that's shown is in the store, and every ladder admits it, so a fixed condition is
  never loosened. If two subjects are fixed, it has both.
- Each is shown once, however many styles or subjects it has, with its smallest penalty and what it
  concedes. The order of the ladders doesn't change that penalty.
- The cheapest designs come first, and none that's left out is cheaper than one that's shown. You get
  as many as you asked for, or fewer only if nothing else fits.
- A rung reads just the part of an index that has the sizes, times or categories that it names.
- No part of an index is asked for twice, even by different ladders. Looking up words comes before
  this, and doesn't count.
- Rungs are read cheapest first. One is only read if too few designs have been found at its penalty
  or less.
- A search only returns an error if a read of the store does.

The first three assume that the store answers correctly: an index lists just the designs that belong
in the part that's read, with no removed or replaced ones, and each entry leads to the right design
(`snapshot_holds` in src/search_rules.stet). That's only tested, and so is splitting a design's
styles or subjects at their commas.

**Proved of words** (`ladders.resolve` and `commands.find`), once they've been looked up:
- If several categories were found for a word, the search is refused as ambiguous, and isn't run.
  No other search is refused as ambiguous.
- If one was found, its path takes the word's place, at the same penalty, and `parent` climbs from
  there. If none was, the word is taken for a top category. No other rung changes.

The lookup itself is only tested: telling a word from a path, that the word of every rung is looked
up, and which categories it finds. So is working out a path's parent. Tests also compare the whole
output for words with that for their paths.

**Proved of `subjects` and `styles`:** they alter no file. Their rows and counts are only tested.

**Proved of a change** (`store.change`, which `add`, `import` and `remove` use):
- It saves its new segment before the manifest that lists it, asks for both to be synced, and only
  succeeds once the manifest is saved.
- It removes no file before then. After that, it can only remove segments that the new manifest
  doesn't list, and what unfinished saves left behind.
- It neither removes nor overwrites a segment that's too new for the manifest that it read. The only
  segment that it saves has that manifest's next number.

That's only which files it touches, and in what order. It's only tested that the files then hold your
change and all your other designs, even after a crash, and that leftovers do get cleared up. So is
that writers take turns, and that a new segment never takes the name of one that's in use.

**Proved of choosing what to merge** (`merging.segments_to_keep`): each segment that's left alone has
more designs than all the later ones together, and isn't mostly removed designs. The oldest one that's
chosen breaks one of those rules. Counting the designs, and carrying out the merge, are only tested.

**Proved of reading the manifest** (`store.read_manifest`): it fails if the folder lists a segment
that's too new. That every command then stops, names the files and alters nothing is only tested. So
is that what a crash leaves isn't refused.

**Proved of a rescue** (`store.rescue`):
- The designs that it returns and those that it counts as lost add up to the number of designs in
  the book, as the manifest has it.
- The step that picks a segment's designs (`Summary.survivors`) keeps none that the manifest lists as
  removed or replaced.
- Once it has read the manifest, no damage or disk error makes it fail. It alters no file.

It's only tested that it prints just the designs that were picked, each once and as it was saved, and
that it gives up on none whose checksums hold. The tests damage generated stores, and compare the
rescue with looking up each design by itself.

**Checked as it runs:** each design that's shown is tested against the ladders again, without its
keys, and its concessions have to add up to its penalty. Every page is checked against its checksum
as it's read.

**Only tested:**
- That the command line, a ladder's text and CSV are read as they're meant, and the printed table.
  That includes each repeated option becoming a ladder, and the counts that `--explain` shows.
- That styles and subjects match in any case, and keep their spelling.
- The categories in use, their counts and what a word could mean, against a plain list of designs
  with replaced and removed ones. Also on a million designs, and on a store from before words.
- The B-trees and segments, which are compared with plain lists.
- Whole searches, against trying every combination on generated stores of up to hundreds of designs,
  with replaced and removed ones, every kind of rung and several ladders on a field, and against a
  scan of a million designs.
- Crash safety, with a kill, a power cut or a disk error at each file operation of an `init` or a
  change, including merges that leave an older segment alone. The next change clears up any files
  that are left over. Also pairs of commands that run at the same time.
- That `check` reports a changed byte or a cut anywhere in a store of three segments, and that
  searches and exports then report it too or are still right. Also that it finds bytes that were
  added to a file, and an index, in any segment, whose checksums are right but which doesn't match
  the designs.
