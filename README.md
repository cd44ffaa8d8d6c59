# flash

Keeps a tattoo artist's designs in a folder, and searches them by size, style, subject and sitting
time. If a search is too strict, flash loosens it in the cheapest steps until it has enough designs
to discuss, and says what was conceded for each.

    stet build -o flash
    ./flash book init
    ./flash book import sample/designs.csv
    ./flash book add "Lucky carp" --size 13 --style japanese/irezumi \
        --subject animal/fish/carp --minutes 100
    ./flash book search -n 4 --minutes ..120 --size 8..10,6..13@1,any@5 \
        --style japanese/irezumi,parent@2,any@6 --subject animal/fish/koi,parent@1,parent@4

```text
penalty  name          size  style             subject               minutes  conceded
      1  Pond pair       12  japanese/irezumi  animal/fish/koi           110  size to 6..13 (+1)
      2  Lucky carp      13  japanese/irezumi  animal/fish/carp          100  size to 6..13 (+1), subject to animal/fish (+1)
      2  Brush koi       10  japanese/sumi-e   animal/fish/koi            90  style to japanese (+2)
      3  Ink goldfish     9  japanese/sumi-e   animal/fish/goldfish       70  style to japanese (+2), subject to animal/fish (+1)
```

## Commands

| `flash STORE …` | |
|-|-|
| `init` | Makes an empty store. One that's already there is kept. |
| `add NAME --size CM --style STYLE --subject SUBJECT --minutes N` | Saves a design. Overwriting a different one of that name takes `--replace`. |
| `import FILE` | Saves all the designs in a CSV file (`-` is standard input), or none. It has `--replace` too. |
| `remove NAME` | Removes a design. |
| `search` | Shows the `-n` cheapest designs, 5 by default. `--explain` lists each index read. |
| `export` | Prints every design as CSV. |
| `check` | Reads every page, and compares the indexes with the designs. |

The exit code is 0 for success, even if nothing is found, 1 for a change that's refused, 2 for a
wrong command line, and 3 for a file that's missing, damaged or can't be written.

## Ladders

Each of `--size`, `--style`, `--subject` and `--minutes` takes a ladder: rungs with commas between
them. The first is what you want, and each later one admits more at the penalty after its `@`. That's
the whole price of the rung, so it can't be less than the one before. **A ladder of one rung is
fixed.** A design's penalty is the sum, over the ladders, of the cheapest rung that admits it.

| A rung | Admits |
|-|-|
| `8`, `8..10`, `..120`, `20..` | those whole centimeters or minutes, with both ends |
| `animal/fish` | that style or subject, and all below it, such as `animal/fish/koi` |
| `parent` | the style or subject above the previous rung's. Above a top one is `any` |
| `any` | everything |

## How it works

**Storage.** A store is a `manifest` and a few segment files. A segment never changes, and holds
designs, with a B-tree index on the name and on each field. Each page's checksum is in its parent,
and the roots are in the manifest. A change syncs one new segment, which may merge the newest few,
and then replaces the manifest. So there's nothing to repair after a crash. Writers take turns, and
a reader sees the store as it was when it began.

**Search.** Whatever a rung admits is one range of an index. The search reads the cheapest unread
rung, less the ranges that it has read already. Once every ladder has admitted a design, it joins a
queue at the total of its cheapest combination, and it's settled when no unread rung costs less.
So combinations are visited by total penalty, and the empty ones take no work (src/widening.stet).

With a million designs, a search like the one above takes about 20 ms, and one that admits all of
them on every field about 1 s. Importing them takes 1.3 s and 700 MB, since an import or a merge
builds its segment in memory.

## What's proved, and what's tested

Proved, given the rows that the indexes return for each rung:
- A design is only shown if every ladder admitted it, so a fixed condition is never loosened.
- It's shown once, with its smallest penalty, and the cheapest come first.
- No design that's left out is cheaper than one that's shown, whatever the unread rungs hold. The
  answer is only short if nothing else fits, and is never longer than was asked for.
- Rungs are read cheapest first, and only while too few designs are known that cost no more.

It's also proved that the ranges worked out for a rung cover just those of its keys that no earlier
rung did, and that each segment which a merge leaves alone has more designs than all the later ones.

Checked on every search: each design that's shown is tested against the ladders again, and its
concessions have to add up to its penalty. Every page is checked against its checksum as it's read.

Only tested:
- Reading ladders and CSV, the keys and indexes that turn a rung into rows, and the printed table.
  Whole searches are compared with trying every combination on generated stores, and with a scan of
  a million designs.
- Crash safety, with a kill, a power cut or a disk error at each file operation of a change, and
  pairs of commands that run at the same time.
- That a change to any one byte of a store is reported, and gives no wrong answer.
