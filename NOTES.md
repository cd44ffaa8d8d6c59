# Notes

## Open questions
- **Which of several equally cheap designs are shown when there's room for only some?** SPEC.md
  doesn't say, and it wants widening to stop as soon as enough are settled. So the search shows
  those that it has already found, most recently saved first, and reads no further for a tie.
- **Must a rung contain the one before it?** Here it needn't. Each rung adds what it names to all
  that the earlier rungs admit, so `koi,dragon@2` means "a koi, or a dragon at a penalty of 2".

## Rules that must always hold
1. A condition that I fixed is never loosened, and no other goes past the end of its ladder.
2. I see each design once, with the smallest penalty that admits it and what was conceded for it.
3. No design that was left out is cheaper than one that I was shown, and I'm only shown fewer than
   I asked for if no more fit.
4. The search stops widening once it has settled the number that I asked for, and it never reads
   an index range twice.
5. A change that was reported as saved survives a crash or a power cut, and one that was
   interrupted happened completely or not at all.
6. A damaged file is reported. It never gives me a wrong answer.
