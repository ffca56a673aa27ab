# Notes

## Open questions about the spec
- **How many races are "enough"?** The spec gives no number. It's more than half, unless `--min`
  says otherwise.
- **What does "vary together in every race" mean for a file that some races lack?** Such a race
  can't speak for or against, so it's taken as every race that has both places. Otherwise a
  permit that one race never needed would get a second blank for the year.
- **Do "New York" and "new-york" vary together?** They're taken to, if the same change of spelling
  fits every race.
- **Does "reproduces its matched paths" cover what's in the files?** It's taken to: names, kinds,
  bytes and link targets. Owners, times and exact modes aren't reproduced.

## Rules that must always hold
1. Nothing gets into my starter unless enough of my past races have it.
2. Two places share a blank only if they vary together in every race that has both.
3. Filling in a past race's values gives me back its matched paths exactly, and nothing else.
4. My past races are never changed, and nothing that I already have is overwritten.
5. A starter or a new race appears whole or not at all.
6. No value that I fill in can put a file outside the new folder, or on top of another file.
