# starter

Distills the folders of past races into a clean starter for the next one. It lines the folders up,
copies what they share, and turns what varies in step, such as a year, a town or a distance, into
named blanks. A repeated branch, such as a folder for each water station, goes in once.

    stet build -o tmp/starter
    tmp/starter distill examples/*/ -o tmp/marathon
    tmp/starter fill tmp/marathon examples/ely-2027.json -o tmp/ely-2027

`distill` takes two or more races. An entry needs more than half of them, or `--min N`. It makes:

| | |
|-|-|
| `tree/` | The starter, with names such as `stations/{{station.number}}-{{station.location\|slug}}/`. You can edit it. |
| `report.txt` | What each past race would fill in, how many races had each entry, and what was left out. |
| `past/RACE.json` | Each past race's values, in full. |
| `new.json` | A form to copy and fill in for the next race. |
| `format` | The version of this layout. Keep it with the rest. |

`fill` makes a new folder from a starter and some values. With a past race's, it gives back that
race's matched paths, byte for byte:

    tmp/starter fill tmp/marathon tmp/marathon/past/bath-2024.json --from examples/bath-2024 -o tmp/bath
    diff -r examples/bath-2024 tmp/bath

The exit code is 2 for a wrong command line, and 1 if the work is refused or fails.

## Blanks and values

| In a name, a text or a link | Stands for |
|-|-|
| `{{town}}` | The value of `"town"`, such as New York. |
| `{{town\|slug}}` | new-york. The other spellings are `lower`, `upper`, `snake` (new_york), `compact` (newyork), `dashed` (New-York), `underscored` (New_York) and `joined` (NewYork). |
| `{{station.number}}` | `"number"` in an item of the list `"station"`. An entry with this in its name is made once for each item. |
| `{{!` | Two opening braces. |
| `{{#2}}` | Nothing. It tells apart two entries that want one name. |

The values may also list paths, as they're written in `tree/`. Those under `"leave out"` aren't
made, except in an item that has them under `"put in"`. That's for what few items have, such as a
medic's notes at one station. Those under `"own files"` are copied from the folder that `--from`
names. That's for a file such as a course map, which differs in every race and is empty in the
starter.

## Three guesses

**An old town.** If only the York races had a permit, nothing shows whether York is meant in it, so
its text stays. `distill` warns, and the report lists it under "Check by hand". An entry is flagged
if all the races that it's taken from had one value of three or more characters for a blank of the
whole race, another race had a different one, and the value is still in its name, text or link
target, as whole words in any of the spellings above. It isn't taken from a race that lists it under
"own files". The words may be innocent, as in "first run in York". These are missed:
- A value that's shorter, that every race shared, or that's an item's, such as a station's street.
- A town that's no blank, as when only the races' folders are named after it.
- Any other spelling, such as "N.Y." or "Yorkshire", and a value that's split over two lines.
- Whatever is inside a binary file.

**A letter among its look-alikes.** Files on one letterhead may be letters that you always send, or a
list that changes, as sponsors do. A file stays its own entry if its name has no number but its
race's year, and enough races, and at least two, have it under that name with eight or more words of
its own. Those are different words that it has in every one of those races, and that most of its
look-alikes lack. So:
- A letter with fewer words of its own may still join a repeat, and so may a folder or a file such
  as letter-2.txt. Its own words are then only in past/. Chinese and Japanese count as no words.
- A returning sponsor with eight words of its own stays apart from the other sponsors.
- A race's year is the first in its folder's name, or else its value for `year`. With neither, a
  year in a file's name is a number like any other.

**A PDF.** A file that begins with `%PDF-` is binary, whatever its name and other bytes, and so is
one with a control byte that text doesn't have. A town inside it isn't filled in or flagged. Any
other file is text and may get blanks, which can break it if it counts its own bytes. That goes for
PostScript, RTF and a PDF with anything before `%PDF-`. A starter from before there was a `format`
file keeps the blanks in its PDFs, so distill its races again.

## What's sure

The numbers are those of the rules in NOTES.md.

Proved, for every input:
- **Enough races (1).** Each entry of the starter that's saved, at any depth, has a match with
  entries from enough different races: `--min`, or else more than half. No race is named twice or is
  inside another, going by the system's answers. The versions that are chosen as a file's models
  come from enough races too, and so does a passage that's chosen for new.json. That the file and
  the form are then made from those is only tested.
- **Shared blanks (2).** Two places get markers with one name only if they vary together: between
  any two races that have both, either both change or neither does. In a repeated branch, that goes
  for any two items, and a place that's read as its race's keeps exactly its own values. The proof
  starts from the values that were noted for each place, and ends at the place's marker. Noting the
  values, and putting each marker and value where it belongs, is covered by the check below.
- **Giving a race back (3),** in these parts:
  - A text is read whole. Two different binary files count as the same only if the SHA-256 of all
    their bytes is the same. Both suppose that nothing edits a file as it's read.
  - Cutting a name or a text into shared and varying parts loses no byte of any race's version.
  - Text and markers that are written parse back to the same text and markers, however braces fall.
  - The tree and the past races' values that are handed to the save are those that were checked,
    and no race's values replace another's.
- **Your files (4).** The program's only way to change a disk is the library's save of a new folder
  at `--out`, and it never lets that replace a folder or make a link that leads out. Before it
  saves, the system has said that `--out` isn't inside a race, or for `fill`, the starter or
  `--from`.
- **Filling (6).** `fill` adds an entry only under a plain name that's still free, so a value such
  as `../x` is refused. The entries that were there before keep their contents and modes.
- The mode that's chosen for an entry lets its group and others read and write no more than any
  race's did. Reading and saving it are only tested, and the group itself isn't copied.

Checked on every run: before `distill` saves anything, it fills the starter in memory with each
race's values, and stops unless that gives exactly the race's matched paths and contents. That also
shows that each race has the entries that it was counted for. That the check never has to stop a
run, and that it notices a wrong starter, is only tested. Each mode that's handed to the save is
checked too: it gives its group nothing unless everyone may read (8).

Only tested:
- Which files are binary, which entries are matched, which are a repeat, where blanks begin and end,
  which places are found to share one, and what they're named. These are educated guesses, so read
  the report.
- The spellings, such as `slug`, which the proof of rule 2 takes as they are, and the report and
  form, including that no past race's facts are in the form.
- Which entries are flagged (7), and which letters stay their own entries. A slow model of each rule
  gives the same answers for generated races.
- Listing folders and saving them, with links, pipes, modes and names that aren't UTF-8. Generated
  races are distilled, saved, read back and filled on a simulated disk, and compared byte for byte.
  Scripts do the same for a few fixed races on a real one.
- That what only a group could read is closed in each copy of it (8), whether a file or a folder
  above it kept the others out.
- That the output appears whole or not at all (5), despite a kill, a power cut, a failing disk or a
  second run.

Text is held in memory, and binary files aren't. Five races with 21,000 files and 17 MB between
them take about 5 seconds and 140 MB, and eight times as much takes about 50 seconds and 830 MB. A
text that's all on one line and differs between races takes some 30 times its size in each.

## The code

`reading` turns folders into `trees`. `matching` (with `likeness`, `repeats`, `letters` and
`quorum`) groups their entries, and `align` cuts each group's names and texts, which gives a
`draft`. `marking` binds its places to `blanks` and names them, and `starter` writes their
`markers`. `distill` does all that twice, the second time knowing the `facts` of each race and item,
and again if a name came out too long. Then it looks for `leftovers` of past races. `layout` adds
the `report`, the `form` and the values, and `saving` writes them. The gate doesn't run
slow/huge.sh.
