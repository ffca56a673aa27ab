# starter

If you organize races, you have a folder for each one that you've staged. `starter` turns those
folders into a clean starting point for the next. It copies what they share, and puts a named blank
wherever they vary in step, as a year, a town or a distance does. A repeated branch, such as a
folder for each water station, goes in once. You then fill in a form, and it makes the new race's
folder. It runs on Linux, and works on names, text files and Word documents.

## Making your next race

These commands run as shown from the top of this project, on the three past races in examples/.

First build the program, and distill the past races into a starter. An entry gets in if more than
half of the races have it.

```sh
stet build -o tmp/starter
tmp/starter distill examples/*/ -o tmp/marathon
```

Next, read the report, because the blanks are guesses. It shows what each past race would fill in,
what's in the starter, and what was left out. If an entry may still name an old town, the report
lists it under "Check by hand". The starter itself is in tmp/marathon/tree/, and you can edit it.

```sh
cat tmp/marathon/report.txt
```

Then copy the form, and put an answer in place of each `null`. You'd use an editor for that, but
here `sed` gives the town and the year, and says TBA for the rest. A list such as `"station"` takes
an item for each station. examples/ely-2027.json shows a copy that's filled in properly.

```sh
cp tmp/marathon/new.json tmp/ely.json
sed -i '/"town"/s/null/"Ely"/; /"year"/s/null/2027/; s/null/"TBA"/' tmp/ely.json
```

Last, make the new race. Its README.md begins "# The Ely Run 2027".

```sh
tmp/starter fill tmp/marathon tmp/ely.json -o tmp/ely-2027
cat tmp/ely-2027/README.md
```

Neither command replaces a folder, so remove tmp/marathon and tmp/ely-2027 before you try again.

## What's sure

The numbers are those of the rules in NOTES.md. "Where the checks stop", below, has the fine print.

These things are **proved** for every input:
- Each entry of the starter was matched in enough different races (1).
- Two places are given markers with one name only if they vary together, even after renames (2).
- Cutting a name or a text into shared and varying parts loses no byte, and the markers that are
  written read back the same (3).
- The program changes a disk only by saving a new folder at `--out`, which never replaces one. The
  system has said first that it's not inside a folder that the command reads (4).
- `fill` adds an entry only under a plain name that's still free, so a value such as `../x` is
  refused, and the entries that were there before keep their contents and modes (6).
- The mode that's chosen for an entry lets its group and others read and write no more than any
  race's did.
- If your renames are accepted, each marker of a renamed blank or list is given the new name. Other
  names stay, and so do spellings such as `slug` (10).

These things are **checked on every run**:
- Before `distill` saves anything, it fills the starter in memory with each past race's values, and
  stops unless that gives exactly the race's matched paths, and the contents of all but the files
  that the race brings itself (3).
- Each mode that's handed to the save gives its group nothing unless everyone may read (8).
- Each document that `fill` puts values in is read back, and is refused unless its wording is the
  starter's with exactly those values (9).

These things are **only tested**:
- The program guesses which files are binary, which entries match, which are a repeat, where blanks
  begin and end, which places share one, and what they're named. So read the report.
- The report flags the entries that may name a past race (7), and the form asks for the new race's
  facts. A past race's can still get into new.json, so read the answers that it starts with.
- Nothing gets into a Word document unless enough races have it (1). What it keeps stays in order,
  and each link stays on its words or is reported (12).
- A document opens in Word (9), as far as Python's zip and XML readers can tell. Word itself hasn't
  been tried.
- A rename changes nothing but those names (10). A last line end or a byte order mark changes
  neither the form nor the report (11).
- The output appears whole or not at all, despite a kill, a power cut, a failing disk or a second
  run (5).
- What only a group could read is closed in each copy of it, whether a file or a folder above it
  kept the others out (8).

The rest of this page has the details and the limits, and then a guide to the code.

## The commands

`distill` takes two or more races. An entry needs more than half of them, or `--min N`. It makes a
folder that holds these:

| | |
|-|-|
| `tree/` | The starter, with names such as `stations/{{station.number}}-{{station.location\|slug}}/`. You can edit it. |
| `report.txt` | What each past race would fill in, how many races had each entry, and what was left out. |
| `past/RACE.json` | Each past race's values, in full. |
| `new.json` | A form to copy and fill in for the next race. |
| `format` | The version of this layout. Keep it with the rest. |

`fill` makes a new folder from a starter and some values. With a past race's, it gives back that
race's matched paths, byte for byte:

    tmp/starter fill tmp/marathon tmp/marathon/past/bath-2024.json --from examples/bath-2024 -o tmp/bath
    diff -r examples/bath-2024 tmp/bath

The exit code is 2 for a wrong command line, and 1 if the work is refused or fails.

## Blanks and values

| In a name, a text or a link | Stands for |
|-|-|
| `{{town}}` | The value of `"town"`, such as New York. |
| `{{town\|slug}}` | new-york. The other spellings are `lower`, `upper`, `snake` (new_york), `compact` (newyork), `dashed` (New-York), `underscored` (New_York) and `joined` (NewYork). |
| `{{station.number}}` | `"number"` in an item of the list `"station"`. An entry with this in its name is made once for each item. |
| `{{!` | Two opening braces. |
| `{{#2}}` | Nothing. It tells apart two entries that want one name. |
| `{{#no_line_end}}` | Nothing. At the very end of a text, it takes off the last line end once the blanks are filled. |

The values may also list paths, as they're written in `tree/`. Those under `"leave out"` aren't
made, except in an item that has them under `"put in"`. That's for what few items have, such as a
medic's notes at one station. Those under `"own files"` are copied from the folder that `--from`
names. That's for a file such as a course map, which differs in every race and is empty in the
starter. `"ends with"` gives a text other line ends at its end, as in `{"about.txt": ""}`, and
`"begins with"` gives it a byte order mark, `"\ufeff"`, or none. Those are for a past race whose
file was saved unlike most, and a new race doesn't need them.

## Naming the blanks

The blanks' names are guesses. Read them in the report, and then distill again with a
`--rename OLD=NEW` for each that you want changed:

    tmp/starter distill examples/*/ -o tmp/named --rename station=stop --rename station.location=place

That gives `{{stop.number}}-{{stop.place|slug}}`. The new names are used throughout tree/, documents
included, and in the report, new.json and past/. Nothing else changes.

- OLD is a blank or a list, by the name that it gets with no `--rename`. An item's blank is written
  with its list's old name. A list inside another goes by its own name alone.
- NEW is any name of ASCII letters, digits and underscores. Case matters.
- Order makes no difference, so two blanks may swap names.
- No `=`, an empty OLD, a bad NEW or the same OLD twice is a wrong command line.

`distill` names the rename, makes nothing and exits with 1 if:
- OLD isn't in the starter.
- Two of a race's blanks and lists would have one name, or two of an item's, or a list and one that
  it's inside. So a rename can't join two blanks. `town` and `stop.town` don't clash.
- A name in tree/ would pass 255 bytes, or a document would unpack to over 256 MB.

A link whose target would be too long for Linux stops the save, with a message that names the link.

## Word documents

A .docx file is treated as a text is, by its *wording*: the text of its body, tables, text boxes,
headers, footers and notes, a line for each paragraph, and its links' addresses. Tracked changes
count as accepted. You can edit the starter's copy in Word, and type markers of your own. A value
looks as its marker's first character does, and a line end in it starts another paragraph.

The starter's copy has the layout and styles of the last race on the command line whose wording it
follows, so name your best race last. It keeps that race's pictures, attachments, rows, links,
notes, text boxes and headers only if enough races have them, and gets none from the other races.
So a row or a picture that the last race lacks is dropped, however many others have it.
The report lists what was dropped, and any document that's damaged, has a password or unpacks to
over 256 MB. Those are treated as other files are. A document that's byte for byte the same in every
race, with no `{{` in its wording, is copied as it is, comments and all.

Paragraphs that only some races have are usually one blank, a *passage*. But a value can't bring a
table, a picture or a link with it. Around those, and where the last race moved a paragraph, the
paragraphs that most races have stay as plain wording, in the last race's order, and only the rest
are blanks. A paragraph that names its race's town is still a blank that starts empty. A link is
dropped and listed in the report if its words are in such a blank, or if a blank crosses its edge.

Filling seldom gives the very bytes that Word saved, so a past race usually lists its documents
under "own files". A starter from before documents had blanks, whose `format` isn't 3, copies them.
One with neither `format` nor past/ is taken to be made by hand, and its documents are filled,
however old it is.

**What's lost:**
- The other races' formatting, and any change of formatting inside a blank. Paragraphs that become
  one blank share one layout. A blank for a paragraph that only some races have stands at the start
  of the next one, and takes its layout, even a heading's. A line break inside a blank comes back as
  a new paragraph.
- Comments, tracked changes, the preview, all the properties, editing restrictions, mail merge
  settings, the template's path, building blocks and stored data, such as a bibliography's sources.
- The second copy of a text box or a shape that Word keeps for Word 2007.
- A content control with a blank in it, which becomes plain text. The others lose their ties to the
  properties.
- Text that isn't wording, unless enough races have the same. That's a picture's description, a
  watermark, an equation, a bookmark, a field's code, or the words in a list's numbers. It gets no
  blanks, and isn't filled in or flagged. A field that's lost leaves its text. Charts and diagrams
  are attachments, and need the same bytes.

A header, a text box or a cell that too few races have is left empty. The names of styles, fonts and
picture files stay as they were. A field such as today's date may get blanks, which Word overwrites
when it updates the field.

## Four guesses, and what they miss

**An old town.** If only the York races had a permit, nothing shows whether York is meant in it, so
its text stays. `distill` warns, and the report lists it under "Check by hand". An entry is flagged
if all the races that it's taken from had one value of three or more characters for a blank of the
whole race, another race had a different one, and the value is still in its name, text or link
target, as whole words in any of the spellings above. A byte that isn't UTF-8 may end a word, as in
Windows-1252's "York’s", both there and where all the blank's values have it. An entry isn't taken
from a race that lists it under "own files", but a document is taken from each race whose wording it
follows. The words may be innocent, as in "first run in York". These are missed:
- A value that's shorter, that every race shared, or that's an item's, such as a station's street.
- A town that's no blank, as when only the races' folders are named after it.
- Any other spelling, such as "N.Y." or "Yorkshire", and a value that's split over two lines. If the
  town varies only in names such as york-route.txt, its value is "york", and "York" is missed.
- Whatever is inside a binary file.
- A row, a header, a link or the like that only the York races had, in a document that others had
  too. It may stay with York in it.

**A letter among its look-alikes.** Files on one letterhead may be letters that you always send, or
a list that changes, as sponsors do. A file stays its own entry if its name has no number but its
race's year, and enough races, and at least two, have it under that name with eight or more words of
its own. Those are different words that it has in every one of those races, and that most of its
look-alikes lack. So:
- A letter with fewer words of its own may still join a repeat, and so may a folder or a file such
  as letter-2.txt. Its own words are then only in past/. Chinese and Japanese count as no words.
- A returning sponsor with eight words of its own stays apart from the other sponsors.
- A race's year is the first in its folder's name, or else its value for `year`. With neither, a
  year in a file's name is a number like any other.

**A PDF.** A file that begins with `%PDF-` is binary, whatever its name and other bytes, and so is
one with a control byte that text doesn't have. A town inside it isn't filled in or flagged. Any
other file is text and may get blanks, which can break it if it counts its own bytes. That goes for
PostScript, RTF and a PDF with anything before `%PDF-`. A starter from before there was a `format`
file keeps the blanks in its PDFs, so distill its races again. In any other starter, even one that
was made by hand, a PDF is copied as it is.

**A table's rows.** Each row of the last race is looked for in the others' tables, in any order.
It's the same row if it has the same wording apart from the race's facts, the same first cell, or
half of the same words, or if it's the only row in both. Failing that, it may differ in words that
are swapped in row after row, as a town is, or be the only row left in both and differ in one cell.
Tables, links, notes, text boxes and headers are paired in the same way, and then by position if
equally many are left. So:
- A row whose cells all changed, such as a volunteer's name and number, is dropped. So are results:
  in a table of over 12 rows, a first cell that's only a number doesn't count.
- Different rows that happen to share half their words are taken for one, with blanks for the rest.
- A row that the last race lacks is dropped, however many others have it.
- A row is missed if it moved to another table, or changed and moved past 50 other changed rows.
- Cells are paired by position, or by their words if a column was added. Dropping a row that begins
  a merged cell may merge the rest with the cell above.

## Other limits

Most of these come with no warning.

In the form:
- A passage starts as most races had it, and may name one of their people. So may a table's cell
  with an extra paragraph in one race, which counts as a passage.
- If any race's town has under three bytes, as LA does, a passage may start with another's town.
- A line that enough races had, but not all, starts empty if it names their towns. So does a wrapped
  paragraph whose line breaks moved. Their words are only in past/.
- A word that every race's town has stays outside the blank, as "New" does for New York and New
  Haven.

In texts and folders:
- A lone CR isn't a line end, so a version that has those where the others have LF is set aside,
  and a town that the others share stays in the text.
- Folders such as `1 Admin` and `2 Course` may become a list if each has a file such as .DS_Store.
  new.json then leaves out their own files.
- A value goes in as it is, and in UTF-8. It isn't escaped for an SVG or a web address, and shows
  wrongly in a Windows-1252 text unless it's ASCII.
- A value that isn't a string or a number is refused, but the message doesn't say which it is.
- Dozens of races with long letters that are nearly alike can take minutes. 104 with 1.8 MB took
  three.

In documents:
- If one race had entry.doc or entry.pdf for the others' entry.docx, the extension may become a
  blank. `fill` then copies the document with its markers still in it.
- An old-style drop-down or check box keeps the last race's choice.
- Word's usual bullet is erased, as "other text", if too few races use it.
- Where a link's address has `%7B%7B`, its `%7B`, `%7C` and `%7D` become `{`, `|` and `}`.
- A passage may leave an empty paragraph beside a table, a picture, a section break or a content
  control.
- A table's row of little but a long town may be dropped, or keep that town, if the town isn't known
  from anywhere else and the row has no other word.

## Where the checks stop

- **Enough races (1).** The proof covers entries at any depth, and "enough" is `--min`, or else more
  than half. It's also proved that no race is named twice or is inside another, going by the
  system's answers, that the versions that a file is based on come from enough races, and that a
  passage that's chosen for new.json does too. That the file and the form are then made from those
  is only tested. Documents are tested on generated races, with words in each hiding place that's
  known. Text in some other attribute of Word's would be taken for layout.
- **Shared blanks (2).** Two places vary together if, between any two races or items that have both,
  either both change or neither does. The proof is about which marker each place is given, and takes
  the spellings, such as `slug`, as they are. Those are only tested. Finding the place's values, and
  writing the marker in the right spot, is checked on every run for names, texts and links, and only
  tested for Word documents.
- **Giving a race back (3).**
  - It's proved that a text or a document is read whole, and that two different binary files count
    as the same only if the SHA-256 of all their bytes is the same. Both suppose that nothing edits
    a file as it's read.
  - The proof about cutting covers a document's paragraphs too, but cutting its passages further is
    only tested. Setting a text's byte order mark and last line end aside, and putting them back, is
    checked on every run.
  - It's proved that the tree and the past races' values that are handed to the save are those that
    were checked, and that no race's values replace another's.
  - The check on every run also shows that each race has the entries that it was counted for. For a
    file under "own files", it checks only the path. Most Word documents are there, so it doesn't
    show that a starter's document has the right wording or blanks. That the check never has to stop
    a run, and that it notices a wrong starter, is only tested.
- **Your files (4).** The folders that a command reads are the races, or for `fill`, the starter and
  `--from`. `fill` doesn't know where your past races are, so it can make its folder inside one. The
  save is the library's, and it's proved that the program never lets it make a link that leads out.
- **Listing and saving.** Links, pipes, modes and names that aren't UTF-8 are only tested. Generated
  races are distilled, saved, read back and filled on a simulated disk, and compared byte for byte.
  Scripts do the same for a few fixed races on a real one. A file's group isn't copied.
- **The report and the form (7).** Both are only tested. Which entries are flagged, and which
  letters stay their own entries, is compared with a slow model of each rule on generated races.
  That a town and a year get blanks on any number of lines is tested on generated races too.
- **Filled documents (9).** `fill` copies a document unfilled and unchecked, with no warning, if its
  name in the starter doesn't end in .docx, if it's damaged, too large or has a password, or if the
  starter's `format` is old or lost.
- **Large documents.** It's proved that the sizes that a document's archive lists come to no more
  than 256 MB before any of it is unpacked. That no part unpacks to more than its listed size is
  only tested.
- **Renaming (10).** Which renames are accepted, and that the new names reach the saved files, is
  only tested. A slow model that edits a finished starter gives the same tree, values and form for
  generated races and renames.

## Time and memory

Text is held in memory, and binary files aren't. Five races with 21,000 files and 17 MB between them
take about 5 seconds and 140 MB, and eight times as much takes about 50 seconds and 830 MB. A text
that's all on one line and differs between races takes some 30 times its size in each. Documents are
held in memory with their pictures, and so is each that `fill` makes. Three races that each have 200
short documents and a book of 5,000 paragraphs take about 2 seconds. Three documents that each
unpack to 250 MB of XML take a minute and 5 GB.

## The code

`main` is the command line. `reading` turns folders into `trees`, which make the `past_races`, and
`saving` writes a tree as a new folder. Only `main`, `reading` and `saving` touch files.

`distill` runs the passes. A first look learns the `facts` of each race and item. A second look,
which knows them, writes the starter, and is repeated if a name came out too long. `renaming` then
puts in the user's `chosen_names`, and `round_trip` checks that each race comes back.

Each look makes a `draft`. `matching` (with `names`, `likeness`, `repeats`, `letters` and `quorum`)
groups the races' entries, `versions` (with `swaps`) sets rewritten ones aside, and `align` cuts
each group's names and texts into shared and varying parts, apart from their `edges`. `marking`
binds the places that vary to `blanks`, which `naming` names. From those, `starter` writes the tree
with its `markers`, and each race's `values`, and `own_files` says who brings their own file. Texts
are compared by their `tokens` and `word_keys`, and `stray_bytes` allows for bytes that aren't
UTF-8.

Once the starter is finished, `leftovers` finds what may still name a past race, and `layout` adds
the `report`, the `form` and the values. `first_answers` says which passages the form starts with.
`fill` makes a new race from a starter and some values.

In src/word, `documents` opens a `zip` of `parts`, whose XML (`tags`, `elements`) has its
`revisions` accepted and goes through `cleaning`. That gives an `outline` of the wording, and the
`extras`. Back in src, `redraft` (with `pairing`) lays a document's versions over the last one,
`stretches` cuts their paragraphs at the tables that they share, and `passages` places the blanks.
`redraft` and `filling` change the wording by `splices`, which become `edits`.

A rule's tests are in the .tests file of its subject, such as form.tests or modes.tests, whether
they call a function or run a command. distill.tests tries rules 1 to 3 together on generated races.
The tests' helpers are in `samples`, `invented` and word/`papers` for making races, `outcomes` for
distilling them in memory, and `machine` for running the commands. The scripts in test/ try the
built program. The gate is `stet prove --thorough` and `stet test --thorough --scripts`, and it
doesn't run slow/huge.sh.
