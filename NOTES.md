# Notes

## Open questions
None.

## Rules that must always hold
1. Nothing gets into my starter unless enough of my past races have it. That goes for a document's
   wording and pictures too, even hidden ones.
2. Two places share a blank only if they vary together in every race that has both.
3. Filling in a past race's values gives me back its matched paths exactly, and nothing else.
4. My past races are never changed, and nothing that I already have is overwritten.
5. A starter or a new race appears whole or not at all.
6. No value that I fill in can put a file outside the new folder, or on top of another file.
7. An entry that may still name a past race, by the rule in README.md, is always flagged. Flagging
   changes nothing in the tree or the values.
8. No copy lets a group read what only another group could.
9. Whatever my values, a filled document opens in Word, and its wording is the starter's with
   exactly those values put in.
10. A blank that I rename has its new name wherever it had the old one, and my races' own words are
    never changed, even if they look like a blank's name.
11. A last line end or a byte order mark never changes what I'm asked or warned about.
12. What a document keeps stays in the last race's order, and a kept link stays on its words.

## Other rules that a user would notice
Matching and repeats:
- Entries are matched by name, by name apart from numbers and the race's or item's own facts, or
  else by similar contents. A file is never matched with a folder or a link.
- Look-alike entries are a repeat if they're numbered, if their names change from race to race, or
  if they're like folders below the top. One with much of its own material in every race stays
  apart. A number in the midst of a series belongs to it, even if it's also the race's year.
- A letter that stays its own entry does so in every race that has its name, apart from that race's
  facts and year. "Road" and "ROAD" are one word. The look-alikes that are left are still a repeat,
  unless too few races have several of them.
- Branches whose items go in step, such as a folder and a sign for each station, share one list.
- `.git`, `.hg`, `.svn`, pipes, sockets, devices, and links that may lead out of the race are left
  out and reported. No link inside a race is followed. A file that can't be read stops the run.

Blanks and the form:
- A race that lacks a place says nothing about what it varies with. "New York" and "new-york" vary
  together if the same change of spelling fits every race.
- Text that's the same in every race that has the file stays as it is, even if it's a year or a
  town.
- Lines that differ wholesale, such as results, are one blank. So is a line that only some races
  have, and its value then includes its line end.
- A name that would pass 255 bytes with its blanks in it is one blank. That's settled before any
  rename.
- A rename's OLD has to exist even if NEW is the same. Two blanks clash even if no race gives them
  different values.
- new.json asks for each blank that's within a line, unless it's only spacing. A passage of lines
  starts as most of its versions had it, if that's enough races and it doesn't name a fact of each
  of them, such as their town. Otherwise it starts empty.
- An entry that no more than half of a repeat's items had is under "leave out" in new.json.

Own files:
- If one race's version of a text has little of what the others share, the starter follows the
  others, and that race lists the file under "own files". Lines that differ only in their ends, a
  year, or words that are swapped on line after line, as a town is, count as shared.
- A binary file, such as UTF-16 text or a spreadsheet, is copied if most races, and enough, have the
  same bytes.
- A race lists a document under "own files" unless filling gives its very bytes.
- Where every race that has a file lists it under "own files", its name is taken from them all, and
  may be flagged. A value that's only spacing or punctuation isn't flagged.

How a text begins and ends:
- A text's last line end is never a blank, and nor is a UTF-8 byte order mark at its start, which is
  no part of a word. The new file has the line end unless most races' lacked it, and the mark if
  most races' had it. In a repeat, a race counts as most of its items are, and `--min` has no
  bearing. An empty file has no last line, so it has no say in the line end.
- Where races differ in ending a line with LF or CR LF, the CR is a blank that isn't asked for.

Documents:
- The .docx at the end of a document's name may be in any case. The 256 MB are of 1,048,576 bytes,
  and XML that's nested over 1,000 deep counts as damage. The report says why a document wasn't
  read, even if it's left out.
- The wording includes endnotes and hidden text, but not the page numbers that Word works out. A
  line break within a paragraph counts as a line end.
- In a repeat, the starter's copy is made from its race's last item, and a picture, a row or the
  like needs most of the items as well as enough races. Pictures need the same bytes.
- A passage is also cut around a kept note, field or break in it, and a kept table next to it. A
  paragraph needs enough races, as well as most, to stay there as plain wording.
- The report lists a dropped link by its words if it leads within the document, and otherwise by its
  address.
- `fill` copies a document with no `{{` in its wording. In any other it accepts the tracked changes.
- A document can't hold a value with any control character but a tab, LF or CR LF, with a byte that
  isn't UTF-8, or with U+FFFE or U+FFFF, nor values that come to over 256 MB. A link's address can't
  hold a tab or a line end either, nor `"` or `\` if the link is a field. `fill` refuses those.

Modes:
- A race is given back with its names, kinds, bytes and link targets, but not its owners, times or
  exact modes.
- An entry is private if it was in any race, and executable if it was in most. The report and the
  values are as private as the most private matched entry. A race's own file stays private too.
- Whatever is made from an entry that not everyone could read gives its group no access, so 640
  becomes 600 and 750 becomes 700. That covers the top folder, own files, the report and the values.
  A folder counts as readable only by those who may also enter it. An own file is as private as the
  folders that it's in, up to `--from`, and the report as those whose skipped paths it names.
- Only modes are looked at: not ACLs, the folders above a race, a starter or `--from`, or the mode
  of the values that `fill` is given.

The commands:
- The races' folders aren't part of the starter's names: `--out` names the new race. Its parent
  folder has to exist.
- `distill` refuses a race whose values come to 1 GiB, or that has 50 repeats inside one another.
- The races shouldn't be edited during a run, since binary files are copied after they're compared.
  An edit isn't noticed.
- `fill` refuses a blank with no value and a listed path that the starter lacks. It ignores a value
  that no blank uses.
