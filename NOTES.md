# Notes

## Open questions
None.

## Rules that must always hold
1. Nothing gets into my starter unless enough of my past races have it.
2. Two places share a blank only if they vary together in every race that has both.
3. Filling in a past race's values gives me back its matched paths exactly, and nothing else.
4. My past races are never changed, and nothing that I already have is overwritten.
5. A starter or a new race appears whole or not at all.
6. No value that I fill in can put a file outside the new folder, or on top of another file.
7. An entry that may still name a past race, by the rule in README.md, is always flagged. Flagging
   changes nothing in the tree or the values.
8. No copy lets a group read what only another group could.
9. Whatever my values, a filled document opens in Word, and its wording is the starter's with
   exactly those values put in.
10. No wording or picture gets into a starter's document, even hidden, unless enough races have it.
11. A blank that I rename has its new name wherever it had the old one.
12. My races' own words are never changed, even if they look like a blank's name.
13. A last line end or a byte order mark never changes what I'm asked or warned about.
14. What a document keeps stays in the last race's order, and a kept link stays on its words.

## Other rules that a user would notice
- "Enough" races are more than half, unless `--min` says otherwise.
- A race that lacks a place says nothing about what it varies with. "New York" and "new-york" vary
  together if the same change of spelling fits every race.
- A race is given back with its names, kinds, bytes and link targets, but not its owners, times or
  exact modes.
- Text that's the same in every race that has the file stays as it is, even if it's a year or a
  town.
- Where every race that has a file lists it under "own files", its name is taken from them all, and
  may be flagged. A value that's only spacing or punctuation isn't flagged.
- Entries are matched by name, by name apart from numbers and the race's or item's own facts, or
  else by similar contents. A file is never matched with a folder or a link.
- Look-alike entries are a repeat if they're numbered, if their names change from race to race, or
  if they're like folders below the top. One with much of its own material in every race stays
  apart. A number in the midst of a series belongs to it, even if it's also the race's year.
- A letter that stays its own entry, by the rule in README.md, does so in every race that has its
  name, apart from that race's facts and year. "Road" and "ROAD" are one word. The look-alikes that
  are left are still a repeat, unless too few races have several of them.
- Branches whose items go in step, such as a folder and a sign for each station, share one list.
- An entry that no more than half of a repeat's items had is under "leave out" in new.json.
- A name that would pass 255 bytes with its blanks in it is one blank.
- `--rename OLD=NEW` gives a blank or a list a new name, and changes nothing else. OLD is the name
  that it gets with no `--rename`, so `station.number` stays that even if `station` is renamed. A
  list inside another goes by its own name alone. OLD has to exist, even if NEW is the same.
- After all the renames, the blanks and lists of a race need different names, and so do those of an
  item. A list can't have the name of one that it's inside. Any other two may share a name, as
  `town` and `station.town` do. `distill` exits with 1 otherwise, and names the renames. It does so
  even if no race gives the two different values.
- Whether a long name is one blank is settled before any rename. A rename that takes a name past 255
  bytes is refused, and so is one that takes a document past 256 MB.
- Lines that differ wholesale, such as results, are one blank. So is a line that only some races
  have, and its value then includes its line end.
- new.json asks for each blank that's within a line, unless it's only spacing. A passage of lines
  starts as most of its versions had it, if that's enough races and it doesn't name a fact of each
  of them, such as their town. Otherwise it starts empty.
- A file with a control byte that text doesn't have is binary, as UTF-16 and spreadsheets are. So is
  one that begins with `%PDF-`. It gets no blanks inside it. It's copied if most races, and enough,
  have the same bytes.
- A document is a file whose name ends in .docx, in any case. One that's damaged, has a password or
  unpacks to over 256 MB (of 1,048,576 bytes) is binary or text like any other file. The report says
  why, even if it's left out. XML that's nested over 1,000 deep counts as damage.
- A document's wording includes its endnotes and hidden text, but not the page numbers that Word
  works out. A line break within a paragraph counts as a line end. Tracked changes are accepted.
- A document whose versions all have the same bytes, and no `{{` in their wording, is copied as it
  is, even with its comments. Any other is made from the last race whose wording it follows, or in a
  repeat from that race's last item.
- A picture, an attachment, a row, a header, a text box, a note or a link stays only if enough races
  have it, and in a repeat, most of the items. Pictures and attachments need the same bytes. Text
  that isn't wording, such as a picture's description, gets no blanks, and needs the same words.
- In a document, a passage isn't one blank if it has a kept table, picture, link, note, field or
  break in it, a kept table next to it, or a paragraph that the last race moved. Each of the last
  race's paragraphs in it stays as plain wording if most races and enough have it, unless it names a
  fact of each. What's between those becomes smaller passages.
- A link is dropped and reported if its words are in a passage that's still a blank, or if a blank
  crosses its edge. A link within the document is listed by its words, and any other by its address.
- A race lists a document under "own files" unless filling gives its very bytes. The document is
  still taken from that race, and may be flagged, if it follows the race's wording.
- `fill` copies a document with no `{{` in its wording. In any other it accepts the tracked changes.
  A value takes the formatting of its marker's first character, and LF or CR LF starts a paragraph.
- A document can't hold a value with any other control character but a tab, with a byte that isn't
  UTF-8, or with U+FFFE or U+FFFF, nor values that come to over 256 MB. A link's address can't hold
  a tab or a line end either, nor `"` or `\` if the link is a field. `fill` refuses those.
- A starter that has past/ but no `format` file is of the first format, and `fill` still fills the
  blanks inside its PDFs. In any other starter, a PDF is copied as it is. Documents are filled only
  if `format` says 3, or the starter was made by hand and has neither.
- If one race's version of a text has little of what the others share, the starter follows the
  others, and that race lists the file under "own files". Lines that differ only in their ends, a
  year, or words that are swapped on line after line, as a town is, count as shared.
- A text's last line end is never a blank, and the new file has it unless most races' lacked it. In
  a repeat, a race counts as most of its items are. An empty file has no say: it has no last line.
- A UTF-8 byte order mark that begins a text is no part of a word, and never a blank. The new file
  has it if most races' did, counted in the same way. `--min` has no bearing on either.
- A line ends with LF or CR LF. Where races differ in that, the CR is a blank that isn't asked for.
- `.git`, `.hg`, `.svn`, pipes, sockets, devices, and links that may lead out of the race are left
  out and reported. No link inside a race is followed. A file that can't be read stops the run.
- An entry is private if it was in any race, and executable if it was in most. The report and the
  values are as private as the most private matched entry. A race's own file stays private too.
- Whatever is made from an entry that not everyone could read gives its group no access, so 640
  becomes 600 and 750 becomes 700. That covers the top folder, own files, the report and the values.
  A folder counts as readable only by those who may also enter it. An own file is as private as the
  folders that it's in, up to `--from`, and the report as those whose skipped paths it names.
- Only modes are looked at: not ACLs, the folders above a race, a starter or `--from`, or the mode
  of the values that `fill` is given.
- The races' folders aren't part of the starter's names: `--out` names the new race. Its parent
  folder has to exist. No race may be named twice or be inside another.
- `distill` refuses a race whose values come to 1 GiB, or that has 50 repeats inside one another.
- The races shouldn't be edited during a run, since binary files are copied after they're compared.
  An edit isn't noticed.
- `fill` refuses a blank with no value and a listed path that the starter lacks. It ignores a value
  that no blank uses.
- `fill` refuses an output inside the starter or `--from`. It doesn't know where the past races are,
  so `--out` may make a new folder inside one.
