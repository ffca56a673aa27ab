# Reviews

## 2027-01-09, at 8f83414

Three bugs, all seen in the built program. In each, both commands exit 0 with no warning.

What I tried that went right:
- Some 3,000 generated sets of races, with nested repeats, documents, links, braces, bytes that
  aren't UTF-8, `--min` and random renames. Nothing panicked, no race came back with a wrong byte,
  renames didn't change what came back, and each new.json could be filled.
- Swapped and badly written renames, a starter and an old race inside a race, and the same file or
  row twice. A race reached through a link, an own file that's a pipe, a link or a folder, and values
  that are cut short or piped in.
- Large races, none of which took over 6 seconds: 60,000 photos, 9,000 runners' folders, 18,000 crew
  files in a nested repeat, 64,000 results or 100,000 track points a race, a 4 MB line, a document
  with 8,000 tables, and 30 years of rotas.

I had no Word, and didn't try a kill or a failing disk.

### Bug 1: a missing last line end puts an old director in the new race

Each race has just about.txt. Only Ely's has no line end at its end.

    mkdir York-2024 Bath-2025 Ely-2026
    printf 'York Marathon 2024\nDirector: Ann Lee\n' > York-2024/about.txt
    printf 'Bath Marathon 2025\nDirector: Ann Lee\n' > Bath-2025/about.txt
    printf 'Ely Marathon 2026\nDirector: Raj Patel'  > Ely-2026/about.txt
    starter distill York-2024 Bath-2025 Ely-2026 -o s

**Right:** new.json asks for the director, as it does if Ely's file ends with a line end. NOTES.md
says that it "asks for each blank that's within a line", and README.md that no past race's facts are
in the form.

**Seen:** the text has `Director: {{about_text}}`, and new.json has `"about_text": "Ann Lee\n"`. With
its two nulls answered, `fill` writes "Hull Marathon 2027", and then "Director: Ann Lee". If Bath's
director is Eva Novak, the form has `"about_text": ""`, and the new race says "Director: " and no
more.

### Bug 2: a Word document comes out of `fill` with its markers still in it

York-2024 has entry-form.doc, which is any binary file. Bath-2025 and Ely-2026 have entry-form.docx,
with the paragraphs "Bath Marathon 2025" (or "Ely Marathon 2026") and "Sign here." Each race's
about.txt names its own form:

    York Marathon 2024
    Print entry-form.doc and post it.

Distill the three, and fill with `{"town": "Hull", "year": 2027, "name": "docx"}`.

**Right:** the new entry-form.docx begins "Hull Marathon 2027", by rule 9.

**Seen:** the starter has the document as `entry-form.{{name}}`. The new race's entry-form.docx begins
"{{town}} Marathon {{year}}". The same happens if York's form is a PDF.

### Bug 3: one race in "LA" lets another race's town into the form

    mkdir York-2024 York-2025 LA-2026
    for year in 2024 2025; do
      printf "York Marathon $year\nAsk York council to close Micklegate.\nHave fun.\n" > York-$year/about.txt
    done
    printf 'LA Marathon 2026\nHave fun.\n' > LA-2026/about.txt
    starter distill York-2024 York-2025 LA-2026 -o s

**Right:** the passage starts empty, as it does if the third town is Ely. NOTES.md says so of a
passage that names "a fact of each of them, such as their town", and York is their `{{town}}`.

**Seen:** new.json has `"about_text": "Ask York council to close Micklegate.\n"`, and nothing is
flagged. With the town and the year answered, Hull's about.txt has that line.

### For the owner to decide

I saw each of these, and each could hurt. README.md or NOTES.md allows them, or doesn't say.

With no warning:
- **Markers that aren't filled.** If a starter loses its `format` file, `fill` copies its documents
  with `{{town}}` still in them. If one of its documents is cut short, `fill` copies the broken file.
  Should it warn, or refuse?
- **An old town that isn't flagged.** York stays in a table's row that only the York races had, in a
  PDF, and in a permit if only the races' folders name the town.
- **The last race's choice in an old-style drop-down field.** If each race's document offers York,
  Bath and Ely, and picks its own, the starter's has Ely picked. There's no blank for it.
- **An old director in a table.** A cell has "Ann Lee" in two races, and "Raj Patel" and an empty
  paragraph in the third. That counts as a passage, so new.json starts with "Ann Lee".
- **A line that enough races had is lost.** "Ask York council to close the roads." and the same for
  Bath, in two races of three, become a blank that starts empty. The sentence is only in past/.
- **Short letters lose their words.** Letters to the police and the council, with one short sentence
  each and a third look-alike that changes, become a list. Their sentences are only in past/.
- **Two encodings in one file.** A Windows-1252 text with a £ in it, filled with "Málaga", keeps its
  own bytes and gets the town in UTF-8. One or the other will show wrongly.
- **A link's address is respelled.** `?n=%7B%7Bname%7D%7D&x=a%7Cb`, the same in every race's
  document, is `?n={{name}}&x=a|b` in the new race's.
- **`fill -o York-2024/new` makes a folder inside a past race,** though rule 4 says that those never
  change.

Said in the report, but not when the commands run:
- **A row that enough races had is dropped** if the last race lacks it, such as "Ambulance | 112" in
  two races of three. So is a contact's row whose name and number both changed.
- **A map that differs in every race** is an empty file in the new race.

## 2027-01-09, second review, at ffb9c44

Six more bugs, all seen in the built program. In each, the commands exit 0 with no warning. The code
hasn't changed since the review above, so its three bugs are still open.

What I tried that went right:
- Some 4,900 runs of `distill` and `fill` with a kill, a SIGTERM, an I/O error or a full disk at each
  file system call in turn. The output was always whole or absent, and the next run cleared what a
  kill had left. Four `fill`s to one folder at once, `nohup` and a limit on file size were fine too.
- Odd names and link targets, folders 600 deep, odd `--out` paths, values in other encodings, and
  values that would lead a link out. 1,100 small races took 9 seconds.
- 2,400 generated sets of Word documents, filled from past/ with "own files" taken out, and compared
  with each race's paragraphs. Split runs, tracked changes, line breaks and tables that every race has
  came back right. Bug 3 and the empty paragraphs below came from the rest.

I had no Word, so I read the documents' XML. I didn't try a power cut or a user other than root.

### Bug 1: a text that names the town on five lines keeps the old town

    for race in York-2024 York-2025 Bath-2026; do
      mkdir $race
      for sign in Start Finish Toilets Bags Medics; do
        echo "${race%-*} Marathon: $sign"
      done > $race/signs.txt
    done
    starter distill York-2024 York-2025 Bath-2026 -o s

**Right:** each line begins `{{town}} Marathon`, as it does with four signs. SPEC.md says that a town
that varies in step becomes a blank. NOTES.md sets a race's text aside only if it has "little of what
the others share", and Bath's has every word but the town.

**Seen:** new.json is `{}`, and every sign of the new race says "York Marathon". The report says only
"differs in Bath-2026". The file is flagged only if some other file gives the town a blank. The same
happens:
- In a Word document.
- With a year. If two of three races were in 2025, five lines such as "Jan 2025: book" keep 2025.
- If the town is on just two lines of six, and Bath's file has CR LF line ends where York's have LF.

### Bug 2: a byte order mark hides an old town from "Check by hand"

Excel's "CSV UTF-8" and older versions of Notepad begin a file with this mark.

    mkdir York-2024 York-2025 Bath-2026
    for race in *; do printf '\xef\xbb\xbf%s Marathon %s\n' ${race/-/ } > $race/about.txt; done
    for race in York-*; do echo 'Ask York council to close Micklegate.' > $race/permit.txt; done
    starter distill York-2024 York-2025 Bath-2026 -o s

**Right:** permit.txt is flagged, by rule 7, as it is without the mark. This isn't among the misses
that README.md lists.

**Seen:** the starter has `{{town}}`, and York is in its permit, but nothing is flagged. Nor is it if
only the permit has the mark and begins "York council", or if the permit is in Windows-1252 and says
"York’s council". Also, a file that begins with the mark and then the town loses the mark in the new
race, and new.json asks for the town twice if it's used anywhere else.

### Bug 3: a document's headings are parted from their tables

Bath-2026 and Ely-2025 each have a.docx with these, in order. York-2024's lacks the four in the middle.

    Bath Marathon 2026      (or Ely Marathon 2025)
    Come early.
    Times
    a table: Start at 9:00
    Prices
    a table: Adults pay 30
    Have fun.

Distill York, Ely and Bath, answer the town and the year in new.json, and fill.

**Right:** the order above, which is that of every race that has the tables. README.md lists no such
loss.

**Seen:** "Times", "Prices", an empty paragraph, and then both tables with nothing between them. So
the start time is under "Prices". With one table, a sentence that came after it now comes before it.

### Bug 4: a link that enough races have stops working

In Ely-2025 and Bath-2026, a.docx has the title, "Entries close soon.", "Enter here" as a link to
`https://run.org/enter`, and "Have fun." York-2024's has just the title and "Have fun." Distill and
fill as in bug 3.

**Right:** "Enter here" is still that link, since two races of three have it, the last among them.
If it can't be kept, README.md says that the report lists what was dropped.

**Seen:** "Enter here" is plain text. The link is an empty `<w:hyperlink r:id="rId5"/>` in the next
paragraph, with nothing to click. The report doesn't mention it.

### Bug 5: three minutes for 1.8 MB of text

These are two years of a weekly run. Each week has one letter, sent to the runners and the helpers
who came, and to a sponsor. Run this in Python, and then `starter distill week-* -o s`.

    import os, random
    random.seed(1)
    def words(n): return [''.join(random.choices('abcdefghijklmnopqrstuvwxyz', k=7)) for _ in range(n)]
    letter, teams = ' '.join(words(600)), {'runners': words(200), 'helpers': words(200)}
    for week in range(104):
        os.mkdir(f'week-{week}')
        for name, people in [*teams.items(), (words(1)[0], [])]:
            here = ', '.join(person for person in people if random.random() < 0.8)
            open(f'week-{week}/{name}.txt', 'w').write(f'{letter}\nTo: {here}\n')

**Right:** under a second, as it takes with 0.5 or 0.95 in place of 0.8.

**Seen:** 177 seconds. A like set of 52 weeks, with three lists of 300 people who came 74% of the
time, took 97 seconds. It needs dozens of races: none with 30 or fewer took over 4 seconds.

### Bug 6: Word's usual bullets vanish

Each race has kit.docx with the same bulleted list. In numbering.xml, the last race's `w:lvlText` is
U+F0B7, which is Word's usual bullet. The other two have "●".

**Right:** the list keeps the last race's bullets. README.md gives the starter that race's layout, and
drops only "the words in a list's numbers".

**Seen:** the starter has `<w:lvlText w:val=""/>`, so the list has no bullets. The report lists the
character as dropped "other text".

### For the owner to decide

I saw each of these, and only the last comes with a message. README.md or NOTES.md allows them, or
doesn't say.

- **Numbered folders become a list.** Every race has `1 Admin`, `2 Course` and `3 Sponsors`, each
  with a file of its own and a `.DS_Store` or a `desktop.ini`. The starter has one folder,
  `{{item.number}} {{item.name}}`, and new.json leaves out all three files, though every race had them.
- **A wrapped paragraph is lost.** If it's wrapped at 72 columns and names the town, a longer town
  moves its line breaks. The whole paragraph becomes a blank that starts empty.
- **An old town that isn't flagged.** If the town varies only in names such as york-route.txt, its
  value is "york", and "York" in a permit is missed.
- **Last year's tick.** An old-style check box, such as "Insurance paid", is ticked in the starter if
  only the last race had ticked it.
- **Values aren't fitted to their place.** "Brighton & Hove" gives an SVG that isn't valid XML. If
  every past town was one word, it also gives the address `https://run.org/brighton & hove/entry`.
- **Empty paragraphs.** A document gains one for a section break inside a blank of several
  paragraphs, and may for a paragraph there that's a content control.
- **A wrong value isn't named.** For `"town": true`, `fill` refuses with `"*": must be a string`.
