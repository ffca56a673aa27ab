# Reviews

## 2027-01-09, at 8f83414

Three bugs, all seen in the built program. In each, both commands exit 0 with no warning.

What I tried that went right:
- Some 3,000 generated sets of races, with nested repeats, documents, links, braces, bytes that
  aren't UTF-8, `--min` and random renames. Nothing panicked, no race came back with a wrong byte,
  renames didn't change what came back, and each new.json could be filled.
- Swapped and badly written renames, a starter and an old race inside a race, and the same file or
  row twice. A race reached through a link, an own file that's a pipe, a link or a folder, and values
  that are cut short or piped in.
- Large races, none of which took over 6 seconds: 60,000 photos, 9,000 runners' folders, 18,000 crew
  files in a nested repeat, 64,000 results or 100,000 track points a race, a 4 MB line, a document
  with 8,000 tables, and 30 years of rotas.

I had no Word, and didn't try a kill or a failing disk.

### Bug 1: a missing last line end puts an old director in the new race

Each race has just about.txt. Only Ely's has no line end at its end.

    mkdir York-2024 Bath-2025 Ely-2026
    printf 'York Marathon 2024\nDirector: Ann Lee\n' > York-2024/about.txt
    printf 'Bath Marathon 2025\nDirector: Ann Lee\n' > Bath-2025/about.txt
    printf 'Ely Marathon 2026\nDirector: Raj Patel'  > Ely-2026/about.txt
    starter distill York-2024 Bath-2025 Ely-2026 -o s

**Right:** new.json asks for the director, as it does if Ely's file ends with a line end. NOTES.md
says that it "asks for each blank that's within a line", and README.md that no past race's facts are
in the form.

**Seen:** the text has `Director: {{about_text}}`, and new.json has `"about_text": "Ann Lee\n"`. With
its two nulls answered, `fill` writes "Hull Marathon 2027", and then "Director: Ann Lee". If Bath's
director is Eva Novak, the form has `"about_text": ""`, and the new race says "Director: " and no
more.

### Bug 2: a Word document comes out of `fill` with its markers still in it

York-2024 has entry-form.doc, which is any binary file. Bath-2025 and Ely-2026 have entry-form.docx,
with the paragraphs "Bath Marathon 2025" (or "Ely Marathon 2026") and "Sign here." Each race's
about.txt names its own form:

    York Marathon 2024
    Print entry-form.doc and post it.

Distill the three, and fill with `{"town": "Hull", "year": 2027, "name": "docx"}`.

**Right:** the new entry-form.docx begins "Hull Marathon 2027", by rule 9.

**Seen:** the starter has the document as `entry-form.{{name}}`. The new race's entry-form.docx begins
"{{town}} Marathon {{year}}". The same happens if York's form is a PDF.

### Bug 3: one race in "LA" lets another race's town into the form

    mkdir York-2024 York-2025 LA-2026
    for year in 2024 2025; do
      printf "York Marathon $year\nAsk York council to close Micklegate.\nHave fun.\n" > York-$year/about.txt
    done
    printf 'LA Marathon 2026\nHave fun.\n' > LA-2026/about.txt
    starter distill York-2024 York-2025 LA-2026 -o s

**Right:** the passage starts empty, as it does if the third town is Ely. NOTES.md says so of a
passage that names "a fact of each of them, such as their town", and York is their `{{town}}`.

**Seen:** new.json has `"about_text": "Ask York council to close Micklegate.\n"`, and nothing is
flagged. With the town and the year answered, Hull's about.txt has that line.

### For the owner to decide

I saw each of these, and each could hurt. README.md or NOTES.md allows them, or doesn't say.

With no warning:
- **Markers that aren't filled.** If a starter loses its `format` file, `fill` copies its documents
  with `{{town}}` still in them. If one of its documents is cut short, `fill` copies the broken file.
  Should it warn, or refuse?
- **An old town that isn't flagged.** York stays in a table's row that only the York races had, in a
  PDF, and in a permit if only the races' folders name the town.
- **The last race's choice in an old-style drop-down field.** If each race's document offers York,
  Bath and Ely, and picks its own, the starter's has Ely picked. There's no blank for it.
- **An old director in a table.** A cell has "Ann Lee" in two races, and "Raj Patel" and an empty
  paragraph in the third. That counts as a passage, so new.json starts with "Ann Lee".
- **A line that enough races had is lost.** "Ask York council to close the roads." and the same for
  Bath, in two races of three, become a blank that starts empty. The sentence is only in past/.
- **Short letters lose their words.** Letters to the police and the council, with one short sentence
  each and a third look-alike that changes, become a list. Their sentences are only in past/.
- **Two encodings in one file.** A Windows-1252 text with a £ in it, filled with "Málaga", keeps its
  own bytes and gets the town in UTF-8. One or the other will show wrongly.
- **A link's address is respelled.** `?n=%7B%7Bname%7D%7D&x=a%7Cb`, the same in every race's
  document, is `?n={{name}}&x=a|b` in the new race's.
- **`fill -o York-2024/new` makes a folder inside a past race,** though rule 4 says that those never
  change.

Said in the report, but not when the commands run:
- **A row that enough races had is dropped** if the last race lacks it, such as "Ambulance | 112" in
  two races of three. So is a contact's row whose name and number both changed.
- **A map that differs in every race** is an empty file in the new race.
