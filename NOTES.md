# Notes

## Open questions
None.

## Rules that must always hold
1. Every sheet shows exactly the same objects after conversion.
2. No object's geometry is touched.
3. Every object prints in the same color, line type and weight, however deep in symbols it lies.
4. Objects share a layer only if they're visible on the same sheets.
5. Anything that has conflicting rules, no rule or conflicting status lines goes to a review layer
   and is listed. Any other object's layer is its rule's layer, then its status if it has one, then
   at most one neutral suffix. Sheets and other objects can change only that last part, and it never
   shares a layer with an object whose status differs.
6. Apart from review layers, I deliver only the client's layers and their status layers, with
   suffixes that it permits.
7. My own files are never overwritten, and a failed run never leaves half a drawing.
8. An export that stops in the middle of a line, or before its first sheet, is never converted.
9. Any drawing that the program writes, it can read again, with the same names.
10. Statuses make no difference to the drawing, report or exit code of a standard that has none.
11. With `symbols unaccented`, no delivered symbol's name has an accent on a letter from A to Z.
12. Without that line, no symbol is renamed, and the report has no "Renamed symbols".
13. Spaces around a client's layer's name never change where an object goes.
14. A color or line type is delivered with its own letters, in lower case.

## Other rules
- The firm's line styles win. Where the client's layer would change how an object prints, the object
  gets an override, which is reported.
- When a layer's suffixes run out, the message says which objects can't share it.
- A layer's plain name goes to the objects that are on the most sheets. The rest take suffixes in
  the standard's order, so a neutral suffix has no meaning and can change when the sheets do.
- A suffix is skipped where it would spell another layer that the standard declares, a status layer
  or a name that's already given. Layers choose their names in the standard's order, and the review
  layer last. A layer leaves a name to a later one that would otherwise run short, if it can take
  another.
- A status layer that isn't declared comes straight after its plain layer and that layer's splits,
  in the order of the statuses' first lines.
- Spaces that begin a status are ignored when it's compared with another or with a suffix, but a
  layer's name keeps those of its first line. A conflict lists each line with that spelling too.
- A neutral suffix may begin with a status, as -DIV and -D-1 do with -D, since the client chose both.
- A rule that names an undeclared status layer is refused for naming a layer that isn't there.
- A layer may get a name that can be read two ways. With the suffixes -EXT-A and -A, WALL-EXT-A may
  hold objects of WALL, though the client could take it for WALL-EXT's.
- Unclassified objects share the review layer with conflicts, but are listed apart.
- The review layer is split by sheets too. After the suffixes it takes numbers, as in REVISAR-4.
- A suffixed layer has the style of the plain one. Only layers that are used are written, and layer 0.
- An insert is classified like any object, and so is each object inside it, separately.
- A color, line type or weight that an object sets itself, or sets to `byblock`, is left as it is.
  One that came from its layer becomes `byblock` or a value if the new layer's differs.
- An override is marked `added` if the conversion made it, `kept` if the object had it, and
  `inherited` if the object was already `byblock`.
- In the report's lists of objects, an id or a symbol that has a slash is quoted, as in `"P1/2"/7`.
  In its lists of sheets, `-` means none, and a sheet of that name is quoted.
- Symbols that the drawing never places are left out, and listed.
- A symbol is copied when no version so far can serve an insert, so the same inserts can give two
  versions in one order and three in another.
- A symbol's copies are named PORTA_2, PORTA_3 and so on, skipping names in use, even by an unused
  symbol. With `symbols unaccented`, those names count without their accents.
- Where delivered symbols would share a name without accents, the one that never had any keeps it,
  or else the first that's written. Each other takes the next free number, as a copy does, and its
  own copies follow that name: SOFA_2, SOFA_2_2. An unused SOFA doesn't stop SOFÁ from becoming SOFA.
- An accent is any visible mark that Unicode sets on a letter without taking space, so Ü, Å and Č
  lose theirs too. One that stands by itself, such as ´ or ~, stays, and so does one on any other
  letter, as in Ǿ or й.
- `unaccented` is a keyword, like `symbols`, so it's refused in capitals.
- Colors and line types are compared as they're written, in lower case, so `1` isn't `red`. They're
  in Unicode's composed form (NFC), so an accent that's a separate character is joined to its letter.
  A Σ that ends a word becomes ς.
- Spaces at either end of a pattern are ignored, as in a name.
- A standard has just one review layer, which no rule can name, and can't declare layer 0.
- Any file at `--out` is replaced, unless it's one of the two inputs. The report always goes to
  standard output, so it's lost or mixed with the drawing if that's also `--out`.
- A name or value that ends in `#` is written in quotes, in the drawing and in the report.
- A `#` straight after a closing quote begins a comment, as in `suffixes "-A"# note`. In a drawing,
  it needs a space after it like any other, so `sheet "Planta"#2` is refused.
- Comments aren't copied, and lines are written with LF.
- A drawing with several mistakes gets a message about just one. So one that's cut in the middle of
  a character is refused for not being UTF-8.
- A missing sheet, or a standard's missing review layer, is reported at line 1.
- A symbol that contains itself, an undeclared name and a repeated name or id are all refused.
