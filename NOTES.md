# Notes

## Open questions
None.

## Rules that must always hold
1. Every sheet shows exactly the same objects after conversion.
2. No object's geometry is touched.
3. Every object prints in the same color, line type and weight, however deep in symbols it lies. A
   color or line type is delivered with its own letters, in lower case.
4. Objects share a layer only if they're visible on the same sheets.
5. Anything that has conflicting rules, no rule or conflicting status lines goes to a review layer
   and is listed. Any other object's layer is its rule's layer, then its status if it has one, then
   at most one neutral suffix. Sheets and other objects can change only that last part, and it never
   shares a layer with an object whose status differs.
6. Apart from review layers, I deliver only the client's layers and their status layers, with
   suffixes that it permits.
7. My own files are never overwritten, and a failed run never leaves half a drawing.
8. An export that stops in the middle of a line, or before its first sheet, is never converted.
9. Any drawing that the program writes, it can read again, with the same names.
10. With `symbols unaccented`, no delivered symbol's name has an accent on a letter from A to Z.
11. Spaces around a client's layer's name never change where an object goes.

## Other rules
### Layers
- An insert is classified like any object, and so is each object inside it, separately.
- Only layers that are used are written, and layer 0.
- A layer's plain name goes to the objects that are on the most sheets, and the rest take neutral
  suffixes in the standard's order. Layers choose in the standard's order, and the review layer last.
  Each skips a suffix that would spell another of the standard's layers or a name that's already
  given, and leaves a name to a later layer that would otherwise run short, if it can take another.
  So a neutral suffix has no meaning, and can change when the sheets do.
- A status layer that isn't declared comes straight after its plain layer and that layer's splits,
  in the order of the statuses' first lines.
- Spaces that begin a status are ignored when it's compared with another or with a suffix, but a
  layer's name keeps those of its first line. A conflict lists each line with that spelling too.

### Styles
- The firm's line styles win. A color, line type or weight that an object sets itself, or sets to
  `byblock`, is left as it is. One that came from its layer becomes `byblock` or a value if the new
  layer's differs.
- An override is reported as `added` if the conversion made it, `kept` if the object had it, and
  `inherited` if the object was already `byblock`.
- Colors and line types are compared as they're written, in lower case, so `1` isn't `red`. They're
  in Unicode's composed form (NFC), so an accent that's a separate character is joined to its letter.
  A Σ that ends a word becomes ς.

### Symbols
- Each insert takes the first version of its symbol that can serve it too, or else a new copy, so the
  same inserts can give two versions in one order and three in another. Inner symbols are settled
  first, and a version has to name the same copies of them. So a symbol that holds a copied one may be
  copied though its first version would serve.
- A symbol that needs a number takes the next free one, as in PORTA_2 and PORTA_3. Numbers skip names
  in use, even by an unused symbol, and with `symbols unaccented` those count without their accents.
  Where delivered symbols would share a name without accents, the one that never had any keeps it, or
  else the first that's written. Each other takes a number, and its own copies follow that name:
  SOFA_2, SOFA_2_2. An unused SOFA doesn't stop SOFÁ from becoming SOFA.
- An accent is any visible mark that Unicode sets on a letter without taking space, so Ü, Å and Č
  lose theirs too. One that stands by itself, such as ´ or ~, stays, and so does one on any other
  letter, as in Ǿ or й.

### Reading
- A standard has just one review layer, which no rule can name, and can't declare layer 0.
- A symbol that contains itself, an undeclared name and a repeated name or id are all refused. So a
  rule that names an undeclared status layer is refused for naming a layer that isn't there.
- `unaccented` is a keyword, like `symbols`, so it's refused in capitals.
- A `#` straight after a closing quote begins a comment, as in `suffixes "-A"# note`. In a drawing,
  it needs a space after it like any other, so `sheet "Planta"#2` is refused. A name or value that
  ends in `#` is written in quotes, in the drawing and in the report.
- A drawing with several mistakes gets a message about just one. So one that's cut in the middle of
  a character is refused for not being UTF-8.
- A missing sheet, or a standard's missing review layer, is reported at line 1.

### Writing
- Comments aren't copied, and lines are written with LF.
- In the report's lists of objects, an id or a symbol that has a slash is quoted, as in `"P1/2"/7`.
  In its lists of sheets, `-` means none, and a sheet of that name is quoted.
