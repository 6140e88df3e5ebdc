# relayer

An architecture firm draws on its own layers, but has to deliver on its client's. relayer is a
command that reads a text export of a drawing, moves each object to one of the client's layers by
rules that you write, and saves a new drawing in which every sheet still prints the same. It also
prints a report of what it did, and of what you have to look at.

## What the words mean
- An *object* is one thing that's drawn, such as a line, an arc or a text. Its *geometry* says where
  it is and what shape it has. Its *style* is its color, line type and weight.
- A *layer* is a named group of objects that are shown or hidden together. Each object is on one
  layer, and has that layer's style unless it has an *override*, which sets another.
- A *symbol* is a set of objects that's drawn once and used many times, such as a door. Some CAD
  programs call it a block.
- An *insert* is an object that places a symbol somewhere, in the drawing or in another symbol.
- A *sheet* is one printed page, such as the demolition plan. It shows the drawing with some layers
  hidden.
- The *standard* is a file that lists the client's layers, and your rules for what goes on each.

Several of your layers can be merged onto one of the client's. But objects that are on different
sheets can't share a layer, so the client's layer is then split by a *suffix* that the standard
permits, as A-WALL is into A-WALL and A-WALL-A. An object with a *status*, such as new or to
demolish, gets the client's own suffix for that. An object that the rules can't place goes to the
*review layer*, for a person to decide.

## Converting a drawing
From the top of this project, build the program and convert the example, which is a small renovation.

    stet build -o tmp/relayer
    tmp/relayer example/casa.drawing --standard example/client.standard --out tmp/casa.drawing

That writes [the new drawing](example/casa-client.drawing) to `--out`, where it replaces any file
that isn't one of the two inputs. It prints [a report](example/casa.report) and exits with 1, since
two objects went to the review layer, REVISAR. They're on different sheets, so that layer was split
like any other. These are the lines that need action:

    Conflicting rules:
      PAREDES -> REVISAR: text matches A-WALL (line 8), A-ANNO (line 10)
        16

    Unclassified objects:
      RASCUNHO -> REVISAR-A: spline matches no rule
        17

Object 16 is a text on the walls' layer, so two rules claim it, on lines 8 and 10 of
[the standard](example/client.standard). Narrow one of them. Here, add `kind!=text` before the arrow
on line 8. Object 17 is a sketch that no rule matches. Delete it from the drawing, or add a rule such
as `rule layer=RASCUNHO -> A-ANNO`. Then run the command again, and it exits with 0. Try this on a
copy of the standard, since the tests use the example.

The rest of the report is for you to check. It says which of your layers went to each new one, and which
objects have an override to keep their style. It lists the symbols that were copied because their
inserts needed different layers or styles inside, and those that were left out because the drawing
never places them. In its lists, `PORTA_2/1` means object 1 of the symbol PORTA_2.

| Exit code | Meaning |
|-|-|
| 0 | The drawing was written, and every object is on a client's layer. |
| 1 | The drawing was written, but some objects are on the review layer. |
| 2 | An argument or an input is wrong. Nothing was written. |
| 3 | A layer needs more suffixes than the standard permits, and the message says which objects can't share it. Nothing was written. |
| 4 | The drawing or the report couldn't be written. |

Read [the limits](#limits) before your first delivery, since some mistakes get no message.

## The files
Both inputs are UTF-8, with a statement on each line, in any order. A `#` after a space or at the
start of a line begins a comment. Put a name or a value in double quotes if it has a space of any
kind or one of `= ! , : "`, or begins or ends with `#`, and double a quote inside it. Case doesn't
matter in names, values and patterns, and nor do spaces at either end, apart from in object ids.

A word without quotes that ends in `#`, as in `suffixes -A# demolição`, is refused. A `#` in the
middle of a word is part of it, as in `AÇO#10`.

### The drawing
The export has this line format, which isn't DXF.

    layer PORTAS color=green linetype=continuous weight=0.25
    symbol PORTA
      object 1 arc layer=0 color=byblock : 0,0 r=80
    end
    insert 2 PORTA layer=PORTAS color=red : at 200,100
    object 3 text layer=PORTAS : 0,0 "Cozinha"
    sheet "Planta de forro" hides=PORTAS

- An `object` has an id and any word as its kind. An `insert` has an id and the symbol that it
  places. Ids are unique within a symbol, and within the drawing. Symbols can insert other symbols.
- All that follows the colon is geometry, which is copied byte for byte. Put a space or a closing
  quote before the colon, since `layer=A: 0,0` is refused as a name that lacks its quotes.
- A layer is `white`, `continuous` and of `default` weight unless it says otherwise. A weight is in
  millimeters, with up to two decimals after a point.
- An object's `color`, `linetype` and `weight` can each be a value, `bylayer` (the default) or
  `byblock`, which takes its insert's. Outside a symbol, `byblock` gives the defaults above.
- Colors and line types are delivered in lower case, with their own letters. So Maßlinie becomes
  `maßlinie`, and MASSLINIE is another line type, though a condition that matches one matches both.
- Inside a symbol, an object on layer `0` takes its insert's layer. Layer 0 needn't be declared.
- A sheet shows an object unless it hides the object's layer, or that of any insert around it.
- A comment that follows a statement needs a space, a tab or the line's end after its `#`. So
  `sheet Planta #2` is refused as a name that lacks its quotes.

An export that was cut short may have lost the sheets that keep layers apart. So a drawing is refused
if it has no sheet, or if its last line, even a comment, doesn't end with LF or CR LF. If yours
really has no sheets, add a line such as `sheet Modelo`.

### The standard
A `layer` line declares one of the client's layers, and the `review` line declares the review layer.
`suffixes` lists those that may split a layer. A `rule` sends objects to a layer, and a `status` line
gives them a status.

    layer A-DOOR color=green
    layer A-ANNO color=cyan
    review REVISAR color=magenta
    suffixes -A -B
    rule layer=PORTA*,JANELA* kind!=text -> A-DOOR
    rule kind=text -> A-ANNO
    status layer=*-DEM -> -D
    status layer=*-NOVA -> -N

The standard's last line needs no line feed. Spaces at either end of a layer's name are dropped, and
so are those that end a status or a suffix. Those that begin one stay, so `" B"` gives `"A-DOOR B"`.

A rule matches when all its conditions hold. `KEY=A,B` holds if either pattern matches, and
`KEY!=A,B` if neither does. In a pattern, `*` is any text, `?` is one character, and `\` makes the
next one literal. `weight=0,25` is refused, so write `0.25` for one weight, and `1.0,2.0` for two.

| Key | Is compared with |
|-|-|
| `layer` | the object's layer, after inheritance |
| `color`, `linetype`, `weight` | how it prints, after inheritance. A weight takes no wildcards. |
| `kind` | its kind, which is `insert` for an insert |
| `symbol` | the symbol that it inserts, and each one that it lies in, at any depth |

No rule outranks another. An object goes to the review layer if its rules name different layers, or
if it has none.

### Statuses
A `status` line has conditions, as a rule does, and names a suffix that means something to the
client. Those in `suffixes` are neutral, and only split. Several lines may name one status, and the
first gives its spelling.

- An object or an insert has the status lines that it matches. If it matches none, it takes its
  insert's, through any depth, even if that insert goes to review. So in the example, the tag in the
  door to demolish goes to A-ANNO-D. With no lines, it has no status.
- If its lines agree, it goes to its rule's layer followed by the status, whatever the sheets show.
- If they differ, it goes to the review layer, and they're listed under "Conflicting rules". But an
  object that its rules send to review is listed for those alone. The review layer takes no status.

Each layer that a rule names, followed by each status, is a *status layer*. It's one of the
standard's layers, used or not, so a neutral suffix is skipped where it would spell one. It has its
plain layer's style and comes after it, unless it's declared, as in `layer A-DOOR-D color=yellow`.
It's split like any layer, with the neutral suffix last: A-DOOR-D, A-DOOR-D-A.

A standard is refused if a status is also in `suffixes`, if a rule or the `review` line names a
status layer, or if two status layers would have one name, as A with -B-D and A-B with -D do. A
neutral suffix may begin with a status, as -DIV does with -D.

### Symbols without accents
For a client that rejects accents in symbols' names, add this line to the standard. Repeating it is
harmless, and any other line that begins with `symbols` is refused.

    symbols unaccented

- Each symbol is written and inserted under its name without accents. The letters A to Z lose any
  accent, cedilla or tilde, even one that's exported as a separate character, and keep their case:
  MAÇANETA becomes MACANETA, and Fogão becomes Fogao. All other characters stay, such as º, ² and Ø.
- Copies follow the new name, as in MACANETA_2.
- `symbol=` conditions still match your own names, accents and all.
- The report has the new names in its lists of objects and under VERSION, and yours under SYMBOL and
  after "insert of". It ends with "Renamed symbols", which has a row for each delivered symbol whose
  name changed, in the order that they're written, and none for further copies.

Two symbols are never merged. If the drawing places both SOFÁ and SOFA, then SOFA keeps its name,
and SOFÁ takes the next free number, as in SOFA_2. Of AVÔ and AVÓ, the first that's written becomes
AVO. "Renamed symbols" says which is which.

## Limits
In these cases the program can do something that you didn't mean, usually without saying so.

### On the command line
- If you repeat `--standard` or `--out`, the last one wins. Two standards are not combined.
- The report always goes to standard output, so it's lost or mixed with the drawing if that's also
  `--out`.

### In the drawing
- An export that's cut short exactly between two lines, after some sheet, looks whole, since it has
  no end marker. The report's first line says how many sheets were read, so check that number. If the
  sheets come first, though, a cut loses objects and leaves the number right.
- Some names that lack their quotes can't be told from good lines. `layer=TEXTO : COTAS` is read as
  the layer TEXTO and its geometry, and `sheet Planta # 2 hides=DIV` as the sheet Planta and a
  comment, so that it hides nothing. `hides=A,B` is read as two layers, even if there's one named
  `"A,B"`.

### In the standard
- A comment needs a space before it. `suffixes -A#demolição` has no comment, and permits the suffix
  `-A#demolição`.
- A status line that matches nothing is silent, and the objects that it was meant for are delivered
  without that status. This happens with a comment that touches its pattern, as in `*DEM#note`, with
  conditions that can't both hold, as in `layer=A layer=B`, and with a pasted zero-width space. So
  look for each status under "Layers" in the report.
- Without quotes, `color=255,255,0` is three patterns. It misses the color `"255,255,0"`, and matches
  the color 255.
- A status for all the rest, as in `status layer!=*-DEM -> -E`, stops inheritance. The tag in a door
  to demolish matches that line if it's on a layer such as TEXTOS, so it gets -E and not its door's -D.
- `?` counts İ as two characters. It does the same with a letter whose capital is two letters, as
  ß's is SS. Write `??` or `*` for one of these.

### In what's delivered
- A neutral suffix can look like a status. With the suffix -D-1, walls that have no status may be
  split onto A-WALL-D-1, which the client could read as walls to demolish.
- A suffixed name may be read in two ways. With the suffixes -EXT-A and -A, WALL-EXT-A may hold
  objects of WALL, though the client could take it for WALL-EXT's.
- The review layer takes numbers when the suffixes run out, and these can look like a status such as
  -2. REVISAR-2 says nothing about its objects' status.
- Symbols' numbers can change between deliveries. With `symbols unaccented`, SOFÁ is SOFA until a
  revision also places SOFA, and AVÔ and AVÓ swap names if their definitions swap places. So check
  "Renamed symbols" before the client combines two deliveries.
- The message for too few suffixes names the objects' own layers, and not those of the inserts around
  them. If a tag on T lies in doors on P1 and P2, which different sheets hide, it says that both
  groups are from T.

## What's proved, and what's only tested
The program is written in Stet, whose compiler can prove that a rule holds for every input. A test
only tries some inputs. `stet prove --thorough` checks the proofs, and
`stet test --thorough --scripts` runs the tests.

The proofs start from the drawing and the standard as the program read them. **Reading them is only
tested,** so a line that was skipped or misread would get past both the proofs and the audit below.

They cover every object that the drawing places, at any depth of symbols. Symbols that it never
places are left out of the new drawing. [src/placed.stet](src/placed.stet) says how an object prints,
and [src/guarantees.stet](src/guarantees.stet) states the rules in those terms.

### The converted drawing
Five rules are proved of the new drawing, before it's turned into text:
- It has the same sheets and objects. Each object keeps its id, kind and geometry, is on the same
  sheets, and prints in the same color, line type and weight.
- Each object is on the layer that its rules agree on, followed by its status if it has one, and
  then by at most one neutral suffix. It's on the review layer if its rules conflict, none matches or
  its status lines conflict. Conditions hold, and statuses are inherited, as described above.
- Objects share a layer only if they're on the same sheets. Outside review, their rules also name
  the same layer, and they have the same status.
- Apart from layer 0, each layer is one of the standard's and has its style. Its name may have a
  permitted suffix added, or a number if it's the review layer. That never turns it into the name of
  another of the standard's layers.
- With `symbols unaccented`, no symbol's name has an accent on a letter from A to Z. Which characters
  are accents or accented letters is only tested.

### The saved file
Writing the text isn't proved, so those five rules are checked on every run. The program reads its
text back and audits it, and stops without saving if the audit fails. It's proved that the audit only
passes a drawing that keeps all five, and that no other text is saved.

### The command
These are proved of the command as a whole:
- It loads the drawing and the standard, each in full, from the files that were named.
- It saves nothing unless the drawing's file ends with a line feed, and a sheet was read from it.
- It accepts no standard in which a status layer has the same name as another, as a rule's layer or
  as the review layer. For names that differ only in case, that's only tested.
- Its only change to any file is one save of `--out`, after it has found that this is neither input.
- After a run that saves the drawing and prints the report, it exits with 1 if some object has
  conflicting rules, no rule or conflicting status lines, and otherwise with 0. Exit code 1 has no
  other cause.
- With exit code 2 or 3, it hasn't tried to save anything. It exits with 3 just when the conversion
  gives up for lack of suffixes. That they really had run out is only tested.

### Only tested
These are tested, but not proved:
- Every line of each file is read as described above. That includes how colors and line types are
  spelled: they're put in lower case, with no letter respelled, before the proofs compare them.
- A pattern matches the names that it should. Stet's libraries do the wildcards and ignore the case,
  and the proofs take their answers as given.
- A word without quotes that ends in `#` is refused, and a refused input gets the right message and
  exit code.
- A status layer gets the right style and place in the order, and an unused one's name is kept free.
- A status that's also in `suffixes` is refused, and a good standard isn't.
- The report is right, and lists each object that's on the review layer.
- A good drawing is converted if there are enough suffixes, and a run ends without a crash.
- No layer is split without need, and layers and copies get the names that NOTES.md gives.
- A symbol's name loses nothing but its accents, takes a number only if it has to, and doesn't change
  without `symbols unaccented`.
- An override is only added where it's needed, which in a symbol means by some insert of it.
- A kill, a power cut or a failing disk never leaves half a drawing.

The tests compare generated drawings with a slow model, which writes out every insert in full and has
its own reader and writer. The drawings' names have quotes, accents and varied case, and collide with
suffixed layers, with copied symbols, and with each other once their accents are gone. The report has
to list just what the model expects.

## Time and memory
A drawing of a million objects (73 MB) took about 10 seconds and 1 GB of memory. A symbol of 50,000
lines that's inserted on 2,000 layers took 0.2 seconds, since objects that differ only in id and
geometry are handled together.

Five unusual kinds of drawing are much slower for their size, and no limit is set on them:
- The report lists a symbol's objects again for each override that they inherit. With 50,000
  `byblock` lines, inserted in 255 colors on each of 10 layers, it was 144 MB and took 2 seconds. With
  those lines on layer 0, it was 1.4 GB, and took 15 seconds and 4 GB.
- A symbol's objects that differ in kind, layer or style, or in the symbol that they insert, are still
  looked at for each layer and style that it's inserted in. 2,000 lines in 2,000 colors, inserted on
  2,000 layers, took 5 seconds.
- Nested symbols that each have a rule of their own are looked into once for each path, so that a
  conflict can list all its rules. 200 symbols, five deep, took 5 seconds and 370 MB. One rule that
  lists them all takes no time. Status lines are treated the same way.
- Each level of symbols can double the groups of objects that are on different sheets. With 18
  levels, it took 4 seconds and 500 MB to say that the suffixes ran out.
- Time grows with the square of one symbol's copies, and 4,000 took 4 seconds.
