# relayer

Remaps a drawing's layers onto a client's standard, so that every sheet still prints the same.
Layers are merged where they can be, and split with the client's permitted suffixes where merging
would change a sheet.

    stet build -o tmp/relayer
    tmp/relayer example/casa.drawing --standard example/client.standard --out tmp/casa.drawing

That writes [the remapped drawing](example/casa-client.drawing) and prints
[a report](example/casa.report) of the new layers, conflicts, unclassified objects, style overrides
and duplicated symbols. There, `PORTA/1` means object 1 of the symbol PORTA. It exits with 1, since
two of the example's objects need review.

| Exit code | Meaning |
|-|-|
| 0 | The drawing was written, and every object is on a client's layer. |
| 1 | The drawing was written, but some objects are on the review layer. |
| 2 | An argument or an input is wrong. Nothing was written. |
| 3 | A layer needs more suffixes than the standard permits. Nothing was written. |
| 4 | The drawing or the report couldn't be written. |

## The files
Both inputs are UTF-8, with a statement on each line, in any order. `#` begins a comment. Put a name
in double quotes if it has a space or any of `= ! , : "`, or begins with `#`, and double a quote
inside it. Case doesn't matter in names and values, apart from object ids.

### The drawing

    layer PORTAS color=green linetype=continuous weight=0.25
    symbol PORTA
      object 1 arc layer=0 color=byblock : 0,0 r=80
    end
    insert 2 PORTA layer=PORTAS color=red : at 200,100
    object 3 text layer=PORTAS : 0,0 "Cozinha"
    sheet "Planta de forro" hides=PORTAS

- An `object` has an id and any word as its kind. An `insert` has an id and the symbol that it
  places. Ids are unique within a symbol, and within the drawing. Symbols can insert other symbols.
- All that follows the colon is geometry, which is copied byte for byte.
- A layer is `white`, `continuous` and of `default` weight unless it says otherwise. A weight is in
  millimeters, with up to two decimals after a point.
- An object's `color`, `linetype` and `weight` can each be a value, `bylayer` (the default) or
  `byblock`, which takes its insert's. Outside a symbol, `byblock` gives the defaults above.
- Inside a symbol, an object on layer `0` takes its insert's layer. Layer 0 needn't be declared.
- A sheet shows an object unless it hides the object's layer, or that of any insert around it.

### The standard

    layer A-DOOR color=green
    layer A-ANNO color=cyan
    review REVISAR color=magenta
    suffixes -A -B
    rule layer=PORTA*,JANELA* kind!=text -> A-DOOR
    rule kind=text -> A-ANNO

A rule matches when all its conditions hold. `KEY=A,B` holds if either pattern matches, and
`KEY!=A,B` if neither does. In a pattern, `*` is any text, `?` is one character, and `\` makes the
next one literal.

| Key | Is compared with |
|-|-|
| `layer` | the object's layer, after inheritance |
| `color`, `linetype`, `weight` | how it prints, after inheritance. A weight takes no wildcards. |
| `kind` | its kind, which is `insert` for an insert |
| `symbol` | the symbol that it inserts, and each one that it lies in, at any depth |

No rule outranks another. An object goes to the review layer if its rules name different layers, or
if it has none.

## What's proved
These are proved of single steps, for every input:
- An object's layer, sheets and style follow from its insert's as described above.
- An object is assigned to a client's layer exactly when some rule matches it and all that do agree.
  Otherwise it's assigned to the review layer. Whether a rule matches is only tested.
- Groups of objects that are on different sheets never get the same layer name, even ignoring case.
  Apart from review layers, each name is the assigned layer's, plain or with a permitted suffix.
- A rewritten object keeps its id and geometry. It prints in the same style on the same sheets,
  provided that its insert and its new layer are as planned.

**Checked on every run:** that the steps add up. Before anything is saved, the new text is read back
and compared with the original through every nested symbol: the same objects, geometry, styles and
sheets, and no layer shared by objects on different sheets. A difference would stop the program.
It's proved that the text which is saved has passed that check.

**Only tested:** reading the files, that the right objects end up on each layer and in the report,
that a drawing is refused only when its suffixes run out, and that inputs are never overwritten or
the output half written. Generated drawings are compared with a slow model that flattens them.

A drawing of a million objects (73 MB) took about 10 seconds and 1.2 GB of memory.
