# Reviews

## 2027-01-08, at 3a64502
I found two small bugs, and neither involves a Portuguese letter. Nothing that I tried lost an object
from a whole export, moved one to other sheets, or crashed the program.

### Bugs
Each command is `tmp/main d -s s -o out`.

**1. A line type or color with `ß` is delivered under another spelling, with exit code 0.**

    d:  layer L
        object 1 line layer=L linetype=Maßlinie : 0,0
        sheet S
    s:  layer A
        review R
        rule -> A

- Right: `linetype=maßlinie`. NOTES.md says that a line type which an object sets itself "is left as
  it is", and is "written in lower case". A client whose line type is Maßlinie may have no masslinie.
- Got: `linetype=masslinie` in the drawing, and `linetype=masslinie (kept)` in the report.
- The client's own `layer A linetype=Maßlinie` is respelled too, and the report says nothing of it.
  Likewise `color=weiß` becomes `weiss`, and the micro sign (U+00B5) becomes a Greek mu (U+03BC).

**2. `?` doesn't match the one character `İ` (U+0130).**

    d:  layer İZOLASYON
        object 1 line layer=İZOLASYON : 0,0
        sheet S
    s:  layer A
        review R
        rule layer=?ZOLASYON -> A

- Right: the line goes to A, with exit code 0, as it does for ÍZOLASYON. README.md says that `?` is
  one character. Its exception is a letter whose capital is two letters, and İ is its own capital.
- Got: the line goes to R as "matches no rule", with exit code 1.
- `??ZOLASYON` and `I*` both match İZOLASYON, with exit code 0, though neither matches ÍZOLASYON.

### For the owner to decide
These follow the documents, but could hurt. All exit with 0, apart from the fourth.

1. **Which symbol gets an unaccented name can change between deliveries.** SOFÁ is delivered as SOFA,
   until a revision also places SOFA, and then it's SOFA_2. AVÔ and AVÓ swap AVO and AVO_2 if their
   definitions swap places. A client who combines two deliveries may get the wrong symbol. Only
   "Renamed symbols" shows it. This bears on the open question in NOTES.md.
2. **A comment that touches a pattern can switch a status off.** With
   `status layer=*DEM#demolir -> -D`, a wall on DEM goes to the plain layer, as if it stayed. The
   report doesn't say that a line matched nothing. You accepted `#` inside a word, but before there
   were statuses. `suffixes -A#demolição` still gives the layer A-WALL-A#demolição.
3. **A sheet's name with ` #` and no quotes loses the layers that it hides.** `sheet Planta #2 hides=DIV`
   is read as `sheet Planta` and a comment. So DIV is merged with the walls and shows on that sheet,
   while the report says that all is as before. Does the exporter always quote such names?
4. **The review layer's numbers can look like a status.** With statuses -1 and -2 for phases, and no
   neutral suffix left, an unclassified object of phase -1 went to REVISAR-2. It's listed for review.
5. **Limits that you've accepted, which behave as described:**
   - An export that's cut between two sheets merges the layers that only the lost sheet kept apart.
     If the sheets come first, such a cut loses objects, and the report's count of sheets is right.
   - The suffix -D-1 puts walls that have no status on A-WALL-D-1.
   - The suffix -EXT-A puts A-WALL's objects on A-WALL-EXT-A, though A-WALL-EXT is declared.

### What I tried
- 12,000 random drawings and standards, against a separate model in Python. They had nested symbols,
  hidden layer 0, statuses, too few suffixes and names that collide without accents. The exit codes,
  the flattened drawings and the report's lists of objects and symbols all agreed, and each output
  could be read again.
- 8,000 copies of the example with stray quotes, marks and invisible characters. None crashed.
- By hand: accents, patterns, weights, odd bytes in geometry, and malformed `symbols` and `status` lines.
- Files: an input from a pipe, `--out` as a hard link to an input or as the file on standard input,
  a missing folder, and a full disk for the report. 60 kills each left the old output or the whole new one.
- Size: 50,000 symbols with 2,000 rules (10 s), 10,000 `symbol=` rules (7 s), 1,000 sheets (2 s), and
  a symbol of 100,000 objects that needs 30 versions (12 s, 2 GB). I didn't rerun the three slow
  cases in README.md, which you've accepted.

## 2027-01-08, a second review, at d711747
I looked where the review above didn't, and found two more bugs, both on unusual input. Nothing that
I tried crashed the program, or changed a sheet of an export that has the quotes README.md asks for.

### Bugs
Each command is `tmp/main d -s s -o out`.

**1. A large symbol that's inserted on many layers takes nearly two minutes, for a 1.8 MB drawing.**
This is an estate of one house, with a layer for each lot.

    d:  awk 'BEGIN { print "layer ALV\nsymbol CASA"
          for (i = 0; i < 50000; i++) print "object", i, "line layer=ALV : 0,0"
          print "end"
          for (i = 0; i < 2000; i++) print "layer LOTE" i "\ninsert", i, "CASA layer=LOTE" i, ": 0,0"
          for (i = 0; i < 100; i++) print "sheet F" i }' > d
    s:  layer A
        review R
        rule -> A

- Right: seconds at most. No layer is split and no symbol is copied, so it's none of the three slow
  cases in README.md. With every insert on LOTE0, it takes 0.2 s and 49 MB to write the same `out`.
- Got: the right drawing, after 103 s and 1.1 GB. A house of 20,000 lines on 500 lots took 9 s.
- Inserts in many colors are slow too. With 50,000 `byblock` lines, inserted in 255 colors on each of
  10 layers, I stopped it at 100 s.

**2. A space at the end of a client's layer's name puts objects on a layer that the client lacks.**

    d:  layer DEM
        object 1 line layer=DEM : 0,0
        sheet S
    s:  layer "A-WALL "
        layer A-WALL-D color=yellow
        review R
        rule -> A-WALL
        status layer=DEM -> -D

- Right: the line goes to the declared, yellow A-WALL-D, as it does with `layer A-WALL`. README.md
  says that spaces at either end of a name don't matter, and the rule does find the layer without it.
  NOTES.md's exception is only for a status's own spaces.
- Got: it goes to a new, white layer `"A-WALL -D"`, with exit code 0.
- An added `rule layer=X -> A-WALL-D` is accepted too. Without the space, it's refused.

### For the owner to decide
All exit with 0, apart from the last.

1. **Of two standards, the first is ignored without a word.** With `-s extra -s client`, the statuses
   and `symbols unaccented` in `extra` do nothing, so walls to demolish go to the plain layer. The
   first file needn't even exist. Should a repeated option be refused?
2. **A slip in a status line is silent,** since having no status is no reason for review.
   - `status color=255,255,0 -> -D`, without quotes, is three patterns. The wall of color
     `"255,255,0"` got no status, and one of color 255 was marked for demolition.
   - `status layer=*-DEM layer=*-DEMOLIR -> -D` can never match, and is accepted.
   - A pasted zero-width space (U+200B) after `*-DEM` switches the line off. In `suffixes`, one after
     -D gets past the refusal, and walls that stay go to a layer that looks just like the status's.
3. **A status for "all the rest" stops inheritance.** Beside `status layer=*-DEM -> -D`, the line
   `status layer!=*-DEM -> -E` marks the tag in a door to demolish as existing, if it's on TEXTOS.
4. **A name with a colon and a space, and no quotes, is cut there.** `color=RAL: 9010 weight=0.5 : 0`
   is delivered as `color=ral`, with the rest as geometry, though `RAL:9010` is refused. An object with
   `layer=TEXTO: COTAS` is put on TEXTO, if there is one, and shows on its sheets. Does the exporter
   always quote these?
5. **A symbol can be copied though its first version would serve.** PORTA holds MAÇANETA, all on
   layer 0, and is inserted on a yellow layer and then a green one, which both go to a green layer.
   There are no copies. Add one blue MAÇANETA on the green layer, and there's a PORTA_2 as well as the
   needed MAÇANETA_2. You accepted extra copies, but NOTES.md says "when no version so far can serve".
6. **The report can be far larger than the drawing.** The house of 20,000 lines on 500 lots (0.7 MB),
   drawn on layer 0 and sent to a layer of another color, gave 109 MB of style overrides.
7. **The message for too few suffixes can leave out the layers at fault.** For a tag on T, in doors on
   P1 and P2 that different sheets hide, both groups are "from" T. It names neither P1, P2 nor the door.

### What I tried
- 1,980 patterns against 5,175 names each, with escapes and characters of one to four bytes, joined
  and apart. All agreed with Python's regular expressions.
- Each of Unicode 14's 144,697 characters in a color, a line type, an id, geometry and an unaccented
  symbol's name. None failed the audit. Only blank values, line separators and direction marks were
  refused.
- 3,000 random drawings, with standards whose layers compete for suffixed names. Shuffling the
  drawing's statements, CR LF, and shuffling, doubling and respelling the rules changed no object's
  layer. Each output came back unchanged through a standard of its own layers. In all 384 shortages,
  the largest number of suffixes that the message asked for was enough, and one fewer wasn't.
- About 40 command lines: roundabout paths to an input, dangling links, long and Latin-1 file names,
  closed standard streams, a limit on file size, and the program piped into itself. No input changed.
- Size, each in about 10 s or less: a million objects on 500 sheets, 20,000 layers on 500 sheets,
  300,000 colors, 100,000 status layers, 20,000 review layers, a rule that lists 20,000 symbols, a
  cycle of 100,000 symbols, and 200 MB of geometry on one line.
