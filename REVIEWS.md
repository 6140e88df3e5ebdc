# Reviews

## 2027-01-08, at 3a64502
I found two small bugs, and neither involves a Portuguese letter. Nothing that I tried lost an object
from a whole export, moved one to other sheets, or crashed the program.

### Bugs
Each command is `tmp/main d -s s -o out`.

**1. A line type or color with `ß` is delivered under another spelling, with exit code 0.**

    d:  layer L
        object 1 line layer=L linetype=Maßlinie : 0,0
        sheet S
    s:  layer A
        review R
        rule -> A

- Right: `linetype=maßlinie`. NOTES.md says that a line type which an object sets itself "is left as
  it is", and is "written in lower case". A client whose line type is Maßlinie may have no masslinie.
- Got: `linetype=masslinie` in the drawing, and `linetype=masslinie (kept)` in the report.
- The client's own `layer A linetype=Maßlinie` is respelled too, and the report says nothing of it.
  Likewise `color=weiß` becomes `weiss`, and the micro sign (U+00B5) becomes a Greek mu (U+03BC).

**2. `?` doesn't match the one character `İ` (U+0130).**

    d:  layer İZOLASYON
        object 1 line layer=İZOLASYON : 0,0
        sheet S
    s:  layer A
        review R
        rule layer=?ZOLASYON -> A

- Right: the line goes to A, with exit code 0, as it does for ÍZOLASYON. README.md says that `?` is
  one character. Its exception is a letter whose capital is two letters, and İ is its own capital.
- Got: the line goes to R as "matches no rule", with exit code 1.
- `??ZOLASYON` and `I*` both match İZOLASYON, with exit code 0, though neither matches ÍZOLASYON.

### For the owner to decide
These follow the documents, but could hurt. All exit with 0, apart from the fourth.

1. **Which symbol gets an unaccented name can change between deliveries.** SOFÁ is delivered as SOFA,
   until a revision also places SOFA, and then it's SOFA_2. AVÔ and AVÓ swap AVO and AVO_2 if their
   definitions swap places. A client who combines two deliveries may get the wrong symbol. Only
   "Renamed symbols" shows it. This bears on the open question in NOTES.md.
2. **A comment that touches a pattern can switch a status off.** With
   `status layer=*DEM#demolir -> -D`, a wall on DEM goes to the plain layer, as if it stayed. The
   report doesn't say that a line matched nothing. You accepted `#` inside a word, but before there
   were statuses. `suffixes -A#demolição` still gives the layer A-WALL-A#demolição.
3. **A sheet's name with ` #` and no quotes loses the layers that it hides.** `sheet Planta #2 hides=DIV`
   is read as `sheet Planta` and a comment. So DIV is merged with the walls and shows on that sheet,
   while the report says that all is as before. Does the exporter always quote such names?
4. **The review layer's numbers can look like a status.** With statuses -1 and -2 for phases, and no
   neutral suffix left, an unclassified object of phase -1 went to REVISAR-2. It's listed for review.
5. **Limits that you've accepted, which behave as described:**
   - An export that's cut between two sheets merges the layers that only the lost sheet kept apart.
     If the sheets come first, such a cut loses objects, and the report's count of sheets is right.
   - The suffix -D-1 puts walls that have no status on A-WALL-D-1.
   - The suffix -EXT-A puts A-WALL's objects on A-WALL-EXT-A, though A-WALL-EXT is declared.

### What I tried
- 12,000 random drawings and standards, against a separate model in Python. They had nested symbols,
  hidden layer 0, statuses, too few suffixes and names that collide without accents. The exit codes,
  the flattened drawings and the report's lists of objects and symbols all agreed, and each output
  could be read again.
- 8,000 copies of the example with stray quotes, marks and invisible characters. None crashed.
- By hand: accents, patterns, weights, odd bytes in geometry, and malformed `symbols` and `status` lines.
- Files: an input from a pipe, `--out` as a hard link to an input or as the file on standard input,
  a missing folder, and a full disk for the report. 60 kills each left the old output or the whole new one.
- Size: 50,000 symbols with 2,000 rules (10 s), 10,000 `symbol=` rules (7 s), 1,000 sheets (2 s), and
  a symbol of 100,000 objects that needs 30 versions (12 s, 2 GB). I didn't rerun the three slow
  cases in README.md, which you've accepted.
