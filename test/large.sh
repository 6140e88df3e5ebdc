#!/bin/sh
# Runs the built program, $PROGRAM, on three drawings: a large one, a deeply nested one, with and
# without a status to inherit, and one whose many symbols differ only in their accents.
# The optional argument is the number of objects in the large one.
set -eu
count=${1:-100000}

# Converts NAME.drawing to NAME.out, and saves the report. The arguments after the name are lines
# for this run's standard, besides the 20 layers, their rules and the 30 suffixes that each run has.
convert() {
  name=$1
  shift
  awk 'BEGIN {
    print "review REVISAR"
    for (n = 0; n < 30; n++) print "suffixes -" n
    for (l = 0; l < 20; l++)
      printf "layer A%d color=%d\nrule layer=CAMADA-%d-* -> A%d\n", l, l % 7, l, l
  }' > standard
  for line in "$@"; do echo "$line" >> standard; done
  "$PROGRAM" "$name.drawing" -s standard -o "$name.out" > report
}

# 400 layers go onto 20, over 60 sheets. Symbols are nested four deep.
awk -v count="$count" 'BEGIN {
  for (l = 0; l < 400; l++) printf "layer CAMADA-%d-%d color=%d\n", l % 20, l, l % 7
  for (s = 0; s < 500; s++) {
    printf "symbol BLOCO%d\n", s
    for (o = 0; o < 20; o++) printf "object %d line layer=0 : %d,0 0,%d\n", o, o, s
    print "object tag text layer=CAMADA-0-0 : 0,0"
    if (s % 4) printf "insert inner BLOCO%d layer=0 color=byblock : at 0,0\n", s - 1
    print "end"
  }
  for (o = 0; o < count; o++) {
    l = (o * 7 + int(o / 10000)) % 400
    what = o % 10 ? "object " o " line" : "insert " o " BLOCO" int(o / 10) % 500
    printf "%s layer=CAMADA-%d-%d : %d.125,10.5 20.25,%d.75\n", what, l % 20, l, o, o
  }
  for (s = 0; s < 60; s++) {
    printf "sheet F%d hides=0", s
    for (l = 0; l < 400; l++) if (l % 9 == s % 9) printf ",CAMADA-%d-%d", l % 20, l
    print ""
  }
}' > large.drawing
convert large
grep -q '^Checked 60 sheets' report

# The geometry of the drawing's own objects is the same, byte for byte and in order.
grep -E '^(object|insert)' large.drawing | tail -n "$count" | cut -d: -f2 > before
grep -E '^(object|insert)' large.out | cut -d: -f2 > after
cmp before after

# Each level doubles the one below, so this has 2^50,000 lines if it's flattened.
awk 'BEGIN {
  print "layer CAMADA-0-0\ninsert 1 S50000 layer=CAMADA-0-0 :"
  for (s = 50000; s > 0; s--) {
    printf "symbol S%d\ninsert 1 S%d layer=0 :\ninsert 2 S%d layer=0 :\nend\n", s, s - 1, s - 1
  }
  print "symbol S0\nobject 1 line layer=0 : 0,0 1,1\nend\nsheet F0"
}' > deep.drawing
convert deep
[ "$(grep -c '^symbol' deep.out)" = 50001 ]

# Only the outermost insert matches this status line, and the innermost line inherits its status.
convert deep 'status symbol!=S49999 -> -D'
[ "$(grep '^layer' deep.out | cut -d' ' -f2 | tr '\n' ' ')" = '0 A0-D ' ]

# 20,000 nested symbols differ only in their accents, and the outermost has none. They all have a
# status too, since none is named S49999.
awk 'function name(n,    text, at) {
  for (at = 0; at < 15; at++) { text = text (n % 2 ? "Ã" : "A"); n = int(n / 2) }
  return text
}
BEGIN {
  printf "layer CAMADA-0-0\ninsert 1 %s layer=CAMADA-0-0 :\n", name(0)
  for (s = 0; s < 19999; s++) printf "symbol %s\ninsert 1 %s layer=0 :\nend\n", name(s), name(s + 1)
  printf "symbol %s\nend\nsheet F0\n", name(19999)
}' > alike.drawing
convert alike 'symbols unaccented' 'status symbol!=S49999 -> -D'
[ "$(grep -cE '^symbol A{15}(_[0-9]+)?$' alike.out)" = 20000 ]
grep -qE '^insert 1 A{15} ' alike.out
[ "$(grep -cE '  A{15}_[0-9]+$' report)" = 19999 ]
