#!/bin/sh
# Runs the built program, $PROGRAM, on a house of 50,000 lines that's inserted on 2,000 lots.
set -eu
printf 'layer A\nreview R\nrule -> A\n' > standard

# The arguments are a name for the files, the lines' layer, and how many layers the inserts are on.
convert() {
  awk -v layer="$2" -v used="$3" 'BEGIN {
    print "layer ALV\nlayer RED color=red\nsymbol CASA"
    for (o = 0; o < 50000; o++) printf "object %d line layer=%s : %d,0\n", o, layer, o
    print "end"
    for (l = 0; l < 2000; l++)
      printf "layer LOTE%04d\ninsert %d CASA layer=LOTE%04d :\n", l, l, l % used
    for (s = 0; s < 100; s++) print "sheet F" s
  }' > "$1.drawing"
  (ulimit -t 10; "$PROGRAM" "$1.drawing" -s standard -o "$1.out" > "$1.report") ||
    { echo "lines on $2, inserted on $3 layers, failed or took over 10 seconds"; exit 1; }
}

# The results are those with every insert on one layer, except that the report lists the others.
for layer in ALV 0 RED; do
  convert one "$layer" 1
  convert many "$layer" 2000
  cmp one.out many.out
  grep -v '^ *LOTE0*[1-9]' many.report | cmp - one.report
  [ "$(grep -c LOTE many.report)" = 2000 ]
done
