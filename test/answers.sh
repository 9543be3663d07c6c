#!/bin/sh
# Previews 100,000 images with a hundred rows of answers, of which only the last four apply.
# Then adds a hundred rename rows, the last of which makes rivals of 10,000 materials.
set -eu

mkdir -p in/Pack/Previews
awk 'BEGIN {
  split("Oak%05d Oak%05d_Relief Oak%05d_g100 Oak%05d_AO Previews/Oak%05d", stems)
  for (material = 1; material <= 20000; material++)
    for (stem = 1; stem <= 5; stem++)
      printf "Pack/" stems[stem] "_2K.png,2048,2048\n", material
}' > sizes.csv
cut -d, -f1 sizes.csv | while read -r path; do : > "in/$path"; done
awk 'BEGIN {
  for (row = 1; row <= 48; row++) printf "*/*Elm%d*,,skip\nPack/*.png,Oak_Old%d,mask\n", row, row
  print "*/Previews/*,,skip\n*,Relief,height\n*,g100,glossiness\n*,,color"
}' > answers.csv

"$PROGRAM" in lib --sizes sizes.csv --answers answers.csv > out
grep -qx "Materials: 20000 complete, 0 incomplete." out
grep -qx "Images: 80000 to copy, 0 already filed, 0 unfiled, 20000 skipped." out
grep -qx "Unused answers, by line: 1, 2, .*, 95, 96." out

awk 'BEGIN {
  for (row = 1; row <= 98; row++) printf "*/oak%05d,Elm %d,rename\n", row, row
  print "pack/oak00001,Ash,rename\npack/oak1*,Yew,rename"
}' >> answers.csv
status=0
"$PROGRAM" in lib --sizes sizes.csv --answers answers.csv > out || status=$?
test "$status" = 1
grep -qx "pack/elm-98/  complete" out
grep -qx "Materials: 10000 complete, 0 incomplete." out
grep -qx "Images: 40000 to copy, 0 already filed, 40000 unfiled, 20000 skipped." out
grep -qx "Unused answers, by line: 1, 2, .*, 95, 96, 199." out
