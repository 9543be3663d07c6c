#!/bin/sh
# Previews one pack of 30,000 images in 2,500 materials, and then copies a tenth as many.
# Last, previews another 30,000, where half of the variants have an image in doubt.
set -eu

make_pack() {
  mkdir -p "$1/Pack"
  awk -v count="$2" 'BEGIN {
    split("BaseColor Gloss Normal", maps)
    for (material = 1; material <= count; material++)
      for (map = 1; map <= 3; map++)
        for (side = 1024; side <= 2048; side *= 2)
          for (tile = 1001; tile <= 1024; tile += 23)
            printf "Pack/Rough_Metal%04d_%s_%d.%d.png,%d,%d\n", material, maps[map], side, tile, side, side
  }' > "$1.csv"
  cut -d, -f1 "$1.csv" | (cd "$1" && xargs touch)
}

make_pack large 2500
"$PROGRAM" large lib --sizes large.csv > out
grep -qx "Materials: 2500 complete, 0 incomplete." out
grep -qx "Images: 30000 to copy, 0 already filed, 0 unfiled." out

make_pack small 250
"$PROGRAM" small lib --sizes small.csv --copy > out
grep -qx "Images: 3000 copied, 0 already filed, 0 unfiled." out
test -f lib/pack/rough-metal0250/rough-metal0250_glossiness_1k.1024.png

mkdir -p doubts/Pack
awk 'BEGIN {
  split("Color Normal_Non-Color Refl_Gloss Color_Dry Color_Wet Roughness_Wet_Inverted", maps)
  for (material = 1; material <= 5000; material++)
    for (map = 1; map <= 6; map++)
      printf "Pack/Oak%05d_%s.png,2048,2048\n", material, maps[map]
}' > doubts.csv
cut -d, -f1 doubts.csv | while read -r path; do : > "doubts/$path"; done
status=0
"$PROGRAM" doubts lib --sizes doubts.csv > out || status=$?
test "$status" = 1
grep -qx "Materials: 10000 complete, 5000 incomplete." out
