#!/bin/sh
# Runs the built program on a real disk, with links and odd names, and then runs it again.
set -eu

expect_exit() {
  expected_code=$1
  shift
  code=0
  "$@" > out 2> err || code=$?
  if [ "$code" != "$expected_code" ]; then
    echo "$*: expected exit code $expected_code, but got $code: $(cat out err)"
    exit 1
  fi
}

expect_text() {
  grep -qF -- "$1" out || { echo "expected '$1', but got: $(cat out)"; exit 1; }
}

add_image() {
  printf '%s' "$1" > "in/$1"
  printf '"%s",2048,2048\n' "$1" >> sizes.csv
}

mkdir -p "in/Acme, Inc/2K"
add_image "Acme, Inc/2K/Oak_COL.jpeg"
add_image "Acme, Inc/2K/Oak_GLOSS.png"
add_image "Acme, Inc/2K/Oak_NRM.png"
head -c 3000000 /dev/urandom > "in/Acme, Inc/2K/Oak_NRM.png"

expect_exit 0 "$PROGRAM" in lib --sizes sizes.csv
test ! -e lib

expect_exit 0 "$PROGRAM" in lib --sizes sizes.csv --copy
cmp "in/Acme, Inc/2K/Oak_COL.jpeg" lib/acme-inc/oak/oak_color_2k.jpg
cmp "in/Acme, Inc/2K/Oak_GLOSS.png" lib/acme-inc/oak/oak_glossiness_2k.png
cmp "in/Acme, Inc/2K/Oak_NRM.png" lib/acme-inc/oak/oak_normal_2k.png
test "$(ls -A lib/acme-inc/oak | wc -l)" -eq 3

expect_exit 0 "$PROGRAM" in lib --sizes sizes.csv --copy
expect_text "0 copied, 3 already filed, 0 unfiled"

# A difference in the last byte of a large image is noticed, and the library's image is kept.
printf a >> "in/Acme, Inc/2K/Oak_NRM.png"
printf b >> lib/acme-inc/oak/oak_normal_2k.png
expect_exit 1 "$PROGRAM" in lib --sizes sizes.csv --copy
expect_text "the library has a different image, oak_normal_2k.png"
test "$(tail -c 1 lib/acme-inc/oak/oak_normal_2k.png)" = b

# A link in the library counts as the image that it leads to, unless it's broken or leads outside.
color=lib/acme-inc/oak/oak_color_2k.jpg
for target in oak_normal_2k.png "$PWD/lib/acme-inc/oak/oak_normal_2k.png"; do
  ln -sf "$target" "$color"
  expect_exit 1 "$PROGRAM" in lib --sizes sizes.csv --copy
  expect_text "acme-inc/oak/  complete"
done
for target in gone.jpg oak_color_2k.jpg ../../../gone.jpg ../../../sizes.csv; do
  rm "$color"
  ln -s "$target" "$color"
  expect_exit 1 "$PROGRAM" in lib --sizes sizes.csv --copy
  expect_text "missing at 2k: color"
  test "$(readlink "$color")" = "$target"
done
rm "$color"
cp "in/Acme, Inc/2K/Oak_COL.jpeg" "$color"

# Links and pipes are reported and never opened, and a name can't send escapes to the terminal.
ln -s ../sizes.csv in/elm_color.png
mkfifo in/elm_normal.png
add_image "$(printf 'ash\033[2J_color.png')"
add_image "$(printf 'ch\352ne_color.png')"
expect_exit 1 "$PROGRAM" in lib --sizes sizes.csv --copy
expect_text "elm_color.png: it's a link or a device"
expect_text "elm_normal.png: it's a link or a device"
expect_text "2 copied"
if grep -q "$(printf '\033')" out; then echo "an escape was printed"; exit 1; fi

# A name that isn't UTF-8 keeps its bytes, and is found again.
test -f "$(printf 'lib/in/ch\352ne/ch\352ne_color_2k.png')"
expect_exit 1 "$PROGRAM" in lib --sizes sizes.csv --copy
expect_text "0 copied, 4 already filed"

# A link can't hide that the library is inside the source.
ln -s in alias
expect_exit 2 "$PROGRAM" in alias/lib --sizes sizes.csv --copy
test ! -e in/lib
