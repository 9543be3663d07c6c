# Notes

README.md explains the terms, and gives most of the rules that a user needs.

## Rules that must always hold
1. An image is never relabeled as its opposite. My glossiness map never comes out as roughness, nor the
   reverse, however many words spell it and however short they are. A letter never turns a name that says
   Glossiness or Roughness into the other, unless I answer so. And no answer files an image as the
   opposite of what it's read as without answers. [README.md's limits on properties][properties] apply.
2. A set has at most one image for each property, tile and resolution, however often I run it.
3. Tile numbers stay exactly as they were, and a tile's folder gives the same tile whether it's directly
   inside the source or inside a pack. [README.md's limit on `1001_4K/`][tiles] applies.
4. Every image is in the report, as filed, unfiled or skipped. An ambiguous one stays unfiled, and I'm
   told why. A skipped one is never copied. README.md gives the ambiguous [properties] and
   [numbers][materials] that go unnoticed, and the [formats that don't count as images][input].
5. A set that lacks something is never shown as complete. That includes a tile that its images plainly
   name, whatever the list of dimensions says or leaves out. README.md's limits on [tiles], on
   [mixed materials][materials] and on [`Robot_Arm`][properties] apply.
6. My originals are never changed, nothing in my library is replaced, and a preview writes nothing.
7. Whatever I rename, a borrowed copy never takes a slot from an image of the variant's own, filed or
   waiting. That includes one that's unfiled because it's inverted, its answer is refused, or its property,
   a letter, a number or its tile is in doubt. [README.md's limits on borrowing][borrowing] apply.
8. Skipping an image never changes the property, material or tile that another is read as.
9. Renaming never changes an image's pack, property, resolution or tile.
10. Adding Raw or Linear to a name such as Rock_D never changes what any image is filed as.

[properties]: README.md#an-image-can-get-the-wrong-property
[unfiled]: README.md#a-clear-name-can-stay-unfiled
[materials]: README.md#different-materials-can-be-mixed
[tiles]: README.md#a-missing-tile-can-go-unnoticed
[borrowing]: README.md#a-variant-can-borrow-too-much-or-too-little
[input]: README.md#your-files-are-taken-as-they-are

## Other rules

### The source and its packs
- Hidden files, __MACOSX and files that aren't images are ignored. Links are reported, not followed, but
  their names count as those of images that the list holds back.
- A folder in the source that can't be read stops the run, since siblings decide what names mean.
- The source and the library can't be inside one another.
- Resolution and format labels are dropped from a pack's name, so Oak_1K-JPG and Oak_2K-PNG are one
  pack. That [can merge different packs][materials].
- Below a folder that's no pack, such as 1001/, no other folder is the pack either. Separators around
  its name don't count, so _Previews/ is no pack, but a leading zero does, so 0512/ is one.

### Materials' names
- Folders such as textures/ and 2K/ don't count as names. Other folders join the material's name, so
  Red/Brick and Blue/Brick stay apart. A folder such as Roughness/ gives its images' property.
- Names are lower case with hyphens. `.jpeg` becomes `.jpg` and `.tiff` becomes `.tif`. Bytes that
  aren't UTF-8 are kept as they are.
- Oak_Normal_LOD0 makes a material of its own, as does a tile above 1999.
- Raw, Linear, Tile and UDIM name no variant. If the property comes first, the words after it are the
  name, so Tile is only dropped if it stands alone with a tile, and the others only from the end.
- After the property, the color spaces `ACES - ACEScg`, `Utility - Raw`, `Utility - sRGB - Texture`,
  `Utility - Linear - sRGB` and `Non-Color` (or `Non-Colour`) name no variant, in any capitals and with
  any separators or none. Images that differ only in them compete for one slot. None of their words is
  ever the property, so Oak_Thickness_Non-Color gives no known property.
- Elsewhere a color space is part of the material's name. That includes where a folder gives the
  property, as in `Roughness/Robot_Utility - Raw.exr`.

### Properties
- src/vocabulary.stet has the spellings. Albedo and diffuse are both color, displacement is height, and
  reflection is specular. A packed image, such as ORM, keeps a packed name.
- An everyday word, such as metal, rough or gloss, is only a property if a sibling has a technical
  one, such as albedo, in the same place.
- A word that siblings show to be in a material's name is no property there, so Body_MTL_Thickness
  stays unfiled beside Body_MTL_Color and Body_MTL_Normal.
- Oak_AlbedoTransparency stays unfiled. So do Oak_COL_METALNESS and Oak_COL_SPECULAR together, and so
  do previews. README.md gives [a map that passes for one][unfiled].
- A name that ends in Color ID gives no known property, and says nothing about its siblings. A
  resolution, a tile, a color space or the word Map may follow, and any word for color counts, such as
  COL or Albedo.

### Opposites and inverted images
- The opposites are roughness and glossiness, opacity and transparency, height and depth, OpenGL and
  DirectX normals, and metallic-roughness and metallic-smoothness. A set may have both of a pair. A
  normal map with no stated convention is filed as plain `normal`.
- An image stays unfiled if the opposite of its property follows that property: as a word, at the end
  of a run-together finish (`Roughness/oak_reflgloss.png`), or as a folder (`Roughness/Gloss Maps/`).
- Any image but a color one stays unfiled if its name says that it's inverted, even in one word with a
  property or a phrase, as in `invroughness`.
- Inv, Invert, Inverted and Inverse also count in a pack's name, even one that's taken from the source's.
  Flip, Flipped, Reversed, Negative and Minus only count there if its folder is below a property's.
  README.md gives [the inverted images that are missed][properties].

### Phrases
- Reflection Color and Specular Color are specular, Reflection Roughness and Specular Roughness are
  roughness, and Reflection Glossiness is glossiness, where the shorter name (Oak) has a normal map
  and the longer one (Oak_Reflection) has none. A normal map counts even if it stays unfiled.
  Specular Glossiness and Spec Gloss are packed images.
- In those five phrases, Refl and Reflect count for Reflection, Spec for Specular, Col for Color, Rough
  for Roughness and Gloss for Glossiness, in any mix, spaced or run together. The longer name is taken
  as it's written, so for Water_Refl_Color it's Water_Refl.
- If Water_Specular has its own normal map, its Color beside its Roughness is ambiguous, and both stay
  unfiled.

### Single letters
- Letters count only where the material has an N, and are read by elimination, first within the
  material and then within its pack (src/letters.stet). For this, a number only tells two materials
  apart if it's below 100 or begins with 0, since another may be a resolution or a tile. README.md gives
  [the letters that this reads wrongly][properties].
- In a material with an N, Raw or Linear after a letter or a property makes no difference to how its
  images are read, whichever have them. D_Raw_Tin is still another material than D_Tin.
- Among the technical words that [keep a letter from being the property][unfiled] are Gloss Map, and a
  phrase or a finish that's run together (`reflcolor`, `coatglossiness`). The letter still informs its
  siblings. Dial_Glossiness_Rough stays unfiled too, if only letters such as Dial_Glossiness_N back its
  last word.

### Resolutions and tiles
- The resolution in a new name comes from the list: `2k` for exactly 2048 by 2048, and otherwise as
  in `2048x1024`.
- An image that the list holds back adds its tile to the sets that it would have joined, but no
  resolution.
- An unusual resolution, such as 5K, 3000 or 64x64, is part of the name unless the list agrees with
  it. If the list agrees for one of a material's images, it's the resolution in all their names, within
  [README.md's limit on `Hero_H_5K.1002`][tiles]. But in a file's own name, one such as 300x600 (both 256
  or more) or 16px is always a resolution.
- A number from 1001 to 1999 is a tile if the pack has a 1001 in that place, if it ends the name after
  a dot, if it follows the property and has a neighboring tile, or if it follows UDIM. Without such a
  sign, one up to 1100 stays unfiled unless it's the resolution or one of a series of product numbers.
  README.md gives [the product numbers that pass for tiles or resolutions][materials].
- Where such a number is also the image's size, as 1024 can be, it's a tile among other tiles and a
  resolution among other resolutions. With signs of both, the image stays unfiled.
- Tiles such as U0-V01 keep their digits, as `u0_v01`. Tiles are compared as written, so `u1_v1`,
  `u01_v01` and `1001` are three tiles.
- Hyphens between all four parts of a tile, as in `u-1-v-0`, aren't minus signs. Any other hyphen
  before its numbers may be one, so `U-1_V-2` stays unfiled.
- Bare numbers such as 1, 2 and 4 are resolutions if each is its image's size in K. With only 1 and 2,
  that could be chance, and the images stay unfiled.

### Borrowing
What a variant borrows:
- Whatever its pack and folders are called, an image whose name begins with its property only borrows
  images whose names have no word but their property. So COL_VAR1 borrows Normal.png, but not Oak_Normal.
  Labels, tiles, resolutions and the words that name no variant don't count as words.
- An image that reaches a set twice, as when a variant is joined to its lender, counts once. Images that
  are borrowed from two lenders are rivals. A set's own image beats a borrowed one even if it has a rival
  itself.

A variant borrows nothing in these two cases, so that a slot stays free:
- The list holds back one of its own maps, other than a color, or that map is a link. The same goes for
  such a map that a rename joins it to, even one that another variant borrowed, unless it's its lender's.
- An image of its pack is in doubt, as rule 7 says, and its name and folders have every word of the
  variant's name. That holds even if the report blames the list or a link. Previews, even with a refused
  answer, and names that give no known property don't count. The pack's name counts as a folder, VAR2 is
  two words, and a label such as 2K is none. Every other name that leads to the variant's new folder
  counts too, unless its lender's name leads there. If no material has such a name yet,
  [the row has to spell it][borrowing], as `w/oka-wet` and `*oka-wet` do for Oka_Roughness_Wet_Inverted.

A color that's skipped, is a link or disagrees with the list doesn't get a lender a folder. But its tile
counts in the set that it would have joined, by a rename row or by its own name. A lender with no color
does have a folder, with all its images, in these cases:
- One of its images, other than a skipped one, can't be lent.
- Renames keep its variants from borrowing. If one of them is renamed to the lender's name, the lender's
  images are that folder's own, and are filed there even where a joined map is waiting.
- One of its images loses its slot in a joined set, and no other set has it. But if a rename gives the
  lender's name to another material, the lender gets no folder, and that image is listed as unfiled.
  [README.md's limit on a variant of a variant][borrowing] applies.

### Answers
- The header is the first row, in any capitals. Spaces around a meaning don't count, but those around
  a pattern do. A line of spaces is blank, and `,,` is a row with no pattern.
- Words that are only separators or symbols match no image. Nor do words match across a number from
  1001 to 1999, as `10 01` would. An unusual resolution, such as 5K, isn't refused as a label.
- Only a skip's words can be just part of a color space. So `*,Color,mask` leaves Oak_Normal_Non-Color
  alone, but `*,Color,skip` skips it.
- An answered property counts as a technical word, even if it's bump. It joins the words beside it
  where together they spell the same property, so with `*,Relief,height`, Oak_Relief_Map is oak's.
- An answer of `normal` takes its convention from the path. It's refused if that's the opposite of the
  one in the row's words.
- A single letter only gives an answer's opposite where the image is read so without answers. Gloss/
  by itself gives no property, so it refuses no answer.
- A refused answer is the reason that's reported, unless the image is a link. The image's tile counts
  if its name is clear without the answer. If its siblings' answers would turn an image into its
  opposite, it stays unfiled for the same reason.
- A skipped image informs its siblings with the first property row that applies to it, but that row
  doesn't count as used. A link can be skipped only if it's named like an image.
- A skipped image with no tile doesn't make a tiled set incomplete, though an unlisted one does.

### Renames
- A row can rename a material that has no folder, since none of its images is filed, so that its tiles and
  rivals count in the set that it joins. If that has no folder either, the row is listed as unused.
- A lender that has no folder without renames takes no rename row, even if it then gets one back.
- A name that's too long for a disk is judged after renaming.

### The library
- Rivals stay unfiled even if their bytes are the same.
- An image that's already there, byte for byte, is left as it is. A different one in its slot, in any
  format, keeps the slot, and the new image stays unfiled.
- A folder or a broken link with an image's name keeps its slot, but doesn't count towards a complete
  set. Nor does a link that leads out of the library, even if it works.
