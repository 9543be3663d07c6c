# Reviews

## 2027-01-08, at 89643be

Tried on the built program: several sellers' naming habits, product codes, tiles and variants; renames
that swap, join, or give odd or overlong names; renames beside skips, doubts, links and `--prefer`;
several runs on one library; links that leave the library; and CSV files that are piped, cut short or
saved with a byte order mark. 1,500 random sources with clear names and three rename rows each agreed
with the ticket's rules on folders, images, order and unused rows. A row for each of 2,000 materials
took 0.25 s, and for each of 20,000 (100,000 images) 18 s.

Below, images are in the pack `W/` and listed as 2048 by 2048, unless it says otherwise.

### Bugs

**1. After a rename, a borrowed image takes the slot of the variant's own map that the list holds back.**
- Input: `Oak_Color.png`, `Oak_Normal.png`, `Oak_Roughness.png`, `Oak_Color_Wet.png` and
  `Oka_Roughness_Wet.png`, with the last left out of the list. The answer is `w/oka-wet,Oak Wet,rename`.
  Run it with `--copy`.
- Right: oak-wet's roughness slot stays free, and the set is incomplete. The ticket makes the two
  materials one set, and NOTES.md says that a variant "whose own map of another property is held back by
  the list gets none, so that the slot stays free". That's what happens if the slip is in the color's
  name instead (`Oak_Color_Wte.png`, an unlisted `Oak_Roughness_Wet.png`, and `w/oak-wte,Oak Wet,rename`).
- It did: copy the dry `Oak_Roughness.png` to `oak-wet_roughness_2k.png`, and show oak-wet as complete.
  The wrong image stays until it's deleted by hand. Even with the list and the file's name both mended,
  the wet map gets "UNFILED: the library has a different image".
- The same copy is planned if the wet map is a link, or is named 2K and listed as 1024 by 1024.

**2. A rename row matches a lender that has no folder in the report, which can break rule 7.**
- Input: `Oak_Color_Wte.png`, `Oak_Normal.png`, `Oak_Roughness.png` and
  `Oak_Roughness_Wet_Inverted.png`. The answer is `w/oak*,Oak Wet,rename`. Run it with `--copy`.
- Right: the same as for `w/oak-wte,Oak Wet,rename`, where oak-wet borrows nothing and is incomplete.
  The ticket matches a pattern against the folders that the report shows with no rename rows, and
  `w/oak-wte/` is the only one. NOTES.md has an exception where the lender's name leads to the same
  folder, but also says that "a lender with no color of its own takes no rename row".
- It did: copy `Oak_Roughness.png` into the slot that the inverted wet map waits for, and show oak-wet
  as complete.
- Likewise, with the two rows `w/oak-wte,Oak Wet,rename` and `w/oak,Elm,rename`, line 2 should be
  unused. It isn't listed, and the normal and roughness maps are planned for `w/elm/`.

### For the owner to decide

README.md, NOTES.md or the ticket allows each of these. Each was seen, and could hurt.
- **Part of a seller's code is read as a label.** `gl4kbfjn_2K_Normal.png` is filed as `normal-gl` in
  `4kbfjn/`, so `*/gl4kbfjn` renames nothing, and `vlkbf2dx_2K_Normal.png` becomes `normal-dx`. The
  seller gave neither convention. The codes `tl3gl` (color, normal) and `tl3dx` (roughness) make one
  complete set, with exit code 0. So do `Card_♥` and `Card_♠`, and `Civic_DX_Normal` becomes `normal-dx`.
- **Reusing a name mixes two materials without warning.** File `Oak_Color`, `Ash_Normal` and
  `Ash_Roughness`, then swap the two names by rename rows. Both folders now hold oak's color and ash's
  other maps, both are shown as complete, and the exit code is 0.
- **A joined variant's own map doesn't beat a borrowed one.** With bug 1's images all listed, neither
  roughness map reaches oak-wet, and `Oak_Roughness.png` is reported as both filed and unfiled. If the
  wet map is a JPEG, `--prefer png` files the dry one in its place.
- **Mending a slip in a lender's name doesn't mend its sets.** With `Oak_COL_VAR1`, `Oak_COL_VAR2`,
  `Oak_NRM` and `Oka_Roughness`, the row `w/oka,oak,rename` leaves three incomplete sets. With
  `Oka_Color`, `Oak_Color_Wet`, `Oak_Normal` and `Oak_Roughness`, it leaves oak with only its color.
- **A variant that's renamed after its pack loses what it borrowed, over an unrelated image.** In the
  pack `Rock Cliff/`, `*/vl4kbfjn-var1,Rock Cliff,rename` leaves that variant with only its color,
  because of `Moss_Height_Inverted.png`. The ticket says "borrowed ones included", and the report
  doesn't say why they're gone.
- **A set is shown as complete although an unfiled image names another tile,** as with
  `Hero_Roughness_Inverted.1002.png` or `Hero_Color_u-1_v0.png` beside a whole tile 1001. The exit code
  is 1.
- **`Rock_R` and `Rock_S` are filed as roughness and specular** beside `Rock_D` and `Rock_N`, with exit
  code 0, although the seller may have meant reflection and smoothness.
- **A list that's cut short inside its last number is trusted,** and gives `oak_normal_2048x20.png`.

## 2027-01-08, second review, at df30606

The code is as in the review above, so this one left renames alone. Tried on the built program: names
that resemble properties, previews or single letters; the property first; a source that's one pack;
property answers and skips; and copies that are killed or run out of room, which a second run finished.
4,000 random sources, each read plain, with answers and with a skip, gave no panic and left no image
unmentioned. No answer gave an opposite, and no skip changed another image's slot. Sources of up to
32,000 images (many packs, variants, tiles, letters or phrases) took under 2 s, or 6 s with 5,000 skips.

As above, images are PNGs in the pack `W/`, listed as 2048 by 2048, unless it says otherwise.

### Bugs

**1. Where the property comes first, a material gets copies of an unrelated material's maps.**
- Input: `Color_Brick`, `Normal_Brick`, `Roughness_Brick` and `Color_Graffiti`, in the pack `Brick/`.
  Run it with `--copy`.
- Right: graffiti has only its color and is incomplete, as when the pack is called `Walls/` or the
  property comes last. NOTES.md says that "if the property comes first, the words after it are the
  name", so graffiti is no variant of brick. Rule 5 applies.
- It did: copy brick's normal and roughness into `brick/graffiti/`, show that as complete, and exit
  with 0. When `Normal_Graffiti` and `Roughness_Graffiti` are added, both get "UNFILED: the library has
  a different image".

**2. A letter in a material's name beats a spelled-out property, and can turn glossiness into roughness.**
- Input: `Gear_D_Color`, `Gear_N_Color` and `Gear_R_Color`, the three faces of a gear indicator.
- Right: three color maps, or else unfiled as ambiguous (rule 4).
- It did: file them as the color, normal and roughness of a complete "gear-color", and exit with 0.
- With `Gear_Color`, `Gear_Normal`, `Gear_Glossiness_N` and `Gear_Glossiness_R`, the last is copied to
  `gear-glossiness_roughness_2k.png`, against SPEC.md and rule 1. With P for N, it's glossiness.
- Likewise, `Wall_N_BaseColor` and `Wall_E_BaseColor`, beside `Wall_Normal` and `Wall_Roughness`, become
  a normal and an emission map.

**3. Raw after a letter gets a displacement map filed as the color.**
- Input: `Rock_C_sRGB`, `Rock_D_Raw`, `Rock_N_Raw` and `Rock_R_Raw`.
- Right: C is color and D is height, as with no suffixes or with `Utility - Raw`. NOTES.md says that Raw
  names no variant, and that letters are read by elimination within the material.
- It did: copy `Rock_D_Raw.png` to `rock_color_2k.png` and show rock as complete. The real color stays
  unfiled, as giving "no known property". Linear does the same.

**4. At an unusual resolution, a tile that the list holds back is forgotten, and the set is complete.**
- Input: `Hero_D_5K.1001`, `Hero_N_5K.1001` and `Hero_R_5K.1001`, listed as 5120 by 5120, and
  `Hero_H_5K.1002`, left out of the list.
- Right: hero is incomplete at tile 1002, and the list gets the blame (rule 5). That's what happens at
  4K, or with the properties spelled out. The name is clear, since it's filed as height once it's listed.
- It did: show hero as complete, and say that the last name "gives no known property".
- With the properties spelled out, `Hero_Height_5K_Raw.1002`, listed as 2048 by 2048, is planned for a
  new material, hero-5k, and hero is complete. Without Raw it stays unfiled, as NOTES.md requires.

**5. A map is taken for the preview of a material with another number.**
- Input: `concrete_01_diff`, `concrete_01_nor_gl` and `concrete_01_rough`, and the same three maps of
  `concrete_rough_02`.
- Right: two complete sets. No material is called concrete_01_rough, and concrete_01 is complete when
  it's alone in the pack.
- It did: leave `concrete_01_rough.png` unfiled, since "it looks like a preview". An answer like
  README.md's, `W/*,,color`, then copies that roughness map as a color.
- `Door_01_Metal` goes unfiled in the same way beside the maps of `Door_Metal_02`.

**6. An inverted map is filed as its plain property if the source is itself one pack.**
- Input: `Color/Oak`, `Normal/Oak` and `Roughness/Inverse/Oak`, directly inside the source.
- Right: the last stays unfiled, as it does inside `W/`, or if its folder is called `Inverted/`. Inverse
  roughness is glossiness (rule 1), and by README.md a pack is a folder directly inside the source.
- It did: copy it to `inverse/oak/oak_roughness_2k.png`. `Roughness/Inv/`, `Roughness/Invert/` and
  `InvRoughness/Oak_Roughness` are read as roughness too.

### For the owner to decide

README.md or NOTES.md allows each of these, or doesn't rule it out. Each was seen, and could hurt.
- **Two packs can become one, with exit code 0.** `8-Bit Dungeon/Wall_Color` makes a complete set with
  the normal and roughness of `16-Bit Dungeon/`. Two sellers' oaks mix in the same way if their sources
  are both called `Textures`, and are filed one after the other.
- **An answer for a letter takes every name that has it.** README.md's `S,specular` files all the maps
  of `Devil's_Rock` or `Pebble_S` as specular, even one that ends in Normal.
- **Materials numbered from 100 settle each other's letters.** `Rock_101_S` is filed as glossiness
  because there's a `Rock_102_Specular`, and `Rock_101_D` as height because there's a `Rock_102_C`.
- **Product numbers can merge materials, with exit code 0.** `Fabric_1001`, `Fabric_1002` and
  `Fabric_1450` become three tiles of one, and `Brick_2` at 2K and `Brick_4` at 4K two resolutions of one.
- **A variant's own map can't be filed if it arrives after the variant has borrowed,** as when
  `Oak_Roughness_Wet` comes in a later download. The borrowed copy has to be deleted by hand.
- **Some words for inverted aren't known.** `Oak_Roughness_Reverse` and `Oak_Roughness_Neg` are filed
  as roughness, and `Oak_Normal_DX_flipy` as `normal-dx`, each in a variant of its own.
- **`Robot_Arm` beside `Robot_Color` and `Robot_Normal` is a packed image,** which completes the set.
- **A download that's all AVIF files nothing and exits with 0.** The report only counts the files.
- **Accents in the list and in patterns have to be encoded as on the disk.** Where the disk has ê as two
  characters, a typed `Chêne/*,,skip` skips nothing, and a listed `Chêne_Color` is said to be left out.
