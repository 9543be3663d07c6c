# Reviews

## 2027-01-08, at 89643be

Tried on the built program: several sellers' naming habits, product codes, tiles and variants; renames
that swap, join, or give odd or overlong names; renames beside skips, doubts, links and `--prefer`;
several runs on one library; links that leave the library; and CSV files that are piped, cut short or
saved with a byte order mark. 1,500 random sources with clear names and three rename rows each agreed
with the ticket's rules on folders, images, order and unused rows. A row for each of 2,000 materials
took 0.25 s, and for each of 20,000 (100,000 images) 18 s.

Below, images are in the pack `W/` and listed as 2048 by 2048, unless it says otherwise.

### Bugs

**1. After a rename, a borrowed image takes the slot of the variant's own map that the list holds back.**
- Input: `Oak_Color.png`, `Oak_Normal.png`, `Oak_Roughness.png`, `Oak_Color_Wet.png` and
  `Oka_Roughness_Wet.png`, with the last left out of the list. The answer is `w/oka-wet,Oak Wet,rename`.
  Run it with `--copy`.
- Right: oak-wet's roughness slot stays free, and the set is incomplete. The ticket makes the two
  materials one set, and NOTES.md says that a variant "whose own map of another property is held back by
  the list gets none, so that the slot stays free". That's what happens if the slip is in the color's
  name instead (`Oak_Color_Wte.png`, an unlisted `Oak_Roughness_Wet.png`, and `w/oak-wte,Oak Wet,rename`).
- It did: copy the dry `Oak_Roughness.png` to `oak-wet_roughness_2k.png`, and show oak-wet as complete.
  The wrong image stays until it's deleted by hand. Even with the list and the file's name both mended,
  the wet map gets "UNFILED: the library has a different image".
- The same copy is planned if the wet map is a link, or is named 2K and listed as 1024 by 1024.

**2. A rename row matches a lender that has no folder in the report, which can break rule 7.**
- Input: `Oak_Color_Wte.png`, `Oak_Normal.png`, `Oak_Roughness.png` and
  `Oak_Roughness_Wet_Inverted.png`. The answer is `w/oak*,Oak Wet,rename`. Run it with `--copy`.
- Right: the same as for `w/oak-wte,Oak Wet,rename`, where oak-wet borrows nothing and is incomplete.
  The ticket matches a pattern against the folders that the report shows with no rename rows, and
  `w/oak-wte/` is the only one. NOTES.md has an exception where the lender's name leads to the same
  folder, but also says that "a lender with no color of its own takes no rename row".
- It did: copy `Oak_Roughness.png` into the slot that the inverted wet map waits for, and show oak-wet
  as complete.
- Likewise, with the two rows `w/oak-wte,Oak Wet,rename` and `w/oak,Elm,rename`, line 2 should be
  unused. It isn't listed, and the normal and roughness maps are planned for `w/elm/`.

### For the owner to decide

README.md, NOTES.md or the ticket allows each of these. Each was seen, and could hurt.
- **Part of a seller's code is read as a label.** `gl4kbfjn_2K_Normal.png` is filed as `normal-gl` in
  `4kbfjn/`, so `*/gl4kbfjn` renames nothing, and `vlkbf2dx_2K_Normal.png` becomes `normal-dx`. The
  seller gave neither convention. The codes `tl3gl` (color, normal) and `tl3dx` (roughness) make one
  complete set, with exit code 0. So do `Card_♥` and `Card_♠`, and `Civic_DX_Normal` becomes `normal-dx`.
- **Reusing a name mixes two materials without warning.** File `Oak_Color`, `Ash_Normal` and
  `Ash_Roughness`, then swap the two names by rename rows. Both folders now hold oak's color and ash's
  other maps, both are shown as complete, and the exit code is 0.
- **A joined variant's own map doesn't beat a borrowed one.** With bug 1's images all listed, neither
  roughness map reaches oak-wet, and `Oak_Roughness.png` is reported as both filed and unfiled. If the
  wet map is a JPEG, `--prefer png` files the dry one in its place.
- **Mending a slip in a lender's name doesn't mend its sets.** With `Oak_COL_VAR1`, `Oak_COL_VAR2`,
  `Oak_NRM` and `Oka_Roughness`, the row `w/oka,oak,rename` leaves three incomplete sets. With
  `Oka_Color`, `Oak_Color_Wet`, `Oak_Normal` and `Oak_Roughness`, it leaves oak with only its color.
- **A variant that's renamed after its pack loses what it borrowed, over an unrelated image.** In the
  pack `Rock Cliff/`, `*/vl4kbfjn-var1,Rock Cliff,rename` leaves that variant with only its color,
  because of `Moss_Height_Inverted.png`. The ticket says "borrowed ones included", and the report
  doesn't say why they're gone.
- **A set is shown as complete although an unfiled image names another tile,** as with
  `Hero_Roughness_Inverted.1002.png` or `Hero_Color_u-1_v0.png` beside a whole tile 1001. The exit code
  is 1.
- **`Rock_R` and `Rock_S` are filed as roughness and specular** beside `Rock_D` and `Rock_N`, with exit
  code 0, although the seller may have meant reflection and smoothness.
- **A list that's cut short inside its last number is trusted,** and gives `oak_normal_2048x20.png`.
