# Notes

## Open questions about the spec
- **What is a pack?** Taken to be each folder directly inside the source folder.
- **What is complete?** Taken to be color, bumps, and roughness or glossiness, at each of the set's
  resolutions and tiles.
- **What does the list of dimensions look like?** Taken to be a CSV file of path, width and height.
  It is trusted: images are never decoded.

## Rules that must always hold
1. An image is never relabeled as its opposite: my glossiness map never comes out as roughness.
2. A set has at most one image for each property, tile and resolution, however often I run it.
3. Tile numbers stay exactly as they were.
4. An ambiguous image stays unfiled, and I'm told why. No image goes unmentioned.
5. A set that lacks something is never shown as complete.
6. My originals are never changed, nothing in my library is replaced, and a preview writes nothing.
