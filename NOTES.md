# Notes

## Open questions about the spec
- **What if the old packing has fewer sheets, but splits a group?** The old module knows nothing of groups, so the two rules can clash. The group wins: the new packing is kept, and the summary says why.
- **What if groups on different sheets need the same picture?** Groups that have a picture in common go on one sheet, so that it's stored once. If they don't fit there, the groups win again, and each sheet that needs the picture gets one copy.
- **Is the color of a fully transparent pixel part of "pixel for pixel"?** Taken as no, since trimming has to drop such pixels. They all come back as transparent black. Every other pixel keeps its exact red, green, blue and alpha.
- **Is padding set for each icon?** Taken as one number for the whole run, which also applies at a sheet's edges.

## Rules that always hold
1. Every icon can be rebuilt pixel for pixel from its sheet and coordinates.
2. Every icon keeps its padding, from other pictures and from the edges of a sheet that's no larger than I asked for.
3. An icon that I marked upright is never turned, and nothing is turned unless I allow it.
4. The icons of a group are all on one sheet.
5. I never get more sheets than the old module would give me, unless its packing splits a group.
6. The new packing stores identical pictures once, unless groups on different sheets need them.
7. A run that fails or is cut off never leaves me coordinates that don't match the sheets.
