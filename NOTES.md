# Notes

## Open questions about the spec
- **What if the old packing has fewer sheets, but splits a group?** The old module knows nothing of groups, so the two rules can clash. The group wins: the new packing is kept, and the summary says why.
- **What if one packing fails its check, and the other would serve?** That's a bug, so the run stops with exit code 4 and saves nothing, where falling back would hide it.
- **What if groups on different sheets need the same picture?** Groups that have a picture in common go on one sheet, so that it's stored once. If they don't all fit there, those with the most pixels in common are joined first. A picture is only copied if the groups that need it don't fit together, along with those that they've already joined. Each sheet that needs it then gets one copy, which may be more than the fewest possible.
- **Should a group be tried on shelves by itself, before it's refused?** Today it's refused if the new packer can't fit it on a sheet and the old packing of the whole job splits it. So adding an unrelated icon can get a job refused. Of 1,000 random groups that just filled a sheet's shelves, the new packer missed 84. The alternative is a sheet that's laid out on shelves inside the new packing.
- **What if a group only fits with a picture turned, and an upright icon outside the group has the same picture?** It can't be both stored once and turned for the group, so the run is refused with "can't fit the group". The alternative is a second, upright copy on another sheet, which loosens rule 6.
- **Is the color of a fully transparent pixel part of "pixel for pixel"?** Taken as no, since trimming has to drop such pixels. They all come back as transparent black. Every other pixel keeps its exact red, green, blue and alpha.
- **Is padding set for each icon?** Taken as one number for the whole run, which also applies at a sheet's edges.

## Rules that always hold
1. Every icon can be rebuilt pixel for pixel from its sheet and coordinates.
2. Every icon keeps its padding, from other pictures and from the edges of a sheet that's no larger than I asked for.
3. An icon that I marked upright is never turned, and nothing is turned unless I allow it.
4. The icons of a group are all on one sheet.
5. I never get more sheets than the old module would give me, and am never refused for lack of room where it would serve, unless its packing splits a group.
6. The new packing stores identical pictures once, unless groups on different sheets need them.
7. A run that fails or is cut off never leaves me coordinates that don't match the sheets.
8. Every icon is stored without its transparent border.
9. A sheet shows nothing but icons, and is cut down to what they use, so none is left unused.

## Other rules
- Icons are the files whose names end in .png, in any case, in the folder and below it. Hidden files and folders are skipped, and so are links to folders. A link that's named like an icon has to stay inside the folder, and lead somewhere.
- An icon whose path in the folder isn't UTF-8 is refused, since the coordinates couldn't name it.
- A folder with no icons is refused, and so is an output folder that's inside it.
- A PNG with 16 bits a channel is refused, since sheets have 8. Gamma and color profiles are neither applied nor copied, and only an animated PNG's still picture is read.
- A PNG is refused if a checksum is wrong, or if its pixels, palette or transparency break the standard, even where a viewer would guess and show it. Its other chunks are skipped unread. libpng misses a wrong checksum of the pixels that is itself spread over several tiny chunks.
- No side of an icon or a sheet may be over 1,000,000 pixels, which is libpng's limit.
- A fully transparent icon is stored as one transparent pixel.
- Pictures are identical if they match once they're trimmed. One that's a turned copy of another is stored separately.
- An upright icon keeps its picture upright for every icon that shares it.
- An icon may be in several groups, and then all of them share a sheet.
- Marks that name a missing icon, have an unknown field or repeat a key are refused.
- The old packing turns nothing, and stores every icon separately, even when it's the one that's used.
- The new packing wins a tie. If only one version can place every icon and keep every group, that one is used.
- The same icons and options give the same files.
- In the output folder, only files named like sheet-0-b255b6e35159589a.png are ever removed, and no folder or link is. If one can't be removed, the new sheets and coordinates stay, and the message says so.
