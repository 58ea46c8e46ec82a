// The old sheet packer: it trims pictures, and lines them up on shelves.
// It's plain C, and keeps no state, so any thread may call it.
#ifndef SHELVES_H
#define SHELVES_H

#include <stddef.h>
#include <stdint.h>

// Every length and position is from 0 to 1,000,000, so sums of a few of them fit in an int.
typedef struct { int x, y, width, height; } shelves_rect;

// The caller sets width and height, and shelves_pack sets the rest.
typedef struct { int width, height; size_t sheet; int x, y; } shelves_box;

typedef enum { SHELVES_OK, SHELVES_TOO_LARGE, SHELVES_NO_MEMORY } shelves_status;

// Returns the smallest rectangle that holds every visible pixel, or the top left pixel if there
// are none. The pixels are 0xRRGGBBAA, row by row from the top.
shelves_rect shelves_trim(const uint32_t *pixels, int width, int height);

// Places the boxes from left to right, tallest first. A full shelf starts another below it, and a
// full sheet starts another sheet. Each box is at least `padding` from the others and the edges.
shelves_status shelves_pack(shelves_box *boxes, size_t count, int sheet_width, int sheet_height,
                            int padding);

#endif
