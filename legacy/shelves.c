#include "shelves.h"

#include <stdlib.h>

shelves_rect shelves_trim(const uint32_t *pixels, int width, int height) {
  int left = width, top = height, right = 0, bottom = 0;
  for (int y = 0; y < height; y++) {
    const uint32_t *row = pixels + (size_t)y * (size_t)width;
    for (int x = 0; x < width; x++) {
      if ((row[x] & 0xff) == 0) continue;
      if (x < left) left = x;
      if (x >= right) right = x + 1;
      if (y < top) top = y;
      bottom = y + 1;
    }
  }

  if (right == 0) return (shelves_rect){0, 0, 1, 1};
  return (shelves_rect){left, top, right - left, bottom - top};
}

// qsort isn't stable, so boxes of one height are kept in the caller's order by their addresses.
static int tallest_first(const void *first, const void *second) {
  const shelves_box *a = *(shelves_box *const *)first, *b = *(shelves_box *const *)second;
  if (a->height != b->height) return b->height - a->height;
  return (a > b) - (a < b);
}

shelves_status shelves_pack(shelves_box *boxes, size_t count, int sheet_width, int sheet_height,
                            int padding) {
  if (count == 0) return SHELVES_OK;
  for (size_t i = 0; i < count; i++) {
    if (boxes[i].width + 2 * padding > sheet_width) return SHELVES_TOO_LARGE;
    if (boxes[i].height + 2 * padding > sheet_height) return SHELVES_TOO_LARGE;
  }

  shelves_box **order = calloc(count, sizeof *order);
  if (!order) return SHELVES_NO_MEMORY;
  for (size_t i = 0; i < count; i++) order[i] = &boxes[i];
  qsort(order, count, sizeof *order, tallest_first);

  size_t sheet = 0;
  int x = padding, y = padding, shelf_height = order[0]->height;
  for (size_t i = 0; i < count; i++) {
    shelves_box *box = order[i];
    if (x + box->width + padding > sheet_width) {
      x = padding;
      y += shelf_height + padding;
      shelf_height = box->height;
      if (y + shelf_height + padding > sheet_height) {
        sheet++;
        y = padding;
      }
    }

    box->sheet = sheet;
    box->x = x;
    box->y = y;
    x += box->width + padding;
  }

  free(order);
  return SHELVES_OK;
}
