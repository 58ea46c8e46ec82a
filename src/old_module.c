// The C side of old_module.stet. Every length from Stet is at most 1,000,000, so it fits in an int.
// files: legacy
// cc: -Ilegacy legacy/shelves.c
#include <stdlib.h>
#include "shelves.h"
#include "stet.h"

static Rect old_module_trim(U32Slice pixels, int64_t width, int64_t height) {
  shelves_rect kept = shelves_trim(pixels.data, (int)width, (int)height);
  return (Rect){.x = kept.x, .y = kept.y, .width = kept.width, .height = kept.height};
}

static PlacementListOrNone old_module_shelve(ExtentList extents, SheetSpec spec) {
  shelves_box *boxes = stet_allocate(extents.size * sizeof *boxes);
  for (size_t i = 0; i < extents.size; i++) {
    boxes[i].width = (int)extents.data[i].width;
    boxes[i].height = (int)extents.data[i].height;
  }

  switch (shelves_pack(boxes, extents.size, (int)spec.width, (int)spec.height, (int)spec.padding)) {
    case SHELVES_OK: break;
    case SHELVES_TOO_LARGE: return (PlacementListOrNone){.is_some = false};
    case SHELVES_NO_MEMORY: abort();
  }

  PlacementList placements = {0};
  for (size_t i = 0; i < extents.size; i++) {
    stet_push(&placements, (Placement){.sheet = (int64_t)boxes[i].sheet, .x = boxes[i].x, .y = boxes[i].y});
  }

  return (PlacementListOrNone){.is_some = true, .value = placements};
}
