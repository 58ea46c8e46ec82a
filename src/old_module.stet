// The team's old C module, which is in legacy/. old_module.c connects it to this port.
import ./geometry { Extent, Placement, Rect, SheetSpec, Side }

pub port OldModule {
  // Returns the smallest rectangle that holds every visible pixel, or the top left pixel if there
  // are none.
  trim(pixels: [u32], width: Side, height: Side) readonly -> Rect
    require pixels.size == width * height

  // Returns a placement for each extent, or none if one of them is too large for a sheet.
  shelve(extents: [Extent], spec: SheetSpec) readonly -> List<Placement>?
}
