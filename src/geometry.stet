// Sizes and rectangles, in pixels. x grows to the right, and y grows downward.

// libpng reads and writes no picture with a longer side.
pub const max_side = 1_000_000

pub type Side = Int where 1 <= it <= max_side
pub type Offset = Int where 0 <= it <= max_side

pub data Extent { width: Side, height: Side }
pub data Rect { x: Offset, y: Offset, width: Side, height: Side }

// The largest that a sheet may be, and how many clear pixels each picture needs on every side.
pub data SheetSpec { width: Side, height: Side, padding: Offset }

// Where a picture's top left corner goes. A turned picture is a quarter turn clockwise.
pub data Placement { sheet: Size, x: Offset, y: Offset, is_turned: Bool = false }

pub fn Extent.turned(self) -> Extent { Extent { width: @height, height: @width } }
pub fn Extent.area(self) -> Int { @width * @height }

// The first column and the first row that are past the rectangle.
pub fn Rect.right(self) -> Int { @x + @width }
pub fn Rect.bottom(self) -> Int { @y + @height }

pub fn Rect.holds(self, inner: Rect) -> Bool {
  @x <= inner.x and @y <= inner.y and inner.right() <= @right() and inner.bottom() <= @bottom()
}

// Whether at least `gap` columns, or at least `gap` rows, lie between the two.
pub fn Rect.is_apart(self, other: Rect, gap: Offset) -> Bool {
  @right() + gap <= other.x
    or other.right() + gap <= @x
    or @bottom() + gap <= other.y
    or other.bottom() + gap <= @y
}

// Whether a rectangle is on the sheet, and keeps its padding from every edge.
pub fn SheetSpec.has_inside(self, area: Rect) -> Bool {
  @padding <= area.x
    and area.right() + @padding <= @width
    and @padding <= area.y
    and area.bottom() + @padding <= @height
}

// Whether a picture fits on an empty sheet, without being turned.
pub fn SheetSpec.has_room_for(self, extent: Extent) -> Bool {
  @has_inside(Rect { x: @padding, y: @padding, width: extent.width, height: extent.height })
}
