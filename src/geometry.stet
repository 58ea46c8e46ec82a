// Sizes and rectangles, in pixels. x grows to the right, and y grows downward.

// libpng reads and writes no picture with a longer side.
pub const max_side = 1_000_000

pub type Side = Int where 1 <= it <= max_side
pub type Offset = Int where 0 <= it <= max_side

pub data Extent { width: Side, height: Side }
pub data Rect { x: Offset, y: Offset, width: Side, height: Side }

// The largest that a sheet may be, and how many clear pixels each picture needs on every side.
pub data SheetSpec { width: Side, height: Side, padding: Offset }

// Where a picture's top left corner goes. A turned picture is a quarter turn clockwise.
pub data Placement { sheet: Size, x: Offset, y: Offset, is_turned: Bool = false }
