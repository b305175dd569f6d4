// The pieces that a form is built from. A form lists them from back to front.
import ./geometry { Point }
import ./surface { Surface }

pub type Part =
  | body(Surface)  // It has the specimen's color and markings.
  | trim(Surface)  // It has a darker shade of that color.
  | horn(Surface)  // It's dark brown, like a leg or a stalk.
  | lip(Surface)   // It's ivory.
  | line(List<Point>)

// Calls `build` with -1 for the left and 1 for the right.
pub fn on_both_sides(build: fn(F64) -> List<Part>) -> List<Part> { build(-1) + build(1) }
