// The pieces that a form is built from. A form lists them from back to front.
import ./geometry { Point }
import ./surface { Surface }

pub type Part =
  | body(Surface)  // It has the specimen's color and markings.
  | trim(Surface)  // It has a darker shade of that color.
  | horn(Surface)  // It's dark brown, like a leg or a stalk.
  | lip(Surface)   // It's ivory.
  | line(List<Point>)
