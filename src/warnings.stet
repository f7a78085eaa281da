// Tells the user when a run may be slow, which it judges by size alone.
import io
import ./grid { Extent }
import ./sections { Section }

// A grid or a book of more squares than these gets a warning.
const max_quick_grid_area = 400
const max_quick_book_area = 2000

pub fn warn_of_grid(extent: Extent) {
  if extent.area() > max_quick_grid_area { warn("grid") }
}

// A book with a large grid gets that grid's warning alone.
pub fn warn_of_book(asked: [Section]) {
  if asked.any(section => section.extent.area() > max_quick_grid_area) {
    warn("grid")
  } else if asked.sum(section => section.extent.area() * section.count) > max_quick_book_area {
    warn("book")
  }
}

fn warn(thing: Str) {
  io.print_error("pearls: a {thing} this large may take minutes or much longer")
}
