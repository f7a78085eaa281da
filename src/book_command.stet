// The `book` command, which finds a book's puzzles, lays them out, saves it and lists its pages.
import io
import ./book_html
import ./book_search
import ./destinations
import ./layouts { Paper }
import ./maker
import ./plans { Plan }
import ./recipes { Seed }
import ./sections { Section }
import ./warnings

pub data BookOrder { sections: List<Section>, first_seed: Seed, paper: Paper, save_paper: Bool }

pub fn save_book(order: BookOrder, file: Path) {
  // The one write is of a whole book, and nothing is printed until it has succeeded.
  claim never uses files except [destinations.check, io.save]
  claim io.save.calls.size <= 1
  claim before io.save(path, _, _) { path == file and book_search.collect returned _ }
  claim before io.write_stdout(_) { io.save returned _ }

  // A book succeeds just when it has been saved.
  claim succeeds == (io.save returned _)

  // No warning or puzzle comes until the file has been checked.
  claim before io.print_error(_) { destinations.check(file) returned _ }
  claim before maker.make(_, _, _) { destinations.check(file) returned _ }

  destinations.check(file)
  warnings.warn_of_book(order.sections)
  book = book_search.collect(order.sections, order.first_seed)
  plan = Plan.of(book.entries, order.save_paper)
  io.save(file, book_html.html(book.entries, plan, order.paper))
  io.write_stdout(plan.listing(book.entries)) catch e {
    io.print_error("pearls: the book was saved, but its list was lost: {e}")
  }
}
