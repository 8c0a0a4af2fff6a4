// The cases and files that tests of several subjects start from.
import io
import system { FakeDisk }
import ../samples { disk_with, run_text }
import ./driver { Screen, open }

with Fs, Disk, FileInfo, FileControl = usual_disk()

// The list has these rows: cart, add, drop, user, new, pay, tax, total. Of the 16 explanations, the
// runs leave 6: add cleaned by tax, new by add or tax, and drop by add, tax or nothing.
pub fn usual_disk() -> FakeDisk {
  disk_with([
    ("failed/monday", "cart::add cart::drop user::new pay::total pay::tax"),
    ("passed/tuesday", "user::new cart::add pay::tax pay::total"),
  ])
}

// The suite of a test in the usual case.
pub fn suite_in(name: Str) -> Text { name.cut(':').0 }

// The usual case's first order, once add and drop have changed places.
pub const swapped = "cart::drop\ncart::add\nuser::new\npay::total\npay::tax\n"

// Puts another case in place of the usual one. Each run is its path in the folder, and its tests.
pub fn replace_case(target: Str, runs: [(Str, Str)]) {
  io.remove_tree("case")
  Fs.write_file("case/target.txt", target)
  for (path, tests) in runs { Fs.write_file("case/{path}", run_text(tests)) }
}

pub fn open_on_failure(tests: Str) -> Screen {
  replace_case("p::t", [("failed/monday.txt", tests)])
  open()
}

pub fn use_pytest_case() {
  replace_case("f.py::t", [
    ("failed/a", "f.py::K::c f.py::s f.py::t"),
    ("passed/b", "f.py::K::c f.py::t"),
  ])
}

// A name that she gave a file, which may look much like an export's.
pub data OwnName { start: u8, digits: [u8; 3], digit_count: u8, end: u8 }

pub fn OwnName.spelled(self) -> Text {
  starts: List<Str> = ["order-", "order-0", "order-+", "2-order-", "order", "a", "plan"]
  ends: List<Str> = [".txt", ".txt~", " copy.txt", ""]
  number = @digits.first_items(@digit_count % 4).map(digit => "{digit % 10}").join("")
  "{starts[@start % starts.size]}{number}{ends[@end % ends.size]}"
}
