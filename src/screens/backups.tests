// Editors' backups, which are ignored.
import io
import ../case_folder
import ../casebook { Status }
import ../samples { run_text }
import ./cases { OwnName, replace_case, usual_disk }
import ./driver { open }

with Fs, Disk, FileInfo, FileControl = usual_disk()

test "an editor's backup discards no explanations, though a copy by another name does" {
  replace_case("p::t", [
    ("failed/monday.txt", "a::x a::y p::t"),
    ("failed/monday.txt~", "a::x p::t"),
  ])
  var screen = open()
  text = screen.press("")
  expect text.contains("2 tests could be the spoiler.")
  expect text.contains(" 1 run ") and text.contains(" 3 explanations ")

  Fs.write_file("case/passed/#monday.txt#", "a::z\n")
  screen = open()
  expect screen.press("") == text

  io.rename("case/failed/monday.txt~", "case/failed/monday.txt.bak")
  screen = open()
  expect screen.press("").contains(" 2 runs ") and screen.press("").contains(" 1 explanation ")
}

test "an export's backup isn't the first order, and takes no result" {
  Fs.write_file("case/waiting/order-3.txt~", "pay::total\n")
  var screen = open()
  expect screen.order() == "add drop new total tax"
  expect screen.press("r").contains("No order is waiting")
}

// What an editor keeps of a file, which may be gone by now, or may never have been a valid run.
data Backup { status: Status, original: OwnName, is_autosave: Bool, contents: u8 }

fn Backup.path(self) -> Path {
  name = @original.spelled()
  case_folder.path_of("case", @status, if @is_autosave { "#{name}#" } else { "{name}~" })
}

fn Backup.bytes(self) -> List<u8> {
  runs: List<Str> = ["pay::total", "guest::a cart::drop pay::total", "cart::add", ""]
  if runs.get(@contents % (runs.size + 1)) is some(tests) {
    copy run_text(tests).bytes
  } else {
    [0xff]
  }
}

// The screens on which an order is exported, and then given each status in turn.
fn screens_of_a_sitting() -> List<Text> {
  var screen = open(), texts = List<Text>()
  for keys in ["", "]e", "rp", "\trf", "rx", "l"] { texts.push(screen.press(keys)) }
  texts
}

test "no backup changes a screen, or is moved or changed" (drawn: [Backup; 3]) {
  set_time_limit(120s)
  undisturbed = screens_of_a_sitting()
  io.remove_tree("case/set-aside")  // The export ended up there.

  backups = Map.of(drawn, backup => (Text(backup.path().display()), backup.bytes()))
  for path, bytes in backups { Fs.write_file(path, bytes) }
  expect screens_of_a_sitting() == undisturbed
  expect backups.all((path, bytes) => Fs.files[path] == bytes)
}
