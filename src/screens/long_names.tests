// Names and paths that are too long for the screen.
import io
import extra/term_ui as ui
import ../app { App }
import ../case_folder
import ../casebook { Status }
import ../shorten
import ./cases { open_on_failure, replace_case, usual_disk }
import ./driver { Screen, back_tab, down, end_key, open, right, shows_division }

with Fs, Disk, FileInfo, FileControl = usual_disk()

test "long names that differ only in their parameters can be told apart" {
  stem = "cart::{"adds_an_item_".repeat(6)}"
  io.save("case/failed/wednesday", "{stem}[euro]\n{stem}[yen]\npay::total\n")
  var screen = open()
  screen.press(down)
  expect screen.highlighted().starts_with("• …") and screen.highlighted().ends_with("item_[euro]")
}

test "a spoiler with a very long name doesn't hide the order" {
  io.save("case/failed/monday", "cart::add[{"x".repeat(2000)}]\npay::total\n")
  var screen = open()
  expect screen.press("t").contains("▶ total")
}

type Padding = Size where it <= 3000

test "however long the names are, the verdict, the order and the question stay in sight" (
  paddings: [Padding; 3],
) {
  set_time_limit(120s)
  spoiler = "a::spoil[{"x".repeat(paddings[0])}1]"
  cleaner = "b::clean[{"x".repeat(paddings[1])}2]"
  target = "c::total[{"x".repeat(paddings[2])}3]"
  io.remove_tree("case/passed")
  io.save("case/target.txt", target)
  io.save("case/failed/monday", "{spoiler}\n{target}\n{cleaner}\n")

  var screen = open()
  var text = screen.press(right + "]n")
  expect text.contains("They differ on what cleans up.") and screen.highlighted().contains("1]")
  text = screen.press("er")
  expect text.contains("case/waiting/order-2.txt?") and text.contains("f failed")
  expect screen.press("p").contains("cleans up.") and screen.highlighted().contains("1]")

  io.save("case/passed/short", spoiler)
  expect screen.press("l").contains("Fix that, and press l.")
}

test "the test stays in view after a long move, and a long name is cut short in the notice" {
  name = "a::x[{"x".repeat(300)}1]"
  others = List.filled_by(60, number => "s{number / 10}::other_{number}").join(" ")
  is_above = each(false, true)
  var screen =
    open_on_failure(if is_above { "{name} {others} p::t" } else { "p::t {others} {name}" })

  screen.select(name)
  expect screen.press("b").contains("x1] now runs just before the target.")
  expect screen.app.notice?.text == "{shorten.name(name)} now runs just before the target."
  expect screen.highlighted().starts_with("• …") and screen.highlighted().contains("x1]")
}

test "with long names, b doesn't hide the order, even when the screen is out of date" {
  size = each(190, 1000)
  (x, y, t) = ("a::{"x".repeat(size)}", "c::{"y".repeat(size)}", "p::{"t".repeat(size)}")
  replace_case(t, [("failed/monday.txt", "{x} {t}"), ("passed/tuesday.txt", "{x} {y} {t}")])
  var screen = open(), text = screen.press(down + "b")
  if each(false, true) {
    io.save("case/passed/short", x)
    text = screen.press("lb")
    expect text.contains("The screen is out of date: case/passed/short doesn't run p::t")
    expect text.contains("t. Fix that, and press l.")
  }

  expect screen.highlighted().starts_with("• …xxx") and shows_division(text, 1, 0)
  expect text.contains("One explanation is left: a::x") and text.contains("x spoils, and c::y")
  expect text.contains("y cleans up.") and text.contains("x now runs just before the target.")
  expect text.ends_with("? help q quit")
}

test "at any height, a name is cut short only if the order needs the room" {
  (x, y, t) = ("a::{"x".repeat(190)}", "c::{"y".repeat(190)}", "p::{"t".repeat(190)}")
  replace_case(t, [("failed/monday.txt", "{x} {t}"), ("passed/tuesday.txt", "{x} {y} {t}")])
  rows = each(24..=40)
  var screen = open((80, rows))
  screen.press(down + "b")
  expect screen.highlighted().starts_with("• …xxx")

  // Uncut, the sentences take 12 rows, and the rest of the screen takes 13.
  expect screen.render().text().replace("\n", "").contains(t) == (rows >= 25)
}

test "a notice that shrinks a long list leaves its selected row in view" {
  long = "x".repeat(300)
  others = List.filled_by(60, number => "p::other_{number}").join(" ")
  replace_case("p::t{long}", [("failed/monday.txt", "{others} p::x{long}1 p::t{long}")])
  var screen = open((100, 60))
  screen.select("p::x{long}1")
  io.save("case/failed/short", "p::x")
  screen.session.resize((80, 24))
  for keys in ["", "l", "b"] {
    screen.press(keys)
    expect screen.highlighted().contains("x1")
  }
}

test "the warning of a correction is in view, even if the question is too tall for the screen" {
  target = "p::{"t\u{2028}".repeat(60)}t"
  replace_case(target, [])
  Fs.write_file("case/failed/{"mon\n".repeat(60)}.txt", target)
  var screen = open()
  expect screen.press("\tr").contains("This run is already filed as failed.")
}

// A name of any length, with a filling that wraps well or badly, or takes more room than its bytes.
data LongName { size: Padding, filling: u8 }

fn LongName.spelled(self, start: Str, max_bytes: Size = 3000) -> Text {
  fillings: List<Str> = ["x", "a b ", "{"w".repeat(41)} ", "字", "\t", "\u{2028}", "\x0b", "\x01"]
  "{start}{fillings[@filling % fillings.size].repeat(@size).first_bytes(min(@size, max_bytes))}z"
}

// Each run is its status and its tests, where 0 is the target. Each case has another verdict.
const runs_by_verdict: List<List<(Status, List<Size>)>> = [
  [(:failed, [1, 0]), (:passed, [1, 0, 2])],
  [(:failed, [0, 1, 2])],
  [(:failed, [1, 0]), (:failed, [2, 0])],
  [(:passed, [1, 2, 0])],
  [(:failed, [1, 2, 0])],
  [(:failed, [1, 0, 2])],
  [(:failed, [3, 0, 1])],
  [(:failed, [1, 0]), (:passed, [1, 2, 0])],
]

type ExtraCells = Size where it <= 20

test "whatever the names, the verdict and the notices, the selected row stays in view" (
  drawn: [LongName; 7],
  extra: (ExtraCells, ExtraCells),
  is_smallest: Bool,
  verdict: u8,
  choices: [u8; 5],
) {
  set_time_limit(120s)
  starts: List<Str> = ["p::t", "a::x", "c::y", "p::s"]
  tests = List.filled_by(4, at => drawn[at].spelled(starts[at]))
  part = drawn[4].spelled("case", max_bytes: 240)
  folder: Path = "./{part}/{part}/{part}"
  io.make_folders(folder)
  io.save(case_folder.target_path(folder), tests[0])
  for at, (status, numbers) in runs_by_verdict[verdict % runs_by_verdict.size] {
    name = drawn[5 + at].spelled("run-{at}", max_bytes: 240)
    path = case_folder.path_of(folder, status, name)
    Fs.write_file(path.display().trim_prefix("./"), numbers.map(test => tests[test]).join("\n"))
  }

  size = if is_smallest { (80, 24) } else { (80 + extra.0, 24 + extra.1) }
  var screen = Screen { app: App.open(folder), session: ui.Session.new(size) }
  keys: List<Str> = [
    "{end_key}b",
    "nb",
    "s",
    "es",
    "e",
    "erp",
    "erx",
    "\t\r",
    "\trx{back_tab}",
    "l",
  ]
  for turn, choice in choices {
    // From here on, the screen is out of date as well.
    if turn == 2 {
      io.make_folders("{folder}/waiting")
      io.save(case_folder.path_of(folder, :waiting, drawn[6].spelled("bad", max_bytes: 240)), "")
      screen.press("l")
    }

    text = screen.press(keys[choice % keys.size])
    expect text.ends_with("q quit") and (turn < 2 or text.contains("Fix that, and press l."))

    expect screen.session.focused_name() == "order"
    row = screen.highlighted()
    expect match screen.app.selected() {
      :suite(suite) => row.starts_with(screen.app.book.suites[suite])
      :test(_) => row.contains("z")
    }
  }
}
