// What she's told after a key.
import ./casebook { Run, Status }
import ./shorten

// A message that stays until the next key.
pub data Notice { text: Text, is_error: Bool = false }

// Says which run was copied, and how the copy differs from it.
pub fn copied(run: Run, tests: [Size]) -> Notice {
  first_turns = Set.of(run.tests).keys()
  var text = "This is the order of {run.name}"
  if first_turns != run.tests { text.add(", with only each test's first turn") }
  if tests != first_turns { text.add(", with each suite's tests gathered") }
  Notice { text: "{text}." }
}

pub fn put_before_target(test: Str) -> Notice {
  Notice { text: "{shorten.name(test)} now runs just before the target." }
}

pub fn needs_another_test() -> Notice {
  Notice { text: "Select another test to run just before the target." }
}

pub fn exported(path: Path) -> Notice {
  Notice { text: "Exported {path.display()}. Run it, and press r to enter its result." }
}

pub fn not_exported(reason: Str) -> Notice {
  Notice { text: "Can't export the order: {reason}", is_error: true }
}

pub fn nothing_waiting() -> Notice {
  Notice {
    text: "No order is waiting. Press e to export one, or Tab to the runs to correct a result.",
  }
}

// The counts are of explanations. `after` is none if the folder couldn't be loaded again.
pub fn filed(name: Str, from: Status, to: Status, before: Size, after: Size?) -> Notice {
  replaced = if from is :waiting { "" } else { ", in place of {from.label}" }
  var text = "Filed {name} as {to.label}{replaced}."
  if after is some(count) {
    text.add(" Explanations: {before.with_commas()} before, {count.with_commas()} now.")
  }

  Notice { text }
}

pub fn not_filed(reason: Str) -> Notice {
  Notice { text: "Can't save the result: {reason}", is_error: true }
}
