// How tests are named.

// In order of preference, so that `tests/test_cart.py::test_add` isn't split at its dot.
const suite_separators: List<Text> = ["::", " > ", "#", ".", "/"]

// Returns a test's suite, and the rest of its name. The suite is empty if the name has none.
pub fn split(name: Str, separator: Str?) -> (Str, Str) {
  claim if separator is some(given) { is_split_at_first(name, given, result.0, result.1) }

  chosen = separator else return guess_split(name)
  (suite, some(rest)) = name.cut_text(chosen) else return ("", name)
  (suite, rest)
}

spec fn is_split_at_first(name: [u8], separator: [u8], suite: [u8], rest: [u8]) -> Bool {
  if any at in 0..name.size + 1 { appears_at(name, separator, at) } {
    name == suite + separator + rest
      and every at in 0..suite.size { not appears_at(name, separator, at) }
  } else {
    suite.size == 0 and rest == name
  }
}

fn guess_split(name: Str) -> (Str, Str) {
  for separator in suite_separators {
    if find_last_outside_brackets(name, separator) is some(at) {
      return (name[..at], name[at + separator.size..])
    }
  }

  ("", name)
}

// Brackets hold a test's parameters, as in `Cart.add[1.5]`, and those may contain anything.
fn find_last_outside_brackets(name: Str, separator: Str) -> Size? {
  var depth = 0, found: Size? = none
  var before_bracket = List<Size?>(), before_parenthesis = List<Size?>()
  for at, byte in name.bytes {
    match byte {
      '[' | '(' => depth += 1
      ']' | ')' if depth > 0 => depth -= 1
      _ if depth == 0 and name.bytes[at..].starts_with(separator) => found = at
      else => {}
    }

    // `[0, 1)` may be whole, or the start of `[0, 1) + 2.5]`. Only a later bracket shows which.
    match byte {
      '[' => before_bracket.push(found)
      '(' => before_parenthesis.push(found)
      ']' => if before_bracket.pop() is some(earlier) { found = earlier }
      ')' => if before_parenthesis.pop() is some(earlier) { found = earlier }
      else => {}
    }
  }

  found
}

expect split("f.py::K::c", "::") == ("f.py", "K::c")
expect split("add[1/2]/x", "/") == ("add[1", "2]/x")
expect split("cart::add", "/") == ("", "cart::add")
expect split("/cart/add", "/") == ("", "cart/add")

expect guess_split("tests/test_cart.py::Totals::test_add")
  == ("tests/test_cart.py::Totals", "test_add")

expect guess_split("com.shop.CartTest#add") == ("com.shop.CartTest", "add")
expect guess_split("com.shop.CartTest.add[1.5]") == ("com.shop.CartTest", "add[1.5]")
expect guess_split("Parser.rejects[1) + 2.5]") == ("Parser", "rejects[1) + 2.5]")
expect guess_split("cart.py::test_host[::1]") == ("cart.py", "test_host[::1]")
expect guess_split("app/[id]/café.test.js > bug #12 in 1.5").0 == "app/[id]/café.test.js"
expect guess_split("range [0, 1) > has [0.5]") == ("range [0, 1)", "has [0.5]")
expect guess_split("add() > 1) is empty") == ("add()", "1) is empty")
expect guess_split("TestCart/empty") == ("TestCart", "empty")
expect guess_split("smoke") == ("", "smoke")

test "no parameters change a test's suite" (choices: List<u8>) {
  (open, close, others) = each(("[", "]", "( )"), ("(", ")", "[ ]"))
  pieces = suite_separators + others.words().map(word => Text(word)) + ["x", "{open}.{close}"]
  parameters = choices.map(choice => pieces[choice % pieces.size]).join("")
  for separator in suite_separators {
    rest = "add{open}{parameters}{close}"
    expect guess_split("Cart{separator}{rest}") == ("Cart", rest[..])
  }
}
