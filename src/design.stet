// An order, together with how it would divide the explanations.
import ./casebook { Casebook, Run }
import ./explanations { Explanation, Tally, is_tally_of, leaves_spoiled }
import ./lists { has_no_repeats }
import ./order { Item, Order }

// `tally` counts the explanations whose spoiler is this test, or is in this suite.
pub data Row { item: Item, tally: Tally, is_after_target: Bool }

// `earlier` is what would run before the target.
pub type Design {
  pub readonly order: Order,
  pub readonly tests: List<Size>,
  pub readonly earlier: List<Size>,
  pub readonly rows: List<Row>,
  pub readonly total: Tally,
}
  claim order.keeps_suites_together(@tests, @order.suite_of)
  claim has_no_repeats(@tests) and @tests.has(@order.target)
  claim @order.runs_as(@tests)
  claim @earlier == casebook.lead_up(@tests, @order.target)
  claim @rows.map(row => row.item) == @order.items()

const no_blame = Tally { failing: 0, passing: 0 }

pub spec fn is_order_for(book: Casebook, arranged: Order) -> Bool {
  arranged.suite_of == book.suite_of and arranged.target == book.tests.size - 1
}

pub fn order_like(book: Casebook, tests: [Size]) -> Order {
  claim is_order_for(book, result)

  Order.like(tests, book.suite_of, book.suites.size, book.target())
}

// It arranges this casebook's tests, and counts this casebook's explanations.
pub spec fn Design.is_for(self, book: Casebook) -> Bool {
  is_order_for(book, @order)
    and is_tally_of(@total, book.explanations.listed(), @earlier)
    and every row in @rows { is_tally_of(row.tally, blamed_on(row.item, book), @earlier) }
}

// The explanations whose spoiler is this test, or is in this suite.
spec fn blamed_on(item: Item, book: Casebook) -> List<Explanation> {
  match item {
    :suite(suite) => blamed_in(suite, book, book.explanations.blame.size)
    :test(test) if test < book.explanations.blame.size => book.explanations.blaming(test)
    :test(_) => []
  }
}

spec fn blamed_in(suite: Size, book: Casebook, end: Size) -> List<Explanation> {
  require end <= book.explanations.blame.size
  claim has_no_repeats(result) and every one: Explanation {
    result.has(one)
      == (one.spoiler < end and book.suite_of[one.spoiler] == suite and book.explanations.has(one))
  }

  if end == 0 { return [] }
  before = blamed_in(suite, book, end - 1)
  if book.suite_of[end - 1] == suite { before + book.explanations.blaming(end - 1) } else { before }
}

pub fn Design.new(book: Casebook, take arranged: Order) -> Design {
  proved require is_order_for(book, arranged)
  claim identical(result.order, arranged) and result.is_for(book)
  claim result.tests == arranged.tests()

  tests = arranged.tests()
  earlier = copy casebook.before_target(tests, book.target())
  division = book.explanations.divide(earlier)
  rows = rows_for(arranged.items(), book, division.by_spoiler, proof_only(earlier))
  Design { order: arranged, tests, earlier, rows, total: division.total }
}

fn rows_for(
  items: [Item],
  book: Casebook,
  by_spoiler: [Tally],
  earlier: ProofOnly<List<Size>>,
) -> List<Row> {
  proved require by_spoiler.size == book.explanations.blame.size
  proved require every test, tally in by_spoiler {
    is_tally_of(tally, book.explanations.blaming(test), earlier)
  }

  claim result.map(row => row.item) == items
  claim every row in result { is_tally_of(row.tally, blamed_on(row.item, book), earlier) }

  var by_suite = List.filled(book.suites.size, no_blame)
  for test, tally in by_spoiler {
    invariant every suite, total in by_suite {
      is_tally_of(total, blamed_in(suite, book, test), earlier)
    }

    edit sum = by_suite[book.suite_of[test]]
    sum.failing += tally.failing
    sum.passing += tally.passing
  }

  var rows = List<Row>(), is_after_target = false
  for item in items {
    is_target = item == :test(book.target())
    tally = match item {
      :suite(suite) => by_suite[suite]
      :test(_) if is_target => no_blame
      :test(test) => by_spoiler[test]
    }

    rows.push(Row { item, tally, is_after_target })
    if is_target { is_after_target = true }
  }

  rows
}

// `next` has the same tests as `book`, and the same runs with results, and `entered` too.
spec fn adds_result(book: Casebook, entered: Run, next: Casebook) -> Bool {
  next.tests == book.tests and entered.status is :passed | :failed and every run: Run {
    if run.status is :passed | :failed {
      next.runs.has(run) == (book.runs.has(run) or run == entered)
    }
  }
}

// The division that she's shown is what she gets.
pub proof fn Design.foretells_what_is_left(self, book: Casebook, entered: Run, next: Casebook) {
  require @is_for(book), entered.tests == @tests, adds_result(book, entered, next)

  spec has_failed = entered.status is :failed
  claim every one: Explanation {
    next.explanations.has(one)
      == (book.explanations.has(one) and leaves_spoiled(one, @earlier) == has_failed)
  }

  claim next.explanations.listed().size == if has_failed { @total.failing } else { @total.passing }

  prove next.runs.has(entered)
  prove every one: Explanation {
    next.explanations.has(one)
      == (book.explanations.has(one) and not entered.contradicts(one, book.target()))
  }

  left = next.explanations.listed()
  foretold = book.explanations.listed().filter(one => leaves_spoiled(one, @earlier) == has_failed)
  pigeonhole(left, one => one, foretold)
  pigeonhole(foretold, one => one, left)
}

pub fn Design.row_of(self, item: Item) -> Size {
  @rows.find_where(row => row.item == item) else panic("every suite and test has a row")
}
