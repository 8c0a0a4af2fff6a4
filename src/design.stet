// An order, together with how it would divide the explanations.
import ./casebook { Casebook }
import ./explanations { Tally }
import ./order { Item, Order }

// `tally` counts the explanations whose spoiler is this test, or is in this suite.
pub data Row { item: Item, tally: Tally, is_after_target: Bool }

// `earlier` is what would run before the target.
pub type Design {
  pub readonly order: Order,
  pub readonly tests: List<Size>,
  pub readonly earlier: List<Size>,
  pub readonly rows: List<Row>,
  pub readonly total: Tally,
}
  claim order.keeps_suites_together(@tests, @order.suite_of)

const no_blame = Tally { failing: 0, passing: 0 }

pub fn Design.new(book: Casebook, take arranged: Order) -> Design {
  tests = arranged.tests()
  earlier = copy casebook.before_target(tests, book.target())
  division = book.explanations.divide(earlier)

  var by_suite = List.filled(book.suites.size, no_blame)
  for test, tally in division.by_spoiler {
    edit sum = by_suite[book.suite_of[test]]
    sum.failing += tally.failing
    sum.passing += tally.passing
  }

  var rows = List<Row>(), is_after_target = false
  for item in arranged.items() {
    is_target = item == :test(book.target())
    tally = match item {
      :suite(suite) => by_suite[suite]
      :test(_) if is_target => no_blame
      :test(test) => division.by_spoiler[test]
    }

    rows.push(Row { item, tally, is_after_target })
    if is_target { is_after_target = true }
  }

  Design { order: arranged, tests, earlier, rows, total: division.total }
}

pub fn Design.row_of(self, item: Item) -> Size {
  @rows.find_where(row => row.item == item) else panic("every suite and test has a row")
}
