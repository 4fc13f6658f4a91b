// Helpers for the tests that give a set of readings and the answer that it should get.
import ../unfold { Answer, Range, Sensor, Unfolder }

pub fn up_to(high: Int) -> Range { Range { low: 0, high } }

pub fn within(low: Int, high: Int) -> Answer { :within(Range { low, high }) }

pub fn chosen(low: Int, high: Int) -> Answer { :chosen(Range { low, high }) }

// A sensor's period and tolerance, and its reading.
pub type Report = (Int, Int, Int)

pub fn unfolder_for(reports: [Report], range: Range, marker: Int? = none) -> Unfolder {
  Unfolder.new(reports.map(((period, tolerance, _)) => Sensor { period, tolerance }), range, marker)
}

pub fn readings_of(reports: [Report]) -> List<Int> { reports.map(report => report.2) }

pub fn all_orders(reports: [Report]) -> List<List<Report>> {
  var orders: List<List<Report>> = [[]]
  for report in reports {
    orders = orders.flat_map(order => {
      List.filled_by(order.size + 1, at => order[..at] + [report] + order[at..])
    })
  }

  orders
}

// Tries the sensors in every order.
pub fn expect_answer(reports: [Report], range: Range, answer: Answer) {
  for order in all_orders(reports) {
    expect unfolder_for(order, range).resolve(readings_of(order)) == answer
  }
}

// Tries the sensors in every order.
pub fn expect_suspect(reports: [Report], range: Range, suspect: Report?) {
  for order in all_orders(reports) {
    expect unfolder_for(order, range).suspect(readings_of(order)).map(at => order[at]) == suspect
  }
}
