// Medians of times, in milliseconds.

// Twice the middle time, or the sum of the middle two.
pub spec fn doubled_middle(times: [Int]) -> Int {
  (in_order, half) = (times.sorted(), times.size / 2)
  if times.size % 2 == 1 { 2 * in_order[half] } else { in_order[half - 1] + in_order[half] }
}

// Doubling keeps a median whole when it falls between two milliseconds.
pub fn doubled(times: [Int]) -> Int {
  require not times.is_empty()
  claim result == doubled_middle(times)

  in_order = times.sorted()
  in_order[(times.size - 1) / 2] + in_order[times.size / 2]
}

pub fn of(times: [Int]) -> Int? {
  claim (result is none) == times.is_empty()

  // It's the middle time, or halfway between the middle two, rounded down.
  spec in_order = times.sorted()
  spec half = times.size / 2
  claim if times.size % 2 == 1 { result == in_order[half] }
  claim if times.size % 2 == 0 and half > 0 { result == (in_order[half - 1] + in_order[half]) / 2 }

  // So a few long interruptions, or a few hasty answers, can't pull it away from the rest.
  claim if result is some(ms) {
    times.count(time => time < ms) <= half and times.count(time => time > ms) <= half
  }

  if times.is_empty() { return none }
  median = doubled(times) / 2
  prove in_order[half..].count(time => time < median) == 0
  prove in_order.count(time => time < median) <= half
  prove in_order[..times.size - half].count(time => time > median) == 0
  prove in_order.count(time => time > median) <= half
  median
}

// The average of several groups' medians. Only the average is rounded down, and not each median.
pub fn average(groups: [List<Int>]) -> Int {
  require not groups.is_empty() and groups.all(times => not times.is_empty())

  groups.sum(times => doubled(times)) / (2 * groups.size)
}
