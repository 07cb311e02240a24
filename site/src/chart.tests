import ./helpers/surveys { visits_taking }

test "one long stare is cut off, and doesn't set the scale" {
  chart = Chart(visits_taking(List.filled(39, 3000) + [600_000]), 436.0)
  expect chart.top_seconds == 4 and chart.x_of(10) == 136.0
  expect [0, 2000, 4000, 600_000].map(ms => chart.y_of(ms)) == [212.0, 115.0, 18.0, 18.0]
}

test "each shore that was walked has a stretch, with its own time for giving up" {
  expect stretches(visits_taking(List.filled(14, 3000) + [500, 900, 600])) == [
    Stretch { shore: :landing, first: 0, end: 14, giving_up_ms: 3000 },
    Stretch { shore: :flats, first: 14, end: 17, giving_up_ms: 600 },
  ]
  expect stretches([]).is_empty() and Chart([], 400.0).top_seconds == 2
}

test "surveys are numbered as closely as there's room for" {
  expect fitting([], 3, 358.0).numbers() == [1, 2, 3]
  expect fitting([], 30, 358.0).numbers() == [1, 5, 10, 15, 20, 25, 30]
  expect fitting([], 200, 358.0).numbers() == [1, 50, 100, 150, 200]
  expect fitting([], 200, 0.0).numbers() == [1]
}
