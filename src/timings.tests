fn rehearsed(runs: [List<Pause>]) -> Timings {
  Timings { rehearsals: runs.map(longest_pauses => Rehearsal { longest_pauses }) }
}

test "the longest pause of any section of any rehearsal sets the patience" {
  timings = rehearsed([[1s, 2s], [10s, 0s], [3s, 3s]])
  expect not timings.is_unusual(none, 16s)
  expect timings.is_unusual(none, 16001ms)
}

test "a demo with no pauses still gets a second" { expect rehearsed([[0s]]).patience(none) == 1s }

test "no silence is unusual before a rehearsal" { expect not rehearsed([]).is_unusual(none, 24h) }

test "a rehearsal keeps each section's longest pause" {
  var rehearsal = Rehearsal.new(2)
  rehearsal.add_pause(1, 3s)
  rehearsal.add_pause(1, 2s)
  rehearsal.add_pause(2, 1s)
  expect rehearsal == Rehearsal { longest_pauses: [0s, 3s, 1s] }
}

test "timings are saved in milliseconds, and a negative one is refused" {
  saved = `{"rehearsals":[{"longest_pauses_ms":[1500,0]}]}`
  expect json.encode(rehearsed([[1500ms, 0s]])) == saved
  expect json.try_decode<Timings>(saved.replace("1500", "-1")) is none
}
