import ./samples { july, redrill, visit }

fn logbook_of(readings: [Reading]) -> Logbook {
  var log = Logbook()
  for line, reading in readings {
    log.add(Entry { reading, line, is_mark_empty: false, is_density_assumed: false })
  }

  log
}

test "a stake's readings are put in order of time, with a redrill last on its day" {
  log = logbook_of([visit(30, 1), redrill(10, 0), visit(10, 3), redrill(1, 2)])
  expect log.readings(redrill_gap: 3) == [redrill(1, 2), visit(10, 3), redrill(10, 0), visit(30, 1)]
}

test "inheriting a mark doesn't change a reading's place" {
  var log = logbook_of([redrill(10, 0), visit(10, 3), visit(1, 2)])
  log.add_rejected_redrill(july(9))
  expect log.readings(redrill_gap: 3).map(reading => (reading.exposed, reading.is_redrilled))
    == [(2, false), (3, true), (0, true)]
}
