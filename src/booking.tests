test "a leg that was stored without its reported arrival keeps the planned one" {
  on_time = LegV1 { enters: 10, leaves: 40, ready: 5 }
  expect Leg.upgrade(on_time) == Leg { enters: 10, leaves: 40, ready: 5, earliest_exit: 5 }
  expect Leg.upgrade(LegV1 { ..on_time, lost_minutes: 7 })
    == Leg { enters: 10, leaves: 40, ready: 5, earliest_exit: 40, lost_minutes: 7 }
}
