import ./samples { crew_at, non_stop_at, sample_line, train_at }

fn are_apart(a: Booking, b: Booking) -> Bool {
  expect keep_apart(sample_line(), a, b) == keep_apart(sample_line(), b, a)
  keep_apart(sample_line(), a, b)
}

fn suits(booking: Booking) -> Bool { suits_line(sample_line(), booking) }

test "a train may follow another at exactly the margin, and no closer" {
  expect are_apart(non_stop_at(:loaded, 0), non_stop_at(:loaded, 35))
  expect not are_apart(non_stop_at(:loaded, 0), non_stop_at(:loaded, each(0, 30, 34)))
}

test "opposing trains can cross only if one waits" {
  loaded = non_stop_at(:loaded, 0)
  expect are_apart(loaded, train_at(:empty, 2_000, [(15, 35), (35, 55), (65, 85), (85, 105)]))
  expect not are_apart(loaded, non_stop_at(:empty, each(-84..125)))
}

test "a siding holds one train at a time" {
  loaded = train_at(:loaded, 2_000, [(0, 30), (30, 60), (70, 108), (108, 138)])
  expect not are_apart(loaded, train_at(:empty, 2_000, [(15, 35), (35, 55), (65, 85), (85, 105)]))
}

test "a crew takes the sidings between its sections, but not those at its ends" {
  waits_at_birch = train_at(:empty, 2_000, [(0, 20), (20, 40), (200, 220), (220, 240)])
  expect not are_apart(waits_at_birch, crew_at(1, 2, 100, 150))
  expect are_apart(waits_at_birch, crew_at(0, 1, 100, 150))
  expect are_apart(crew_at(2, 3, 100, 150), crew_at(0, 1, 100, 150))
  expect not are_apart(crew_at(1, 3, 154, 160), crew_at(0, 1, 100, 150))
}

test "a train may wait in a siding of exactly its length" {
  waits_at_cedar = [(0, 20), (30, 50), (50, 70), (70, 90)]
  expect suits(train_at(:empty, 1_500, waits_at_cedar))
  expect not suits(train_at(:empty, 1_501, waits_at_cedar))
}

test "only an empty train may stop on a forbidden slope" {
  expect suits(train_at(:empty, 2_000, [(0, 20), (20, 40), (40, 60), (70, 90)]))
  expect not suits(train_at(:loaded, 2_000, [(0, 30), (40, 78), (78, 108), (108, 138)]))
}

test "a loaded train loses the penalty when it stops" {
  expect suits(train_at(:loaded, 2_000, [(0, 30), (30, 60), (61, 99), (99, 129)]))
  expect not suits(train_at(:loaded, 2_000, [(0, 30), (30, 60), (61, 91), (91, 121)]))
}

test "a booking has to be whole, in order and on the line" {
  expect not suits(train_at(:empty, 2_000, [(0, 20), (20, 40), (40, 60)]))
  expect not suits(train_at(:empty, 2_000, [(0, 20), (19, 39), (39, 59), (59, 79)]))
  expect not suits(crew_at(3, 4, 0, 10))
}

test "a train may not leave a section before its reported arrival" {
  var booking = non_stop_at(:loaded, 0)
  reported = each(60, 61)
  if edit booking is :train(train) { train.legs[1].earliest_exit = reported }
  expect suits(booking) == (reported == 60)
}
