fn want(waiting: Size, new_minutes: Size = 0, ticked: Size = 0) -> Want {
  Want { new_minutes, ticked, waiting }
}

test "one at a time, each show takes all that it has waiting while time lasts" {
  expect share([want(50), want(100), want(9, new_minutes: 9)], 120, :in_turn) == [50, 70, 0]
  expect share([want(50), want(10)], 120, :in_turn) == [50, 10]
  expect share([], 120, each(:in_turn, :together)).is_empty()
}

test "a bit of each gives the new minutes first, from the top, while time lasts" {
  wants = [want(99, new_minutes: 30), want(5, new_minutes: 30), want(99, new_minutes: 30), want(99)]
  expect share(wants, 50, :together) == [30, 5, 15, 0]
}

test "the rest is shared evenly, with odd minutes to the least waiting, and then to higher rows" {
  expect share([want(999, new_minutes: 23), want(999)], 120, :together) == [72, 48]
  expect share([want(999, new_minutes: 23), want(975)], 120, :together) == [71, 49]
  expect share([want(99), want(99), want(99)], 11, :together) == [4, 4, 3]
  expect share([want(99), want(99), want(98)], 11, :together) == [4, 3, 4]
}

test "ticked minutes count as waiting, when it's decided who gets an odd minute" {
  expect share([want(97, ticked: 3), want(99)], 8, :together) == [2, 6]
}

test "what a show can't use goes evenly to the others" {
  expect share([want(24, new_minutes: 23), want(999)], 120, :together) == [24, 96]
  expect share([want(99), want(99), want(2)], 10, :together) == [4, 4, 2]
}

test "ticked minutes count toward a show's new minutes, and then toward its even share" {
  expect share([want(999, new_minutes: 23, ticked: 17), want(999)], 103, :together) == [55, 48]
  expect share([want(999, new_minutes: 23, ticked: 60), want(999)], 60, :together) == [11, 49]
  expect share([want(999, new_minutes: 23, ticked: 100), want(999)], 20, :together) == [0, 20]
}
