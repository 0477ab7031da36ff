import ./span { dates, day }

fn june(cleaning_days: CleaningDays) -> Calendar {
  Calendar {
    empty: dates("06-01", "07-01"),
    cleaning_days,
    taken: [dates("06-10", "06-20")],
    today: day("06-03").day_number(),
  }
}

test "a stay has to leave the cleaning days on both sides of an accepted one" {
  expect june(2).obstacle_to(dates("06-03", "06-08")) is none
  expect june(2).obstacle_to(dates("06-03", "06-09")) == some(:cleaning)
  expect june(2).obstacle_to(dates("06-03", "06-11")) == some(:taken)
  expect june(2).obstacle_to(dates("06-05", "06-25")) == some(:taken)
  expect june(2).obstacle_to(dates("06-21", "07-01")) == some(:cleaning)
  expect june(2).obstacle_to(dates("06-22", "07-01")) is none
}

test "with no cleaning days, a guest can arrive on the day that another leaves" {
  expect june(0).free_stretches() == [dates("06-03", "06-10"), dates("06-20", "07-01")]
}

test "a stay can't begin in the past, or outlast the tenant's time away" {
  expect june(2).obstacle_to(dates("06-02", "06-05")) == some(:passed)
  expect june(2).obstacle_to(dates("06-25", "07-02")) == some(:outside)
}

test "a stay fits just when it's within a free stretch" {
  calendar = Calendar {
    ..june(each(0, 1, 3, 14)),
    taken: [dates("06-20", "06-22"), dates("06-10", "06-13")],
  }

  stretches = calendar.free_stretches()
  (first, last) = (calendar.empty.start - 2, calendar.empty.end + 2)
  for start in first..last {
    for end in start + 1..=last {
      stay = Span { start, end }
      expect calendar.has_room_for(stay) == stretches.any(free => free.covers(stay))
    }
  }
}
