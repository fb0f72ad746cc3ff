import ./samples { january }

fn trip_on(day: Int) -> Trip {
  Trip { day: january(day), allowance: 50, downloads: [Download { lesson: 1, size: 20 }] }
}

test "a trip keeps its count of data until its day is over" {
  for today in [3, 10] {
    var trip = trip_on(10)
    trip.catch_up(january(today))
    expect trip.day == january(10) and trip.data_left() == 30
  }
}

test "a trip that has passed gives way to the next that hasn't" {
  for (today, next) in [(11, 17), (17, 17), (18, 24), (25, 31)] {
    var trip = trip_on(10)
    trip.catch_up(january(today))
    expect trip.day == january(next) and trip.data_left() == 50
  }
}

test "no data is left once more than the allowance has gone" {
  expect Trip { ..trip_on(10), allowance: 15 }.data_left() == 0
}

test "a clock that's years behind doesn't make the wait endless" {
  expect trip_on(10).days_to_go(january(7)) == 3
  expect trip_on(10).days_to_go(time.Date { year: 1970, month: 1, day: 1 }) == max_days
}

type Few = Int where 0 <= it <= 3
type Event = choose_day(Few) | fetch | sleep

// Choosing tomorrow while she's in town is staying the night, which is still the same trip.
test "data counts until she has left town, however she chooses her days" (days: List<List<Event>>) {
  var today = january(10), trip = Trip(today, 1000, days_apart: 3)
  var spent = 0, was_in_town = true
  for event in days.flat_map(events => events + [Event.sleep]) {
    match event {
      :choose_day(wait) => trip.set_day(days_after(today, wait), today)
      :fetch => {
        trip.downloads.push(Download { lesson: 1, size: 0.01 })
        spent += 1
      }
      :sleep => {
        today = days_after(today, 1)
        if was_in_town and trip.day != today { spent = 0 }
        was_in_town = false
      }
    }

    trip.catch_up(today)
    if trip.day == today { was_in_town = true }
    expect trip.data_used().units == spent
  }
}
