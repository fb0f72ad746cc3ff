// A proof about choosing the next trip from town.
part of trip

// What she spends in town doesn't count against a later trip, even if she chooses its day before
// this one is over.
pub fn later_trip_has_its_own_data(trip: Trip, chosen: time.Date, now: time.Date) -> Bool {
  claim result

  if time.days_between(trip.day, chosen) <= 1 or now <= trip.day { return true }
  var later = trip
  later.set_day(chosen, trip.day)
  later.catch_up(now)
  later.data_left() == trip.allowance
}
