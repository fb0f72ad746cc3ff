// A trip to town: when it is, and how much data it has left.
import json { Json }
import time
import ./lesson { FileSize, LessonId, Megabytes }

part proofs/trip

pub const max_days = 60
pub const max_amount = 1_000_000

pub type DaysApart = Int where 1 <= it <= max_days
pub type Amount = Megabytes where 0 <= it <= max_amount

// A download keeps its own size, since the data stays spent if its lesson is removed.
pub data Download {
  lesson: LessonId,
  size: FileSize,
  // Either of these means that it wasn't just a tick in the list, as in_town.stet explains.
  is_extra: Bool = false,
  is_begun_early: Bool = false,
}

pub type Trip {
  pub readonly day: time.Date,
  pub days_apart: DaysApart = 7,
  pub allowance: Amount,
  pub downloads: List<Download> = [],
  // If she chose `day` on a day that she was in town, this is that day, until it's over.
  pub readonly in_town_on: time.Date? = none,
}

pub Trip is Json

pub fn Trip.new(day: time.Date, allowance: Amount, days_apart: DaysApart = 7) -> Trip {
  Trip { day, days_apart, allowance }
}

pub fn days_after(day: time.Date, count: Int) -> time.Date {
  day.plus_days(count) else panic("the date is beyond the calendar")
}

pub fn Trip.data_used(self) -> Megabytes { @downloads.sum(download => download.size) }

pub fn Trip.data_left(self) -> Megabytes { max(0, @allowance - @data_used()) }

pub fn Trip.downloaded(self) -> List<LessonId> { @downloads.map(download => download.lesson) }

pub fn Trip.has_downloaded(self, id: LessonId) -> Bool {
  @downloads.any(download => download.lesson == id)
}

// The limit matters on a phone whose clock has gone back to 1970 after its battery ran out.
pub fn Trip.days_to_go(self, today: time.Date) -> Int {
  claim (result == 0) == (@day <= today)
  claim if 0 < result < max_days { today.plus_days(result) == @day }

  time.days_between(today, @day).clamp(0, max_days)
}

// Choosing a day gives no data back today, so choosing the old one again is safe.
pub fn Trip.set_day(edit self, day: time.Date, today: time.Date) {
  claim @day == day and @downloads == old @downloads
  claim @allowance == old @allowance and @days_apart == old @days_apart
  claim @in_town_on == if old @day == today { some(today) } else { old @in_town_on }

  if @day == today { @in_town_on = today }
  @day = day
}

// Whether she has been to town and come home. If she chose the very next day, she stayed the night.
fn Trip.has_left_town(self, today: time.Date) -> Bool {
  @day < today or (@in_town_on is some(day) and day < today and time.days_between(day, @day) > 1)
}

// Once a trip's day has passed, the next one takes its place, with a fresh allowance.
pub fn Trip.catch_up(edit self, today: time.Date) {
  claim if old @day >= today and (old @in_town_on else today) >= today { identical(self, old self) }
  claim if old @day >= today { @day == old @day }
  claim if not old @has_left_town(today) { @downloads == old @downloads }
  claim @allowance == old @allowance and @days_apart == old @days_apart
  claim if old @day < today or old @has_left_town(today) {
    @downloads.is_empty() and @data_left() == @allowance
  }

  // The next one is the first that hasn't passed, in her usual rhythm.
  claim if old @day < today {
    0 <= time.days_between(today, @day) < @days_apart
      and time.days_between(old @day, @day) % @days_apart == 0
  }

  // So the allowance isn't renewed a second time on the same day.
  claim @day >= today and not @has_left_town(today)

  if @has_left_town(today) { @downloads.clear() }
  if @in_town_on is some(day) and day < today { @in_town_on = none }
  if @day >= today { return }
  wait = time.days_between(today, @day).floor_mod(@days_apart)
  @day = days_after(today, wait)
}
