// Lets a search skip the choices that can't do well enough. Each bound may be too hopeful, which
// only costs steps, but must never rule out a choice that would do.
part of search

// Where a choice stands once its first items are decided.
data Prospect {
  // The items that she has for certain, and those that she could still take.
  in_reach: List<Bool>,
  // Those of them that are still to be decided.
  on_offer: List<Bool>,
  left: Megabytes,
  // The minutes that she has for certain, and how many of those each subject could hold up.
  minutes: Int,
  at_stake: List<Int>,
}

// If this is false, no choice that begins this way scores as much as is `wanted`.
fn Search.might_reach(self, wanted: Score, start: [Bool]) -> Bool {
  prospect = @prospect(start)
  might_fill = @might_buy(prospect, wanted.minutes)

  // Only a second subject can make up for too few minutes. Most choices end here.
  if not might_fill and @has_every_subject(wanted) { return false }

  // It has to win on subjects, or else on minutes, or else match both and do as well on the backup.
  if_all_free = @score(prospect.in_reach)
  if_all_free >= wanted
    and (if_all_free.subjects() > wanted.subjects()
      or (if_all_free.minutes > wanted.minutes and @might_buy(prospect, wanted.minutes + 1))
      or (might_fill
        and if_all_free.backup_minutes >= wanted.backup_minutes
        and @might_buy_backup(prospect, wanted)))
}

fn Search.prospect(self, start: [Bool]) -> Prospect {
  var in_reach = List.filled(@items.size, false), on_offer = List.filled(@items.size, false)
  var at_stake = List.filled(@subject_count, 0), left = @unspent, minutes = 0
  for at, item in @items {
    in_reach[at] = if at < start.size { start[at] } else { item.can_be_taken(in_reach, left) }
    if not in_reach[at] { continue }
    if item.standing == :open {
      on_offer[at] = at >= start.size
      if on_offer[at] { continue }
      left -= item.cost
    }

    minutes += item.minutes
    for subject in item.subjects { at_stake[subject] += item.minutes }
  }

  Prospect { in_reach, on_offer, left, minutes, at_stake }
}

// The fields of a score that count for more than its minutes.
fn Score.subjects(self) -> (Bool, Bool) { (@has_second_starter, @has_backup) }

// Whether no choice could beat this score on its subjects.
fn Search.has_every_subject(self, score: Score) -> Bool {
  score.has_backup and (score.has_second_starter or @goal.second_starters.is_empty())
}

// Whether what's left might bring her work up to these minutes.
fn Search.might_buy(self, prospect: Prospect, minutes: Int) -> Bool {
  @least_cost(prospect, minutes - prospect.minutes) <= prospect.left
}

// Whether it might do so with enough of them outside the subject that she has most of.
fn Search.might_buy_backup(self, prospect: Prospect, wanted: Score) -> Bool {
  main = prospect.at_stake.find(prospect.at_stake.max() else 0) else 0
  outside = max(0, wanted.backup_minutes - (prospect.minutes - prospect.at_stake[main]))
  anywhere = wanted.minutes - prospect.minutes - outside
  @least_cost(prospect, outside, without_subject: main) + @least_cost(prospect, anywhere)
    <= prospect.left
}

// What this much more work would cost if she could buy the items that are on offer by the minute.
fn Search.least_cost(
  self,
  prospect: Prospect,
  minutes: Int,
  without_subject: Size? = none,
) -> Megabytes {
  var units = 0, short = minutes
  for at in @by_price {
    if short <= 0 { break }
    item = @items[at]
    if not prospect.on_offer[at] { continue }
    if without_subject is some(subject) and item.subjects.has(subject) { continue }
    units += item.cost.units * min(short, item.minutes) / item.minutes
    short -= item.minutes
  }

  Megabytes.units(units)
}
