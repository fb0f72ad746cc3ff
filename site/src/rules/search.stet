// Looks for the downloads that give the most useful work for the budget. This is a knapsack problem
// with prerequisites, so the search is cut short on a large board. Nothing here is trusted: it only
// proposes, and downloads.stet decides.
import ./course { Course }
import ./fullest { Option }
import ./lesson { Lesson, LessonId, Megabytes }
import ./study

// How many lessons one search may look at, which keeps it quick on a cheap phone.
const max_steps = 100_000

pub data Goal {
  budget: Megabytes,
  // Having any one of these lessons comes before all else.
  second_starters: List<LessonId> = [],
  minutes: Int,
  // How much work she'd like to have left, whichever subject she gets stuck in.
  backup_minutes: Int,
  uses_spare_data: Bool = false,
  // The lessons that she has already downloaded on this trip.
  downloaded: List<LessonId> = [],
}

// A lesson that could be part of her work.
data Item {
  id: LessonId,
  cost: Megabytes,
  minutes: Int,
  // The positions of its unlearned prerequisites, which are earlier items.
  needs: List<Size>,
  // Each subject that could hold it up, which includes those of its prerequisites.
  subjects: List<Size>,
  is_second_starter: Bool,
}

// Scores are compared field by field, and nothing beyond the goal counts.
data Score { has_second_starter: Bool, has_backup: Bool, minutes: Int, backup_minutes: Int }
Score is Ordered

data Search { items: List<Item>, subject_count: Size, goal: Goal }
data Outcome { ids: List<LessonId>, score: Score, is_best: Bool }

// Returns the ids of the lessons to download, given the course as it'll be on the trip's day. If
// the search in her own order is cut short, a second one begins with `starters`, which are the
// cheapest way to a backup, and goes on by price. If she's still short, the fullest choice is tried
// too.
pub fn propose(course: Course, goal: Goal, starters: [Lesson]) -> List<LessonId> {
  lessons = study.prerequisites_first(course.lessons.filter(lesson => not lesson.is_learned()))
  by_priority = Search(course, lessons, goal)
  first = by_priority.run(max_steps)
  if first.is_best { return first.ids }

  by_price = study.prerequisites_first(starters + by_priority.thriftiest_first(lessons))
  second = Search(course, by_price, goal).run(max_steps)
  best = if second.score > first.score { second } else { first }
  if second.is_best or best.score.minutes == goal.minutes { return best.ids }

  by_fullness = study.prerequisites_first(by_priority.fullest_first(lessons))
  third = Search(course, by_fullness, goal).run(0)
  if third.score > best.score { third.ids } else { best.ids }
}

// Each of `lessons` has to come after its prerequisites.
fn Search.new(course: Course, lessons: [Lesson], goal: Goal) -> Search {
  learned = study.learned_ids(course)
  var items = List<Item>(), positions = Map<LessonId, Size>(), subjects = Map<Text, Size>()
  for lesson in lessons {
    unlearned = lesson.needs.filter(need => not learned.has(need))
    needs = unlearned.filter_map(need => positions.get(need))
    if lesson.status == :stuck or needs.size < unlearned.size { continue }

    var held_up_by: List<Size> = [subjects.get_or_insert(lesson.subject, subjects.size)]
    for subject in needs.flat_map(need => items[need].subjects) {
      if not held_up_by.has(subject) { held_up_by.push(subject) }
    }

    cost: Megabytes = if lesson.has_file() { 0 } else { lesson.size }
    positions[lesson.id] = items.size
    items.push(Item {
      id: lesson.id,
      cost,
      minutes: lesson.minutes_left(),
      needs,
      subjects: held_up_by,
      is_second_starter: goal.second_starters.has(lesson.id),
    })
  }

  Search { items, subject_count: subjects.size, goal }
}

// Tries the choices in order of priority, so that of those that are equally good, it finds the one
// that favors the lessons at the front.
fn Search.run(self, step_limit: Int) -> Outcome {
  ceiling = @score(List.filled(@items.size, true))
  var chosen = List.filled(@items.size, false)
  @fill(edit chosen, 0)
  var best = copy chosen, best_score = @score(chosen), steps = 0
  while best_score < ceiling and steps < step_limit and @advance(edit chosen) {
    steps += @items.size
    score = @score(chosen)
    if score > best_score { (best, best_score) = (copy chosen, score) }
  }

  if not @goal.uses_spare_data { @trim(edit best) }
  var ids = List<LessonId>()
  for at, item in @items {
    if best[at] and item.cost > 0 { ids.push(item.id) }
  }

  Outcome { ids, score: best_score, is_best: best_score == ceiling or steps < step_limit }
}

// Keeps the choices before `from`, and after that takes each item that's ready and affordable.
fn Search.fill(self, edit chosen: List<Bool>, from: Size) {
  var left = @goal.budget
  for at, item in @items {
    if at >= from {
      chosen[at] = item.cost <= left and item.needs.all(need => chosen[need])
    }

    if chosen[at] { left -= item.cost }
  }
}

// Gives up the last download, and spends its share on what follows. Returns false if there's none.
fn Search.advance(self, edit chosen: List<Bool>) -> Bool {
  for at, item in reverse @items {
    if chosen[at] and item.cost > 0 {
      chosen[at] = false
      @fill(edit chosen, at + 1)
      return true
    }
  }

  false
}

// Data costs money, so this drops the downloads that the goal can do without, from the back. It
// stops at one that's needed to fill the days, since she'd rather have those ahead of it. One that
// she has just downloaded stops it too, or ticking that off would change the rest of the list.
fn Search.trim(self, edit chosen: List<Bool>) {
  reached = @score(chosen)
  for at, item in reverse @items {
    if not chosen[at] or (item.cost == 0 and not @goal.downloaded.has(item.id)) { continue }
    chosen[at] = false
    without = @score(chosen)
    chosen[at] = without < reached or item.cost == 0
    if without.minutes < reached.minutes { return }
  }
}

fn Search.score(self, chosen: [Bool]) -> Score {
  var is_usable = List.filled(@items.size, false), at_stake = List.filled(@subject_count, 0)
  var minutes = 0, has_second_starter = false
  for at, item in @items {
    if not chosen[at] or not item.needs.all(need => is_usable[need]) { continue }
    is_usable[at] = true
    minutes += item.minutes
    if item.is_second_starter { has_second_starter = true }
    for subject in item.subjects { at_stake[subject] += item.minutes }
  }

  backup = minutes - (at_stake.max() else 0)
  Score {
    has_second_starter,
    has_backup: backup > 0,
    minutes: min(minutes, @goal.minutes),
    backup_minutes: min(backup, @goal.backup_minutes),
  }
}

// Puts the lessons that cost least for each minute at the front. A lesson is counted along with its
// costliest line of prerequisites, so that a small worksheet doesn't drag in a large video.
fn Search.thriftiest_first(self, lessons: [Lesson]) -> List<Lesson> {
  var lines = List<(Int, Int)>(), prices = Map<LessonId, Int>()
  for item in @items {
    (cost_before, minutes_before) = item.needs.map(need => lines[need]).max() else (0, 0)
    (cost, minutes) = (cost_before + item.cost.units, minutes_before + item.minutes)
    lines.push((cost, minutes))
    prices[item.id] = cost * 1000 / minutes
  }

  lessons.sorted_by(lesson => prices.get(lesson.id) else Int.max_value())
}

// Puts the lessons that together give the most work at the front.
fn Search.fullest_first(self, lessons: [Lesson]) -> List<Lesson> {
  options =
    @items.map(item => Option { cost: item.cost, minutes: item.minutes, after: item.needs.max() })
  var ids = Set<LessonId>()
  for at in fullest.pack(options, @goal.budget, @goal.minutes) { ids.add(@items[at].id) }

  lessons.sorted_by(lesson => not ids.has(lesson.id))
}
