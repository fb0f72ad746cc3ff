// Looks for the downloads that give the most useful work for the budget. This is a knapsack problem
// with prerequisites, so the search is cut short on a large board. Nothing here is trusted: it only
// proposes, and choosing.stet decides.
import ./course { Course }
import ./fullest { Option }
import ./lesson { Lesson, LessonId, Megabytes }
import ./study

part search/bounds, search/settling

// How many lessons a search may look at, which keeps it quick on a cheap phone.
const max_steps = 200_000
const quick_steps = 50_000

pub data Goal {
  budget: Megabytes,
  // Having any one of these lessons comes before all else.
  second_starters: List<LessonId> = [],
  minutes: Int,
  // How much work she'd like to have left, whichever subject she gets stuck in.
  backup_minutes: Int,
  uses_spare_data: Bool = false,
  // The lessons that she has already downloaded on this trip.
  downloaded: List<LessonId> = [],
}

// A search only has a choice about an `open` lesson. One that's `stored` is on her phone, and the
// other two are what `favor_her_order` has decided about one that was open.
type Standing = open | stored | promised | ruled_out

// A lesson that could be part of her work.
data Item {
  id: LessonId,
  standing: Standing,
  cost: Megabytes,
  minutes: Int,
  // The positions of its unlearned prerequisites, which are earlier items.
  needs: List<Size>,
  // Each subject that could hold it up, which includes those of its prerequisites.
  subjects: List<Size>,
  is_second_starter: Bool,
  // The position of an earlier item that would do as well, and so is always taken before this one.
  rival: Size? = none,
}

fn Item.does_as_well_as(self, other: Item) -> Bool {
  @cost <= other.cost
    and @minutes >= other.minutes
    and @is_second_starter == other.is_second_starter
    and @needs == other.needs
    and @subjects == other.subjects
}

// `chosen` says which of the earlier items she has.
fn Item.can_be_taken(self, chosen: [Bool], left: Megabytes) -> Bool {
  is_available = match @standing {
    :open => @cost <= left and (@rival is not some(rival) or chosen[rival])
    :stored | :promised => true
    :ruled_out => false
  }

  is_available and @needs.all(need => chosen[need])
}

// Scores are compared field by field, and nothing beyond the goal counts.
data Score { has_second_starter: Bool, has_backup: Bool, minutes: Int, backup_minutes: Int }
Score is Ordered

data Search {
  items: List<Item>,
  subject_count: Size,
  // The positions of the items, with those that cost least for each minute first.
  by_price: List<Size>,
  goal: Goal,
  // What's left of the budget for the open items, once the promised ones are paid for.
  unspent: Megabytes,
}

// `ids` has all her work, whether it's stored or is to be downloaded.
data Outcome { ids: Set<LessonId>, score: Score, is_best: Bool, steps: Int }

// Returns the ids of the lessons to download, given the course as it'll be on the trip's day. If
// the search in her own order is cut short, a second one begins with `starters`, which are the
// cheapest way to two subjects, and goes on by price. If she's still short, the fullest choice is
// tried too. Those two only find how good a list can be, and her order decides among such lists.
pub fn propose(course: Course, goal: Goal, starters: [Lesson]) -> List<LessonId> {
  lessons = study.prerequisites_first(course.lessons.filter(lesson => not lesson.is_learned()))
  by_priority = Search(course, lessons, goal)
  first = by_priority.run(quick_steps)
  if first.is_best { return by_priority.downloads(first.ids) }

  thriftiest = study.prerequisites_first(starters + by_priority.thriftiest_first(lessons))
  thrifty = Search(course, thriftiest, goal)
  var best = thrifty.run(max_steps)
  if not best.is_best and max(first.score.minutes, best.score.minutes) < goal.minutes {
    by_fullness = study.prerequisites_first(by_priority.fullest_first(lessons))
    third = Search(course, by_fullness, goal).run(0)
    if third.score > best.score { best = third }
  }

  if first.score >= best.score { return by_priority.downloads(first.ids) }
  by_priority.downloads(thrifty.favor_her_order(by_priority.items.map(item => item.id), best))
}

// Each of `lessons` has to come after its prerequisites.
fn Search.new(course: Course, lessons: [Lesson], goal: Goal) -> Search {
  (learned, needed) = (study.learned_ids(course), Set.of(lessons.flat_map(lesson => lesson.needs)))
  var items = List<Item>(), places = Map<LessonId, Size>(), subjects = Map<Text, Size>()
  for lesson in lessons {
    unlearned = lesson.needs.filter(need => not learned.has(need))
    needs = unlearned.filter_map(need => places.get(need))
    if lesson.status == :stuck or needs.size < unlearned.size { continue }

    var held_up_by: List<Size> = [subjects.get_or_insert(lesson.subject, subjects.size)]
    for subject in needs.flat_map(need => items[need].subjects) {
      if not held_up_by.has(subject) { held_up_by.push(subject) }
    }

    var item = Item {
      id: lesson.id,
      standing: if lesson.has_file() { :stored } else { :open },
      cost: if lesson.has_file() { 0 } else { lesson.size },
      minutes: lesson.minutes_left(),
      needs,
      subjects: held_up_by,
      is_second_starter: goal.second_starters.has(lesson.id),
    }

    if not needed.has(lesson.id) {
      item.rival = items.find_last_where(it => it.does_as_well_as(item))
    }

    places[lesson.id] = items.size
    items.push(item)
  }

  by_price = List
    .filled_by(items.size, at => Size(at))
    .sorted_by(at => F64(items[at].cost.units) / F64(items[at].minutes))
  Search { items, subject_count: subjects.size, by_price, goal, unspent: goal.budget }
}

// Tries the choices in order of priority, so that of those that are equally good, it finds the one
// that favors the lessons at the front. If only a `target` is of use, it stops there.
fn Search.run(self, step_limit: Int, target: Score? = none) -> Outcome {
  ceiling = target else @score(List.filled(@items.size, true))
  var chosen = List.filled(@items.size, false), steps = @items.size
  @fill(edit chosen, 0)
  var best = copy chosen, best_score = @score(chosen)
  while best_score < ceiling and steps < step_limit and @give_up_last(edit chosen) is some(at) {
    steps += @items.size
    wanted = target else Score { ..best_score, backup_minutes: best_score.backup_minutes + 1 }
    if not @might_reach(wanted, chosen[..=at]) { continue }
    @fill(edit chosen, at + 1)
    score = @score(chosen)
    if score > best_score { (best, best_score) = (copy chosen, score) }
  }

  var ids = Set<LessonId>()
  for at, item in @items {
    if best[at] { ids.add(item.id) }
  }

  Outcome { ids, score: best_score, is_best: best_score >= ceiling or steps < step_limit, steps }
}

// Keeps the choices before `from`, and after that takes each item that's ready and affordable.
fn Search.fill(self, edit chosen: List<Bool>, from: Size) {
  var left = @unspent
  for at, item in @items {
    if at >= from { chosen[at] = item.can_be_taken(chosen, left) }
    if chosen[at] and item.standing == :open { left -= item.cost }
  }
}

// Gives up the last open item that's chosen, and returns its position.
fn Search.give_up_last(self, edit chosen: List<Bool>) -> Size? {
  for at, item in reverse @items {
    if chosen[at] and item.standing == :open {
      chosen[at] = false
      return at
    }
  }

  none
}

// The lessons of this work that she has to download.
fn Search.downloads(self, work: Set<LessonId>) -> List<LessonId> {
  var chosen = @items.map(item => work.has(item.id)), ids = List<LessonId>()
  if not @goal.uses_spare_data { @trim(edit chosen) }
  for at, item in @items {
    if chosen[at] and item.standing == :open { ids.push(item.id) }
  }

  ids
}

// Data costs money, so this drops the downloads that the goal can do without, from the back. It
// stops at one that's needed to fill the days, since she'd rather have those ahead of it. One that
// she has just downloaded stops it too, or ticking that off would change the rest of the list.
fn Search.trim(self, edit chosen: List<Bool>) {
  reached = @score(chosen)
  for at, item in reverse @items {
    if not chosen[at] or (item.standing == :stored and not @goal.downloaded.has(item.id)) {
      continue
    }

    chosen[at] = false
    without = @score(chosen)
    chosen[at] = without < reached or item.standing == :stored
    if without.minutes < reached.minutes { return }
  }
}

fn Search.score(self, chosen: [Bool]) -> Score {
  var is_usable = List.filled(@items.size, false), at_stake = List.filled(@subject_count, 0)
  var minutes = 0, has_second_starter = false
  for at, item in @items {
    if not chosen[at] or not item.needs.all(need => is_usable[need]) { continue }
    is_usable[at] = true
    minutes += item.minutes
    if item.is_second_starter { has_second_starter = true }
    for subject in item.subjects { at_stake[subject] += item.minutes }
  }

  backup = minutes - (at_stake.max() else 0)
  Score {
    has_second_starter,
    has_backup: backup > 0,
    minutes: min(minutes, @goal.minutes),
    backup_minutes: min(backup, @goal.backup_minutes),
  }
}

// Puts the lessons that cost least for each minute at the front. A lesson is counted along with its
// costliest line of prerequisites, so that a small worksheet doesn't drag in a large video.
fn Search.thriftiest_first(self, lessons: [Lesson]) -> List<Lesson> {
  var lines = List<(Int, Int)>(), prices = Map<LessonId, Int>()
  for item in @items {
    (cost_before, minutes_before) = item.needs.map(need => lines[need]).max() else (0, 0)
    (cost, minutes) = (cost_before + item.cost.units, minutes_before + item.minutes)
    lines.push((cost, minutes))
    prices[item.id] = cost * 1000 / minutes
  }

  lessons.sorted_by(lesson => prices.get(lesson.id) else Int.max_value())
}

// Puts the lessons that together give the most work at the front.
fn Search.fullest_first(self, lessons: [Lesson]) -> List<Lesson> {
  options =
    @items.map(item => Option { cost: item.cost, minutes: item.minutes, after: item.needs.max() })
  var ids = Set<LessonId>()
  for at in fullest.pack(options, @goal.budget, @goal.minutes) { ids.add(@items[at].id) }

  lessons.sorted_by(lesson => not ids.has(lesson.id))
}
