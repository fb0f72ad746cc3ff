// Looks for the downloads that give the most useful work for the budget. This is a knapsack problem
// with prerequisites, so the search is cut short on a large board. Nothing here is trusted: it only
// proposes, and choosing.stet decides.
import ./course { Course }
import ./lesson { Lesson, LessonId, Megabytes }
import ./study

part search/bounds, search/improving, search/settling

// A step is a look at one lesson, and the limits on steps keep the page quick on a cheap phone. The
// search in her order gets few, since there's a better way to go on if it doesn't end soon.
const steps_in_her_order = 50_000

pub data Goal {
  budget: Megabytes,
  // Having any one of these lessons comes before all else.
  second_starters: List<LessonId> = [],
  minutes: Int,
  // How much work she'd like to have left, whichever subject she gets stuck in.
  backup_minutes: Int,
  uses_spare_data: Bool = false,
  // The lessons that she has already downloaded on this trip.
  downloaded: List<LessonId> = [],
}

// A search only has a choice about an `open` lesson. One that's `stored` is on her phone, and the
// other two are what `favor_her_order` has decided about one that was open.
type Standing = open | stored | promised | ruled_out

// A lesson that could be part of her work.
data Item {
  id: LessonId,
  standing: Standing,
  cost: Megabytes,
  minutes: Int,
  // The positions of its unlearned prerequisites, which are earlier items.
  needs: List<Size>,
  // Each subject that could hold it up, which includes those of its prerequisites.
  subjects: List<Size>,
  is_second_starter: Bool,
  // The position of an earlier item that would do as well, and so is always taken before this one.
  rival: Size? = none,
}

fn Item.does_as_well_as(self, other: Item) -> Bool {
  @cost <= other.cost
    and @minutes >= other.minutes
    and @is_second_starter == other.is_second_starter
    and @needs == other.needs
    and @subjects == other.subjects
}

// `chosen` says which of the earlier items she has.
fn Item.can_be_taken(self, chosen: [Bool], left: Megabytes) -> Bool {
  is_available = match @standing {
    :open => @cost <= left and (@rival is not some(rival) or chosen[rival])
    :stored | :promised => true
    :ruled_out => false
  }

  is_available and @needs.all(need => chosen[need])
}

// Scores are compared field by field, and nothing beyond the goal counts. Her backup is the work
// that's left if she gets stuck in the subject that holds up the most.
data Score { has_second_starter: Bool, has_backup: Bool, minutes: Int, backup_minutes: Int }
Score is Ordered

// The least score that beats this one: a minute more in the field that counts least.
fn Score.next_up(self) -> Score { Score { ..self, backup_minutes: @backup_minutes + 1 } }

data Search {
  items: List<Item>,
  subject_count: Size,
  // The positions of the items, with those that cost least for each minute first.
  by_price: List<Size>,
  goal: Goal,
  // What's left of the budget for the open items, once the promised ones are paid for.
  unspent: Megabytes,
}

// A choice of all her work, whether it's stored or is to be downloaded.
data Work { ids: Set<LessonId>, score: Score }

// The best work that a search has found. If it was cut short, there may be better.
data Outcome { best: Work, is_cut_short: Bool, steps: Int }

// Returns the ids of the lessons to download, given the course as it'll be on the trip's day.
// `starters` are the cheapest way to two subjects.
pub fn propose(course: Course, goal: Goal, starters: [Lesson]) -> List<LessonId> {
  lessons = study.prerequisites_first(course.lessons.filter(lesson => not lesson.is_learned()))
  in_her_order = Search(course, lessons, goal)
  found = in_her_order.run(steps_in_her_order)
  if not found.is_cut_short { return in_her_order.downloads(found.best) }
  in_her_order.downloads(in_her_order.improve_on(found.best, course, lessons, starters))
}

// Each of `lessons` has to come after its prerequisites.
fn Search.new(course: Course, lessons: [Lesson], goal: Goal) -> Search {
  (learned, needed) = (study.learned_ids(course), Set.of(lessons.flat_map(lesson => lesson.needs)))
  var items = List<Item>(), places = Map<LessonId, Size>(), subjects = Map<Text, Size>()
  for lesson in lessons {
    unlearned = lesson.needs.filter(need => not learned.has(need))
    needs = unlearned.filter_map(need => places.get(need))
    if lesson.status == :stuck or needs.size < unlearned.size { continue }

    var held_up_by: List<Size> = [subjects.get_or_insert(lesson.subject, subjects.size)]
    for subject in needs.flat_map(need => items[need].subjects) {
      if not held_up_by.has(subject) { held_up_by.push(subject) }
    }

    var item = Item {
      id: lesson.id,
      standing: if lesson.has_file() { :stored } else { :open },
      cost: if lesson.has_file() { 0 } else { lesson.size },
      minutes: lesson.minutes_left(),
      needs,
      subjects: held_up_by,
      is_second_starter: goal.second_starters.has(lesson.id),
    }

    if not needed.has(lesson.id) {
      item.rival = items.find_last_where(it => it.does_as_well_as(item))
    }

    places[lesson.id] = items.size
    items.push(item)
  }

  by_price = List
    .filled_by(items.size, at => Size(at))
    .sorted_by(at => F64(items[at].cost.units) / F64(items[at].minutes))
  Search { items, subject_count: subjects.size, by_price, goal, unspent: goal.budget }
}

// Tries the choices in order of priority, so that of those that are equally good, it finds the one
// that favors the lessons at the front. If only a `target` is of use, it stops there.
fn Search.run(self, step_limit: Int, target: Score? = none) -> Outcome {
  ceiling = target else @score(List.filled(@items.size, true))
  var chosen = @first_choice(), steps = @items.size
  var best = copy chosen, best_score = @score(chosen)
  while best_score < ceiling and steps < step_limit and @give_up_last(edit chosen) is some(at) {
    steps += @items.size
    if not @might_reach(target else best_score.next_up(), chosen[..=at]) { continue }
    @fill(edit chosen, at + 1)
    score = @score(chosen)
    if score > best_score { (best, best_score) = (copy chosen, score) }
  }

  is_cut_short = best_score < ceiling and steps >= step_limit
  Outcome { best: Work { ids: @ids_of(best), score: best_score }, is_cut_short, steps }
}

// Takes each item in turn, if it's ready and affordable.
fn Search.first_choice(self) -> List<Bool> {
  var chosen = List.filled(@items.size, false)
  @fill(edit chosen, 0)
  chosen
}

fn Search.ids_of(self, chosen: [Bool]) -> Set<LessonId> {
  var ids = Set<LessonId>()
  for at, item in @items {
    if chosen[at] { ids.add(item.id) }
  }

  ids
}

// Keeps the choices before `from`, and after that takes each item that's ready and affordable.
fn Search.fill(self, edit chosen: List<Bool>, from: Size) {
  var left = @unspent
  for at, item in @items {
    if at >= from { chosen[at] = item.can_be_taken(chosen, left) }
    if chosen[at] and item.standing == :open { left -= item.cost }
  }
}

// Gives up the last open item that's chosen, and returns its position.
fn Search.give_up_last(self, edit chosen: List<Bool>) -> Size? {
  for at, item in reverse @items {
    if chosen[at] and item.standing == :open {
      chosen[at] = false
      return at
    }
  }

  none
}

// The lessons of this work that she has to download.
fn Search.downloads(self, work: Work) -> List<LessonId> {
  var chosen = @items.map(item => work.ids.has(item.id)), ids = List<LessonId>()
  if not @goal.uses_spare_data { @trim(edit chosen) }
  for at, item in @items {
    if chosen[at] and item.standing == :open { ids.push(item.id) }
  }

  ids
}

// Data costs money, so this drops the downloads that the goal can do without, from the back. It
// stops at one that's needed to fill the days, since she'd rather have those ahead of it. One that
// she has just downloaded stops it too, or ticking that off would change the rest of the list.
fn Search.trim(self, edit chosen: List<Bool>) {
  reached = @score(chosen)
  for at, item in reverse @items {
    if not chosen[at] or (item.standing == :stored and not @goal.downloaded.has(item.id)) {
      continue
    }

    chosen[at] = false
    without = @score(chosen)
    chosen[at] = without < reached or item.standing == :stored
    if without.minutes < reached.minutes { return }
  }
}

fn Search.score(self, chosen: [Bool]) -> Score {
  var is_usable = List.filled(@items.size, false), at_stake = List.filled(@subject_count, 0)
  var minutes = 0, has_second_starter = false
  for at, item in @items {
    if not chosen[at] or not item.needs.all(need => is_usable[need]) { continue }
    is_usable[at] = true
    minutes += item.minutes
    if item.is_second_starter { has_second_starter = true }
    for subject in item.subjects { at_stake[subject] += item.minutes }
  }

  backup = minutes - (at_stake.max() else 0)
  Score {
    has_second_starter,
    has_backup: backup > 0,
    minutes: min(minutes, @goal.minutes),
    backup_minutes: min(backup, @goal.backup_minutes),
  }
}
