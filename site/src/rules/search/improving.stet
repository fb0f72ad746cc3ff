// What's tried when the search in her order is cut short. Other orders find out sooner how good a
// list can be, and hers then decides among the lists that are as good.
part of search

import ../fullest { Option }

const steps_by_price = 200_000

// `self` is the search of `lessons` in her order, and `found` is the best that it came to.
fn Search.improve_on(
  self,
  found: Work,
  course: Course,
  lessons: [Lesson],
  starters: [Lesson],
) -> Work {
  // The starters lead, so that even a search that's cut short has two subjects.
  by_price = Search(course, study.prerequisites_first(starters + @thriftiest_first(lessons)), @goal)
  thrifty = by_price.run(steps_by_price)
  var best = thrifty.best

  // If she's still short and there may be better, the fullest choice gets a try.
  if thrifty.is_cut_short and max(found.score.minutes, best.score.minutes) < @goal.minutes {
    packed = @fullest_work(course, lessons)
    if packed.score > best.score { best = packed }
  }

  if found.score >= best.score { return found }
  by_price.favor_her_order(@items.map(item => item.id), best)
}

// Puts the lessons that cost least for each minute at the front. A lesson is counted along with its
// costliest line of prerequisites, so that a small worksheet doesn't drag in a large video.
fn Search.thriftiest_first(self, lessons: [Lesson]) -> List<Lesson> {
  var lines = List<(Int, Int)>(), prices = Map<LessonId, Int>()
  for item in @items {
    (cost_before, minutes_before) = item.needs.map(need => lines[need]).max() else (0, 0)
    (cost, minutes) = (cost_before + item.cost.units, minutes_before + item.minutes)
    lines.push((cost, minutes))
    prices[item.id] = cost * 1000 / minutes
  }

  lessons.sorted_by(lesson => prices.get(lesson.id) else Int.max_value())
}

// The packing has done the choosing, so there's nothing to search for: this just takes its lessons,
// as far as their prerequisites allow, and then any others that fit.
fn Search.fullest_work(self, course: Course, lessons: [Lesson]) -> Work {
  by_fullness = Search(course, study.prerequisites_first(@fullest_first(lessons)), @goal)
  chosen = by_fullness.first_choice()
  Work { ids: by_fullness.ids_of(chosen), score: by_fullness.score(chosen) }
}

// Puts the lessons that together give the most work at the front.
fn Search.fullest_first(self, lessons: [Lesson]) -> List<Lesson> {
  options =
    @items.map(item => Option { cost: item.cost, minutes: item.minutes, after: item.needs.max() })
  var ids = Set<LessonId>()
  for at in fullest.pack(options, @goal.budget, @goal.minutes) { ids.add(@items[at].id) }

  lessons.sorted_by(lesson => not ids.has(lesson.id))
}
