import random
import ./samples { board_of, course_of, list_for, sample, titles }

fn proposed(
  lessons: [Lesson],
  budget: Megabytes,
  minutes: Int,
  uses_spare_data: Bool = false,
) -> Text {
  course = course_of(lessons)
  ids = propose(course, Goal { budget, minutes, backup_minutes: 60, uses_spare_data }, [])
  titles(ids.filter_map(id => course.find(id)))
}

test "it follows her order, adds a second subject, and stops at enough" {
  lessons = [sample("M1"), sample("M2"), sample("M3"), sample("M4"), sample("E1"), sample("E2")]
  expect proposed(lessons, 1000, 180) == "M1 M2 E1"
  expect proposed(lessons, 50, 180, uses_spare_data: true) == "M1 M2 M3 M4 E1"
}

test "her first choice isn't dropped just because later ones would be enough without it" {
  lessons = [sample("M1", minutes: 20), sample("M2", minutes: 200), sample("M3")]
  expect proposed(lessons, 1000, 180) == "M1 M2"
}

test "it passes over a large lesson if smaller ones fill the days and that one can't" {
  lessons = [sample("M1", size: 25), sample("M2"), sample("M3"), sample("M4")]
  expect proposed(lessons, 30, 180) == "M2 M3 M4"
  expect proposed(lessons, 45, 180) == "M1 M2 M3"
}

test "a short lesson is worth fetching if it unlocks a long one that's stored" {
  lessons = [
    sample("M1"),
    sample("M2", minutes: 5),
    sample("M3", minutes: 200, needs: [2], status: :on_phone),
  ]
  expect proposed(lessons, 10, 180) == "M2"
}

test "a subject that rests on the first one is no backup" {
  lessons = [sample("M1"), sample("P1", needs: [1]), sample("E1", minutes: 10)]
  expect proposed(lessons, 20, 120) == "M1 E1"
}

test "nothing is fetched that rests on a lesson that she's stuck on" {
  lessons = [
    sample("M1", status: :stuck),
    sample("M2", needs: [1]),
    sample("M3", needs: [2]),
    sample("E1"),
  ]
  expect proposed(lessons, 1000, 600) == "E1"
}

test "on a board that's too large to search, it finds the small lessons behind the large ones" {
  videos = List.filled_by(150, n => sample("M{n}", size: 10, minutes: 10))
  readings = List.filled_by(150, n => sample("E{n}", size: 1, minutes: 60))
  course = course_of(videos + readings)
  goal = Goal { budget: 100, minutes: 6000, backup_minutes: 60, uses_spare_data: false }
  ids = propose(course, goal, [course.lessons[0], course.lessons[150]])
  expect ids.count(id => id <= 150) == 1 and ids.count(id => id > 150) == 90
}

// The rest of this file has boards that are too large to try every choice on. Their lessons are of
// four kinds, so a choice that follows her order is just how many she takes of each.
data Kind { subject: Int, size: Int, minutes: Int, count: Int, is_chain: Bool }

fn drawn_kind(edit rng: random.Rng, is_video: Bool) -> Kind {
  Kind {
    subject: rng.below(3),
    size: if is_video { 10 + rng.below(40) } else { 1 + rng.below(5) },
    minutes: if is_video { 5 + rng.below(26) } else { 20 + rng.below(70) },
    count: 4 + rng.below(7),
    is_chain: rng.below(4) == 0,
  }
}

// Whether she has a second subject, her minutes, and those that she has whatever she's stuck in.
fn worth(kinds: [Kind], counts: [Int]) -> (Bool, Int, Int) {
  var by_subject = [0, 0, 0]
  for at, kind in kinds { by_subject[kind.subject] += counts[at] * kind.minutes }

  backup = by_subject.sum() - (by_subject.max() else 0)
  (backup > 0, min(by_subject.sum(), 420), min(backup, 60))
}

// `places` has each lesson's kind, and how many of that kind are above it.
fn favorite(kinds: [Kind], places: [(Size, Int)], data: Int) -> List<Int> {
  var choices: List<(List<Int>, Int)> = [([], 0)]
  for kind in kinds {
    choices = choices
      .flat_map(
        ((counts, size)) => List.filled_by(
          kind.count + 1,
          n => (counts + [n], size + n * kind.size),
        )
      )
      .filter(((_, size)) => size <= data)
  }

  best = choices.map(((counts, _)) => worth(kinds, counts)).max()
  as_good = choices.map(((counts, _)) => counts).filter(counts => worth(kinds, counts) == best)
  as_good.max_by(counts => places.map(((kind, above)) => above < counts[kind])) else []
}

fn expect_her_order(seed: Int) {
  var rng = random.new(seed), order = List<Size>()
  kinds = List.filled_by(4, at => drawn_kind(edit rng, at < 2))
  for at, kind in kinds { order.grow_by(kind.count, at) }

  if rng.below(3) == 0 { rng.shuffle(edit order) }
  places =
    List.filled_by(order.size, at => (order[at], Int(order[..at].count(it => it == order[at]))))
  lessons = List.filled_by(order.size, at => {
    kind = kinds[order[at]]
    above = order[..at].find_last_where(it => it == order[at] and kind.is_chain)
    needs: List<LessonId> = if above is some(place) { [place + 1] } else { [] }
    sample(
      "{kind.subject}",
      size: Megabytes.units(100 * kind.size),
      minutes: kind.minutes,
      needs: needs,
    )
  })

  data = 30 + rng.below(270)
  counts = favorite(kinds, places, data)
  var board = board_of(lessons, data: Megabytes.units(100 * data))
  expected = board.course.lessons.filter(it => places[it.id - 1].1 < counts[order[it.id - 1]])
  board.uses_spare_data = true
  expect list_for(board) == expected

  // Otherwise it stops at enough, and so only leaves some of those out.
  board.uses_spare_data = false
  list = list_for(board)
  expect list == expected.filter(it => list.has(it)) and list.first() == expected.first()
}

test "her order decides among the best lists of 16 to 40 videos and readings" (seed: u32) {
  set_time_limit(120s)
  expect_her_order(seed)
}

// This seed draws 36 lessons that need nothing. Without `Item.rival`, the search tries the same few
// choices with different copies of a lesson until its steps run out, and so misses her order.
test "lessons that are just alike don't use up the search's steps" { expect_her_order(120000001) }
