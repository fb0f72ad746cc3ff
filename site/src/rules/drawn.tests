// Generated boards, for comparing the rules with a slow model.
import random
import ./board { Board, DailyMinutes }
import ./lesson { Lesson, LessonId, Megabytes, QuartersDone, Stage, Status }
import ./samples { board_of }

pub type Small = Int where 0 <= it <= 7
pub type Subject = math | english | science

pub data Sketch {
  subject: Subject,
  size: Small,
  length: Small,
  needs: (Small, Small),
  status: Status?,
  quarters_done: QuartersDone,
}

pub data Limits {
  data: Small,
  space: Small,
  days: Small,
  daily_minutes: DailyMinutes?,
  uses_spare_data: Bool,
  // These are drags within a column, which may put a lesson ahead of its prerequisites.
  drags: List<(Small, Small)>,
  // These are drags among the lessons on her phone.
  shelvings: List<(Small, Small)>,
  // These are fetched on this trip, on the list or off it, and then moved on.
  fetched: List<(Small, Stage?)>,
}

// A lesson is wanted more often than not, and may need up to two of those before it.
pub fn board_from(sketches: [Sketch], limits: Limits) -> Board {
  lessons = sketches[..min(sketches.size, 8)].map(sketch => Lesson {
    title: "",
    subject: sketch.subject.name,
    size: Megabytes.units(100 * (sketch.size + 1)),
    minutes: 25 * (sketch.length + 1),
    needs: [sketch.needs.0, sketch.needs.1],
    status: sketch.status else :wanted,
    quarters_done: sketch.quarters_done,
  })

  (data, space) = (Megabytes.units(300 * limits.data), Megabytes.units(500 * limits.space))
  var board = board_of(lessons, data: data, space: space, days: limits.days + 1)
  board.daily_minutes = limits.daily_minutes else 60
  board.uses_spare_data = limits.uses_spare_data
  if lessons.is_empty() { return board }
  for (moved, before) in limits.drags { board.place(moved % lessons.size + 1, before + 1) }

  for (moved, before) in limits.shelvings { board.shelve(moved % lessons.size + 1, before + 1) }

  for (pick, stage) in limits.fetched[..min(limits.fetched.size, 3)] {
    board.move(pick % lessons.size + 1, :on_phone)
    board.move(pick % lessons.size + 1, stage else :on_phone)
  }

  board
}

// Each subject is mostly a chain of lessons, and the first few of those may be on the phone.
pub fn drawn_board(seed: Int, lesson_count: Int) -> Board {
  var rng = random.new(seed), lessons = List<Lesson>()
  for subject in Subject.all {
    stored = rng.below(3)
    for step in 0..lesson_count / 3 + rng.below(2) {
      needs: List<LessonId> = match rng.below(8) {
        0 => []
        1 => [rng.below(lessons.size + 1)]
        else => if step == 0 { [] } else { [lessons.size] }
      }

      lessons.push(Lesson {
        title: "",
        subject: subject.name,
        size: Megabytes.units(100 * (1 + rng.below(40))),
        minutes: 15 * (2 + rng.below(5)),
        needs,
        status: if step < stored { :on_phone } else { :wanted },
      })
    }
  }

  var board = board_of(
    lessons,
    data: Megabytes.units(100 * rng.below(8 * lesson_count)),
    days: 1 + rng.below(7),
  )
  if rng.below(3) == 0 { return board }

  // The others have another length of day, another order, and some downloads made already.
  board.daily_minutes = 10 + rng.below(171)
  board.uses_spare_data = rng.below(4) == 0
  for _ in 0..rng.below(lessons.size + 1) {
    board.place(1 + rng.below(lessons.size), 1 + rng.below(lessons.size))
  }

  for _ in 0..rng.below(3) { board.move(1 + rng.below(lessons.size), :on_phone) }

  board
}

// A year's lessons: 72 to 120 of them, in four to six subjects that are each one chain. Sizes are
// whole megabytes. The search can't try every choice on such a board.
pub fn years_board(seed: Int) -> Board {
  var rng = random.new(seed), lessons = List<Lesson>()
  (subjects, lesson_count) = (4 + rng.below(3), 75 + rng.below(46))
  for subject in 0..subjects {
    for step in 0..lesson_count / subjects {
      lessons.push(Lesson {
        title: "{subject}.{step}",
        subject: "{subject}",
        size: Megabytes.units(100 * (1 + rng.below(40))),
        minutes: 15 * (2 + rng.below(5)),
        needs: if step == 0 { [] } else { [lessons.size] },
      })
    }
  }

  var board = board_of(lessons, data: Megabytes.units(100 * 150 * (1 + rng.below(2))))
  board.daily_minutes = 120 + 60 * rng.below(2)
  board
}

// Marks up to `most` of the wanted lessons as ones that she must get.
pub fn with_marks(take board: Board, seed: Int, most: Int = 3) -> Board {
  var rng = random.new(seed), wanted = board.course.lessons.filter(it => it.status == :wanted)
  rng.shuffle(edit wanted)
  for lesson in wanted[..min(wanted.size, 1 + rng.below(most))] {
    board.set_must_get(lesson.id, true)
  }

  board
}
