// Generated boards, for comparing the rules with a slow model.
import random
import ./board { Board }
import ./lesson { Lesson, LessonId, Megabytes, QuartersDone, Status }
import ./samples { board_of }

pub type Small = Int where 0 <= it <= 7
pub type Subject = math | english | science

pub data Sketch {
  subject: Subject,
  size: Small,
  length: Small,
  needs: (Small, Small),
  status: Status?,
  quarters_done: QuartersDone,
}

pub data Limits { data: Small, space: Small, days: Small }

// A lesson is wanted more often than not, and may need up to two of those before it.
pub fn board_from(sketches: [Sketch], limits: Limits) -> Board {
  lessons = sketches[..min(sketches.size, 8)].map(sketch => Lesson {
    title: "",
    subject: sketch.subject.name,
    size: Megabytes.units(100 * (sketch.size + 1)),
    minutes: 25 * (sketch.length + 1),
    needs: [sketch.needs.0, sketch.needs.1],
    status: sketch.status else :wanted,
    quarters_done: sketch.quarters_done,
  })

  (data, space) = (Megabytes.units(300 * limits.data), Megabytes.units(500 * limits.space))
  board_of(lessons, data: data, space: space, days: limits.days + 1)
}

// Each subject is mostly a chain of lessons, and the first few of those may be on the phone.
pub fn drawn_board(seed: Int, lesson_count: Int) -> Board {
  var rng = random.new(seed), lessons = List<Lesson>()
  for subject in Subject.all {
    stored = rng.below(3)
    for step in 0..lesson_count / 3 + rng.below(2) {
      needs: List<LessonId> = match rng.below(8) {
        0 => []
        1 => [rng.below(lessons.size + 1)]
        else => if step == 0 { [] } else { [lessons.size] }
      }

      lessons.push(Lesson {
        title: "",
        subject: subject.name,
        size: Megabytes.units(100 * (1 + rng.below(40))),
        minutes: 15 * (2 + rng.below(5)),
        needs,
        status: if step < stored { :on_phone } else { :wanted },
      })
    }
  }

  board_of(
    lessons,
    data: Megabytes.units(100 * rng.below(8 * lesson_count)),
    days: 1 + rng.below(7),
  )
}
