// Which lessons can be studied, in what order, and what to turn to after getting stuck.
import ./course { Course, positions }
import ./lesson { Lesson, LessonId }

// Keeps the lessons' order, except that a prerequisite is pulled ahead of the first that needs it.
pub fn prerequisites_first(lessons: [Lesson]) -> List<Lesson> {
  claim every lesson in result { lessons.has(lesson) }
  claim every lesson in lessons { result.any(it => it.id == lesson.id) }

  by_id = Map.of(lessons, lesson => (lesson.id, lesson))
  var ordered = List<Lesson>(), seen = Set<LessonId>(), waiting = List<Lesson>()
  for at, lesson in lessons {
    invariant every it in ordered + waiting { lessons.has(it) }
    invariant waiting.is_empty() and every it in lessons[..at] { seen.has(it.id) }
    invariant every id in seen { ordered.any(it => it.id == id) }

    if seen.add(lesson.id) { waiting.push(lesson) }
    while waiting.pop() is some(latest) {
      invariant every it in ordered + waiting { lessons.has(it) }
      invariant every it in lessons[..=at] { seen.has(it.id) }
      invariant every id in seen {
        ordered.any(it => it.id == id) or waiting.any(it => it.id == id)
      }

      unseen = latest.needs.first_where(need => by_id.has(need) and not seen.has(need))
      if unseen is some(need) {
        seen.add(need)
        waiting.extend([latest, by_id[need]])
      } else {
        ordered.push(latest)
      }
    }
  }

  ordered
}

// Where each lesson comes once the prerequisites are put first.
pub fn ranks_of(lessons: [Lesson]) -> Map<LessonId, Size> {
  positions(prerequisites_first(lessons).map(lesson => lesson.id))
}

// Where each lesson comes in the download list. This doesn't depend on what's been downloaded. A
// lesson that she has learned is waiting for nothing, so it pulls nothing ahead.
pub fn list_ranks(course: Course) -> Map<LessonId, Size> {
  ranks_of(course.lessons.map(it => if it.is_learned() { Lesson { ..it, needs: [] } } else { it }))
}

// What she has begun comes first, then the rest of what's on the phone, and then what she wants.
fn unfinished(course: Course) -> List<Lesson> {
  claim every lesson in result { course.lessons.has(lesson) and not lesson.is_learned() }
  claim every lesson in course.lessons { lesson.is_learned() or result.has(lesson) }

  prerequisites_first(course.column(:studying) + course.column(:on_phone) + course.column(:wanted))
}

pub fn learned_ids(course: Course) -> Set<LessonId> {
  Set.of(course.lessons.filter(lesson => lesson.is_learned()).map(lesson => lesson.id))
}

// She'll have each of these lessons, isn't stuck on it, and will have learned all that it needs by
// its turn. None is there twice.
pub spec fn is_doable(course: Course, downloads: [Lesson], work: [Lesson]) -> Bool {
  every at, lesson in work {
    course.lessons.has(lesson)
      and (lesson.status is :on_phone | :studying
        or (lesson.status == :wanted and downloads.any(it => it.id == lesson.id)))
      and not work[..at].any(it => it.id == lesson.id)
      and every need in lesson.needs {
        course.lessons.any(it => it.id == need and it.is_learned())
          or work[..at].any(it => it.id == need)
      }
  }
}

// The work that she could get through with what's on the phone and these downloads, in order. A
// lesson that she's stuck on is no use, and nor is one that rests on it or on a missing lesson.
pub fn usable(
  course: Course,
  downloads: [Lesson] = [],
  without_subject: Str? = none,
) -> List<Lesson> {
  claim is_doable(course, downloads, result)
  claim every lesson in result { lesson.subject != without_subject }

  // That it also finds all that follows on from these is only tested.
  claim every lesson in course.lessons {
    if (lesson.has_file() or downloads.has(lesson)) and can_start(course, lesson) {
      result.has(lesson) or lesson.subject == without_subject
    }
  }

  coming = Set.of(downloads.map(lesson => lesson.id))
  var known = learned_ids(course), work = List<Lesson>()
  order = unfinished(course)
  for at, lesson in order {
    invariant every it in course.lessons { not it.is_learned() or known.has(it.id) }
    invariant every it in order[..at] {
      if (it.has_file() or downloads.has(it)) and can_start(course, it) {
        work.has(it) or it.subject == without_subject
      }
    }

    invariant is_doable(course, downloads, work)
    invariant every it in work { known.has(it.id) }
    invariant every id in known {
      course.lessons.any(it => it.id == id and it.is_learned()) or work.any(it => it.id == id)
    }

    is_at_hand = lesson.has_file() or coming.has(lesson.id)
    is_blocked = lesson.status == :stuck or lesson.subject == without_subject
    if not is_at_hand or is_blocked or not lesson.needs.all(need => known.has(need)) { continue }
    if known.add(lesson.id) { work.push(lesson) }
  }

  work
}

pub fn minutes_in(lessons: [Lesson]) -> Int { lessons.sum(lesson => lesson.minutes_left()) }

// Whether she could sit down to a lesson as soon as she had its file.
pub fn can_start(course: Course, lesson: Lesson) -> Bool {
  claim result
    == (lesson.status is :wanted | :on_phone | :studying and every need in lesson.needs {
      any other in course.lessons { other.id == need and other.status is :learned | :deleted }
    })

  not lesson.is_learned()
    and lesson.status != :stuck
    and lesson.needs.all(
      need => course.lessons.any(other => other.id == need and other.is_learned())
    )
}

// The lesson to study now, from any subject but the one given. It's one that she has begun, if
// there is one, and it's only in a subject that she's stuck in if nothing else is ready.
pub fn next_lesson(course: Course, other_than: Str? = none) -> Lesson? {
  claim if result is some(lesson) {
    course.lessons.has(lesson)
      and lesson.has_file()
      and can_start(course, lesson)
      and lesson.subject != other_than
  }

  claim if result is none {
    every lesson in course.lessons {
      not (lesson.has_file() and can_start(course, lesson)) or lesson.subject == other_than
    }
  }

  stuck = course.lessons.filter(lesson => lesson.status == :stuck).map(lesson => lesson.subject)
  ready = course.shelved().filter(
    lesson => lesson.has_file() and can_start(course, lesson) and lesson.subject != other_than
  )
  ready.min_by(lesson => (stuck.has(lesson.subject), lesson.status != :studying))
}
