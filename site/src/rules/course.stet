// All of a student's lessons, and which of them need which.
import json { Json }
import ./lesson { Lesson, LessonId, QuartersDone, Stage, Status, is_correction }
import ./names { single_spaced, usual_spellings }

pub type Refusal = no_such_lesson | circular

pub type Course {
  // These are in the student's own order, with those that matter most at the front.
  pub readonly lessons: List<Lesson> = [],
  pub readonly next_id: LessonId = 1,
  // A second order of the lessons, in which On my phone, Studying and Learned are shown. It's kept
  // apart so that arranging what she has doesn't change what matters most. It has the wanted
  // lessons too, so that each has a place when it arrives. One that isn't in it yet comes last.
  pub readonly shelf: List<LessonId> = [],
}
  // An id names one lesson, and is never used again.
  // allow(slow-guard): A pasted list stops at 600 lessons, and any more are typed by hand.
  claim every later in 0..@lessons.size {
    every earlier in 0..later { @lessons[earlier].id != @lessons[later].id }
  }
  claim every lesson in @lessons { lesson.id < @next_id }

pub Course is Json

pub fn Course.new() -> Course { Course {} }

pub fn Course.find(self, id: LessonId) -> Lesson? {
  claim if result is some(lesson) { @lessons.has(lesson) and lesson.id == id }
  claim if result is none {
    every lesson in @lessons { lesson.id != id }
  }

  @lessons.first_where(lesson => lesson.id == id)
}

fn Course.position(self, id: LessonId) -> Size {
  @lessons.find_where(lesson => lesson.id == id) else fail Refusal.no_such_lesson
}

pub fn positions(ids: [LessonId]) -> Map<LessonId, Size> {
  var found = Map<LessonId, Size>()
  for at, id in ids { found[id] = at }

  found
}

fn Course.as_on_shelf(self, take lessons: List<Lesson>) -> List<Lesson> {
  places = positions(@shelf)
  lessons.sort_by(lesson => places.get(lesson.id) else @shelf.size)
  lessons
}

// All the lessons, in the order of the shelf.
pub fn Course.shelved(self) -> List<Lesson> { @as_on_shelf(@lessons) }

// The lessons in one of the board's columns, from the top.
pub fn Course.column(self, stage: Stage) -> List<Lesson> {
  claim every it in result { @lessons.has(it) and it.status.stage == stage }
  claim every it in @lessons { it.status.stage != stage or result.has(it) }

  lessons = @lessons.filter(lesson => lesson.status.stage == stage)
  if stage == :wanted { lessons } else { @as_on_shelf(lessons) }
}

// The subjects, in the order that they were first used, which dragging doesn't change.
pub fn Course.subjects(self) -> List<Text> {
  var subjects = List<Text>()
  for lesson in @lessons.sorted_by(lesson => lesson.id) {
    if not subjects.has(lesson.subject) { subjects.push(lesson.subject) }
  }

  subjects
}

// The lessons that `lesson` names as its prerequisites, and that aren't learned yet.
pub fn Course.unlearned_needs(self, lesson: Lesson) -> List<Lesson> {
  @lessons.filter(other => lesson.needs.has(other.id) and not other.is_learned())
}

// The lessons that name this one as a prerequisite.
pub fn Course.needing(self, id: LessonId) -> List<Lesson> {
  @lessons.filter(lesson => lesson.needs.has(id))
}

// Every lesson that rests on this one, however many steps away it is.
pub fn Course.resting_on(self, id: LessonId) -> Set<LessonId> {
  var found = Set<LessonId>(), to_visit: List<LessonId> = [id]
  while to_visit.pop() is some(visited) {
    for lesson in @lessons {
      if lesson.needs.has(visited) and found.add(lesson.id) { to_visit.push(lesson.id) }
    }
  }

  found
}

// Only the lessons on the phone have changed, and only by being studied.
pub spec fn is_further_on(course: Course, later: Course) -> Bool {
  later.lessons.size == course.lessons.size and every at, lesson in course.lessons {
    after = later.lessons[at]
    after == lesson
      or (lesson.has_file()
        and after.has_file()
        and not lesson.is_learned()
        and after.id == lesson.id
        and after.subject == lesson.subject)
  }
}

// The course as it would be if she gave each lesson on her phone these minutes.
pub fn Course.after_studying(self, minutes: Map<LessonId, Int>) -> Course {
  claim is_further_on(self, result)
  claim every at, lesson in @lessons {
    if lesson.has_file() {
      result.lessons[at].minutes_left()
        == max(0, lesson.minutes_left() - max(0, minutes.get(lesson.id) else 0))
    }
  }

  lessons = @lessons.map(lesson => if lesson.has_file() {
    lesson.after_studying(minutes.get(lesson.id) else 0)
  } else {
    lesson
  })

  Course { ..self, lessons }
}

// The course as it would be with these lessons on her phone.
pub fn Course.after_downloading(self, list: [Lesson]) -> Course {
  claim result.lessons.size == @lessons.size and every at, lesson in @lessons {
    result.lessons[at]
      == if list.has(lesson) { Lesson { ..lesson, status: :on_phone } } else { lesson }
  }

  lessons = @lessons.map(it => if list.has(it) { Lesson { ..it, status: :on_phone } } else { it })
  Course { ..self, lessons }
}

// Each lesson that she's studying is back in On my phone, and all the others are as they were.
pub spec fn is_unbegun(course: Course, after: Course) -> Bool {
  after.lessons.size == course.lessons.size and every at, it in course.lessons {
    after.lessons[at]
      == if it.status == :studying { Lesson { ..it, status: :on_phone } } else { it }
  }
}

// The course as it would be if she had neither begun nor arranged the lessons on her phone.
pub fn Course.as_fetched(self) -> Course {
  claim is_unbegun(self, result) and result.next_id == @next_id and result.shelf.is_empty()

  lessons =
    @lessons.map(it => if it.status == :studying { Lesson { ..it, status: :on_phone } } else { it })
  Course { ..self, lessons, shelf: [] }
}

// No lesson is merged or dropped, and only its subject and its title's spaces can change.
pub spec fn keeps_all_but_names(course: Course, after: Course) -> Bool {
  after.lessons.size == course.lessons.size and every at, before in course.lessons {
    now = after.lessons[at]
    now == Lesson { ..before, title: single_spaced(before.title), subject: now.subject }
  }
}

// An earlier release saved names with their runs of spaces, and so one subject in several
// spellings. The first that was used is kept.
pub fn Course.tidy_names(edit self) {
  claim identical(self, Course { ..old self, lessons: @lessons })
  claim keeps_all_but_names(old self, self)

  spellings = usual_spellings(@subjects())
  @lessons = @lessons.map(it => Lesson {
    ..it,
    title: single_spaced(it.title),
    subject: spellings[it.subject],
  })
}

// The saved lesson needs all that she said it does, apart from what isn't on the board.
spec fn keeps_needs(course: Course, written: Lesson, saved: Lesson) -> Bool {
  saved.needs == written.needs.filter(need => course.lessons.any(other => other.id == need))
}

// The subject is spelled as the other lessons have it. A prerequisite may have been removed, in
// another tab, while the lesson was being written.
fn Course.tidied(self, lesson: Lesson) -> Lesson {
  needs = lesson.needs.filter(need => @lessons.any(other => other.id == need))
  others: List<Text> = @lessons.filter_map(it => if it.id != lesson.id { it.subject } else { none })
  subject = usual_spellings(others + [lesson.subject])[lesson.subject]
  Lesson { ..lesson, title: single_spaced(lesson.title), subject, needs }
}

// Adds a lesson at the end, under a new id.
pub fn Course.add(edit self, lesson: Lesson) -> ignorable LessonId {
  claim @lessons.size == old @lessons.size + 1 and @lessons[..old @lessons.size] == old @lessons
  claim @lessons.last() is some(added)
    and added == Lesson {
      ..lesson,
      id: result,
      title: single_spaced(lesson.title),
      subject: added.subject,
      needs: added.needs,
    }
    and keeps_needs(old self, lesson, added)

  id = @next_id
  added = @tidied(Lesson { ..lesson, id })
  @lessons.push(added)
  @next_id += 1
  id
}

// Replaces the details of the lesson that has this one's id. It keeps its status, its progress and
// whether she must get it, which the form doesn't show.
pub fn Course.revise(edit self, lesson: Lesson) {
  claim if fails { identical(self, old self) }
  claim @lessons.size == old @lessons.size
  claim every at, before in old @lessons {
    after = @lessons[at]
    if succeeds and before.id == lesson.id {
      keeps_needs(old self, lesson, after)
        and after == Lesson {
          ..lesson,
          title: single_spaced(lesson.title),
          subject: after.subject,
          needs: after.needs,
          is_must_get: before.is_must_get,
          status: before.status,
          quarters_done: before.quarters_done,
        }
    } else {
      after == before
    }
  }

  at = @position(lesson.id)
  later = @resting_on(lesson.id)
  if lesson.needs.any(need => need == lesson.id or later.has(need)) { fail Refusal.circular }
  @lessons[at] = Lesson {
    ..@tidied(lesson),
    is_must_get: @lessons[at].is_must_get,
    status: @lessons[at].status,
    quarters_done: @lessons[at].quarters_done,
  }
}

// The lessons of a pasted list that aren't on the board yet.
pub fn Course.new_among(self, listed: [Lesson]) -> List<Lesson> {
  listed.filter(lesson => lesson.id >= @next_id)
}

// Each of her lessons is where it was, and is corrected if it's listed. The new ones follow.
pub spec fn is_merge(course: Course, listed: [Lesson], fetched: [LessonId], after: Course) -> Bool {
  after.lessons.size >= course.lessons.size
    and after.lessons[course.lessons.size..] == listed.filter(it => it.id >= course.next_id)
    and every at, own in course.lessons {
      match listed.first_where(it => it.id == own.id) {
        some(line) =>
          is_correction(own, line, own.has_file() or fetched.has(own.id), after.lessons[at])
        none => after.lessons[at] == own
      }
    }
}

// Takes in a pasted list, whose new lessons have the next ids, so that they can need each other.
// `fetched` has this trip's downloads.
pub fn Course.merge(edit self, listed: [Lesson], fetched: [LessonId]) {
  require every at, lesson in @new_among(listed) { lesson.id == @next_id + at }
  claim is_merge(old self, listed, fetched, self)

  added = @new_among(listed)
  corrected = @lessons.map(own => match listed.first_where(it => it.id == own.id) {
    some(line) => own.corrected(line, own.keeps_size(fetched))
    none => own
  })

  @lessons = corrected + added
  @next_id += added.size
}

// A lesson that needed the removed one needs its prerequisites instead, none twice. A learned one
// was waiting for nothing, so it passes nothing down.
spec fn is_passed_down(removed: Lesson, before: [LessonId], after: [LessonId]) -> Bool {
  if not before.has(removed.id) { return after == before }
  (every at, need in after { not after[..at].has(need) }) and every need: LessonId {
    is_inherited = not removed.is_learned() and removed.needs.has(need)
    after.has(need) == (need != removed.id and (before.has(need) or is_inherited))
  }
}

fn needs_without(removed: Lesson, needs: [LessonId]) -> List<LessonId> {
  claim is_passed_down(removed, needs, result)

  place = needs.find(removed.id) else return needs
  inherited = if removed.is_learned() { [] } else { removed.needs }
  var left = List<LessonId>()
  joined = needs[..place] + inherited + needs[place..]
  for at, need in joined {
    invariant every it: LessonId { left.has(it) == (it != removed.id and joined[..at].has(it)) }
    invariant every i, it in left { not left[..i].has(it) }

    if need != removed.id { left.push_unique(need) }
  }

  left
}

// Takes a lesson off the board. The others change only in what they need.
pub fn Course.remove(edit self, id: LessonId) {
  claim fails == (old @find(id) is none)
  claim if succeeds { @find(id) is none and @lessons.size == old @lessons.size - 1 }
  claim every before in old @lessons {
    if old @find(id) is some(removed) and before.id != id {
      any after in @lessons {
        after == Lesson { ..before, needs: after.needs }
          and is_passed_down(removed, before.needs, after.needs)
      }
    }
  }

  removed = @lessons.remove(@position(id))
  @lessons = @lessons.map(it => Lesson { ..it, needs: needs_without(removed, it.needs) })
}

// Puts a lesson just ahead of another, or at the end if there's no such lesson.
pub fn Course.place(edit self, id: LessonId, before: LessonId?) {
  claim is_permutation(@lessons, old @lessons)
  claim if succeeds {
    any at, moved in @lessons {
      moved.id == id and (at + 1 == @lessons.size or @lessons[at + 1].id == before)
    }
  }

  claim every at, lesson in @lessons {
    if succeeds and lesson.id == before and before != id { at > 0 and @lessons[at - 1].id == id }
  }

  moved = @lessons.remove(@position(id))
  at = @lessons.find_where(lesson => lesson.id == before) else @lessons.size
  @lessons.insert(at, moved)
}

// Does the same on the shelf, and leaves her own order alone.
pub fn Course.shelve(edit self, id: LessonId, before: LessonId?) {
  claim identical(self, Course { ..old self, shelf: @shelf })

  shelved = @shelved().map(lesson => lesson.id)
  var shelf = shelved.filter(it => it != id)
  shelf.insert(shelf.find_where(it => it == before) else shelf.size, id)
  if shelf != shelved { @shelf = shelf }
}

// The lesson with this id has this status, and all the others are as they were.
pub spec fn has_new_status(course: Course, id: LessonId, status: Status, after: Course) -> Bool {
  after.next_id == course.next_id
    and after.shelf == course.shelf
    and after.lessons.size == course.lessons.size
    and every at, lesson in course.lessons {
      after.lessons[at] == if lesson.id == id { lesson.with_status(status) } else { lesson }
    }
}

pub fn Course.set_status(edit self, id: LessonId, status: Status) {
  claim fails == (old @find(id) is none)
  claim if fails { identical(self, old self) } else { has_new_status(old self, id, status, self) }

  at = @position(id)
  @lessons[at] = @lessons[at].with_status(status)
}

pub fn Course.set_progress(edit self, id: LessonId, quarters_done: QuartersDone) {
  claim @lessons
    == old @lessons.map(it => if it.id == id { Lesson { ..it, quarters_done } } else { it })

  @lessons[@position(id)].quarters_done = quarters_done
}

pub fn Course.set_reference(edit self, id: LessonId, is_reference: Bool) {
  claim @lessons
    == old @lessons.map(it => if it.id == id { Lesson { ..it, is_reference } } else { it })

  @lessons[@position(id)].is_reference = is_reference
}

pub fn Course.set_must_get(edit self, id: LessonId, is_must_get: Bool) {
  claim @lessons
    == old @lessons.map(it => if it.id == id { Lesson { ..it, is_must_get } } else { it })

  @lessons[@position(id)].is_must_get = is_must_get
}
