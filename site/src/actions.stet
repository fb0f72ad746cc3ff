// What the views call when she acts on a lesson. Each saves one change, with any announcement. What
// a move does to the board is up to rules/moving.stet.
import messages
import ./rules/in_town { Shown }
import ./rules/lesson { Lesson, LessonId, Stage }
import ./rules/moving
import ./state
import ./words

table Say                             | text: Literal? {
  moved(title: Text, stage: Text)     | `“{title}” moved to {stage}.`
  downloaded(title: Text, size: Text) | `“{title}” is on your phone, and used {size} of this trip's data.`
  unstored(title: Text)               | `“{title}” is wanted again. If you delete its file, look up your free space again.`
  uncounted(title: Text)              | `“{title}” is wanted again. It didn't free its whole size, so look up your free space again.`
  learned(title: Text)                | `You've learned “{title}”!`
}

Say is translated

fn what_is_shown() -> Shown {
  Shown { list: state.plan.list.map(it => it.id), today: state.today }
}

pub fn move(lesson: Lesson, stage: Stage) {
  (id, shown) = (lesson.id, what_is_shown())
  state.change(board => moving.press(edit board, id, stage, shown), news: news_of(lesson, stage))
}

pub fn drop(id: LessonId, stage: Stage, before: LessonId?) {
  lesson = state.course.find(id) else return
  (shown, news) = (what_is_shown(), news_of(lesson, stage))
  state.change(board => moving.drop(edit board, id, stage, before, shown), news: news)
}

pub fn put_first(id: LessonId) {
  shown = what_is_shown()
  state.change(board => moving.put_first(edit board, id, shown))
}

// A tick is the same move as "I have it", but the box is all the news that it needs.
pub fn tick(id: LessonId) {
  shown = what_is_shown()
  state.change(board => moving.press(edit board, id, :on_phone, shown))
}

pub fn untick(lesson: Lesson) {
  (id, news) = (lesson.id, if frees_less(lesson) { say(:uncounted(lesson.title)) } else { none })
  state.change(board => board.cancel_download(id), news: news)
}

// Whether taking back a lesson's download would give back less than its size.
fn frees_less(lesson: Lesson) -> Bool { state.board.taken_for(lesson.id) < lesson.size }

fn news_of(lesson: Lesson, stage: Stage) -> Text? {
  if lesson.status.stage == stage { return none }
  match stage {
    :learned => say(:learned(lesson.title))
    :on_phone | :studying if not lesson.has_file() =>
      say(:downloaded(lesson.title, words.size(lesson.size)))
    :wanted if lesson.has_file() and not state.board.trip.has_downloaded(lesson.id) =>
      say(:unstored(lesson.title))
    :wanted if lesson.has_file() and frees_less(lesson) => say(:uncounted(lesson.title))
    else => say(:moved(lesson.title, words.stage_name(stage)))
  }
}

pub fn set_stuck(id: LessonId, is_stuck: Bool) {
  state.change(board => board.set_status(id, if is_stuck { :stuck } else { :studying }))
}

pub fn set_reference(id: LessonId, is_reference: Bool) {
  state.change(board => board.set_reference(id, is_reference))
}

pub fn set_must_get(id: LessonId, is_must_get: Bool) {
  state.change(board => board.set_must_get(id, is_must_get))
}
