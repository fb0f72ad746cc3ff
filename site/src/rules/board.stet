// Everything that the page saves. Each change to a lesson goes through here, so that the free space
// and the data follow the files that come and go.
import json { Json }
import time
import ./course { Course, Refusal, has_new_status, is_merge }
import ./lesson { Lesson, LessonId, Megabytes, QuartersDone, Stage, Status }
import ./trip { Amount, Download, Trip }

part board/planning, board/upgrade, proofs/board

pub const max_daily_minutes = 720

pub type DailyMinutes = Int where 1 <= it <= max_daily_minutes

pub type Board {
  pub readonly course: Course,
  pub trip: Trip,
  // This goes below zero if she stores more than she said there was room for, so that taking the
  // lesson off again doesn't make up space.
  pub readonly space: Megabytes,
  // What has been taken from the space for each stored lesson since she last typed it, and hasn't
  // been given back. Her own figure already allows for anything before that.
  pub readonly taken: Map<LessonId, Megabytes> = Map(),
  // This is false if it was saved by a release that didn't keep `taken`.
  keeps_taken: Bool = false,
  pub daily_minutes: DailyMinutes,
  // Whether the list goes on past the work that she needs, as suits data that expires.
  pub uses_spare_data: Bool = false,
  // The example becomes her own board as soon as she adds a lesson to it, or edits one.
  pub is_example: Bool = false,
}
  // allow(slow-guard): A pasted list stops at 600 lessons, and any more are typed by hand.
  claim every id, amount in @taken {
    @course.lessons.any(it => it.id == id and it.has_file() and 0 <= amount <= it.size)
  }
  // No room is made up. Only typing a figure or marking a file as deleted can raise the ceiling.
  claim every method except [set_free_space, set_status] {
    ceiling(@space, @taken) <= old ceiling(@space, @taken)
  }

pub Board is Json

pub fn Board.new(
  course: Course,
  trip: Trip,
  free_space: Amount,
  daily_minutes: DailyMinutes,
) -> Board {
  Board { course, trip, space: free_space, keeps_taken: true, daily_minutes }
}

// The free space that she'd have if all that has been taken were given back.
spec fn ceiling(space: Megabytes, taken: Map<LessonId, Megabytes>) -> Megabytes {
  max(0, space + taken.values().sum())
}

pub fn Board.free_space(self) -> Megabytes {
  claim result <= ceiling(@space, @taken)

  max(0, @space)
}

pub fn Board.set_free_space(edit self, amount: Amount) {
  claim identical(self, Board { ..old self, space: amount, taken: Map() })
  claim ceiling(@space, @taken) == amount

  @space = amount
  @taken = Map()
}

// Brings a saved board up to today, and up to this release.
pub fn Board.catch_up(edit self, today: time.Date) {
  claim is_upgrade(old self, self)

  @trip.catch_up(today)
  @upgrade()
}

pub fn Board.taken_for(self, id: LessonId) -> Megabytes { @taken.get(id) else 0 }

// This much is now taken for the lesson, and as much as before for each of the others.
spec fn has_taken(board: Board, id: LessonId, amount: Megabytes, after: Board) -> Bool {
  every it: LessonId {
    after.taken_for(it) == if it == id { amount } else { board.taken_for(it) }
  }
}

// The work that it takes to fill every day from one trip to the next.
pub fn Board.minutes_between_trips(self) -> Int { @trip.days_apart * @daily_minutes }

// The most that can still be downloaded on this trip.
pub fn Board.budget(self) -> Megabytes {
  claim result == max(0, min(@trip.allowance - @trip.downloads.sum(it => it.size), @space))

  min(@trip.data_left(), @free_space())
}

fn Board.lesson(self, id: LessonId) -> Lesson { @course.find(id) else fail Refusal.no_such_lesson }

// An example is replaced without a question, so it mustn't hold a lesson that she has typed.
spec fn is_hers_once_written_in(board: Board, after: Board) -> Bool {
  after.is_example == (board.is_example and after.course == board.course)
}

// Listing a lesson moves no file, even if it's one that she already has.
pub fn Board.add(edit self, lesson: Lesson) {
  claim @trip == old @trip and @space == old @space and @taken == old @taken
  claim is_hers_once_written_in(old self, self)
  claim @course.lessons.size == old @course.lessons.size + 1
    and @course.lessons[..old @course.lessons.size] == old @course.lessons

  @course.add(lesson)
  @is_example = false
}

spec fn resized(download: Download, lesson: Lesson) -> Download {
  if download.lesson == lesson.id { Download { ..download, size: lesson.size } } else { download }
}

// If a stored lesson turns out to be larger, there's less room. If it's smaller, the difference
// comes back, as far as what was taken for it goes.
pub fn Board.revise(edit self, lesson: Lesson) {
  claim if fails { identical(self, old self) }
  claim has_same_settings(Board { ..old self, is_example: @is_example }, self)
  claim is_hers_once_written_in(old self, self)
  claim if succeeds { @course.find(lesson.id)?.size == lesson.size }
  claim @course.find(lesson.id)?.is_must_get == old @course.find(lesson.id)?.is_must_get
  claim if succeeds and old @course.find(lesson.id) is some(before) {
    taken = old @taken_for(lesson.id)
    more = if before.has_file() { max(lesson.size - before.size, -taken) } else { 0 }
    @space == old @space - more and has_taken(old self, lesson.id, taken + more, self)
  }

  // Each time that she fetched it on this trip now counts at the new size, and the rest as before.
  claim if succeeds {
    @trip.downloads == old @trip.downloads.map(it => resized(it, lesson))
  }

  // So a larger size takes more data.
  claim if succeeds
      and every it in old @trip.downloads { it.lesson != lesson.id or it.size < lesson.size } {
    (@trip.data_used() > old @trip.data_used()) == old @trip.has_downloaded(lesson.id)
  }

  (before, taken) = (@lesson(lesson.id), @taken_for(lesson.id))
  @course.revise(lesson)
  if @course.find(lesson.id) != before { @is_example = false }
  more = max(lesson.size - before.size, -taken)
  if before.has_file() and more != 0 {
    @space -= more
    @taken[lesson.id] = taken + more
  }

  for edit download in @trip.downloads {
    if download.lesson == lesson.id { download.size = lesson.size }
  }
}

// Each of her lessons is in the same place, with the same name, column, progress and marks, and
// needs all that it did. Nothing about her limits has changed, or what she has used of them.
pub spec fn keeps_progress(board: Board, after: Board) -> Bool {
  has_same_settings(Board { ..board, is_example: after.is_example }, after)
    and after.trip.downloads == board.trip.downloads
    and after.space == board.space
    and after.taken == board.taken
    and after.course.lessons.size >= board.course.lessons.size
    and every at, own in board.course.lessons {
      now = after.course.lessons[at]
      now == Lesson {
        ..own,
        size: now.size,
        minutes: now.minutes,
        link: now.link,
        needs: now.needs,
      }
        and (every need in own.needs { now.needs.has(need) })
        and (now.size == own.size or not (own.has_file() or board.trip.has_downloaded(own.id)))
        and (now == own or not own.is_learned())
    }
}

// Takes in the lessons of a pasted list, as `Course.merge` describes.
pub fn Board.merge(edit self, listed: [Lesson]) {
  claim is_merge(old @course, listed, @trip.downloads.map(it => it.lesson), @course)
  claim keeps_progress(old self, self)
  claim is_hers_once_written_in(old self, self)

  before = copy @course
  @course.merge(listed, @trip.downloaded())
  if @course != before { @is_example = false }
}

// The page can't tell whether the file went too, so this frees nothing.
pub fn Board.remove(edit self, id: LessonId) {
  claim @trip == old @trip and @space == old @space
  claim @course.find(id) is none and has_taken(old self, id, 0, self)

  @course.remove(id)
  @taken.swap_remove(id)
}

// Only the lessons, the trip's downloads and the space may differ.
pub spec fn has_same_settings(board: Board, after: Board) -> Bool {
  after.trip.day == board.trip.day
    and after.trip.in_town_on == board.trip.in_town_on
    and after.trip.days_apart == board.trip.days_apart
    and after.trip.allowance == board.trip.allowance
    and after.daily_minutes == board.daily_minutes
    and after.uses_spare_data == board.uses_spare_data
    and after.is_example == board.is_example
    and after.keeps_taken == board.keeps_taken
}

// The lesson has this status, and no other is touched. A file that arrives takes both data and
// space. One that's deleted gives back its size, and one that was only fetched on this trip gives
// back what was taken for it. Neither gives back data.
pub spec fn is_status_change(
  board: Board,
  lesson: Lesson,
  status: Status,
  is_extra: Bool,
  after: Board,
) -> Bool {
  is_gone = status == :deleted or (status == :wanted and board.trip.has_downloaded(lesson.id))
  board.course.lessons.has(lesson)
    and has_new_status(board.course, lesson.id, status, after.course)
    and has_same_settings(board, after)
    and if status.has_file and not lesson.has_file() {
      after.trip.downloads
          == board.trip.downloads + [Download { lesson: lesson.id, size: lesson.size, is_extra }]
        and after.space == board.space - lesson.size
    } else if lesson.has_file() and is_gone {
      freed = if status == :deleted { lesson.size } else { board.taken_for(lesson.id) }
      after.trip == board.trip and after.space == board.space + freed
    } else {
      after.trip == board.trip and after.space == board.space
    }
}

// All of a file that arrives is taken, and nothing is taken for a lesson that isn't stored.
spec fn keeps_count(board: Board, lesson: Lesson, status: Status, after: Board) -> Bool {
  if_stored = if lesson.has_file() { board.taken_for(lesson.id) } else { lesson.size }
  has_taken(board, lesson.id, if status.has_file { if_stored } else { 0 }, after)
}

pub fn Board.set_status(edit self, id: LessonId, status: Status, is_extra: Bool = false) {
  claim match old @course.find(id) {
    some(lesson) => succeeds
      and is_status_change(old self, lesson, status, is_extra, self)
      and keeps_count(old self, lesson, status, self)
    none => fails and identical(self, old self)
  }

  // No room is made up. It comes from a file that she says she has deleted, or from taking back
  // what this trip's download took.
  claim @space <= old @space or status == :deleted or old @trip.has_downloaded(id)
  claim if old @course.find(id) is some(lesson) {
    deleted = if lesson.has_file() and status == :deleted { lesson.size } else { 0 }
    ceiling(@space, @taken) <= old ceiling(@space, @taken) + deleted
  }

  // The data that's counted as used grows by the size of a file that arrives.
  claim if old @course.find(id) is some(lesson) and status.has_file and not lesson.has_file() {
    @trip.data_used() == old @trip.data_used() + lesson.size
  }

  lesson = @lesson(id)
  if status.has_file and not lesson.has_file() {
    @trip.downloads.push(Download { lesson: id, size: lesson.size, is_extra })
    @space -= lesson.size
    @taken[id] = lesson.size
  } else if lesson.has_file() and not status.has_file {
    taken = @taken.swap_remove(id) else 0
    if status == :deleted {
      @space += lesson.size
    } else if @trip.has_downloaded(id) {
      // An older file may still be there, or may have been listed by mistake.
      @space += taken
    }
  }

  @course.set_status(id, status)
}

// A lesson that goes straight from wanted to learned is one that she knew already, so it has no
// file.
table status_after_move(stage: Stage, has_file: Bool) -> Status {
  :wanted   | _     => :wanted
  :on_phone | _     => :on_phone
  :studying | _     => :studying
  :learned  | true  => :learned
  :learned  | false => :deleted
}

pub fn Board.move(edit self, id: LessonId, stage: Stage, is_extra: Bool = false) {
  claim match old @course.find(id) {
    some(lesson) if lesson.status.stage == stage => succeeds and identical(self, old self)
    some(lesson) => succeeds
      and is_status_change(
        old self,
        lesson,
        status_after_move(stage, lesson.has_file()),
        is_extra,
        self,
      )
    none => fails and identical(self, old self)
  }

  // It ends up in the column that she chose.
  claim every lesson in @course.lessons { lesson.id != id or lesson.status.stage == stage }

  // A move doesn't say that she has deleted anything.
  claim @space <= old @space or old @trip.has_downloaded(id)

  // Finishing a lesson neither fetches its file nor deletes it.
  claim if stage == :learned { @trip == old @trip and @space == old @space }

  lesson = @lesson(id)
  if lesson.status.stage == stage { return }
  @set_status(id, status_after_move(stage, lesson.has_file()), is_extra: is_extra)
}

// The lesson is wanted again, what was taken for it is free, and its latest download no longer
// counts.
pub spec fn is_untick(board: Board, lesson: Lesson, after: Board) -> Bool {
  downloads = board.trip.downloads
  has_new_status(board.course, lesson.id, :wanted, after.course)
    and has_same_settings(board, after)
    and after.space == board.space + board.taken_for(lesson.id)
    and has_taken(board, lesson.id, 0, after)
    and downloads.find_last_where(download => download.lesson == lesson.id) is some(at)
    and after.trip.downloads == downloads.without(at)
}

// Takes back a tick that was a mistake. Unlike a move back to wanted, this returns the data too.
pub fn Board.cancel_download(edit self, id: LessonId) {
  claim match old @course.find(id) {
    some(lesson) if lesson.status == :on_phone and old @trip.has_downloaded(id) =>
      succeeds and is_untick(old self, lesson, self)
    else => identical(self, old self)
  }

  at = @trip.downloads.find_last_where(download => download.lesson == id) else return
  if @lesson(id).status != :on_phone { return }
  @set_status(id, :wanted)
  @trip.downloads.remove(at)
}

pub fn Board.place(edit self, id: LessonId, before: LessonId?) { @course.place(id, before) }

pub fn Board.shelve(edit self, id: LessonId, before: LessonId?) { @course.shelve(id, before) }

pub fn Board.set_progress(edit self, id: LessonId, quarters_done: QuartersDone) {
  @course.set_progress(id, quarters_done)
}

pub fn Board.set_reference(edit self, id: LessonId, is_reference: Bool) {
  claim @course.find(id) == old @course.find(id).map(it => Lesson { ..it, is_reference })

  @course.set_reference(id, is_reference)
}

// Only a wanted lesson can be marked, but any can be cleared.
pub fn Board.set_must_get(edit self, id: LessonId, is_must_get: Bool) {
  claim identical(self, Board { ..old self, course: @course })
  claim @course.lessons == old @course.lessons.map(it => {
    is_set = it.id == id and (it.status == :wanted or not is_must_get)
    if is_set { Lesson { ..it, is_must_get } } else { it }
  })

  if is_must_get and @lesson(id).status != :wanted { return }
  @course.set_must_get(id, is_must_get)
}
