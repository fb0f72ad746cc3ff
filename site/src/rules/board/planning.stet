// Boards that she doesn't really have, on which a list is worked out. None of these is ever saved.
part of board

// What the rest of a list is chosen on: she has these lessons, and that much less data and space.
// They aren't among the trip's downloads.
pub fn Board.after_downloading(self, list: [Lesson]) -> Board {
  claim result.course == @course.after_downloading(list)
  claim result.space == @space - list.sum(it => it.size)
  claim result.trip.allowance == @trip.allowance - list.sum(it => it.size)
  claim result.trip.downloads == @trip.downloads

  size = list.sum(lesson => lesson.size)
  var after = self
  after.course = @course.after_downloading(list)
  after.trip.allowance -= size
  after.space -= size
  after
}

// What the list is chosen on in town, so that beginning or arranging lessons has no say in it.
pub fn Board.as_fetched(self) -> Board {
  claim identical(result, Board { ..self, course: @course.as_fetched() })

  Board { ..self, course: @course.as_fetched() }
}

// All that happened between these two boards is that she ticked off this lesson.
pub spec fn is_tick(board: Board, lesson: Lesson, after: Board) -> Bool {
  lesson.status == :wanted and is_status_change(board, lesson, :on_phone, false, after)
}

// The board without her latest download, and that lesson as it was. There's none if it wasn't in
// the list, or once she has moved it on or begun it early.
pub fn Board.before_last_tick(self) -> (Board, Lesson)? {
  claim if result is some((before, lesson)) { is_tick(before, lesson, self) }

  download = try @trip.downloads.last()
  lesson = try @course.find(download.lesson)
  if download.is_extra or download.is_begun_early { return none }
  if lesson.status != :on_phone or lesson.size != download.size { return none }
  var before = self
  before.cancel_download(lesson.id) catch _ { panic("the lesson is on the board") }

  // This board is only for working out the list, so it has the whole size back even if she has
  // typed her free space since. Typing a figure that agrees with the page's then changes no list.
  before.space = @space + lesson.size
  (before, Lesson { ..lesson, status: :wanted })
}
