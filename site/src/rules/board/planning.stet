// Boards that she doesn't really have, on which a list is worked out. None of these is ever saved.
part of board

// What the rest of a list is chosen on: she has these lessons, and that much less data and space.
// They aren't among the trip's downloads.
pub fn Board.after_downloading(self, list: [Lesson]) -> Board {
  claim result.course == @course.after_downloading(list)
  claim result.space == @space - list.sum(it => it.size)
  claim result.trip.allowance == @trip.allowance - list.sum(it => it.size)
  claim result.trip.downloads == @trip.downloads

  size = list.sum(lesson => lesson.size)
  var after = self
  after.course = @course.after_downloading(list)
  after.trip.allowance -= size
  after.space -= size
  after
}

// The board as it would be if she had neither begun nor arranged the lessons on her phone.
pub fn Board.as_fetched(self) -> Board {
  claim identical(result, Board { ..self, course: @course.as_fetched() })

  Board { ..self, course: @course.as_fetched() }
}

// The board before she fetched a lesson that's still in On my phone. It has the whole size back
// even if she has typed her free space since, so a figure that agrees with the page's changes no
// list.
pub fn Board.before_fetching(self, lesson: Lesson) -> Board {
  var before = self
  before.cancel_download(lesson.id) catch _ { panic("the lesson is on the board") }
  before.space = @space + lesson.size
  before
}
