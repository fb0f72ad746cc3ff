// The saved board. Other files can read it, and can change it only through the functions here.
import locale
import storage
import time
import ./example { example_board }
import ./rules/board { Board }

pub var today = local_today()

// A phone that runs out of battery can lose its last saves, unless they're in this area.
live saved = storage.slot("board", example_board(@today), area: :unsent)

pub live board = caught_up(@saved.value, @today)
pub live course = @board.course
pub live subjects = @course.subjects()

fn local_today() -> time.Date {
  now = Clock.now()
  locale.local_date(now) else time.date(now)
}

fn caught_up(take board: Board, day: time.Date) -> Board {
  board.trip.catch_up(day)
  board
}

// An installed page may stay open for weeks.
task follow_the_date {
  loop {
    await sleep(1m)
    @today = local_today()
  }
}

pub fn change<E>(make_change: pure fn(edit Board) fails E) fails E {
  day = local_today()
  @today = day
  @saved.change(board => {
    board.trip.catch_up(day)
    make_change(edit board)
  })
}
