// The saved board. Other files can read it, and can change it only through the functions here.
import browser
import locale
import messages
import storage
import time
import extra/undo
import widgets/toasts
import ./example { example_board }
import ./rules/board { Board }
import ./rules/plan { Plan }

table Say | text: Literal? {
  undo    | `Undo`
}

Say is translated

pub var today = local_today()
var history = undo.History<Board>.new(max_steps: 50)

// A phone that runs out of battery can lose its last saves, unless they're in this area.
live saved =
  storage.slot("board", example_board(@today), area: :unsent, on.outside_change: forget_history())

pub live board = caught_up(@saved.value, @today)
pub live course = @board.course
pub live plan = Plan(@board, @today)
pub live is_unreadable = @saved.is_unreadable
pub live can_undo = @history.can_undo()
pub live subjects = @course.subjects()

fn local_today() -> time.Date {
  now = Clock.now()
  locale.local_date(now) else time.date(now)
}

fn caught_up(take board: Board, day: time.Date) -> Board {
  board.catch_up(day)
  board
}

// An installed page may stay open for weeks. Midnight is at the start of a minute in every zone.
task follow_the_date {
  loop {
    await sleep(1m - Duration.from_ms(Clock.now().ms().floor_mod(1m.ms())))
    @today = local_today()
  }
}

// Timers stand still while a phone sleeps, which may be for days.
task follow_waking {
  loop {
    await Window.wait_for(["visibilitychange", "pageshow"])
    @today = local_today()
  }
}

// A phone that's short of space clears sites' data to make room, unless it agrees not to. A refusal
// leaves nothing else to try.
task ask_to_be_kept {
  run while not @board.is_example

  if not window.is_secure_context { return }
  _ = await navigator.storage.persist() catch _ { false }
}

// Makes a change as one step that can be undone, and tells her the `news` of it. If it fails,
// nothing is saved or said.
pub fn change<E>(make_change: pure fn(edit Board) fails E, news: Text? = none) fails E {
  day = local_today()
  @today = day
  before = copy @board
  @saved.change(board => {
    board.catch_up(day)
    make_change(edit board)
  })

  has_changed = @board != before
  if has_changed {
    @history.record(before)
    announce.stop()
  }

  if news is some(text) { announce(text, has_changed) }
}

// Says what the last change did, and offers to undo it until there's another. If it left the board
// as it was, an Undo would take back the one before.
action announce(news: Text, has_changed: Bool) {
  restart if running

  if not has_changed {
    toasts.show(news)
  } else if await toasts.show_with_button(news, say(:undo), duration: 6s) {
    step_back()
  }
}

pub fn undo_change() {
  announce.stop()
  step_back()
}

fn step_back() {
  var earlier = copy @board
  if @history.undo(edit earlier) { @saved.set(earlier) }
}

// After another tab has saved, an undo here would erase its work.
fn forget_history() {
  @history.clear()
  announce.stop()
}
