// What can be done to the board as a whole: copying it to a file, opening one, and starting again.
import browser
import icons { Icon }
import messages
import uploads
import widgets/dialog
import widgets/menus
import widgets/toasts
import ../navigation
import ../rules/board { Board }
import ../rules/copies
import ../rules/course { Course }
import ../rules/trip { Trip }
import ../state
import ./language { LanguageLink }

// A browser keeps about this much for a site, so a larger file couldn't have been a board.
const max_file_bytes = 5_000_000

table Say                    | text: Literal? {
  menu                       | `Your board`
  privacy                    | `Your board stays on this phone. A copy keeps it safe, or passes it to someone else.`
  save_copy                  | `Save a copy`
  open_copy                  | `Open a copy`
  start_again                | `Start a new board`
  replace_question           | `Replace your board?`
  replace_detail(count: Int) | `{count, plural, one {Its lesson} other {Its # lessons}} will be taken off.`
  replace                    | `Replace it`
  opened                     | `Opened the copy. Check that its data and free space are right for this phone.`
  not_a_board                | `That file isn't a copy of a board.`
  started                    | `Started a new board.`
  example                    | `This is an example, so try anything you like.`
  start_own                  | `Start my own board`
  keep_example               | `Keep this one`
  unreadable                 | `The board that was saved here couldn't be read. If you have a copy, open it from the menu.`
}

Say is translated

pub view BoardMenu() {
  <menus.Popover class="ghost icon" aria-label={say(:menu)} popup_label={say(:menu)}>
    view label() { <Icon name={icons.menu}/> }
    <div class="stack">
      <p class="hint">{say(:privacy)}</p>
      <button on.click={save_copy()}><Icon name={icons.save}/>{say(:save_copy)}</button>
      <uploads.FileButton
        accept=".json,application/json"
        multiple={false}
        on.files={for file in value { open_copy(file) }}
      >
        <Icon name={icons.folder_open}/>{say(:open_copy)}
      </uploads.FileButton>
      <button on.click={start_again()}><Icon name={icons.file_plus}/>{say(:start_again)}</button>
      <LanguageLink/>
    </div>
  </menus.Popover>
}

pub view Notices() {
  if state.is_unreadable {
    <p class="alert danger" role="alert">{say(:unreadable)}</p>
  }
  if state.board.is_example {
    <div class="example">
      <p>{say(:example)}</p>
      <button class="small primary" on.click={start_again()}>{say(:start_own)}</button>
      <button class="small ghost" on.click={state.change(it => it.is_example = false)}>
        {say(:keep_example)}
      </button>
    </div>
  }
}

fn save_copy() {
  menus.close_popover()
  Files.download(File([copies.write(state.board)], "market-day-{state.today}.json"))
}

action open_copy(file: File) {
  skip if running

  menus.close_popover()
  text = if Files.size(file) <= max_file_bytes { await Files.read_text(file) } else { none }
  board = copies.read_board(text else "") else {
    toasts.show(say(:not_a_board), kind: :error)
    return
  }

  await replace_board(board, :opened)
}

// The limits start at zero, so that nothing is suggested on a guess at them.
action start_again() {
  skip if running

  menus.close_popover()
  await replace_board(Board(Course(), Trip(state.today, 0), 0, 60), :started)
}

fn replace_board(next: Board, news: Say) {
  if not state.board.is_example and not state.course.lessons.is_empty() {
    detail = say(:replace_detail(state.course.lessons.size))
    is_sure = await dialog.confirm(
      say(:replace_question),
      detail: detail,
      accept: say(:replace),
      is_destructive: true,
    )
    if not is_sure { return }
  }

  state.change(board => board = next, news: say(news))
  navigation.go_to(:board)
}
