// Market Day: a study board for someone who's only online on trips to town.
import icons { Icon }
import messages
import widgets/dialog
import widgets/toasts
import ./state
import ./views/columns { Columns }
import ./views/editor { Editor }

table Say | text: Literal? {
  name    | `Market Day`
  motto   | `Fetch it in town. Study it at home.`
  undo    | `Undo the last change`
}

Say is translated

view Page() {
  <header class="masthead">
    <hgroup><h1>{say(:name)}</h1><p>{say(:motto)}</p></hgroup>
    <button
      class="ghost icon"
      aria-label={say(:undo)}
      title={say(:undo)}
      disabled={not state.can_undo}
      on.click={state.undo_change()}
    >
      <Icon name={icons.undo_2}/>
    </button>
  </header>
  <main>
    <Columns/>
  </main>
  <Editor/>
  <dialog.ConfirmDialog/>
  <toasts.ToastList/>
}
