// The dialog for pasting a list of lessons.
import messages
import router
import extra/code_view
import widgets/dialog
import ../rules/board { Board }
import ../rules/matching { Mistake, Name }
import ../rules/pasting { Preview }
import ../state
import ./editor
import ./paste_mistakes { MistakeList }
import ./paste_preview { PreviewLists }

table Say              | text: Literal? {
  heading              | `Paste a list`
  format               | `One lesson to a line: subject; title; MB; minutes; earlier lessons; link`
  first_example        | `Math; Fractions; 30; 60`
  second_example       | `Math; Decimals; 10.5; 45`
  third_example        | `Science; Speed; 5; 30; Decimals`
  earlier              | `The last two are optional. With no earlier lessons, it follows the line above in its subject. Write “-” for none, or join titles with “+”. A spreadsheet's rows work too.`
  box                  | `Your list`
  mistakes(count: Int) | `{count, plural, one {# line needs} other {# lines need}} correcting first.`
  counts(added: Int, changed: Int, unchanged: Int) | `{added, number} new, {changed, number} changed, {unchanged, number} unchanged.`
  no_change            | `Nothing would change.`
  cancel               | `Cancel`
  apply                | `Apply the list`
  applied              | `The list is on your board.`
  question             | `Throw away this list?`
}

Say is translated

var is_open = false

pub fn open() { @is_open = true }

pub view Paste() {
  if @is_open { <PasteDialog/> }
}

type Outcome = blank | mistakes(List<Mistake>) | ready(Preview)

fn outcome_of(board: Board, text: Str) -> Outcome {
  preview = Preview(board, text) catch mistakes { return :mistakes(mistakes.all) }
  if preview.changes_nothing() and preview.unchanged == 0 { :blank } else { :ready(preview) }
}

view PasteDialog() {
  var text = ""

  // A tick goes by name, so it stays with its lesson when the lines or the board change.
  var known = Set<Name>()

  live outcome = outcome_of(state.board, @text)
  live can_apply = @outcome is :ready(preview) and not preview.changes_nothing()
  live has_work_to_lose = @can_apply or @outcome is :mistakes(_)

  // The list is matched afresh against what's saved. If another tab has only just given it a
  // mistake, nothing changes, and the preview is about to show why.
  fn apply() {
    (list, ticked) = (copy @text, copy @known)
    state.change(board => pasting.apply(edit board, list, ticked), news: say(:applied)) catch _ {
      return
    }

    @is_open = false
  }

  action leave() {
    skip if running

    if not @has_work_to_lose or await editor.confirm_discard() { @is_open = false }
  }

  task ask_before_reload {
    run while @has_work_to_lose

    await router.ask_before_leaving(say(:question))
  }

  <dialog.Dialog class="paste" aria-label={say(:heading)} on.close={leave()}>
    <h2>{say(:heading)}</h2>
    <div class="format">
      <p>{say(:format)}</p>
      <div class="sample">
        <code>{say(:first_example)}</code>
        <code>{say(:second_example)}</code>
        <code>{say(:third_example)}</code>
      </div>
      <p class="hint">{say(:earlier)}</p>
    </div>
    // The field would indent at Tab, and its own way out is Escape, which closes the dialog.
    <code_view.CodeField
      aria-label={say(:box)}
      autofocus
      on.keydown.tab.prevent={Window.focus("paste-verdict")}
      value={edit @text}
    />
    <p id="paste-verdict" tabindex="-1" class="verdict" role="status">{verdict(@outcome)}</p>
    match @outcome {
      :blank => {}
      :mistakes(mistakes) => <MistakeList mistakes={mistakes}/>
      :ready(preview) => <PreviewLists preview={preview} known={edit @known}/>
    }
    <footer>
      <button class="ghost" on.click={leave()}>{say(:cancel)}</button>
      <button class="primary" disabled={not @can_apply} on.click={apply()}>{say(:apply)}</button>
    </footer>
  </dialog.Dialog>
}

fn verdict(outcome: Outcome) -> Text {
  match outcome {
    :blank => ""
    :mistakes(mistakes) => say(:mistakes(mistakes.size))
    :ready(preview) => {
      counts = say(:counts(preview.added.size, preview.changed.size, preview.unchanged))
      if preview.changes_nothing() { "{counts} {say(:no_change)}" } else { counts }
    }
  }
}
