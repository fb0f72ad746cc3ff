// The less common things to do with a lesson.
import icons { Icon }
import messages
import widgets/dialog
import widgets/menus { CheckboxItem, Menu, MenuItem }
import ../actions
import ../rules/cleanup
import ../rules/lesson { Lesson, Stage }
import ../state
import ../words
import ./editor

table Say                                | text: Literal? {
  more(title: Text)                      | `More for {title}`
  change                                 | `Edit`
  move_to(stage: Text)                   | `Move to {stage}`
  put_first                              | `Put it first`
  must_get                               | `Must get`
  keep                                   | `Keep for reference`
  remove                                 | `Remove from the board`
  remove_question(title: Text)           | `Remove “{title}”?`
  remove_detail(titles: Text)            | `It's needed for {titles}, which will then be suggested without it.`
  passed_down(titles: Text, needs: Text) | `{titles} will need {needs} instead.`
  remove_anyway                          | `Remove`
  removed(title: Text)                   | `Removed “{title}”.`
}

Say is translated

pub view CardMenu(lesson: Lesson) {
  <Menu class="ghost icon small" aria-label={say(:more(lesson.title))}>
    view label() { <Icon name={icons.ellipsis}/> }
    <MenuItem on.click={editor.edit_lesson(lesson)}>{say(:change)}</MenuItem>
    <MenuItem on.click={actions.put_first(lesson.id)}>{say(:put_first)}</MenuItem>
    if lesson.status == :wanted or lesson.is_must_get {
      <CheckboxItem
        checked={lesson.is_must_get}
        on.click={actions.set_must_get(lesson.id, not lesson.is_must_get)}
      >
        {say(:must_get)}
      </CheckboxItem>
    }
    <CheckboxItem
      checked={lesson.is_reference}
      on.click={actions.set_reference(lesson.id, not lesson.is_reference)}
    >
      {say(:keep)}
    </CheckboxItem>
    <hr/>
    for stage in Stage.all if stage != lesson.status.stage {
      <MenuItem on.click={actions.move(lesson, stage)}>
        {say(:move_to(words.stage_name(stage)))}
      </MenuItem>
    }
    <hr/>
    <MenuItem class="danger" on.click={remove(lesson)}>{say(:remove)}</MenuItem>
  </Menu>
}

fn removal_detail(lesson: Lesson, titles: Text) -> Text {
  needs = state.course.lessons.filter(it => lesson.needs.has(it.id))
  say(
    if needs.is_empty() {
      :remove_detail(titles)
    } else {
      :passed_down(titles, words.titles(needs))
    }
  )
}

// This asks first only if the removal changes what an unfinished lesson has to wait for.
action remove(lesson: Lesson) {
  skip if running

  later = cleanup.still_needed_by(state.course, lesson)
  if not lesson.is_learned() and not later.is_empty() {
    is_sure = await dialog.confirm(
      say(:remove_question(lesson.title)),
      detail: removal_detail(lesson, words.titles(later)),
      accept: say(:remove_anyway),
      is_destructive: true,
    )

    if not is_sure { return }
  }

  (id, news) = (lesson.id, say(:removed(lesson.title)))
  state.change(board => board.remove(id), news: news) catch :no_such_lesson { return }
}
