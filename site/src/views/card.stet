// One lesson on the board, with a button for its next step.
import icons { Icon }
import messages
import ../actions
import ../rules/lesson { Lesson, QuartersDone }
import ../state
import ../words
import ./card_menu { CardMenu }
import ./must_get { MustGet }
import ./step { Step }
import ./subject { Facts, color_of }

table Say                | text: Literal? {
  after(titles: Text)    | `After {titles}`
  listed                 | `In the list`
  progress(percent: Int) | `{percent}% done`
  got_it                 | `I have it`
  start                  | `Start`
  finish                 | `Learned`
  get_stuck              | `I'm stuck`
  get_unstuck            | `I get it now`
  stuck                  | `Stuck`
  reference              | `Reference`
  deleted                | `Not on my phone`
}

Say is translated

pub view Card(lesson: Lesson) {
  live waiting_for = state.course.unlearned_needs(lesson)

  <article class="lesson" data-color={color_of(lesson.subject)} data-status={lesson.status.name}>
    <header><h3>{lesson.title}</h3><CardMenu lesson={lesson}/></header>
    <Facts lesson={lesson}/>
    if not lesson.is_learned() and not @waiting_for.is_empty() {
      <p class="needs">
        <Icon name={icons.corner_down_right}/>{say(:after(words.titles(@waiting_for)))}
      </p>
    }
    if lesson.status.stage == :studying { <Progress lesson={lesson}/> }
    <footer><Badges lesson={lesson}/><Buttons lesson={lesson}/></footer>
  </article>
}

view Badges(lesson: Lesson) {
  if state.plan.has(lesson.id) { <span class="badge primary">{say(:listed)}</span> }
  <MustGet lesson={lesson}/>
  if lesson.status == :stuck { <span class="badge warning">{say(:stuck)}</span> }
  if lesson.is_reference {
    <span class="badge"><Icon name={icons.bookmark}/>{say(:reference)}</span>
  }
  if lesson.status == :deleted { <span class="badge">{say(:deleted)}</span> }
}

view Buttons(lesson: Lesson) {
  match lesson.status {
    :wanted => <Step
      label={say(:got_it)}
      lesson={lesson}
      on.press={actions.move(lesson, :on_phone)}
    />
    :on_phone => <Step
      label={say(:start)}
      lesson={lesson}
      on.press={actions.move(lesson, :studying)}
    />
    :studying | :stuck => {
      is_stuck = lesson.status == :stuck
      <Step
        label={say(if is_stuck { :get_unstuck } else { :get_stuck })}
        lesson={lesson}
        on.press={actions.set_stuck(lesson.id, not is_stuck)}
      />
      <Step label={say(:finish)} lesson={lesson} on.press={actions.move(lesson, :learned)}/>
    }
    :learned | :deleted => {}
  }
}

// Pressing the last quarter that's filled empties it again.
view Progress(lesson: Lesson) {
  fn mark(quarter: QuartersDone) {
    id = lesson.id
    done: QuartersDone = if quarter == lesson.quarters_done { quarter - 1 } else { quarter }
    state.change(board => board.set_progress(id, done))
  }

  <div class="progress">
    for quarter in 1..=3 {
      <button
        class="plain"
        aria-label="{say(:progress(quarter * 25))}: {lesson.title}"
        aria-pressed={quarter <= lesson.quarters_done}
        on.click={mark(quarter)}
      >
        "{quarter * 25}%"
      </button>
    }
  </div>
}
