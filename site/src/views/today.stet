// What to study now, and what to turn to if that doesn't go well.
import messages
import ../actions
import ../rules/lesson { Lesson }
import ../rules/study
import ../state
import ../words
import ./step { Step }
import ./subject { Facts, color_of }

table Say                | text: Literal? {
  heading                | `Study now`
  start                  | `Start this lesson`
  finish                 | `I've learned it`
  get_stuck              | `I'm stuck on it`
  stuck_on(titles: Text) | `You're stuck on {titles}. Ask for help in town.`
  otherwise              | `If you get stuck, turn to`
  no_other               | `No other subject on your phone is ready to start.`
  nothing                | `Nothing on your phone is ready to start.`
}

Say is translated

pub view Today() {
  live stuck = state.course.column(:studying).filter(lesson => lesson.status == :stuck)

  <section class="panel today-panel">
    <h2>{say(:heading)}</h2>
    if not @stuck.is_empty() {
      <p class="alert warning">{say(:stuck_on(words.titles(@stuck)))}</p>
    }
    if study.next_lesson(state.course) is some(lesson) {
      <Suggestion lesson={lesson}/>
      <Alternative to={lesson}/>
    } else {
      <p class="hint">{say(:nothing)}</p>
    }
  </section>
}

view Suggestion(lesson: Lesson) {
  <div class="suggestion" data-color={color_of(lesson.subject)}>
    <div class="words"><strong>{lesson.title}</strong><Facts lesson={lesson}/></div>
    <div class="row">
      if lesson.status == :studying {
        <Step label={say(:finish)} lesson={lesson} on.press={actions.move(lesson, :learned)}/>
        <Step
          label={say(:get_stuck)}
          lesson={lesson}
          on.press={actions.set_stuck(lesson.id, true)}
        />
      } else {
        <Step label={say(:start)} lesson={lesson} on.press={actions.move(lesson, :studying)}/>
      }
    </div>
  </div>
}

view Alternative(to: Lesson) {
  if study.next_lesson(state.course, other_than: to.subject) is some(other) {
    <div class="words alternative">
      <span class="hint">{say(:otherwise)}</span>
      <strong>{other.title}</strong>
      <Facts lesson={other}/>
    </div>
  } else {
    <p class="hint">{say(:no_other)}</p>
  }
}
