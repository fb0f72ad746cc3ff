// One lesson on the board.
import icons { Icon }
import messages
import ../rules/lesson { Lesson }
import ../state
import ../words
import ./subject { SubjectTag, color_of }

table Say             | text: Literal? {
  after(titles: Text) | `After {titles}`
}

Say is translated

pub view Card(lesson: Lesson) {
  live waiting_for = state.course.unlearned_needs(lesson)

  <article class="lesson" data-color={color_of(lesson.subject)}>
    <h3>{lesson.title}</h3>
    <p class="facts">
      <SubjectTag subject={lesson.subject}/>
      <span>{words.size(lesson.size)}</span>
      <span>{words.duration(lesson.minutes)}</span>
    </p>
    if not lesson.is_learned() and not @waiting_for.is_empty() {
      <p class="needs">
        <Icon name={icons.corner_down_right}/>{say(:after(words.titles(@waiting_for)))}
      </p>
    }
  </article>
}
