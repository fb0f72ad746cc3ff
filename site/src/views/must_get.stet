// The mark on a lesson that she must get, which looks the same on its card and in its rows.
import icons { Icon }
import messages
import ../rules/lesson { Lesson }

table Say  | text: Literal? {
  must_get | `Must get`
}

Say is translated

pub view MustGet(lesson: Lesson) {
  if lesson.is_must_get {
    <span class="badge warning must-get"><Icon name={icons.flag}/>{say(:must_get)}</span>
  }
}
