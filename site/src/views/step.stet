// A button that does something to one lesson.
import ../rules/lesson { Lesson }

// Each lesson has the same buttons, so a screen reader is told which lesson this one is for.
pub view Step(label: Str, lesson: Lesson, on.press) {
  <button class="small" aria-label="{label}: {lesson.title}" on.click={on.press()}>{label}</button>
}
