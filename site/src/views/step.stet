// A button that does something to one lesson.
import ../rules/lesson { Lesson }

// A press often moves the lesson away, and puts another button under her finger. So the second half
// of a double tap is ignored.
pub view Step(label: Str, lesson: Lesson, on.press) {
  <button
    class="small"
    aria-label="{label}: {lesson.title}"
    on.click={if event.click_count <= 1 { on.press() }}
  >
    {label}
  </button>
}
