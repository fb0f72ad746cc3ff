// Each subject has a color, which is the same on the board, in the list and on the calendar.
import ../rules/lesson { Lesson }
import ../state
import ../words

const color_count = 8

// The style sheet turns this number, as `data-color`, into the variable --subject.
pub fn color_of(subject: Str) -> Int {
  (state.subjects.find_where(name => name == subject) else 0) % color_count
}

pub view SubjectTag(subject: Str) {
  <span class="subject" data-color={color_of(subject)}>{subject}</span>
}

pub view Facts(lesson: Lesson) {
  <span class="facts">
    <SubjectTag subject={lesson.subject}/>
    <span>{words.size(lesson.size)}</span>
    if 0 < lesson.minutes_left() < lesson.minutes {
      <span>{words.time_left(lesson.minutes_left())}</span>
    } else {
      <span>{words.duration(lesson.minutes)}</span>
    }
  </span>
}
