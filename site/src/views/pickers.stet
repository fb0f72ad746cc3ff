// The lesson form's two fields that offer choices as she types.
import messages
import text_search
import widgets/combobox { Combobox, MultiSelect, Option }
import ../rules/course { Course }
import ../rules/lesson { Lesson, LessonId }
import ../rules/names { single_spaced }
import ../state
import ./subject { SubjectTag }

table Say  | text: Literal? {
  subject  | `Subject`
  needs    | `Earlier lessons that it needs`
  no_match | `No lesson on the board matches.`
}

Say is translated

pub view SubjectPicker(edit subject: Text) {
  live offered = state.subjects.filter(
    name => name != @subject and text_search.contains(name, single_spaced(@subject))
  )

  <div class="field">
    <label for="lesson-subject">{say(:subject)}</label>
    <Combobox
      id="lesson-subject"
      text={@subject}
      options={@offered}
      on.input={@subject = value}
      on.pick={@subject = value}
    >
      view row(name) { <SubjectTag subject={name}/> }
    </Combobox>
  </div>
}

// Each subject may have its own "Week 1".
fn option_for(course: Course, lesson: Lesson) -> Option {
  is_shared = course.lessons.any(it => it.title == lesson.title and it.id != lesson.id)
  label = if is_shared { "{lesson.title} ({lesson.subject})" } else { lesson.title }
  Option { value: "{lesson.id}", label }
}

// The lessons that this one could need without making a circle, with the newest first.
fn could_need(id: LessonId?, typed: Str) -> List<Lesson> {
  later = if id is some(own) { state.course.resting_on(own) } else { Set() }
  sought = single_spaced(typed)
  found = state.course.lessons.filter(
    lesson => lesson.id != id
      and not later.has(lesson.id)
      and text_search.contains("{lesson.title} {lesson.subject}", sought)
  )
  found.sorted_by(lesson => -lesson.id)
}

pub view NeedsPicker(id: LessonId?, edit needs: List<LessonId>, edit typed: Text) {
  <div class="field">
    <label for="lesson-needs">{say(:needs)}</label>
    <MultiSelect
      id="lesson-needs"
      chosen={@needs
        .filter_map(need => state.course.find(need))
        .map(it => option_for(state.course, it))}
      options={could_need(id, @typed).map(it => option_for(state.course, it))}
      no_options={say(:no_match)}
      on.search={@typed = value}
      on.change={@needs = value.filter_map(option => option.value.to_int())}
    />
  </div>
}
