// The dialog for adding a lesson, or changing one.
import messages
import router
import unicode
import widgets/dialog
import ../rules/lesson {
  FileSize, Lesson, LessonId, Megabytes, Status, StudyMinutes, max_minutes, max_size, web_address,
}
import ../state
import ./pickers { NeedsPicker, SubjectPicker }

table Say                | text: Literal? {
  add_heading            | `Add a lesson`
  edit_heading           | `Edit the lesson`
  title                  | `Title`
  size                   | `Size in MB`
  minutes                | `Minutes to study`
  link                   | `Link to download it (optional)`
  status                 | `Where is it now?`
  wanted                 | `I still need to download it`
  on_phone               | `It's already on my phone`
  learned                | `I've learned it, and it's on my phone`
  deleted                | `I've learned it, and it's not on my phone`
  keep                   | `Keep it for reference, even once it's learned`
  cancel                 | `Cancel`
  save                   | `Save`
  save_and_add           | `Save and add another`
  saved(title: Text)     | `Saved “{title}”.`
  discard_question       | `Throw away what you've typed?`
  discard                | `Throw it away`
  keep_typing            | `Keep typing`
  no_title               | `Give the lesson a title.`
  no_subject             | `Say which subject it's in.`
  bad_size(most: Int)    | `The size has to be from 0.01 to {most, number} MB.`
  bad_minutes(most: Int) | `The time has to be from 1 to {most, number} minutes.`
  unpicked_need          | `Pick the earlier lesson from the list, or clear what you've typed there.`
  bad_link               | `The link has to begin with https:// or http://.`
  circular               | `It can't need a lesson that comes after it.`
  gone                   | `This lesson has been removed in another tab.`
}

Say is translated

// What's in the form, which may not be a valid lesson yet. A new lesson has no id.
data Draft {
  id: LessonId? = none,
  title: Text = "",
  subject: Text = "",
  size: Megabytes? = none,
  minutes: Int? = none,
  needs: List<LessonId> = [],
  // What she has typed to find a prerequisite, until she picks one.
  sought_need: Text = "",
  link: Text = "",
  is_reference: Bool = false,
  status: Status = :wanted,
}

var opened: Draft? = none

pub fn add_lesson() { @opened = Draft {} }

pub fn edit_lesson(lesson: Lesson) { @opened = draft_of(lesson) }

fn close() { @opened = none }

fn draft_of(lesson: Lesson) -> Draft {
  Lesson { id, title, subject, size, minutes, needs, link, is_reference, status, .. } = lesson
  Draft { id, title, subject, size, minutes, needs, link, is_reference, status }
}

// Another tab may have changed the lesson since the form opened, so what she has left alone here is
// taken from the board.
fn Draft.brought_up_to_date(self, start: Draft) -> Draft {
  id = @id else return self
  latest = draft_of(state.course.find(id) else fail Say.gone)

  // These may have been passed down from a prerequisite that was removed there.
  new_needs = latest.needs.filter(need => not start.needs.has(need) and not @needs.has(need))
  Draft {
    ..self,
    title: if @title == start.title { latest.title } else { @title },
    subject: if @subject == start.subject { latest.subject } else { @subject },
    size: if @size == start.size { latest.size } else { @size },
    minutes: if @minutes == start.minutes { latest.minutes } else { @minutes },
    needs: if @needs == start.needs { latest.needs } else { @needs + new_needs },
    link: if @link == start.link { latest.link } else { @link },
    is_reference: if @is_reference == start.is_reference {
      latest.is_reference
    } else {
      @is_reference
    },
  }
}

// Fails with what to tell her about the first field that's wrong.
fn Draft.lesson(self) -> Lesson {
  (title, subject, link) = (unicode.trim(@title), unicode.trim(@subject), unicode.trim(@link))
  if title.is_empty() { fail Say.no_title }
  if subject.is_empty() { fail Say.no_subject }
  size = FileSize.of(@size else 0) else fail Say.bad_size(max_size)
  minutes = StudyMinutes.of(@minutes else 0) else fail Say.bad_minutes(max_minutes)
  if not unicode.trim(@sought_need).is_empty() { fail Say.unpicked_need }
  if not link.is_empty() and web_address(link) is none { fail Say.bad_link }
  Lesson {
    id: @id else 0,
    title,
    subject,
    size,
    minutes,
    needs: @needs,
    link,
    is_reference: @is_reference,
    status: @status,
  }
}

fn save(draft: Draft, start: Draft) {
  lesson = draft.brought_up_to_date(start).lesson()
  is_new = draft.id is none
  state.change(
    board => if is_new { board.add(lesson) } else { board.revise(lesson) },
    news: say(:saved(lesson.title)),
  ) catch refusal {
    fail if refusal == :circular { Say.circular } else { Say.gone }
  }
}

pub view Editor() {
  if @opened is some(start) { <LessonDialog start={start}/> }
}

view LessonDialog(start: Draft) {
  var draft = start
  var untouched = start
  var problem: Say? = none

  live heading = say(if start.id is none { :add_heading } else { :edit_heading })

  fn submit() -> Bool {
    @problem = none
    save(@draft, start) catch reason { @problem = reason }
    @problem is none
  }

  fn submit_and_go_on() {
    if not submit() { return }
    @draft = Draft { subject: @draft.subject, status: @draft.status }
    @untouched = @draft
    Window.focus("lesson-title")
  }

  action leave() {
    skip if running

    if @draft == @untouched or await confirm_discard() { close() }
  }

  task ask_before_reload {
    run while @draft != @untouched

    await router.ask_before_leaving(say(:discard_question))
  }

  <dialog.Dialog aria-label={@heading} on.close={leave()}>
    <h2>{@heading}</h2>
    <form on.submit={if submit() { close() }}>
      <Fields draft={edit @draft}/>
      if @problem is some(reason) { <p class="alert danger" role="alert">{say(reason)}</p> }
      <footer>
        <button type="button" class="ghost" on.click={leave()}>{say(:cancel)}</button>
        if start.id is none {
          <button type="button" on.click={submit_and_go_on()}>{say(:save_and_add)}</button>
        }
        <button class="primary">{say(:save)}</button>
      </footer>
    </form>
  </dialog.Dialog>
}

pub fn confirm_discard() -> Bool {
  await dialog.confirm(
    say(:discard_question),
    accept: say(:discard),
    decline: say(:keep_typing),
    is_destructive: true,
  )
}

view Fields(edit draft: Draft) {
  <label>
    {say(:title)} <input id="lesson-title" autofocus autocomplete="off" value={edit @draft.title}/>
  </label>
  <SubjectPicker subject={edit @draft.subject}/>
  <div class="pair">
    <label>{say(:size)} <input inputmode="decimal" value={edit @draft.size}/></label>
    <label>{say(:minutes)} <input inputmode="numeric" value={edit @draft.minutes}/></label>
  </div>
  <NeedsPicker id={@draft.id} needs={edit @draft.needs} typed={edit @draft.sought_need}/>
  <label>{say(:link)} <input inputmode="url" autocomplete="off" value={edit @draft.link}/></label>
  if @draft.id is none {
    <label>
      {say(:status)}
      <select value={edit @draft.status}>
        <option value="wanted">{say(:wanted)}</option>
        <option value="on_phone">{say(:on_phone)}</option>
        <option value="learned">{say(:learned)}</option>
        <option value="deleted">{say(:deleted)}</option>
      </select>
    </label>
  }
  <label><input type="checkbox" checked={edit @draft.is_reference}/>{say(:keep)}</label>
}
