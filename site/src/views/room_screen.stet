// The tab that says what can be deleted.
import icons { Icon }
import messages
import ../actions
import ../rules/cleanup
import ../rules/lesson { Lesson, Megabytes }
import ../state
import ../words
import ./step { Step }
import ./subject { Facts }

table Say                 | text: Literal? {
  heading                 | `Safe to delete`
  how(size: Text)         | `These are learned, and take {size}. Delete a file from your phone, and then mark it here.`
  nothing                 | `Nothing can go yet. A lesson shows here once you've learned it, unless you keep it for reference.`
  builds_on(titles: Text) | `You may want to look back at it for {titles}.`
  keep                    | `Keep`
  deleted                 | `I deleted it`
  deleted_all             | `I deleted them all`
  freed(size: Text)       | `That frees {size}.`
  kept                    | `Kept for reference`
  release                 | `Stop keeping`
  phone                   | `Room for lessons`
  unfinished              | `Not finished`
  free                    | `Free`
}

Say is translated

pub view RoomScreen() {
  <div class="sides">
    <div class="side"><Deletable/><Kept/></div>
    <Usage/>
  </div>
}

view Deletable() {
  live lessons = cleanup.deletable(state.course)
  live size = words.size(cleanup.total_size(@lessons))

  <section class="panel deletable">
    <hgroup>
      <h2>{say(:heading)}</h2>
      <p>
        {say(if @lessons.is_empty() { :nothing } else { :how(@size) })}
      </p>
    </hgroup>
    if not @lessons.is_empty() {
      <ul class="rows">
        for lesson in @lessons { <DeletableRow lesson={lesson}/> }
      </ul>
    }
    if @lessons.size > 1 {
      <button class="primary" on.click={delete_all()}>
        <Icon name={icons.trash_2}/>{say(:deleted_all)}
      </button>
    }
  </section>
}

view DeletableRow(lesson: Lesson) {
  later = cleanup.still_needed_by(state.course, lesson)

  <li>
    <div class="words">
      <strong>{lesson.title}</strong>
      <Facts lesson={lesson}/>
      if not later.is_empty() {
        <span class="hint">{say(:builds_on(words.titles(later)))}</span>
      }
    </div>
    <div class="row">
      <Step label={say(:keep)} lesson={lesson} on.press={actions.set_reference(lesson.id, true)}/>
      <Step label={say(:deleted)} lesson={lesson} on.press={delete(lesson)}/>
    </div>
  </li>
}

fn delete(lesson: Lesson) {
  id = lesson.id
  state.change(board => board.set_status(id, :deleted), news: say(:freed(words.size(lesson.size))))
}

fn delete_all() {
  size = cleanup.total_size(cleanup.deletable(state.course))
  state.change(board => cleanup.delete_all(edit board), news: say(:freed(words.size(size))))
}

view Kept() {
  lessons = cleanup.kept(state.course)

  if lessons.is_empty() { return }

  <section class="panel kept">
    <h2>{say(:kept)}</h2>
    <ul class="rows">
      for lesson in lessons {
        <li>
          <div class="words"><strong>{lesson.title}</strong><Facts lesson={lesson}/></div>
          <Step
            label={say(:release)}
            lesson={lesson}
            on.press={actions.set_reference(lesson.id, false)}
          />
        </li>
      }
    </ul>
  </section>
}

data Share { key kind: Literal, label: Say, size: Megabytes }

// The shares are in the order that they're stacked, from the top of the phone.
fn shares() -> List<Share> {
  unfinished = state.course.lessons.filter(lesson => lesson.has_file() and not lesson.is_learned())
  [
    Share { kind: "free", label: :free, size: state.board.free_space() },
    Share {
      kind: "spare",
      label: :heading,
      size: cleanup.total_size(cleanup.deletable(state.course)),
    },
    Share { kind: "reference", label: :kept, size: cleanup.total_size(cleanup.kept(state.course)) },
    Share { kind: "unfinished", label: :unfinished, size: cleanup.total_size(unfinished) },
  ]
}

view Usage() {
  <section class="panel usage">
    <h2>{say(:phone)}</h2>
    <div class="picture">
      <div class="phone" aria-hidden="true">
        for share in shares() if share.size > 0 {
          <span class={share.kind} style.flex-grow={share.size.units}></span>
        }
      </div>
      <dl>
        for share in shares() {
          <div class={share.kind}><dt>{say(share.label)}</dt><dd>{words.size(share.size)}</dd></div>
        }
      </dl>
    </div>
  </section>
}
