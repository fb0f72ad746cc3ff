// The four columns, between which a lesson can be dragged.
import icons { Icon }
import messages
import extra/sortable
import ../actions
import ../rules/lesson { Lesson, Stage }
import ../rules/study
import ../state
import ../words
import ./card { Card }
import ./editor
import ./paste

table Say     | text: Literal? {
  add         | `Add a lesson`
  paste       | `Paste a list`
  no_wanted   | `Add the lessons that you'd like to get. Those at the top are chosen first.`
  no_on_phone | `Lessons land here once you've downloaded them.`
  no_studying | `Start a lesson that's on your phone.`
  no_learned  | `What you finish goes here.`
}

Say is translated

table empty_words(stage: Stage) -> Say {
  :wanted   => :no_wanted
  :on_phone => :no_on_phone
  :studying => :no_studying
  :learned  => :no_learned
}

pub view Columns() {
  // A phone has room for only one column at a time.
  var shown = Stage.wanted

  live lists = Stage.all.map(stage => state.course.column(stage))
  live board = sortable.board(
    @lists,
    it => it.id,
    it => it.title,
    on.move: actions.drop(value.id, Stage.all[value.to.list], value.before),
  )

  <div class="switcher">
    for at, stage in Stage.all key stage {
      <button class="plain" aria-pressed={stage == @shown} on.click={@shown = stage}>
        <b>{@lists[at].size}</b><span>{words.stage_name(stage)}</span>
      </button>
    }
  </div>
  <div class="stages">
    for at, stage in Stage.all key stage {
      <section class="stage" class.shown={stage == @shown} data-stage={stage.name}>
        <Heading stage={stage} lessons={@lists[at]}/>
        if stage == :wanted {
          <div class="adding">
            <button class="primary" on.click={editor.add_lesson()}>
              <Icon name={icons.plus}/>{say(:add)}
            </button>
            <button on.click={paste.open()}>
              <Icon name={icons.clipboard_paste}/>{say(:paste)}
            </button>
          </div>
        }
        if @lists[at].is_empty() { <p class="hint">{say(empty_words(stage))}</p> }
        <sortable.Column board={@board} index={at} label={words.stage_name(stage)}>
          view row(lesson) { <Card lesson={lesson}/> }
        </sortable.Column>
      </section>
    }
  </div>
}

view Heading(stage: Stage, lessons: [Lesson]) {
  <header>
    match stage {
      :wanted => <Icon name={icons.cloud}/>
      :on_phone => <Icon name={icons.smartphone}/>
      :studying => <Icon name={icons.pencil}/>
      :learned => <Icon name={icons.circle_check}/>
    }
    <h2>{words.stage_name(stage)}</h2>
    <span class="count">{lessons.size}</span>
    if study.minutes_in(lessons) > 0 { <small>{words.duration(study.minutes_in(lessons))}</small> }
  </header>
}
