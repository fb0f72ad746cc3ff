// The download list, which she ticks off in town.
import icons { Icon }
import messages
import widgets/toasts
import ../actions
import ../rules/lesson { Lesson, web_address }
import ../rules/marks
import ../rules/plan { Step }
import ../rules/study
import ../rules/trip { days_after }
import ../state
import ../words
import ./limits
import ./must_get { MustGet }
import ./subject { Facts }

table Say                                   | text: Literal? {
  heading                                   | `Download these, in this order`
  total(count: Int, size: Text, time: Text) | `{count, plural, one {# lesson} other {# lessons}} to get · {size} · {time}`
  all_done                                  | `That's everything for this trip.`
  none_wanted                               | `There's nothing to download yet. Add the lessons that you want on the board.`
  none_needed                               | `You don't need to download anything this time.`
  marked_left_out                           | `A lesson that you must get can't be downloaded this time. The reason is below.`
  none_fit                                  | `None of the lessons that you want can be downloaded this time. The reasons are below.`
  early(day: Text)                          | `Your trip is on {day}. Ticks count against its data, and may change the list.`
  in_town                                   | `I'm in town today`
  after(titles: Text)                       | `After {titles}`
  open                                      | `Open`
  copy_list                                 | `Copy`
  copied                                    | `The list is copied, ready to paste into a message.`
  not_copied                                | `This browser wouldn't copy it.`
}

Say is translated

pub view Checklist() {
  live steps = state.plan.checklist(state.board)

  <section class="panel checklist" tabindex="-1">
    <header>
      <h2>{say(:heading)}</h2>
      if not state.plan.list.is_empty() {
        <button class="small" on.click={copy_list()}>
          <Icon name={icons.clipboard_copy}/>{say(:copy_list)}
        </button>
      }
    </header>
    <p class="total">{summary(@steps)}</p>
    if not @steps.is_empty() {
      <EarlyNote/>
      <ol class="rows">
        for step in @steps key step.lesson.id { <Row step={step}/> }
      </ol>
    }
  </section>
}

fn summary(steps: [Step]) -> Text {
  list = state.plan.list
  if not list.is_empty() {
    say(:total(list.size, words.size(state.plan.size()), words.duration(study.minutes_in(list))))
  } else if not steps.is_empty() {
    say(:all_done)
  } else if state.plan.minutes_short == 0 {
    say(if state.course.lessons.any(marks.counts) { :marked_left_out } else { :none_needed })
  } else if state.course.lessons.any(lesson => lesson.status == :wanted) {
    say(:none_fit)
  } else {
    say(:none_wanted)
  }
}

// The page can't know where she is, so a tick doesn't mean that she's in town.
view EarlyNote() {
  wait = state.board.trip.days_to_go(state.today)

  if wait == 0 { return }

  <div class="early">
    <p class="hint">{say(:early(words.day(days_after(state.today, wait))))}</p>
    <button class="small" on.click={limits.set_trip_day(0)}>{say(:in_town)}</button>
  </div>
}

view Row(step: Step) {
  lesson = step.lesson
  waiting_for = state.course.unlearned_needs(lesson)

  <li class.done={step.is_downloaded}>
    <label>
      <input
        type="checkbox"
        aria-label={lesson.title}
        checked={step.is_downloaded}
        disabled={step.is_downloaded and lesson.status != :on_phone}
        on.change={if checked { actions.tick(lesson.id) } else { actions.untick(lesson) }}
      />
      <span class="words">
        <strong>{lesson.title}</strong>
        <Facts lesson={lesson}/>
        <MustGet lesson={lesson}/>
        if not waiting_for.is_empty() {
          <small class="needs">{say(:after(words.titles(waiting_for)))}</small>
        }
      </span>
    </label>
    if web_address(lesson.link) is some(address) {
      <a
        class="button small"
        href={address}
        target="_blank"
        rel="noreferrer"
        aria-label="{say(:open)}: {lesson.title}"
      >
        {say(:open)}<Icon name={icons.external_link}/>
      </a>
    }
  </li>
}

// Someone else may be the one who goes to town.
action copy_list() {
  skip if running

  var text = ""
  for at, lesson in state.plan.list {
    text.add("{at + 1}. {lesson.title} ({lesson.subject}, {words.size(lesson.size)})\n")
    if not lesson.link.is_empty() { text.add("   {lesson.link}\n") }
  }

  if await Clipboard.write(text) {
    toasts.show(say(:copied), kind: :success)
  } else {
    toasts.show(say(:not_copied), kind: :error)
  }
}
