// Whether the work will last until the trip after this one, said in words and drawn day by day.
import icons { Icon }
import locale
import messages
import time
import ../rules/calendar { Day }
import ../rules/study
import ../rules/trip { days_after }
import ../state
import ../words
import ./advice { Advice }
import ./subject { SubjectTag, color_of }

table Say                      | text: Literal? {
  enough(day: Text)            | `After this trip, you'll have enough work until {day}`
  short(time: Text, day: Text) | `After this trip, you'll be {time} short before {day}`
  trip_today                   | `You're in town today.`
  trip_tomorrow                | `You're in town tomorrow.`
  trip_in(days: Int)           | `You're in town in {days} days.`
  stored(time: Text)           | `Your phone has {time} of work that you can do.`
  runs_out                     | `That runs out before you get there.`
  nothing_stored               | `Your phone has no work that you can do.`
  added(time: Text)            | `The list adds {time}.`
  calendar                     | `Your study, day by day`
  agenda                       | `Each day's lessons`
  today                        | `Today`
  town                         | `Town`
  nothing                      | `nothing to study`
  to_download                  | `Still to download`
}

Say is translated

pub view Outlook() {
  live wait = state.board.trip.days_to_go(state.today)
  live trip_after = days_after(state.today, @wait + state.board.trip.days_apart)
  live days = calendar.lay_out(state.board, state.plan.work, state.today)

  <section class="panel outlook">
    <hgroup>
      if state.plan.minutes_short == 0 {
        <h2 class="enough">
          <Icon name={icons.circle_check}/>{say(:enough(words.day(@trip_after)))}
        </h2>
      } else {
        <h2 class="short">
          <Icon name={icons.hourglass}/>
          {say(:short(words.duration(state.plan.minutes_short), words.day(@trip_after)))}
        </h2>
      }
      <p>{situation(@wait)}</p>
    </hgroup>
    <ol class="calendar" aria-label={say(:calendar)} tabindex="0">
      for offset, day in @days { <DayColumn day={day} is_in_town={offset == @wait}/> }
      <DayColumn day={Day { date: @trip_after, sittings: [] }} is_in_town={true} is_beyond={true}/>
    </ol>
    <Key days={@days}/>
    <Agenda days={@days}/>
    <Advice/>
  </section>
}

fn situation(wait: Int) -> Text {
  stored = study.minutes_in(study.usable(state.course))
  added = study.minutes_in(state.plan.work) - stored
  var sentences: List<Say> = [
    match wait {
      0 => :trip_today
      1 => :trip_tomorrow
      else => :trip_in(wait)
    },
    if stored > 0 { :stored(words.duration(stored)) } else { :nothing_stored },
  ]

  if 0 < stored < wait * state.board.daily_minutes { sentences.push(:runs_out) }
  if added > 0 { sentences.push(:added(words.duration(added))) }
  sentences.map(sentence => say(sentence)).join(" ")
}

// The last column only marks the trip that ends the plan.
view DayColumn(day: Day, is_in_town: Bool, is_beyond: Bool = false) {
  <li class.town={is_in_town} class.beyond={is_beyond}>
    <div
      class="sittings"
      role="img"
      aria-label={if is_beyond { say(:town) } else { described(day) }}
      title={if not is_beyond { described(day) }}
    >
      for sitting in day.sittings key sitting.lesson.id {
        <span
          class.coming={not sitting.lesson.has_file()}
          data-color={color_of(sitting.lesson.subject)}
          style.height="{100.0 * F64(sitting.minutes) / F64(state.board.daily_minutes)}%"
        ></span>
      }
    </div>
    <span class="date">{short_name(day.date)}<b>{day.date.day}</b></span>
    if is_in_town {
      <span class="flag"><Icon name={icons.store}/><span>{say(:town)}</span></span>
    }
  </li>
}

fn short_name(date: time.Date) -> Text {
  if date == state.today { say(:today) } else { locale.date(date, :short_weekday) }
}

fn described(day: Day) -> Text {
  if day.sittings.is_empty() { return say(:nothing) }
  day.sittings.map(it => "{it.lesson.title}, {words.duration(it.minutes)}").join("; ")
}

// A phone has no pointer to rest on a day.
view Agenda(days: [Day]) {
  <details class="agenda">
    <summary>{say(:agenda)}</summary>
    <ol>
      for day in days { <li><b>"{words.day(day.date)}: "</b>{described(day)}</li> }
    </ol>
  </details>
}

view Key(days: [Day]) {
  lessons = days.flat_map(day => day.sittings.map(sitting => sitting.lesson))

  if lessons.is_empty() { return }

  <p class="facts key">
    for subject in state.subjects if lessons.any(lesson => lesson.subject == subject) {
      <span data-color={color_of(subject)}><i></i><SubjectTag subject={subject}/></span>
    }
    if lessons.any(lesson => not lesson.has_file()) {
      <span><i class="coming"></i>{say(:to_download)}</span>
    }
  </p>
}
