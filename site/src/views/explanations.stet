// The two panels that explain the list: where to turn when stuck, and what was left out.
import messages
import ../rules/plan
import ../rules/trip { days_after }
import ../state
import ../words
import ./must_get { MustGet }
import ./subject { Facts, SubjectTag }

table Say                              | text: Literal? {
  backups                              | `If you get stuck`
  after_trip(day: Text)                | `After your trip on {day}. What the calendar has you study before then isn't counted.`
  stuck_in                             | `Stuck in`
  turn_to(title: Text, time: Text)     | `Turn to “{title}”. You'll have {time} of other work.`
  nowhere                              | `You'll have nothing else to turn to. Add a small lesson in another subject, one that you could start straight away.`
  missed(title: Text)                  | `You'll have nothing else to turn to. “{title}” would give you another subject.`
  left_out                             | `Not this time`
  waits_for(titles: Text)              | `It has to wait for {titles}.`
  takes(more: Text)                    | `Adding it would take {more}.`
  takes_with(titles: Text, more: Text) | `With {titles}, it would take {more}.`
  data_short(size: Text)               | `{size} more data`
  space_short(size: Text)              | `{size} more space`
  both_short(data: Text, space: Text)  | `{data} more data and {space} more space`
  not_needed                           | `You'll have enough without it. Mark it Must get if you want it anyway.`
}

Say is translated

pub view Backups() {
  live backups = state.plan.backups(state.board, state.today)
  live wait = state.board.trip.days_to_go(state.today)

  if @backups.is_empty() { return }
  <section class="panel backups">
    <hgroup>
      <h2>{say(:backups)}</h2>
      if @wait > 0 {
        <p>{say(:after_trip(words.day(days_after(state.today, @wait))))}</p>
      }
    </hgroup>
    <ul class="rows">
      for backup in @backups {
        <li>
          <div class="words">
            <span>"{say(:stuck_in)} "<SubjectTag subject={backup.subject}/></span>
            if backup.lesson is some(lesson) {
              <p class="hint">{say(:turn_to(lesson.title, words.duration(backup.minutes)))}</p>
            } else if backup.missed is some(left) {
              <p class="alert warning">"{say(:missed(left.lesson.title))} {explain(left)}"</p>
            } else {
              <p class="alert warning">{say(:nowhere)}</p>
            }
          </div>
        </li>
      }
    </ul>
  </section>
}

pub view LeftOut() {
  live others = state.plan.left_out(state.board)

  if @others.is_empty() { return }
  <section class="panel left-out">
    <h2>{say(:left_out)}</h2>
    <ul class="rows">
      for left in @others key left.lesson.id {
        <li>
          <div class="words">
            <strong>{left.lesson.title}</strong>
            <Facts lesson={left.lesson}/>
            <MustGet lesson={left.lesson}/>
            <p class="hint">{explain(left)}</p>
          </div>
        </li>
      }
    </ul>
  </section>
}

fn explain(left: plan.LeftOut) -> Text {
  more = say(match left.reason {
    :waits_for(lessons) => return say(:waits_for(words.titles(lessons)))
    :not_needed => return say(:not_needed)
    :data_short(size) => :data_short(words.size(size))
    :space_short(size) => :space_short(words.size(size))
    :both_short(data, space) => :both_short(words.size(data), words.size(space))
  })

  say(
    if left.brings.is_empty() { :takes(more) } else { :takes_with(words.titles(left.brings), more) }
  )
}
