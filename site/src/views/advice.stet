// What she can do about a list that falls short.
import icons { Icon }
import messages
import ../navigation
import ../state
import ../words

table Say            | text: Literal? {
  delete(time: Text) | `Deleting what you've learned would make room for {time} more.`
  see                | `See what can go`
  no_limits          | `Nothing can be downloaded until you say how much data you have.`
  set_limits         | `Set your limits`
  more_data          | `More data or smaller lessons would help.`
  more_space         | `More free space or smaller lessons would help.`
  more_of_both       | `Smaller lessons would help, or else more of both data and free space.`
  more_lessons       | `Add more lessons to fill the gap.`
}

Say is translated

pub view Advice() {
  live gain = state.plan.gain_from_deleting(state.board, state.today)

  if state.plan.minutes_short == 0 { return }
  <p class="advice">
    <Icon name={icons.lightbulb}/>
    <span>
      if state.board.trip.allowance == 0 {
        "{say(:no_limits)} "
        if navigation.screen != :downloads {
          <button class="link" on.click={navigation.go_to(:downloads)}>{say(:set_limits)}</button>
        }
      } else if @gain > 0 {
        "{say(:delete(words.duration(@gain)))} "
        <button class="link" on.click={navigation.go_to(:room)}>{say(:see)}</button>
      } else {
        {say(remedy())}
      }
    </span>
  </p>
}

fn remedy() -> Say {
  left_out = state.plan.left_out(state.board)
  for left in left_out {
    if left.reason is :data_short(_) { return :more_data }
    if left.reason is :space_short(_) { return :more_space }
  }

  if left_out.any(left => left.reason is :both_short(_, _)) { :more_of_both } else { :more_lessons }
}
