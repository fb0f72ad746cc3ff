// The trip's limits, and how much of each the list takes.
import locale
import messages
import unicode
import widgets/toasts
import ../rules/board { max_daily_minutes }
import ../rules/lesson { Megabytes, read_megabytes }
import ../rules/trip { Amount, days_after, max_amount, max_days }
import ../state
import ../words

table Say                              | text: Literal? {
  limits                               | `Your limits`
  allowance                            | `Data for each trip, in MB`
  free_space                           | `Free space on your phone now, in MB`
  used(size: Text)                     | `{size} used`
  listed(size: Text)                   | `{size} in the list`
  spare(size: Text)                    | `{size} to spare`
  over_data(size: Text)                | `You've downloaded {size} more than your data allows.`
  over_space                           | `You've stored more than would have fit. Look up the free space in your phone's settings.`
  count_again                          | `Start the data count again`
  counting_again                       | `The data count is back at zero.`
  use_spare                            | `Use spare data to get ahead`
  days                                 | `Your days`
  trip_day                             | `Next day in town`
  today                                | `Today`
  tomorrow                             | `Tomorrow`
  days_apart                           | `Days between trips`
  daily_minutes                        | `Minutes of study a day`
  out_of_range(field: Text, most: Int) | `{field}: enter a number from 1 to {most}.`
  bad_amount(field: Text, most: Int)   | `{field}: enter a number from 0 to {most, number}, with two decimals at most.`
}

Say is translated

pub view Limits() {
  live trip = state.board.trip
  live listed = state.plan.size()

  <section class="panel limits">
    <h2>{say(:limits)}</h2>
    <div class="limit" id="data">
      <AmountField
        label={say(:allowance)}
        amount={@trip.allowance}
        on.set={state.change(it => it.trip.allowance = value)}
      />
      <Gauge used={@trip.data_used()} listed={@listed} spare={@trip.data_left() - @listed}/>
      if @trip.data_used() > @trip.allowance {
        <p class="alert warning">
          {say(:over_data(words.size(@trip.data_used() - @trip.allowance)))}
        </p>
      }
      if not @trip.downloads.is_empty() {
        <button class="link" on.click={count_again()}>{say(:count_again)}</button>
      }
    </div>
    <div class="limit" id="space">
      <FreeSpaceField/>
      <Gauge used={0} listed={@listed} spare={state.board.free_space() - @listed}/>
      if state.board.space < 0 { <p class="alert warning">{say(:over_space)}</p> }
    </div>
    <label>
      <input
        type="checkbox"
        role="switch"
        checked={state.board.uses_spare_data}
        on.change={state.change(it => it.uses_spare_data = checked)}
      />
      {say(:use_spare)}
    </label>
  </section>
}

view FreeSpaceField() {
  var is_typing = false

  live amount: Amount = Amount.of(state.board.free_space()) else max_amount

  // A browser reports no change if she types what was there, but that's her own figure too.
  fn finish_typing() {
    if @is_typing { set_free_space(@amount) }
    @is_typing = false
  }

  <AmountField
    label={say(:free_space)}
    amount={@amount}
    on.set={set_free_space(value)}
    on.input={@is_typing = true}
    on.change={@is_typing = false}
    on.keyup.enter={finish_typing()}
    on.focusout={finish_typing()}
  />
}

// This field holds text, since one that's given a decimal shows both its places, and refuses a bad
// entry without saying why.
view AmountField(label: Str, amount: Amount, on.set: Amount, ...label) {
  fn enter(typed: Str) {
    if read_amount(typed) is some(entered) {
      on.set(entered)
    } else {
      toasts.show(say(:bad_amount(label, max_amount)), kind: :warning)
    }
  }

  <label ...>
    {label} <input inputmode="decimal" value={without_zeros(amount)} on.change={enter(value)}/>
  </label>
}

fn without_zeros(amount: Amount) -> Text {
  text = "{amount}"
  text.strip_suffix(".00") else text.strip_suffix("0") else text
}

fn read_amount(typed: Str) -> Amount? {
  Amount.of(try read_megabytes(ungrouped(unicode.trim(typed))))
}

// Takes the marks out from between the thousands, if they're just where the page would put them.
fn ungrouped(typed: Str) -> Text {
  (whole, _) = typed.cut_text(locale.decimal_mark())
  number = whole.replace(",", "").replace(".", "").to_int() else return typed
  if locale.number(number) == whole { "{number}{typed[whole.size..]}" } else { typed }
}

fn set_free_space(amount: Amount) { state.change(board => board.set_free_space(amount)) }

// This is for lessons that came from a friend's phone, and so cost no data.
fn count_again() {
  state.change(board => board.trip.downloads.clear(), news: say(:counting_again))
}

view Gauge(used: Megabytes, listed: Megabytes, spare: Megabytes) {
  <div class="gauge" aria-hidden="true">
    <span class="used" style.flex-grow={used.units}></span>
    <span class="listed" style.flex-grow={listed.units}></span>
    <span style.flex-grow={spare.units}></span>
  </div>
  <p class="key">
    if used > 0 { <span class="used">{say(:used(words.size(used)))}</span> }
    <span class="listed">{say(:listed(words.size(listed)))}</span>
    <span>{say(:spare(words.size(spare)))}</span>
  </p>
}

pub view Days() {
  live wait = state.board.trip.days_to_go(state.today)

  <section class="panel days">
    <h2>{say(:days)}</h2>
    <label>
      {say(:trip_day)}
      <select value={@wait} on.change={set_trip_day(value)}>
        for days in 0..=max_days { <option value="{days}">{day_name(days)}</option> }
      </select>
    </label>
    <div class="pair">
      <CountField
        label={say(:days_apart)}
        count={state.board.trip.days_apart}
        most={max_days}
        on.set={state.change(it => it.trip.days_apart = value)}
      />
      <CountField
        label={say(:daily_minutes)}
        count={state.board.daily_minutes}
        most={max_daily_minutes}
        on.set={state.change(it => it.daily_minutes = value)}
      />
    </div>
  </section>
}

view CountField(label: Str, count: Int, most: Int, on.set: Int) {
  fn enter(typed: Int) {
    if 1 <= typed <= most {
      on.set(typed)
    } else {
      toasts.show(say(:out_of_range(label, most)), kind: :warning)
    }
  }

  <label>{label} <input inputmode="numeric" value={count} on.change={enter(value)}/></label>
}

fn day_name(days_from_now: Int) -> Text {
  match days_from_now {
    0 => say(:today)
    1 => say(:tomorrow)
    else => words.day(days_after(state.today, days_from_now))
  }
}

pub fn set_trip_day(days_from_now: Int) {
  today = state.today
  state.change(board => board.trip.set_day(days_after(today, days_from_now), today))
}
