// Finds the choice of lessons with the most work for the budget, without regard to her order. It
// counts just one prerequisite of each, so it's exact where none has more, and a guess elsewhere.
import ./lesson { Megabytes }

// How many choices this may look at, which keeps it quick on a cheap phone.
const max_steps = 20_000

// `after` is the position of a prerequisite, which is an earlier option.
pub data Option { cost: Megabytes, minutes: Int, after: Size? }

// Choices share their earlier picks, so each is a line that leads back through `Packer.picks`.
data Pick { option: Size, previous: Size? }
data Choice { cost: Megabytes, minutes: Int, last_pick: Size? }

data Packer {
  budget: Megabytes,
  enough_minutes: Int,
  // The options that each one unlocks. Those that need nothing are under none.
  unlocked: Map<Size?, List<Size>> = Map(),
  picks: List<Pick> = [],
  steps: Int = 0,
}

// Returns the positions of the options to take. Of the choices that are as full, it's the cheapest.
pub fn pack(options: [Option], budget: Megabytes, enough_minutes: Int) -> Set<Size> {
  var packer = Packer { budget, enough_minutes }
  for at, option in options { packer.unlocked.get_or_insert(option.after, []).push(at) }

  choices = packer.go_on(options, none, [Choice { cost: 0, minutes: 0, last_pick: none }])
  var taken = Set<Size>(), next = choices[0].last_pick
  while next is some(at) {
    taken.add(packer.picks[at].option)
    next = packer.picks[at].previous
  }

  taken
}

// Extends choices that all have the option `after`, in every way that's worth it.
fn Packer.go_on(
  edit self,
  options: [Option],
  after: Size?,
  take choices: List<Choice>,
) -> List<Choice> {
  for at in copy (@unlocked.get(after) else []) {
    if @steps >= max_steps { break }
    @steps += choices.size
    var with_it = List<Choice>()
    for choice in choices {
      cost = choice.cost + options[at].cost
      if cost > @budget { continue }
      minutes = min(choice.minutes + options[at].minutes, @enough_minutes)
      with_it.push(Choice { cost, minutes, last_pick: @picks.size })
      @picks.push(Pick { option: at, previous: choice.last_pick })
    }

    if not with_it.is_empty() { choices = worthwhile(choices + @go_on(options, at, with_it)) }
  }

  choices
}

// Keeps the choices that cost less than any with as much work. The fullest comes first.
fn worthwhile(take choices: List<Choice>) -> List<Choice> {
  choices.sort_by(choice => (-choice.minutes, choice.cost.units))
  var kept = List<Choice>()
  for choice in choices {
    if kept.last() is some(fuller) and fuller.cost <= choice.cost { continue }
    kept.push(choice)
  }

  kept
}
