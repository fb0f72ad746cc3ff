type Small = Int where 0 <= it <= 9

test "no choice has more work than the one that's packed, or as much for less" (
  sketches: List<(Small, Small, Small)>,
  budget: Small,
  enough: Small,
) {
  var options = List<Option>(), choices: List<List<Size>> = [[]]
  for at, (cost, minutes, after) in sketches[..min(sketches.size, 9)] {
    need = if after < at { Size.of(after) } else { none }
    options.push(Option { cost: Megabytes.units(cost), minutes: minutes + 1, after: need })
    allowed = choices.filter(choice => need is none or choice.any(it => it == need))
    choices = choices + allowed.map(choice => choice + [at])
  }

  taken = pack(options, Megabytes.units(3 * budget), 5 * enough + 1)
  scores = Map.of(choices, choice => {
    minutes = min(choice.sum(at => options[at].minutes), 5 * enough + 1)
    (choice, (minutes, -choice.sum(at => options[at].cost.units)))
  })

  expect scores.get(List.filled_by(options.size, at => Size(at)).filter(at => taken.has(at)))
    == scores.values().filter(score => -score.1 <= 3 * budget).max()
}
