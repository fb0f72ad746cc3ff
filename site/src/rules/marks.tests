import ./lesson { Status }
import ./samples { board_of, list_for, listed, marking, sample }
import ./trip { Amount }

test "marked lessons go by their order in Wanted, and one that doesn't fit lets the next one in" {
  lessons = [sample("M1"), sample("M2", size: 30), sample("E1", size: 25), sample("S1", size: 15)]
  expect listed(marking(board_of(lessons, data: 70), "S1 E1 M2")) == "M2 E1 S1"
  expect listed(marking(board_of(lessons, data: 45), "S1 E1 M2")) == "M2 S1"
  expect listed(marking(board_of(lessons, data: 44.99), "S1 E1 M2")) == "M2 M1"
  expect listed(marking(board_of(lessons, space: 29.99), "S1 E1 M2")) == "E1"
}

test "a marked lesson's turn is its own, even if an unmarked one above needs it" {
  lessons = [sample("M1"), sample("M2", needs: [1]), sample("E1")]
  var board = board_of(lessons, data: 10)
  board.place(1, none)
  expect listed(board) == "M1" and listed(marking(board, "M1 E1")) == "E1"
}

test "a marked lesson brings all that it rests on, or else none of it" {
  lessons = [
    sample("E1"),
    sample("S1"),
    sample("M1"),
    sample("M2", needs: [3]),
    sample("M3", needs: [4]),
  ]
  expect listed(marking(board_of(lessons, data: 40), "M3")) == "M1 M2 M3 E1"
  expect listed(marking(board_of(lessons, data: 30), "M3")) == "M1 M2 M3"
  expect listed(marking(board_of(lessons, data: 29), "M3")) == "E1 S1"
}

test "a prerequisite that two marked lessons share is paid for once" {
  lessons = [sample("E1"), sample("M1"), sample("M2", needs: [2]), sample("M3", needs: [2])]
  expect listed(marking(board_of(lessons, data: 30), "M2 M3")) == "M1 M2 M3"
}

test "it rests on what a stored prerequisite needs, but not on what a learned one did" {
  for (status, expected) in [(Status.on_phone, "M1 M3"), (:learned, "M3 E1"), (:stuck, "E1 M1")] {
    lessons = [
      sample("E1"),
      sample("M1"),
      sample("M2", needs: [2], status: status),
      sample("M3", needs: [3]),
    ]
    expect listed(marking(board_of(lessons, data: 20), "M3")) == expected
  }
}

test "among a marked lesson's prerequisites, a marked one comes as early as it can" {
  var board = board_of([sample("M1"), sample("E1"), sample("S1", needs: [1, 2])])
  board.place(3, 1)
  expect listed(marking(board, "S1")) == "M1 E1 S1"
    and listed(marking(board, "S1 E1")) == "E1 M1 S1"
}

test "a marked lesson that's left out pulls nothing ahead of one that's in" {
  lessons = [sample("M1"), sample("M2", size: 99, needs: [1]), sample("E1")]
  expect listed(marking(board_of(lessons, data: 20), "M2 E1")) == "E1 M1"
}

test "a marked lesson's work and subject count, but not for the days before the trip" {
  lessons = [sample("M1"), sample("M2"), sample("M3"), sample("E1"), sample("S1", minutes: 120)]
  today = each(7, 10)
  expect listed(board_of(lessons, days: 3), today: today) == "M1 M2 E1"
  expect listed(marking(board_of(lessons, days: 3), "S1"), today: today) == "S1 M1"
}

test "nothing is kept just for being above a marked lesson that fills the days" {
  board = board_of([sample("M1", minutes: 20), sample("M2", minutes: 200)], days: 3)
  expect listed(board) == "M1 M2" and listed(marking(board, "M2")) == "M2"
}

test "600 marked lessons, each above the one that it needs, are listed as far as they fit" {
  set_time_limit(120s)
  chain = List.filled_by(600, at => sample("M", size: 1, needs: [at]))
  data: Amount = each(600, 250)
  var board = marking(board_of(chain, data: data), "M")
  for id in 2..=600 { board.place(id, id - 1) }

  expect list_for(board).map(it => it.id) == List.filled_by(data.units / 100, at => at + 1)
}
