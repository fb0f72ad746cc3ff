// Proofs that what's left of a list after a tick keeps all the rules that the list did.
part of in_town

import ../list_rules { are_starters, can_afford, can_afford_two, gets_marked, has_two }
import ../marks
import ../study { can_start }

// This is replay_ticks again, in a form that a proof can look inside.
pub spec fn replayed_list(board: Board) -> [Lesson] {
  decreases board.trip.downloads.size

  if before_last_tick(board) returns some((before, ticked)) {
    shown = replayed_list(before)
    if shown.find(ticked) is some(at) { return shown.without(at) }
  }

  if fresh_list(board, board.course) returns list { return list }
  []
}

// What's left of the head of the list that she was shown.
pub spec fn replayed_head(board: Board) -> [Lesson] {
  decreases board.trip.downloads.size

  if before_last_tick(board) returns some((before, ticked)) {
    if replayed_list(before).find(ticked) is some(at) {
      return head_after(replayed_head(before), at)
    }
  }

  if marks.head_of_list(board) returns head { return head }
  []
}

// What's left of a list after a tick still keeps the rules.
proof fn tick_keeps_rules(board: Board, list: [Lesson], at: Size, after: Board) {
  require at < list.size and keeps_rules(board, list) and is_tick(board, list[at], after)
  claim keeps_rules(after, list.without(at))
}

// What's left of the list's head once this line is ticked.
spec fn head_after(head: [Lesson], at: Int) -> [Lesson] {
  if 0 <= at < head.size { head.without(at) } else { head }
}

// What's left of a list after a tick gives her two subjects if the whole list did.
proof fn tick_keeps_starters(board: Board, head: [Lesson], list: [Lesson], at: Size, after: Board) {
  require at < list.size and keeps_rules(board, list) and is_tick(board, list[at], after)
  require list.starts_with(head)

  spec left = head_after(head, at)
  claim if has_two(board.course, list) { has_two(after.course, list.without(at)) }
  claim if can_afford_two(after, after.course, left) { can_afford_two(board, board.course, head) }

  (lessons, ticked) = (board.course.lessons, after.course.lessons)
  prove every i, it in lessons {
    can_start(board.course, it) == can_start(after.course, ticked[i])
  }

  tick_leaves_head(board, head, list, at)
  prove every i in 0..lessons.size {
    every j in 0..lessons.size {
      if are_starters(after.course, ticked[i], ticked[j])
          and can_afford(after, ticked[i], ticked[j], left) {
        are_starters(board.course, lessons[i], lessons[j])
          and can_afford(board, lessons[i], lessons[j], head)
      }
    }
  }
}

// A tick makes no room for a marked lesson that was left out.
proof fn tick_keeps_marked(board: Board, head: [Lesson], list: [Lesson], at: Size, after: Board) {
  require at < list.size and keeps_rules(board, list) and is_tick(board, list[at], after)
  require list.starts_with(head) and gets_marked(board, head)
  claim list.without(at).starts_with(head_after(head, at))
  claim gets_marked(after, head_after(head, at))
  claim is_unmarked(after) == is_unmarked(board)

  tick_leaves_head(board, head, list, at)
  prove every i, it in board.course.lessons {
    can_start(board.course, it) == can_start(after.course, after.course.lessons[i])
  }
}

proof fn tick_leaves_head(board: Board, head: [Lesson], list: [Lesson], at: Size) {
  require at < list.size and keeps_rules(board, list) and list.starts_with(head)

  spec left = head_after(head, at)
  spec paid = if at < head.size { 0 } else { list[at].size }
  claim head.has(list[at]) == (at < head.size)
  claim every it: Lesson { left.has(it) == (head.has(it) and it != list[at]) }
  claim left.sum(it => it.size) + list[at].size == head.sum(it => it.size) + paid
  claim head.sum(it => it.size) + paid <= list.sum(it => it.size)
}

// She leaves town with the same lessons, and the same amount to spare, whichever are ticked so far.
proof fn tick_keeps_days_filled(board: Board, list: [Lesson], at: Size, after: Board) {
  require at < list.size and keeps_rules(board, list) and is_tick(board, list[at], after)
  require fills_days(board, board.course, list)
  claim fills_days(after, after.course, list.without(at))

  prove after.course.after_downloading(list.without(at)) == board.course.after_downloading(list)
}
