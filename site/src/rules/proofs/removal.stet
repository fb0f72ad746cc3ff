// A proof about the list once a lesson is removed.
part of downloads

import ../admitting { is_at_hand }
import ../lesson { Lesson }

// Removing an unfinished lesson never lets another into the list before the prerequisites that it
// had through that one.
pub fn list_after_removal(board: Board, removed: Lesson, today: time.Date) -> List<Lesson> {
  require board.course.lessons.has(removed) and not removed.is_learned()
  spec waiting = board.course.needing(removed.id)
  spec needs = removed.needs.filter(need => need != removed.id)
  claim succeeds and every at, lesson in result {
    if waiting.any(it => it.id == lesson.id) {
      every need in needs { is_at_hand(board.course, result[..at], need) }
    }
  }

  var after = board
  after.remove(removed.id)
  prove every it in after.course.lessons {
    board.course.lessons.any(before => before.id == it.id and before.status == it.status)
  }

  prove every it in after.course.lessons {
    if waiting.any(before => before.id == it.id) {
      every need in needs { it.needs.has(need) }
    }
  }

  list = download_list(after, today).lessons
  prove every lesson in list { after.course.lessons.has(lesson) }

  prove every at, lesson in list {
    every need in lesson.needs { is_at_hand(board.course, list[..at], need) }
  }

  list
}
