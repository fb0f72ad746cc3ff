// What a pasted list would do to the board, and doing it.
import ./board { Board, keeps_progress }
import ./lesson { FileSize, Lesson, LessonId }
import ./lines { read_lines }
import ./matching { Name, match_lines }

// `known` names the new lessons that she knows already. It fails with the list's mistakes.
pub fn apply(edit board: Board, text: Str, known: Set<Name>) {
  claim if fails { identical(board, old board) }
  claim keeps_progress(old board, board)

  // It brings no file, so there's nothing new to delete.
  claim every lesson in board.course.lessons[old board.course.lessons.size..] {
    lesson.status == if known.has(name_of(lesson)) { :deleted } else { :wanted }
  }

  listed = match_lines(board.course, read_lines(text))
  board.merge(listed.map(it => Lesson {
    ..it,
    status: if known.has(name_of(it)) { :deleted } else { :wanted },
  }))
}

pub fn name_of(lesson: Lesson) -> Name { Name(lesson.subject, lesson.title) }

// A lesson, with the lessons that it needs.
pub data Version { lesson: Lesson, needs: List<Lesson> }
pub data Change { before: Version, after: Version }
pub data KeptSize { lesson: Lesson, listed: FileSize }

pub data Preview {
  added: List<Version> = [],
  changed: List<Change> = [],
  unchanged: Int = 0,
  kept_sizes: List<KeptSize> = [],
}

// This merges the list into a copy and compares the two, so it shows just what applying would do.
// It fails with the list's mistakes.
pub fn Preview.new(board: Board, text: Str) -> Preview {
  listed = match_lines(board.course, read_lines(text))
  var merged = copy board
  merged.merge(listed)

  (before, after, fetched) = (by_id(board), by_id(merged), board.trip.downloaded())
  var preview = Preview {}
  for line in listed {
    own = before.get(line.id) else {
      preview.added.push(version(line.id, after))
      continue
    }

    if own == after[line.id] {
      preview.unchanged += 1
    } else {
      preview.changed.push(Change {
        before: version(own.id, before),
        after: version(own.id, after),
      })
    }

    if line.size != own.size and own.keeps_size(fetched) {
      preview.kept_sizes.push(KeptSize { lesson: own, listed: line.size })
    }
  }

  preview
}

pub fn Preview.changes_nothing(self) -> Bool { @added.is_empty() and @changed.is_empty() }

fn by_id(board: Board) -> Map<LessonId, Lesson> {
  Map.of(board.course.lessons, lesson => (lesson.id, lesson))
}

fn version(id: LessonId, lessons: Map<LessonId, Lesson>) -> Version {
  Version { lesson: lessons[id], needs: lessons[id].needs.filter_map(need => lessons.get(need)) }
}
