// The board that a first visit shows. There's too little room on its phone for a whole week's
// lessons, until the learned ones are deleted.
import messages
import time
import ./rules/board { Board }
import ./rules/course { Course }
import ./rules/lesson { FileSize, Lesson, LessonId, Status, StudyMinutes }
import ./rules/trip { Trip, days_after }

table Say        | text: Literal? {
  math           | `Math`
  english        | `English`
  science        | `Science`
  humanities     | `Humanities`
  fractions      | `Fractions`
  formulas       | `Algebra formula sheet`
  equations      | `Linear equations`
  systems        | `Systems of equations`
  graphs         | `Graphing lines`
  quadratics     | `Quadratic equations`
  present        | `Present simple`
  past           | `Past simple`
  story          | `Telling a story`
  listening      | `Listening: at the market`
  cell           | `The cell`
  photosynthesis | `Photosynthesis`
  potatoes       | `How potatoes survive frost`
  motion         | `Speed and motion`
  rivers         | `Deep Rivers, chapter 1`
  inca_road      | `The Inca road (video)`
}

Say is translated

fn lesson(
  title: Say,
  subject: Say,
  size: FileSize,
  minutes: StudyMinutes,
  needs: List<LessonId> = [],
  status: Status = :wanted,
) -> Lesson {
  Lesson { title: say(title), subject: say(subject), size, minutes, needs, status }
}

fn example_course() -> Course {
  var course = Course()
  fractions = course.add(lesson(:fractions, :math, 26, 60, status: :learned))
  present = course.add(lesson(:present, :english, 14, 40, status: :learned))
  cell = course.add(lesson(:cell, :science, 19, 45, status: :deleted))
  course.add(Lesson { ..lesson(:formulas, :math, 0.8, 15, status: :learned), is_reference: true })

  half_done = lesson(:equations, :math, 24, 70, needs: [fractions], status: :studying)
  equations = course.add(Lesson { ..half_done, quarters_done: 2 })
  past = course.add(lesson(:past, :english, 12, 45, needs: [present], status: :on_phone))
  leaves = course.add(lesson(:photosynthesis, :science, 9, 40, needs: [cell], status: :on_phone))

  systems = course.add(lesson(:systems, :math, 32, 75, needs: [equations]))
  course.add(lesson(:story, :english, 6.5, 50, needs: [past]))
  graphs = course.add(lesson(:graphs, :math, 21, 60, needs: [equations]))
  course.add(lesson(:potatoes, :science, 4.2, 45, needs: [leaves]))
  course.add(lesson(:quadratics, :math, 46, 90, needs: [systems, graphs]))
  course.add(lesson(:rivers, :humanities, 1.2, 70))
  course.add(lesson(:listening, :english, 15, 40))
  course.add(lesson(:motion, :science, 38, 60, needs: [graphs]))
  course.add(lesson(:inca_road, :humanities, 185, 50))
  course
}

pub fn example_board(today: time.Date) -> Board {
  trip = Trip(days_after(today, 2), 150)
  var board = Board(example_course(), trip, 90, 60)
  board.is_example = true
  board
}
