// Works out which lesson each line of a pasted list is, and which lessons it needs.
import graph
import ./course { Course }
import ./lesson { Lesson, LessonId }
import ./lines { FieldFault, Line }
import ./names { key_of, usual_spellings }

pub const max_lessons = 600

pub type Fault =
  | field(FieldFault)
  | repeats(line: Int)
  | matches_two
  | not_found(title: Text)
  | either_of_two(title: Text)
  | circle(through: Text)
  | board_full

pub data Mistake { key line: Int, title: Text, fault: Fault }
pub data Mistakes { all: List<Mistake> }

// A subject and a title, without case, accents or extra spaces.
pub data Name { subject: Text, title: Text }

pub fn Name.new(subject: Str, title: Str) -> Name {
  Name { subject: key_of(subject), title: key_of(title) }
}

// The lessons on her board and in the list.
type Directory {
  by_name: Map<Name, List<LessonId>> = Map(),
  by_title: Map<Text, List<LessonId>> = Map(),
  titles: Map<LessonId, Text> = Map(),
}

fn Directory.add(edit self, id: LessonId, subject: Str, title: Str) {
  name = Name(subject, title)
  @by_name.get_or_insert(name, []).push(id)
  @by_title.get_or_insert(name.title, []).push(id)
  @titles[id] = title
}

// The lessons with this title in this subject, or else in the others.
fn Directory.seek(self, name: Name) -> [LessonId] {
  @by_name.get(name) else @by_title.get(name.title) else []
}

// A line, and what has been found out about it. It has no id if it can't be told which lesson it
// is.
type Entry {
  line: Line,
  name: Name,
  id: LessonId? = none,
  is_repeat: Bool = false,
  needs: List<LessonId> = [],
  fault: Fault? = none,
}

// A line is named once, for the first thing that's wrong with it.
fn Entry.blame(edit self, fault: Fault) {
  if @fault is none { @fault = fault }
}

// Each line as a lesson, under the id that it has on the board or is about to get. If any line is
// bad, this fails with all that are.
pub fn match_lines(course: Course, lines: [Line]) -> List<Lesson> {
  var directory = Directory {}
  for lesson in course.lessons { directory.add(lesson.id, lesson.subject, lesson.title) }

  var entries = identify(lines, course, edit directory)
  find_needs(edit entries, directory)
  find_circles(edit entries, course, directory)

  mistakes = entries.filter_map(entry => entry.fault.map(fault => Mistake {
    line: entry.line.number,
    title: entry.line.title,
    fault,
  }))

  if not mistakes.is_empty() { fail Mistakes { all: mistakes } }
  spellings = usual_spellings(course.lessons.map(it => it.subject) + lines.map(it => it.subject))
  entries.map(entry => entry.lesson(spellings[entry.line.subject]))
}

fn Entry.lesson(self, subject: Str) -> Lesson {
  (some(id), :sound(size, minutes, link)) = (@id, @line.details) else panic("it has no fault")
  Lesson { id, title: @line.title, subject, size, minutes, needs: @needs, link }
}

// Gives each line its id, and adds the new lessons to the directory.
fn identify(lines: [Line], course: Course, edit directory: Directory) -> List<Entry> {
  var entries = lines.map(line => Entry { line, name: Name(line.subject, line.title) })
  var first_lines = Map<LessonId, Int>(), added = 0
  for edit entry in entries {
    if entry.line.details is :faulty(fault) { entry.blame(:field(fault)) }
    if entry.line.title.is_empty() { continue }
    if not directory.by_name.has(entry.name) {
      directory.add(course.next_id + added, entry.line.subject, entry.line.title)
      added += 1
      if course.lessons.size + added > max_lessons { entry.blame(:board_full) }
    }

    [id] = directory.by_name[entry.name] else {
      entry.blame(:matches_two)
      continue
    }

    entry.id = id
    first = first_lines.get_or_insert(id, entry.line.number)
    entry.is_repeat = first != entry.line.number
    if entry.is_repeat { entry.blame(:repeats(first)) }
  }

  entries
}

fn find_needs(edit entries: List<Entry>, directory: Directory) {
  var above = Map<Text, LessonId?>()
  for edit entry in entries {
    match copy entry.line.earlier {
      :line_above => if above.get(entry.name.subject) is some(some(id)) { entry.needs.push(id) }
      :titles(titles) => for title in titles {
        match directory.seek(Name(entry.line.subject, title)) {
          [] => entry.blame(:not_found(title))
          [id] => entry.needs.push_unique(id)
          else => entry.blame(:either_of_two(title))
        }
      }
    }

    above[entry.name.subject] = entry.id
  }
}

// Blames each line that would add a link to a circle, and not those that only rest on one. A
// learned lesson gains nothing from its line, but what it needs already still counts.
fn find_circles(edit entries: List<Entry>, course: Course, directory: Directory) {
  own = Map.of(course.lessons, lesson => (lesson.id, lesson))
  links = course.lessons.flat_map(lesson => lesson.needs.map(need => (lesson.id, need)))
    + entries.flat_map(entry => entry.new_links(own))

  var group_of = Map<LessonId, Int>()
  for at, group in graph.strongly_connected_components(directory.titles.keys(), links) {
    for id in group { group_of[id] = at }
  }

  for edit entry in entries {
    closing = entry.new_links(own).first_where(((id, need)) => group_of[id] == group_of[need])
    if closing is some((_, need)) { entry.blame(:circle(directory.titles[need])) }
  }
}

// Each lesson that the line would make its own one need, paired with that one.
fn Entry.new_links(self, own: Map<LessonId, Lesson>) -> List<(LessonId, LessonId)> {
  id = @id else return []
  if @is_repeat or own.get(id)?.is_learned() == true { return [] }
  @needs.filter(need => own.get(id)?.needs.has(need) != true).map(need => (id, need))
}
