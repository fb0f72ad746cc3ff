// A lesson, and how far along it is.
import json { Json }

pub const max_size = 100_000
pub const max_minutes = 6000

pub type Megabytes = Decimal(2)
pub type FileSize = Megabytes where 0 < it <= max_size
pub type StudyMinutes = Int where 1 <= it <= max_minutes
pub type QuartersDone = Int where 0 <= it <= 3
pub type LessonId = Int

// Reads a number with a decimal point or comma. A third decimal is refused even if it's a zero,
// since "1,200" may well mean more than a thousand.
pub fn read_megabytes(text: Str) -> Megabytes? {
  number = text.replace(",", ".")
  if number.cut('.') is (_, some(decimals)) and decimals.size > 2 { return none }
  Megabytes.read(number)
}

pub fn web_address(link: Str) -> Href? {
  if link.lower_ascii().cut_text("://") is ("http" | "https", some(_)) {
    safe_href(link)
  } else {
    none
  }
}

// The board's four columns.
pub type Stage = wanted | on_phone | studying | learned

// A status says more than its column does. A learned lesson stays on the board once its file is
// deleted, since later lessons still rest on it.
pub table Status | stage: Stage | has_file: Bool {
  wanted         | :wanted      | false
  on_phone       | :on_phone    | true
  studying       | :studying    | true
  stuck          | :studying    | true
  learned        | :learned     | true
  deleted        | :learned     | false
}

pub data Lesson {
  key id: LessonId = 0,
  title: Text,
  subject: Text,
  size: FileSize,
  minutes: StudyMinutes,
  needs: List<LessonId> = [],
  link: Text = "",
  is_reference: Bool = false,
  // This only counts while the lesson is wanted, but stays in case it's wanted again.
  is_must_get: Bool = false,
  status: Status = :wanted,
  quarters_done: QuartersDone = 0,
}

pub Lesson is Json

pub fn Lesson.is_learned(self) -> Bool {
  claim result == (@status is :learned | :deleted)

  @status.stage == :learned
}

pub fn Lesson.has_file(self) -> Bool {
  claim result == (@status is not :wanted | :deleted)

  @status.has_file
}

// Once she has learned a lesson, it's no longer one that she must get.
pub fn Lesson.with_status(self, status: Status) -> Lesson {
  claim result == Lesson { ..self, status, is_must_get: result.is_must_get }
  claim result.is_must_get == (@is_must_get and status is not :learned | :deleted)

  Lesson { ..self, status, is_must_get: @is_must_get and status.stage != :learned }
}

// This rounds up, so that an unfinished lesson always has some time left.
pub fn Lesson.minutes_left(self) -> Int {
  claim (result == 0) == @is_learned()
  claim 0 <= result <= @minutes
  claim @is_learned() or 0 <= 4 * result - @minutes * (4 - @quarters_done) < 4

  if @is_learned() { 0 } else { (@minutes * (4 - @quarters_done)).ceil_div(4) }
}

// The lesson as it would be after this much more study. The rest of one that's partly done becomes
// its whole length, since quarters are too coarse to say what's left.
pub fn Lesson.after_studying(self, minutes: Int) -> Lesson {
  claim result.minutes_left() == max(0, @minutes_left() - max(0, minutes))
  claim minutes > 0 or result == self

  if minutes <= 0 or @is_learned() { return self }
  if minutes >= @minutes_left() { return Lesson { ..self, status: :learned } }
  Lesson { ..self, minutes: @minutes_left() - minutes, quarters_done: 0 }
}

// A lesson that's learned is left alone. Any other takes the listed time, any listed link, and the
// listed size unless it keeps its own. It gains the listed prerequisites, none twice.
pub spec fn is_correction(own: Lesson, listed: Lesson, keeps_size: Bool, after: Lesson) -> Bool {
  if own.is_learned() { return after == own }
  size = if keeps_size { own.size } else { listed.size }
  link = if listed.link == "" { own.link } else { listed.link }
  after == Lesson { ..own, size, minutes: listed.minutes, link, needs: after.needs }
    and after.needs.starts_with(own.needs)
    and (after.needs == own.needs or any need in listed.needs { not own.needs.has(need) })
    and (every need in listed.needs { after.needs.has(need) })
    and every at in own.needs.size..after.needs.size {
      listed.needs.has(after.needs[at]) and not after.needs[..at].has(after.needs[at])
    }
}

// A pasted list can't change the size of a lesson that's stored, or that was `fetched` on this
// trip, since the space or the data was counted by it.
pub fn Lesson.keeps_size(self, fetched: [LessonId]) -> Bool { @has_file() or fetched.has(@id) }

pub fn Lesson.corrected(self, listed: Lesson, keeps_size: Bool) -> Lesson {
  claim is_correction(self, listed, keeps_size, result)

  if @is_learned() { return self }
  var after = self
  after.minutes = listed.minutes
  if not keeps_size { after.size = listed.size }
  if not listed.link.is_empty() { after.link = listed.link }
  for need in listed.needs { after.needs.push_unique(need) }

  after
}

test "the time that's left follows the progress" {
  lesson = Lesson { title: "Fractions", subject: "Math", size: 1, minutes: 50 }
  expect lesson.minutes_left() == 50
  expect Lesson { ..lesson, quarters_done: 3 }.minutes_left() == 13
  expect Lesson { ..lesson, status: :deleted }.minutes_left() == 0
}
