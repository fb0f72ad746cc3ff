// How the page writes the things that several views show.
import locale
import messages
import time
import ./rules/lesson { Lesson, Megabytes, Stage }

table Say             | text: Literal? {
  wanted              | `Wanted`
  on_phone            | `On my phone`
  studying            | `Studying`
  learned             | `Learned`
  left(time: Text)    | `{time} left`
  quoted(title: Text) | `“{title}”`
}

Say is translated

pub fn stage_name(stage: Stage) -> Text {
  match stage {
    :wanted => say(:wanted)
    :on_phone => say(:on_phone)
    :studying => say(:studying)
    :learned => say(:learned)
  }
}

pub fn size(amount: Megabytes) -> Text { "{locale.number(amount, max_decimals: 2)} MB" }

pub fn duration(minutes: Int) -> Text {
  match (minutes / 60, minutes % 60) {
    (0, rest) => "{rest} min"
    (hours, 0) => "{hours} h"
    (hours, rest) => "{hours} h {rest} min"
  }
}

pub fn time_left(minutes: Int) -> Text { say(:left(duration(minutes))) }

pub fn day(date: time.Date) -> Text {
  "{locale.date(date, :weekday)}, {locale.date(date, :month_and_day)}"
}

pub fn titles(lessons: [Lesson]) -> Text {
  locale.list(lessons.map(lesson => say(:quoted(lesson.title))))
}

expect [0, 45, 60, 135].map(duration) == ["0 min", "45 min", "1 h", "2 h 15 min"]
