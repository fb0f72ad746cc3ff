// The bad lines of a pasted list, each with its reason.
import messages
import ../rules/lesson { max_minutes, max_size }
import ../rules/matching { Fault, Mistake, max_lessons }

table Say                    | text: Literal? {
  line(number: Int)          | `Line {number}`
  too_many_fields            | `It has more than six fields.`
  no_subject                 | `The subject is missing.`
  no_title                   | `The title is missing. Put “;” between the fields.`
  no_size                    | `The size is missing.`
  bad_size(most: Int)        | `The size has to be from 0.01 to {most} MB, with two decimals at most.`
  no_minutes                 | `The minutes are missing.`
  bad_minutes(most: Int)     | `The time has to be from 1 to {most} whole minutes.`
  bad_earlier                | `A “+” needs an earlier lesson's title on each side.`
  bad_link                   | `The link has to be a web address that begins with https:// or http://.`
  repeats(line: Int)         | `Line {line} is already this lesson.`
  matches_two                | `Two lessons on your board have this subject and title. Rename one of them.`
  not_found(title: Text)     | `The earlier lesson “{title}” isn't on your board or in the list.`
  either_of_two(title: Text) | `The earlier lesson “{title}” could be either of two. Rename one of them.`
  circle(title: Text)        | `It would need “{title}”, and so the earlier lessons would go round in a circle.`
  board_full(most: Int)      | `It would take your board past {most} lessons.`
}

Say is translated

table reason(fault: Fault) -> Say {
  :field(:too_many_fields) => :too_many_fields
  :field(:no_subject)      => :no_subject
  :field(:no_title)        => :no_title
  :field(:no_size)         => :no_size
  :field(:bad_size)        => :bad_size(max_size)
  :field(:no_minutes)      => :no_minutes
  :field(:bad_minutes)     => :bad_minutes(max_minutes)
  :field(:bad_earlier)     => :bad_earlier
  :field(:bad_link)        => :bad_link
  :repeats(line)           => :repeats(line)
  :matches_two             => :matches_two
  :not_found(title)        => :not_found(title)
  :either_of_two(title)    => :either_of_two(title)
  :circle(title)           => :circle(title)
  :board_full              => :board_full(max_lessons)
}

pub view MistakeList(mistakes: [Mistake]) {
  <ul class="rows mistakes">
    for mistake in mistakes {
      <li>
        <div class="words">
          <span><strong class="danger">{say(:line(mistake.line))}</strong>" {mistake.title}"</span>
          <p>{say(reason(mistake.fault))}</p>
        </div>
      </li>
    }
  </ul>
}
