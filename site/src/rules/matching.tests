import ./lines { read_lines }
import ./samples { course_of, january, sample, two_chains }

// Fractions is 1, Decimals 2, Percentages 3, Greetings 4 and Numbers 5.
fn usual() -> Course { two_chains(january(10)).course }

fn matched(course: Course, lines: [Text]) -> List<Lesson> {
  match_lines(course, read_lines(lines.join("\n")))
}

fn faults(course: Course, lines: [Text]) -> List<(Int, Fault)> {
  _ = matched(course, lines) catch mistakes { return mistakes.all.map(it => (it.line, it.fault)) }
  []
}

const science: List<Text> = [
  "Science; Speed; 5; 30; Units + decimals",
  "Science; Units; 5; 30; -",
  "Science; Review; 1; 10; -",
  "Math; Review; 1; 10; Percentages",
  "Science; Test; 1; 10; Review",
]

test "an earlier lesson is sought in the line's own subject first, on the board and in the list" {
  expect matched(usual(), science).map(it => (it.id, it.needs))
    == [(6, [7, 2]), (7, []), (8, []), (9, [3]), (10, [8])]
  expect faults(usual(), science + ["English; Quiz; 1; 10; Review"])
    == [(6, :either_of_two("Review"))]
}

test "a blank means the nearest line above in the subject, however that's spelled" {
  lessons = matched(usual(), [
    "MATH; décimals; 1; 1",
    "Música; Scales; 1; 1",
    "math; Ratios; 1; 1",
    "musica; Chords; 1; 1",
    "Math; Maps; 1; 1; ratios + RATIOS",
  ])

  expect lessons.map(it => (it.id, it.subject, it.needs))
    == [(2, "Math", []), (6, "Música", []), (7, "Math", [2]), (8, "Música", [6]), (9, "Math", [7])]
}

test "every bad line is named at once" {
  lines: List<Text> = [
    "Math; Ratios; 8; 40",
    "",
    "Math; Angles; 1,200; 40",
    "Math; Area; 8",
    "Math; Volume; 8; 40; Cubes",
    "Math; ratios; 9; 40",
    "Math; Maps; 8; 40; -; ftp://example.org/maps",
    "Math; Shapes; 8; 40; Angles + Area",
  ]

  expect faults(usual(), lines) == [
    (3, :field(:bad_size)),
    (4, :field(:no_minutes)),
    (5, :not_found("Cubes")),
    (6, :repeats(1)),
    (7, :field(:bad_link)),
  ]
}

test "two of her lessons with one name can't be matched or needed" {
  course = course_of([sample("Ma"), sample("MÁ")])
  expect faults(course, ["M; ma; 1; 1", "M; B; 1; 1", "M; C; 1; 1; ma"])
    == [(1, :matches_two), (3, :either_of_two("ma"))]
}

test "each line that makes a circle is named, and none that only rests on one" {
  lines: List<Text> = [science[0], "Science; Units; 5; 30", "Science; Test; 1; 10"]
  expect faults(usual(), lines) == [(1, :circle("Units")), (2, :circle("Speed"))]
  expect faults(usual(), ["Math; Fractions; 30; 60; Percentages", "Math; Decimals; 10; 60"])
    == [(1, :circle("Percentages"))]
  expect faults(usual(), ["Art; Numbers; 1; 1; numbers"]) == [(1, :circle("Numbers"))]
}

test "a learned lesson's line makes no circle, but a circle can run through what it needs" {
  var course = usual()
  course.set_status(2, :deleted)
  expect faults(course, ["Math; Decimals; 1; 1; Percentages"]).is_empty()
  expect faults(course, ["Math; Fractions; 1; 1; Percentages"]) == [(1, :circle("Percentages"))]
}

test "only new lessons can take the board past 600" {
  lines = List.filled_by(597, at => "Art; Lesson {at}; 1; 1")
  expect faults(usual(), lines[..595] + ["Math; Fractions; 1; 1"]).is_empty()
  expect faults(usual(), lines) == [(596, :board_full), (597, :board_full)]

  // The form has no such limit.
  larger = course_of(List.filled_by(601, at => sample("M{at}")))
  expect faults(larger, ["M; M7; 1; 1", "M; New; 1; 1"]) == [(2, :board_full)]
}
