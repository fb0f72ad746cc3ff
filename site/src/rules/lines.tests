fn only_line(text: Str) -> Line {
  [line] = read_lines(text) else panic("there's one line")
  line
}

test "a line is split at its tabs if it has any, and otherwise at semicolons" {
  fields = [" Math", "Speed ", "10,5 MB", "45min", "Units + decimals", "https://example.org/a", ""]
  expect only_line(fields.join(each(";", " ; ", "\t"))) == Line {
    number: 1,
    subject: "Math",
    title: "Speed",
    earlier: :titles(["Units", "decimals"]),
    details: :sound(10.5, 45, "https://example.org/a"),
  }

  expect only_line("Math\tSum; and carry\t1\t1").title == "Sum; and carry"
}

test "blank lines are skipped but counted, and so are a spreadsheet's empty rows" {
  lines = read_lines("\u{feff}\r\nM;A;1;1\r\n \u{a0}\n\t\t\t\n;;;\n\u{200b}\nM;B;1;1;;;;;;\n")
  expect lines.map(line => line.number) == [2, 7]
  expect lines.all(line => line.details == :sound(1, 1, "") and line.earlier == :line_above)
  expect read_lines("").is_empty()
}

test "a dash means no earlier lessons" { expect only_line("M; A; 1; 1; - ").earlier == :titles([]) }

test read_size {
  "0.01"                 => some(0.01)
  "10,5"                 => some(10.5)
  "1,20mb"               => some(1.2)
  "100000\u{a0}MB"       => some(100_000)
  "100000.01"            => none
  "0"                    => none
  "1,200"                => none
  "1.200"                => none
  "1,200.5"              => none
  "1e2"                  => none
  "+5"                   => none
  "5 GB"                 => none
  "MB"                   => none
  "99999999999999999999" => none
}

test read_minutes {
  "1"                    => some(1)
  "6000 MIN"             => some(6000)
  "6001"                 => none
  "0"                    => none
  "-5"                   => none
  "1.5"                  => none
  "1 h"                  => none
  "min"                  => none
  "99999999999999999999" => none
}

test "each bad field has its own fault" {
  for (text, fault) in [
    ("M; A; 1; 1; -; https://example.org; more", FieldFault.too_many_fields),
    ("\tA\t1\t1", :no_subject),
    ("Term 2", :no_title),
    ("M; A; ; 1", :no_size),
    ("M; A; big; 1", :bad_size),
    ("M; A; 1", :no_minutes),
    ("M; A; 1; long", :bad_minutes),
    ("M; A; 1; 1; C++", :bad_earlier),
    ("M; A; 1; 1; ; ftp://example.org", :bad_link),
    ("M; A; 1; 1; ; javascript:alert(1)", :bad_link),
  ] {
    expect only_line(text).details == :faulty(fault)
  }
}

test "any size and time read back as they were written" (
  size: FileSize,
  minutes: StudyMinutes,
  has_comma: Bool,
) {
  written = "{size}".replace(".", if has_comma { "," } else { "." })
  expect only_line("M; A; {written} MB; {minutes} min").details == :sound(size, minutes, "")
}
