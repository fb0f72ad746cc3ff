// Reads the lines of a pasted list, each of which is `subject; title; MB; minutes; earlier; link`.
import unicode
import ./lesson { FileSize, StudyMinutes, read_megabytes, web_address }
import ./names { single_spaced }

const max_fields = 6

const size_characters = ascii_set("0123456789.,")

pub type FieldFault =
  | too_many_fields
  | no_subject
  | no_title
  | no_size
  | bad_size
  | no_minutes
  | bad_minutes
  | bad_earlier
  | bad_link

pub type Earlier = line_above | titles(List<Text>)

pub type Details = sound(size: FileSize, minutes: StudyMinutes, link: Text) | faulty(FieldFault)

// A faulty line still names a lesson, so that the lines which need it aren't blamed too.
pub data Line { number: Int, subject: Text, title: Text, earlier: Earlier, details: Details }

// A line's number counts the blank ones above it, as the box does.
pub fn read_lines(text: Str) -> List<Line> {
  var lines = List<Line>()
  for at, written in text.lines() {
    fields = fields_of(written)
    if fields.is_empty() { continue }
    lines.push(Line {
      number: at + 1,
      subject: single_spaced(fields[0]),
      title: single_spaced(field(fields, 1)),
      earlier: read_earlier(field(fields, 4)),
      details: read_details(fields) catch fault { :faulty(fault) },
    })
  }

  lines
}

fn fields_of(line: Str) -> List<Text> {
  var fields = trimmed_parts(line, if line.has('\t') { "\t" } else { ";" })
  while fields.last() == "" { fields.pop() }

  fields
}

fn trimmed_parts(text: Str, separator: Str) -> List<Text> {
  var parts = List<Text>()
  for part in text.split_text(separator) {
    parts.push(if part.is_blank() { "" } else { unicode.trim(part) })
  }

  parts
}

// A field that's left off is blank.
fn field(fields: [Text], at: Size) -> Str { fields.get(at) else "" }

fn read_earlier(text: Str) -> Earlier {
  match text {
    "" => :line_above
    "-" => :titles([])
    else => :titles(trimmed_parts(text, "+"))
  }
}

// Fails with the first thing that's wrong.
fn read_details(fields: [Text]) -> Details {
  if fields.size > max_fields { fail FieldFault.too_many_fields }
  if field(fields, 0).is_empty() { fail FieldFault.no_subject }
  if field(fields, 1).is_empty() { fail FieldFault.no_title }
  if field(fields, 2).is_empty() { fail FieldFault.no_size }
  size = read_size(field(fields, 2)) else fail FieldFault.bad_size
  if field(fields, 3).is_empty() { fail FieldFault.no_minutes }
  minutes = read_minutes(field(fields, 3)) else fail FieldFault.bad_minutes
  if read_earlier(field(fields, 4)) is :titles(titles) and titles.has("") {
    fail FieldFault.bad_earlier
  }

  link = field(fields, 5)
  if not link.is_empty() and web_address(link) is none { fail FieldFault.bad_link }
  :sound(size, minutes, link)
}

fn read_size(text: Str) -> FileSize? {
  number = without_unit(text, "mb")
  if not number.bytes.all(byte => size_characters.has(byte)) { return none }
  FileSize.of(try read_megabytes(number))
}

fn read_minutes(text: Str) -> StudyMinutes? {
  StudyMinutes.of(try without_unit(text, "min").parse_digits(10))
}

fn without_unit(text: Str, unit: Str) -> Text {
  lower = text.lower_ascii()
  unicode.trim(lower.strip_suffix(unit) else lower)
}
