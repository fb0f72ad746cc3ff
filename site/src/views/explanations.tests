import test_tabs { css, in_row, open_tab, role }
import time
import ../pages {
  choose_file, column, data_field, enter, free_space, go_to, mark, open_at, open_pasted,
  space_field, switch_to_spanish, to_download,
}
import ../rules/copies
import ../rules/samples { board_of, english_and_math }
import ../rules/trip { days_after }

with test_tabs

const has_enough: Str = "You'll have enough without it. Mark it Must get if you want it anyway."

test "each lesson that's left out says why" {
  tab = open_at("Download list")
  expect tab.texts(css(".left-out strong"))
    == ["Quadratic equations", "Speed and motion", "The Inca road (video)"]
  expect tab.texts(css(".left-out .hint"))[..2]
    == ["35.9", "27.9"].map(size => "Adding it would take {size} MB more space.")

  enter(tab, space_field, "500")
  enter(tab, data_field, "170")
  expect tab.texts(css(".left-out .hint"))
    == [has_enough, "Adding it would take 140.9 MB more data."]
}

test "a lesson that's short of both data and space says so, and counts any data that's overspent" {
  tab = open_at("Download list")
  expect tab.texts(css(".left-out .hint")).last()
    == "Adding it would take 114.9 MB more data and 174.9 MB more space."

  tab.click(role(:checkbox, "Systems of equations"))
  enter(tab, data_field, "30")
  expect tab.texts(css(".left-out .hint"))[0] == "Adding it would take 8.5 MB more data."
}

test "the top of Wanted is listed if a list that's as good can have it, and a mark gets another" {
  videos = List.filled_by(8, at => "Video {at + 1}")
  readings = List.filled_by(14, at => "Reading {at + 1}")
  lines = videos.map(it => "Science; {it}; 20; 15; -")
    + List.filled_by(14, at => "{["English", "Math"][at % 2]}; {readings[at]}; 2; 60; -")
  tab = open_pasted(lines, data: 150, space: 500)
  expect to_download(tab) == videos[..6] + readings[..6]
  expect tab.texts(css(".total")) == ["12 lessons to get · 132 MB · 7 h 30 min"]
  expect tab.texts(in_row("Video 7", css(".hint"))) == ["Adding it would take 2 MB more data."]
  expect tab.texts(in_row("Reading 7", css(".hint"))) == [has_enough]
  mark(tab, "Reading 7")
  expect to_download(tab)[0] == "Reading 7"
}

test "each subject has another to turn to, without the work that rests on it" {
  tab = open_at("Download list")
  expect tab.texts(css(".backups .subject")) == ["Math", "English", "Science", "Humanities"]
  expect tab.texts(css(".backups hgroup p")) == [
    "After your trip on Wednesday, Mar 3. What the calendar has you study before then isn't counted.",
  ]

  // The three lessons on her phone are finished by then, so only the list's 5 h 40 min are left.
  expect tab.texts(css(".backups .hint"))[..2] == [
    "Turn to “Telling a story”. You'll have 3 h 25 min of other work.",
    "Turn to “Systems of equations”. You'll have 4 h 10 min of other work.",
  ]

  // Today they count, and the list does without its last 40 minutes of English.
  tab.type("Next day in town", "Today")
  expect tab.count(css(".backups hgroup p")) == 0
  expect tab.texts(css(".backups .hint"))[..2] == [
    "Turn to “Past simple”. You'll have 4 h 10 min of other work.",
    "Turn to “Linear equations”. You'll have 5 h 25 min of other work.",
  ]
}

test "a lesson that she'll finish before the trip is for today, and stays on her phone" {
  var board = board_of(english_and_math(), data: 100, space: 100, days: 3)
  today = time.Date.of(2027, 3, 1) else panic("no such day")
  board.trip.set_day(days_after(today, 1), today)
  tab = open_tab("/")
  choose_file(tab, copies.write(board))
  expect tab.texts(css(".today-panel strong")) == ["Greetings"]
  expect column(tab, "on_phone") == ["Greetings"] and column(tab, "learned").is_empty()

  go_to(tab, "Download list")
  expect to_download(tab) == ["Fractions", "Decimals", "Numbers"]
  expect tab.texts(css(".backups .subject")) == ["English", "Math"]
  expect tab.texts(css(".backups .hint")) == [
    "Turn to “Fractions”. You'll have 2 h of other work.",
    "Turn to “Numbers”. You'll have 1 h of other work.",
  ]
  expect free_space(tab) == 100.0

  enter(tab, data_field, "10")
  expect to_download(tab) == ["Fractions"] and tab.texts(css(".backups .subject")) == ["Math"]
  expect tab.has_text(css(".backups"), "You'll have nothing else to turn to.")

  go_to(tab, "Make room")
  expect tab.has_text(css(".deletable"), "Nothing can go yet.")
}

const fractions: Str = "Math; Fractions; 1; 60"

test "with nothing to turn to, she's told what a lesson that she already wants would take" {
  tab = open_pasted(
    [fractions, "Art; Shapes; 12; 60", "English; Greetings; 10; 60", "English; Numbers; 8; 60"],
    data: 6,
  )

  expect to_download(tab) == ["Fractions"] and tab.texts(css(".backups .subject")) == ["Math"]
  expect tab.texts(css(".backups .alert")) == [
    "You'll have nothing else to turn to. “Greetings” would give you another subject. "
      + "Adding it would take 5 MB more data.",
  ]

  enter(tab, data_field, "11")
  expect to_download(tab) == ["Fractions", "Greetings"] and tab.count(css(".backups .alert")) == 0
}

test "that advice is in Spanish too, and so is the advice to mark a lesson" {
  set_time_limit(120s)
  tab = open_pasted(
    ["Math; Fractions; 1; 420", "Math; Decimals; 1; 60", "English; Greetings; 10; 60"],
    data: 6,
  )

  switch_to_spanish(tab)
  expect tab.texts(css(".backups .alert")) == [
    "No tendrás otra cosa que estudiar. “Greetings” te daría otro curso. "
      + "Para agregarla harían falta 5 MB más de datos.",
  ]

  expect tab.texts(css(".left-out .hint"))[0]
    == "Tendrás suficiente sin ella. Si igual la quieres, márcala como Imprescindible."
}

test "she's told to add a lesson if Wanted has none that she could turn to" {
  tab = open_pasted([fractions], data: 6)
  expect tab.texts(css(".backups .alert")) == [
    "You'll have nothing else to turn to. "
      + "Add a small lesson in another subject, one that you could start straight away.",
  ]
}

test "getting stuck takes what follows out of the list" {
  tab = open_tab("/")
  tab.click("I'm stuck: Linear equations")
  go_to(tab, "Download list")
  expect not to_download(tab).has("Graphing lines")
  expect tab.texts(css(".left-out .hint"))[0] == "It has to wait for “Linear equations”."
  expect tab.texts(css(".advice"))
    == ["Smaller lessons would help, or else more of both data and free space."]
  enter(tab, data_field, "500")
  expect tab.texts(css(".advice")) == ["More free space or smaller lessons would help."]
}
