// Takes titles and subjects that can't be broken to each place that shows one, on a small phone.
import test_tabs { BrowserTab, css, role, wait }
import ./pages { choose, fill_in, go_to, open_phone, pasted, put_board }

with test_tabs

fn long(name: Str) -> Text {
  "{name}_en_casa_semana_14_dia_3_secundaria_tercero_video_final.mp4"
}

fn line(subject: Str, title: Str, size: Int, earlier: Str = "-") -> Text {
  "{long(subject)}; {long(title)}; {size}; 60; {earlier}"
}

// There's a lesson in each state, and one that's left out for each reason.
fn open_long_names(has_backup: Bool = true) -> BrowserTab {
  var board = pasted([
    line("Math", "Learned", 1),
    line("Math", "Kept", 1),
    line("Math", "Stuck", 1),
    line("Math", "Begun", 1),
    line("Math", "Listed", 1, earlier: "{long("Begun")} + {long("Learned")}"),
    line("Math", "Waiting", 1, earlier: long("Stuck")),
    line("Art", "Large", 500),
    line("Art", "Marked", 1, earlier: long("Large")),
    line("Art", "Stored", 1),
  ])

  for id in 1..=2 { board.set_status(id, :learned) }

  board.set_reference(2, true)
  board.set_status(3, :stuck)
  board.set_status(4, :studying)
  board.set_must_get(8, true)
  board.set_status(9, if has_backup { :on_phone } else { :deleted })

  tab = open_phone(height: 800)
  put_board(tab, board)
  tab
}

fn expect_to_wrap(tab: BrowserTab, shown_in: Str) {
  expect tab.has_text(css(shown_in), "video_final.mp4")
  expect not tab.overflows_horizontally(css("html, {shown_in}, {shown_in} :is(p, li, h2, h3, div)"))
  for box in tab.bounding_boxes(css(shown_in)) {
    expect 0.0 <= box.x and box.x + box.width <= 320.0
  }
}

test "long names wrap on each tab" {
  set_time_limit(120s)
  tab = open_long_names(has_backup: each(true, false))
  expect_to_wrap(tab, ".today-panel")
  for column in ["Wanted", "Studying", "Learned"] {
    tab.click(css(".switcher span", text: column))
    expect_to_wrap(tab, ".stage.shown")
  }

  go_to(tab, "Download list")
  tab.press_in(css(".agenda summary"), "enter")
  for part in [".agenda", ".outlook .key", ".checklist", ".left-out", ".backups"] {
    expect_to_wrap(tab, part)
  }

  go_to(tab, "Make room")
  for part in [".deletable", ".kept"] { expect_to_wrap(tab, part) }
}

test "long names wrap in a notice and in a question" {
  set_time_limit(120s)
  tab = open_long_names()
  tab.click("I have it: {long("Listed")}")
  expect_to_wrap(tab, ".toasts")
  choose(tab, long("Large"), "Remove from the board")
  expect_to_wrap(tab, "dialog")
}

test "long names wrap in the form's choices" {
  set_time_limit(120s)
  tab = open_long_names()
  choose(tab, long("Listed"), "Edit")
  expect_to_wrap(tab, "dialog")
  for field in ["Subject", "Earlier lessons that it needs"] {
    tab.type(field, "casa")
    expect_to_wrap(tab, "[role=listbox]:has([role=option])")
    tab.press("tab")
  }
}

test "long names wrap in a list's preview and in its mistakes" {
  set_time_limit(120s)
  tab = open_long_names()
  earlier = each(long("Large"), long("Missing"))
  tab.click(role(:button, "Paste a list"))
  tab.paste(
    "Your list",
    [
      line("Math", "Begun", 2),
      line("Math", "Listed", 2),
      line("Math", "New", 1, earlier: earlier),
    ].join("\n"),
  )
  expect_to_wrap(tab, if earlier == long("Large") { "dialog section" } else { ".mistakes" })
  expect not tab.overflows_horizontally(css("dialog"))
}

test "every tab fits a small phone, even with a title that can't be broken" {
  tab = open_phone()
  choose(tab, "Systems of equations", "Edit")
  fill_in(tab, "W".repeat(60), "M".repeat(40), "1", "60")
  tab.click("Save")
  for name in ["Download list", "Make room", "Board"] {
    go_to(tab, name)
    expect not tab.overflows_horizontally(css("html"))
    expect tab.bounding_box(css("h1")).y >= 0.0
  }
}

test "being stuck on a lesson with a long file name leaves the tabs along the bottom" {
  set_time_limit(120s)
  file_name = long("Aprendo")
  (width, subject) = (each(390, 320), each("Math", file_name))
  tab = open_phone(width: width, height: 800)
  put_board(tab, pasted(["{subject}; {file_name}; 1; 60"]))
  for step in ["I have it", "Start this lesson", "I'm stuck on it"] {
    tab.click("{step}: {file_name}")
    wait(7s)
  }

  expect tab.has_text(css(".today-panel .alert"), file_name)
  expect not tab.overflows_horizontally(css(".today-panel .alert"))
  for name in ["Download list", "Make room", "Board"] {
    go_to(tab, name)
    bar = tab.bounding_box(css(".screens"))
    expect not tab.overflows_horizontally(css("html"))
    expect (bar.width, bar.y + bar.height) == (F64(width), 800.0)
  }
}
