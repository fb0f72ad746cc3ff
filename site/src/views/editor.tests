import test_tabs { BrowserTab, css, open_tab, role }
import ../pages { choose, column, fill_in, go_to, on_card, pick_need, saved_text }

with test_tabs

fn open_form() -> BrowserTab {
  tab = open_tab("/")
  tab.click(role(:button, "Add a lesson"))
  tab
}

test "a new lesson joins the end of Wanted, with all that was typed" {
  tab = open_form()
  fill_in(tab, " Parabolas ", "math", "2.35", "95")
  pick_need(tab, "Graphing lines")
  tab.click("Keep it for reference, even once it's learned")
  tab.click("Save")
  expect column(tab, "wanted").last() == "Parabolas" and tab.count(css("dialog")) == 0
  expect on_card(tab, "Parabolas", ".facts span") == ["Math", "2.35 MB", "1 h 35 min"]
  expect on_card(tab, "Parabolas", ".needs") == ["After “Graphing lines”"]
  expect on_card(tab, "Parabolas", ".badge").has("Reference")
}

test "a run of spaces counts as one in each of the form's names" {
  tab = open_form()
  fill_in(tab, "Clay", "Fine Art", "1", "30")
  tab.click("Save and add another")
  fill_in(tab, "Clay\u{a0} pots", "", "1", "30")
  tab.type("Subject", "Fine  A")
  expect tab.is_visible(role(:option, "Fine Art"))
  tab.type("Subject", "Fine\u{a0}Art")
  tab.type("Earlier lessons that it needs", "Graphing  lines")
  tab.click(role(:option, "Graphing lines"))
  tab.click("Save")
  expect saved_text(tab).contains(`"title":"Clay pots","subject":"Fine Art"`)
}

test "each mistake gets its own sentence, and nothing is saved" {
  tab = open_form()
  for (title, subject, size, minutes, problem) in [
    (" ", "Art", "1", "1", "Give the lesson a title."),
    ("Clay", "", "1", "1", "Say which subject it's in."),
    ("Clay", "Art", "", "1", "The size has to be from 0.01 to 100,000 MB."),
    ("Clay", "Art", "-4", "1", "The size has to be from 0.01 to 100,000 MB."),
    ("Clay", "Art", "1", "0", "The time has to be from 1 to 6,000 minutes."),
  ] {
    fill_in(tab, title, subject, size, minutes)
    tab.click("Save")
    expect tab.texts(css("form .alert")) == [problem]
  }

  fill_in(tab, "Clay", "Art", "1", "1")
  tab.type("Link to download it (optional)", "javascript:alert(1)")
  tab.click("Save and add another")
  expect tab.texts(css("form .alert")) == ["The link has to begin with https:// or http://."]
  expect column(tab, "wanted").size == 9
}

test "a prerequisite that's typed but not picked isn't dropped without a word" {
  tab = open_form()
  fill_in(tab, "Parabolas", "Math", "1", "30")
  tab.type("Earlier lessons that it needs", "Quadratic equations")
  tab.press("tab")
  tab.click("Save")
  expect not column(tab, "wanted").has("Parabolas")
  expect tab.texts(css("form .alert"))
    == ["Pick the earlier lesson from the list, or clear what you've typed there."]
  pick_need(tab, "Quadratic equations")
  tab.click("Save")
  expect on_card(tab, "Parabolas", ".needs") == ["After “Quadratic equations”"]
}

test "adding another keeps the subject, and a second press doesn't add the lesson twice" {
  tab = open_form()
  fill_in(tab, "Clay", "Art", "1", "30")
  tab.type("Where is it now?", "It's already on my phone")
  tab.click("Save and add another")
  expect tab.value("Title") == "" and tab.value("Subject") == "Art" and tab.is_focused("Title")
  tab.click("Save and add another")
  tab.click("Cancel")
  expect column(tab, "on_phone") == ["Past simple", "Photosynthesis", "Clay"]
  expect tab.count(css("dialog")) == 0
}

test "a half-filled form isn't lost to a stray Escape" {
  tab = open_form()
  tab.type("Title", "Clay")
  tab.press("escape")
  tab.click("Keep typing")
  expect tab.value("Title") == "Clay"
  tab.click("Cancel")
  tab.click("Throw it away")
  tab.click(role(:button, "Add a lesson"))
  expect tab.value("Title") == ""
}

test "nor is it lost to a reload without a question" {
  tab = open_form()
  tab.reload()
  expect tab.browser_messages().is_empty()
  tab.click(role(:button, "Add a lesson"))
  tab.type("Title", "Clay")
  tab.reload()
  expect tab.browser_messages() == ["Leave site?"]
}

const text_fields: List<Text> = [
  "Title",
  "Subject",
  "Size in MB",
  "Minutes to study",
  "Earlier lessons that it needs",
  "Link to download it (optional)",
]

test "what's typed in any field is kept, or she's told, whichever way she leaves the form" {
  set_time_limit(120s)
  for button in ["Save", "Cancel"] {
    for field in text_fields {
      tab = open_tab("/", browser: "{button} {field}")
      choose(tab, "Fractions", "Edit")
      expect tab.count(css("form input:not([type=checkbox], [type=hidden])")) == text_fields.size
      tab.type(field, "77")
      tab.press("tab")
      tab.click(button)
      if tab.count(css("dialog")) == 0 {
        choose(tab, tab.texts(css("[data-stage=learned] h3"))[0], "Edit")
        expect tab.value(field).to_float() == 77.0
      } else {
        expect tab.count(css("form .alert")) == 1 or tab.is_visible("Throw it away")
      }

      tab.close()
    }
  }
}

test "editing starts from the lesson, and doesn't offer prerequisites that would make a circle" {
  tab = open_tab("/")
  choose(tab, "Linear equations", "Edit")
  expect tab.value("Minutes to study") == "70"
  tab.type("Earlier lessons that it needs", "math")
  expect tab.texts(role(:option)) == ["Algebra formula sheet"]
  tab.type("Earlier lessons that it needs", "")
  tab.type("Minutes to study", "100")
  tab.click("Save")
  expect tab.texts(css("[data-status=studying] .facts span")) == ["Math", "24 MB", "50 min left"]
}

test "lessons with one title can be told apart as prerequisites" {
  tab = open_form()
  for subject in ["Art", "Music"] {
    fill_in(tab, "Week 1", subject, "1", "30")
    tab.click("Save and add another")
  }

  tab.type("Earlier lessons that it needs", "Week")
  expect tab.texts(css("[role=option]")) == ["Week 1 (Music)", "Week 1 (Art)"]
  tab.click(role(:option, "Week 1 (Art)"))
  expect tab.has_text(css("form"), "Week 1 (Art)")
}

test "a form whose lesson another tab has removed says so" {
  (tab, other) = (open_tab("/"), open_tab("/"))
  choose(tab, "Speed and motion", "Edit")
  choose(other, "Speed and motion", "Remove from the board")
  tab.click("Save")
  expect tab.texts(css("form .alert")) == ["This lesson has been removed in another tab."]
}

test "saving a form doesn't take off a reference mark that another tab has put on" {
  (tab, other) = (open_tab("/"), open_tab("/"))
  choose(tab, "Fractions", "Edit")
  choose(other, "Fractions", "Keep for reference")
  tab.type("Minutes to study", "61")
  tab.click("Save")
  go_to(tab, "Make room")
  expect tab.texts(css(".deletable strong")) == ["Present simple"]
}

type Detail = title | subject | size | minutes | needs | link | is_reference

fn change_detail(tab: BrowserTab, detail: Detail) {
  match detail {
    :title => tab.type("Title", "Ratios")
    :subject => tab.type("Subject", "Art")
    :size => tab.type("Size in MB", "3")
    :minutes => tab.type("Minutes to study", "5")
    :needs => pick_need(tab, "The cell")
    :link => tab.type("Link to download it (optional)", "https://example.org")
    :is_reference => tab.click("Keep it for reference, even once it's learned")
  }
}

test "two forms that change different details of a lesson give what one form would" {
  set_time_limit(120s)
  (tab, other, alone) = (open_tab("/"), open_tab("/"), open_tab("/", browser: "another phone"))
  for at, mine in Detail.all {
    theirs = Detail.all[(at + 1) % Detail.all.size]
    for it in [tab, other, alone] { choose(it, "Fractions", "Edit") }

    for (it, detail) in [(tab, mine), (other, theirs), (alone, mine), (alone, theirs)] {
      change_detail(it, detail)
    }

    for it in [other, tab, alone] { it.press_in("Title", "enter") }

    expect tab.count(css("dialog")) == 0
    expect saved_text(tab) == saved_text(alone)

    // This brings the example back.
    for it in [tab, alone] { it.store(:unsent, "board", none) }
  }
}

test "saving a lesson as it was changes nothing" {
  tab = open_tab("/")
  for title in ["Algebra formula sheet", "Linear equations"] {
    choose(tab, title, "Edit")
    tab.click("Save")
    expect tab.count(css("dialog")) == 0 and tab.is_disabled("Undo the last change")
  }
}
