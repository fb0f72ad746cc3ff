import test_tabs { BrowserTab, css, open_blank_tab, open_tab, role }

with test_tabs

fn open_in(language: Str) -> BrowserTab {
  tab = open_blank_tab()
  tab.set_language(language)
  tab.visit("/")
  tab
}

test "a phone that's set to Spanish opens in Spanish, until she chooses English" {
  tab = open_in("es-PE")
  expect tab.texts(css("h1")) == ["Día de Feria"] and tab.is_visible("Sistemas de ecuaciones")
  tab.click(role(:button, "Tu tablero"))
  tab.click("English")
  tab.visit("/")
  expect tab.texts(css("h1")) == ["Market Day"]
}

test "choosing Spanish keeps her board, and is remembered" {
  tab = open_in("en-US")
  tab.click("Start: Past simple")
  tab.click(role(:button, "Your board"))
  tab.click("Español")
  tab.visit("/")
  expect tab.is_visible("Aprendida: Past simple")
}
