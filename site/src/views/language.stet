// Switches between English and Spanish. Each language has its own document, and with no server to
// choose between them, the page does so itself.
import browser
import icons { Icon }
import locale
import router

fn is_spanish() -> Bool { locale.language().starts_with("es") }

// The query marks a choice, and tells the service worker which document to give when offline.
fn address(in_spanish: Bool) -> Href {
  if in_spanish { "./index.es.html?lang=es" } else { "./index.html?lang=en" }
}

task open_in_her_language {
  if router.query("lang") is not none {
    _ = Storage.set(:device, "chosen-language", locale.language())
    return
  }

  wants_spanish = match Storage.get(:device, "chosen-language") {
    some(chosen) => chosen.starts_with("es")
    none => is_spanish() or navigator.language.starts_with("es")
  }

  if wants_spanish != is_spanish() { window.location.replace(address(wants_spanish)) }
}

pub view LanguageLink() {
  <a class="button" href={address(not is_spanish())} lang={if is_spanish() { "en" } else { "es" }}>
    <Icon name={icons.languages}/>
    if is_spanish() { "English" } else { "Español" }
  </a>
}
