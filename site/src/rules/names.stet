// How subjects and titles are written and compared.
import text_search
import unicode

// A run of spaces looks like one on the page, so it counts as one. That goes for no-break ones too.
pub fn single_spaced(name: Str) -> Text { unicode.words(name).join(" ") }

// Names are the same if they differ only in spacing, case or accents.
pub fn key_of(name: Str) -> Text { text_search.fold(single_spaced(name)) }
