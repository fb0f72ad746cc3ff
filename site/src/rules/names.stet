// How subjects and titles are written and compared.
import text_search
import unicode

// A run of spaces looks like one on the page, so it counts as one. That goes for no-break ones too.
pub fn single_spaced(name: Str) -> Text { unicode.words(name).join(" ") }

// Names are the same if they differ only in spacing, case or accents.
pub fn key_of(name: Str) -> Text { text_search.fold(single_spaced(name)) }

// Maps each of these subjects to its usual spelling, which is that of the first that's the same
// subject. Otherwise "Matemática" could pass for a second subject beside "matematica".
pub fn usual_spellings(subjects: [Text]) -> Map<Text, Text> {
  var by_key = Map<Text, Text>(), usual = Map<Text, Text>()
  for subject in subjects {
    if usual.has(subject) { continue }
    usual[subject] = by_key.get_or_insert(key_of(subject), single_spaced(subject))
  }

  usual
}
