// The wordings that are known to promise a diet, whether in a label or in ordinary text.
import ./diets { Diet }
import ./names
import ./promise_lists

// The ways to spell a diet out in words, which leaves out its short forms.
pub fn phrases_for(diet: Diet) -> List<Text> {
  var phrases: List<Text> = [diet.title]
  if diet.subjects.is_empty() { phrases.push("suitable for {diet.title}s") }
  for subject in diet.subjects {
    phrases.push("{subject} free")
    for lead in promise_lists.excluding_leads { phrases.push("{lead} {subject}") }
  }

  phrases
}

pub const diets_by_wording: Map<names.Key, Diet> = index_wordings()

fn index_wordings() -> Map<names.Key, Diet> {
  var index = Map<names.Key, Diet>()
  for diet in Diet.all {
    for phrase in phrases_for(diet) { index[names.key(phrase)] = diet }
    for short_form in diet.short_forms { index[names.key(short_form)] = diet }
  }

  index
}
