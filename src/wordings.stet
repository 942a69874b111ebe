// The wordings that are known to promise a diet, whether in a label or in ordinary text.
import ./diets { Diet }
import ./names
import ./promise_lists

// The ways to spell a diet out in words, which leaves out its short forms.
pub fn phrases_for(diet: Diet) -> List<Text> {
  var phrases: List<Text> = [diet.title]
  if diet.subjects.is_empty() { phrases.push("suitable for {diet.title}s") }
  for subject in diet.subjects {
    phrases.push("{subject} free")
    for lead in promise_lists.excluding_leads { phrases.push("{lead} {subject}") }
  }

  phrases
}

// The wordings are folded, by names.fold.
pub const diets_by_wording: Map<Text, Diet> = index_wordings()

fn index_wordings() -> Map<Text, Diet> {
  var index = Map<Text, Diet>()
  for diet in Diet.all {
    for phrase in phrases_for(diet) { index[names.fold(phrase)] = diet }
    for short_form in diet.short_forms { index[names.fold(short_form)] = diet }
  }

  index
}
