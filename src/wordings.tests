import ./labels { diets_in }
import ./search { promised }

test "a promise can be worded in several ways" {
  text = each("No nuts", "NUT-FREE", "nut free", "Free from\nnuts", "Contains no nuts.", "(NF)")
  expect diets_in(text) == [:nut_free]
}

test "no wording stands for two diets" {
  diet = each(Diet.all)
  for phrase in phrases_for(diet) { expect diets_in(phrase) == [diet] }
  for short_form in diet.short_forms { expect diets_in(short_form) == [diet] }
}

test "every phrase is found in prose" {
  diet = each(Diet.all)
  for phrase in phrases_for(diet) { expect promised("Our tart is {phrase} today.") == [diet] }
}
