// What a supplier can declare, and what each diet rules out.
import ./names

// `words` is how a supplier's record names it.
pub table Substance     | words: Str {
  alcohol               | "alcohol"
  celery                | "celery"
  crustaceans           | "crustaceans"
  eggs                  | "eggs"
  fish                  | "fish"
  gluten                | "gluten"
  lupin                 | "lupin"
  meat                  | "meat"
  milk                  | "milk"
  molluscs              | "molluscs"
  mustard               | "mustard"
  other_animal_products | "other animal products"
  peanuts               | "peanuts"
  sesame                | "sesame"
  soy                   | "soy"
  sulphites             | "sulphites"
  tree_nuts             | "tree nuts"
}

pub fn Substance.named(words: Str) -> Substance? {
  folded = names.fold(words)
  Substance.all.first_where(substance => substance.words == folded)
}

// A card can print a diet's title or one of its short forms. It can also put any of the subjects
// in a phrase such as "no nuts".
pub table Diet   | title: Str       | short_forms: [Str] | subjects: [Str] {
  vegan          | "vegan"          | ["vg", "ve"]       | []
  vegetarian     | "vegetarian"     | ["v"]              | []
  pescatarian    | "pescatarian"    | []                 | []
  alcohol_free   | "alcohol-free"   | []                 | ["alcohol"]
  celery_free    | "celery-free"    | []                 | ["celery"]
  dairy_free     | "dairy-free"     | ["df"]             | ["dairy", "milk"]
  egg_free       | "egg-free"       | []                 | ["egg", "eggs"]
  fish_free      | "fish-free"      | []                 | ["fish"]
  gluten_free    | "gluten-free"    | ["gf"]             | ["gluten"]
  lupin_free     | "lupin-free"     | []                 | ["lupin"]
  mustard_free   | "mustard-free"   | []                 | ["mustard"]
  nut_free       | "nut-free"       | ["nf"]             | ["nut", "nuts"]
  peanut_free    | "peanut-free"    | []                 | ["peanut", "peanuts"]
  sesame_free    | "sesame-free"    | []                 | ["sesame"]
  shellfish_free | "shellfish-free" | []                 | ["shellfish"]
  soy_free       | "soy-free"       | []                 | ["soy", "soya"]
  sulphite_free  | "sulphite-free"  | []                 | ["sulphite", "sulphites", "sulfite", "sulfites"]
  tree_nut_free  | "tree-nut-free"  | []                 | ["tree nut", "tree nuts"]
}

pub table rules_out(diet: Diet, substance: Substance) -> Bool {
  :vegan or :vegetarian or :pescatarian    | :meat                     => true
  :vegan or :vegetarian or :fish_free      | :fish                     => true
  :vegan or :vegetarian or :shellfish_free | :crustaceans or :molluscs => true
  :vegan or :dairy_free                    | :milk                     => true
  :vegan or :egg_free                      | :eggs                     => true
  :vegan                                   | :other_animal_products    => true
  :nut_free or :peanut_free                | :peanuts                  => true
  :nut_free or :tree_nut_free              | :tree_nuts                => true
  :alcohol_free                            | :alcohol                  => true
  :celery_free                             | :celery                   => true
  :gluten_free                             | :gluten                   => true
  :lupin_free                              | :lupin                    => true
  :mustard_free                            | :mustard                  => true
  :sesame_free                             | :sesame                   => true
  :soy_free                                | :soy                      => true
  :sulphite_free                           | :sulphites                => true
  _                                        | _                         => false
}

// A diet that ruled nothing out would be confirmed for any dish.
claim every diet: Diet { Substance.all.any(substance => rules_out(diet, substance)) }

claim every substance: Substance {
  if rules_out(:vegetarian, substance) { rules_out(:vegan, substance) }
}
