// What a dish is held to, and how much of each substance that allows.
import ./allergens { AllergenList, is_allergen }
import ./diets { Diet, Substance, rules_out }

pub type Standard = diet(Diet) | allergen_list(AllergenList)

// `traces` allows a supplier's "may contain", but not its "contains".
pub type Allowance = no_trace | traces | any_amount

pub fn Standard.allowance(self, substance: Substance) -> Allowance {
  claim if self is :diet(diet) {
    result == if rules_out(diet, substance) { :no_trace } else { :any_amount }
  }

  claim if self is :allergen_list(list) {
    is_limited = is_allergen(substance) and not list.contained.has(substance)
    (result == :no_trace) == (is_limited and not list.possible.has(substance))
      and (result == :traces) == (is_limited and list.possible.has(substance))
  }

  match self {
    :diet(diet) => if rules_out(diet, substance) { :no_trace } else { :any_amount }
    :allergen_list(list) => {
      if not is_allergen(substance) or list.contained.has(substance) { return :any_amount }
      if list.possible.has(substance) { :traces } else { :no_trace }
    }
  }
}
