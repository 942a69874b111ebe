// What all of the generated tests build their inputs from.
pub type Few<T> = List<T> where it.size <= 3
pub type OneOrMore<T> = List<T> where 1 <= it.size <= 3

pub fn pick(choices: [Str], number: u8) -> Text { choices[Int(number) % choices.size] }

pub fn without_repeats<T: Equal + Copy>(values: [T]) -> List<T> {
  var kept = List<T>()
  for value in values { kept.push_unique(value) }
  kept
}
