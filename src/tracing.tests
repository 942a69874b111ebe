import ./kitchen { Line, Recipe }
import ./names { key }

const safe = Product { supplier: "Verde", free_from: [:peanuts, :tree_nuts] }
const risky = Product { ..safe, may_contain: [:peanuts] }

fn Kitchen.cook(edit self, name: Str, ingredients: [Str]) {
  @recipes[key(name)] = Recipe { lines: ingredients.map(each => Line { ingredient: key(each) }) }
}

fn Kitchen.buy(edit self, name: Str, product: Product, substitutes: [Str] = []) {
  bought = Product { ..product, substitutes: substitutes.map(key) }
  @products.get_or_insert(key(name), []).push(bought)
}

fn chain_texts(findings: [Finding]) -> List<Text> {
  findings.map(finding => finding.chain.map(item => Text(item)).join(" > "))
}

test "a warning and a gap are each traced from the dish" {
  var kitchen = Kitchen {}
  kitchen.cook("soup", ["stock", "pesto"])
  kitchen.cook("pesto", ["basil", "oil"])
  kitchen.buy("basil", safe)
  kitchen.buy("oil", safe, ["blend"])
  kitchen.buy("blend", risky, ["oil"])
  assessment = assess(kitchen, key("soup"), :diet(:nut_free))
  expect assessment.verdict() == :contradicted
  expect chain_texts(assessment.warnings) == ["soup > pesto > oil > blend"]
  expect chain_texts(assessment.gaps) == ["soup > stock"]
}

test "each line of a recipe that brings a warning in is on some chain" {
  var kitchen = Kitchen {}
  kitchen.cook("soup", ["pesto", "croutons", "leeks", "oil", "salsa"])
  kitchen.cook("pesto", ["nuts"])
  kitchen.cook("croutons", ["bread", "pesto"])
  kitchen.cook("salsa", ["leeks"])
  kitchen.buy("nuts", risky)
  kitchen.buy("oil", safe, ["ghee", "nuts"])
  kitchen.buy("ghee", safe, ["oil", "nuts"])
  warnings = assess(kitchen, key("soup"), :diet(:nut_free)).warnings
  expect chain_texts(warnings) == ["soup > pesto > nuts"]
  expect chain_texts(further_chains(kitchen, warnings))
    == ["soup > croutons > pesto > nuts", "soup > oil > nuts"]
}

test "chains that double at each of 60 levels aren't all listed" {
  var kitchen = Kitchen {}
  for depth in 0..60 {
    for side in ["a", "b"] {
      kitchen.cook("{side}{depth}", ["a{depth + 1}", "b{depth + 1}"])
    }
  }

  kitchen.buy("a60", risky)
  expect further_chains(kitchen, assess(kitchen, key("a0"), :diet(:nut_free)).warnings).size
    < 4 * 60
}

test "a warning carries through 20,000 preparations that each use the next twice" {
  var kitchen = Kitchen {}
  for depth in 0..20_000 { kitchen.cook("{depth}", ["{depth + 1}", "{depth + 1}"]) }
  kitchen.buy("20000", risky)
  expect assess(kitchen, key("0"), :diet(:nut_free)).warnings.map(each => each.chain.size)
    == [20_001]
}

test "a circle of 20,000 preparations is left out in linear time" {
  var kitchen = Kitchen {}
  for depth in 1..20_000 { kitchen.cook("{depth}", ["{depth + 1}"]) }
  kitchen.cook("0", ["1", "nuts"])
  kitchen.buy("20000", safe, ["0"])
  kitchen.buy("nuts", risky)
  warnings = assess(kitchen, key("0"), :diet(:nut_free)).warnings
  expect chain_texts(warnings + further_chains(kitchen, warnings)) == ["0 > nuts"]
}

// With so few names, generated records often share items and go round in circles.
type Name = a | b | c | d | e
type Sheet = clear | silent | traces | nutty
type Entry = cooked(List<(Name, Name?)>) | bought(Sheet, Name?) | missing

table product_of(sheet: Sheet) -> Product {
  :clear  => safe
  :silent => Product { supplier: "Verde", free_from: [:peanuts] }
  :traces => risky
  :nutty  => Product { supplier: "Verde", contains: [:tree_nuts] }
}

fn keys(name: Name?) -> List<Key> {
  if name is some(known) { [key(known.name)] } else { [] }
}

// The spec's words, by trying every chain: 0 is confirmed, 1 unknown and 2 contradicted.
fn worst(entries: [Entry; 5], name: Name?, chain: [Name]) -> Int {
  here = name else return 0
  if chain.has(here) { return 0 }
  longer = chain + [here]
  match entries[Int(here)] {
    :missing => 1
    :cooked(lines) => {
      var level = if lines.is_empty() { 1 } else { 0 }
      for other in Name.all {
        if lines.any(((ingredient, substitute)) => ingredient == other or substitute == other) {
          level = max(level, worst(entries, other, longer))
        }
      }

      level
    }
    :bought(:clear, substitute) => worst(entries, substitute, longer)
    :bought(:silent, substitute) => max(1, worst(entries, substitute, longer))
    :bought(:traces | :nutty, _) => 2
  }
}

fn kitchen_of(entries: [Entry; 5]) -> Kitchen {
  var kitchen = Kitchen {}
  for name in Name.all {
    match entries[Int(name)] {
      :missing => {}
      :cooked(lines) => kitchen.recipes[key(name.name)] = Recipe {
        lines: lines.map(line => Line { ingredient: key(line.0.name), substitutes: keys(line.1) }),
      }
      :bought(sheet, substitute) => kitchen.products[key(name.name)] = [
        Product { ..product_of(sheet), substitutes: keys(substitute) },
      ]
    }
  }

  kitchen
}

test "verdicts agree with a model that tries every chain" (entries: [Entry; 5]) {
  kitchen = kitchen_of(entries)
  levels: [Verdict] = [:confirmed, :unknown, :contradicted]
  for name in Name.all {
    expect assess(kitchen, key(name.name), :diet(:nut_free)).verdict()
      == levels[worst(entries, name, [])]
  }
}

test "the chains name a dish's ingredients that bring a warning, unless that takes a circle" (
  entries: [Entry; 5],
) {
  :cooked(lines) = entries[0] else return
  kitchen = kitchen_of(entries)
  warnings = assess(kitchen, key("a"), :diet(:nut_free)).warnings
  shown = warnings + further_chains(kitchen, warnings)
  for (ingredient, _) in lines {
    expect_shown_as_due(
      entries,
      [:a],
      ingredient,
      shown.any(finding => finding.chain[1] == key(ingredient.name)),
    )
  }
}

fn used_by(entry: Entry) -> List<Name> {
  match entry {
    :missing => []
    :cooked(lines) => Name.all.filter(name => lines.any(line => line.0 == name or line.1 == name))
    :bought(_, substitute) => Name.all.filter(name => substitute == name)
  }
}

// This chain, and every way to go on from it without coming back to an item.
fn chains_from(entries: [Entry; 5], chain: [Name]) -> List<List<Name>> {
  onward = used_by(entries[Int(chain[chain.size - 1])]).filter(name => not chain.has(name))
  [copy chain] + onward.flat_map(name => chains_from(entries, chain + [name]))
}

fn shortest(chains: [List<Name>]) -> List<List<Name>> {
  least = chains.map(chain => chain.size).min()
  chains.filter(chain => chain.size == least)
}

// Checks a line of the recipe that the chain ends in. It's shown only if some way through it gets
// to a warning without a repeat. It has to be if that goes for the shortest way, however ties fall.
fn expect_shown_as_due(entries: [Entry; 5], chain: [Name], used: Name, is_shown: Bool) {
  ways_in = chains_from(entries, chain[..1]).filter(way => way.last() == chain.last())
  ways_on = chains_from(entries, [used]).filter(way => {
    entries[Int(way[way.size - 1])] is :bought(:traces | :nutty, _)
  })

  if is_shown {
    expect ways_in.any(way_in => ways_on.any(way_on => are_apart(way_in, way_on)))
  } else {
    expect worst(entries, used, []) < 2
      or shortest(ways_in)
        .any(way_in => shortest(ways_on).any(way_on => not are_apart(way_in, way_on)))
  }
}

fn are_apart(first: [Name], second: [Name]) -> Bool { not first.any(name => second.has(name)) }

test "each warning and each gap gets one chain, and none is shorter" (entries: [Entry; 5]) {
  for dish in Name.all {
    assessment = assess(kitchen_of(entries), key(dish.name), :diet(:nut_free))
    findings = assessment.warnings + assessment.gaps
    chains = chains_from(entries, [dish])
    for finding in findings {
      rivals = chains.filter(chain => key(chain[chain.size - 1].name) == finding.item)
      expect rivals.map(chain => chain.size).min() == finding.chain.size
      expect findings.count(other => other.item == finding.item) == 1
    }
  }
}

test "at any depth, a recipe's line is on a chain just if it brings a warning without a circle" (
  entries: [Entry; 5],
) {
  kitchen = kitchen_of(entries)
  for dish in Name.all {
    warnings = assess(kitchen, key(dish.name), :diet(:nut_free)).warnings
    shown = chain_texts(warnings + further_chains(kitchen, warnings))
    for chain in chains_from(entries, [dish]) {
      recipe = chain[chain.size - 1]
      if entries[Int(recipe)] is not :cooked(_) { continue }
      for used in used_by(entries[Int(recipe)]) {
        is_shown = shown.any(text => text.contains("{recipe.name} > {used.name}"))
        expect_shown_as_due(entries, chain, used, is_shown)
      }
    }
  }
}
