// The kitchen's records, and what they say about one item. An item is a recipe or something that's
// bought. If it's neither, nothing is known about it.
import ./diets { Substance }
import ./matching { DishNames }
import ./names { Key }
import ./standards { Allowance, Standard }

// One ingredient of a recipe, and what this recipe allows in its place.
pub data Line { ingredient: Key, substitutes: List<Key> = [] }

pub data Recipe { lines: List<Line> }

// What one supplier says about an ingredient, and what may be delivered in its place.
pub data Product {
  supplier: Text,
  contains: List<Substance> = [],
  may_contain: List<Substance> = [],
  free_from: List<Substance> = [],
  substitutes: List<Key> = [],
}

pub data Kitchen {
  recipes: Map<Key, Recipe> = Map(),
  products: Map<Key, List<Product>> = Map(),  // Any of an ingredient's suppliers may deliver it.
  dishes: DishNames = DishNames(),
  spellings: Map<Key, Text> = Map(),
}

// Returns the name's key, and keeps its first spelling for the report.
pub fn Kitchen.remember(edit self, name: Str) -> Key {
  key = names.key(name)
  if not @spellings.has(key) { @spellings[key] = name }
  key
}

pub fn Kitchen.spelling(self, item: Key) -> Str {
  @spellings.get(item) else panic("every name in the records is remembered")
}

pub type Statement = contains | may_contain | free_from | nothing

// If a supplier says two things about a substance, the warning is the one that counts.
pub fn Product.statement(self, substance: Substance) -> Statement {
  if @contains.has(substance) { return :contains }
  if @may_contain.has(substance) { return :may_contain }
  if @free_from.has(substance) { :free_from } else { :nothing }
}

table matters(statement: Statement, allowance: Allowance) -> Bool {
  _            | :any_amount => false
  :may_contain | :traces     => false
  _            | _           => true
}

// The substances about which the supplier makes this statement, where it matters to the standard.
pub fn Product.stated(self, statement: Statement, standard: Standard) -> List<Substance> {
  Substance.all.filter(
    each => matters(statement, standard.allowance(each)) and @statement(each) == statement
  )
}

pub type Verdict = confirmed | unknown | contradicted

// Some supplier says that the item contains, or may contain, more than the standard allows.
pub spec fn Kitchen.warns(self, item: Key, standard: Standard) -> Bool {
  @products.get(item) is some(products) and any product in products {
    any substance: Substance {
      match standard.allowance(substance) {
        :no_trace => product.contains.has(substance) or product.may_contain.has(substance)
        :traces => product.contains.has(substance)
        :any_amount => false
      }
    }
  }
}

// The item is a recipe that lists its ingredients, or has a supplier. Each of its suppliers says
// that it's free from all that the standard limits, or else warns of traces that it allows.
pub spec fn Kitchen.is_documented(self, item: Key, standard: Standard) -> Bool {
  if @products.get(item) is some(products) {
    products.size > 0 and every product in products {
      every substance: Substance {
        match standard.allowance(substance) {
          :no_trace => product.free_from.has(substance)
          :traces => product.free_from.has(substance) or product.may_contain.has(substance)
          :any_amount => true
        }
      }
    }
  } else {
    @recipes.get(item) is some(recipe) and recipe.lines.size > 0
  }
}

// Judges the item's own record, and not what goes into it or may replace it.
pub fn Kitchen.own_verdict(self, item: Key, standard: Standard) -> Verdict {
  claim (result == :contradicted) == @warns(item, standard)
  claim (result == :confirmed) == (@is_documented(item, standard) and not @warns(item, standard))

  products = @products.get(item) else {
    return if @has_ingredients(item) { :confirmed } else { :unknown }
  }

  if products.any(
    product => product.says(:contains, standard) or product.says(:may_contain, standard)
  ) {
    return :contradicted
  }

  is_incomplete = products.is_empty() or products.any(product => product.says(:nothing, standard))
  if is_incomplete { :unknown } else { :confirmed }
}

fn Product.says(self, statement: Statement, standard: Standard) -> Bool {
  claim result == any substance: Substance {
    matters(statement, standard.allowance(substance)) and @statement(substance) == statement
  }

  Substance.all.any(
    each => matters(statement, standard.allowance(each)) and @statement(each) == statement
  )
}

// The item is a recipe that lists its ingredients, or has a supplier. Each of its suppliers says
// that it's free from the substance, and gives no warning of it.
pub spec fn Kitchen.is_free_from(self, item: Key, substance: Substance) -> Bool {
  if @products.get(item) is some(products) {
    products.size > 0 and every product in products {
      product.free_from.has(substance)
        and not product.contains.has(substance)
        and not product.may_contain.has(substance)
    }
  } else {
    @recipes.get(item) is some(recipe) and recipe.lines.size > 0
  }
}

// One of the item's suppliers makes this statement. A missing record or an empty recipe is silent.
pub fn Kitchen.states(self, item: Key, statement: Statement, substance: Substance) -> Bool {
  claim result
    == if @products.get(item) is some(listed) and listed.size > 0 {
      any product in listed { product.statement(substance) == statement }
    } else {
      statement == :nothing and not @is_free_from(item, substance)
    }

  products = @products.get(item) else return statement == :nothing and not @has_ingredients(item)
  if products.is_empty() { return statement == :nothing }
  products.any(product => product.statement(substance) == statement)
}

fn Kitchen.has_ingredients(self, item: Key) -> Bool {
  @recipes.get(item) is some(recipe) and not recipe.lines.is_empty()
}

// The records let `used` go into `item`, or take its place.
pub spec fn Kitchen.can_use(self, item: Key, used: Key) -> Bool {
  (@recipes.get(item) is some(recipe)
      and any line in recipe.lines { line.ingredient == used or line.substitutes.has(used) })
    or (@products.get(item) is some(products)
      and any product in products { product.substitutes.has(used) })
}

// The item's ingredients and substitutes, in the order of the records.
pub fn Kitchen.uses(self, item: Key) -> List<Key> {
  claim every used: Key { result.has(used) == @can_use(item, used) }

  var used = List<Key>()
  if @recipes.get(item) is some(recipe) {
    used.append(recipe.lines.flat_map(line => [line.ingredient] + line.substitutes))
  }

  if @products.get(item) is some(products) {
    used.append(products.flat_map(product => product.substitutes))
  }

  used
}
