expect Substance.named("Tree Nuts") == :tree_nuts

// A supplier's "nuts" may or may not take in peanuts.
expect Substance.named("nuts") is none

fn ruled_out(diet: Diet) -> Text {
  Substance.all.filter(each => rules_out(diet, each)).map(each => each.words).join(", ")
}

test "each diet rules out what a guest would expect" {
  expect Diet.all.map(diet => "{diet.title}: {ruled_out(diet)}").join("\n") == """
    vegan: crustaceans, eggs, fish, meat, milk, molluscs, other animal products
    vegetarian: crustaceans, fish, meat, molluscs
    pescatarian: meat
    alcohol-free: alcohol
    celery-free: celery
    dairy-free: milk
    egg-free: eggs
    fish-free: fish
    gluten-free: gluten
    lupin-free: lupin
    mustard-free: mustard
    nut-free: peanuts, tree nuts
    peanut-free: peanuts
    sesame-free: sesame
    shellfish-free: crustaceans, molluscs
    soy-free: soy
    sulphite-free: sulphites
    tree-nut-free: tree nuts
    """
}
