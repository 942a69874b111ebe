// Which recipe a dish is checked against, when its name has marked words or notes.
import server/scenarios
import ./tool { add_recipes, all_clear, audit, card, needs_attention, refused, with_tool }

test "a dish isn't taken for another because part of its name is marked" with scenarios {
  with_tool(() => {
    add_recipes("\{ name = 'Vegan soup', ingredients = ['leeks', 'oil'] }")
    expect audit(card([("<i class=label>Vegan</i> soup", "<i class=label>No nuts</i>")]))
      == refused(
        "card.html: line 3: this dish could be Soup or Vegan soup, since part of its name is marked"
      )
  })
}

test "a card is refused if what's left of a marked name could be two recipes" with scenarios {
  with_tool(() => {
    add_recipes("\{ name = 'Vegan risotto', ingredients = ['rice'] }")
    expect audit(card([("<i class=label>Vegan</i> risotto (GF)", "")])) == refused(
      "card.html: line 3: this dish could be Risotto or Vegan risotto, since part of its name is marked"
    )
  })
}

type NameWord = plain | label | no_promise

// Each of `recipes` is made from a number, whose bits say which of the words its name has.
test "a dish gets a recipe just when no other one fits its printed name" (
  marks: [NameWord; 4],
  recipes: List<u8>,
) with scenarios {
  words = ["Vegan", "DF", "leek", "stew"]
  var printed = List<Text>(), required = 0
  for at, mark in marks {
    printed.push(match mark {
      :plain => words[at]
      :label => "<i class=label>{words[at]}</i>"
      :no_promise => "<i class=no-promise>{words[at]}</i>"
    })

    if mark == :plain { required |= 1 << at }
  }

  var entries = List<Text>(), fitting = List<Text>()
  for bits in Set.of(recipes.map(number => 1 + Int(number) % 15)) {
    name = [0, 1, 2, 3].filter(at => ((bits >> at) & 1) == 1).map(at => words[at]).join(" ")
    entries.push("\{ name = '{name}', ingredients = ['blend'] },")
    if (bits & required) == required { fitting.push(name) }
  }

  with_tool(() => {
    add_recipes(entries.join(""))
    run = audit(card([(printed.join(" "), "<i class=label>No nuts</i>")]))
    match fitting {
      [] => expect not run.stdout.contains(" > blend") and run.exit_code != 0
      [name] => expect run.stdout.contains("\n    {name} > blend\n")
      else => expect run.exit_code == 2 and run.stderr.contains("this dish could be")
    }
  })
}

test "a dish whose name ends in notes is checked for what they promise" with scenarios {
  with_tool(() => {
    add_recipes("\{ name = 'Tomato soup', ingredients = ['celery', 'nougat'] }")
    expect audit(card([("Brownie (GF)", ""), ("Tomato soup (VG) [NF]", "")])) == needs_attention("""
      Labels: 2 contradicted, 0 unknown, 1 confirmed

      Contradicted labels
        Buffet: Brownie (GF) (line 3): "gf" (gluten-free)
          Brownie > flour
            Acme says it contains gluten
        Buffet: Tomato soup (VG) [NF] (line 4): "nf" (nut-free)
          Tomato soup > nougat > hazelnuts
            Acme says it contains tree nuts
            Acme says it may contain peanuts

      Confirmed labels
        Buffet: Tomato soup (VG) [NF] (line 4): "vg" (vegan)
      """)
  })
}

test "a dish with notes is checked for its allergen list, its course and the sheet" with scenarios {
  with_tool(() => {
    add_recipes("""
      \{ name = "Sea bass", ingredients = ["anchovies", "butter"] },
      \{ name = "Granita", printed_as = ["Lemon ice"], ingredients = ["lemons"] },
      """)
    html = card([
      ("Sea bass*", "<p class=allergen-list>Contains fish, milk, shellfish</p>"),
      ("Lemon ice(VG, GF) †‡", "<p class=allergen-list>None</p>"),
    ])
    expect audit(html, "--diet vegan --allergen-sheet") == all_clear("""
      Labels: 0 contradicted, 0 unknown, 4 confirmed

      Confirmed labels
        Buffet: Sea bass* (line 3): "Contains fish, milk, shellfish" (allergen list)
        Buffet: Lemon ice(VG, GF) †‡ (line 4): "vg" (vegan)
        Buffet: Lemon ice(VG, GF) †‡ (line 4): "gf" (gluten-free)
        Buffet: Lemon ice(VG, GF) †‡ (line 4): "None" (allergen list)

      Documented options
        Buffet (line 1): vegan
          Lemon ice(VG, GF) †‡

      Allergen sheet
        Buffet: Sea bass* (line 3)
          contains: fish, milk
          may contain: crustaceans
        Buffet: Lemon ice(VG, GF) †‡ (line 4)
          none of the 14 allergens
      """)
  })
}

test "a note that's understood comes off, and is shown with its marked words" with scenarios {
  with_tool(() => {
    html = card([
      ("Sorbet (no dairy or nuts)*", ""),
      ("Sorbet (<span class=no-promise>serves 2</span>)", ""),
      ("Sorbet (<i class=label>GF</i>)", ""),
      ("Sorbet (two scoops) [VG]", ""),
      ("Sorbet ()", ""),
    ])
    expect audit(html, "--diet nut-free") == all_clear("""
      Labels: 0 contradicted, 0 unknown, 4 confirmed

      Confirmed labels
        Buffet: Sorbet (no dairy or nuts)* (line 3): "no dairy" (dairy-free)
        Buffet: Sorbet (no dairy or nuts)* (line 3): "no nuts" (nut-free)
        Buffet: Sorbet (GF) (line 5): "GF" (gluten-free)
        Buffet: Sorbet (two scoops) [VG] (line 6): "vg" (vegan)

      Documented options
        Buffet (line 1): nut-free
          Sorbet (no dairy or nuts)*
          Sorbet (serves 2)
          Sorbet (GF)
          Sorbet (two scoops) [VG]
          Sorbet ()
      """)
  })
}

test "a note that isn't understood stays on, and leaves the dish without a recipe" with scenarios {
  with_tool(() => {
    html = card([
      ("Sorbet (contains nuts)", ""),
      ("Sorbet (with almonds)*", "<p class=label>NF</p>"),
      ("Brownie (GF, halal)", ""),
    ])
    expect audit(html, "--diet nut-free --allergen-sheet") == needs_attention("""
      Labels: 0 contradicted, 2 unknown, 0 confirmed

      Courses without a documented option
        Buffet (line 1): nut-free
          Sorbet (contains nuts) isn't known to be nut-free
            no recipe matches this dish
          Sorbet (with almonds)* isn't known to be nut-free
            no recipe matches this dish
          Brownie (GF, halal) isn't known to be nut-free
            no recipe matches this dish

      Unknown labels
        Buffet: Sorbet (with almonds)* (line 4): "NF" (nut-free)
          no recipe matches this dish
        Buffet: Brownie (GF, halal) (line 5): "gf" (gluten-free)
          no recipe matches this dish

      Dishes with no recipe
        Buffet: Sorbet (contains nuts) (line 3)
        Buffet: Sorbet (with almonds)* (line 4)
        Buffet: Brownie (GF, halal) (line 5)

      Allergen sheet
        Buffet: Sorbet (contains nuts) (line 3)
          unknown: celery, crustaceans, eggs, fish, gluten, lupin, milk, molluscs, mustard, peanuts, sesame, soy, sulphites, tree nuts
        Buffet: Sorbet (with almonds)* (line 4)
          unknown: celery, crustaceans, eggs, fish, gluten, lupin, milk, molluscs, mustard, peanuts, sesame, soy, sulphites, tree nuts
        Buffet: Brownie (GF, halal) (line 5)
          unknown: celery, crustaceans, eggs, fish, gluten, lupin, milk, molluscs, mustard, peanuts, sesame, soy, sulphites, tree nuts
      """)
  })
}

test "a note's unknown words withhold the all-clear, even if they're marked as a label"
    with scenarios {
  with_tool(() => {
    expect audit(card([(each("Sorbet (halal)", "Sorbet (with walnuts)"), "")])).exit_code == 1
    expect audit(card([("Sorbet (<i class=label>halal</i>)", "")])).stdout.contains("1 unknown")
  })
}

test "a bracket stays on mid-name, if it's unclosed, or in an ingredient's name" with scenarios {
  with_tool(() => {
    add_recipes("\{ name = 'Posset', ingredients = ['lemons (GF)'] }")
    audited = audit(card([
      ("Roast (GF) beef", ""),
      ("Sorbet (GF", ""),
      ("Trifle (GF)", ""),
      ("Posset (GF)", ""),
    ]))
    expect audited == needs_attention("""
      Labels: 0 contradicted, 4 unknown, 0 confirmed

      Unknown labels
        Buffet: Roast (GF) beef (line 3): "gf" (gluten-free)
          no recipe matches this dish
        Buffet: Sorbet (GF (line 4): "gf" (gluten-free)
          no recipe matches this dish
        Buffet: Trifle (GF) (line 5): "gf" (gluten-free)
          no recipe matches this dish
        Buffet: Posset (GF) (line 6): "gf" (gluten-free)
          Posset > lemons (GF)
            no recipe or supplier's record has this name

      Dishes with no recipe
        Buffet: Roast (GF) beef (line 3)
        Buffet: Sorbet (GF (line 4)
        Buffet: Trifle (GF) (line 5)
      """)
  })
}

test "a recipe that has the note in its name comes first" with scenarios {
  with_tool(() => {
    add_recipes("\{ name = 'Brownie (GF)', ingredients = ['cocoa', 'almonds'] }")
    expect audit(card([("Brownie (GF)", ""), ("Brownie (GF)*", ""), ("Brownie* (GF)", "")]))
      == needs_attention("""
        Labels: 0 contradicted, 1 unknown, 2 confirmed

        Unknown labels
          Buffet: Brownie* (GF) (line 5): "gf" (gluten-free)
            no recipe matches this dish

        Dishes with no recipe
          Buffet: Brownie* (GF) (line 5)

        Confirmed labels
          Buffet: Brownie (GF) (line 3): "gf" (gluten-free)
          Buffet: Brownie (GF)* (line 4): "gf" (gluten-free)
        """)
  })
}

test "a dish isn't given the plain recipe when one with a note may be meant" with scenarios {
  with_tool(() => {
    add_recipes("\{ name = 'Cookie (GF)', ingredients = ['almonds'] }")
    html = card([
      ("Cookie(GF)", "<p class=label>No nuts</p>"),
      ("Cookie (<img alt=GF>)", "<p class=label>No nuts</p>"),
      ("Cookie ( GF ) (V)", "<p class=label>No nuts</p>"),
      ("Cookie [GF]", "<p class=label>No nuts</p>"),
      ("Cookie (GF, V)", "<p class=label>No nuts</p>"),
      ("Cookie*", "<p class=label>No nuts</p>"),
    ])
    expect audit(html) == needs_attention("""
      Labels: 3 contradicted, 5 unknown, 5 confirmed

      Contradicted labels
        Buffet: Cookie(GF) (line 3): "No nuts" (nut-free)
          Cookie (GF) > almonds
            Acme says it contains tree nuts
        Buffet: Cookie ( GF ) (line 4): "No nuts" (nut-free)
          Cookie (GF) > almonds
            Acme says it contains tree nuts
        Buffet: Cookie ( GF ) (V) (line 5): "No nuts" (nut-free)
          Cookie (GF) > almonds
            Acme says it contains tree nuts

      Unknown labels
        Buffet: Cookie [GF] (line 6): "gf" (gluten-free)
          no recipe matches this dish
        Buffet: Cookie [GF] (line 6): "No nuts" (nut-free)
          no recipe matches this dish
        Buffet: Cookie (GF, V) (line 7): "gf" (gluten-free)
          no recipe matches this dish
        Buffet: Cookie (GF, V) (line 7): "v" (vegetarian)
          no recipe matches this dish
        Buffet: Cookie (GF, V) (line 7): "No nuts" (nut-free)
          no recipe matches this dish

      Dishes with no recipe
        Buffet: Cookie [GF] (line 6)
        Buffet: Cookie (GF, V) (line 7)

      Confirmed labels
        Buffet: Cookie(GF) (line 3): "gf" (gluten-free)
        Buffet: Cookie ( GF ) (line 4): "gf" (gluten-free)
        Buffet: Cookie ( GF ) (V) (line 5): "gf" (gluten-free)
        Buffet: Cookie ( GF ) (V) (line 5): "v" (vegetarian)
        Buffet: Cookie* (line 8): "No nuts" (nut-free)
      """)
  })
}
