// What's reported for a dish's allergen list.
import server/scenarios
import ./tool { all_clear, audit, card, needs_attention, with_tool }

test "a complete allergen list is confirmed, after the dish's labels" with scenarios {
  with_tool(() => {
    html = card([
      (
        "Roast beef",
        "<p class=allergen-list><b>Allergens:</b>  CELERY/Sulfites. May contain: none <span class=no-promise>Please ask us.</span></p><span class=label>GF</span>",
      ),
      (
        "Potted prawns",
        "<p class=allergen-list><img alt=shellfish><img alt=milk><img alt=''><img alt=lupin></p>",
      ),
      ("Sorbet", ""),
    ])
    expect audit(html) == all_clear("""
      Labels: 0 contradicted, 0 unknown, 4 confirmed

      Confirmed labels
        Buffet: Roast beef (line 3): "GF" (gluten-free)
        Buffet: Roast beef (line 3): "Allergens: CELERY/Sulfites. May contain: none" (allergen list)
        Buffet: Potted prawns (line 4): "shellfish milk lupin" (allergen list)
        Buffet: Sorbet (line 5): "" (no allergen list)
      """)
  })
}

test "an allergen list is contradicted by what it leaves out or understates" with scenarios {
  with_tool(() => {
    html = card([
      ("Caesar salad", "<p class=allergen-list>Contains: egg, mustard</p>"),
      ("Risotto", "<p class=allergen-list>May contain dairy or soya</p>"),
      (
        "Torte",
        "<p class=allergen-list>Contains gluten, eggs and nuts. May contain traces of milk.</p>",
      ),
    ])
    expect audit(html) == needs_attention("""
      Labels: 3 contradicted, 0 unknown, 0 confirmed

      Contradicted labels
        Buffet: Caesar salad (line 3): "Contains: egg, mustard" (allergen list)
          Caesar salad > dressing > anchovies
            Acme says it contains fish
            Acme says it may contain crustaceans
          Caesar salad > dressing > dijon
            Acme says it contains sulphites
        Buffet: Risotto (line 4): "May contain dairy or soya" (allergen list)
          Risotto > butter (in place of rice oil)
            Dale says it contains milk
          Risotto > rice oil > soya oil (supplier's substitute)
            Sol says it contains soy
        Buffet: Torte (line 5): "Contains gluten, eggs and nuts. May contain traces of milk." (allergen list)
          Torte > nougat > hazelnuts
            Acme says it may contain peanuts
      """)
  })
}

test "an allergen list is unknown for a gap, its wording or a missing recipe" with scenarios {
  with_tool(() => {
    html = card([
      ("Cookie", "<p class=allergen-list>Contains gluten. May contain milk.</p>"),
      ("Scone", "<p class=allergen-list>Contains wheat</p>"),
      ("Sorbet", "<p class=allergen-list>Nuts: none</p>"),
      ("Risotto", "<p class=allergen-list>milk, soy <img src=a.png></p>"),
      ("Trifle", "<p class=allergen-list>Contains milk</p>"),
    ])
    expect audit(html) == needs_attention("""
      Labels: 1 contradicted, 4 unknown, 0 confirmed

      Contradicted labels
        Buffet: Scone (line 4): "Contains wheat" (allergen list)
          Scone > flour
            Acme says it contains gluten

      Unknown labels
        Buffet: Cookie (line 3): "Contains gluten. May contain milk." (allergen list)
          Cookie > syrup
            Pantry says nothing about milk, sesame
        Buffet: Sorbet (line 5): "Nuts: none" (allergen list)
          this wording isn't one that can be checked
        Buffet: Risotto (line 6): "milk, soy" (allergen list)
          this wording isn't one that can be checked
        Buffet: Trifle (line 7): "Contains milk" (allergen list)
          no recipe matches this dish

      Dishes with no recipe
        Buffet: Trifle (line 7)
      """)
  })
}

test "\"may contain allergens\" lists what follows as possible" with scenarios {
  with_tool(() => {
    html = card([
      ("Risotto", "<p class=allergen-list>Contains soy. May contain allergens: milk</p>"),
      (
        "Torte",
        "<p class=allergen-list>Allergens: gluten, egg, nuts. May contain allergens: milk, peanuts</p>",
      ),
    ])
    expect audit(html) == needs_attention("""
      Labels: 1 contradicted, 0 unknown, 1 confirmed

      Contradicted labels
        Buffet: Risotto (line 3): "Contains soy. May contain allergens: milk" (allergen list)
          Risotto > butter (in place of rice oil)
            Dale says it contains milk

      Confirmed labels
        Buffet: Torte (line 4): "Allergens: gluten, egg, nuts. May contain allergens: milk, peanuts" (allergen list)
      """)
  })
}

test "an allergen list isn't understood if a warning of traces comes last" with scenarios {
  with_tool(() => {
    html = card([
      ("Tart", "<p class=allergen-list>Nuts (may contain)</p>"),
      ("Tart", "<p class=allergen-list>Nuts (traces of), egg</p>"),
      ("Tart", "<p class=allergen-list>Egg, nuts: may contain.</p>"),
      ("Tart", "<p class=allergen-list>Egg (may contain)</p>"),
      ("Tart", "<p class=allergen-list>Allergens: contains nuts (may contain traces of egg)</p>"),
    ])
    expect audit(html) == needs_attention("""
      Labels: 1 contradicted, 3 unknown, 1 confirmed

      Contradicted labels
        Buffet: Tart (line 6): "Egg (may contain)" (allergen list)
          Tart > almonds
            Acme says it contains tree nuts

      Unknown labels
        Buffet: Tart (line 3): "Nuts (may contain)" (allergen list)
          this wording isn't one that can be checked
        Buffet: Tart (line 4): "Nuts (traces of), egg" (allergen list)
          this wording isn't one that can be checked
        Buffet: Tart (line 5): "Egg, nuts: may contain." (allergen list)
          this wording isn't one that can be checked

      Confirmed labels
        Buffet: Tart (line 7): "Allergens: contains nuts (may contain traces of egg)" (allergen list)
      """)
  })
}

test "allergens that only tags set apart are each listed" with scenarios {
  with_tool(() => {
    html = card([
      ("Flan", "<p class=allergen-list><span>Milk</span><span>Soy</span></p>"),
      ("Flan", "<p class=allergen-list><b>M</b>ilk, <b>s</b>oy</p>"),
      ("Flan", "<p class=allergen-list><span>Milk</span><span>Egg</span></p>"),
    ])
    expect audit(html) == needs_attention("""
      Labels: 1 contradicted, 0 unknown, 2 confirmed

      Contradicted labels
        Buffet: Flan (line 5): "Milk Egg" (allergen list)
          Flan > tofu
            Acme says it contains soy

      Confirmed labels
        Buffet: Flan (line 3): "Milk Soy" (allergen list)
        Buffet: Flan (line 4): "Milk, soy" (allergen list)
      """)
  })
}

test "the promises in and beside an allergen list are checked too" with scenarios {
  with_tool(() => {
    html = card([
      ("Torte", "<p class=allergen-list>Gluten, eggs, milk, peanuts, tree nuts. NF</p>"),
      (
        "Sorbet",
        "<p>Contains neither dairy nor nuts. Free from:- gluten</p><p class=allergen-list>None</p>",
      ),
    ])
    expect audit(html) == needs_attention("""
      Labels: 1 contradicted, 1 unknown, 4 confirmed

      Contradicted labels
        Buffet: Torte (line 3): "nf" (nut-free)
          Torte > nougat > hazelnuts
            Acme says it contains tree nuts
            Acme says it may contain peanuts

      Unknown labels
        Buffet: Torte (line 3): "Gluten, eggs, milk, peanuts, tree nuts. NF" (allergen list)
          this wording isn't one that can be checked

      Confirmed labels
        Buffet: Sorbet (line 4): "contains neither dairy" (dairy-free)
        Buffet: Sorbet (line 4): "contains neither nuts" (nut-free)
        Buffet: Sorbet (line 4): "free from gluten" (gluten-free)
        Buffet: Sorbet (line 4): "None" (allergen list)
      """)
  })
}
