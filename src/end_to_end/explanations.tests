// How a report shows where a promise is printed, and what contradicts it.
import server/scenarios
import ./tool { add_recipes, audit, card, needs_attention, with_tool }

test "a promise that isn't on the dish says where it is" with scenarios {
  with_tool(() => {
    soup = ("Soup", "<i class=label>V</i>")
    html = card([soup], header: "<h1>A nut-free feast</h1>", after_dishes: "<p>No celery")
    output = audit(html).stdout
    expect output.contains("Soup (line 3): \"nut free\", promised for the whole card\n")
    expect output.contains("\"no celery\" (celery-free), promised for the whole course\n")
  })
}

test "a chain doesn't go round two sauces that stand in for each other" with scenarios {
  with_tool(() => {
    add_recipes("""
      \{ name = "Pot roast", ingredients = ["gravy"] },
      \{ name = "gravy", ingredients = ["flour", "stock"], substitutes.stock = ["white sauce"] },
      \{ name = "white sauce", ingredients = ["stock", "cream"], substitutes.stock = ["gravy"] },
      """)
    html = card([("Pot roast", "<p class=label>GF, DF</p>")])
    expect audit(html) == needs_attention("""
      Labels: 2 contradicted, 0 unknown, 0 confirmed

      Contradicted labels
        Buffet: Pot roast (line 3): "GF" (gluten-free)
          Pot roast > gravy > flour
            Acme says it contains gluten
        Buffet: Pot roast (line 3): "DF" (dairy-free)
          Pot roast > gravy > white sauce (in place of stock) > cream
            Acme says it contains milk
      """)
  })
}
