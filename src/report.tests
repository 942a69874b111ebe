import ./records
import ./requests { Request }
import ./samples { card_of, sample_kitchen }

fn report_on(dishes: [(Str, Str)], kitchen: Kitchen) -> Text {
  write(kitchen, "card", audit.audit_card(kitchen, card_of(dishes, kitchen)))
}

test "each label is in its section, with the chains behind it" {
  dishes = [("Soup", "Vegan, No nuts"), ("Braise", "DF"), ("Toast", "NF, Halal"), ("Pie", "V")]
  expect report_on(dishes, sample_kitchen()) == """
    card: needs attention
    Labels: 2 contradicted, 3 unknown, 1 confirmed

    Contradicted labels
      Starter: Soup (line 2): "No nuts" (nut-free)
        Soup > herb oil > oil > blend (supplier's substitute)
          Sol says it may contain peanuts
      Starter: Braise (line 3): "DF" (dairy-free)
        Braise > Gratin (in place of leeks) > butter
          Dale says it contains milk

    Unknown labels
      Starter: Toast (line 4): "NF" (nut-free)
        Toast > bread
          Mill says nothing about tree nuts
        Toast > salt
          no recipe or supplier's record has this name
        Toast > spread
          the recipe lists no ingredients
      Starter: Toast (line 4): "Halal"
        this wording isn't one that can be checked
      Starter: Pie (line 5): "V" (vegetarian)
        no recipe matches this dish

    Dishes with no recipe
      Starter: Pie (line 5)

    Confirmed labels
      Starter: Soup (line 2): "Vegan"

    """
}

test "an ingredient that's a substitute too is shown as both" {
  var kitchen = sample_kitchen()
  records.add_recipes(edit kitchen, """
    recipe = [\{ name = "Mash", ingredients = ["oil", "butter"], substitutes.oil = ["butter"] }]
    """)

  expect report_on([("Mash", "DF")], kitchen).contains("Mash > butter (also in place of oil)\n")
}

test "a name can't send codes to the terminal" {
  expect report_on([("Pie\x1b[2J", "")], Kitchen {}).contains("Starter: Pie\u{fffd}[2J (line 2)")
}

test "a course without an option says what's in each dish's way" {
  kitchen = sample_kitchen()
  card = card_of([("Soup", ""), ("Gratin", ""), ("Toast", "")], kitchen)
  requests = [Request { diets: [:dairy_free, :nut_free] }, Request { diets: [:vegetarian] }]
  expect write(kitchen, "card", audit.audit_card(kitchen, card, requests)) == """
    card: needs attention
    Labels: 0 contradicted, 0 unknown, 0 confirmed

    Courses without a documented option
      Starter (line 1): dairy-free + nut-free
        Soup can't be called nut-free
          Soup > herb oil > oil > blend (supplier's substitute)
            Sol says it may contain peanuts
        Gratin can't be called dairy-free
          Gratin > butter
            Dale says it contains milk
        Toast isn't known to be dairy-free
          Toast > bread
            Mill says nothing about milk
          Toast > salt
            no recipe or supplier's record has this name
          Toast > spread
            the recipe lists no ingredients
        Toast isn't known to be nut-free
          Toast > bread
            Mill says nothing about tree nuts
          Toast > salt
            no recipe or supplier's record has this name
          Toast > spread
            the recipe lists no ingredients

    Documented options
      Starter (line 1): vegetarian
        Soup
        Gratin

    """
}

test "a warning that gets in by two chains is shown by both" {
  var kitchen = sample_kitchen()
  records.add_recipes(
    edit kitchen,
    "recipe = [\{ name = 'Pie', ingredients = ['Gratin', 'butter'] }]",
  )
  expect report_on([("Pie", "DF")], kitchen).ends_with("""
    "DF" (dairy-free)
        Pie > butter
          Dale says it contains milk
        Pie > Gratin > butter
          Dale says it contains milk

    """)
}
