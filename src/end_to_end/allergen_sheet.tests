// What --allergen-sheet adds to a report.
import server/scenarios { CommandResult, run_command, write_file }
import /src/drawn_allergens
import ./tool { all_clear, audit, card, with_records, with_tool }

test "the sheet gives what each dish contains, may contain and isn't known to lack" with scenarios {
  with_tool(() => {
    html = card([("Torte", ""), ("Cookie", ""), ("Scone", ""), ("Risotto", ""), ("Sorbet", "")])
    expect audit(html, "--allergen-sheet") == all_clear("""
      Labels: 0 contradicted, 0 unknown, 0 confirmed

      Allergen sheet
        Buffet: Torte (line 3)
          contains: eggs, gluten, tree nuts
          may contain: milk, peanuts
        Buffet: Cookie (line 4)
          contains: gluten
          may contain: milk
          unknown: milk, sesame
        Buffet: Scone (line 5)
          contains: gluten
          unknown: celery, crustaceans, eggs, fish, lupin, milk, molluscs, mustard, peanuts, sesame, soy, sulphites, tree nuts
        Buffet: Risotto (line 6)
          contains: milk, soy
        Buffet: Sorbet (line 7)
          none of the 14 allergens
      """)
  })
}

test "each card has its own sheet, and isn't held to another's allergen lists" with scenarios {
  with_tool(() => {
    write_file("lunch.html", card([
      ("Potted prawns", "<p class=allergen-list>Allergens: none</p>"),
      ("Roast beef", ""),
    ]))
    write_file("dinner.html", card([("Roast beef", "<p>Contains celery</p>")]))
    audited = run_command("{with_records} --allergen-sheet lunch.html dinner.html")
    expect audited.exit_code == 1
    expect audited.stdout == """
      lunch.html: needs attention
      Labels: 2 contradicted, 0 unknown, 0 confirmed

      Contradicted labels
        Buffet: Potted prawns (line 3): "Allergens: none" (allergen list)
          Potted prawns > prawns
            Acme says it contains crustaceans
            Acme says it may contain molluscs
          Potted prawns > butter
            Dale says it contains milk
        Buffet: Roast beef (line 4): "" (no allergen list)
          Roast beef > jus > wine
            Acme says it contains sulphites
          Roast beef > jus > celery
            Acme says it contains celery

      Allergen sheet
        Buffet: Potted prawns (line 3)
          contains: crustaceans, milk
          may contain: molluscs
        Buffet: Roast beef (line 4)
          contains: celery, sulphites

      dinner.html: all clear
      Labels: 0 contradicted, 0 unknown, 0 confirmed

      Allergen sheet
        Buffet: Roast beef (line 3)
          contains: celery, sulphites

      """
  })
}

test "the sheet comes last, even for a dish with no recipe, and changes nothing else"
    with scenarios {
  with_tool(() => {
    plain = audit(card([("Pie\x1b", ""), ("Gratin", "V")]), "--diet V")
    section = """

      Allergen sheet
        Buffet: Pie\u{fffd} (line 3)
          unknown: {drawn_allergens.the_14.map(each => each.words).sorted().join(", ")}
        Buffet: Gratin (line 4)
          contains: milk

      """
    expect run_command("{with_records} --diet V card.html --allergen-sheet")
      == CommandResult { exit_code: plain.exit_code, stdout: plain.stdout + section }
  })
}
