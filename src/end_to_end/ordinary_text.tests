// What's reported for promises that aren't marked as labels.
import server/scenarios
import ./tool { all_clear, audit, card, needs_attention, with_tool }

test "every promise that a description lists is checked" with scenarios {
  with_tool(() => {
    expect audit(card([("Brownie", "No dairy or nuts")])) == needs_attention("""
      Labels: 1 contradicted, 0 unknown, 1 confirmed

      Contradicted labels
        Buffet: Brownie (line 3): "no nuts" (nut-free)
          Brownie > praline > almonds
            Acme says it contains tree nuts

      Confirmed labels
        Buffet: Brownie (line 3): "no dairy" (dairy-free)
      """)
  })
}

test "a dish's name can list promises" with scenarios {
  with_tool(() => {
    expect audit(card([("Gluten- and dairy-free brownie", "")])) == needs_attention("""
      Labels: 1 contradicted, 0 unknown, 1 confirmed

      Contradicted labels
        Buffet: Gluten- and dairy-free brownie (line 3): "gluten free"
          Brownie > flour
            Acme says it contains gluten

      Confirmed labels
        Buffet: Gluten- and dairy-free brownie (line 3): "dairy free"
      """)
  })
}

test "a list can name who a dish is suitable for" with scenarios {
  with_tool(() => {
    audited = audit(card([("Brownie", "Suitable for vegetarians and vegans")]))
    expect audited == needs_attention("""
      Labels: 1 contradicted, 0 unknown, 1 confirmed

      Contradicted labels
        Buffet: Brownie (line 3): "suitable for vegans" (vegan)
          Brownie > eggs
            Acme says it contains eggs

      Confirmed labels
        Buffet: Brownie (line 3): "suitable for vegetarians" (vegetarian)
      """)
  })
}

test "a list for the whole card goes on past a word that isn't known" with scenarios {
  with_tool(() => {
    footer = "<p>Everything is free from sesame, wheat, tree nuts, and fish.</p>"
    expect audit(card([("Brownie", "")], footer: footer)) == needs_attention("""
      Labels: 1 contradicted, 0 unknown, 2 confirmed

      Contradicted labels
        Buffet: Brownie (line 3): "free from tree nuts" (tree-nut-free), promised for the whole card
          Brownie > praline > almonds
            Acme says it contains tree nuts

      Confirmed labels
        Buffet: Brownie (line 3): "free from sesame" (sesame-free), promised for the whole card
        Buffet: Brownie (line 3): "free from fish" (fish-free), promised for the whole card
      """)
  })
}

test "a list isn't canceled by a \"not\" that's about something else" with scenarios {
  with_tool(() => {
    expect audit(card([("Fudge", "<p>Not spicy, soya/mustard free</p>")])) == needs_attention("""
      Labels: 0 contradicted, 1 unknown, 1 confirmed

      Unknown labels
        Buffet: Fudge (line 3): "soya free" (soy-free)
          Fudge > treacle
            Acme says nothing about soy

      Confirmed labels
        Buffet: Fudge (line 3): "mustard free"
      """)
  })
}

test "text that only looks like a list of promises is all clear" with scenarios {
  with_tool(() => {
    text = "Toasted nuts, free-range egg. Not suitable for vegetarians or vegans. No dairy; eggs and nuts from local farms."
    expect audit(card([("Brownie", text)])) == all_clear("""
      Labels: 0 contradicted, 0 unknown, 1 confirmed

      Confirmed labels
        Buffet: Brownie (line 3): "no dairy" (dairy-free)
      """)
  })
}

test "an ingredient just before a promise is taken for one, unless it's marked" with scenarios {
  with_tool(() => {
    text =
      "<span class=no-promise>Candied nuts</span>, dairy-free cream. Whipped egg, soya-free sauce."
    expect audit(card([("Brownie", text)])) == needs_attention("""
      Labels: 1 contradicted, 0 unknown, 2 confirmed

      Contradicted labels
        Buffet: Brownie (line 3): "egg free"
          Brownie > eggs
            Acme says it contains eggs

      Confirmed labels
        Buffet: Brownie (line 3): "dairy free"
        Buffet: Brownie (line 3): "soya free" (soy-free)
      """)
  })
}

test "a colon after \"free from\" doesn't hide the list" with scenarios {
  with_tool(() => {
    expect audit(card([("Brownie", "<b>Free from:</b> dairy, nuts")])) == needs_attention("""
      Labels: 1 contradicted, 0 unknown, 1 confirmed

      Contradicted labels
        Buffet: Brownie (line 3): "free from nuts" (nut-free)
          Brownie > praline > almonds
            Acme says it contains tree nuts

      Confirmed labels
        Buffet: Brownie (line 3): "free from dairy" (dairy-free)
      """)
  })
}

test "\"does not contain\", \"free of\" and \"nor\" make promises" with scenarios {
  with_tool(() => {
    text = "Does not contain dairy or nuts. Free of egg. No soy nor gluten. Doesn't contain sesame."
    expect audit(card([("Brownie", text)])) == needs_attention("""
      Labels: 3 contradicted, 0 unknown, 3 confirmed

      Contradicted labels
        Buffet: Brownie (line 3): "does not contain nuts" (nut-free)
          Brownie > praline > almonds
            Acme says it contains tree nuts
        Buffet: Brownie (line 3): "free of egg" (egg-free)
          Brownie > eggs
            Acme says it contains eggs
        Buffet: Brownie (line 3): "no gluten" (gluten-free)
          Brownie > flour
            Acme says it contains gluten

      Confirmed labels
        Buffet: Brownie (line 3): "does not contain dairy" (dairy-free)
        Buffet: Brownie (line 3): "no soy" (soy-free)
        Buffet: Brownie (line 3): "doesn't contain sesame" (sesame-free)
      """)
  })
}

test "a promise is checked despite a raised footnote or an \"any\"" with scenarios {
  with_tool(() => {
    html = card([
      ("Tart", "<p>No dairy<sup>1</sup> or nuts<sup>2</sup></p>"),
      ("Tart", "<p>Nut<sup>1</sup>-free</p>"),
      ("Tart", "<p>Served warm<sup>NF</sup></p>"),
      ("Tart", "<p>Does not contain any nuts</p>"),
      ("Tart", "<p class=label>Without any dairy or nuts</p>"),
    ])
    expect audit(html) == needs_attention("""
      Labels: 5 contradicted, 0 unknown, 2 confirmed

      Contradicted labels
        Buffet: Tart (line 3): "no nuts" (nut-free)
          Tart > almonds
            Acme says it contains tree nuts
        Buffet: Tart (line 4): "nut free"
          Tart > almonds
            Acme says it contains tree nuts
        Buffet: Tart (line 5): "nf" (nut-free)
          Tart > almonds
            Acme says it contains tree nuts
        Buffet: Tart (line 6): "does not contain any nuts" (nut-free)
          Tart > almonds
            Acme says it contains tree nuts
        Buffet: Tart (line 7): "Without any nuts" (nut-free)
          Tart > almonds
            Acme says it contains tree nuts

      Confirmed labels
        Buffet: Tart (line 3): "no dairy" (dairy-free)
        Buffet: Tart (line 7): "Without any dairy" (dairy-free)
      """)
  })
}

test "a promise after a comment that a browser has ended is checked" with scenarios {
  with_tool(() => {
    text = "<!--> <p>Nut free</p> <!---> <p>Dairy free</p> <!-- <p>Gluten free</p> -->"
    audited = audit(card([("Brownie", text)], header: "<!-- proof 2\n--!>\n"))
    expect audited == needs_attention("""
      Labels: 1 contradicted, 0 unknown, 1 confirmed

      Contradicted labels
        Buffet: Brownie (line 5): "nut free"
          Brownie > praline > almonds
            Acme says it contains tree nuts

      Confirmed labels
        Buffet: Brownie (line 5): "dairy free"
      """)
  })
}
