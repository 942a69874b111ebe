// What's reported for text and pictures that are marked as labels.
import server/scenarios
import ./tool { all_clear, audit, card, needs_attention, with_tool }

test "the first promise that a label lists is traced to its ingredient" with scenarios {
  with_tool(() => {
    audited = audit(card([("Brownie", "<span class=label>Gluten and dairy free</span>")]))
    expect audited == needs_attention("""
      Labels: 1 contradicted, 0 unknown, 1 confirmed

      Contradicted labels
        Buffet: Brownie (line 3): "Gluten free"
          Brownie > flour
            Acme says it contains gluten

      Confirmed labels
        Buffet: Brownie (line 3): "dairy free"
      """)
  })
}

test "every promise that a label lists is checked, and any other word is unknown" with scenarios {
  with_tool(() => {
    text =
      "<span class=label>gluten &amp; dairy free</span> <span class=label>no soya, halal</span>"
    expect audit(card([("Brownie", text)])) == needs_attention("""
      Labels: 1 contradicted, 1 unknown, 2 confirmed

      Contradicted labels
        Buffet: Brownie (line 3): "gluten free"
          Brownie > flour
            Acme says it contains gluten

      Unknown labels
        Buffet: Brownie (line 3): "halal"
          this wording isn't one that can be checked

      Confirmed labels
        Buffet: Brownie (line 3): "dairy free"
        Buffet: Brownie (line 3): "no soya" (soy-free)
      """)
  })
}

test "\"suitable for:\" and \"free of\" work in a label, and not after \"not\"" with scenarios {
  with_tool(() => {
    text = """
      <span class="label"><img src="leaf.png" alt=""> Suitable for: vegetarians</span> <span class="label">Free of dairy</span>
      <p>Not suitable for: vegans. Not free of nuts.
      """
    expect audit(card([("Brownie", text)])) == all_clear("""
      Labels: 0 contradicted, 0 unknown, 2 confirmed

      Confirmed labels
        Buffet: Brownie (line 3): "Suitable for vegetarians" (vegetarian)
        Buffet: Brownie (line 3): "Free of dairy" (dairy-free)
      """)
  })
}

test "short forms side by side in a label are each checked" with scenarios {
  with_tool(() => {
    icons = "<img src=v.png alt=V><img src=gf.png alt=GF>"
    audited =
      audit(card([("Brownie", "<span class=label>{icons}</span> <span class=label>DF NF</span>")]))
    expect audited == needs_attention("""
      Labels: 2 contradicted, 0 unknown, 2 confirmed

      Contradicted labels
        Buffet: Brownie (line 3): "GF" (gluten-free)
          Brownie > flour
            Acme says it contains gluten
        Buffet: Brownie (line 3): "NF" (nut-free)
          Brownie > praline > almonds
            Acme says it contains tree nuts

      Confirmed labels
        Buffet: Brownie (line 3): "V" (vegetarian)
        Buffet: Brownie (line 3): "DF" (dairy-free)
      """)
  })
}

test "an unknown label still shows what contradicts its words" with scenarios {
  with_tool(() => {
    audited = audit(card([("Brownie", "<span class=\"label\">No nuts*</span>")]))
    expect audited == needs_attention("""
      Labels: 1 contradicted, 1 unknown, 0 confirmed

      Contradicted labels
        Buffet: Brownie (line 3): "no nuts" (nut-free)
          Brownie > praline > almonds
            Acme says it contains tree nuts

      Unknown labels
        Buffet: Brownie (line 3): "No nuts*"
          this wording isn't one that can be checked
      """)
  })
}

test "a label's further promises come after its others, and it stays unknown" with scenarios {
  with_tool(() => {
    text = "<span class=label>Dairy free on request, V</span> <span class=label>Not vegan</span>"
    expect audit(card([("Brownie", text)])) == needs_attention("""
      Labels: 0 contradicted, 2 unknown, 2 confirmed

      Unknown labels
        Buffet: Brownie (line 3): "Dairy free on request"
          this wording isn't one that can be checked
        Buffet: Brownie (line 3): "Not vegan"
          this wording isn't one that can be checked

      Confirmed labels
        Buffet: Brownie (line 3): "V" (vegetarian)
        Buffet: Brownie (line 3): "dairy free"
      """)
  })
}

test "a picture with no alt makes its label unknown, even beside a known wording" with scenarios {
  with_tool(() => {
    audited = audit(card([("Brownie", "<span class=\"label\"><img src=\"halal.png\"> V</span>")]))
    expect audited == needs_attention("""
      Labels: 0 contradicted, 1 unknown, 1 confirmed

      Unknown labels
        Buffet: Brownie (line 3): ""
          this wording isn't one that can be checked

      Confirmed labels
        Buffet: Brownie (line 3): "V" (vegetarian)
      """)
  })
}

test "an icon that a style sheet draws is unknown in a label or an allergen list" with scenarios {
  with_tool(() => {
    html = card([
      ("Tart", "<p class=label>GF <i class=icon-nut-free></i></p><p class=allergen-list>Nuts</p>"),
      (
        "Tart",
        "<p class=label><i class=icon-leaf aria-hidden=true></i> VG</p><p class=allergen-list><span class=icon-cross></span> Nuts</p>",
      ),
      (
        "Tart",
        "<p class=label><span></span>DF<span class=gap> </span></p><p class=allergen-list>Nuts<span class=no-promise></span></p>",
      ),
    ])
    expect audit(html) == needs_attention("""
      Labels: 0 contradicted, 2 unknown, 5 confirmed

      Unknown labels
        Buffet: Tart (line 3): ""
          this wording isn't one that can be checked
        Buffet: Tart (line 4): "Nuts" (allergen list)
          this wording isn't one that can be checked

      Confirmed labels
        Buffet: Tart (line 3): "GF" (gluten-free)
        Buffet: Tart (line 3): "Nuts" (allergen list)
        Buffet: Tart (line 4): "VG" (vegan)
        Buffet: Tart (line 5): "DF" (dairy-free)
        Buffet: Tart (line 5): "Nuts" (allergen list)
      """)
  })
}
