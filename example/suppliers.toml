[[product]]
ingredient = "tomatoes"
supplier = "Hill Farm"
free_from = ["everything else"]

[[product]]
ingredient = "basil"
supplier = "Hill Farm"
free_from = ["everything else"]

[[product]]
ingredient = "lemons"
supplier = "Hill Farm"
free_from = ["everything else"]

[[product]]
ingredient = "sugar"
supplier = "Pantry Direct"
free_from = ["everything else"]

[[product]]
ingredient = "glucose syrup"
supplier = "Pantry Direct"
free_from = ["peanuts", "tree nuts"]

[[product]]
ingredient = "olive oil"
supplier = "Sol Oils"
free_from = ["everything else"]
substitutes = ["blended oil"]

[[product]]
ingredient = "blended oil"
supplier = "Sol Oils"
may_contain = ["peanuts"]
free_from = ["everything else"]
