[[recipe]]
name = "Tomato soup"
printed_as = ["Roast tomato soup"]
ingredients = ["tomatoes", "basil dressing"]

[[recipe]]
name = "basil dressing"
ingredients = ["basil", "olive oil"]

[[recipe]]
name = "Lemon sorbet"
ingredients = ["lemons", "sugar"]
substitutes = { sugar = ["glucose syrup"] }
