#!/usr/bin/env python3
"""Runs the built program on far more than a hotel has, and compares it with a plain calculation."""
import json
import os
import random
import subprocess

PRODUCTS, RECIPES_PER_LEVEL, LEVELS, DISHES, DEPTH = 20_000, 1_000, 4, 1_000, 20_000
CONFIRMED, UNKNOWN, CONTRADICTED = range(3)

rng = random.Random(1)
verdicts, suppliers, recipes = {}, [], []


def buy(name, verdict, substitutes):
    declaration = ["free_from = ['everything else']", "free_from = ['peanuts']", "may_contain = ['peanuts']"]
    suppliers.append(
        f"[[product]]\ningredient = '{name}'\nsupplier = 'Verde'\n"
        f"{declaration[verdict]}\nsubstitutes = {json.dumps(substitutes)}\n"
    )
    verdicts[name] = max([verdict] + [verdicts[each] for each in substitutes])
    return name


def cook(name, ingredients):
    recipes.append(f"[[recipe]]\nname = '{name}'\ningredients = {json.dumps(ingredients)}\n")
    verdicts[name] = max(verdicts[each] for each in ingredients)
    return name


products = []
for number in range(PRODUCTS):
    [verdict] = rng.choices(range(3), [200, 1, 1])
    substitutes = [rng.choice(products)] if number % 4 == 3 else []
    products.append(buy(f"product {number}", verdict, substitutes))

below = products
for level in range(LEVELS):
    below = [
        cook(f"recipe {level} {number}", rng.sample(below, 2) + rng.sample(products, 6))
        for number in range(RECIPES_PER_LEVEL)
    ]

deepest = buy("satay", CONTRADICTED, [])
for depth in range(DEPTH):
    deepest = cook(f"stock {depth}", [deepest])

dishes = below[:DISHES] + [deepest]
with open("suppliers.toml", "w") as file:
    file.writelines(suppliers)
with open("recipes.toml", "w") as file:
    file.writelines(recipes)
with open("card.html", "w") as file:
    for dish in dishes:
        file.write(f"<div class=course><h2 class=course-name>{dish}</h2>")
        file.write(f"<p class='dish dish-name'>{dish} <i class=label>No nuts</i></div>\n")


def audit(*more):
    arguments = "--recipes recipes.toml --suppliers suppliers.toml --diet nut-free card.html".split()
    run = subprocess.run([os.environ["PROGRAM"], *arguments, *more], capture_output=True, text=True)
    assert (run.returncode, run.stderr) == (1, ""), (run.returncode, run.stderr)
    return run


run = audit()

# Each entry's heading begins with its course, which is named after its one dish.
sections = {}
for section in run.stdout.split("\n\n")[1:]:
    title, *lines = section.splitlines()
    sections[title] = [line.split(":")[0].split(" (")[0].strip() for line in lines if line[2] != " "]


def dishes_with(*wanted):
    return [dish for dish in dishes if verdicts[dish] in wanted]


assert sections == {
    "Contradicted labels": dishes_with(CONTRADICTED),
    "Courses without a documented option": dishes_with(CONTRADICTED, UNKNOWN),
    "Unknown labels": dishes_with(UNKNOWN),
    "Confirmed labels": dishes_with(CONFIRMED),
    "Documented options": dishes_with(CONFIRMED),
}
assert " > ".join([f"stock {depth}" for depth in reversed(range(DEPTH))] + ["satay"]) in run.stdout

# With one allergen list, every other dish says "None". Here that gets the verdict of "No nuts".
dishes.append(dishes[0])
with open("card.html", "a") as file:
    file.write(f"<div class=course><h2 class=course-name>{dishes[0]}</h2><div class=dish>")
    file.write(f"<p class=dish-name>{dishes[0]}<p class=label>No nuts<p class=allergen-list>None")

report, sheet = audit("--allergen-sheet").stdout.split("\nAllergen sheet\n")
confirmed, unknown, contradicted = (2 * len(dishes_with(verdict)) for verdict in range(3))
assert f"Labels: {contradicted} contradicted, {unknown} unknown, {confirmed} confirmed" in report

silence = (
    "    unknown: celery, crustaceans, eggs, fish, gluten, lupin, milk, molluscs, mustard, "
    "sesame, soy, sulphites, tree nuts\n"
)
rows = ["    none of the 14 allergens\n", silence, "    may contain: peanuts\n" + silence]
assert sheet == "".join(
    f"  {dish}: {dish} (line {line})\n{rows[verdicts[dish]]}" for line, dish in enumerate(dishes, 1)
)
