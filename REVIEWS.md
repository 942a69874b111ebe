# Reviews

## 2027-01-07, at 46110c4

### What was tried
All of it went through the built program.
- About 200 cards written by hand, with notes, marked words in names, allergen lists, footnotes, icons and broken markup, and the gaps that README.md and NOTES.md name.
- 300 generated kitchens with 3,600 dishes, against a separate model of the rules. Notes, nested recipes, substitutes, several suppliers, verdicts and the sheet all agreed.
- The same card, dish, recipe or product twice, a course inside a course, empty records, a missing card, a card behind a link, and a full disk. Nothing was wrong.
- Recipes 50,000 deep, 200 levels of shared preparations, 20,000 dishes, and 5,000 products that stand in for each other. None took more than about two seconds.

### Bugs, worst first
Each one gives a wrong **all-clear**, with exit code 0. The examples use these files, with NAME and TEXT filled in, and `--recipes recipes.toml --suppliers suppliers.toml card.html`.

```toml
# recipes.toml
recipe = [
  { name = "Brownie", ingredients = ["sugar"] },
  { name = "Brownie (GF)", ingredients = ["almonds"] },
  { name = "Vegan brownie", ingredients = ["almonds"] },
  { name = "Tart", ingredients = ["almonds"] },
]
```
```toml
# suppliers.toml
product = [
  { ingredient = "sugar", supplier = "Acme", free_from = ["everything else"] },
  { ingredient = "almonds", supplier = "Acme", contains = ["tree nuts"], free_from = ["everything else"] },
]
```
```html
<section class="course"><h2 class="course-name">Dessert</h2>
<div class="dish"><h3 class="dish-name">NAME</h3>TEXT</div></section>
```

**1. An icon or a space inside a note gets the dish another dish's recipe.**
- Input: NAME is `Brownie (<img class="label" src="gf.png" alt="GF">)`, and TEXT is `No nuts`. It's the same without the class, and for `Brownie (<i class="label"> GF </i>)`, `Brownie (GF <i class="label">V</i>)` and `Brownie ( GF )`.
- Right: the recipe is "Brownie (GF)", so the almonds contradict "No nuts", as they do for `Brownie (<i class="label">GF</i>)`. README.md says that an `img` is read by its `alt`. NOTES.md says that names match whatever their spacing, and that a dish which matches with its notes on keeps that recipe (rule 13). Its open question is only about a missing space *before* a note.
- Got: the dish is checked as the plain "Brownie", and "No nuts" is confirmed. `--diet nut-free` offers it as an option, and the sheet says `none of the 14 allergens`. Nothing in the report shows which recipe was used.

**2. A footnote in `<sup>` hides a promise if the wording goes on after it.**
- Input: NAME is `Tart`, and TEXT is `No dairy<sup>1</sup> or nuts<sup>2</sup>`. It's the same for `Nut<sup>1</sup> and dairy free`, `Free from gluten<sup>1</sup>, nuts<sup>2</sup> and dairy` and `Nut<sup>1</sup>-free`.
- Right: the almonds contradict nut-free, as they do for `No dairy¹ or nuts²`, which looks the same in print. NOTES.md says that a footnote's mark, such as a raised digit, hides nothing.
- Got: the other diets are confirmed, and nuts are never checked.

**3. A label inside a `no-promise` is never taken for part of a dish's name.**
- Input: NAME is `<span class="no-promise"><i class="label">Vegan</i></span> brownie`, and TEXT is `No nuts`.
- Right: the card is refused, since the dish could be "Brownie" or "Vegan brownie" (README.md). It is refused with either mark alone.
- Got: the dish is checked as "Brownie", and "No nuts" is confirmed, though the card prints "Vegan brownie".

**4. Two kinds of faulty markup, which a browser mends, lose printed words.** Both should be rare.
- Input: NAME is `Tart`, and TEXT is `<b><p class="label">GF</b>, halal</p>`, or else `<style></style x><p>No nuts</p>`.
- Right: by the HTML standard, "halal" is still inside the label, so it's unknown (rule 6), and "No nuts" is printed, so it's contradicted. Refusing the card would do too.
- Got: the first confirms GF and passes over "halal". In the second, nothing after `<style>` is read.

### For the owner to decide
These follow the rules as they're written, but could hurt a guest. Each was tried, and got the all-clear.

**A note that comes off can change the dish.** The report doesn't say that one came off, or name the recipe behind a confirmed label, an option or the sheet.
- "Brownie (with walnuts)" and "Brownie (contains nuts)" are offered to a `--diet nut-free` guest, and the sheet gives them `none of the 14 allergens`. "Brownie (halal)", "Tart (N.F.)" and a note that's an icon with no `alt` promise nothing. See the first open question in NOTES.md.
- "Brownie(GF)" and `Brownie<sup>(GF)</sup>` get the plain "Brownie", although there's a recipe "Brownie (GF)". That's the second open question, and the ticket's "Spaces around it don't matter" can be read as ruling it out.
- So do "Brownie [GF]", "Brownie (GF, V)", "Brownie (V) (GF)" and `Brownie <i class="label">(GF) (V)</i>`.
- "Brownie (bought in)" gets the recipe "Brownie" even if a supplier's product has that whole name, and contains nuts.
- Marked words after the tenth in a name are always left out of it.

**An allergen list can be confirmed although it doesn't warn the guest.** Each of these counts the tart's nuts as listed and contained.
- `Contains: egg, <del>nuts</del>`, where they're struck out, and `Contains: egg<span style="display:none">, nuts</span>`, where they aren't printed. The report quotes both as "Contains: egg, nuts".
- "Nuts (may contain)", whose lead comes last. In much the same way, "soya milk" lists milk as well as soy.
- A list "nuts" after a "Free from:" that's marked `no-promise`, or after a "Free from:" or "May contain" outside the list. The owner has settled the lead outside.

**A dish is offered as an option against its own card.** A Brownie whose list says "Contains nuts" is a documented nut-free option if the records have no nuts, and nothing points out that the two disagree.

**These promise the tart's guests no nuts, and that isn't checked.** Most follow from limits that the owner has settled.
- Lists: "Nut + dairy free", "Free from: dairy • nuts", "Free from dairy (milk) and nuts", "No added sugar or nuts", `<i class="label">No dairy</i> or nuts`, and "Free from:" before a row of icons, lines or bullet points, of which only the first is checked.
- Wordings: "Does not contain any nuts", "Free from – nuts", "Nut - free", "Our cakes contain neither dairy nor nuts", and "Nut free" on the line after "Spicy or not".
- An icon that a style sheet draws, even in a label, as in `<p class="label">GF <i class="icon-nut-free"></i></p>`. An `aria-label` on it isn't read either.
- Text that an `iframe` shows, or that's lost when a card is cut short.

Nor is the V of "Brownie (V gluten-free)" checked, or an unmarked "Contains eggs".
