# Reviews
Each review describes the program at its own commit. Since then, bugs 1 and 2 have been fixed, and so has bug 6 for a footnote in a `sup`. README.md has today's rules for notes, "any", a lead that comes last and icons. The rest still stands.

## 2027-01-07, at 46110c4

### What was tried
All of it went through the built program.
- About 200 cards written by hand, with notes, marked words in names, allergen lists, footnotes, icons and broken markup, and the gaps that README.md and NOTES.md name.
- 300 generated kitchens with 3,600 dishes, against a separate model of the rules. Notes, nested recipes, substitutes, several suppliers, verdicts and the sheet all agreed.
- The same card, dish, recipe or product twice, a course inside a course, empty records, a missing card, a card behind a link, and a full disk. Nothing was wrong.
- Recipes 50,000 deep, 200 levels of shared preparations, 20,000 dishes, and 5,000 products that stand in for each other. None took more than about two seconds.

### Bugs, worst first
Each one gives a wrong **all-clear**, with exit code 0. The examples use these files, with NAME and TEXT filled in, and `--recipes recipes.toml --suppliers suppliers.toml card.html`.

```toml
# recipes.toml
recipe = [
  { name = "Brownie", ingredients = ["sugar"] },
  { name = "Brownie (GF)", ingredients = ["almonds"] },
  { name = "Vegan brownie", ingredients = ["almonds"] },
  { name = "Tart", ingredients = ["almonds"] },
]
```
```toml
# suppliers.toml
product = [
  { ingredient = "sugar", supplier = "Acme", free_from = ["everything else"] },
  { ingredient = "almonds", supplier = "Acme", contains = ["tree nuts"], free_from = ["everything else"] },
]
```
```html
<section class="course"><h2 class="course-name">Dessert</h2>
<div class="dish"><h3 class="dish-name">NAME</h3>TEXT</div></section>
```

**1. An icon or a space inside a note gets the dish another dish's recipe.**
- Input: NAME is `Brownie (<img class="label" src="gf.png" alt="GF">)`, and TEXT is `No nuts`. It's the same without the class, and for `Brownie (<i class="label"> GF </i>)`, `Brownie (GF <i class="label">V</i>)` and `Brownie ( GF )`.
- Right: the recipe is "Brownie (GF)", so the almonds contradict "No nuts", as they do for `Brownie (<i class="label">GF</i>)`. README.md says that an `img` is read by its `alt`. NOTES.md says that names match whatever their spacing, and that a dish which matches with its notes on keeps that recipe (rule 13). Its open question is only about a missing space *before* a note.
- Got: the dish is checked as the plain "Brownie", and "No nuts" is confirmed. `--diet nut-free` offers it as an option, and the sheet says `none of the 14 allergens`. Nothing in the report shows which recipe was used.

**2. A footnote in `<sup>` hides a promise if the wording goes on after it.**
- Input: NAME is `Tart`, and TEXT is `No dairy<sup>1</sup> or nuts<sup>2</sup>`. It's the same for `Nut<sup>1</sup> and dairy free`, `Free from gluten<sup>1</sup>, nuts<sup>2</sup> and dairy` and `Nut<sup>1</sup>-free`.
- Right: the almonds contradict nut-free, as they do for `No dairy¹ or nuts²`, which looks the same in print. NOTES.md says that a footnote's mark, such as a raised digit, hides nothing.
- Got: the other diets are confirmed, and nuts are never checked.

**3. A label inside a `no-promise` is never taken for part of a dish's name.**
- Input: NAME is `<span class="no-promise"><i class="label">Vegan</i></span> brownie`, and TEXT is `No nuts`.
- Right: the card is refused, since the dish could be "Brownie" or "Vegan brownie" (README.md). It is refused with either mark alone.
- Got: the dish is checked as "Brownie", and "No nuts" is confirmed, though the card prints "Vegan brownie".

**4. Two kinds of faulty markup, which a browser mends, lose printed words.** Both should be rare.
- Input: NAME is `Tart`, and TEXT is `<b><p class="label">GF</b>, halal</p>`, or else `<style></style x><p>No nuts</p>`.
- Right: by the HTML standard, "halal" is still inside the label, so it's unknown (rule 6), and "No nuts" is printed, so it's contradicted. Refusing the card would do too.
- Got: the first confirms GF and passes over "halal". In the second, nothing after `<style>` is read.

### For the owner to decide
These follow the rules as they're written, but could hurt a guest. Each was tried, and got the all-clear.

**A note that comes off can change the dish.** The report doesn't say that one came off, or name the recipe behind a confirmed label, an option or the sheet.
- "Brownie (with walnuts)" and "Brownie (contains nuts)" are offered to a `--diet nut-free` guest, and the sheet gives them `none of the 14 allergens`. "Brownie (halal)", "Tart (N.F.)" and a note that's an icon with no `alt` promise nothing. See the first open question in NOTES.md.
- "Brownie(GF)" and `Brownie<sup>(GF)</sup>` get the plain "Brownie", although there's a recipe "Brownie (GF)". That's the second open question, and the ticket's "Spaces around it don't matter" can be read as ruling it out.
- So do "Brownie [GF]", "Brownie (GF, V)", "Brownie (V) (GF)" and `Brownie <i class="label">(GF) (V)</i>`.
- "Brownie (bought in)" gets the recipe "Brownie" even if a supplier's product has that whole name, and contains nuts.
- Marked words after the tenth in a name are always left out of it.

**An allergen list can be confirmed although it doesn't warn the guest.** Each of these counts the tart's nuts as listed and contained.
- `Contains: egg, <del>nuts</del>`, where they're struck out, and `Contains: egg<span style="display:none">, nuts</span>`, where they aren't printed. The report quotes both as "Contains: egg, nuts".
- "Nuts (may contain)", whose lead comes last. In much the same way, "soya milk" lists milk as well as soy.
- A list "nuts" after a "Free from:" that's marked `no-promise`, or after a "Free from:" or "May contain" outside the list. The owner has settled the lead outside.

**A dish is offered as an option against its own card.** A Brownie whose list says "Contains nuts" is a documented nut-free option if the records have no nuts, and nothing points out that the two disagree.

**These promise the tart's guests no nuts, and that isn't checked.** Most follow from limits that the owner has settled.
- Lists: "Nut + dairy free", "Free from: dairy • nuts", "Free from dairy (milk) and nuts", "No added sugar or nuts", `<i class="label">No dairy</i> or nuts`, and "Free from:" before a row of icons, lines or bullet points, of which only the first is checked.
- Wordings: "Does not contain any nuts", "Free from – nuts", "Nut - free", "Our cakes contain neither dairy nor nuts", and "Nut free" on the line after "Spicy or not".
- An icon that a style sheet draws, even in a label, as in `<p class="label">GF <i class="icon-nut-free"></i></p>`. An `aria-label` on it isn't read either.
- Text that an `iframe` shows, or that's lost when a card is cut short.

Nor is the V of "Brownie (V gluten-free)" checked, or an unmarked "Contains eggs".

## 2027-01-07, second review, at b41bcef
The code hasn't changed since the review above, so its bugs still stand. This one looked elsewhere.

### What was tried
All of it went through the built program. What a browser would print is taken from the HTML standard, since none was run.
- About 200 more cards written by hand, with drop caps, SVG text, templates, form controls, Word's markup, unusual characters and allergen tables.
- The report's chains, against a separate model on 600 generated kitchens with substitutes that go round in circles. All 2,038 were in the records, with the right substitutes and suppliers named. Each first chain was a shortest one, and no recipe's line was missed.
- 22,500 jumbles of wordings, punctuation and odd characters, each as ordinary text, a label, an allergen list and a note. None caused a panic, and neither a label nor a note hid a contradiction.
- Mistyped options, odd `--diet` wordings, swapped files, a card from a pipe, a file name that isn't UTF-8, closed standard streams, an empty environment, and stray Python files in the folder. Nothing was wrong.
- A card with a 300 MB photo in it, one with 200,000 SVG paths, and 1,000 dishes with ten labels in each name. None took three seconds.

### Bugs, worst first
Each one gives a wrong **all-clear**, with exit code 0. The examples use the files above, with these two lines added. The numbers go on from there.

```toml
  { name = "Flan", ingredients = ["cream"] },
```
```toml
  { ingredient = "cream", supplier = "Acme", contains = ["milk"], free_from = ["everything else"] },
```

**5. A word is read as two if its first letter is a picture, or if it's split in SVG text.**
- Input: NAME is `Flan`, and TEXT is `<img src="V.png" alt="V">egan`, an ornamental initial, or `<svg><text><tspan>V</tspan><tspan>egan</tspan></text></svg>`.
- Right: the card prints "Vegan", which the cream contradicts, as it does for `<span>V</span>egan`. README.md says that an `img` is read by its `alt`, and NOTES.md that no such tag, "even a line break or an icon", parts a drop cap from the text right after it.
- Got: "v" (vegetarian) is **confirmed**, and vegan is never checked.
- With NAME `Tart`, no promise at all is found in `<img src="N.png" alt="N">o nuts`, in `<drop-cap>N</drop-cap>ut free`, or in `<svg><text><tspan x="0">Nut f</tspan><tspan x="41">ree</tspan></text></svg>`, which is how a drawing program can save kerned lettering. `<svg><text>Nut free</text></svg>` is contradicted. The first is missed in a note too, against rule 14.

**6. Styled initials hide a promise if a footnote or a price comes right after it.**
- Input: NAME is `Tart`, and TEXT is `<b>N</b>O NUTS<sup>1</sup>`. It's the same for `<b>N</b>ut <b>F</b>ree<sup>1</sup>` and `<b>N</b>ut <b>F</b>ree<span>12.50</span>`.
- Right: the almonds contradict nut-free, as they do for `<b>N</b>O NUTS`, `NO NUTS<sup>1</sup>` and `<b>N</b>o nuts<sup>1</sup>`. NOTES.md says that a footnote hides nothing, and that a tag doesn't part a drop cap from its text. Unlike in bug 2, the wording has ended before the footnote.
- Got: no promise is found.

**7. A dish that isn't printed can be a course's only option.** This should be rare.
- Input: run with `--diet nut-free`, and put this in place of the card's dish. It's valid HTML.
  ```html
  <ul><li class="dish"><h3 class="dish-name">Tart</h3>
  <template><li class="dish"><h3 class="dish-name">Brownie</h3></li></template></li></ul>
  ```
- Right: only the tart is printed, so the course has no option. NOTES.md says that templates aren't read, and the course is reported if the template comes after the tart's `</li>`.
- Got: "Brownie" is a documented nut-free option. It's the same for a template's `tr` inside a cell, and for its `div` inside a `p`. In the same way, `<p class="label">GF<template><div>x</div></template>, halal</p>` confirms GF and passes over "halal".

**8. Some pictures in a label are passed over, and so is SVG text in a CDATA section.** These should be rare too.
- Input: NAME is `Tart`, and TEXT is `<p class="label">GF <input type="image" src="nf.png" alt="Nut free"></p>`. It's the same with `<image>` for `<input type="image">`, with `<video poster="nf.png"></video>`, and for `<svg><text><![CDATA[No nuts]]></text></svg>` outside a label.
- Right: a picture in a label is either read or unknown (rule 6), as an `img` is. In an `svg`, CDATA is printed text and not a comment, so the almonds contradict it.
- Got: GF is confirmed, and nothing else is reported. In the last, no promise is found.

### For the owner to decide
These follow the rules as they're written, but could hurt a guest. Each was tried, and got the all-clear.

**A dish that's been taken off the card can be a course's only option.** That goes for one that's struck out with `<del>`, has `style="display:none"`, or is in a `<noscript>`.

**A dish whose marks were forgotten isn't checked, and its label is confirmed for its neighbours.** Next to a marked Brownie, `<div><h3>Tart</h3><p class="label">No nuts</p></div>` gives "No nuts" confirmed for the whole course. The tart is in neither the report nor the sheet.

**An allergen list that's a checklist counts every allergen that it names.** Each of these tells the guest that there are no nuts, or only traces, and is confirmed for the tart.
- An unticked box, as in `<label><input type="checkbox"> nuts</label>`.
- "Milk: + Nuts: –", and a table with the allergens above a row of "\*" and "-".
- "Contains none: nuts", "Contains: milk, nuts\* (\*may contain)", and a table with the columns "May contain" and "Contains", whose nuts are in the first.

**A supplier's file that's cut short at the end of a line can lose a warning.** Cut example/suppliers.toml just before olive oil's `substitutes`, and the soup's "No nuts" is confirmed. Every other cut is refused or needs attention.

**More promises that aren't checked in ordinary text.**
- Footnotes other than the listed marks: "No nutsᵃ", and the nuts in "No dairy§ or nuts", "No dairy[1] or nuts" and "No dairy⁽¹⁾ or nuts".
- "Free from: - nuts", "No ‘nuts’", "Free from both dairy and nuts", "Without any nuts", "No traces of nuts" and "Suitable for both vegetarians and vegans".
- Decorative letters such as "𝐍𝐨 𝐧𝐮𝐭𝐬" and "ɴᴜᴛ ꜰʀᴇᴇ", and a form field's `value`.
