# Notes

## Rules that must always hold
1. A label is confirmed only if every ingredient and every permitted substitute supports it, however deeply it's nested.
2. Missing supplier information always means unknown. It never confirms a label, and never contradicts one.
3. A supplier's "contains" or "may contain" reaches every dish that can use the ingredient, and nothing else in the records hides it.
4. Every ingredient that contradicts a label is shown to the chef, by a chain that's really in the records and repeats nothing.
5. A course has an option for a diet only if one of its dishes is confirmed for all of that diet. Every other course is reported.
6. The audit never gives the all-clear over a label, an allergen list, a dish or a record that it read and couldn't understand.
7. A list of promises gets the same verdicts as those promises printed one by one, and never hides a promise that's printed in full.
8. Marking text as a label never hides a contradiction that the same words, alone and unmarked, would show.
9. A new wording or rule of reading never stops a printed promise from being checked.
10. An allergen list is confirmed only if the records rule out every allergen that it leaves out, at any depth and through any substitute.
11. The allergen sheet leaves an allergen off a dish only if the records rule it out.
12. An allergen list that's copied from a dish's "contains" and "may contain" lines on the sheet is never contradicted.
13. A dish that matches a recipe with all of its notes on is checked against that recipe.
14. A note is searched for promises as ordinary text is, whether or not it comes off. On a dish with no recipe, they're reported as unknown.
15. A note with unmarked wording that isn't understood, or a picture with no words, never comes off a dish's name.

## Other rules
- "May contain" contradicts every label, so "may contain milk" contradicts "vegan" as well as "dairy-free".
- "No nuts" covers both tree nuts and peanuts.
- V is vegetarian, and VG and VE are vegan. A card's own key isn't read.
- A documented option needn't be labelled on the card. Any dish counts if the records confirm the diet for it.
- A substitute's own substitutes count too.
- Names match whatever their case, spacing, hyphens and curly quotes, and "&" matches "and". Spaces beside a round or square bracket don't count in any name, so recipes called "Brownie(GF)" and "Brownie (GF)" are refused as the same. Accents, plurals and other words count, and a near match is never guessed.
- A printed dish matches only a recipe, so one that's bought in needs a recipe with that one ingredient. An ingredient matches a recipe's `name`, and not its `printed_as`.
- A `label` or a `no-promise` inside a dish's name is taken for part of the name if that's what matches a recipe. If one recipe matches with it and another without, the card is refused. Only the first ten in a name are tried.
- Notes come off a dish's name both with and without its marked words, and only the matches that lose the fewest notes count. So `Brownie (<i class="label">GF</i>)*` gets the recipe "Brownie (GF)" even if there's a "Brownie" too.
- The report leaves marked words out of a name unless the match needs them, or they're in a note's unmarked brackets. Those brackets may be in the middle of the name.
- A hyphen, a dash or an invisible character beside a note is ignored, as it is anywhere in a name.
- A note counts as empty if it has only marked words and what separates promises, as in `(<i class="label">GF</i>, <i class="label">V</i>)`. With no marked words, "(+)" and "(-)" stay on.
- A supplier's warning outweighs a `free_from` for the same substance, even in the same record.
- A recipe with no ingredients is unknown.
- Records are refused if they have a field or a substance that isn't known, a name that stands for two recipes, a recipe with a product's name (`printed_as` may have one), substitutes for something that isn't in the recipe, or a recipe that's made from itself. Substitutes may stand in for each other.
- A card is refused if it has no course, a course has no dish, a dish is outside a course, or a course or a dish doesn't have exactly one name.
- Comments, scripts and elements with the `hidden` attribute aren't read. Nor is a template, unless a tag in it ends an element around it. Style sheets aren't applied, so what they hide is still read, and what they add isn't.
- A comment ends where a browser ends it: at `-->` or `--!>` but not `-- >`, at once if it's `<!-->` or `<!--->`, and at the first `>` if it begins `<![`. One of either kind that's never closed refuses the card, even in a hidden element.
- In a label, an `svg`, `object`, `embed` or `canvas` with no text in it is unknown, just as an `img` with no `alt` is. An `alt` that's empty or blank makes any of them a decoration.
- An icon parts the words beside it in a label or an allergen list, as an `img` does, even if it's a decoration. A promise that it splits is still checked. A comment inside an `i` or a `span` leaves it empty.
- In ordinary text, a wording doesn't count right after "not" or "non", and V or VE counts only if punctuation, "and" or "or" sets it apart from any other words but short forms. So "V and dairy free" promises both diets, and "Henry V and dairy free" only one. GF, DF, NF and VG count anywhere.
- In ordinary text, a footnote's mark (*, †, ‡ or a raised digit) hides nothing, and an en dash right after a word may be a hyphen. So "Gluten–free" and "No dairy* or nuts²" are checked in full.
- A promise that's found only by leaving out each `sup` comes after the text's others.
- Two wordings can share a word, so "Oat milk free from nuts" promises both dairy-free and nut-free.
- Ordinary text is read both whole and a passage at a time, and a promise counts if either reading finds it. A passage ends at the edge of a block, such as a paragraph or a table's cell, or of a marked element. So a "V" in a cell of its own counts, and a "not" in the paragraph before cancels nothing.
- Any other tag, even a line break or an icon, is also read as a space and as a full stop. So `Nut free<sup>1</sup>` and `With cream<br>V` are promises, and `Henry <i>V</i>` is a false alarm. Such a tag doesn't part a "not" or "non" from its wording. An ordinary inline tag, such as `b` or `span`, doesn't part a drop cap from the text right after it.
- A colon after a wording that leads a list is a space even if a space comes before it, and an unknown label is quoted without it too. It still sets V apart, so "Suitable for: V" promises vegetarian. Any hyphens right after the colon go with it, so ":--" works as ":-" does.
- In a list, "and/or" joins items too, and a word with an apostrophe is a single word. Any other punctuation ends the list, as a dash does unless it's beside a joiner or may be a hyphen.
- An item of a list that both follows "no" and comes before "free" is reported once: "No dairy, egg, gluten free" reads as "No dairy. No egg. Gluten free."
- A list in a label is checked even if other words run on from it, and those are unknown: "Made without nuts or egg" promises both diets, and "Made without nuts" is unknown as well. A dash is only a space in a label.
- A label's further promises, found as in ordinary text, come after its others. A label that's all understood gets only those that rule out more, so `Tree<br>nut free` also promises nut-free, as it does unmarked.
- Short forms with spaces between them are read one by one only if nothing else is among them. "V GF halal" and "V-GF" are each one unknown label.
- A contradicted label shows only what contradicts it. Any gaps in its records are shown once that's mended.
- Each ingredient that contradicts a label gets a shortest chain. More chains follow until every line of a recipe that brings one in has been shown. One that would pass through anything twice is left out, and no longer way round is sought, so a line can go unshown. A gap in the records gets one chain.
- In an allergen list, ASCII symbols such as "+" and "|" are punctuation. Any other symbol, such as "🥜" or "✗", is a word that isn't understood.
- "Allergens" is part of a "may contain" or "traces of" right before it even if punctuation, "and" or "or" is between them. So "May contain: Allergens: milk" lists milk as possible, and "Nuts (may contain allergens)" isn't understood.
- An allergen list can't hold a `label` even inside a `no-promise`. A `no-promise` in a list is left out of its quote.
- An unknown allergen list gets one explanation, as a label does: its wording, or else that no recipe matches, or else the gaps.
- A missing record or an empty recipe is a gap even for a list that has all 14 allergens as contained.
- `--diet` is read as a label is, so "no dairy or nuts" is one guest who needs both. It applies to every card that's named. `--recipes` and `--suppliers` can each be given only once.
