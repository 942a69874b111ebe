# Notes

## Open questions
- **Should a list in ordinary text go on past a colon, or an item of several words?** By the owner's rule it doesn't, so "Free from: dairy, nuts" and "No added sugar or nuts" promise nothing there, and can get the all-clear. In a label they're unknown. Nor are the nuts checked in "No dairy nor nuts", or in "Free from" above the bullet points "dairy" and "nuts".
- **Should an icon with no `alt` make its label unknown, even beside a known wording?** It may be a decoration, so today it's passed over, and `<span class=label><img src=halal.png> V</span>` can get the all-clear. Alone in a label, it's unknown. The alternative is to have a decoration say `alt=""`, and to call any other such icon unknown.
- **Should more wordings be known?** "Does not contain nuts", "Free of nuts", "Gluten - free", "Gluten—free", "Ⓥ" and the V of "With cream V" promise nothing in ordinary text, and can get the all-clear. So can "Nut free" on the line after "Spicy or not", or after a "Not" that's struck out. Taking these for promises would raise more false alarms, as for "pine nuts - free-range egg".
- **Should a card that's cut short be refused?** Today what's there is audited, as a browser would show it, and it can get the all-clear. Refusing a card whose last course isn't closed would catch most such files, but also some sloppy ones that are whole.
- **Should an unknown label also be searched as ordinary text is?** The labels "No nuts*" and "V GF", and one that holds two icons, are just unknown today. They never get the all-clear, but the chef isn't shown what contradicts them.

## Rules that must always hold
1. A label is confirmed only if every ingredient and every permitted substitute supports it, however deeply it's nested.
2. Missing supplier information always means unknown. It never confirms a label, and never contradicts one.
3. A supplier's "contains" or "may contain" reaches every dish that can use the ingredient, and nothing else in the records hides it.
4. Every ingredient that contradicts a label is shown to the chef, by a chain that's really in the records.
5. A course has an option for a diet only if one of its dishes is confirmed for all of that diet. Every other course is reported.
6. The audit never gives the all-clear over a label, a dish or a record that it couldn't understand.
7. A list of promises gets the same verdicts as those promises printed one by one, and never hides a promise that's printed in full.

## Other rules
- "May contain" contradicts every label, so "may contain milk" contradicts "vegan" as well as "dairy-free".
- "No nuts" covers both tree nuts and peanuts.
- V is vegetarian, and VG and VE are vegan. A card's own key isn't read.
- A documented option needn't be labelled on the card. Any dish counts if the records confirm the diet for it.
- A substitute's own substitutes count too.
- Names match whatever their case, spacing, hyphens and curly quotes, and "&" matches "and". Accents, plurals and other words count, and a near match is never guessed.
- A printed dish matches only a recipe, so one that's bought in needs a recipe with that one ingredient. An ingredient matches a recipe's `name`, and not its `printed_as`.
- A `label` or a `no-promise` inside a dish's name is taken for part of the name if that's what matches a recipe. If one recipe matches with it and another without, the card is refused. Only the first ten in a name are tried.
- A supplier's warning outweighs a `free_from` for the same substance, even in the same record.
- A recipe with no ingredients is unknown.
- Records are refused if they have a field or a substance that isn't known, a name that stands for two recipes, a recipe with a product's name (`printed_as` may have one), substitutes for something that isn't in the recipe, or a recipe that's made from itself. Substitutes may stand in for each other.
- A card is refused if it has no course, a course has no dish, a dish is outside a course, or a course or a dish doesn't have exactly one name.
- Comments, scripts, templates and elements with the `hidden` attribute aren't read. Style sheets aren't applied, so what they hide is still read, and what they add isn't. A comment ends only at `-->`, as html.parser has it.
- In ordinary text, a wording doesn't count right after "not" or "non", and V or VE counts only if punctuation, "and" or "or" sets it apart from any other words but short forms. So "V and dairy free" promises both diets, and "Henry V and dairy free" only one. GF, DF, NF and VG count anywhere.
- In ordinary text, a footnote's mark (*, †, ‡ or a raised digit) hides nothing, and an en dash right after a word may be a hyphen. So "Gluten–free" and "No dairy* or nuts²" are checked in full.
- Two wordings can share a word, so "Oat milk free from nuts" promises both dairy-free and nut-free.
- Ordinary text is read both whole and a passage at a time, and a promise counts if either reading finds it. A passage ends at the edge of a block, such as a paragraph or a table's cell, or of a marked element. So a "V" in a cell of its own counts, and a "not" in the paragraph before cancels nothing.
- Any other tag, even a line break or an icon, is also read as a space and as a full stop. So `Nut free<sup>1</sup>` and `With cream<br>V` are promises, and `Henry <i>V</i>` is a false alarm. Such a tag doesn't part a "not" or "non" from its wording, or a drop cap from the text right after it.
- In a list, "and/or" joins items too, and a word with an apostrophe is a single word. Any other punctuation ends the list, as a dash does unless it's beside a joiner or may be a hyphen.
- An item of a list that both follows "no" and comes before "free" is reported once: "No dairy, egg, gluten free" reads as "No dairy. No egg. Gluten free."
- A list in a label is checked even if other words run on from it, and those are unknown: "Made without nuts or egg" promises both diets, and "Made without nuts" is unknown as well. A dash is only a space in a label.
- A contradicted label shows only what contradicts it. Any gaps in its records are shown once that's mended.
- Each ingredient that contradicts a label gets a shortest chain. More chains follow until every line of a recipe that brings one in has been shown. A gap in the records gets one chain.
- `--diet` is read as a label is, so "no dairy or nuts" is one guest who needs both. It applies to every card that's named. `--recipes` and `--suppliers` can each be given only once.
