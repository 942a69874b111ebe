# Notes

## Open questions
There are none.

## Rules that must always hold
They're about what's read from the files. README.md's limits say what can be missed or misread.

1. A label is confirmed only if every ingredient and every permitted substitute supports it, however deeply it's nested. In the same way, a confirmed allergen list or the allergen sheet leaves an allergen out only if the records rule it out.
2. Missing supplier information always means unknown. It never confirms a label, and never contradicts one.
3. A supplier's "contains" or "may contain" reaches every dish that can use the ingredient, and nothing else in the records hides it, even a `free_from` in the same record.
4. Every ingredient that contradicts a label is shown to the chef, by a chain that's really in the records and repeats nothing.
5. A course has an option for a diet only if the records confirm one of its dishes for all of that diet, whether or not it's labelled. Every other course is reported.
6. The audit never gives the all-clear over a label, an allergen list, a dish or a record that it couldn't understand. That takes in any word or picture that's found in a label or an allergen list.
7. A list of promises, as defined below, gets the same verdicts as those promises printed one by one.
8. No list, new wording or new rule of reading hides a promise that would be checked without it. Nor does marking text as a label hide a contradiction that the same words, alone and unmarked, would show.
9. An allergen list that's copied from a dish's "contains" and "may contain" lines on the sheet is never contradicted.
10. A dish that matches a recipe with all of its notes on is never checked against another.
11. A note is searched for promises whether or not it comes off. On a dish with no recipe, they're reported as unknown.
12. A note never comes off if its unmarked part has wording that isn't understood, or a picture with no words that isn't a decoration.

## Other rules
### Records and options
- "May contain" contradicts every label, so "may contain milk" contradicts "vegan" as well as "dairy-free". "No nuts" covers both tree nuts and peanuts.
- A substitute's own substitutes count too, and substitutes may stand in for each other. A recipe with no ingredients is unknown.
- Records are refused if they have a field or a substance that isn't known, a name that stands for two recipes, a recipe with a product's name (`printed_as` may have one), substitutes for something that isn't in the recipe, or a recipe that's made from itself.
- `--diet` is read as a label is, and applies to every card that's named. `--recipes` and `--suppliers` can each be given only once.

### Names
- Names match whatever their case, spacing, hyphens, dashes, invisible characters and curly quotes, and "&" matches "and". Spaces beside a round or square bracket don't count, so recipes called "Brownie(GF)" and "Brownie (GF)" are refused as the same. Accents, plurals and other words count.
- A printed dish matches only a recipe, so one that's bought in needs a recipe with that one ingredient. An ingredient matches a recipe's `name`, and not its `printed_as`.
- A note is \*, † or ‡, or text in round or square brackets with no bracket inside it. Notes come off only the end of a printed name, and never off a name in the records.
- A bracketed note comes off if, marked words aside, it's empty or wholly understood as a label. What separates promises counts as empty only beside marked words, so `(<i class="label">GF</i>, <i class="label">V</i>)` comes off, and "(+)" stays on.
- A match is a guess if a bracketed note came off, and a name of another recipe is what matched followed by notes.
- A name is tried with and without each `label` or `no-promise` in it, and only the matches that lose the fewest notes count. So `Brownie (<i class="label">GF</i>)*` gets "Brownie (GF)" even if there's a "Brownie" too.
- The report shows a name with its notes. It leaves marked words out unless the match needs them, or they're in a note's unmarked brackets, even in the middle of the name.

### Markup
- A card is refused if it has no course, a course has no dish, a dish is outside a course, or a course or a dish doesn't have exactly one name.
- A dish can have one allergen list, directly in it, with no mark but `no-promise` at any depth. Any other list refuses the card.
- Comments, scripts, style sheets and elements with the `hidden` attribute aren't read. Nor is a template, unless a tag in it ends an element around it.
- A comment ends where a browser ends it: at `-->` or `--!>` but not `-- >`, at once if it's `<!-->` or `<!--->`, and at the first `>` if it begins `<![`. One that's never closed refuses the card, even in a hidden element.
- A picture is an `img`, which is read by its `alt`, or an `svg`, `object`, `embed` or `canvas`, which is read by its text. A blank `alt` makes it a decoration. An unread one in a label is quoted as `""`.
- An icon is an unmarked `i` or `span` that has a class, and nothing but comments inside. In a label or an allergen list it's a picture with no words, and a decoration only if it has `aria-hidden="true"` itself. It parts the words beside it either way, but a promise that it splits is still checked.

### Wordings and lists of promises
- The leads that rule something out are "no", "contains no", "contains neither", "without", "free from", "free of", and "contain" after "does not", "do not", "doesn't" or "don't". "Any" right after one is part of it. "Suitable for" is a lead too. A card's own key isn't read.
- A ":", with any hyphens right after it, counts as a space after a lead, and is left out of a quote. It still sets V apart, so "Suitable for: V" promises vegetarian.
- A list comes right after a lead, or right before "free". Its items are single words, which may have an apostrophe, or "tree nut(s)". They're joined by a comma, "&" or "/", or by "and", "or", "nor" or "and/or" with or without a comma. An unknown word doesn't end it, and nor does a hyphen. Other punctuation does, as does a dash unless it's beside a joiner or may be a hyphen.
- Each item is reported as a promise of its own, and only once: "No dairy, egg, gluten free" reads as "No dairy. No egg. Gluten free."
- "Not" and "non" cancel only the wording right after them. "Not suitable for vegetarians or vegans" promises nothing, and "Not spicy, gluten and dairy free" promises both diets.

### Labels
- A dash is only a space. A list is checked even if other words run on from it, so "Made without nuts or egg" promises both diets, and "Made without nuts" is unknown as well.
- Short forms with spaces between them are read one by one only if nothing else is among them. "V GF halal" and "V-GF" are each one unknown label.
- A label is also searched as ordinary text, and what that finds comes last, so "No nuts\*" is both unknown and checked for nuts. One that's all understood gains only promises that rule out more, as `Tree<br>nut free` gains nut-free.

### Ordinary text
- GF, DF, NF and VG count anywhere. V or VE counts only if punctuation, "and" or "or" sets it apart from any other words but short forms. So "V and dairy free" promises both diets, and "Henry V and dairy free" only one.
- Two wordings can share a word, so "Oat milk free from nuts" promises both dairy-free and nut-free.
- \*, †, ‡ and raised digits such as ² hide nothing, and an en dash right after a word may be a hyphen. Text is also searched with every `sup` left out, and what only that finds comes last.
- A marked element is read apart from the text around it. That text is read both whole and a passage at a time, and a passage ends at a block or a marked element. So a "V" in a table's cell counts, and a "not" in the paragraph before cancels nothing.
- Any other tag is also read as a space and as a full stop, so `With cream<br>V` is a promise. It doesn't part a "not" or "non" from its wording. An ordinary inline tag, such as `b` or `span`, doesn't part a drop cap from the rest of its word.

### Allergen lists
- A list names allergens as the records do, or as dairy, egg, peanut, soya, sulphite, sulfite(s), nut(s), tree nut or shellfish, which is crustaceans and molluscs. Case, "and", "or" and punctuation, including ASCII symbols such as "+", are ignored.
- An allergen is *possible* if the last lead before it is "may contain" or "traces of". After "contains", "allergens" or no lead it's *contained*, which wins if it's both. "Allergens" right after "may contain" or "traces of" is part of that lead, even with punctuation between.
- A list isn't understood if it has any other word or symbol, has neither an allergen nor "none", or has "none" anywhere but first or right after a lead. Nor is it if "may contain" or "traces of" comes last in it, or last in a pair of brackets. Its allergens still count.
- A list that isn't understood is read and quoted with every tag as a space, if that makes it understood, as for `<span>Milk</span><span>Soy</span>`. Any list is also searched for promises.
- A supplier's silence is no gap for an allergen that's listed as contained. A missing record or an empty recipe always is.

### The report and the sheet
- A contradicted label shows only what contradicts it. An unknown one gets one explanation: its wording, or else that no recipe matches, or else the gaps.
- Each gap gets one chain. Each ingredient that contradicts a label gets a shortest one, and more follow for the other lines of recipes that bring it in, unless they would repeat something.
- An allergen list comes after its dish's labels, and is quoted without any `no-promise`. One that's only implied is shown as `"" (no allergen list)`.
- On the sheet, "contains" has what any supplier says is contained. Of the rest, "may contain" has what any warns of, and "unknown" what any is silent on, so those two can overlap. A missing record, an empty recipe or a dish with no recipe is silent on all 14.
- Empty lines are left off the sheet, and a dish with none gets `none of the 14 allergens`. The sheet changes nothing else, not even the exit code.
