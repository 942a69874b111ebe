# Notes

## Open questions
SPEC.md is a brief, so these were decided here. Each is the owner's to change.
- **Does "may contain" contradict a label?** Here it does, for every label. So "may contain milk" contradicts "vegan" as well as "dairy-free", though some vegan schemes allow traces.
- **Does "no nuts" cover peanuts?** Here it covers both tree nuts and peanuts.
- **What do V and VG mean?** Here V is vegetarian, and VG and VE are vegan. A card's own key isn't read.
- **Must a documented option be labelled on the card?** Here it needn't be. Any dish counts if the records confirm the diet for it.
- **Can a substitute be substituted in turn?** Here it can, so a substitute's own substitutes count too.

## Rules that must always hold
1. A label is confirmed only if every ingredient and every permitted substitute supports it, however deeply it's nested.
2. Missing supplier information always means unknown. It never confirms a label, and never contradicts one.
3. A supplier's "contains" or "may contain" reaches every dish that can use the ingredient, and nothing else in the records hides it.
4. Every ingredient that contradicts a label is shown to the chef, by a chain that's really in the records.
5. A course has an option for a diet only if one of its dishes is confirmed for all of that diet. Every other course is reported.
6. The audit never gives the all-clear over a label, a dish or a record that it couldn't understand.
