# Banquet Menu Label Audit

Checks the dietary labels and allergen lists on menu cards against the kitchen's recipes and its suppliers' records. It follows preparations within preparations and every approved substitute. It reports the labels that are contradicted or unknown, the chain of ingredients behind each, and the courses that leave a requested diet without a documented option. It can also print an allergen sheet.

## Running it
Building needs Python 3.11 or later and a C compiler. The program takes its own copy of Python with it, so ship all of out/.

    stet release -o out/menu-audit
    out/menu-audit --recipes example/recipes.toml --suppliers example/suppliers.toml \
      --diet nut-free example/wedding.html

The report begins like this:

    example/wedding.html: needs attention
    Labels: 1 contradicted, 1 unknown, 1 confirmed

    Contradicted labels
      Starter: Roast Tomato Soup (line 8): "No nuts" (nut-free)
        Tomato soup > basil dressing > olive oil > blended oil (supplier's substitute)
          Sol Oils says it may contain peanuts

    Courses without a documented option
      Starter (line 6): nut-free
        Roast Tomato Soup can't be called nut-free
          Tomato soup > basil dressing > olive oil > blended oil (supplier's substitute)
            Sol Oils says it may contain peanuts

    Unknown labels
      Dessert: Lemon sorbet (line 17): "GF" (gluten-free)
        Lemon sorbet > glucose syrup (in place of sugar)
          Pantry Direct says nothing about gluten

Name as many cards as you like, and repeat `--diet` for each request. `--diet vegan+nut-free` is one guest, who needs a single dish in each course that's both. `--allergen-sheet` adds [each dish's allergens](#the-allergen-sheet).

| Exit code | Meaning |
|-|-|
| 0 | Every dish has a recipe, every label and allergen list is confirmed, and every course has an option for each diet. |
| 1 | Something in the report needs attention. |
| 2 | An option or a file can't be used. Nothing is reported. |
| 3 | The report couldn't be written. |

## The files
All of them are UTF-8, and example/ has one of each.

**A card** is HTML, read with Python's html.parser. These classes can go on any elements:

| Class | Marks |
|-|-|
| `course` | A course, which holds one `course-name` and its dishes. |
| `dish` | A dish, which holds one `dish-name`. |
| `label` | One or more promises, such as `No nuts`, `V, GF` or `V GF`, or an icon with those as its `alt`. It covers the dish it's in, or else the whole course, or else the whole card. |
| `allergen-list` | A dish's [allergen list](#allergen-lists), such as `Contains: egg, mustard`. |
| `no-promise` | Text that mustn't be checked, such as the card's key or "vegan on request". |

**A dish's name can end in notes,** as in "Brownie (GF)" or "Sea bass\*". A note is text in round or square brackets, with no bracket inside it, or one of the marks \*, † and ‡. If the name matches no recipe, notes come off its end one at a time until what's left does. So "Brownie (GF)\*" gets the recipe "Brownie (GF)" if there is one, and otherwise "Brownie". Spaces beside a bracket don't count in any name. The report still shows the notes, with any marked words inside their brackets.
- **A bracketed note comes off only if, marked words aside, it's empty or would be wholly understood as a label.** "(with almonds)", "(halal)", "(serves 2)" and a picture with no words all stay on, so the dish may have no recipe. To get round that, add the whole name to the recipe's `printed_as`, or mark the words: `Sorbet (<span class="no-promise">serves 2</span>)`. Nothing checks that those words are harmless.
- **A recipe isn't guessed.** If a bracketed note came off, and a name of another recipe is what matched followed by notes, the dish has no recipe. With the recipes "Brownie" and "Brownie (GF)", that goes for "Brownie [GF]", "Brownie\* (GF)" and even "Brownie (V)". Add such a name to the right recipe's `printed_as`.
- "Brownie\*" still gets the plain "Brownie". So does `Brownie <i class="label">[GF]</i>`, which matches without its marked words. Keep the brackets outside the mark if they tell two dishes apart.
- A note is searched for promises as ordinary text is, with the same limits. If the dish has no recipe, they're unknown.
- A bracket in the middle of a name, or one that's never closed, stays on. So do the notes in the records' own names.

A `label` or a `no-promise` inside a dish's name may or may not be part of that name. If `<i class="label">Vegan</i> curry` could be either of the recipes "Curry" and "Vegan curry", the card is refused. Then move the label out of the name, or leave the word unmarked.

A comment that's never closed refuses the card, since a browser would print nothing after it.

A known wording in ordinary text, as in "Gluten-free brownie" or "GF brownie", is checked just as a label is. V and VE have to stand apart from other words there, as in "Brownie (V)". **Unknown wording is noticed only in a marked `label`.** There, "halal" or "wheat-free" is reported as unknown. In ordinary text it's passed over, and the card can still get the all-clear. A label with anything unknown in it is also searched as ordinary text is, so "No nuts*" is both unknown and checked for nuts.

An `img` is read only by its `alt`. In a label, one with no `alt` is an unknown label, quoted as `""`, so give a decoration `alt=""`. Outside a label it's passed over.

In a label or an allergen list, an `i` or `span` that has a class, isn't itself marked and has nothing at all inside is treated as an `img` with no `alt`. So `GF <i class="icon-nut-free"></i>` is unknown. Give a decoration `aria-hidden="true"`, on that element itself. **Other icons that a style sheet draws are passed over:** one in ordinary text, one with another tag, and one with even a space inside.

**A disclaimer can be taken for a promise.** "We can't guarantee that our dishes do not contain nuts" promises nut-free unless it's marked `no-promise`.

The diets are vegan (VG, VE), vegetarian (V), pescatarian, dairy-free (DF), gluten-free (GF), nut-free (NF), and alcohol-, celery-, egg-, fish-, lupin-, mustard-, peanut-, sesame-, shellfish-, soy-, sulphite- and tree-nut-free. "No nuts", "contains no nuts", "without nuts", "free from nuts", "free of nuts" and "does not contain nuts" all mean nut-free, and so on for the others. "Do not", "doesn't" and "don't" work as "does not" does, and "contains neither" as "contains no" does. "Any" right after one of these wordings is part of it, as in "Does not contain any nuts".

**A promise can list several things,** in a label, a name or any other text. "No dairy or nuts" is reported as "No dairy" and "No nuts".
- A list is single words, or "tree nut(s)", joined by a comma, "and", "or", "nor", "&" or "/". A comma may also come before "and", "or" or "nor". Hyphens don't matter, as in "Gluten- and dairy-free".
- It comes right after "suitable for", or after "no", "free from" or another of the wordings above, or right before "free". A colon or ":-" after the wording counts as a space, as in "Free from: dairy, nuts" or "Free from: nuts".
- A word that isn't known, such as "wheat", doesn't end the list. In a label it's unknown.
- "Not" and "non" cancel only the wording right after them. "Not suitable for vegetarians or vegans" promises nothing, and "Not spicy, gluten and dairy free" promises both diets.

The reading has limits:
- **A list can raise a false alarm.** "Poached egg, gluten-free toast" also promises egg-free. To get round that, write "Poached egg; gluten-free toast" or "Poached egg with gluten-free toast", or mark the ingredient: `<span class="no-promise">Poached egg</span>, gluten-free toast`.
- **An item of several words ends a list, and bullet points don't make one.** In ordinary text, the nuts aren't checked in "No added sugar or nuts", or in "Free from" above the bullet points "dairy" and "nuts". Mark such text as a `label`, where it's reported as unknown, or spell each promise out.
- A name, a `label`, an `allergen-list` and a `no-promise` are each read apart from the text around them, so keep a list wholly inside or outside them.
- **"Neither" promises nothing without "contains" right before it.** In ordinary text, "Our cakes contain neither dairy nor nuts" and "Contains: neither dairy nor nuts" aren't checked, and the card can get the all-clear. Write "Contains neither dairy nor nuts" or "No dairy or nuts".
- **"Any" counts only right after the wording.** In ordinary text, the nuts aren't checked in "Without any dairy or any nuts". Write "Without any dairy or nuts".
- Text is searched both as it stands and with every `sup` left out, so `No dairy<sup>1</sup> or nuts` is checked in full. **Other footnotes can hide a promise,** such as the nuts in "No dairy[1] or nuts" or `Nut<span>1</span>-free`. Put them in a `sup`, or mark them `no-promise`.
- "Gluten - free", "Ⓥ" and the V of "With cream V" promise nothing in ordinary text.
- A "not" just before a wording cancels it even if it's about something else, as with "Nut free" on the line after "Spicy or not".
- Markup can raise a false alarm, as `Henry <i>V</i>` does.
- A card that's cut short is audited as it stands, since that's all that would be printed.

**Recipes** are TOML, read with Python's tomllib. An ingredient is another recipe or a supplier's product.

```toml
[[recipe]]
name = "Tomato soup"
printed_as = ["Roast tomato soup"]          # other names that a card may print
ingredients = ["tomatoes", "basil dressing"]
substitutes = { tomatoes = ["passata"] }    # allowed in this recipe
```

**Suppliers' records** are TOML too. If an ingredient has several, they all count.

```toml
[[product]]
ingredient = "passata"
supplier = "Pantry Direct"
contains = ["celery"]
may_contain = ["mustard"]
free_from = ["peanuts", "tree nuts"]
substitutes = ["tomato sauce"]              # allowed wherever passata is used
```

The substances are alcohol, celery, crustaceans, eggs, fish, gluten, lupin, meat, milk, molluscs, mustard, peanuts, sesame, soy, sulphites, tree nuts and other animal products. Declare gelatine, lard and animal rennet as meat, and honey as other animal products. **A substance that a record doesn't mention is unknown.** Write `free_from = ["everything else"]` only if the supplier has ruled out all of them that its warnings don't name.

## Allergen lists
Guests take what a list leaves out for a promise. The 14 allergens are all the substances but alcohol, meat and other animal products. If the example's soup had this list:

```html
<p class="allergen-list">Contains: celery. May contain nuts.</p>
```

it would be among the contradicted labels, since "nuts" doesn't warn of peanuts:

    Starter: Roast Tomato Soup (line 8): "Contains: celery. May contain nuts." (allergen list)
      Tomato soup > basil dressing > olive oil > blended oil (supplier's substitute)
        Sol Oils says it may contain peanuts

**An unmarked "Contains eggs" isn't checked,** and its card can get the all-clear. But once any dish on a card has a marked list, each dish without one is checked as if it said "None", and is shown as `"" (no allergen list)`.

- A dish can have one list, directly in it, which holds no mark but `no-promise`. Any other list refuses the card.
- A list names allergens as the records do, or as dairy, egg, peanut, soya, sulphite, sulfite(s) or tree nut. "Shellfish" is crustaceans and molluscs, and "nut(s)" is tree nuts alone. Case, punctuation, "and" and "or" are ignored, and icons are read as in a label.
- An allergen is listed as *possible* if the last lead before it is "may contain" or "traces of". After "contains", "allergens" or no lead, it's listed as *contained*, which wins if it's both. "Allergens" right after "may contain" or "traces of" is part of that lead, so "May contain allergens: milk" lists milk as possible. "None" may come only first, or right after a lead.
- **Keep the lead inside the mark.** After an unmarked "May contain" or "Free from", the list "nuts" says that the dish contains them. So `Free from: <span class="allergen-list">nuts</span>` promises nothing, and a dish with almonds can get the all-clear.
- A list isn't understood if it has any other word, an unread picture, or neither an allergen nor "none". Its allergens still count. Any list is also searched for promises, as a name is.
- Nor is a list understood if "may contain" or "traces of" is the last wording in it, or in a pair of round or square brackets. So write "May contain nuts", and not "Nuts (may contain)". **Without brackets, a lead belongs to what follows it:** "Nuts: may contain. Egg" lists nuts as contained.
- A list with an unknown word is read and quoted with each tag as a space, if that makes it understood, as for `<span>Milk</span><span>Soy</span>`. It's all of the tags or none, so put a space or a comma between badges that also have drop caps.

A list counts as one label, after its dish's others:

| Verdict | When |
|-|-|
| Contradicted | A supplier says "contains" or "may contain" of an allergen that isn't listed, or "contains" of one that's listed as possible. |
| Unknown | Otherwise, if it isn't understood, no recipe matches, or the records have a gap. A supplier's silence is no gap for an allergen that's listed as contained. |
| Confirmed | Otherwise. Listing too much is no fault. |

## The allergen sheet
`--allergen-sheet` ends each card's report with every dish, whatever the card promises. It changes nothing else, not even the exit code. For the example, it adds:

    Allergen sheet
      Starter: Roast Tomato Soup (line 8)
        may contain: peanuts
      Dessert: Lemon sorbet (line 17)
        unknown: celery, crustaceans, eggs, fish, gluten, lupin, milk, molluscs, mustard, sesame, soy, sulphites

A "contains" line comes first, with what any supplier says is contained. Of the rest, "may contain" has what any warns of, and "unknown" what any is silent on, so those two can overlap. A missing record, an empty recipe or a dish with no recipe is silent on all 14. Empty lines are left out, and a dish with no lines gets `none of the 14 allergens`.

## What's proved
These hold for any cards and records, in a run that finishes. **They start from what was read.** Finding a card's dishes, promises and allergen lists, telling what their words mean, and reading the records are [only tested](#whats-only-tested). So a promise that's missed, or a name that's misread, can still get the all-clear. [REVIEWS.md](REVIEWS.md) has the known cases.

**Matching a dish**
- Notes come off the end of a name one at a time, and the dish can only get the first recipe that matches. Nothing comes off but a note and the spaces before it.
- It never gets a recipe by losing a note that was found to have unknown wording, or by a match that was found to be a guess. It has no recipe only for those reasons, or if nothing matches.
- A name that matches a recipe with all of its notes on gets that recipe. If marked words let it match two in that way, the card is refused.

Picking out each note's unmarked wording, and finding the other recipes that make a match a guess, are only tested. So is which spellings count as the same name, and the rest of handling marked words.

**Verdicts**
- Every label on a dish, on its course or on its card gets a verdict for that dish. Labels that promise the same thing may share one, and are then quoted just once.
- A label is confirmed exactly when its wording is known, the dish has a recipe, and everything that can end up in the dish supports it, at any depth and through any substitutes. For that, a recipe has to list ingredients. A product has to be declared free from what the diet rules out by all of its suppliers, with no warning of it.
- A label is contradicted exactly when a supplier says that one of those things contains, or may contain, what the diet rules out. Any other label is unknown.
- Every ingredient that contradicts a label is found, and so is every gap in the dish's records. Nothing else is taken for one, and each chain to one is really in the records and passes through nothing twice.
- A course has an option exactly when one of its dishes is confirmed for all of the request.
- A card is all clear exactly when every dish has a recipe, every label and allergen list is confirmed and every course has its options.

**Allergen lists and the sheet**
- Each allergen list gets the verdict in the table above. On a card that has any list, a dish without one is checked as if it said "None".
- A list is confirmed only if the records rule out every allergen that it leaves out, at any depth and through any substitute.
- With `--allergen-sheet`, a run that ends with 0 or 1 has written a sheet for each card.
- Every dish's allergens are worked out for the sheet as described above. One is left out only if the records rule it out.
- A list that has just the sheet's "contains" and "may contain" allergens for its dish is never contradicted.

Printing each dish and its allergens on the sheet is only tested.

**The report**
- Its first line says "all clear" exactly when the card is.
- Each label and allergen list is quoted, with its course and dish, in the section for its verdict. Below it is a chain to every ingredient that contradicts it. If there's none, and its wording is understood, there's a chain to every gap.
- Each course without an option, and each dish without a recipe, is in its section.
- Only dishes that are confirmed for all of a request are picked as a course's options.

That each section has the right title, and that "Documented options" shows just the dishes that were picked, is only tested.

**The exit code**
- Apart from `--help`, it's 0 only if every card that's named is all clear for every `--diet`, and each one's report was written.
- Once all the reports are written, it's 0 if every card is all clear, and otherwise 1.

**Wording that isn't understood**
- No part of a marked label's text is passed over, except what separates its promises, such as "or" and ";". Each part is either read as known promises or is an unknown label.
- A card is never all clear if a dish, a course or the card itself has an unknown label. A `--diet` with unknown wording is refused.
- A picture in a label is unknown if it has no words and isn't a decoration. An allergen list with one isn't understood. Finding such pictures and icons is only tested.
- A label is also searched as ordinary text. If the dish contradicts a promise that's found that way, it contradicts one of the label's promises too.

Which marks separate promises is only tested, and so is that searching a label finds all that it would in unmarked text.

## What's only tested
- Reading the HTML and TOML, and the rest of matching names. Generated files check that each warning, substitute and label gets through, that a label covers the right dishes, that a dish gets its own recipe and never a near match, even if its name has marked words or notes, that a note comes off just if it may, and that ambiguous or circular recipes are refused. Short comments are compared with the HTML standard's rules for where they end.
- Which diet each wording stands for, and finding promises in ordinary text. Generated text checks that the words, typesetting and elements around a promise don't hide it, nor a `sup` anywhere in it, and that a promise in a note is found as it would be alone.
- That a list gets the same verdicts as its promises printed one by one, that it hides no other promise, and that no single word of a label is passed over. These are tried on generated lists and jumbles, and the last also on every label of two to four words from a small set.
- The list of what each diet rules out, and which substances are the 14 allergens.
- Finding and reading an allergen list, and the sheet's wording and order. They're compared with a plain model on generated lists and records, and lists copied from printed sheets are audited again.
- That each ingredient's first chain is a shortest one, and that every line of a recipe which brings a warning in is on one of the chains, unless its chain would repeat something.
- The rest of the report: its titles and counts, the order and wording of a chain, what it quotes from suppliers, why each dish isn't an option, and that it has no other entries. The whole program is compared with a plain model on generated records and cards.
- Exit codes 2 and 3.
- Size. One test has 20,000 products, 24,000 recipes and 1,000 dishes, which take about three seconds, with or without allergen lists and the sheet.

## What's checked as it runs
That a card has a course, a course has a dish, and a request has a diet. The proofs rely on these, and input without them is refused.

Nothing can check that the records match what the kitchen really cooks.
