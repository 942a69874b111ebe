# Banquet Menu Label Audit

Checks the dietary labels on menu cards against the kitchen's recipes and its suppliers' records. It follows preparations within preparations and every approved substitute. It reports the labels that are contradicted or unknown, the chain of ingredients behind each, and the courses that leave a requested diet without a documented option.

## Running it
Building needs Python 3.11 or later and a C compiler. The program takes its own copy of Python with it, so ship all of out/.

    stet release -o out/menu-audit
    out/menu-audit --recipes example/recipes.toml --suppliers example/suppliers.toml \
      --diet nut-free example/wedding.html

The report begins like this:

    example/wedding.html: needs attention
    Labels: 1 contradicted, 1 unknown, 1 confirmed

    Contradicted labels
      Starter: Roast Tomato Soup (line 8): "No nuts" (nut-free)
        Tomato soup > basil dressing > olive oil > blended oil (supplier's substitute)
          Sol Oils says it may contain peanuts

    Courses without a documented option
      Starter (line 6): nut-free
        Roast Tomato Soup can't be called nut-free
          Tomato soup > basil dressing > olive oil > blended oil (supplier's substitute)
            Sol Oils says it may contain peanuts

    Unknown labels
      Dessert: Lemon sorbet (line 17): "GF" (gluten-free)
        Lemon sorbet > glucose syrup (in place of sugar)
          Pantry Direct says nothing about gluten

Name as many cards as you like, and repeat `--diet` for each request. `--diet vegan+nut-free` is one guest, who needs a single dish in each course that's both.

| Exit code | Meaning |
|-|-|
| 0 | Every dish has a recipe, every label is confirmed, and every course has an option for each diet. |
| 1 | Something in the report needs attention. |
| 2 | An option or a file can't be used. Nothing is reported. |
| 3 | The report couldn't be written. |

## The files
All of them are UTF-8, and example/ has one of each.

**A card** is HTML, read with Python's html.parser. These classes can go on any elements:

| Class | Marks |
|-|-|
| `course` | A course, which holds one `course-name` and its dishes. |
| `dish` | A dish, which holds one `dish-name`. |
| `label` | One or more promises, such as `No nuts`, `V, GF` or `V GF`, or an icon with those as its `alt`. It covers the dish it's in, or else the whole course, or else the whole card. |
| `no-promise` | Text that mustn't be checked, such as the card's key or "vegan on request". |

A `label` or a `no-promise` inside a dish's name may or may not be part of that name. If `<i class="label">Vegan</i> curry` could be either of the recipes "Curry" and "Vegan curry", the card is refused. Then move the label out of the name, or leave the word unmarked.

A known wording in ordinary text, as in "Gluten-free brownie" or "GF brownie", is checked just as a label is. V and VE have to stand apart from other words there, as in "Brownie (V)". **Unknown wording is noticed only in a marked `label`.** There, "halal" or "wheat-free" is reported as unknown. In ordinary text it's passed over, and the card can still get the all-clear. A label with anything unknown in it is also searched as ordinary text is, so "No nuts*" is both unknown and checked for nuts.

An `img` is read only by its `alt`. In a label, one with no `alt` is an unknown label, quoted as `""`, so give a decoration `alt=""`. Outside a label it's passed over.

**A disclaimer can be taken for a promise.** "We can't guarantee that our dishes do not contain nuts" promises nut-free unless it's marked `no-promise`.

The diets are vegan (VG, VE), vegetarian (V), pescatarian, dairy-free (DF), gluten-free (GF), nut-free (NF), and alcohol-, celery-, egg-, fish-, lupin-, mustard-, peanut-, sesame-, shellfish-, soy-, sulphite- and tree-nut-free. "No nuts", "contains no nuts", "without nuts", "free from nuts", "free of nuts" and "does not contain nuts" all mean nut-free, and so on for the others. "Do not", "doesn't" and "don't" work as "does not" does.

**A promise can list several things,** in a label, a name or any other text. "No dairy or nuts" is reported as "No dairy" and "No nuts".
- A list is single words, or "tree nut(s)", joined by a comma, "and", "or", "nor", "&" or "/". A comma may also come before "and", "or" or "nor". Hyphens don't matter, as in "Gluten- and dairy-free".
- It comes right after "suitable for", or after "no", "free from" or another of the wordings above, or right before "free". A colon after the wording counts as a space, as in "Free from: dairy, nuts" or "Free from: nuts".
- A word that isn't known, such as "wheat", doesn't end the list. In a label it's unknown.
- "Not" and "non" cancel only the wording right after them. "Not suitable for vegetarians or vegans" promises nothing, and "Not spicy, gluten and dairy free" promises both diets.

The reading has limits:
- **A list can raise a false alarm.** "Poached egg, gluten-free toast" also promises egg-free. To get round that, write "Poached egg; gluten-free toast" or "Poached egg with gluten-free toast", or mark the ingredient: `<span class="no-promise">Poached egg</span>, gluten-free toast`.
- **An item of several words ends a list, and bullet points don't make one.** In ordinary text, the nuts aren't checked in "No added sugar or nuts", or in "Free from" above the bullet points "dairy" and "nuts". Mark such text as a `label`, where it's reported as unknown, or spell each promise out.
- A name, a `label` and a `no-promise` are each read apart from the text around them, so keep a list wholly inside or outside them.
- "Gluten - free", "Ⓥ" and the V of "With cream V" promise nothing in ordinary text.
- A "not" just before a wording cancels it even if it's about something else, as with "Nut free" on the line after "Spicy or not".
- Markup can raise a false alarm, as `Henry <i>V</i>` does.
- A card that's cut short is audited as it stands, since that's all that would be printed.

**Recipes** are TOML, read with Python's tomllib. An ingredient is another recipe or a supplier's product.

```toml
[[recipe]]
name = "Tomato soup"
printed_as = ["Roast tomato soup"]          # other names that a card may print
ingredients = ["tomatoes", "basil dressing"]
substitutes = { tomatoes = ["passata"] }    # allowed in this recipe
```

**Suppliers' records** are TOML too. If an ingredient has several, they all count.

```toml
[[product]]
ingredient = "passata"
supplier = "Pantry Direct"
contains = ["celery"]
may_contain = ["mustard"]
free_from = ["peanuts", "tree nuts"]
substitutes = ["tomato sauce"]              # allowed wherever passata is used
```

The substances are alcohol, celery, crustaceans, eggs, fish, gluten, lupin, meat, milk, molluscs, mustard, peanuts, sesame, soy, sulphites, tree nuts and other animal products. Declare gelatine, lard and animal rennet as meat, and honey as other animal products. **A substance that a record doesn't mention is unknown.** Write `free_from = ["everything else"]` only if the supplier has ruled out all of them that its warnings don't name.

## What's proved
These hold for any cards and records, once they've been read and the dishes matched to recipes. They're about a run that finishes, and don't say that it will.

**Verdicts**
- Every label on a dish, on its course or on its card gets a verdict for that dish. Labels that promise the same thing may share one.
- A label is confirmed exactly when its wording is known, the dish has a recipe, and everything that can end up in the dish, at any depth and through any substitutes, is either a recipe with ingredients, or declared free from what the diet rules out by all of its suppliers, with no warning against it.
- A label is contradicted exactly when a supplier says that one of those things contains, or may contain, what the diet rules out. Any other label is unknown.
- Every ingredient that contradicts a label is found, and so is every gap in the dish's records. Nothing else is taken for one, and each chain to one is really in the records.
- A course has an option exactly when one of its dishes is confirmed for all of the request.
- A card is all clear exactly when every dish has a recipe, every label is confirmed and every course has its options.

**The report**
- Its first line says "all clear" exactly when the card is.
- Each label is quoted, with its course and dish, in the section for its verdict. Below it is a chain to every ingredient that contradicts it, or if there's none, to every gap.
- Each course without an option, and each dish without a recipe, is in its section.
- The list of a course's options has only dishes that are confirmed for all of the request.

**The exit code**
- Apart from `--help`, it's 0 only if every card that's named is all clear for every `--diet`, and each one's report was written.
- Once all the reports are written, it's 0 if every card is all clear, and otherwise 1.

**Wording that isn't understood**
- The text of a marked label is cut into pieces, at the joiners of its lists and at separators such as ";". No piece is passed over. Each is a known wording as a whole, or is nothing but short forms that each get a label, or is just an item of a list that's spelled out as a known wording, or is an unknown label.
- A card with an unknown label anywhere on it is never all clear, and a `--diet` with one is refused.
- A label in which a picture with no words was found has an unknown label. Finding the pictures is only tested.
- If a dish contradicts a promise that's found by searching a label as ordinary text, it contradicts one of that label's promises too. That this search finds what it would in unmarked text is only tested.
- These proofs leave out which marks are joiners and separators, which colons are spaces, which differences of spelling are ignored, and taking each label from the HTML to its dish, course or card. Those are only tested.

## What's only tested
- Reading the HTML and TOML, and matching names. Generated files check that each warning, substitute and label gets through, that a label covers the right dishes, that a dish gets its own recipe and never a near match, even if part of its name is marked, and that ambiguous or circular recipes are refused. Short comments are compared with the HTML standard's rules for where they end.
- Which diet each wording stands for, and finding promises in ordinary text. Generated text checks that the words, typesetting and elements around a promise don't hide it.
- That a list gets the same verdicts as its promises printed one by one, that it hides no other promise, and that no single word of a label is passed over. These are tried on generated lists and jumbles, and the last also on every label of two to four words from a small set.
- The list of what each diet rules out.
- That each ingredient's first chain is a shortest one, and that every line of a recipe which brings a warning in is on one of the chains.
- The rest of the report: its titles and counts, the order and wording of a chain, what it quotes from suppliers, why each dish isn't an option, and that it has no other entries. The whole program is compared with a plain model on generated records and cards.
- Exit codes 2 and 3.
- Size. One test has 20,000 products, 24,000 recipes and 1,000 dishes, which take about three seconds.

## What's checked as it runs
That a card has a course, a course has a dish, and a request has a diet. The proofs rely on these, and input without them is refused.

Nothing can check that the records match what the kitchen really cooks.
