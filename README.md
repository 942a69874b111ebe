# Banquet Menu Label Audit

A hotel's menu cards make promises such as "No nuts", while its sauces and suppliers keep changing. This command checks those promises against the kitchen's recipes and its suppliers' records. It follows preparations within preparations, and every approved substitute. It tells the chef which labels are contradicted or unknown, the chain of ingredients behind each, and which courses have nothing for a guest's diet.

It can only check what it manages to read, so look through its [limits](#limits) before you trust an all-clear.

## Running it
Building needs Stet, Python 3.11 or later and a C compiler. The program takes its own copy of Python with it, so ship all of out/.

    stet release -o out/menu-audit
    out/menu-audit --recipes example/recipes.toml --suppliers example/suppliers.toml \
      --diet nut-free example/wedding.html

That prints this report:

    example/wedding.html: needs attention
    Labels: 1 contradicted, 1 unknown, 1 confirmed

    Contradicted labels
      Starter: Roast Tomato Soup (line 8): "No nuts" (nut-free)
        Tomato soup > basil dressing > olive oil > blended oil (supplier's substitute)
          Sol Oils says it may contain peanuts

    Courses without a documented option
      Starter (line 6): nut-free
        Roast Tomato Soup can't be called nut-free
          Tomato soup > basil dressing > olive oil > blended oil (supplier's substitute)
            Sol Oils says it may contain peanuts

    Unknown labels
      Dessert: Lemon sorbet (line 17): "GF" (gluten-free)
        Lemon sorbet > glucose syrup (in place of sugar)
          Pantry Direct says nothing about gluten

    Confirmed labels
      Starter: Roast Tomato Soup (line 8): "Vegan"

    Documented options
      Dessert (line 15): nut-free
        Lemon sorbet

You can name several cards, and repeat `--diet` for each guest. `--diet vegan+nut-free` is one guest, who needs a single dish in each course that's both. `--allergen-sheet` ends each report with the allergens that every dish contains, may contain or isn't known to lack.

| Exit code | Meaning |
|-|-|
| 0 | Every dish has a recipe, every label and allergen list is confirmed, and every course has an option for each diet. |
| 1 | Something in the report needs attention. |
| 2 | An option or a file can't be used, so nothing is reported. |
| 3 | The report couldn't be written. |

## The files
All of them are UTF-8, and example/ has one of each. [NOTES.md](NOTES.md) has the finer rules.

### Recipes and suppliers' records
Both are TOML. An ingredient is another recipe or a supplier's product, and if it has several suppliers, they all count.

```toml
[[recipe]]
name = "Tomato soup"
printed_as = ["Roast tomato soup"]          # other names that a card may print
ingredients = ["tomatoes", "basil dressing"]
substitutes = { tomatoes = ["passata"] }    # allowed in this recipe
```

```toml
[[product]]
ingredient = "passata"
supplier = "Pantry Direct"
contains = ["celery"]
may_contain = ["mustard"]
free_from = ["peanuts", "tree nuts"]
substitutes = ["tomato sauce"]              # allowed wherever passata is used
```

The substances are the 14 allergens (celery, crustaceans, eggs, fish, gluten, lupin, milk, molluscs, mustard, peanuts, sesame, soy, sulphites and tree nuts), and also alcohol, meat and other animal products. Declare gelatine, lard and animal rennet as meat, and honey as other animal products. **A substance that a record doesn't mention is unknown.** Write `free_from = ["everything else"]` only if the supplier has ruled out all that its warnings don't name.

### Menu cards
A card is HTML, and these classes can go on any of its elements:

| Class | What it marks |
|-|-|
| `course` | A course, which holds one `course-name` and its dishes. |
| `dish` | A dish, which holds one `dish-name`. |
| `label` | Promises such as `No nuts` or `V, GF`, or an `img` with those as its `alt`. They cover the dish that they're in, or else the course, or else the card. |
| `allergen-list` | A dish's allergens, such as `Contains: egg. May contain nuts.` |
| `no-promise` | Text that mustn't be checked, such as the card's key or "vegan on request". |

**The diets** are vegan (VG, VE), vegetarian (V), pescatarian, dairy-free (DF), gluten-free (GF), nut-free (NF), and alcohol-, celery-, egg-, fish-, lupin-, mustard-, peanut-, sesame-, shellfish-, soy-, sulphite- and tree-nut-free. Wordings such as "no nuts", "free from nuts" and "suitable for vegans" work too, and so do lists such as "No dairy or nuts". A known wording is checked even in ordinary text. In a label, any other wording is reported as unknown.

**A dish's name** has to match a recipe's `name` or `printed_as`. It can end in notes, as in "Brownie (GF)" or "Sea bass\*". If the whole name matches nothing, they come off one at a time until it does.

**An allergen list** counts as one more label. It's contradicted if a supplier warns of an allergen that it leaves out, or says "contains" of one that it gives only as "may contain". Failing that, it's unknown if it isn't understood, the dish has no recipe or the records have a gap. Otherwise it's confirmed. Listing too much is no fault, and "nuts" doesn't warn of peanuts. Once any dish on a card has a list, each dish without one is checked as if it said "None".

## Limits
### These can give a false all-clear
**What's on the card**
- A dish whose marks were forgotten isn't checked, and its label covers its neighbours. See that the allergen sheet has every dish.
- Text that's struck out, hidden by a style or in a `noscript` still counts, in an allergen list or as a dish. Delete it, or give it the `hidden` attribute.
- A card that's cut short is audited as it stands.

**Promises in ordinary text.** To get round any of these, mark all of the promise's words as a `label`. They're then either checked or reported as unknown.
- Unknown wording, such as "halal" or "wheat-free", is passed over.
- Some wordings are missed, such as "Free from both dairy and nuts", "No traces of nuts", "Our cakes contain neither dairy nor nuts", "Gluten - free", "No ‘nuts’", "With cream V", "Ⓥ" and decorative letters.
- A note is searched as ordinary text, so "Tart (Nut - free)" promises nothing.
- A list can end early. The nuts aren't checked in "No added sugar or nuts", "Without any dairy or any nuts" or "Nut + dairy free", in any bullet point but the first after "Free from", or if a marked element holds only part of the list.
- A footnote can hide a promise, as in "No dairy[1] or nuts". It doesn't if it's in a `sup` or a `no-promise`.
- A "not" cancels the wording after it even if it's about something else, as with "Nut free" on the line after "Spicy or not".
- A picture or an icon with no words is passed over.

**Allergen lists**
- An unmarked "Contains eggs" isn't checked, so mark it as an `allergen-list`.
- A checklist or a table counts every allergen that it names, ticked or not, and "soya milk" lists milk. Name only the dish's allergens.
- A lead such as "May contain" counts only inside the mark, and only for what follows it. So "Nuts: may contain. Egg" lists nuts as contained, as does `Free from: <span class="allergen-list">nuts</span>`. Write "Egg. May contain nuts".

**Names.** The report doesn't name the recipe behind a confirmed label, so print each dish's name unmarked, as its recipe has it.
- "Brownie\*" and `Brownie <i class="label">[GF]</i>` get the recipe "Brownie", even if there's a "Brownie (GF)".
- Marked words can be left out of a name even if they change the dish. They always are if they're inside other marked words, or come after the name's tenth.

**The records**
- A dish is an option by its records, even against its own allergen list. Keep the records as complete as the card.
- A suppliers' file that's cut at a line's end can lose a warning, and nothing can check that the records match what the kitchen cooks.

**Rare markup.** Write valid HTML, with each promise in plain text or an `img` of its own.
- A word is read as two if its first letter is a picture or a made-up element, or if it's split in SVG text. Styled initials can hide a promise if a price follows with no space.
- Even in a label, some pictures are passed over: an `input`, `image` or `video`, and an icon that a style sheet draws, unless it's an `i` or a `span` with a class and nothing at all inside. CDATA in an `svg`, a form field's value and an `iframe`'s page aren't read.
- Tags that overlap, or an end tag such as `</style x>`, can lose printed words. A tag in a `template` can end the element around it, and so cut a label short or add a dish that isn't printed.

### These can raise a false alarm
- "Poached egg, gluten-free toast" also promises egg-free. Use a semicolon or "with", or mark the egg `no-promise`.
- A disclaimer, such as "We can't guarantee that our dishes do not contain nuts", is taken for a promise, and so is `Henry <i>V</i>`. Mark them `no-promise`.
- A picture with no words makes a label or an allergen list unknown. Give a decoration `alt=""`, or `aria-hidden="true"` if a style sheet draws it.
- "Nuts (may contain)" isn't understood, so write "May contain nuts". Nor are badges that have drop caps, unless a space or a comma parts them.
- A note that isn't understood as a label, such as "(serves 2)", stays on, so the dish may have no recipe. Add the whole name to `printed_as`, or mark the note's words `no-promise`.
- With the recipes "Brownie" and "Brownie (GF)", even "Brownie (V)" has no recipe, since that would be a guess. Add it to `printed_as`.
- If `<i class="label">Vegan</i> curry` could be either "Curry" or "Vegan curry", the card is refused. Move the label out of the name, or leave the word unmarked.

### This can leave a chain out
A chain that would pass through anything twice isn't shown, and no longer way round is sought. So a line of a recipe can go unshown, though the ingredient at fault never does.

## What's proved
These hold for any cards and records, in a run that finishes. **They start from what was read,** so a promise that's missed, or a name that's misread, can still get the all-clear.

- **Verdicts.** Every label on a dish, its course or its card gets a verdict for that dish, though labels that promise the same thing may share one. It's confirmed exactly when its wording is known, the dish has a recipe, and the records of everything that can end up in the dish support it, at any depth and through any substitute. It's contradicted exactly when a supplier says that one of those things contains, or may contain, what the diet rules out.
- **Chains.** Every ingredient that contradicts a label is found, and so is every gap in the dish's records. Nothing else is taken for one, and each chain is really in the records and repeats nothing.
- **Options.** A course has an option exactly when one of its dishes is confirmed for all of the request, and only such dishes are picked.
- **Allergen lists and the sheet.** Each list gets the verdict that's described above. A confirmed list leaves an allergen out only if the records rule it out, and so does what's worked out for the sheet. A list that's copied from the sheet's "contains" and "may contain" allergens is never contradicted.
- **Unknown wording.** No part of a label's text is passed over, except what separates its promises. An unknown label withholds the all-clear, and an unknown `--diet` is refused. A picture that's found to have no words leaves its label unknown, and its allergen list not understood. If a dish contradicts a promise that's found by searching a label as ordinary text, it contradicts that label too.
- **Names.** A name that matches a recipe with all of its notes on gets that recipe, or is refused if marked words let it match two. Otherwise only notes come off, one at a time, until the first match. A dish never gets a recipe by a match that was found to be a guess, or by losing a note that was found to be unknown. It has no recipe only for those reasons, or if nothing matches.
- **The report.** It says "all clear" exactly when all that exit code 0 stands for is true of the card. Each label and allergen list is quoted in the section for its verdict, with a chain to every ingredient that contradicts it. If there's none, and it's understood, there's a chain to every gap. Each course without an option, and each dish without a recipe, is in its section.
- **The exit code.** Apart from `--help`, it's 0 only if every card is all clear, and its report and any sheet were written. Once they all are, it's 0 if every card is all clear, and otherwise 1.

The proofs rely on a card having a course, a course a dish, and a request a diet. Those are checked as the program runs, and input without them is refused.

## What's only tested
- Reading the HTML and the TOML is only tested, on generated files. That takes in finding a card's dishes, labels, allergen lists and pictures.
- What words mean is only tested: which diet a wording stands for, what each diet rules out, which marks separate promises, what an allergen list says, and finding promises in ordinary text.
- The rest of matching names is only tested: which spellings are the same, how marked words and a note's unmarked wording are picked out, and which recipes make a match a guess.
- The rest of the report is only tested: its titles, counts and wording, what it quotes from suppliers, why a dish isn't an option, the printing of the options and the sheet, and that it has no other entries. The whole program is compared with a plain model, on generated records and cards.
- Tests also check that each ingredient's first chain is a shortest one, which further chains are shown, and exit codes 2 and 3.
- One test has 20,000 products, 24,000 recipes and 1,000 dishes, which take a few seconds.

`stet prove` checks the proofs, and `stet test --scripts` runs the tests.
