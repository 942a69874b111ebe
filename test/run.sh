#!/bin/sh
# Runs the built program, $PROGRAM, with its own copy of Python, on real files in an empty folder.
set -eu

cat > recipes.toml <<'END'
[[recipe]]
name = "Crème brûlée"
ingredients = ["cream"]
END

cat > suppliers.toml <<'END'
[[product]]
ingredient = "cream"
supplier = "Dale"
contains = ["milk"]
free_from = ["everything else"]
END

# Audits a dish with this label and any more markup, into the file out, and checks the exit code.
expect_exit() {
  echo "<div class=course><h2 class=course-name>Dessert</h2>
    <div class=dish><p class=dish-name>Cr&egrave;me br&#251;lée <i class=label>$2</i></p>
    ${3:-}" > card.html
  code=0
  "$PROGRAM" --recipes recipes.toml --suppliers suppliers.toml card.html > out 2>&1 || code=$?
  [ "$code" = "$1" ] || { echo "$2: expected exit code $1, but got $code: $(cat out)"; exit 1; }
}

expect_text() {
  grep -qF -- "$1" out || { echo "expected '$1', but got: $(cat out)"; exit 1; }
}

expect_exit 0 'No nuts'
expect_text 'card.html: all clear'

expect_exit 1 'Vegan'
expect_text 'Crème brûlée > cream'
expect_text 'Dale says it contains milk'

# The last item of a very long list is still checked, even after a very long word.
many() { yes "$1" | head -n 100000 | tr -d '\n'; }
expect_exit 1 "No $(many 'nuts, fish or ')$(many "a'")a or dairy"
expect_text 'Labels: 1 contradicted, 1 unknown, 2 confirmed'

# So is the last of very many colons, short forms, pictures or comments.
expect_exit 1 "$(many 'Free of: egg nor soy. ')$(many 'GF NF ')VG $(many '<svg>')"
expect_text 'Labels: 1 contradicted, 1 unknown, 4 confirmed'
expect_exit 1 "$(many '<!-->')$(many '<!-- x -- >')-->No dairy"
expect_text 'Labels: 1 contradicted, 0 unknown, 0 confirmed'

expect_exit 2 "$(many '<!-->')$(many '<!-- x -- >')No dairy"
expect_text 'line 2: this comment is never closed'

# The last lead of a very long allergen list still counts.
list="<p class=allergen-list>$(many 'Contains tree nuts, <img alt=egg>. ')"
expect_exit 0 V "$list Milk $(many '<b class=no-promise>')"
expect_exit 1 V "$list May contain milk"
expect_text 'Labels: 1 contradicted, 0 unknown, 1 confirmed'

# Very many notes all come off a dish's name, and the last one's promise is checked.
expect_exit 1 "V</i>$(many ' (GF)* [V]†')(DF)<i>"
expect_text 'Labels: 1 contradicted, 0 unknown, 2 confirmed'

# Very many footnotes hide no promise, and a list can have very many badges and brackets.
expect_exit 1 V "<p>No nuts$(many '<sup>1</sup>') or dairy"
expect_text 'Labels: 1 contradicted, 0 unknown, 2 confirmed'
expect_exit 0 V "<p class=allergen-list>$(many '(<b>Egg</b>Milk')$(many ')')"

echo 'oops' >> suppliers.toml
expect_exit 2 'No nuts'
expect_text 'suppliers.toml: not valid TOML'
