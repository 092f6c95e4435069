# Crack the Clock Face

A puzzle for the browser. Draw cracks across a clock so that every shard adds up to the same total. A crack may pass between the letters of a numeral, so IX can become an I and an X, worth eleven together. Every dial needs a split like that.

Drag from rim to rim, or tap both ends, and the totals follow as you aim. Drag a crack's pin to move it. With a keyboard, tab to the dial and use the arrows and Enter. There are four levels, from a pocket watch (2 cracks, 3 shards) to a tower clock (4 cracks, 6 or 7 shards), with 9,999 numbered dials in each. Each visit deals one at random, and "Copy link" shares it.

It's written in Stet, whose pages are experimental. It has only been tried in Chromium.

    stet run --watch     # serves it at http://127.0.0.1:8080
    stet test            # runs the tests, some of them in Chromium
    stet prove           # proves the claims
    slow/every_dial.sh   # deals and plays all 39,996 dials
    stet release         # writes the site to site/dist

## The rules

- Every letter belongs to exactly one shard, and no crack cuts through a letter.
- Neighboring letters of a numeral that stay on one shard are read together, in their original order.
- Each dial comes with a verified way to break it.

SPEC.md leaves the rest open, so these were decided here.

- A dial names how many shards it wants, and gives a limit on cracks. It also suggests a total, but any equal total wins.
- Cracks may cross or share an end. One that would leave a shard with no letter is refused, since that shard could never match the others. Three cracks that all cross count as leaving such a chip, even if they seem to meet at a point.
- Numerals from four to eight o'clock stand upright, unlike those on most clocks, so that IX never looks like XI.
- The browser remembers the level, the mute button and which dials were solved without pressing Answer. It doesn't keep a half-cracked dial.

## What's proved

The rules treat each letter as a wedge of the rim, and each crack as its two ends. These hold for every call that returns.

- The player's cracks never exceed the limit, and never end in a letter's wedge. A change is refused just when it would break a rule, and then nothing changes.
- The whole of each letter is on one side of every crack, and the letter is on exactly one shard.
- Letters are grouped for reading in their original order, with none lost or repeated. A group stays within one numeral and one shard, and is as long as it can be.
- A dial counts as solved just when its cracks are allowed and make the right number of shards, all with the same total.
- Every dial holds a solution, and Answer shows one. The code that designs dials isn't proved, so each design is checked as it's dealt, and thrown away if it fails. The same goes for the rule that a dial's whole numerals don't add up to a multiple of its number of shards, which is why one has to be split.

## What's only tested

- What a group of letters is worth, and so each shard's total. Those are compared with sums worked by hand, and with a second way of adding them up.
- Counting the pieces that some cracks make, which is how a blank chip is noticed.
- That dealing ends, and that a solution can be drawn one crack at a time. slow/every_dial.sh tries that for every dial.
- The drawing: that letters stay inside their wedges and their own shards, that the shards cover the face once, and that they don't drift over each other's letters.
- The page: dragging, tapping, interrupted touches, keys, undo, hints, links and the figures that it shows.

No test listens to the sound, and the page hasn't been tried with a screen reader.

## The code

| In site/src | What it has |
|-|-|
| rules/ | Numerals, cracks, shards and dealing, as plain functions with the claims |
| drawing/ | The shapes of letters, cracks and shards, and where labels go |
| views/ | The markup, with a style sheet beside each view |
| game.stet, pointer.stet, keyboard.stet | The state, and the two ways to change it |

A link holds only a level and a number, so a change to rules/dealer.stet or rules/designer.stet changes which dial it opens.

The page uses Stet's look, icons, dialog, toasts, shortcuts and undo. It leaves out extra/data_table, since the shards' sums are a key to the drawing, with a few rows and nothing to sort or filter.
