# Crack the Clock Face

A puzzle for the browser. Draw cracks across a clock so that every shard adds up to the same total. A crack may pass between the letters of a numeral, so IX can become an I and an X, worth eleven together. Every dial needs a split that gains, as that one does.

Drag from rim to rim, or tap both ends, and the totals follow as you aim. Drag a crack's pin to move it. With a keyboard, tab to the dial and use the arrows and Enter. There are four levels, from a pocket watch (2 cracks, 3 shards) to a tower clock (4 cracks, 6 or 7 shards), with 9,999 numbered dials in each. Each new tab deals one at random, and "Copy link" shares it. The logbook marks each dial that you've played, and opens any of them again. An unfinished one can be removed from it. "Today's dial" is the same for everyone, and solving one each day keeps up a streak.

It's written in Stet, whose pages are experimental. It has only been tried in Chromium. It can't be played without sight: the gaps and sums have words, but where the hints and the pins are is only drawn.

    stet run --watch     # serves it at http://127.0.0.1:8080
    stet test --scripts  # runs the tests, some of them in Chromium
    stet prove           # proves the claims
    slow/every_dial.sh   # deals and plays all 39,996 dials
    slow/every_link.sh   # checks that each link still opens the same dial
    stet release         # writes the site to site/dist

## The rules

- Every letter belongs to exactly one shard, and no crack cuts through a letter.
- Neighboring letters of a numeral that stay on one shard are read together, in their original order.
- Each dial comes with a verified way to break it.

SPEC.md leaves the rest open, so these were decided here.

- A dial names how many shards it wants, and gives a limit on cracks. It also suggests a total, but any equal total wins.
- Cracks may cross or share an end. One that would leave a shard with no letter is refused, since that shard could never match the others.
- Three cracks that all cross each other meet at one point, wherever their ends are. They make six shards, with no chip between them. No other crack may cross any of the three, in whatever order they're drawn or moved.
- Numerals from four to eight o'clock stand upright, unlike those on most clocks, so that IX never looks like XI.
- A shard that's too thin to write on has its sum on a tag, which lies on its rim. If any two tags would touch, they all hang round the outside of the clock instead, each tied to its shard by a string. Once the shards have stopped, no shard's arithmetic covers another's.
- A link always opens the same dial, with the same answer. So Answer never has three cracks that meet, though a player's may.
- A link that names no dial, even an empty one, deals a new dial. The page says so until the player's next step, and a reload keeps that dial without the message.
- Undo takes back any change to the cracks, and also a new dial, another level or a dial that was opened. It doesn't take back a hint or a mark.
- The browser remembers the level, the mute button and the logbook. A dial doesn't count as solved if Answer was pressed on it first, on any visit.
- Each tab keeps its own dial, with its cracks and the hints taken on it. A reload brings them back, and so does coming back to the page in that tab, unless the address links to something else. A solved dial comes back solved, and doesn't ring or count again. A half-drawn crack and Undo's steps aren't kept.
- If Back shows a page from the browser's cache, it takes up the tab's latest game. If its address links to another dial, it keeps the game that it had, which becomes the tab's.
- A kept game that can't be read, or whose cracks its dial doesn't allow, is dropped. If the browser can't save, play goes on.
- When sound can't start or play, the game carries on silently.
- A key that's held acts once, except for the arrows, Undo and Redo.
- From 320 wide, at font sizes from 16 to 24, each control's label fits inside it, whole, and grows with the font size. Controls take more rows to make room, and the logbook's Close stays at its top right.
- The list of shards says nothing of how far a face is from the target until there's a crack.

### The logbook

So long as the browser can save, these always hold.

- A finished dial's mark never changes. "Unaided" means that no hint or answer for that dial was shown before it was solved, in any tab.
- No tab loses another's entries, and every count agrees with the logbook.
- A reload changes neither the tab's game nor the logbook.
- However a new tab comes to an unfinished dial, it has the cracks that the logbook kept.
- A removed entry stays out, in every tab and after a reload, until its dial is played again.
- Removing an entry changes no other entry, no level's counts and not the streak.

There are two limits to that. A hint from before the logbook was kept only by its own tab, so it counts once that tab makes a move on the dial. And browsers have no lock on this storage, so if two tabs finish the same dial within a few milliseconds, both end up with the mark that was saved last.

**Marks**
- A dial gets one entry at its first crack, hint or Answer. All tabs share the entries, and a dial's mark shows beside its name.
- It's "Unfinished" until it's first solved or Answer is pressed. Then it's "Unaided", "1 hint", "2 hints" and so on, or "Answer seen". The mark gives the furthest hint reached in any tab or visit.
- Dials that were solved before there was a logbook are "Solved", and others that were answered are "Answer seen".
- The entry with the latest change to its cracks, hint or Answer is first, even if it's finished. Undoing or redoing a crack is such a change. Entries from before the logbook are last, by level and number, until they're played again.
- An entry that can't be saved lasts for the visit, and is tried again at each move. The page warns at the first such move of a visit, and play goes on. It doesn't warn of another crack or hint until an entry has been saved again, but a win always warns, and Answer may. An entry that can't be read is left out.
- If Answer can't be saved, a tab that can keep its game also keeps that Answer was shown, through a reload or a change of dial. It saves that at its next move for which there's room, on any dial. Other tabs can't know until then, so a win in one of those can still be "Unaided", and closing the tab first loses it for good. After a reload, that entry has the place in the list of its last saved move, or else is last.

**Opening a dial**
- An unfinished entry opens with its hints, and its cracks as they were last changed in any tab. A solved one opens with the cracks that first won it, and doesn't ring. Others open uncracked, and so does one whose kept cracks aren't allowed.
- The logbook also takes a level and a whole number from 1 to 9999, in digits. That opens as its entry does, or uncracked. Anything else is refused, with the reason.
- Opening becomes the tab's game, and is one step for Undo, even if that dial was in play already. It changes no entry, and nor does undoing or redoing it. Like a link, it doesn't change the level that a new tab deals.
- A dial that comes by a link, or is dealt, opens as its entry does if that's unfinished, and changes no entry. If it's finished or removed, it opens uncracked, with no hints but the tab's own. A tab's own kept game of that dial comes first, even if it's uncracked.

**Removing an entry**
- Each unfinished entry has a Remove button, named for its dial. It takes the entry out at once, in every tab. It asks no question, opens no dial, and isn't a step for Undo. If the browser can't save that, the entry stays, and the page says so.
- A finished entry can't be removed, even from a tab that hasn't yet heard that it's finished. If one tab finishes a dial just as another removes it, the finished entry stays.
- The dial then has no mark, and opens as one with no entry does: uncracked, and with no hints but the tab's own. A tab that has it in play keeps its game.
- Its next change of cracks, hint or Answer, in any tab, enters it again, first in the list and with that tab's cracks. Opening it or reloading doesn't.
- Its hints still count towards its mark, or removing a dial would be a way to win it "Unaided" after a hint.
- The logbook stays open, with its filter and its order. If the last page is emptied, the one before it is shown.
- The focus goes to the next entry, or else the one before: to its Remove button if it has one, or else its name. With no entry left, it goes to the filter.
- A held Enter or a double click removes one entry, and does nothing to the one that takes its place.

**The dial of the day**
- 1 January 2027 is no. 1 at every level, each day has the next number, and 1 follows 9999. The day is the player's own, by their time zone.
- "Today's dial" opens that number at the level in play, as if it were typed. Midnight never changes the dial in play.
- A day is won when one of its four dials is first solved on that very day, with or without hints, but not after Answer. The streak is the days won in a row, ending today or yesterday.
- While any of today's four dials is in play, the page says that today is won just when the streak counts it. If it isn't won and this dial is finished, even by Answer, the page says that this dial can't win today, and names the levels whose dials still can, or says that none can.

## Limits

- A double click on an entry also presses the clock beneath, and one on Hint takes two hints.
- A tab that still runs a build from before Remove lists a removed entry.
- A win that couldn't be saved loses its mark at a reload. If Answer was pressed after it, the dial comes back as "Answer seen".

## What's proved

The proofs are about the game's rules, which treat each letter as a wedge of the rim, and each crack as its two ends. They don't say that a step always finishes. The page around the rules is only tested: what it draws, what it saves, and that it gives each rule the right dial, hints and time.

**The face**
- Its letters spell its twelve numbers in order, in the usual Roman way.
- Each letter stays within its own hour, and no two touch. Gaps and letters take turns round the rim, and a crack that ends at a gap touches no letter.

**Cracks**
- The player's cracks never exceed the limit, never end in a letter's wedge, and never leave a piece with no letter. No crack is drawn twice. If three all cross, any other keeps within one of their six slices.
- Three cracks that all cross, miss the letters and leave one in each slice are allowed, wherever their ends are, if the limit permits three. They make six shards.
- The rules refuse a change just when it would break one of those, and then nothing changes. The reason that's given is true, though its wording is only tested. The page also takes no new crack on a solved dial.
- Mending a crack is always allowed, so allowed cracks can be drawn in any order.
- The proofs know a piece only by which side of each crack it's on. That those are the pieces that real cracks would make is only tested.

**Shards and totals**
- The whole of each letter is on one side of every crack, and the letter is on exactly one shard.
- Letters are grouped for reading in their original order, with none lost or repeated. A group stays within one numeral and one shard, and is as long as it can be.
- Any part of a numeral is a proper numeral too, and is worth the number that it spells. A shard is worth the sum of its groups.
- Together the shards are worth the whole numerals, plus what's gained by parting pairs like IX.
- A dial counts as solved just when its cracks are allowed and make the right number of shards, all with the same total.

**Dials and hints**
- Every dial holds a solution whose cracks end at gaps, and Answer's step puts that one on the dial.
- A dealt dial has its level's numbers of cracks and shards. Every way to solve it, and not just the known one, parts a pair like IX.
- The suggested total is what each shard is worth in the known solution.
- The first hint's stars are just the gaps where that solution parts such a pair. A dealt dial has at least one, and together they gain just what the suggested total calls for. Later hints show that solution's cracks, and never all of them.
- The code in a link reads back as its own level and number.

**A kept game**
- It's restored just when its cracks are allowed on its dial and end at gaps, and it has taken no more hints than the dial has. It then has just those cracks. Choosing between it, a link and the logbook's entry is only tested.

**The logbook**
- No move changes a finished entry's mark, or the cracks that won it. A move is a change of cracks, a hint or Answer.
- On an unfinished entry, a win is marked with the furthest hint, and Answer makes it "Answer seen". A hint leaves its cracks alone, unless it was removed.
- However a dial is played and removed, one step after another, it's "Unaided" only if no hint or Answer was recorded before the win.
- When a tab's copy of an entry differs from the saved one, a saved finished mark stands. Otherwise a finished copy beats an unfinished one, even one that has more hints or was removed.
- Of two unfinished copies, the furthest hint is kept, and the later copy gives the cracks and says whether it's removed. So a removal beats any earlier copy, and any later move enters the dial again.
- A removal takes an unfinished entry off the list, drops its cracks and keeps its hints. It leaves a finished one as it is, and changes no day won. It's only tested that the mark beside the dial's name goes too, and that no other entry changes.
- Dials that were solved before the logbook are "Solved", and others that were answered are "Answer seen". That changes no other dial, and no finished entry.
- The list has each entry once, or just the unfinished, with the latest first and none that's removed. The levels' counts are only tested.
- An unfinished or won entry opens with its cracks just when those are allowed and end at gaps. Otherwise the dial opens uncracked. That it opens with the right hints is only tested.
- A typed number that's accepted is the one that was typed. Which are refused, and why, is only tested.
- The first day is no. 1, and each day has the next number, with 1 after 9999. A day is won just when a dial with its number was won on it. The streak is the whole run of those that ends today or yesterday. Working out the day from the clock and the time zone is only tested.
- Today is called won just when it's a day won. Otherwise, the dial in play is said to be unable to win it just when solving it wouldn't, and the levels that are then named are just those where solving today's dial would. The wording is only tested.

## What's checked as it runs

The code that designs dials isn't proved. Each design is checked as it's dealt, and thrown away unless its cracks solve it and end at gaps, and its whole numerals can't be shared out evenly. The proofs about dials rest on that check, and don't say that any design passes it.

That a face is given twelve numbers whose numerals fit is checked each time one is made.

## What's only tested

- That dealing ends. slow/every_dial.sh deals and plays every dial, and the other tests try a sample.
- That a link opens the dial that it always has. The tests fix the numerals, goal and answer of about a hundred dials at each level, and slow/every_link.sh fixes all of them. Those run as native code, and the page's own tests fix a few.
- That the pieces are those of real cracks. They're compared with straight chords, less the chip where three all cross, for every set of up to four cracks between eight places.
- The drawing: that letters stay inside their wedges and their own shards, that the shards cover the face once, and that they don't drift over each other's letters. Three cracks that all cross pass through one point, and cracks cross only at the corners of shards. Hints and the chisel stay between the letters as those drift. A written total stays within its shard, at Liberation Serif's sizes, and a tag is drawn over the notches and pins.
- The tags, on generated cracks: that none covers another shard's arithmetic or leaves the drawing, however far the shards drift. On an unsolved dial, one that hangs hides no letter, and its string crosses no other. A tag's width is reckoned from Liberation Serif, so a much wider font can run over its ends.
- The layout: that the dial fits 56 sizes of window, and holds still under the pointer in seven. Labels fit their controls in eleven windows, at several font sizes from 16 to 24, with Liberation Sans.
- The game's state. After every event in a page test, the cracks that are shown have to be allowed and end at gaps, and a half-drawn crack has to fit the dial as it is now.
- The page: what a press picks, dragging, tapping, interrupted touches, keys, advice, undo, hints, links, the count of solved dials, and the words and figures that it shows. Generated games check that the list of shards loses no letter, adds up, and shows a win just when there is one, that Undo and Redo retrace every step, and that a reload changes no dial, crack, hint or count.
- The logbook on the page: marks, order, counts, opening, removing, the keyboard and the focus, a phone, time zones and midnight. Generated games in two tabs are compared with a plain model of an entry. Others check which moves warn that they aren't saved, and that what's said of today agrees with the streak.
- That tabs which write at the same moment lose no entry, hint or removal, that 5,000 entries stay quick, that the game goes on when any part of Web Audio throws an error, that a page from the browser's cache catches up, that each way of coming to an unfinished dial brings its cracks, and that an Answer which couldn't be saved outlasts a reload. The scripts in test/ check those in Chromium, and need Python 3.

No test listens to the sound or judges the letters' shapes, and the page hasn't been tried with a screen reader.

## The code

| In site/src | What it has |
|-|-|
| rules/ | Numerals, cracks, shards, dealing, what a tab keeps, the logbook and the days, as plain functions with the claims |
| rules/proofs/ | The longer proofs, such as why counting pieces is enough to find a blank one |
| drawing/ | The shapes of letters, cracks and shards, and where labels and tags go |
| views/ | The markup, with a style sheet beside each view |
| game.stet, pointer.stet, keyboard.stet | The state, and the two ways to change it |
| logbook.stet, progress.stet, today.stet | What all tabs share, and which day it is |
| drift.stet | Where the shards are just now, for whatever marks a gap |

A link holds only a level and a number, so a change to the dealer, the designer, the letters' widths or Stet's random numbers could change which dial it opens. Run slow/every_link.sh after any of those.

The page uses Stet's look, icons, dialog, toasts, shortcuts and undo, and extra/data_table for the logbook's entries. The shards' sums aren't such a table, since they're a key to the drawing, with a few rows and nothing to sort or filter. The logbook has a key of local storage for each dial, and not `storage.records`, since a mark has to be settled from the latest entry at the moment of a win, and records load and save a little later. A removed entry keeps its key, with a flag, so that no tab mistakes it for one that has yet to be saved. In Chromium, an entry for each of the 39,996 dials fits, and the logbook then opens in about a tenth of a second.
