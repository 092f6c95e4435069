# Crack the Clock Face

This is a puzzle for the browser. You draw cracks across a clock so that every shard adds up to the same total. A crack may pass between the letters of a numeral, so IX can become an I and an X, worth eleven together. Every dial needs a split that gains, as that one does.

There are four levels, from a pocket watch (2 cracks, 3 shards) to a tower clock (4 cracks, 6 or 7 shards), and each has 9,999 numbered dials. "Copy link" shares a dial, the logbook lists the ones that you've played, and solving "Today's dial" each day keeps up a streak.

## Run it, and solve a dial

The game is written in Stet. Start it from this folder:

    stet run --watch

Then open <http://127.0.0.1:8080/?dial=pocket-1>. From twelve o'clock, that dial reads IX, V, VI, I, XII, II, XIII, XIV, IV, XV, III, X. Those make 94, and it asks for three shards of 32, so you have to gain 2.

1. Drag from between the V and the VI, just before two o'clock, to the middle of the XV at nine. The shards are worth 32 and 62.
2. Drag from between the I and the XII, just before four o'clock, to between the I and the V of the XIV at seven. That turns 14 into 11 + 5, and the page says "A clean break! All 3 shards make 32."

You can also tap a crack's two ends, and the totals follow as you aim. Drag a crack's pin to move it. With a keyboard, tab to the dial and use the arrows and Enter. If you're stuck, Hint gives away a little at a time, and Answer shows it all.

## The rules

SPEC.md gives the first three, and the rest were decided here. A *move* is a change to a dial's cracks, a hint or Answer.

### What must always hold

- Every letter belongs to exactly one shard, and no crack cuts through a letter.
- Neighboring letters of a numeral that stay on one shard are read together, in their original order.
- Each dial comes with a verified way to break it.
- A link always opens the same dial, with the same answer.

These hold too, so long as the browser can save, and apart from the [limits](#limits).

- A finished dial's mark never changes. "Unaided" means that no hint or answer for that dial was shown before it was solved, in any tab.
- No tab loses another's entries, and every count agrees with the logbook.
- A reload changes neither the tab's game nor the logbook.
- However a new tab comes to an unfinished dial, it has the cracks that the logbook kept.
- A removed entry stays out, in every tab and after a reload, until its dial is played again.
- Removing an entry changes no other entry, no level's counts and not the streak.

### Playing

- A dial names how many shards it wants, and gives a limit on cracks. It also suggests a total, but any equal total wins. A solved dial takes no new crack.
- Cracks may cross or share an end. One that would leave a shard with no letter is refused.
- Three cracks that all cross each other meet at one point, wherever their ends are, and make six shards with no chip between them. No other crack may cross any of the three, in whatever order they're drawn or moved. Answer never has three that meet.
- Undo takes back any change to the cracks, and also a new dial, another level or a dial that was opened. It doesn't take back a hint or a mark.
- A key that's held acts once, except for the arrows, Undo and Redo.
- When sound can't start or play, the game carries on silently.

### What the page shows

- Numerals from four to eight o'clock stand upright, so that IX never looks like XI.
- A shard that's too thin to write on has its sum on a tag, which lies on its rim. If any two tags would touch, they all hang round the outside of the clock instead, each tied to its shard by a string. Once the shards have stopped, no shard's arithmetic covers another's.
- The list of shards says nothing of how far a face is from the target until there's a crack.
- From 320 wide, at font sizes from 16 to 24, each control's label fits inside it, whole, and grows with the font size. Controls take more rows to make room, and the logbook's Close stays at its top right.

### How a dial opens

The browser remembers the level that was last chosen, the mute button and the logbook. Each tab also keeps its own game, which is a dial with its cracks and hints, but not a half-drawn crack or Undo's steps.

When the page loads, reloads or is come back to, the first of these chooses the dial.

1. A link in the address opens its dial. One that names no dial, even an empty one, deals a new dial. The page says so until the player's next step, and a reload keeps that dial without the message.
2. The tab's kept game comes back. It's dropped if it can't be read, or its dial doesn't allow its cracks.
3. A dial is dealt at random, at the remembered level. Following a link or opening a dial doesn't change that level.

If the tab has kept a game of that dial, it gives the cracks and hints, even if it's uncracked. A solved one comes back solved, and doesn't ring or count again. If Back shows a page from the browser's cache, that takes up the tab's latest game. But if its address links to another dial, it keeps the game that it had, which becomes the tab's.

The player can also *open* a dial, by its entry, by "Today's dial", or by typing a level and a number in the logbook. That takes a whole number from 1 to 9999, in digits, and refuses anything else with the reason. An opened dial becomes the tab's game, and is one step for Undo, even if it was in play already.

Unless a kept game comes first, the dial's entry decides how it looks.

- However it's reached, an unfinished dial has its entry's hints, and its cracks as they were last changed in any tab.
- A solved dial that's opened has the cracks that first won it, and doesn't ring. It's uncracked if it's linked or dealt, or was solved before the logbook.
- Any other dial, including a removed one, is uncracked. So is one whose entry has cracks that aren't allowed.
- A dial with no unfinished entry has no hints but the tab's own.

None of this is a move, so it changes no entry, and nor does undoing or redoing it.

### The logbook

- A dial gets one entry at its first move. All tabs share the entries, and a dial's mark shows beside its name. An entry that can't be read is left out.
- It's "Unfinished" until it's first solved or Answer is pressed. Then it's "Unaided", "1 hint", "2 hints" and so on, or "Answer seen". The mark gives the furthest hint reached in any tab or visit, and a dial doesn't count as solved if Answer was pressed on it first, on any visit.
- The entry with the latest move is first, even if it's finished. Undoing or redoing a crack is a move.
- Dials that were solved before there was a logbook are "Solved", and others that were answered are "Answer seen". They're last, by level and number, until they're played again.

### Removing an entry

- Each unfinished entry has a Remove button, named for its dial. It takes the entry out at once, in every tab. It asks no question, opens no dial, and isn't a step for Undo.
- A finished entry can't be removed, even from a tab that hasn't yet heard that it's finished. If one tab finishes a dial just as another removes it, the finished entry stays.
- The dial then has no mark, though a tab that has it in play keeps its game. Its next move, in any tab, enters it again with that tab's cracks.
- Its hints still count towards its mark, or removing a dial would be a way to win it "Unaided" after a hint.
- The logbook stays open, with its filter and its order. If the last page is emptied, the one before it is shown.
- The focus goes to the next entry, or else the one before: to its Remove button if it has one, or else its name. With no entry left, it goes to the filter.
- A held Enter or a double click removes one entry, and does nothing to the one that takes its place.

### The dial of the day

- It's the same for everyone. 1 January 2027 is no. 1 at every level, each day has the next number, and 1 follows 9999. The day is the player's own, by their time zone.
- "Today's dial" opens that number at the level in play. Midnight never changes the dial in play.
- A day is won when one of its four dials is first solved on that very day, with or without hints, but not after Answer. The streak is the days won in a row, ending today or yesterday.
- While any of today's four dials is in play, the page says that today is won just when the streak counts it. If it isn't won and this dial is finished, even by Answer, the page says that this dial can't win today, and names the levels whose dials still can, or says that none can.

### When the browser can't save

- Play goes on. An entry that can't be saved lasts for the visit, and is tried again at each move.
- The page warns at the first such move of a visit. It doesn't warn of another crack or hint until an entry has been saved again, but a win always warns, and Answer may.
- If Answer can't be saved, a tab that can keep its game also keeps that Answer was shown, through a reload or a change of dial. It saves that at its next move for which there's room, on any dial. After a reload, that entry has the place in the list of its last saved move, or else is last.
- If a removal can't be saved, the entry stays, and the page says so.

## Limits

- Stet's pages are experimental, and this one has only been tried in Chromium.
- It can't be played without sight. The gaps and sums have words, but where the hints and the pins are is only drawn, and it hasn't been tried with a screen reader.
- A tag's width is reckoned from Liberation Serif, so a much wider font can run over its ends.
- A double click on an entry also presses the clock beneath, and one on Hint takes two hints.
- Browsers have no lock on this storage. So if two tabs finish the same dial within a few milliseconds, both end up with the mark that was saved last.
- A win that couldn't be saved loses its mark at a reload. If Answer was pressed after it, the dial comes back as "Answer seen".
- Other tabs can't know of an Answer until it's saved, so a win in one of those can still be "Unaided". Closing its tab first loses that Answer for good.
- A hint from before the logbook was kept only by its own tab, so it counts once that tab makes a move on the dial.
- A tab that still runs a build from before Remove lists a removed entry.

## What's proved

The proofs are about the plain functions in site/src/rules. Those treat a letter as a wedge of the rim, a crack as its two ends, and a shard as one side of each crack. The proofs don't say that a step always finishes.

- **The face.** Its letters spell its twelve numbers in order, in the usual Roman way. Each stays within its own hour, no two touch, and a crack that ends at a gap touches none.
- **Cracks.** A change is refused just when it would exceed the limit, end in a letter, repeat a crack, leave a shard with no letter, or cross three that meet. Then nothing changes, and the reason that's given is true. Three that meet are allowed wherever they end, if the limit permits three and they miss the letters and leave one in each slice, and they make six shards. Mending a crack is always allowed.
- **Totals.** Each letter is wholly on one shard, and is read once, in order, with all its neighbors from that numeral and shard. Any part of a numeral is a proper numeral, and a shard is worth the sum of those that it has. Together the shards are worth the whole numerals, plus what's gained by parting pairs like IX. A dial counts as solved just when its cracks are allowed and make the right number of equal shards.
- **Dials.** Every dial holds a solution whose cracks end at gaps. Answer puts that one on the dial, and the suggested total is what its shards are worth. A dealt dial has its level's numbers of cracks and shards, and every way to solve it parts a pair like IX. A link's code reads back as its own level and number.
- **Hints.** The first stars just the gaps where the solution parts such a pair. A dealt dial has at least one, and they gain just what the suggested total calls for. Later hints show the solution's cracks, and never all of them.
- **Saved cracks.** A kept game, or an unfinished or won entry, gets its cracks back just when they're allowed and end at gaps. A kept game must also have no more hints than its dial does. A typed number that's accepted is the one that was typed.
- **Marks.** No move changes a finished mark, or the cracks that won it. On an unfinished entry, a win is marked with the furthest hint, Answer makes it "Answer seen", and a hint leaves its cracks alone unless it was removed. However a dial is played and removed, one step after another, it's "Unaided" only if no hint or Answer was recorded before the win. Marking the dials from before the logbook changes no other dial, and no finished entry.
- **Two copies of an entry.** A saved finished mark stands, and otherwise a finished copy beats an unfinished one. Of two unfinished copies, the furthest hint is kept, and the later gives the cracks and says whether it's removed.
- **The list.** It has each entry once, or just the unfinished, with the latest first and none that's removed. A removal drops an unfinished entry's cracks and keeps its hints. It leaves a finished one as it is, and changes no day won.
- **Days.** Their numbers, which are won, and the streak follow the rules above. Today is called won just when it is. Otherwise the dial in play is said to be unable to win it just when solving it wouldn't, and the levels that are then named are just those that would.

The code that designs dials isn't proved. Each design is checked as it's dealt, and thrown away unless its cracks solve it and end at gaps, and its whole numerals can't be shared out evenly. The proofs about dials rest on that check. That a face's twelve numerals fit is also checked each time one is made.

## What's only tested

Everything else is only tested, and that includes the whole page: what it draws, says and saves, and that it gives each rule the right dial, hints and time.

- **Dealing.** slow/every_dial.sh shows that dealing ends for every dial, and slow/every_link.sh that every link opens the dial that it always has. The other tests try a sample, and only a few of those run as the page's JavaScript.
- **Real cracks.** The proofs' shards are compared with those of straight chords, less the chip where three cross, for every set of up to four cracks between eight places.
- **The drawing.** On generated cracks, the shards cover the face once and keep their own letters and totals, and no tag covers other arithmetic or leaves the drawing. On an unsolved dial, a tag that hangs hides no letter, and its string crosses no other. Hints and the chisel stay between the letters as those drift.
- **The layout.** The dial fits 56 sizes of window, and holds still under the pointer in seven. Labels fit their controls in eleven, with Liberation Sans.
- **Play.** After every event in a page test, the cracks that are shown have to be allowed and end at gaps. Generated games check the list of shards, Undo and Redo, reloads, warnings, and what's said of today.
- **Opening and the logbook.** Which game comes first, the hints that it opens with, the levels' counts, which typed numbers are refused, that a removal changes no other entry, and working out the day from the clock are all only tested. Generated games in two tabs are compared with a plain model of an entry.
- **The built site.** The scripts in test/ try tabs that write at the same moment, 5,000 entries, full storage, Back's cache, large text, faults in Web Audio and a refusal to copy.

No test listens to the sound or judges the letters' shapes.

## Working on the code

    stet test --scripts  # runs the tests, which need Chromium and Python 3
    stet prove           # proves the claims
    slow/every_dial.sh   # deals and plays all 39,996 dials
    slow/every_link.sh   # checks that each link still opens the same dial
    stet release         # writes the site to site/dist

A link holds only a level and a number, so run slow/every_link.sh after any change to the dealer, the designer, the letters' widths or Stet's random numbers.

| In site/src | What it has |
|-|-|
| rules/ | The rules, as plain functions with their claims, and the longer proofs in rules/proofs/ |
| drawing/ | The shapes of letters, cracks and shards, and where labels and tags go |
| views/ | The markup, with a style sheet beside each view |
| game.stet | The dial in play, the moves and Undo |
| opening.stet, address.stet, tab_game.stet | How a dial opens, the link, and the game that a tab keeps |
| aiming.stet, pointer.stet, keyboard.stet | The crack in hand, and the two ways to draw it |
| logbook.stet, progress.stet, unsaved.stet | What all tabs share, and what's waiting to be saved |
| advice.stet, remarks.stet | The sentence that tells the player where they stand |
| drift.stet, sound.stet, today.stet | Where the shards are just now, the sounds, and which day it is |
| playing.tests, stored.tests, player.tests | The page tests' steps, their saved data, and the player in generated games |

The page uses Stet's look, icons, dialog, toasts, shortcuts and undo, and extra/data_table for the logbook's entries. The shards' sums aren't such a table, since they're a key to the drawing, with nothing to sort or filter. The logbook has a key of local storage for each dial, and not `storage.records`, since a mark has to be settled at the moment of a win, and records load and save a little later. In Chromium, an entry for every dial fits, and the logbook then opens in about a tenth of a second.
