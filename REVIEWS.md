# Reviews

## 9 January 2027, at 44600a7

One bug, in the drawing. I found no wrong total, mark or count in ordinary play.

### Bug: one shard's tag can cover another's total, so the dial shows a false sum

**Input.** Open `?dial=tower-694`. It has XVII at three o'clock, XLII at seven and LIII at eleven. Draw three cracks:

1. from between the two I's of the XVII to between the two I's of the XLII (ticks 1130 and 2174);
2. from before seven to between the last two I's of the LIII (2100 and 3510);
3. from between the L and the I of the XLII to between the first two I's of the LIII (2222 and 3462).

**Right answer.** The two thin shards are worth 1 + 1 = 2 and 1, and both should be readable. SPEC.md has each shard "showing its arithmetic".

**What it did.** The tag "1" lies just over the "2" of the tag "1 + 1 = 2", so the dial reads **"1 + 1 = 1"**, and stays so once the shards have stopped. The list beside the dial is right.

Two cracks are enough. On `?dial=tower-7175`, with XLII at ten, draw from one side of its L to the other (3106 and 3178), and from before ten to between its I's (3000 and 3226). The tag "50" covers most of the 11 in "10 + 1 = 11".

It's rare. A total was partly or wholly covered after 6 of about 5,500 random tries at a crack, many of them aimed near an earlier one. Going by their places and widths, no two tags overlap on the Answer of any of the 39,996 dials.

### For the owner to decide

README.md allows each of these, but a player could mind. I saw them all.

- **A link can cost a half-done dial its cracks.** Draw three cracks on tower clock 1 and close the tab. Its link opens it uncracked, marked "Unfinished". One crack there replaces the three in the logbook, with no warning, and Undo doesn't bring them back.
- **A hint or a crack that can't be saved is lost without a word.** With local storage full, take a hint on pocket watch 1 and draw a crack. It's marked "Unfinished", and there's no warning. Free the storage, close the tab and solve it in another, and it's "Unaided". Answer does warn, but a reload then calls the answer "A clean break!", and once there's room, drawing it again is "Unaided".
- **A removed dial's hints count, though nothing shows them.** Take a hint on pocket watch 1, remove it, and solve it in a new tab, where it has no mark and no star. It's "1 hint". The ticket doesn't say which is wanted.
- **A finished mark can change.** When one tab won a dial in the same millisecond as another pressed Answer, "Unaided" turned into "Answer seen" in 8 tries of 10, and the reverse happened in the other 2. That took a script, so it's unlikely to hurt anyone.
- **A hint from before the logbook doesn't count in another tab,** where a win is "Unaided" while the first tab still shows the star.

README.md doesn't cover this one. A double click on an entry opens its dial, and the second press then lands on the clock beneath, where it can start a crack.

### What I tried

Except for the search of every Answer, this was all on the built site in Chromium.

- **The proved rules:** those 5,500 cracks and 240 Answers, against a separate model of refusals and totals. They all agreed. On those cracks and on 1,000 Answers, every letter was drawn within its own shard alone.
- **Remove:** double clicks, double taps and held keys, on first, last and only rows and at the ends of pages; 320 wide; the focused row removed by another tab; shortcuts while the logbook is open.
- **Storage:** full, blocked, an entry cut short, a stamp far in the future, and all 39,996 entries with two tabs open. With those, the page loaded in 0.8 s, and a removal took under 0.1 s.
- **The rest:** midnight in five time zones and the day after no. 9999, odd typed numbers, a drag let go off the dial, and Undo, which goes back 1,000 steps.

## 9 January 2027, a second look, at c88e165

I found no new bug. The code hasn't changed since the review above, so its bug is still open.

### For the owner to decide

I saw each of these. README.md allows the first two, and doesn't cover the others.

- **A day's dial that's solved early looks done, but the streak is lost.** On 9 January, solve pocket watches 9 and 10, as you might if a friend further east sent their link of the day. On the 10th, "Today's dial" opens no. 10 solved, with "Unaided" and "This is today's dial". The day isn't won, even if you mend it and solve it again, and on the 11th the streak is 0. Nothing on the page says that the day now needs another level's dial.
- **A wider font can hide the ends of a tag's sum.** With only the DejaVu fonts installed, open `?dial=pocket-6151`. Draw two cracks that cut out a strip holding just the first I of the XIII and the I of the XIV (ticks 1334 to 1974, and 1382 to 1926). The pale text of "10 + 2 + 5 = 17" runs off its dark tag onto the pale shard, so it's easily read as "0 + 2 + 5 = 1". The list beside the dial is right. README.md vouches only for Liberation Serif's sizes, and I had no phone's fonts to try.
- **Large text overflows the buttons on a phone.** At 360 wide, with the browser's font size at 24, the labels run into the buttons beside them, and the end of "New dial" can't be read on a solved dial.
- **A tab left open from before Remove was added still lists a removed entry.** Merely being open, it doesn't bring the entry back in other tabs.

### What I tried

This was all on the built site in Chromium.

- **Every dial, in the page's own JavaScript,** which the tests only sample. I opened all 39,996 by number and pressed Answer. Their numerals, goals and answers match the digests in slow/every_link.sh, and a separate model agrees that each Answer misses the letters, gains by splitting and makes equal shards. No level has a face twice. The slowest took 0.6 s to open, on a busy machine.
- **The drawing, 320 wide:** about 4,100 random cracks, 345 random Answers, and the 500 Answers with the longest tags. The figures on each shard added up to its total in the list, and no tag's text left the window. At worst, a tag covered a sixth of a letter.
- **Presses that land twice:** double clicks and taps on an entry that lies over Hint, Answer or New dial, and Enter held on seven of the buttons. None pressed what was beneath, and a held Enter acted once. A double click on Hint does take two hints.
- **Interrupted cracks:** a second finger, a long press, a pin dragged off the dial, a dialog opened in mid-drag, and a phone turned between two taps. Shortcuts also worked after the focused button was disabled.
- **Links:** the site in a subfolder or as index.html, with a fragment, extra or repeated parameters, a bad escape or a full stop at the end, and Copy link after New dial.
- **Upgrades:** a game and progress saved by the build from before the logbook, and a tab of the build from before Remove beside a current one. Nothing was lost.
- **The rest:** the logbook's pager, mute after Back, forced colors, and a light theme.
