# Reviews

## 2027-01-08, at 767d9d8

Three small bugs were found. Nothing panicked, and the charge added up wherever it was read.

**Tried on the page,** with the software GPU: Sign, the key and adding, in windows from 320 by 500 and 480 by 320 up, by touch and by keyboard; a line that ends over a panel; Remove in the middle of a line; every tube off while following an electron, through Power, the dials, a pause and a lost GPU; two tabs; full storage; and 120 random steps.

**Tried through tests:** a tube left off, or flashed at four speeds, in three signs at four settings of the dials; about 280 signs that were built to break the rule of half; Martini for 20 minutes under the magnet at each corner of the dials; and corners between strokes of three to four tube widths, and 1,800 random lines, each drawn both ways.

### Bugs

1. **A tube can keep less than half of its glow for a minute when another is switched off.**
   - Input: seven straight tubes at the usual dials. Five are krypton, 208 long (13 tube widths), then one is helium, 1,152 long, and the last is helium, 68 long. Run them for 20 seconds and switch off tube 6. Count tube 7's glowing atoms at every step from 80 to 140 seconds, here and in a copy with all on. This was run on a `Circuit` of `samples.rows`, and not drawn on the page.
   - Right: at least half. The ticket and README.md promise that on average, and README.md takes the average over a minute.
   - Seen: 9.3 atoms against 19.8, which is under 47%. Three krypton tubes of 372, a helium one of 1,104 and an argon one of 68, with tube 4 switched off at 20 seconds, give 14.9 against 30.8 in the same minute.
   - It's rare, and it passes. The first sign keeps 59% over five minutes, and no sign was under half over its whole run.
2. **While a tube is added by keyboard in a small window, the heading covers part of the sign.**
   - Input: at 480 by 320, choose Open, press Enter on "Add a tube", move the focus to the picture, and press an arrow.
   - Right: "the whole sign is in sight with room around it" (README.md, Add a tube).
   - Seen: the top of every letter is under the heading, whose advice about the keys is written across the "o". At 320 by 500, the tip of Martini's stick is under it.
3. **After a line that's too short, the keyboard's next line doesn't begin at the torch.**
   - Input: at 1000 by 640, choose "Bend a tube" and move the focus to the picture. Press Left four times, Up four times, Enter, Down and Enter, which is refused as too short. Then press Enter, and Down four times.
   - Right: the line begins where the flame is shown, since "arrows move the torch, and Enter begins the line" (README.md).
   - Seen: the flame stays at (300, 224) after the refusal, but the line begins at the window's middle, (500, 320).

### For the owner to decide

- **With two tabs open, a refill can go unsaved without warning.** Hang your own sign in both, refill a tube with argon in one, and then with helium in the other. The second tab still says "Your own" and shows helium, but a reload brings back argon. That's deliberate, so that it can't erase the first tab's work. Should it say so?
- **Over how long is "on average at least half" meant?** If it's two minutes or more, no sign that was tried breaks it, and bug 1 is only a matter of README.md's words.
