# Reviews

## 2027-01-08, at 767d9d8

Three small bugs were found. Nothing panicked, and the charge added up wherever it was read.

**Tried on the page,** with the software GPU: Sign, the key and adding, in windows from 320 by 500 and 480 by 320 up, by touch and by keyboard; a line that ends over a panel; Remove in the middle of a line; every tube off while following an electron, through Power, the dials, a pause and a lost GPU; two tabs; full storage; and 120 random steps.

**Tried through tests:** a tube left off, or flashed at four speeds, in three signs at four settings of the dials; about 280 signs that were built to break the rule of half; Martini for 20 minutes under the magnet at each corner of the dials; and corners between strokes of three to four tube widths, and 1,800 random lines, each drawn both ways.

### Bugs

1. **A tube can keep less than half of its glow for a minute when another is switched off.**
   - Input: seven straight tubes at the usual dials. Five are krypton, 208 long (13 tube widths), then one is helium, 1,152 long, and the last is helium, 68 long. Run them for 20 seconds and switch off tube 6. Count tube 7's glowing atoms at every step from 80 to 140 seconds, here and in a copy with all on. This was run on a `Circuit` of `samples.rows`, and not drawn on the page.
   - Right: at least half. The ticket and README.md promise that on average, and README.md takes the average over a minute.
   - Seen: 9.3 atoms against 19.8, which is under 47%. Three krypton tubes of 372, a helium one of 1,104 and an argon one of 68, with tube 4 switched off at 20 seconds, give 14.9 against 30.8 in the same minute.
   - It's rare, and it passes. The first sign keeps 59% over five minutes, and no sign was under half over its whole run.
2. **While a tube is added by keyboard in a small window, the heading covers part of the sign.**
   - Input: at 480 by 320, choose Open, press Enter on "Add a tube", move the focus to the picture, and press an arrow.
   - Right: "the whole sign is in sight with room around it" (README.md, Add a tube).
   - Seen: the top of every letter is under the heading, whose advice about the keys is written across the "o". At 320 by 500, the tip of Martini's stick is under it.
3. **After a line that's too short, the keyboard's next line doesn't begin at the torch.**
   - Input: at 1000 by 640, choose "Bend a tube" and move the focus to the picture. Press Left four times, Up four times, Enter, Down and Enter, which is refused as too short. Then press Enter, and Down four times.
   - Right: the line begins where the flame is shown, since "arrows move the torch, and Enter begins the line" (README.md).
   - Seen: the flame stays at (300, 224) after the refusal, but the line begins at the window's middle, (500, 320).

### For the owner to decide

- **With two tabs open, a refill can go unsaved without warning.** Hang your own sign in both, refill a tube with argon in one, and then with helium in the other. The second tab still says "Your own" and shows helium, but a reload brings back argon. That's deliberate, so that it can't erase the first tab's work. Should it say so?
- **Over how long is "on average at least half" meant?** If it's two minutes or more, no sign that was tried breaks it, and bug 1 is only a matter of README.md's words.

## 2027-01-08, at 3cc74b8

This looked where the review above didn't. Three more bugs were found, and the first can lose saved tubes. Nothing panicked.

**Tried on the page,** in Chromium with the software GPU: a second tab that's open, frozen or reached by Back; blocked storage; a pen, a right click in the middle of a line, and a line that ends outside the window; refills of about 20 random signs, which were all saved; a slow line that takes all the glass; closed and touching tubes from close up; the controls at every fourth width from 320 to 1,400; windows down to 100 by 60; and up to 700 random acts in each of eight sessions, with up to three fingers. The total charge was 0 after every act. In two of those sessions a scratch copy also added up the energy, which stayed exact as its count passed 2^53.

**Tried through tests:** four signs left on for 90 minutes, whose particles level off and whose bands stay; three gases at nine settings of the dials; eight tubes in series at five; Power flashed 300 times at three speeds; the magnet at the ends of the dials; and 7,000 lines with loops and retraced strokes.

### Bugs

1. **Adding to "Your own" erases the tubes that another tab has added to it, without warning.**
   - Input: at 1000 by 640, bend a tube in tab A, from (400, 100) to (400, 400). In tab B, choose "Your own", add two tubes, and close B. Back in A, add a tube from (700, 100) to (700, 400). Reload, and choose "Your own".
   - Right: B's tubes are kept, or A shows that its sign is out of date before it replaces them. README.md says that "Your own" is "the last sign that you bent, added to or removed from", which by then has three tubes.
   - Seen: A still calls its one tube "Your own". After the reload the sign has two tubes, and both of B's are gone for good. Before the reload, Undo does save them again, but they only show once another shape and then "Your own" are chosen, so nobody would know.
   - The review above met the same out-of-date tab, but only a refill was lost there.
2. **In a low window, the electron that's followed is under the controls.**
   - Input: on a touch screen of 740 by 280, about what a sideways phone has under its address bar, tap "One electron".
   - Right: "watch its energy build up and be spent" (README.md). There's clear room between the heading and the small view.
   - Seen: the electron is held at about y = 140, and the controls begin at 137. Only the top half of its ring shows. The controls cover the window's middle at 568 by 270 too. Both are lower than the 320 that README.md says is tried.
3. **Where a tube's anode lies over its own gas, atoms glow on the metal.**
   - Input: at 1000 by 640, bend a full circle of radius 130 around (500, 280), clockwise from the top. Wait a few seconds, and click the top of the ring in the small view.
   - Right: the anode is in front, so what's behind it is hidden or dimmed, as it is wherever else a tube crosses itself.
   - Seen: atoms, electrons, glows and ions are drawn at full brightness on the solid anode, so they seem to be inside it. Only the picture is wrong.

### For the owner to decide

- **Should adding a tube switch Power on and set the pace to Normal?** With Power off and Slow chosen, it does both. That looks deliberate, but README.md doesn't say so.
- **Should an electrode that's behind another tube be labeled?** Draw a T's stem upward, and add its bar over the stem's end. At Bands, "Anode" is written on the bar's gas, with only a sliver of the electrode in sight.
- **How small a window has to work?** On a touch screen of 320 by 256, the controls leave no room for the small view or the balance.
