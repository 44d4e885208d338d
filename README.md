# Inside the Neon

This page shows why a neon sign glows. You bend a glass tube, and then magnify it until you can see its atoms. Electrons speed up along the tube, light the atoms that they strike hard enough, and free more electrons when they strike harder. Nothing places the bright and dark bands. They grow out of those collisions, and out of the pull of the ions that are left behind.

## Try it

Run `stet run`, and open http://127.0.0.1:8080 in a browser that has WebGPU.

1. **Bend a tube.** Choose "Bend a tube", drag from left to right across the middle third of the window, and let go. The tube lights within a few seconds.
2. **Look inside it.** In the small view at the top right, click the tube a little way in from its left end. Blue electrons stream from left to right, and atoms flash orange where they're struck.
3. **Move its bands.** Turn Voltage down, and over a few seconds the bands slide to the right. Turn it up, and they crowd back toward the left.
4. **Push its glow.** Hold the pointer over the tube. It's a magnet, and presses the glow against one wall. Click to flip it, and the glow crosses to the other.

## What is proved, and what is only tested

It's **proved** that the charge in the gas, on the walls and through the wires always adds up to exactly zero. It's also proved that an atom glows or loses an electron only when a strike carries enough energy, and that the striker pays exactly that. A few rules about the wires, the switches, the glass, the lens and saving are proved too, and each is marked below.

Every other rule is **only tested.** That includes where the particles go, that bands form and move, all that the pictures show, and how the page works the proved parts: that it passes on Power and the dials as you set them, that a control acts on the chosen tube, that nothing but Lit switches one tube, that the sign only restarts when it's hung or its tubes or gas change, and that the page doesn't panic.

The proofs take the gases' figures and the field as they find them, and say nothing of a step that panics. Indexes and number ranges that the compiler can't prove are checked at run time. The tests read pixels from a software GPU, and the page hasn't been tried on a real one.

## The rules

### Making a sign

- **Bend a tube** starts a new sign from one line, or you can choose a ready-made sign. A tube holds neon, argon, helium or krypton. Martini comes with three gases, and any other new sign or added tube takes the chosen tube's.
- **Add a tube** takes another line, and its tube becomes the chosen one. A line is cut off where the sign's glass runs out. With eight tubes, or less glass than the shortest tube's four widths, adding is unavailable and the heading says why.
- Finishing a bend or an add switches Power on, and sets the pace to Normal. A short or canceled line changes nothing, and a second finger doesn't disturb a line.
- A corner between two straight legs, each at least three tube widths long, is rounded evenly, whichever way it's drawn. Where the legs are too close for the glass to turn between them, it makes an even bulb. Rounding never makes a line too short for a tube.
- **Remove** takes out the chosen tube, unless it's the only one, and chooses the one before it, or else the first.
- **Undo** takes back the last bend, add or removal, and so on back to the page's opening. The hung sign, its chosen tube and "Your own" return to how they were before it, so any refill since then goes too.
- **Proved:** A sign has from one to eight tubes, which share 150 tube widths of glass. An added tube goes last. Adding, removing or refilling one leaves the others with the same glass, place, gas and order.
- **Proved:** Whatever line is drawn, its tube is never given a bend so tight that the glass would fold. That no scribble breaks the glass, whose short pieces meet smoothly, is only tested.

### "Your own", and other tabs

- **"Your own"** is the last sign that you bent, added to or removed from. It's saved exactly in the browser, with its order and gases, and so is a refill of it. Refilling a ready-made sign leaves it alone. A tube that was saved without a gas opens with neon.
- When another tab saves "Your own", this tab has nothing left to undo, so that it can't erase that work. If it has a ready-made sign, that stays hung.
- If it has "Your own" hung, it hangs the new one, or the cocktail if the other tab's Undo has left none. A brief notice says why, and waits until the tab is in sight. Any unfinished line is dropped. The chosen tube keeps its number if there is one, and otherwise is the last. Power, the dials and the pace don't change.
- A tab that was frozen, or is reached by Back, catches up when it's shown. Adding, removing or refilling always starts from the sign that was last saved.
- **Proved:** Nothing is saved without first looking for what another tab has saved. That the page then takes up what it finds is only tested.

### Power, the dials and Lit

- The sign runs in steps, sixty to a second. Its tubes are wired in series: the transformer feeds the first cathode and the last anode, and a link joins each other anode to the next cathode. Each of six tubes in series has at least a third of the glow that it would have alone, and in the test the dimmest has about three quarters.
- **Power** and both dials serve every tube. The voltage's figure is the sum of what each tube that's switched on would take alone. Either dial crowds the bands together or spreads them out. Pressure does so through the tube's share of the voltage: thicker gas takes more volts, so that figure moves too.
- **Lit** switches the chosen tube off, and the list marks it "off". It then runs exactly as it would with the power off, so its glow dies away. It stays hung, and can still be chosen and looked into. Power and Lit don't change each other. A paused sign's spark waits until it runs, and switching either off and on within one pause does nothing. Switching isn't saved, is nothing to undo, and doesn't change a panel's size, which would move the lens.
- **The current goes round a tube that's off.** What its cathode would have given off, from the transformer or from a link, takes a bypass to the wire at its anode. So switching one tube never puts out another.
- **The rule of half:** at the usual dials, each of the others keeps at least half of its glowing atoms, as an average over five minutes. In Martini they keep about all of it. The tests ask for half in one minute, which is stricter (see Limits).
- **Proved:** A tube that's switched off gets no spark, nothing from its cathode, and no push from its field, whatever the power and the dials do. The same goes for every tube while the power is off. With the power off, or with every tube off, no electron goes round a tube either.
- **Proved:** A tube gets a spark just when it has power and had none in its last step, so switching one never sparks another.
- **Proved:** Switching a tube changes its switch and nothing else. The particles, the balance, the other switches, the sign, the choice of tube and the lens all stay as they were.
- **Proved:** Hanging a sign or refilling a tube starts all of the charge from zero, and switches every tube on. That every change of tubes or gas does one of those is only tested.

### Charge

All of these are **proved.**

- The charge in the gas, on the walls and through the wires always adds up to exactly zero, in each tube and across the sign. Each figure of the balance is a real count: of the electrons and ions in the gas, of the charge on the patches of glass, and of what has passed through the transformer's two wires or is held in a link.
- An electron or an ion only leaves the gas by the electrode or the patch of glass that it has reached. That surface gets its charge, no other does, and no other particle leaves in its place. An electrode takes every particle that reaches it.
- The cathode's new electrons come in by its own wire. A spark frees one electron from each patch of its tube's glass.
- A link never makes an electron or loses one. It holds what has come in at its two ends, less what has left by them. So an electron that falls back on its cathode is in it again, and an ion that reaches either end takes one from it.
- In each step with the power on and any tube on, a link passes on just the electrons that it held as the step began, or none until a shortfall is made up. They all go into the next tube if that's switched on, and all round it if it's off. In any other step, the link keeps them.

### Energy

All of these are **proved** for each tube, with the two energies of its own gas.

- A struck atom glows if the striker has the energy for a glow but not for an ion, and loses an electron if the striker has the energy for that. A weaker strike does neither, and nothing but a strike adds a glow or an ion. A strike reports what it really did.
- Exactly that energy is taken from the striker, which shares what's left with any electron that it frees. No other electron pays, nor does the power supply, and the striker isn't paid back.
- A step adds no energy but what each electron gains in that step's flight, and at most 1 eV with each electron from the cathode or the spark. Between steps, no electron's energy changes.
- In flight an electron gains the volts that it falls through, to within 0.01 eV, and nothing without a field. That goes by the field where the flight starts, and holds between the tube's ends, in a field of up to 10 V from one atom to the next. Its energy stops at 0 and at 1,000 eV.
- A strike or a rebound leaves the electron as far along the tube as it flew, so it isn't paid twice for one fall.
- All the energy that has been put into the tube is in its electrons, glows and ions, or has left as light or heat, which never come back.
- The magnet changes nothing about an electron but its heading.

### The gas and the magnet

- Each gas has its real energies for a glow and an ion. The field is always a number, adds up to the voltage, and stays under those 10 V.
- The cocktail's spark frees 752 electrons, and the transformer sends more. They speed up along the tube, and one only strikes an atom that it touches. It may stick to the glass, and charge spreads over the glass. Particles stay in their tube, and don't multiply without limit. Tests pin exact counts for one tube and for Martini.
- **The pointer is a magnet,** which pushes the glow against one wall of every tube within its reach. A click flips it. Closer than Bands it acts just as it does at Bands, and farther out it reaches farther. In the straight sign it holds the glow about 70% of the way to the wall. That's partly chance, and in other straight tubes it ranges from 60% to 72%.

### The lens

- **Drag, scroll or pinch** to move the lens, or click in the small view. On a touch screen, one finger carries the magnet and two move the lens. Until it's moved, the lens tours the chosen tube.
- **Choose a tube** by its number, and the small view outlines it if there are several. Lit, Gas, the key, the tour and One electron are that tube's. At Bands or closer, choosing a tube takes the lens to it, and moving the lens chooses the tube nearest its middle, unless the chosen one is still under its middle.
- **Sign** shows all of the glass and every electrode, 8 pixels clear of the panels and the window's edges, and within about a twentieth of the largest size that allows. So does hanging a sign, adding, removing or undoing. If the window or a panel changes size, the sign is fitted again, unless the lens has been dragged, zoomed or aimed since.
- **While a tube is added,** before the line and during it, by pointer or by keyboard, the whole sign is clear of the panels with room around it. But tubes that you've drawn since the page opened are just where you drew them, if the window is still the same size and no other tab has saved a sign since. During a line the wall never moves, and no panel grows.
- **One electron** follows an electron in slow motion, so you can watch its energy build up and be spent. The lens holds its ring in the window's middle, or if a panel is in the way, in the nearest place that's clear. With the key folded, every window that the page is laid out for has one. The lens may lag behind an electron that's moving. Moving the lens ends the following, and brings back the pace that you last chose.
- **Proved:** The lens doesn't glide or tour while a tube is being bent.
- **Proved:** A change to the window or a panel only refits the lens while the sign is fitted, as by Sign, or between "Add a tube" and the start of the line. Where the lens then goes is only tested, as is its steering round the panels while it follows an electron.

### The picture and the panels

- The pictures and the figures show the world, with no trails left from an old tube. Tubes may cross without mixing, with the later one in front. It hides the particles behind it, and so do its electrodes. Where a tube or its anode lies over its own gas, they're dimmed.
- The panels are the heading, the small view with the balance, and the controls. None ever covers another. A brief notice isn't a panel.
- **The key** shows a likeness of each thing in the picture, and the chosen gas's two energies. A button folds it away in any window, and in a small one it starts folded. It's put away while a tube is being bent.
- At Bands or closer, an electrode that's in view has a label, "Cathode" or "Anode", where it can be read. One that's behind a panel isn't in view, but one that's behind another tube keeps its label.

### The keyboard

- Tab to the picture. Arrows move the lens, + and − zoom, Enter holds up the magnet or flips it, and Escape puts it away.
- While bending, Enter begins the line where the flame is shown, and ends it. Arrows move the flame on from where it is, however it got there. With no flame shown, both start from the window's middle. If the pointer or the focus leaves the picture during a line, the flame waits at the line's end. The keyboard's advice takes the place of the pointer's, so the heading keeps its size.

## Limits

- The page is laid out for any window from 320 by 500, 480 by 320 or 568 by 270 up. In a smaller one, it only has to keep running. The tests try the first two and up, and the third for the followed electron's ring.
- A browser has no lock on its storage, so if two tabs save within a few milliseconds, one save may be lost.
- Flashing a tube dozens of times piles charge on its glass, which leaves it too bright or too dim for minutes.
- A few signs fall short of the rule of half for a single minute. The worst that's known has five straight tubes of krypton, each 13 widths long, and then two of helium, 72 and 4¼ widths long. With the long one switched off after 20 seconds, the last averages 9.3 glowing atoms from 80 to 140 seconds, against 19.8 with all on. That's under 47%, but over five minutes it keeps 59%.

## What's made up

The gases' energies are real, but sizes, speeds and numbers are chosen to be watched: the tube is 16 atoms wide, and its current is direct. Only the ions bend the field. An electron sticks to the glass when the gas around it is crowded, which stands in for a real tube's limit on its current. A link can store any number of electrons, which a real wire can't. The bypass round a tube that's off isn't drawn, though the beads on the wires at each end show its current. The magnet favors one wall more than a real one would. A fast electron can jump over an atom, so the normal pace has about 3% fewer strikes than the slow one.

## The code

    stet prove    # proves the claims
    stet test     # runs the tests, which takes ten to fifteen minutes

It's all in site/src. Start with rules/plasma.stet, and then read motion/discharge.stet, motion/circuit.stet and world.stet.

| Place | What it has |
|-|-|
| rules/ | The collision, and the books of charge and energy, which are kept in whole numbers. |
| motion/ | The simulation. discharge.stet is one tube, circuit.stet wires the tubes together and switches them, and audit.stet defines the words that the step's claims use. |
| tube/ | The glass, the sign's layout, and the pattern that's saved. |
| world.stet | The sign and the view of it, through lens.stet, with the magnet or the torch of tool.stet. stage.stet finds room among the panels for the sign, the followed electron and the labels of labels.stet. |
| state/ | The page's variables, each of which only its own file can change. scene.stet has the world, settings.stet the dials and the pace, hanging.stet which sign is hung, your_own.stet what's saved, and changes.stet Undo. tabs.stet follows other tabs, torch.stet bends a tube, and pointer.stet and keyboard.stet take the input. |
| page/, draw/ | The panels' views, and the shaders. |
| app.stet | The loop that steps and draws. Its claims let the page change charge and energy only in ways that the proofs account for. |
| helpers/ | What the tests share: visiting, reading and pictures work the page, and the rest build signs, windows and worlds without it. |

A file's tests are beside it, and those that cut across files are named for their subject, such as adding.tests and page/switching.tests. Some checks repeat the code on purpose, so that one slip can't change both. Don't merge audit.stet, the spec function `held`, the second set of books in circuit.tests or the tests' own geometry with what they check. Tests of what's already saved in people's browsers keep their literal text.

The page uses Stet's look, icons, toasts, extra/gestures and extra/undo. It leaves extra/zoomable, which scales a finished picture where this one is drawn afresh at each magnification; extra/data_table, since the balance is one sum with nothing to sort; tabs, since the buttons set a lens and have no panels; shortcuts, since the keys steer one picture and aren't commands to list or search; dialog and menus' popover, since either would lay the key over the sign or another panel; and tooltips and floating, since a label shows without being pointed at, and has to keep off the panels.
