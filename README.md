# Inside the Neon

A neon sign, magnified until you can see its atoms. Electrons speed up along the tube, light the atoms that they strike hard enough, and free more electrons when they strike harder. Nothing places the bright and dark bands. They grow out of those collisions, and out of the pull of the ions that are left behind. It needs a browser that has WebGPU.

    stet run      # serves it at http://127.0.0.1:8080
    stet prove    # proves the claims
    stet test     # runs the tests, which takes about fifteen minutes

- **Bend a tube** by drawing one line on the wall, which starts a new sign, or choose a ready-made sign. A corner between two straight strokes, each at least three tube widths long, is rounded evenly, whichever way it's drawn. Where the strokes are too close for the glass to turn between them, it makes an even bulb. Fill each tube with neon, argon, helium or krypton. Martini comes with three gases, and any other new sign takes the chosen tube's. Finishing a bend or an add switches Power on, and sets the pace to Normal.
- **Add a tube** by drawing another line. It goes last, takes the chosen tube's gas, and becomes the chosen one. Before the line and during it, by pointer or by keyboard, the whole sign is clear of the panels with room around it, except that tubes you've drawn since the page opened are just where you drew them, if the window is still the same size and no other tab has saved a sign since. The wall never moves during a line. A short or canceled line changes nothing. A sign has up to eight tubes, which share 150 tube widths of glass, and a line is cut off where that runs out. With eight, or less glass than the shortest tube's four widths, adding is unavailable and the heading says why.
- **Remove** takes out the chosen tube, unless it's the only one, and chooses the one before it, or else the first. The rest keep their order, places and lengths.
- **"Your own"** is the last sign that you bent, added to or removed from. It's saved in the browser with its order and gases, and so is a refill of it. Refilling a ready-made sign leaves it alone. A tube that was saved before signs had several opens with neon.
- **When another tab saves "Your own",** a tab that has it hung hangs the new one, and says why in a brief notice, which waits until the tab is in sight. The sign lights from zero, and any unfinished line is dropped. The chosen tube keeps its number if there is one, and otherwise is the last. Power, the dials and the pace stay as they were. If the other tab's Undo leaves no "Your own" at all, this one hangs the cocktail. A tab with a ready-made sign is left alone. One that was frozen, or is reached by Back, catches up when it's shown, and adding, removing or refilling always starts from the sign that was last saved.
- **Undo** takes back the last bend, add or removal, and so on back to the page's opening. The hung sign, its chosen tube and "Your own" return to how they were before it, so any refill since then goes too. If another tab saves a sign, this one has nothing left to undo, so that it can't erase that work.
- **Choose a tube** by its number, and the small view outlines it if there are several. The Lit switch, the Gas control, the key, the lens's tour and One electron are that tube's. At Bands or closer, choosing a tube takes the lens to it, and moving the lens chooses the tube nearest its middle, unless the chosen one is still under its middle. Tubes may cross without mixing, with the later one in front. It hides the particles behind it, and so do its electrodes. Where a tube or its anode lies over its own gas, they're dimmed.
- **The tubes are wired in series.** The transformer feeds the first cathode and the last anode, and a link joins each other anode to the next cathode. With the power on, a link's cathode gives off all that the link holds at each step, unless its tube is switched off. With the power off, the link keeps them. An electron that falls back on that cathode is in the link again. An ion that reaches either end takes an electron from the link, which gives off none until any shortfall is made up. Power and both dials serve every tube, and the voltage's figure is the sum of what each one that's switched on would take alone.
- **Lit** switches the chosen tube off, and the list marks it "off". It's then just as it would be with the power off: it has no field, no spark and nothing from its cathode, and its glow dies away. It stays hung, and can still be chosen and looked into. Switched on again, it alone gets a spark, once the power is on and the sign isn't paused. As with Power, switching off and on within one pause does nothing. Power and Lit leave each other as they are. Switching isn't a change to the sign, so it isn't saved, doesn't move the lens, and is nothing to undo.
- **The current goes round a tube that's off,** so the others stay lit. What its cathode would have given off, from the transformer or from a link, takes a bypass to the wire at its anode. At the usual dials, each of the others keeps at least half of its glowing atoms, as an average over five minutes. A single minute may fall short. With every tube off no current flows, just as with the power off.
- **Turn the voltage and the pressure,** and the bands crowd together or spread out. Pressure moves them through the tube's share of the voltage: thicker gas takes more volts, so the voltage's figure moves too. Switching the power on frees one electron from each patch of glass in the tubes that are switched on, which is 752 in the cocktail, and you can watch those multiply.
- **The key** shows a likeness of each thing in the picture, and the chosen gas's two energies. A button folds it away in any window, and in a small one it starts folded. It's put away while a tube is being bent. At Bands or closer, an electrode that's in view is labeled "Cathode" or "Anode". One that's behind a panel isn't in view, but one that's behind another tube keeps its label.
- **The balance** of charge covers the whole sign, with links counted among the wires. Any change of tubes or gas starts it all from zero, and switches every tube on.
- **The pointer is a magnet,** which pushes the glow against one wall of every tube within its reach. A click flips it. Closer than Bands it acts just as it does at Bands, and farther out it reaches farther.
- **Sign** shows all of the glass and every electrode, as large as they can be while staying 8 pixels clear of the panels and the window's edges. So does hanging a sign, adding, removing or undoing. If the window or a panel changes size, the sign is fitted again, unless the lens has been moved since. The panels are the heading, the small view with the balance, and the controls, and none ever covers another. A brief notice isn't one.
- **Drag, scroll or pinch** to move the lens, or click in the small view of the whole sign. On a touch screen, one finger carries the magnet and two move the lens. Until it's moved, the lens tours the chosen tube.
- **Follow one electron** in slow motion, and watch its energy build up and be spent. The lens holds its ring in the window's middle, or if a panel is in the way, in the nearest place that's clear. With the key folded, every window that the page is laid out for has one. The lens may lag behind an electron that's moving. Moving the lens ends that, and brings back the pace that you last chose.
- **With a keyboard,** tab to the picture. Arrows move the lens, + and − zoom, Enter holds up the magnet or flips it, and Escape puts it away. While bending, Enter begins the line where the flame is shown, and ends it. Arrows move the flame on from where it is, however it got there. With no flame shown, both start from the window's middle. If the pointer or the focus leaves the picture during a line, the flame waits at the line's end. The advice about these keys takes the place of the pointer's, so the heading keeps its size.

## The rules

The sign runs in steps, sixty to a second. Charge and energy are kept in whole numbers, in site/src/rules, and the claims at the top of app.stet let the page change them only in ways that the proofs account for.

The proofs are mostly about the tubes, the wires and the lens. **How the page works them is only tested:** that it passes on Power and the dials as you set them, that a control acts on the chosen tube, that nothing but Lit switches one tube, and that the sign only restarts when you hang one or change its tubes or gas, in this tab or another.

These are **proved** about charge:

- The charge in the gas, on the walls and through the wires always adds up to exactly zero, in each tube and across the sign. Each figure is a real count: of the electrons and ions in the gas, of the charge on the patches of glass, and of what has passed through the transformer's two wires or is held in a link. Hanging a sign or refilling a tube starts all of it from zero.
- An electron or an ion only leaves the gas by the electrode or the patch of glass that it has reached. That surface gets its charge, no other does, and no other particle leaves in its place. An electrode takes every particle that reaches it.
- The cathode's new electrons come in by its own wire, and the spark of switching on takes one from each patch of glass.
- A link never makes an electron or loses one. It holds what has come in at its two ends, less what has left by them.
- In each step with the power on, a link passes on just the electrons that it held as the step began. They all go into the next tube if that's switched on, and all round it if it's off.
- With the power off, or with every tube off, no cathode gives off an electron, and none goes round a tube.

These are **proved** about Lit:

- A tube that's switched off gets no spark, nothing from its cathode, and no push from its field, whatever the power and the dials do. The same goes for every tube while the power is off.
- Switching a tube changes its switch and nothing else. The particles, the balance, the other switches, the sign, the choice of tube and the lens all stay as they were.
- A tube gets a spark just when it has power and had none in its last step, so switching one never sparks another. That the others stay lit is only tested.
- Hanging a sign or refilling a tube switches every tube on.

These are **proved** about energy, in each tube, with the two energies of its own gas:

- A struck atom glows if the striker has the energy for a glow but not for an ion, and loses an electron if the striker has the energy for that. A weaker strike does neither, and nothing but a strike adds a glow or an ion. A strike reports what it really did.
- Exactly that energy is taken from the striker, which shares what's left with any electron that it frees. No other electron pays, nor does the power supply, and the striker isn't paid back.
- A step adds no energy but what each electron gains in that step's flight, and at most 1 eV with each electron from the cathode or the spark. Between steps, no electron's energy changes.
- In flight an electron gains the volts that it falls through, to within 0.01 eV, and nothing without a field. That goes by the field where the flight starts, and holds between the tube's ends, in a field of up to 10 V from one atom to the next. Its energy stops at 0 and at 1,000 eV.
- A strike or a rebound leaves the electron as far along the tube as it flew, so it isn't paid twice for one fall.
- All the energy that has been put into the tube is in its electrons, glows and ions, or has left as light or heat, which never come back.
- The magnet changes nothing about an electron but its heading.

These are **proved** about the glass and the lens:

- A sign has from one to eight tubes, which together use no more glass than the allowance. Adding a tube puts it last. Adding, removing or refilling one leaves the others with the same glass, gas and order.
- Whatever line is drawn, its tube is never given a bend so tight that the glass would fold. That the short pieces of the tube then meet smoothly is only tested.
- The lens doesn't glide or tour while a tube is being bent.
- A change to the window or a panel only refits the lens at two times: while the sign is fitted, as by Sign, and between "Add a tube" and the start of the line. That the sign is then all in sight, and that dragging, zooming or aiming ends the fit, is only tested. A lens that's following an electron also steers round the panels as it glides, which is only tested too.

This is **proved** about saving:

- Nothing is saved without first looking for what another tab has saved. That the page then takes up what it finds is only tested.

The proofs stop there. They take the gases' figures and the field as they find them, and say nothing of a step that panics. Indexes and number ranges that the compiler can't prove are **checked at run time**.

These are **only tested**:

- That each gas has its real energies for a glow and an ion.
- That the field is always a number, adds up to the voltage, and stays under those 10 V.
- That the transformer sends any current, that electrons move and speed up at all, where the particles go, that an electron only strikes an atom that it touches, whether it sticks to the glass, and how charge spreads over the glass.
- That a single tube lights just as it did before there were links, and Martini as it did before there were switches. That each of six tubes in series has at least a third of the glow that it would have alone. In that test the dimmest has about three quarters.
- That a tube that's off runs exactly as it would with the power off, and that switching one never puts out another. That the others keep half of their glow. The tests ask that of one minute, which is stricter than the rule's five, and a few other signs fall short of it. In Martini they keep about all of it. In the worst that has been found, a very short tube was fed by a long one of helium, after a lot of krypton. It kept under 47% in its worst minute, and 59% over five (see REVIEWS.md).
- That switching isn't saved, is nothing to undo, and doesn't change a panel's size, which would move the lens.
- That bands form, that the voltage, the pressure and the magnet move them, and that particles stay in the tube and don't multiply without limit.
- That the magnet is the same at Bands and closer. In the straight sign it holds the glow about 70% of the way to the wall. That's partly chance, and in other straight tubes it has ranged from 60% to 72%.
- That no scribble breaks the glass, that corners are even, that a line that was long enough for a tube still is, that a canceled touch leaves no glass, that a second finger doesn't disturb a line, and that only a bend, an add or a removal replaces your own sign.
- That your own sign is saved exactly, that Undo brings back each earlier one, and that tubes stay where they were drawn while another is added. That otherwise the sign is then clear of the panels, and that no panel grows during a line.
- That a tab follows what another saves, and that each change starts from the sign that was last saved. A browser has no lock on its storage, so of two saves within a few milliseconds, one may still be lost.
- That the lens goes where it's dragged, pinched or aimed, that it and the list choose the right tube, that the keys do what the pointer does, that a line begins at the flame, and that the page doesn't panic.
- That the whole sign is in sight and within about a twentieth of its largest size, that no panel covers another, and that the key and the labels can be read. That the followed electron's ring is clear of the panels. Windows from 320 by 500, or 480 by 320, are tried, and for the ring from 568 by 270 too.
- That the pictures and the figures on the page show the world, with no trails left from an old tube, and with what's behind an electrode hidden or dimmed. The tests read pixels from a software GPU, and the page hasn't been tried on a real one.

## Limits

- The page is laid out for any window from 320 by 500, 480 by 320 or 568 by 270 up. In a smaller one, it only has to keep running.
- Flashing a tube dozens of times piles charge on its glass, which leaves it too bright or too dim for minutes.

## What's made up

The gases' energies are real, but sizes, speeds and numbers are chosen to be watched: the tube is 16 atoms wide, and its current is direct. Only the ions bend the field. An electron sticks to the glass when the gas around it is crowded, which stands in for a real tube's limit on its current. A link can store any number of electrons, which a real wire can't. The bypass round a tube that's off isn't drawn, though the beads on the wires at each end show its current. The magnet favors one wall more than a real one would. A fast electron can jump over an atom, so the normal pace has about 3% fewer strikes than the slow one.

## The code

It's all in site/src. rules/ has the collision and the books, tube/ the glass and the sign's layout, motion/ the simulation, draw/ the shaders, and page/ the controls. stage.stet finds room among the panels for the sign, the labels and the followed electron. Start with rules/plasma.stet, and then read motion/discharge.stet, which is one tube, motion/circuit.stet, which wires them together and switches them, and world.stet. motion/audit.stet defines the words that the step's claims use.

The page uses Stet's look, icons, toasts, extra/gestures and extra/undo. It leaves extra/zoomable, which scales a finished picture where this one is drawn afresh at each magnification; extra/data_table, since the balance is one sum with nothing to sort; tabs, since the buttons set a lens and have no panels; shortcuts, since the keys steer one picture and aren't commands to list or search; dialog and menus' popover, since either would lay the key over the sign or another panel; and tooltips and floating, since a label shows without being pointed at, and has to keep off the panels.
