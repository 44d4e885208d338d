# Inside the Neon

A neon sign, magnified until you can see its atoms. Electrons speed up along the tube, light the atoms that they strike hard enough, and free more electrons when they strike harder. Nothing places the bright and dark bands. They grow out of those collisions, and out of the pull of the ions that are left behind. It needs a browser that has WebGPU.

    stet run      # serves it at http://127.0.0.1:8080
    stet prove    # proves the claims
    stet test     # runs the tests, which takes a few minutes

- **Bend a tube** by drawing one line on the wall, or choose a ready-made sign. Fill it with neon, argon, helium or krypton.
- **Turn the voltage and the pressure,** and the bands crowd together or spread out. Switch the power off and on to watch a few electrons multiply.
- **The pointer is a magnet,** which pushes the glow against one wall. A click flips it.
- **Drag, scroll or pinch** to move the lens, or click in the small view of the whole sign. On a touch screen, one finger carries the magnet and two move the lens. Until it's moved, the lens tours the tube.
- **Follow one electron** in slow motion, and watch its energy build up and be spent.

## The rules

Charge and energy are kept in whole numbers, in site/src/rules. No other code can change them except by that folder's methods.

These are **proved**:

- The charge in the gas, on the walls and through the wires always adds up to exactly zero. The gas's share is counted from the electrons and ions that are really in it.
- A struck atom glows if the striker has the energy for a glow but not for an ion, and loses an electron if the striker has the energy for that. A weaker strike does neither, and nothing but a strike adds a glow or an ion.
- Exactly that energy is taken from the striker, which shares what's left with any electron that it frees. No other electron pays, and nor does the power supply.
- All the energy that has been put into the tube is in its electrons, glows and ions, or has left as light or heat.
- The magnet's turn leaves an electron's energy as it was.

These are **only tested**:

- Everything about motion: that an electron gains the volts that it falls through, that it meets the atoms and the walls, and that its charge lands on the right wall or wire.
- That bands form, that the voltage, the pressure and the magnet move them, and that particles stay in the tube and don't multiply without limit.
- That no scribble kinks the glass.
- That the pictures and the figures on the page show the world. The tests read pixels from a software GPU, and the page hasn't been tried on a real one.

## What's made up

The gases' energies are real, but sizes, speeds and numbers are chosen to be watched: the tube is 16 atoms wide, and its current is direct. Only the ions bend the field. An electron sticks to the glass when the gas around it is crowded, which stands in for a real tube's limit on its current. The magnet favors one wall more than a real one would. A new tube or a new gas starts its charge again from zero, and a tube that you bend isn't saved.

## The code

It's all in site/src. rules/ has the collision and the books, tube/ the glass, motion/ the simulation, draw/ the shaders, and page/ the controls. Start with rules/plasma.stet, and then read motion/discharge.stet and world.stet.

The page uses Stet's look, icons, toasts and extra/gestures. It leaves extra/zoomable, which scales a finished picture where this one is drawn afresh at each magnification; extra/data_table, since the balance is one sum with nothing to sort; tabs, since the buttons set a lens and have no panels; and shortcuts, since Escape is the only key.
