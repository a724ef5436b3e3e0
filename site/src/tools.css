/* The foot of the window has the gaits on the left, Mute and Pause on the right, and what's in force
   between them. hud.css and menus.css work out their places from these.

   Three things can't read a variable, so change them by hand, and their tests too:
   - camera.stet's `covered_foot` is --foot-height, which keeps the riders above the foot.
   - menus.css has --pause-clearance in a media query.
   - hud.css has the widths at which what's in force no longer fits between the gaits and these. */
:root {
  --foot-margin: 14px;
  --tool-size: 44px;
  --tool-gap: 8px;

  /* How far in from the window's right edge the two buttons reach. */
  --tools-reach: calc(var(--foot-margin) + 2 * var(--tool-size) + var(--tool-gap));

  /* The gaits are up to 2 pixels taller than the buttons. */
  --foot-height: calc(var(--foot-margin) + var(--tool-size) + 2px);

  /* How far from the window's corner a tap on Pause could press another button, since a browser
     moves a tap up to 16 pixels to meet one. */
  --pause-clearance: calc(var(--foot-margin) + var(--tool-size) + 16px);
}

.tools {
  position: absolute;
  right: var(--foot-margin);
  bottom: var(--foot-margin);
  display: flex;
  gap: var(--tool-gap);
}

.tools button {
  width: var(--tool-size);
  height: var(--tool-size);
  border: 2px solid var(--ink);
  background: var(--paper);

  /* The look's buttons grow with the font, and shrink from under a finger that's on a corner. */
  min-height: 0;
  scale: none;
}
