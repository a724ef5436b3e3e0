/* zoom.stet tells how these work together. */

/* At the normal size, two fingers on the trail or on Mute and Pause don't zoom the ride. */
div :global(canvas), div :global(.tools) { touch-action: none }

/* While it's zoomed they can pinch it back, and one finger still leads the horse. */
.is-zoomed :global(canvas), .is-zoomed :global(.tools) { touch-action: pinch-zoom }

/* The browser would move a zoomed view to the pause's first button as it takes the focus, and so
   put another button under the finger that's on Pause. This margin leaves it nowhere to move to. */
.is-zoomed :global(.pause-dialog .primary) { scroll-margin: 100vmax }
