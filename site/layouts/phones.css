/* A phone, either way up, keeps a panel along the bottom while the page scrolls. That's the field's,
   or an open notepad. upright.css and sideways.css each set the --panel-height that it may take. */

.phone > main {
  --tallest-notepad: 52dvh;

  /* A machine is scrolled clear of the panel, and leaves room above for the note on top of it. */
  --above-machine: 1.5rem;
  --clear-of-panel: calc(var(--panel-height) + 1rem);
}

.phone .counter { display: contents }
.phone .counter > .paper { margin-block: 10px 0 }
.phone :is(.sender, .notepad) { position: sticky; z-index: 2; border-radius: 0 }
.phone .notepad { order: 3; max-height: var(--panel-height) }
.phone .sender { order: 2 }
.phone:has(.notepad) #word { scroll-margin-bottom: var(--clear-of-panel) }
