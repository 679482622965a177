/* These keep the board still. steady.stet says when to use each class. */
:global(:root) {
  /* A scrollbar that came and went with the messages would move the board during a drag. */
  scrollbar-gutter: stable;

  /* The browser would otherwise keep the rules in place as a message goes, and move the board. */
  overflow-anchor: none;
}

:global(.keeps-its-room) { visibility: hidden; }

:global(.takes-no-room) { position: relative; }
:global(.takes-no-room > *) { position: absolute; }
