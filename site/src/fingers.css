/* What the browser may do with a touch, under the rule in fingers.stet. */

/* On an unsolved board, one finger draws where it would have scrolled, and two still zoom. */
#board:not(.is-solved) { touch-action: pinch-zoom; }

/* A late second finger would otherwise zoom the board away from under the one that's drawing. */
.page.is-drawing { touch-action: none; }
