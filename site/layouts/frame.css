/* What every layout has. src/page_layout.stet picks one, and gives .office its class. */

.office { display: flex; flex-direction: column; min-height: 100dvh }

.office > main {
  --wall-beside: 10px;
  --wall-below: 6px;
  --tallest-board: calc(100dvh - var(--wall-below));
  --full-maze: min(340px, var(--tallest-board));

  /* This is the wide picture's own height, at the size that the window allows, with no wall to spare. */
  --maze-height: min(var(--full-maze), (100vw - 2 * var(--wall-beside)) / var(--picture-ratio));
  display: flex;
  flex: 1;
}

.stage { position: relative; display: flex; flex-direction: column }

.board {
  position: relative;
  max-height: var(--tallest-board);
  margin: 0 var(--wall-beside) var(--wall-below);
  outline: none;
}

.board > svg { width: 100%; user-select: none }

/* The wide picture is fitted to the board, whose height each layout sets. */
.office:not(.upright) .board > svg { position: absolute; height: 100%; overflow: visible }

.counter > :focus-within { z-index: 1 }

/* A field that's scrolled to keeps its focus ring on the screen. */
.counter input { scroll-margin-block: 4px }
