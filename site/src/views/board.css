#board { position: relative; flex: 1; min-height: 0; overflow: hidden }
#board :global(#sheet) { position: absolute; inset: 0; height: 100%; touch-action: none; cursor: grab; outline-offset: -2px }
#board:not(.drawing) :global(:is(.mark, .tag)) { cursor: move }
#board.drawing :global(#sheet) { cursor: crosshair }
