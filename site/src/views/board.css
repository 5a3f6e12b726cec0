#board { position: relative; flex: 1; min-height: 0; overflow: hidden }
#board :global(#sheet) { position: absolute; inset: 0; height: 100%; touch-action: none; cursor: grab; outline-offset: -2px }
#board:not(.drawing) :global(:is(.mark, .tag)) { cursor: move }
#board.drawing :global(#sheet) { cursor: crosshair }

/* Its height is fixed, so that the drawing stays still when the hint changes. */
.hint {
  display: flex;
  align-items: center;
  justify-content: center;
  gap: 1rem;
  height: 2.4rem;
  max-width: none;
  margin: 0;
  padding-inline: 0.75rem;
  border-top: 1px solid #ffffff1a;
  color: var(--board-text);
  font-size: 0.78rem;
  line-height: 1.2;
  text-align: center;
}
