.track { position: relative; flex: 1; cursor: crosshair; user-select: none; touch-action: pan-y }
.selection {
  position: absolute; z-index: 4; bottom: .25rem; height: 1.75rem; display: flex; justify-content: center;
  border: 2px solid var(--foreground); border-radius: 4px; background: #fff4; pointer-events: none;
}
.selection span {
  position: absolute; bottom: calc(100% + 4px); padding: 0 .375rem; border-radius: 4px; white-space: nowrap;
  font-size: .75rem; font-weight: 600; color: var(--card); background: var(--foreground);
}
