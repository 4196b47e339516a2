.drawing { display: block; width: 100%; height: auto; color: var(--ink, var(--primary-text)); user-select: none }
.edge { stroke: currentColor; stroke-width: 2; stroke-linecap: round }
.point circle { fill: var(--card); stroke: currentColor; stroke-width: 1.6 }
.point text { fill: var(--foreground); font-size: 10px; font-weight: 600; text-anchor: middle }
.spare { opacity: .45 }
.forbidden { color: var(--destructive) }

/* A pattern is drawn small, so its points are larger. */
.pattern .edge { stroke-width: 3 }
.pattern circle { transform: scale(1.8) }
.pattern text { font-size: 23px }

.board .edge, .board circle { stroke-width: 1.2 }
.board .edge.forbidden { stroke-width: 3.2 }
.board text { font-size: 8.5px }
.board .point { cursor: pointer; outline: none }
.board .point:is(:hover, :focus-visible) circle { stroke-width: 2.8 }
.board [aria-pressed=true] circle { fill: currentColor }
.board [aria-pressed=true] text { fill: var(--card) }

@media (prefers-reduced-motion: no-preference) {
  .edge { transition: d .3s }
  .point { transition: transform .3s }
}
