.margin { display: inline-block; padding: 0 0.5em; border-radius: 1em; font-weight: 600; font-variant-numeric: tabular-nums; white-space: nowrap; box-shadow: inset 0 0 0 1px #9a8780 }
.margin :global(svg) { display: inline; width: 0.95em; height: 0.95em; margin-inline-end: 0.15em; fill: currentColor; vertical-align: -0.12em }
.better, .worse { color: white; box-shadow: none }
.better { background: #226b45 }
.worse { background: #a5331f }
