figure { margin: 0; }
svg { display: block; width: 100%; height: auto; overflow: visible; }

polygon.snow { fill: #dbe6f730; stroke: #dbe6f755; }
polyline { fill: none; stroke-linejoin: round; stroke-linecap: round; }
polyline.coat { stroke: var(--gold); stroke-width: 3; }
polyline.safest { stroke: #8fc1ff; stroke-width: 1.8; stroke-dasharray: 2 5; }

.hawk path { fill: var(--tone, #566176); }
.hawk line { stroke: var(--tone, #566176); stroke-opacity: 0.22; }
.axes { fill: var(--faint); font-size: 11px; }

figcaption { display: flex; flex-wrap: wrap; justify-content: center; gap: 0 1.2rem; color: var(--faint); }
figcaption span::before { content: ""; display: inline-block; width: 1.2rem; margin-right: 0.4rem; vertical-align: middle; }
span.coat::before { border-top: 3px solid var(--gold); }
span.safest::before { border-top: 2px dotted #8fc1ff; }
span.snow::before { height: 0.7rem; background: #dbe6f744; }

@media (max-width: 36rem) {
  .axes { font-size: 15px; }
}
