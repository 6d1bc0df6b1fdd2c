.timeline { print-color-adjust: exact }

.lane { display: grid; grid-template-columns: minmax(12rem, 28%) minmax(0, 1fr); column-gap: 0.75rem; border-bottom: 1px solid var(--border); break-inside: avoid }
.caption { display: flex; align-items: center; justify-content: space-between; padding-block: 0.5rem }
.asked-as { display: block }
.objection { display: block; color: var(--destructive); font-weight: 600 }
.track { position: relative; grid-column: -2; display: flex; align-items: center; min-height: 2rem }
.track > div { position: absolute }

.axis .track { height: 2.4rem; color: var(--muted-foreground); font-size: 0.75rem }
.year { inset-block: 0; padding-left: 0.25rem; border-left: 1px solid var(--input); white-space: nowrap }
.initial { bottom: 0; font-size: 0.65rem; text-align: center }

.scores { align-items: center; padding-top: 0.75rem }
.scores .track { height: 5.5rem }
.bar { bottom: 0; min-height: 3px; background: color-mix(in srgb, var(--input) 40%, transparent) }
.best { z-index: 1; min-width: 3px; background: var(--chart-1) }

/* A beam carries the best months down through each answer. */
.beam { inset-block: 0 -1px; min-width: 3px; background: color-mix(in srgb, var(--chart-1) 16%, transparent) }
.band { height: 0.9rem; min-width: 2px; border-radius: 3px; background: color-mix(in srgb, var(--chart-1) 50%, transparent) }
.disagrees .band { background: repeating-linear-gradient(135deg, var(--destructive) 0 2px, var(--destructive-soft) 2px 5px) }
.event { height: 1.6rem; min-width: 4px; border: 1.5px solid var(--foreground); border-radius: 2px; pointer-events: none }
.uncounted { position: relative; padding-left: 0.25rem; font-style: italic }

.legend { display: flex; flex-wrap: wrap; gap: 0.25rem 1.25rem; padding: 0; color: var(--muted-foreground); font-size: 0.8rem }
.legend li { display: flex; align-items: center; gap: 0.4rem; margin: 0 }
.legend span { width: 1rem; height: 0.8rem; border-radius: 2px }
.legend .event { width: 0.45rem }

@media screen and (max-width: 44rem) {
  .lane { grid-template-columns: minmax(0, 1fr) }
  .axis .track { font-size: 0.6rem }
  .year { padding-left: 0.1rem }
}
