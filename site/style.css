@import "stet/look";
@palette { color: #f0b04a; gray: cool }

:root { color-scheme: dark; --panel: rgb(10 16 34 / 0.86); --edge: rgb(190 210 255 / 0.14); --quiet: #a3b3d1; --kept: #bfe3f2; --wet: #7fd0ff; --font-size: 15px; }
html, body { margin: 0; height: 100%; overflow: hidden; color: #eef2fb; background: #0b101d; }

canvas { position: fixed; inset: 0; width: 100%; height: 100%; touch-action: none; }
canvas.at-wall { cursor: ew-resize; }
.no-gpu { position: fixed; inset: 45% 1rem auto; text-align: center; font-size: 1.2rem; }

/* The words over the picture let the pointer through to it. layout.stet has the room that each of
   them takes up, and the windows' sizes too, so change it with them. */
.title, .caption { position: fixed; margin: 0; pointer-events: none; user-select: none; }
.title { top: 1.3rem; left: 1.7rem; text-shadow: 0 1px 6px #070d22; }
.title h1 { margin: 0; font: 400 clamp(1.15rem, 2.3vw, 2rem) / 1.2 Georgia, serif; letter-spacing: normal; color: #fbeed2; }
.hint { margin: 0.3rem 0 0; color: var(--quiet); }
.title dl { display: flex; gap: 1.8rem; margin: 0.8rem 0 0; }
.title dt, .caption, .legend h2 { font-size: 0.7rem; letter-spacing: 0.09em; text-transform: uppercase; color: var(--quiet); }
.title dd { margin: 0; font-size: 1.15rem; color: inherit; font-variant-numeric: tabular-nums; }
.title dd small { color: var(--quiet); }
.caption { translate: 0 -125%; white-space: nowrap; }
.caption small { margin-left: 0.4rem; font-size: inherit; letter-spacing: normal; text-transform: none; }

.toolbar { position: fixed; inset: auto 0 1rem; display: flex; justify-content: center; gap: 0.7rem; pointer-events: none; }
.toolbar > div { display: flex; gap: 0.2rem; padding: 0.25rem; border: 1px solid var(--edge); border-radius: 0.8rem; background: #141c31; pointer-events: auto; }
.toolbar .primary { min-width: 6rem; }

.legend { position: fixed; top: 1.2rem; right: 1.2rem; padding: 0.6rem 0.4rem 0.4rem; border: 1px solid var(--edge); border-radius: 0.8rem; background: var(--panel); }
.legend h2 { margin: 0 0.4rem 0.2rem; font-weight: 400; }
.legend ul { margin: 0; padding: 0; list-style: none; }
.legend li { margin: 0; }
.legend button { display: flex; align-items: center; gap: 0.5rem; width: 100%; padding: 0 0.4rem; border-radius: 0.3rem; font-size: 0.85rem; line-height: 1.35rem; }
.legend .traced { background: var(--edge); }
.legend i { width: 1.4rem; height: 0.7rem; border-radius: 2px; }
.legend b { margin-left: auto; padding-left: 1rem; font-weight: 400; font-variant-numeric: tabular-nums; }
.legend small, .tag small { font-size: 0.8rem; color: var(--quiet); }
.legend .wet span small { color: var(--wet); }

.tag { position: fixed; margin: 0; padding: 0.2rem 0.55rem; border: 1px solid var(--edge); border-radius: 0.5rem; background: rgb(10 16 34 / 0.88); font-size: 0.85rem; line-height: 1.3; white-space: nowrap; pointer-events: none; translate: -50% -100%; }
.tag small { display: block; }
.has-kept .marker { padding: 0 0.35rem; border-radius: 0.3rem; font-size: 0.72rem; line-height: 16px; }
.has-kept .marker small { display: inline; font-size: inherit; }
.marker.kept { border-style: dashed; }
button[aria-pressed=true] { color: #ffd479; background: rgb(255 212 121 / 0.14); }

/* The box stays in plain sight beside the drawer. */
dialog.beds { width: min(28rem, 100vw); overscroll-behavior: contain; background: #0d1326; --card: #18213a; }
dialog.beds::backdrop { background: none; backdrop-filter: none; }
.beds h2 { font: 400 1.5rem Georgia, serif; letter-spacing: normal; color: #fbeed2; }
.recipes { display: flex; flex-wrap: wrap; gap: 0.4rem; }
.bed { display: grid; flex: 1; grid-template-columns: 1.8rem 6.5rem 1fr 2.75rem auto auto; align-items: center; gap: 0.25rem; min-width: 0; }
.bed i { border-radius: 2px; }
.bed input { min-width: 0; }
.bed [type=range] { width: auto; margin-left: 0.25rem; }
.bed small { text-align: right; white-space: nowrap; color: var(--quiet); }

/* The padding keeps the slider and Remove out from under a finger that just misses the switch. */
.bed .wet-switch { display: grid; justify-items: center; gap: 0; margin-bottom: -12px; padding: 0 23px 12px 12px; font-size: 0.7rem; color: var(--quiet); }
.bed .wet-switch:has(:checked) { color: var(--wet); }
.bed .wet-switch:has(:disabled) { opacity: 0.5; }

/* See Mat in bed_editor.stet, which needs its :active style. */
.beds li { position: relative; isolation: isolate; padding-right: 0.15rem; }
.mat { position: absolute; inset: -0.5rem 0 -0.5rem -1rem; z-index: -1; }
.mat:active { cursor: default; }

.title svg { display: block; margin-top: 2px; overflow: visible; fill: none; stroke: var(--edge); }
.title polyline { stroke: #ffb347; stroke-width: 1.5; stroke-linejoin: round; vector-effect: non-scaling-stroke; }
.title polyline.dashed { stroke: var(--kept); stroke-dasharray: 3 3; }

.comparison { position: absolute; bottom: 0; left: 32.5rem; padding: 0.15rem 0.5rem; border-radius: 0.5rem; background: var(--panel); font-size: 0.85rem; line-height: 1.15rem; font-variant-numeric: tabular-nums; }
.comparison p { margin: 0; white-space: nowrap; }
.key { font-size: 0.7rem; color: var(--quiet); }
.key i { display: inline-block; width: 1rem; margin-right: 0.25rem; border-top: 2px solid #ffb347; vertical-align: middle; }
.key i.dashed { margin-left: 0.25rem; border-top: 2px dashed var(--kept); }

.notes { position: fixed; left: max(7vw, 50px); right: 2.5vw; display: flex; gap: 0.6rem; margin-top: 23px; font-size: 0.8rem; line-height: 1rem; pointer-events: none; user-select: none; }
.notes p { margin: 0; white-space: nowrap; }
.notes .stretch { margin-left: auto; color: var(--quiet); }
.notes [role=alert] { color: #ffd479; }

.nameplate { position: fixed; left: 0; display: flex; justify-content: end; min-width: max-content; pointer-events: none; user-select: none; }
.nameplate p { display: flex; gap: 0.9rem; margin: 3px 0 0; padding: 0 0.4rem; border-radius: 3px; background: #1d1310; font-size: 0.8rem; line-height: 16px; font-variant-numeric: tabular-nums; }
.nameplate b { color: #ffb347; }
.nameplate.kept b, .nameplate em { color: var(--kept); }

/* In a smaller window, the buttons' words go under their icons, and the figures close up. */
@media (max-width: 1120px) {
  .toolbar { gap: 0.25rem; bottom: 0.6rem; }
  .toolbar > div { gap: 0; padding: 0.15rem; }
  .toolbar button { flex-direction: column; gap: 0.1rem; min-width: 0; width: min(8.2vw, 4rem); height: 3.2rem; padding: 0; font-size: 0.68rem; }
  .toolbar .primary { min-width: 0; }
  .title dl { gap: 0.9rem; white-space: nowrap; }
  .title dt { letter-spacing: 0.02em; }
  .title dd { font-size: 1rem; }
  .title svg { width: min(120px, 22vw); }
  .comparison { position: static; display: flex; gap: 0.7rem; padding: 0; background: none; font-size: 0.7rem; line-height: 1rem; }
}

/* In a narrow one, the legend goes under the figures. */
@media (max-width: 760px) {
  .title { inset: 0.9rem 1rem auto; }
  .title dl { gap: 0.6rem; }
  .hint { font-size: 0.85rem; }
  .legend { inset: 9.2rem 0.6rem auto; padding: 0.3rem; }
  .has-kept .legend { top: 10.1rem; }
  .notes { left: 0.6rem; font-size: 0.7rem; }
  .nameplate p { gap: 0.6rem; font-size: 0.7rem; }
  .legend h2 { margin-inline: 0.1rem; }
  .legend ul { columns: 2; column-gap: 0.5rem; }
  .legend button, .legend small { gap: 0.3rem; font-size: 0.7rem; line-height: 1.2rem; }
  .legend button { padding: 0 0.1rem; white-space: nowrap; }
  .legend .wet, .legend .wet small { gap: 0.2rem; font-size: 0.65rem; }
  .legend i { width: 0.7rem; flex: none; }
  .legend b { padding-left: 0; }
  .legend button:not(.wet) span small, .bed small { display: none; }
  dialog.beds { max-width: none; padding: 1rem; }
  .beds ul { margin-inline: -0.5rem; }
  .bed { grid-template-columns: 1rem 6.5rem 1fr auto 1.75rem; }
  .bed .wet-switch { padding-left: 23px; }
  .bed button { width: 100%; min-width: 0; }
}

/* On the narrowest phones, a bed's kind gives up its arrow to leave the slider some length. */
@media (max-width: 350px) {
  .bed { grid-template-columns: 1rem 4.75rem 1fr auto 1.75rem; }
  .bed select { padding-inline: 0.35rem; background-image: none; }
}

/* A phone needs a second row for the kept run's buttons, whose tips mustn't block the first. */
@media (max-width: 560px) {
  .toolbar { flex-wrap: wrap; bottom: 0.4rem; }
  .toolbar button { width: 11.2vw; }
  .toolbar .keeping button { flex-direction: row; gap: 0.3rem; width: 24vw; height: 2.1rem; }
  [role=tooltip] { pointer-events: none; }
}

/* What's hidden, in a narrow window or a short one, is decided by Camera.shown in layout.stet. */
.no-legend .legend, .no-hint .hint, .no-figures :is(.title dl, .comparison) { display: none; }

/* In a short window, the title and the hint close up. */
@media (max-height: 520px) {
  .title { top: 0.5rem; }
  .hint { margin: 0; font-size: 0.8rem; }
}
