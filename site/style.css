@import "stet/look";
@palette { color: #3cc4e8; gray: cool }

:root { --font-size: 14px; --glass: rgb(5 12 24 / 0.95); --edge: rgb(120 190 230 / 0.18); --amber: #ffb43a; --alarm: #ff7563; }
html, body { margin: 0; height: 100%; overflow: hidden; background: #030b18; }
canvas { position: fixed; inset: 0; width: 100%; height: 100%; touch-action: none; cursor: crosshair; }
.no-gpu { position: fixed; top: 30%; left: 50%; max-width: 22rem; translate: -50% 0; }

/* These are the colors of sea/hues.stet. */
.hue-aqua { --hue: #22dcff; }
.hue-pink { --hue: #ff5fcf; }
.hue-lime { --hue: #9af02e; }
.hue-violet { --hue: #9d7bff; }
.hue-lemon { --hue: #ffee55; }
.hue-mint { --hue: #1ff0a0; }
.hue-pearl { --hue: #f2f0ff; }
.hue-azure { --hue: #5c9dff; }
.hue-peach { --hue: #ffbfa8; }
.hue-orchid { --hue: #dd5cff; }
.name::before { content: ""; display: inline-block; width: 8px; height: 8px; margin-right: 8px; border-radius: 50%; background: var(--hue); box-shadow: 0 0 7px var(--hue); }

/* Over the chart. ui/patches.stet knows the sizes and offsets of .city, and ui/placards.stet the size of .weak. */
/* If the overflow were only hidden, the browser would scroll the names to reach the focused one. */
.labels { position: fixed; inset: 0; overflow: clip; pointer-events: none; user-select: none; }
.labels > * { position: absolute; white-space: nowrap; text-shadow: 0 0 4px #000, 0 1px 2px #000, 0 0 8px #000; }
.city { color: #f4e9d4; font-size: 13px; font-weight: 500; letter-spacing: 0.03em; }
.city button { all: unset; }
.city button:focus-visible { outline: 2px solid var(--ring); outline-offset: 2px; }
.city.east { translate: 14px -50%; }
.city.west { translate: calc(-100% - 14px) -50%; }
.city.north { translate: -50% calc(-100% - 10px); }
.city.south { translate: -50% 10px; }
.weak { translate: -50% -50%; padding: 3px 6px; border-radius: 6px; background: var(--glass); color: var(--amber); font-size: 11px; line-height: 1.25; }
.tethers { width: 100%; height: 100%; stroke: var(--amber); opacity: 0.6; }
.weak > * { display: block; }

/* The panel and the news are cards of glass, and both tell of losses. */
.panel, .news section { border: 1px solid var(--edge); border-radius: 12px; background: var(--glass); box-shadow: 0 8px 30px rgb(0 0 0 / 0.4); }
.loss { color: var(--alarm); }

/* The news. ui/news.stet chooses its shape, and has a constant for each size here that it relies on. */
.news { position: fixed; top: 12px; left: 342px; width: 290px; pointer-events: none; }
.news section { display: grid; gap: 4px; justify-items: start; padding: 10px 14px 12px; border-left: 3px solid #3ee0a0; }
.news section.grave { border-left-color: var(--alarm); }
.news h2 { margin: 0; font-size: 15px; }
.news section > div { display: grid; gap: 4px; }
.news p { margin: 0; font-size: 13px; }
.news button { margin-top: 4px; pointer-events: auto; }

/* The compact layout, which has to fit in the corner that's west of Qaqortoq and north of St John's. */
@media (width < 1400px) or (height < 860px) {
  .news { width: min(290px, 47.6vw - 206px); }
  .news section { grid-template: "headline button" "story story" / 1fr auto; gap: 3px 8px; align-items: center; padding: 7px 8px 8px 10px; font-size: 12px; line-height: 15px; }
  .news h2 { grid-area: headline; font-size: 13px; line-height: 16px; }
  .news section > div { grid-area: story; display: block; }
  .news p { display: inline; font-size: inherit; line-height: inherit; }
  .news p::after { content: " "; }
  .news button { grid-area: button; margin: 0; padding-inline: 8px; font-size: 12px; }
}

/* A narrow window has its panel along the bottom. */
@media (width < 860px) {
  .news { top: 8px; left: 8px; width: min(290px, 100% - 16px); }
  .news:is(.strip, .box) { left: 4px; }
}

/* The brief shapes, for where the full news would hide a city. */
.news.strip { top: 4px; width: min(344px, 100% - 8px); }
.news.strip section { grid-template-areas: "headline button" "story button"; gap: 0 4px; padding: 1px 1px 1px 8px; }
.news.box { top: 4px; width: 184px; }
.news.box section { grid-template-areas: "headline headline" "story button"; gap: 0 4px; padding: 3px 3px 3px 8px; }
.news:is(.strip, .box) h2 { font-size: 12px; line-height: 15px; }
.news:is(.strip, .box) section { border-radius: 8px; }

/* The panel */
.panel { position: fixed; top: 12px; left: 12px; display: flex; flex-direction: column; gap: 12px; box-sizing: border-box; width: 318px; max-height: calc(100% - 24px); padding: 16px; overflow-y: auto; scroll-padding-block: 48px 12px; }
.panel > * { flex: none; }
.panel p { margin: 0; }
.panel > header { display: flex; align-items: start; justify-content: space-between; }
.panel h1 { margin: 0; letter-spacing: 0; font: 500 26px/1.1 Georgia, "Noto Serif", serif; color: #f4e9d4; }
.panel h1 small { display: block; font-size: 16px; font-style: italic; color: #7fc4dd; }
.panel > footer { display: flex; flex-wrap: wrap; gap: 8px 16px; padding-top: 12px; border-top: 1px solid var(--edge); font-size: 13px; }
.toolbox { display: grid; gap: 8px; }
.moving { display: grid; gap: 6px; padding: 8px 10px; border-radius: 8px; background: rgb(60 196 232 / 0.09); outline: none; }
.moving h2 { margin: 0; text-wrap: wrap; font-size: 13px; }
.panel .segmented { display: flex; box-sizing: border-box; width: 100%; }
.panel .segmented > * { flex: 1; }
.sharing, .hint { color: var(--muted-foreground); font-size: 13px; }
.cables { margin: -12px 0 0; padding: 0; border: 0; font-size: 13px; }
.cables summary { margin: 0; padding: 0; color: var(--muted-foreground); font-weight: 400; }
.cables button { display: block; margin: 0; padding: 3px 0; text-align: left; }
.cables small { color: var(--muted-foreground); }
.cables > div { display: flex; align-items: baseline; justify-content: space-between; gap: 8px; margin: 0; }
.cables > div small { display: block; }
.load { flex: none; color: var(--muted-foreground); text-align: right; }
.load.full { color: var(--amber); }
.load b { display: block; font-size: 11px; }
/* The whole panel scrolls in a small window, and this stays at its top. */
.panel .census { position: sticky; top: -16px; z-index: 5; margin: -4px -8px -12px; padding: 4px 8px; background: rgb(5 12 24); font-size: 13px; font-weight: 600; }
.panel .roster { flex: 0 1 auto; min-height: 110px; margin: 0 -8px; border: 0; background: none; --row-background: transparent; font-size: 13px; }
.roster :is(td, th) { height: 30px; padding: 0 8px; }

.goal { padding: 9px 12px; border-radius: 8px; background: rgb(60 196 232 / 0.09); font-size: 13px; }
.goal h2 { display: flex; justify-content: space-between; margin: 0 0 2px; color: #7fc4dd; font-size: 12px; }
.goal small { font-size: inherit; font-weight: 400; }
.goal p { animation: arrive 1.2s; }
@keyframes arrive { from { color: #3ee0a0; opacity: 0; } 40% { color: #3ee0a0; opacity: 1; } }
.panel > footer .ghost { margin: -2px 0 -6px -10px; color: var(--muted-foreground); }
.panel .inspector { display: grid; flex: 0 1 auto; gap: 8px; justify-items: start; margin: 0 -8px; padding: 4px 8px; overflow-y: auto; font-size: 13px; }
.inspector .back { margin-left: -8px; outline-offset: -2px; }
.inspector h2 { margin: 0; display: flex; align-items: center; justify-content: space-between; width: 100%; font-size: 15px; }
.inspector h3 { margin: 4px 0 0; text-wrap: wrap; font-size: 13px; }
.inspector small { color: var(--muted-foreground); font-size: 12px; font-weight: 400; }
.remedy { display: grid; gap: 4px; box-sizing: border-box; width: 100%; padding: 8px 10px; border-radius: 8px; background: rgb(60 196 232 / 0.09); }
.remedy header { display: flex; align-items: baseline; justify-content: space-between; gap: 8px; }
.remedy ul { display: grid; margin: 0; padding: 0; }
.remedy li { display: flex; justify-content: space-between; gap: 8px; margin: 0; }
.remedy li b { flex: none; font-weight: 600; }
.orders { display: flex; flex-wrap: wrap; gap: 8px; }
.connections { display: grid; justify-items: start; }
button:hover > .name { text-decoration: underline; }
.strands { display: grid; width: 100%; margin: 0; padding: 0; }
.strands li { display: grid; grid-template-columns: 70px 1fr; align-items: baseline; padding: 4px 0; border-top: 1px solid var(--edge); }
.trenches { display: flex; flex-wrap: wrap; gap: 4px; }
.trenches button { display: flex; align-items: center; gap: 4px; padding: 1px 8px; border: 1px solid var(--edge); border-radius: 99px; font-size: 11.5px; }
.trenches svg { width: 11px; height: 11px; opacity: 0.6; }
.trenches button:is(:hover, [aria-pressed="true"]) { border-color: var(--alarm); color: var(--alarm); }

/* The help dialog */
.help h2 { outline: none; }
.help p { color: var(--foreground); }
.help .pages > * { margin: 0 0 14px; }
.legend { display: grid; gap: 6px; padding: 0; }
.legend li { display: flex; align-items: center; gap: 12px; margin: 0; }
.sample { flex: none; width: 56px; height: 3px; }
.sample.working { background: #22dcff; box-shadow: 0 0 8px #22dcff; }
.sample.spare { background: repeating-linear-gradient(90deg, #9af02e 0 8px, #0000 0 12px, #ff5fcf 0 20px, #0000 0 24px); }
.sample.free { background: #47556a; }
.sample.remedy-cable { height: 8px; border-block: 2px dashed #e6f2ff; }
.sample.hazard { width: 16px; height: 16px; margin: 0 20px; border: 2px solid var(--amber); border-radius: 50%; }

@media (width >= 860px) {
  .help { width: 820px; max-width: calc(100% - 32px); }
  .help .pages { columns: 2; column-gap: 32px; }
  .help .pages > * { break-inside: avoid; }
}

/* Lens.new leaves room for the panel in both of its places. */
@media (width < 860px) {
  .panel { inset: auto 0 0; width: auto; height: 36%; max-height: none; padding: 12px; border-radius: 12px 12px 0 0; }
  .panel h1, .panel h1 small { display: inline; font-size: 17px; }
  .panel .census { top: -12px; }
  .panel :is(.roster, .inspector) { flex: none; }
  .city { font-size: 10px; letter-spacing: 0; }
  .city.east { translate: -42% 4px; }
  .city.west { translate: -70% 4px; }
  .city.south { translate: -50% 4px; }
  .weak { font-size: 9px; }
}
