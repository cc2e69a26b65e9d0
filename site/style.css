@import "stet/look";

@palette { color: #0b6e8a }

:root {
  --radius: 8px;
  --font-heading: "Iowan Old Style", "Palatino Linotype", Charter, Georgia, serif;
  --paper: light-dark(#f1f5f6, #0b161c);
  --growth: light-dark(#d9770b, #f5a742);
  --growth-text: light-dark(#a35200, #f5a742);
  --deaths: light-dark(#a8368c, #e887cf);
  --thrifty: light-dark(#0b7a6c, #4fcdb9);
  --neutral: light-dark(#8497a1, #728892);
}

html, body { background: var(--paper) }

/* A verdict's class sets the color of whatever shows it. */
.poor_growth { --tone: var(--growth); --tone-text: var(--growth-text) }
.deaths { --tone: var(--deaths); --tone-text: var(--deaths) }
.thrifty { --tone: var(--thrifty); --tone-text: var(--thrifty) }
.in_line, .unjudged { --tone: var(--neutral); --tone-text: var(--muted-foreground) }

.feed-0 { --feed: light-dark(#4a7fb5, #6fa3d8) }
.feed-1 { --feed: light-dark(#7a4a2b, #c08a63) }
.feed-2 { --feed: light-dark(#8aa62f, #a9c455) }
.feed-3 { --feed: light-dark(#c2453a, #ee8378) }
.feed-4 { --feed: light-dark(#6f55b8, #a994e6) }
.feed-5 { --feed: light-dark(#d1a400, #ecc94b) }

.dashboard {
  display: grid;
  grid-template-columns: 22rem minmax(0, 1fr);
  gap: 1.25rem;
  align-items: start;
  max-width: 90rem;
  margin: 0 auto;
  padding: 1.25rem 1.5rem 3rem;
}

.results { display: grid; gap: 1.25rem; grid-template-columns: minmax(0, 1fr) }

.panel {
  padding: 1.1rem 1.25rem;
  border: 1px solid var(--border);
  border-radius: 12px;
  background: var(--card);
}

.panel > header {
  display: flex;
  flex-wrap: wrap;
  gap: 0.25rem 1rem;
  align-items: center;
  justify-content: space-between;
}

.panel > header > *, .masthead p, .slider p, .sampling p { margin-block: 0 }
.panel h2 { font: 700 1.3rem var(--font-heading) }
.chosen { color: var(--primary-text); font-size: 0.85rem; font-weight: 600 }
.hint { margin: 0.25rem 0 0.75rem; color: var(--muted-foreground); font-size: 0.85rem }
.key, .finding { color: var(--tone-text) }
.key { font-weight: 600 }

/* The top of the page */
.sea {
  color-scheme: dark;
  padding: 0.9rem max(1.5rem, 50% - 43.5rem) 1.25rem;
  background: linear-gradient(165deg, #062b40, #08496a 60%, #0a6480);
  color: #f2fafc;
}

.masthead { display: flex; flex-wrap: wrap; gap: 0.25rem 1rem; align-items: center }
.masthead h1 { display: flex; gap: 0.5rem; align-items: center; margin: 0; font-size: 1.3rem }
.actions { display: flex; flex-wrap: wrap; gap: 0.35rem; margin-left: auto }
.actions :is(a, button) { border-color: #ffffff40; background: #ffffff1a; color: inherit }
.masthead p, .totals dt { color: #b5d6e3; font-size: 0.85rem }
.masthead p { min-width: 0; overflow-wrap: anywhere }
.sea .alert { display: flex; gap: 1rem; align-items: center; margin: 0.75rem 0; color: inherit }
.alert p { flex: 1; min-width: 0; margin: 0; overflow-wrap: anywhere }

.overview {
  display: grid;
  grid-template-columns: minmax(0, 1fr) auto;
  gap: 1rem 2.5rem;
  align-items: center;
  margin-top: 0.5rem;
}

/* Its height doesn't follow its words, or the map below would move while it's being brushed. */
.headline {
  display: flex;
  align-items: center;
  max-width: 34rem;
  height: 2.4em;
  font: 700 clamp(1.3rem, 2.6vw, 2.2rem) / 1.15 var(--font-heading);
}

.totals {
  display: grid;
  grid-template-columns: repeat(4, minmax(0, 9rem));
  gap: 0.5rem;
  margin: 0.75rem 0 0;
}

.totals div { display: flex; flex-direction: column-reverse; justify-content: start }

.totals dd {
  margin: 0;
  font-size: 1.35rem;
  font-weight: 700;
  line-height: 1.2;
  white-space: nowrap;
}

.totals dt { font-weight: 400 }

.pens { display: grid; grid-template-columns: repeat(6, minmax(0, 5.1rem)); gap: 0.5rem }

.pen {
  position: relative;
  display: grid;
  place-content: center;
  gap: 0;
  aspect-ratio: 1;
  padding: 0;
  border: 0;
  border-radius: 50%;
  background: none;
  color: inherit;
  line-height: 1.1;
  text-align: center;
}

.net {
  position: absolute;
  inset: 0;
  overflow: hidden;
  border: 3px solid var(--tone);
  border-radius: 50%;
  background: radial-gradient(#04202f 35%, color-mix(in srgb, var(--tone) 25%, #04202f));
}

.pen:hover .net { border-color: white }
.pen :is(b, small) { position: relative }
.pen small { color: var(--tone-text); font-size: 0.68rem }
.pen svg { position: absolute; inset: 0; width: 100%; height: 100%; fill: #cfe6ef; opacity: 0.6 }

/* My own cages may be many and have long names, so each has its words beside its net. */
.overview:has(.own-pens) { grid-template-columns: minmax(0, 1fr) minmax(0, 1fr) }
.overview:has(.own-pens > :nth-child(13)) { grid-template-columns: minmax(0, 1fr) }

.own-pens {
  --width: max(var(--letters) * 0.55rem + 3.3rem, 6.5rem);
  display: grid;
  grid-template-columns: repeat(auto-fill, minmax(min(var(--width), 45%), 1fr));
  gap: 0.35rem;
}

.own-pens .pen {
  grid-template-columns: 2.4rem minmax(0, 1fr);
  gap: 0 0.4rem;
  aspect-ratio: auto;
  height: auto;
  padding: 0.2rem;
  border-radius: var(--radius);
  background: #04202f66;
  text-align: left;
  white-space: normal;
}

.own-pens .net {
  position: relative;
  grid-area: 1 / 1 / 3;
  align-self: center;
  aspect-ratio: 1;
  border-width: 2px;
}

.own-pens .pen b { grid-area: 1 / 2; align-self: end; font-size: 0.8rem; overflow-wrap: anywhere }
.own-pens .pen small { overflow: hidden; text-overflow: ellipsis }

@keyframes circle { to { rotate: 1turn } }

/* The filters */
.filters { position: sticky; top: 1rem; max-height: calc(100dvh - 2rem); overflow-y: auto }
.slider, .feeds { margin-top: 0.6rem }
.slider p, .feeds p { display: flex; gap: 0.35rem; font-size: 0.85rem }
.slider output, .feeds p span { color: var(--muted-foreground) }
.several-feeds { margin: 0.6rem 0 0 }

.heat-map {
  display: block;
  width: 100%;
  max-width: 26rem;
  outline: none;
  cursor: crosshair;
  touch-action: none;
  user-select: none;
}

.heat-map text { font-size: 10px; font-variant-numeric: tabular-nums }
.labels text { fill: var(--muted-foreground) }
.square rect { rx: 3px }
.square .bed { fill: var(--muted) }
.square text { fill: #06222b; text-anchor: middle }
.square .on-dark { fill: white }
.square.left-out { opacity: 0.22 }
.outline { fill: none; stroke: var(--foreground); stroke-width: 2; rx: 4px }

.feed {
  display: grid;
  grid-template-columns: auto minmax(0, 1fr) auto minmax(3.2rem, auto);
  gap: 0.5rem;
  align-items: center;
  width: 100%;
  margin-top: 0.35rem;
  padding: 0.45rem 0.6rem;
  border: 1px solid var(--border);
  border-radius: var(--radius);
  font-size: 0.85rem;
  text-align: left;
}

.feed:hover { background: var(--muted) }

.feed[aria-pressed="true"] {
  border-color: var(--primary);
  background: var(--selected);
  box-shadow: 0 0 0 1px var(--primary);
}

.feed .name { white-space: normal; overflow-wrap: anywhere }
.feed small { color: var(--muted-foreground); white-space: nowrap }
.feed .finding { text-align: right }

.pellet {
  display: inline-block;
  width: 0.8rem;
  height: 0.55rem;
  border-radius: 0.2rem;
  background: var(--feed);
  rotate: -25deg;
}

/* The ranking */
.league td { height: 2.2rem; padding-block: 0.2rem }
.league :is(th, td) { padding-inline: 0.4rem }
.league th:nth-child(6) { text-align: center }

.league th:is(:nth-child(4), :nth-child(7), :nth-child(8)) button {
  white-space: normal;
  line-height: 1.15;
}

.league :is(tr, th) { --row-background: var(--card) }
.league th { background: var(--card) }
.league td:is(.rank, .matched, .others) { color: var(--muted-foreground) }
.league td.ratio, .league td.gap { font-weight: 700 }
.league td.bars { width: 34% }
.league .finding { margin-left: 0.6rem; font-size: 0.8rem }

/* A long name has a line to itself, and wraps only when the row has no other room. */
.long-names td.cage { width: max(var(--letters) * 0.65rem + 1rem, 6.5rem) }
.long-names td.cage button { white-space: normal; overflow-wrap: anywhere; text-align: left }
.league.long-names .finding { display: block; margin-left: 0; font-size: 0.72rem }
.league.long-names td.bars { width: calc(34% - var(--letters) * 1.6%) }

.projected-note button { white-space: normal; text-align: left }
.league :is(.projected-note, .too-few, .late-deaths-note, .struck-out-note) { margin: 0.6rem 0 0 }

.gap-bars { position: relative; min-width: 4.5rem; height: 1.4rem }

.gap-bars::after {
  content: "";
  position: absolute;
  inset: -0.4rem auto -0.4rem 50%;
  border-left: 1px solid var(--neutral);
}

.gap-bars i { position: absolute; inset-block: 0.25rem; background: var(--tone) }
.gap-bars .saving { opacity: 0.35 }

/* Charts */
.plot {
  position: relative;
  height: 24rem;
  margin: 0.75rem 1.75rem 1.6rem 2.4rem;
  font-size: 0.75rem;
}

.plot > svg {
  position: absolute;
  inset: 0;
  width: 100%;
  height: 100%;
  overflow: visible;
  clip-path: inset(-2px);
}

.plot line, .plot path { fill: none; stroke-linejoin: round; vector-effect: non-scaling-stroke }
.grid-line { stroke: var(--border) }
.x-tick, .y-tick, .pin { position: absolute; line-height: 1; white-space: nowrap }
.x-tick, .y-tick, .x-title { color: var(--muted-foreground); font-size: 0.75rem }
.x-tick { top: calc(100% + 0.5rem); translate: -50% 0 }
.y-tick { right: calc(100% + 0.5rem); translate: 0 50% }
.x-title { min-height: 1rem; text-align: center }

.stroke { stroke: var(--tone, var(--primary-text)); stroke-width: 2.5 }
.stroke.projected { stroke-dasharray: 3 4 }
.stroke.faint { stroke-width: 1; opacity: 0.3 }
.series:not(.poor_growth, .deaths, .pointed) .stroke { stroke-width: 1.25 }
.plot:has(.series.pointed) :is(.series, .pin, .leader):not(.pointed) { opacity: 0.2 }

.pin.name {
  translate: 0.2rem 50%;
  padding: 0.1rem;
  border-radius: 3px;
  background: color-mix(in srgb, var(--card) 80%, transparent);
  color: var(--tone-text);
  font-weight: 700;
}

.pin.name.moved { translate: 0.8rem 50% }
.pin.name.pointed { z-index: 1 }
.leader { position: absolute; width: 0.8rem }
.leader svg { display: block; width: 100%; height: 100%; overflow: visible; stroke: var(--tone) }

.named-plot { display: flex }
.named-plot .plot { container-type: inline-size; flex: 1; margin-right: 0.5rem }
.name-room { height: 0; visibility: hidden; font-size: 0.75rem; font-weight: 700 }
.name-room, .pin.name { overflow: hidden; white-space: nowrap; text-overflow: ellipsis }
.name-room, .pin.name { max-width: 42vw }

/* Long names leave a phone room for only a few dates. */
@container (width < 14rem) {
  .named-plot .x-tick { display: none }
  .named-plot .x-tick:nth-child(3n + 1 of .x-tick) { display: block }
}

.legend {
  display: flex;
  flex-wrap: wrap;
  gap: 0.2rem 1.1rem;
  color: var(--muted-foreground);
  font-size: 0.78rem;
}

.legend b { margin-right: auto; color: var(--foreground) }

.swatch::before {
  content: "";
  display: inline-block;
  width: 1.3rem;
  margin-right: 0.35rem;
  border-top: 2px solid;
  vertical-align: middle;
}

.swatch.projected::before { border-top-style: dashed }

.cage-chips {
  display: flex;
  flex-wrap: wrap;
  gap: 0.3rem;
  justify-content: center;
  margin-top: 0.6rem;
}

.cage-chips button {
  width: auto;
  padding: 0.25rem 0.7rem;
  border: 1px solid var(--tone);
  border-radius: 1rem;
  color: var(--tone-text);
  font-size: 0.8rem;
  font-weight: 600;
}

.cage-chips [aria-pressed="true"] { background: var(--tone-text); color: var(--card) }

/* The notes at the foot */
.method dl {
  display: grid;
  grid-template-columns: repeat(auto-fit, minmax(15rem, 1fr));
  gap: 1rem 2rem;
  margin: 0.5rem 0 0;
}

.method dt { color: var(--foreground); font-weight: 700 }
.method dd { margin: 0.2rem 0 0; color: var(--muted-foreground); font-size: 0.85rem }
.answers .hint { margin-bottom: 0 }
.answers ul { margin: 0.75rem 0 0; padding: 0; list-style: none }
.answers li b { display: inline-block; width: 1.75rem }

/* A cage's sheet */
dialog.cage-sheet {
  display: block;
  width: min(60rem, 100vw);
  max-width: none;
  padding: 1.25rem clamp(1rem, 3vw, 2rem) 2rem;
}

.cage-sheet > * { margin-block: 0 }
.cage-sheet > header { display: flex; flex-wrap: nowrap; gap: 0.75rem; align-items: baseline }
.cage-sheet > header h2 { flex: 0 1 auto; margin-right: 0; overflow-wrap: anywhere }
.chosen, .set-aside { overflow-wrap: anywhere }
.cage-sheet > header .finding { flex: none }
.cage-sheet > header button { flex: none; margin-left: auto; align-self: start }
.cage-sheet h2 { font: 700 1.8rem var(--font-heading) }
.cage-sheet h3 { margin: 1.6rem 0 0.5rem; font: 700 1.1rem var(--font-heading) }
.cage-sheet .finding { font-weight: 600 }
.cage-sheet .diagnosis { margin-top: 0.3rem; font-size: 1.05rem }
.cage-sheet .late-deaths { margin-top: 0.5rem }

.cage-sheet .sampling {
  display: flex;
  flex-wrap: wrap;
  gap: 0.5rem 1rem;
  align-items: center;
  justify-content: space-between;
  margin-top: 1rem;
  padding: 0.6rem 0.9rem;
  border-radius: var(--radius);
  background: var(--muted);
}

.cage-sheet .sampling.overdue { background: var(--warning-soft) }

.alive { --tone: light-dark(#2f74c9, #7db2f5) }
.harvested { --tone: var(--thrifty) }
.dead { --tone: var(--deaths) }
.head-count { display: flex; height: 0.8rem; overflow: hidden; border-radius: 0.4rem }
.head-count i { background: var(--tone) }
.cage-sheet .equation { margin-top: 0.4rem; color: var(--muted-foreground) }
.equation span { white-space: nowrap }
.equation b { color: var(--tone, var(--foreground)); font-size: 1.1rem }
.cage-sheet .hint { margin-block: 0.25rem 0.75rem }
.weighings td { padding-block: 0.35rem }
.weighings td.ratio { font-weight: 700 }
.weighings tr:has(.badge) td { color: var(--muted-foreground); font-style: italic }

.cage-sheet .struck-out {
  margin-bottom: 0.75rem;
  padding: 0.6rem 0.9rem;
  border-radius: var(--radius);
  background: var(--muted);
}

.struck-out h4 { margin: 0; font-size: 1rem }
.struck-out ul { display: grid; gap: 0.35rem; margin: 0; padding: 0; list-style: none }
.struck-out li { display: flex; gap: 1rem; align-items: center; max-width: 22rem; margin: 0 }
.struck-out li b { margin-left: auto }
.struck-out button { border-color: var(--border); background: var(--card) }

.readout {
  min-height: 1.5em;
  color: var(--muted-foreground);
  font-size: 0.85rem;
  font-variant-numeric: tabular-nums;
}

/* The middle of its thumb lines up with the timeline's days. */
.cage-sheet input.day {
  display: block;
  width: calc(100% - 3.3rem + 16px);
  margin: 0.25rem 0 0 calc(2.4rem - 8px);
}

.cage-sheet .timeline {
  position: relative;
  margin: 1.9rem 0.9rem 2.5rem 2.4rem;
  touch-action: pan-y;
}

.timeline .plot { height: 12rem; margin: 0; border-bottom: 1px solid var(--border) }
.timeline .strip { height: 2.6rem; margin-top: 1.4rem }
.plot-title { position: absolute; bottom: 100%; left: 0; margin: 0 0 0.1rem; font-size: 0.78rem }
.plot .area { fill: var(--tone); fill-opacity: 0.55 }
.sea-strip { --tone: #3aa9c9 }
.feed-strip { --tone: var(--growth) }
.death-strip { --tone: var(--deaths) }
.weighing, .harvest { display: inline-block; width: 0.55rem; height: 0.55rem }
.weighing { border: 2px solid var(--primary-text); border-radius: 50%; background: var(--card) }
.harvest { background: var(--thrifty); clip-path: polygon(0 0, 100% 0, 50% 100%) }
.pin.weighing { translate: -50% 50% }
.pin.harvest { translate: -50% -0.45rem }
.cursor { position: absolute; inset-block: 0; border-left: 1px solid var(--foreground) }

.projected-days {
  position: absolute;
  inset: 0 0 0 auto;
  border-left: 1px dashed var(--neutral);
  background: repeating-linear-gradient(135deg, var(--border) 0 1px, transparent 1px 6px);
}

.projected-days span {
  position: absolute;
  top: 10.6rem;
  right: calc(100% + 0.3rem);
  color: var(--muted-foreground);
  font-size: 0.75rem;
  white-space: nowrap;
}

.projected-days span::after { content: " →" }

/* The figures at the end of a row fill their columns, so the bars give up some room to part them. */
@media (min-width: 1100px) {
  .league tr > :is(th, td):nth-child(n + 8) { padding-left: 1.1rem }
}

/* The weighings sit close together, to leave each row room for its button. */
@media (width > 48rem) {
  .weighings tr > :not(:first-child, :last-child) { padding-inline: 0.3rem }
  .weighings tr > :is(th, td):nth-child(3) { padding-left: 0.9rem }
}

@media (48rem < width < 60rem) {
  .weighings :is(th, td, button) { font-size: 0.75rem }
  .weighings div:has(> .pellet) { max-width: 6rem; white-space: normal; overflow-wrap: anywhere }
}

/* With less room, the bars alone show how a gap divides. */
@media (max-width: 1240px) {
  .league tr > :is(:nth-child(7), :nth-child(8)) { display: none }
}

@media (max-width: 800px), (1000px < width < 1340px) {
  .league .finding { display: block; margin-left: 0; font-size: 0.72rem }
  .league th, .league th button { height: auto; white-space: normal; line-height: 1.15 }
  .league :is(th, td) { padding-inline: 0.2rem }
  .league th:nth-child(3) { min-width: 4.75rem }
}

@media (max-width: 1000px) {
  .dashboard, .overview, .overview:has(.own-pens) { grid-template-columns: minmax(0, 1fr) }
  .pens { grid-template-columns: repeat(12, minmax(0, 1fr)); gap: 0.25rem }

  /* A small net has no room for the gap among its fish, so that goes underneath. */
  .pen { grid-template-columns: 100%; gap: 0.15rem; aspect-ratio: auto; border-radius: var(--radius) }
  .net { position: relative; aspect-ratio: 1; border-width: 2px }
  .net, .pen b { grid-area: 1 / 1 }
  .pen b { align-self: center; font-size: 0.8rem }
  .pen:is(.in_line, .unjudged) small { color: #b5d6e3 }

  .filters { position: static; max-height: none }

  .controls {
    display: grid;
    grid-template-columns: repeat(auto-fit, minmax(min(19rem, 100%), 1fr));
    gap: 0 2rem;
  }
}

@media (max-width: 640px) {
  .sea { padding-inline: 1rem }
  .masthead p { order: 1; width: 100% }
  .totals { grid-template-columns: repeat(4, minmax(0, 1fr)) }
  .totals dd { font-size: 1.1rem }
  .totals dt { font-size: 0.72rem; line-height: 1.25 }
  .pens { grid-template-columns: repeat(6, minmax(0, 1fr)); row-gap: 0.6rem }
  .dashboard { padding: 0.75rem 0.6rem 2rem }
  .dashboard, .results { gap: 0.75rem }
  .panel { padding: 0.9rem 0.8rem }
  .league tr > :is(:nth-child(1), :nth-child(4), :nth-child(5), :nth-child(10)) { display: none }
  .league td.bars { width: 40% }
  .long-names .gap-bars { min-width: 3rem }
  .league.long-names .finding { white-space: normal }
  .plot { height: 17rem; margin-inline: 1.9rem 1.3rem; font-size: 0.68rem }
  .named-plot .plot { height: calc(var(--rows) * 0.9rem) }
  .name-room { font-size: 0.68rem }
  .legend:not(.plot-title) b { width: 100% }
  .x-tick:nth-of-type(2n) { display: none }
  .pin.name:not(.poor_growth, .deaths, .pointed) { display: none }
  .cage-sheet h2 { font-size: 1.4rem }
  .readout { min-height: 4.5em }
}

@media (prefers-reduced-motion: no-preference) {
  .pen svg { animation: circle 50s linear infinite }
  .pen:nth-child(3n) svg { animation-duration: 38s }
  .gap-bars i { transition: left 0.25s, width 0.25s }
}
