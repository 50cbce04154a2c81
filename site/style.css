@import "stet/look";

@palette { color: #f2b84b; gray: cool }

:root { --font-heading: "Iowan Old Style", Palatino, Georgia, serif; --radius: 12px; }

html, body { height: 100%; overflow: hidden; background: #0a1a1c; }

/* A window that's any wider than this would show more country than the air's cells cover. A short
   one comes to that sooner, since its picture shrinks to make room for the panel.

   The two --widest limits are worked out in draw/view.stet. The stage's height is taken to be the
   window's, less a panel of one row: its buttons' 2.75rem, and the 1vh of padding below them. Such
   a panel needs 35.5rem, which is also where a window counts as narrow, near the end of this file. */
main {
  position: fixed;
  inset: 0;
  container-type: inline-size;
  display: flex;
  flex-direction: column;
  max-width: min(var(--widest-for-window), max(35.5rem, var(--widest-for-stage) * (99vh - 2.75rem)));
  margin: 0 auto;
  padding: 0;
  background: none;
}

canvas { position: absolute; inset: 0; width: 100%; height: 100%; cursor: pointer; touch-action: none; }

/* A browser hands a finger's press to a button that's near, unless what's under the finger answers
   presses too. A rule for :active is what tells it so. */
canvas:active { cursor: pointer; }

/* The picture keeps its fields and clouds within this, however much room the panel takes. It's
   measured on each frame, so no Stet code has to follow a change to its size. */
.stage { flex: 1; }

.notice { position: absolute; inset: 40% 1rem auto; text-align: center; }

.day {
  position: absolute;
  inset: 0.5rem auto auto 0.75rem;
  margin: 0;
  padding: 0.15rem 0.75rem;
  border-radius: 1rem;
  font: 0.95rem / 1.4 var(--font-heading);
  color: #fdf6e0;
  background: #0a1a2ca6;
  pointer-events: none;
  user-select: none;
}

.panel {
  position: relative;
  display: flex;
  flex-wrap: wrap;
  gap: clamp(0.125rem, 5vh - 1.5rem, 0.5rem) 0;
  align-items: center;
  justify-content: space-between;
  padding: 0 1.25rem clamp(0.1rem, 1vh, 0.75rem);
  color: #fdf6e0;
  text-shadow: 0 0 3px #0a1a1c;
  pointer-events: none;
  user-select: none;
}

.panel dl { display: flex; gap: 0; margin: 0; font-variant-numeric: tabular-nums; white-space: nowrap; }
.panel dt { height: 1rem; font-size: 0.75rem; line-height: 1rem; color: #d3e4d0; }
.panel dd { margin: 0; }
.panel progress { width: min(4rem, 80%); height: 0.3rem; vertical-align: middle; background: #ffffff38; }

/* The figures close up before the panel takes a second row. Their widths don't follow their text,
   so that the picture stays put. */
.figures { flex: 1 0 auto; max-width: 19.3rem; font-size: clamp(1rem, 3.2vh, 1.45rem); }
.figures .time { flex: 1 0 auto; width: 3em; }
.figures .height { flex: 1 0 auto; width: max(4.25rem, 3.2em); }
.figures .flown { width: 7.6rem; }
.figures dd { font: 1em / 1.2 var(--font-heading); }
.trend-climbing :is(dt, dd) { color: #ffd873; }
.trend-sinking :is(dt, dd) { color: #9cc4ff; }

.heat > div { position: relative; min-width: 2.6rem; margin-left: 1.3rem; font-size: 0.9rem; }
.heat > div:first-child { margin-left: 0; }
.heat > div + div::before { content: "+"; position: absolute; bottom: 0; left: -0.95rem; color: #d3e4d0; }
.heat > div:nth-child(2)::before { content: "="; }

.controls { --gap: 0.125rem; pointer-events: auto; }
.controls button { color: inherit; }

@container (max-width: 990px) { .panel .heat { display: none; } }

@container (max-width: 700px) {
  .panel { justify-content: center; padding-inline: 0; }
  .panel .figures { padding-left: 0.75rem; }
  .controls { --gap: 0; }
}

@media (max-width: 560px) { .panel { padding-bottom: clamp(0.1rem, 10vh - 2.75rem, 1.5rem); } }

.advice {
  position: absolute;
  inset: 14vh 4vw auto auto;
  width: min(25rem, 60vw);
  color: #fff;
  text-align: right;
  text-shadow: 0 1px 10px #12306a99;
  pointer-events: none;
  user-select: none;
}

.advice h1 { font: italic clamp(1.5rem, 5.6vh, 2.7rem) / 1.15 var(--font-heading); color: inherit; }
.advice p { margin: 0.4rem 0 0; font-size: clamp(0.9rem, 2.3vh, 1.1rem); color: inherit; text-wrap: balance; }

/* The list of messages fills the room that layout.stet finds for it, with the newest first. */
.toasts {
  --toasts-inset: var(--room-top) auto auto var(--room-left);
  container: messages / size;
  width: var(--room-width);
  height: var(--room-height);
  padding: 0 0.5rem;
  pointer-events: none;
}

.toast { gap: 0.4rem; max-width: 28rem; margin: 0 0 0.375rem auto; padding: 0.25rem 0.25rem 0.25rem 0.7rem; pointer-events: auto; }
.toast > span { line-height: 1.2; }
.toast button:empty { display: none; }

@container messages (width < 28rem) { .toast > span { font-size: 0.875rem; } }
@container messages (width < 24rem) { .toast kbd { display: none; } }

/* Where two don't fit the newer shows, and a narrow one takes three lines. */
@container messages (height < 6.5rem) or ((width < 24rem) and (height < 8.25rem)) {
  .toast + .toast { display: none; }
}

.toast:nth-child(n + 3), main:has(dialog) .toast { display: none; }
main:has(.toast) .advice { visibility: hidden; }

.help { width: min(38rem, 92vw); max-width: none; }
.help h2 { font: italic 1.8rem var(--font-heading); outline: none; }
.help li + li { margin-top: 0.4rem; }

.choice { width: min(27rem, 94vw); max-width: none; padding: 0.6rem 0.75rem 0.75rem; }
.choice header { margin: 0.5rem 0.25rem 0.6rem 0.4rem; }
.choice h2 { margin: 0; font: italic 1.4rem var(--font-heading); }

.weather {
  position: relative;
  display: grid;
  grid-template-columns: 2.75rem 1fr;
  gap: 0 0.75rem;
  width: 100%;
  margin: 0.4rem 0 0;
  padding: 0.5rem 0.6rem;
  border: 1px solid #ffffff20;
  border-radius: var(--radius);
  line-height: 1.3;
  text-align: left;
  white-space: normal;
}

.weather:hover { background: #ffffff12; }
.weather[aria-current] { border-color: #f2b84b; }
.weather strong { font: 1.1rem / 1.3 var(--font-heading); }
.weather .about { display: grid; gap: 0.15rem; }
.weather .record { color: #ffd873; font-variant-numeric: tabular-nums; }
.weather .star { position: absolute; inset: 0.35rem 0.7rem auto auto; font-size: 1.25rem; color: #ffd873; }
.weather .swatch { display: grid; grid-row: span 2; place-items: center; align-self: stretch; border-radius: 8px; font-size: 1.4rem; color: #fff; }
.weather-fair .swatch { background: linear-gradient(#2470c4, #a6dbf0); }
.weather-cloudy .swatch { background: linear-gradient(#35507a, #8fa6b8); }
.weather-hazy .swatch { background: linear-gradient(#2a62b0 28%, #e9d3dc 30%, #a08cb4 45%, #c9a9b4); }

/* An upright or narrow window has no room for a message ahead of the glider. So it keeps some above
   the clouds, under the day's name, and the advice goes there too. layout.stet tells such a window
   by the stage's having a margin at its top. */
@media (max-aspect-ratio: 3 / 4), (width < 35.5rem) and (height >= 25rem) {
  .stage { margin-top: 6.375rem; }
  .advice { inset: 2.5rem 5vw auto; width: auto; text-align: center; }
  .advice h1 { font-size: clamp(1.5rem, min(9vw, 6.75vh), 2.7rem); }
  .toasts { padding-top: 2.375rem; }
  .toast { margin-right: auto; }
}

/* The choice goes just above the panel, where there's room. */
@media (max-aspect-ratio: 3 / 4) {
  .choice { inset: 0; margin: auto auto min(7.25rem, max(0.5rem, 100vh - 39rem)); }
}
