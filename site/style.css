@import "stet/look";

@palette { color: #c2410c; gray: warm; buttons: ink }

:root {
  --font-heading: "Iowan Old Style", Charter, Georgia, "Liberation Serif", serif;
  --edge: clamp(12px, 2vw, 28px);
  --paper: light-dark(#f6f2ea, #151311);
}

/* The frame. The stripes along the top are a clapperboard's. */
body, .shell { background: var(--paper) }
.masthead {
  padding: 7px max(var(--edge), (100% - 92rem) / 2 + var(--edge)) 0;
  background:
    repeating-linear-gradient(115deg, #1c1917 0 22px, #f6f2ea 22px 44px) top / 100% 7px no-repeat,
    var(--card);
}
.brand { font: 700 1.2rem var(--font-heading) }
.masthead nav .badge { border-radius: 99px; background: var(--primary-text); color: var(--card); font-weight: 600 }
/* Just wider than a phone, the links are in the top bar, and only fit without their icons. */
@media (768px < width < 900px) { .masthead nav svg { display: none } }
main { display: grid; grid-template-columns: minmax(0, 1fr); gap: 16px; align-content: start; width: 100%; max-width: 92rem; margin-inline: auto; padding: 20px var(--edge) 48px }
main :is(h1, h2, h3, p) { margin-block: 0 }
h1, h2, p { overflow-wrap: anywhere }
h1 { font-size: 1.9rem }
h2 { font: 700 1.4rem var(--font-heading) }
.heading { display: flex; flex-wrap: wrap; align-items: center; gap: 8px 16px }
.cards { display: grid; grid-template-columns: repeat(auto-fill, minmax(min(22rem, 100%), 1fr)); gap: 12px; outline: none }
.heading .search { width: 13rem }
.notice:not(.danger) { color: var(--muted-foreground) }
.pager, .tools { --gap: 0px }
.eyebrow { color: var(--muted-foreground); font: 600 0.72rem var(--font-sans); letter-spacing: 0.07em; text-transform: uppercase }

/* A job's color. Outside jobs are gray, and red is kept for what needs attention. */
[data-hue] { --job-tint: color-mix(in srgb, var(--job) 15%, var(--card)) }
[data-hue="0"] { --job: light-dark(#5f5a54, #b3aca4) }
[data-hue="1"] { --job: light-dark(#1a5bb0, #86b7f7) }
[data-hue="2"] { --job: light-dark(#8e2f92, #e1a0e4) }
[data-hue="3"] { --job: light-dark(#0b6b62, #6fd0c3) }
[data-hue="4"] { --job: light-dark(#855400, #e8bb66) }
[data-hue="5"] { --job: light-dark(#5340c0, #b3a8fa) }
[data-hue="6"] { --job: light-dark(#4c6810, #b3d06c) }

/* A hold looks firmer as it gets surer: dashed, then tinted, then solid. */
.hold {
  display: flex;
  align-items: center;
  justify-content: start;
  gap: 5px;
  width: auto;
  min-width: 0;
  min-height: 0;
  height: 24px;
  padding: 0 7px 0 3px;
  border: 1px solid var(--job);
  border-radius: 6px;
  background: var(--job-tint);
  color: var(--job);
  font-size: 0.78rem;
  font-weight: 600;
}
.hold > span { flex: 1; overflow: hidden; text-align: start; text-overflow: ellipsis; white-space: nowrap }
.hold svg { flex: none; width: 13px; height: 13px }
.hold > svg { color: var(--destructive) }
.rank { display: grid; flex: none; place-items: center; min-width: 16px; height: 16px; border-radius: 4px; background: var(--job); color: var(--card); font-size: 0.7rem; line-height: 1 }
.hold[data-standing="booked"] { background: var(--job); color: var(--card) }
.hold[data-standing="challenged"] { border-color: var(--destructive); box-shadow: 0 0 0 1px var(--destructive) }
.hold:is([data-standing="waiting"], [data-standing="blocked"]) { border-style: dashed; background: var(--card); font-weight: 500 }
.hold:is([data-standing="waiting"], [data-standing="blocked"]) .rank { background: var(--job-tint); color: var(--job) }
.hold[data-standing="blocked"] { background: repeating-linear-gradient(135deg, var(--card) 0 4px, var(--job-tint) 4px 7px) }
button.hold:hover { filter: brightness(0.94) }

/* Dialogs hang from the top, so their controls hold still while a preview grows. */
.modal { margin-top: 4dvh; max-height: 92dvh; width: min(36rem, 100vw - 16px); max-width: none }
.modal.roomy { width: min(62rem, 100vw - 16px) }
.modal-heading { display: flex; align-items: start; justify-content: space-between; gap: 12px }
.modal-heading h2 { font: 700 1.5rem var(--font-heading) }
.modal footer > .end { margin-inline-start: auto }
.problem { margin: 0 }

/* A wide dialog has its buttons in the corner where toasts would be. */
.modal.roomy .toasts { --toasts-inset: auto auto 1rem 1rem }

.day-lines { display: grid; margin: 0; padding: 0; list-style: none }
.day-lines > li { display: grid; grid-template-columns: 8.5rem minmax(0, 1fr); align-items: center; margin: 0; padding-block: 7px; border-bottom: 1px solid var(--border) }
form .day-lines > :last-child { border-bottom: 0 }
.line { display: flex; flex-wrap: wrap; gap: 4px }
.choices { display: grid; margin-top: 18px; grid-template-columns: 7.5rem minmax(0, 1fr); align-items: baseline; gap: 10px 1rem; outline: none }
.choices p, .choices label { margin: 0; color: var(--muted-foreground); font-weight: 400 }

/* How secure a role is, as a dot beside a word or as a segment of a meter. */
[data-standing="booked"] { --signal: light-dark(#17794a, #3dbb7c) }
[data-standing="first"] { --signal: light-dark(#84cba2, #2f7350) }
[data-standing="challenged"] { --signal: #e8802b }
[data-standing="waiting"] { --signal: #ecc04e }
[data-standing="blocked"] { --signal: #d3453b }
[data-standing="unfilled"] { --signal: light-dark(#d8d2c8, #4a453f) }
.standing { color: var(--muted-foreground); white-space: nowrap }
.standing::before { content: ""; display: inline-block; width: 9px; height: 9px; margin-inline-end: 6px; border-radius: 50%; background: var(--signal) }
.meter { display: flex; align-items: center; gap: 12px; font-weight: 600 }
.meter > div { display: flex; flex: 1; gap: 3px }
.meter i { flex: 1; height: 14px; border-radius: 2px; background: var(--signal); transform: skewX(-20deg) }
dd.figure { margin: 0 }
.figure { font: 700 1.5rem var(--font-heading); font-variant-numeric: lining-nums }
