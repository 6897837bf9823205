@import "stet/look";

/* Chancery blue on warm paper, with brass for whatever has to do with a homecoming. */
@palette { color: #24466e; gray: warm }

:root {
  --font-heading: "Iowan Old Style", "Palatino Linotype", Palatino, Georgia, serif;
  --font-size: 15px;
  --night: #172c46;
  --brass: #d9b26a;
  --good: #2f7d56;
  --bad: #c0402e;
}

h2, h3 { font-family: var(--font-heading) }
main h2 { font-size: 1.3rem }
.brand { font-family: var(--font-heading); white-space: nowrap }
.my-account { max-width: 9rem; overflow: hidden; text-overflow: ellipsis; white-space: nowrap }
input[role=combobox]:not(.multi-select *) { width: 100% }
p.alert { max-width: none }
.short-form { max-width: 28rem }

/* The screens for people who aren't signed in. */
.porch { display: grid; min-height: 100dvh; grid-template-columns: 1fr 1fr }
.porch > header {
  display: grid;
  gap: 1rem;
  align-content: center;
  padding: clamp(1.5rem, 6vw, 5rem);
  background: var(--night);
  color: #dfe6ef;
  font-size: 1.125rem;
}
.porch > header > * { margin: 0 }
.porch > header > svg { width: 3rem; height: 3rem; color: var(--brass) }
.porch .name { font: 600 clamp(1.75rem, 4vw, 3.25rem) / 1.1 var(--font-heading); color: white }
.porch > main { width: min(100%, 27rem); margin: auto; padding: 1.5rem }
@media (width < 48rem) {
  .porch { grid-template: auto 1fr / 1fr }
  .porch > main { margin-top: 0 }
}

.sign-in { width: 100%; max-width: 24rem; margin-inline: auto }
.signed-out { visibility: hidden }
.sign-in-again { width: 26rem; border: 0; background: none; box-shadow: none }
.sign-in-again[open] { display: grid; gap: 1rem }
.sign-in-again > .row { order: -1 }
.sign-in-again::backdrop { background: var(--background) }
fieldset[name=code] { display: contents }

.inline-form { display: grid; grid-template-columns: 1fr auto; gap: 0.5rem }
.inline-form > button { align-self: start; margin-top: 1.75rem }
.weekdays { display: grid; grid-template-columns: repeat(auto-fill, minmax(7.5rem, 1fr)); gap: 0.5rem }
.pair { display: grid; grid-template-columns: repeat(auto-fit, minmax(9rem, 1fr)); gap: 1rem }
.sections { --gap: 2.25rem }
.sections > * { --gap: 0.75rem }

/* Something that a person wrote. */
.note { white-space: pre-line; overflow-wrap: anywhere }

.with-aside { display: grid; gap: 2.25rem 3rem; align-items: start; margin-top: 2rem }
.with-aside > * { min-width: 0 }
@media (width >= 56rem) { .with-aside { grid-template-columns: 1fr 21rem } }
td.wraps, td .status { white-space: normal }

.tiles {
  display: grid;
  grid-template-columns: repeat(auto-fill, minmax(min(100%, 19rem), 1fr));
  gap: 1rem;
  padding: 0;
}
.field { display: grid; gap: 0.4rem }
