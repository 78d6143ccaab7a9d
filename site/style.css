@import "stet/look";

/* Navy does the work, and a marshal's hi-vis yellow is the accent. That leaves green, amber and red
   to say how ready something is. */
@palette { color: #1e3a6e }

:root { --hi-vis: #e4f53d; --navy: #14233f; --radius: 0.65rem; --font-size: 0.9375rem }

h1 { font-weight: 750; letter-spacing: -0.02em }
main, dialog, .toasts { overflow-wrap: anywhere }

/* A list of posts wraps a name that's too long for it. */
[role=menuitemradio], [role=option] { height: auto; white-space: normal }
[role=menuitemradio] { padding-block: 3px }

.hi-vis { background: var(--hi-vis); color: var(--navy) }
.brand { display: flex; align-items: center; gap: 0.6rem; font-weight: 750 }
.brand svg {
  box-sizing: content-box;
  padding: 0.35rem;
  border-radius: 0.5rem;
  background: var(--navy);
  color: var(--hi-vis);
}

/* Layouts */
.grow { flex: 1; min-width: 0 }
.note { display: block; color: var(--muted-foreground); font-size: 0.875rem }
.person { display: flex; align-items: center; gap: 0.75rem }
.with-aside { display: grid; gap: 2rem; align-items: start; grid-template-columns: minmax(0, 1fr) }
form.with-aside, .reading form { max-width: none }
.with-aside > aside { display: grid; gap: 1rem }
@media (min-width: 60rem) {
  .with-aside { grid-template-columns: minmax(0, 1fr) 21rem }
}
.reading { --gap: 1.25rem; width: 100%; max-width: 38rem; margin-inline: auto; font-size: 1rem }

/* Parts that several screens use */
.back { display: flex; align-items: center; gap: 0.4rem; width: fit-content; text-decoration: none }
.eyebrow { font-size: 0.78rem; font-weight: 700; letter-spacing: 0.07em; text-transform: uppercase }
.fact-text { white-space: pre-line }
.statement {
  border: 0;
  background: color-mix(in srgb, var(--hi-vis) 22%, var(--background));
  font-size: 1.25rem;
  line-height: 1.45;
}
.large { justify-content: center; width: 100%; min-height: 3.1rem; font-size: 1.05rem }
.verdict {
  display: flex;
  align-items: center;
  gap: 1rem;
  padding: 1.25rem;
  border-radius: 1rem;
  background: var(--success-soft);
}
.verdict :is(h2, p) { margin: 0 }
.verdict > svg { flex: none; width: 2.5rem; height: 2.5rem; color: var(--success) }
.name { color: inherit; font-weight: 600 }
.name:not(:hover) { text-decoration: none }
.row-link { font-weight: 600 }
td > div, .post-list .grow { padding-block: 0.3rem }

/* At this width the look puts a chief's navigation along the bottom, so messages go above it. */
@media (max-width: 48rem) {
  body:has(header nav) { --nav-height: calc(3.5rem + env(safe-area-inset-bottom)) }
  .toasts { --toasts-inset: auto 1rem calc(1rem + var(--nav-height, 0px)) auto }
  #notices { bottom: calc(1rem + var(--nav-height, 0px)) }
}

/* A pocket card prints on white, even from a device that's in dark mode. */
@media print {
  :root:has(.pocket-card), body:has(.pocket-card) { color-scheme: light; background: #fff }
}

/* Signing in */
.frontage { display: grid; min-height: 100dvh; grid-template-rows: auto 1fr }
.frontage > aside { display: grid; gap: 1rem; align-content: center; padding: clamp(1.5rem, 6vw, 5rem) }
.frontage > aside > p { margin: 0 }
.frontage > main { width: 100%; max-width: 27rem; margin-inline: auto; padding: 1.5rem }
.slogan { font-size: clamp(1.5rem, 4vw, 3.25rem); font-weight: 800; line-height: 1.08; letter-spacing: -0.03em }
@media (min-width: 60rem) {
  .frontage { grid-template: 1fr / 1fr 1fr }
  .frontage > aside { font-size: 1.15rem }
  .frontage > main { align-self: center }
}

.sign-in { width: 100%; max-width: 24rem; margin-inline: auto }
.signed-out { visibility: hidden }
.sign-in-again { width: 26rem; border: 0; background: none; box-shadow: none }
.sign-in-again[open] { display: grid; gap: 1rem }
.sign-in-again > .row { order: -1 }
.sign-in-again::backdrop { background: var(--background) }
fieldset[name=code] { display: contents }
