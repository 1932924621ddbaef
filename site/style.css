@import "stet/look";

@palette { color: #3d3f8f; gray: warm }

/* Gold always means points. */
:root {
  --font-size: 15px;
  --font-heading: "Iowan Old Style", Charter, "Bitstream Charter", Georgia, serif;
  --gold: light-dark(#e0a526, #e8b445);
  --gold-wash: light-dark(#fcf1d4, #3a2e12);
  --gold-text: light-dark(#744c00, #f5cf76);
}

.eyebrow {
  color: var(--gold-text);
  font: 700 0.75rem var(--font-sans);
  letter-spacing: 0.08em;
  text-transform: uppercase;
}

.points {
  display: inline-flex;
  gap: 0.35rem;
  align-items: center;
  padding: 0.2rem 0.65rem;
  border-radius: 1rem;
  background: var(--gold-wash);
  color: var(--gold-text);
  font-size: 0.9rem;
  font-weight: 600;
  text-decoration: none;
  white-space: nowrap;
}

.unread-count {
  padding: 0.05rem 0.4rem;
  border-radius: 1rem;
  background: var(--primary);
  color: var(--primary-foreground);
  font-size: 0.75rem;
  font-weight: 700;
}

/* The bar has to leave room for that count, both along the top and along the bottom of a phone. */
@media (48rem < width < 70rem) {
  .shell > header :is(nav svg, .own-name) { display: none }
}

@media (48rem < width < 56rem) {
  .shell > header { gap: 0.5rem; padding-inline: 1rem }
}

@media (width <= 48rem) {
  .shell nav a { position: relative }
  .shell nav .unread-count { position: absolute; inset: 0.1rem auto auto 52%; font-size: 0.7rem }
}

/* Messages go above the bar along the bottom, and not over its links. The app's are toasts.
   #notices is Stet's id for its own, such as "Waiting for the server", and isn't about a member's
   notices, which are styled in src/notices_screen.css. */
@media (width <= 48rem) {
  :root:has(.shell) {
    --above-bar: calc(4.5rem + env(safe-area-inset-bottom));

    .toasts { --toasts-inset: auto 1rem var(--above-bar) auto }
    #notices { bottom: var(--above-bar) }
  }
}

.way-to-notices { margin-top: 1.5rem }

/* The error page is drawn inside the shell when it takes the place of one of its screens. */
.shell .way-to-notices { display: none }

.own-name { max-width: 10rem; overflow: hidden; text-overflow: ellipsis; white-space: nowrap }
.topics-field { display: grid; gap: 0.375rem }
.short-form { max-width: 28rem }

/* A main column with an aside, which become one column on a phone. */
.with-aside {
  display: grid;
  grid-template-columns: minmax(0, 1fr);
  gap: 1.75rem 2.5rem;
  align-items: start;
}

@media (width > 56rem) {
  .with-aside { grid-template: auto 1fr / minmax(0, 1fr) 20rem }
  .with-aside > aside { grid-area: 1 / 2 / 3 }
}

/* Gaps space these, so the look's margins would double that. */
:is(article.stack, .prose, .comments, .summary) > * { margin-block: 0 }

h1, .name, .prose { overflow-wrap: anywhere }
textarea { min-height: 8rem }
.byline {
  display: flex;
  gap: 0.5rem;
  align-items: center;
  color: var(--muted-foreground);
  font-size: 0.875rem;
}
.name { color: var(--foreground); font-weight: 600; text-decoration: none }
.prose { display: grid; grid-template-columns: minmax(0, 1fr); gap: 0.75rem; line-height: 1.6 }
.prose:not(:has(*)) { display: none }
.prose > p { white-space: pre-wrap }

button.gold { border-color: var(--gold); background: var(--gold); color: #2b1d00; font-weight: 600 }
button.gold:hover { filter: brightness(1.07) }

/* Names down the left, and their points down the right. */
.tally { display: grid; gap: 0.6rem; margin: 0.75rem 0 0; padding: 0; list-style: none }
.tally li { display: flex; gap: 1rem; align-items: baseline; justify-content: space-between }
.tally li > :first-child { min-width: 0; overflow-wrap: anywhere }
.tally small { color: var(--muted-foreground) }
.tally a { text-decoration: none }
.tally a:hover, .name:hover { text-decoration: underline }
.tally b { font-variant-numeric: tabular-nums }

.topic { text-decoration: none }
.topic:hover { color: var(--primary-text) }
.labels { display: flex; flex-wrap: wrap; gap: 0.35rem }
.labels:not(:has(*)) { display: none }

.sign-in { width: 100%; max-width: 24rem; margin-inline: auto }
.signed-out { visibility: hidden }
.sign-in-again { width: 26rem; border: 0; background: none; box-shadow: none }
.sign-in-again[open] { display: grid; gap: 1rem }
.sign-in-again > .row { order: -1 }
.sign-in-again::backdrop { background: var(--background) }
fieldset[name=code] { display: contents }
