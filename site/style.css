@import "stet/look";

@palette { color: #3d3f8f; gray: warm }

/* Gold always means points. */
:root {
  --font-size: 15px;
  --font-heading: "Iowan Old Style", Charter, "Bitstream Charter", Georgia, serif;
  --gold: light-dark(#e0a526, #e8b445);
  --gold-wash: light-dark(#fcf1d4, #3a2e12);
  --gold-text: light-dark(#744c00, #f5cf76);
}

.eyebrow {
  color: var(--gold-text);
  font: 700 0.75rem var(--font-sans);
  letter-spacing: 0.08em;
  text-transform: uppercase;
}

.points {
  display: inline-flex;
  gap: 0.35rem;
  align-items: center;
  padding: 0.2rem 0.65rem;
  border-radius: 1rem;
  background: var(--gold-wash);
  color: var(--gold-text);
  font-size: 0.9rem;
  font-weight: 600;
  text-decoration: none;
  white-space: nowrap;
}

.own-name { max-width: 10rem; overflow: hidden; text-overflow: ellipsis; white-space: nowrap }
.short-form { max-width: 28rem }

.sign-in { width: 100%; max-width: 24rem; margin-inline: auto }
.signed-out { visibility: hidden }
.sign-in-again { width: 26rem; border: 0; background: none; box-shadow: none }
.sign-in-again[open] { display: grid; gap: 1rem }
.sign-in-again > .row { order: -1 }
.sign-in-again::backdrop { background: var(--background) }
fieldset[name=code] { display: contents }
