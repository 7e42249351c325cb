@import "stet/look";

/* The blue of a parking sign. */
@palette { color: #1d4fd0; gray: cool }

:root { --sign-blue: #1d4fd0; --radius: 0.625rem }

.logo {
  display: inline-grid;
  place-items: center;
  width: 1.6em;
  height: 1.6em;
  border-radius: 0.35em;
  background: var(--sign-blue);
  color: white;
  font-weight: 800;
  line-height: 1;
}

nav a:has(.new-count) { position: relative }

.new-count {
  position: absolute;
  inset: -0.2rem -0.3rem auto auto;
  min-width: 1.1rem;
  padding-inline: 0.25rem;
  border-radius: 1rem;
  background: #d92d20;
  color: white;
  font-size: 0.7rem;
  font-weight: 700;
  line-height: 1.1rem;
  text-align: center;
}

.account-link { --gap: 0.5rem; color: inherit; text-decoration: none }

/* The header is one row, in which only the person's name gives way. */
.shell > header :is(.brand, nav, .icon), .account-link > :first-child { flex: none }
.shell > header .row { flex-wrap: nowrap; min-width: 0 }
.account-link .wide-only { overflow: hidden; text-overflow: ellipsis; white-space: nowrap }

/* A tablet has no room for the icons of a manager's five links. */
@media (48rem < width <= 60rem) {
  .shell > header nav:has([href="/spaces"]) svg { display: none }
}

.person { display: inline-flex; align-items: center; gap: 0.6rem }

[role=combobox] { width: 100% }
.columns { align-items: start }

.welcome { display: grid; gap: 2rem; max-width: 24rem; margin: 6vh auto 0 }
.welcome .logo { font-size: 2.25rem }

.sign-in { width: 100%; max-width: 24rem; margin-inline: auto }
.signed-out { visibility: hidden }
.sign-in-again { width: 26rem; border: 0; background: none; box-shadow: none }
.sign-in-again[open] { display: grid; gap: 1rem }
.sign-in-again > .row { order: -1 }
.sign-in-again::backdrop { background: var(--background) }
fieldset[name=code] { display: contents }

/* The colors that say where someone stands on a day, or what a space is doing. */
.is-own, .is-full {
  --tone-fill: var(--card);
  --tone-edge: var(--border);
  --tone-ink: var(--foreground);
}

.is-borrowed {
  --tone-fill: light-dark(#e8efff, #15234a);
  --tone-edge: light-dark(#b3c8fa, #2c4690);
  --tone-ink: light-dark(#1a44b5, #a9c2ff);
}

.is-free {
  --tone-fill: light-dark(#e7f8ee, #0f2c1e);
  --tone-edge: light-dark(#9bdcb5, #216040);
  --tone-ink: light-dark(#12693a, #7fe0a8);
}

.is-waiting {
  --tone-fill: light-dark(#fff5dc, #33260a);
  --tone-edge: light-dark(#efcf7e, #70541a);
  --tone-ink: light-dark(#835400, #ffd277);
}

.is-standby {
  --tone-fill: light-dark(#f6f0ff, #251a3d);
  --tone-edge: light-dark(#b79ae8, #6a4bab);
  --tone-ink: light-dark(#6330b8, #cdb4ff);
}

.is-away {
  --tone-fill: repeating-linear-gradient(135deg, var(--muted) 0 8px, var(--card) 8px 16px);
  --tone-edge: var(--border);
  --tone-ink: var(--foreground);
}
