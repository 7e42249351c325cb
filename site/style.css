@import "stet/look";

/* The blue of a parking sign. */
@palette { color: #1d4fd0; gray: cool }

:root { --sign-blue: #1d4fd0; --radius: 0.625rem }

.logo {
  display: inline-grid;
  place-items: center;
  width: 1.6em;
  height: 1.6em;
  border-radius: 0.35em;
  background: var(--sign-blue);
  color: white;
  font-weight: 800;
  line-height: 1;
}

.account-link { --gap: 0.5rem; color: inherit; text-decoration: none }

.welcome { display: grid; gap: 2rem; max-width: 24rem; margin: 6vh auto 0 }
.welcome .logo { font-size: 2.25rem }

.sign-in { width: 100%; max-width: 24rem; margin-inline: auto }
.signed-out { visibility: hidden }
.sign-in-again { width: 26rem; border: 0; background: none; box-shadow: none }
.sign-in-again[open] { display: grid; gap: 1rem }
.sign-in-again > .row { order: -1 }
.sign-in-again::backdrop { background: var(--background) }
fieldset[name=code] { display: contents }
