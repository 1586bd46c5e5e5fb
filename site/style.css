@import "stet/look";

/* The blue is a blueprint's. The other colors each stand for one kind of work. */
@palette { color: #1f5c99; gray: cool }

:root { --radius: 6px }

.shell > main { max-width: 80rem }
.me { color: inherit; text-decoration: none; line-height: 1.2; --gap: 0.5rem }
.me small { display: block }
.short-form { max-width: 28rem }

.entrance { max-width: 28rem; padding-top: 10vh }
.entrance hgroup { text-align: center }
.entrance h1 { font-size: 1.25rem }
.entrance .wordmark { display: flex; gap: 0.5rem; align-items: center; justify-content: center; font-size: 2rem; font-weight: 700; color: var(--primary-text) }

.sign-in { width: 100%; margin-inline: auto }
.signed-out { visibility: hidden }
.sign-in-again { width: 26rem; border: 0; background: none; box-shadow: none }
.sign-in-again[open] { display: grid; gap: 1rem }
.sign-in-again > .row { order: -1 }
.sign-in-again::backdrop { background: var(--background) }
fieldset[name=code] { display: contents }
