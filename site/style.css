@import "stet/look";

/* The build works out the page's colors from this one. Green and amber are kept for firm and shaky. */
@palette { color: #3f4cb0 }

main.flow:has(> .full-width) { max-width: none }
@media (min-width: 64rem) { .shell > header { padding-inline: 2.5rem } }
@media (40rem < width < 60rem) { .brand span { display: none } }
.shell nav .badge { border-radius: 1rem; background: var(--destructive-fill); color: var(--destructive-foreground) }
.shell > header > .row { flex: 0 1 auto; flex-wrap: nowrap; min-width: 0 }
.person { display: inline-flex; min-width: 0; align-items: center; gap: .5rem; color: inherit; text-decoration: none }
.person .wide-only { max-width: 14vw; overflow: hidden; text-overflow: ellipsis; white-space: nowrap }
dialog.roomy { width: 38rem }
dialog form > p { margin-block: 0 }
.short-form { max-width: 30rem }

/* A title or a name may be long and have no spaces, and rows and options would keep to one line. */
h1, h2, h3, p, li, [role=option], .toast-list { overflow-wrap: anywhere }
.list li > div > *, [role=option] { white-space: normal }
[role=option] { flex-wrap: wrap; row-gap: 0 }

/* Signing in */
.lobby { padding-top: 10vh }
.lobby > hgroup p { max-width: none; text-align: center }
.lobby .lobby-name { display: flex; justify-content: center; align-items: center; gap: .6rem; color: var(--primary-text); font-size: 1.6rem; font-weight: 650 }
.sign-in { width: 100%; max-width: 24rem; margin-inline: auto }
.signed-out { visibility: hidden }
.sign-in-again { width: 26rem; border: 0; background: none; box-shadow: none }
.sign-in-again[open] { display: grid; gap: 1rem }
.sign-in-again > .row { order: -1 }
.sign-in-again::backdrop { background: var(--background) }
fieldset[name=code] { display: contents }
