@import "stet/look";

/* The blue of a winter night. The build works out the page's other colors from it. */
@palette { color: #2447a8; gray: cool }

:root { --cheap: #14a394; --dear: #f08c1c }

.night-sky { --background: #111c3d; background: var(--background) }
.night-sky nav a:is(:hover, [aria-current]) { background: #ffffff1f }
.night-sky nav .badge { padding-inline: .4rem; border-radius: 1rem; background: var(--dear); color: #111c3d; font-weight: 650 }
.alert { max-width: none }
.stats { margin-block: 1.25rem }
.account-link { color: inherit; text-decoration: none; flex-wrap: nowrap }
.with-aside { display: grid; grid-template-columns: minmax(0, 1fr) 21rem; gap: 1.5rem; align-items: start }
.with-aside > :only-child { max-width: 32rem }
.with-form { display: grid; grid-template-columns: 24rem minmax(0, 1fr); gap: 1rem 1.5rem; align-items: start; max-width: none }
.with-form > * { grid-column: 1 }
.with-form > footer { margin: 0; padding: 0; border: 0 }
@media (width >= 56rem) {
  .with-form { grid-template-rows: auto auto 1fr }
  .with-form > .preview { grid-area: 1 / 2 / span 3 }
}
.pair { display: grid; grid-template-columns: repeat(2, minmax(0, 1fr)); gap: .75rem }
@media (width < 56rem) { .with-aside, .with-form { grid-template-columns: minmax(0, 1fr) } }
@media (width < 74rem) { .account-name { display: none } }
@media (48rem < width < 64rem) { .night-sky nav svg { display: none } }
.search { width: 14rem }
.find-box { display: grid; grid-template-columns: minmax(0, 14rem) auto; justify-content: start; align-items: start; gap: .5rem }
.find-box input { width: 100% }
.short-form { max-width: 28rem }
.back-link { display: flex; align-items: center; gap: .25rem; width: fit-content; text-decoration: none }
.chargers, .tariffs { margin: 0; padding: 0; list-style: none }
.chargers li, .tariffs li { margin: 0 }
.tariffs { display: grid; gap: .5rem }
.tariff { display: grid }
.own-list { align-items: baseline }
.month-picker { flex-wrap: nowrap }
.month-picker > b { min-width: 8.5rem; text-align: center }
.pasted { min-height: 10rem; max-height: 40vh; font-variant-numeric: tabular-nums }
.hour-grid { display: grid; grid-template-columns: repeat(12, minmax(0, 1fr)); gap: .75rem; align-items: end }
.day-form { max-width: none }
.day-form footer { align-items: center; justify-content: space-between }
@media (width < 70rem) { .hour-grid { grid-template-columns: repeat(6, minmax(0, 1fr)) } }
@media (width < 40rem) { .hour-grid { grid-template-columns: repeat(3, minmax(0, 1fr)) } }

/* Tables of claims */
.session-cell small { display: block }
.check-cell { white-space: normal }
.check-cell .badge { margin: .125rem 0 }
.range-cell { display: grid; gap: .3rem; min-width: 10rem; max-width: 16rem; padding-bottom: .25rem; text-align: center }
@media (width < 60rem) {
  .session-cell, .name-cell { white-space: normal }
  .range-cell { min-width: 7rem }
}
/* Any narrower, and the rows are cards. */
@media (48rem < width < 60rem) { .queue :is(th, td):not(:first-child) { padding-inline-start: .5rem } }

/* Signing in */
.lobby { max-width: 28rem; padding-top: 12vh }
.lobby-brand { display: flex; align-items: center; justify-content: center; gap: .5rem; font-size: 1.5rem; font-weight: 650 }
.lobby-line { margin-block: .25rem 1.5rem; text-align: center }
.lobby-brand svg { width: 2rem; height: 2rem; color: var(--primary-text) }
.sign-in { width: 100%; max-width: 24rem; margin-inline: auto }
.signed-out { visibility: hidden }
.sign-in-again { width: 26rem; border: 0; background: none; box-shadow: none }
.sign-in-again[open] { display: grid; gap: 1rem }
.sign-in-again > .row { order: -1 }
.sign-in-again::backdrop { background: var(--background) }
