@import "stet/look";
@palette { color: #ffc21a; gray: warm }

:root { --panel: rgb(27 25 21 / 0.88); --good: #8fce5a; --tight: #ffc21a; --short: #ff5a3c; }
html, body { margin: 0; height: 100%; overflow: hidden; background: #1b1915; }
main { position: fixed; inset: 0; display: grid; grid-template: minmax(0, 1fr) auto / minmax(0, 1fr); color: var(--foreground); }

.stage { position: relative; }
canvas { position: absolute; inset: 0; width: 100%; height: 100%; touch-action: none; cursor: crosshair; }

/* Only their buttons take the pointer, so a machine can be led about under these panels. */
.roster, .advice, .verdict { position: absolute; margin: 0; border-radius: 10px; background: var(--panel); pointer-events: none; user-select: none; }
.roster button, .verdict button { pointer-events: auto; }

/* Notices begin at --below-roster, so change that with the rescue list's height, here and on a phone. */
:root { --roster-width: 11.5rem; --below-roster: 13.25rem; }
.roster { top: 12px; right: 12px; width: var(--roster-width); padding: 10px 12px; }
.roster h1 { margin: 0; font-size: 0.92rem; font-weight: 800; letter-spacing: 0.01em; color: var(--tight); white-space: nowrap; }
.roster .site { display: flex; align-items: center; margin-right: -6px; }
.roster .site p { flex: 1; margin: 0; font-size: 0.85rem; font-variant-numeric: tabular-nums; white-space: nowrap; }
.roster .site button { flex-shrink: 1; min-width: 1.5rem; }
.roster ul { margin: 0; padding: 0; list-style: none; font-size: 0.85rem; }
.roster li { display: flex; align-items: center; gap: 7px; margin: 0; }
.swatch { width: 10px; height: 10px; border-radius: 3px; }
.standing { margin-left: auto; color: var(--muted-foreground); }
.sunk .standing { color: #ff8a70; font-weight: 600; }

.scorecard { display: block; margin: 0; font-size: 0.8rem; font-variant-numeric: tabular-nums; white-space: nowrap; }
.scorecard div { display: flex; justify-content: space-between; gap: 6px; }
.scorecard dt { color: var(--muted-foreground); }
.scorecard dd { margin: 0; }
.roster .scorecard { margin-bottom: 4px; padding-bottom: 4px; border-bottom: 1px solid #3a362e; }

.advice { bottom: 12px; left: 50%; translate: -50%; width: max-content; max-width: calc(100% - 24px); padding: 6px 14px; text-align: center; }
.advice p { margin: 0; }
.no-stars { color: var(--tight); font-size: 0.82rem; }
.verdict { top: 12px; left: 50%; translate: -50%; display: flex; align-items: center; gap: 18px; width: max-content; padding: 12px 18px; }
.verdict h2 { margin: 0; font-size: 1.25rem; }
.verdict.won { display: grid; grid-template-columns: 1fr auto; gap: 6px 18px; width: 20rem; padding: 10px 16px; }
.won p { grid-column: 1 / -1; margin: 0; font-size: 0.82rem; line-height: 1.3; }
.news { color: var(--good); font-weight: 600; }
.won .stars { justify-self: center; font-size: 1.4rem; }

.stars { display: inline-flex; gap: 2px; color: #7d766a; }
.stars span { display: flex; }
.stars svg { width: 1em; height: 1em; }
.stars .earned svg { color: var(--tight); fill: currentColor; }
.stars.counting { opacity: 0.4; }

.dashboard { display: flex; flex-wrap: wrap; align-items: center; justify-content: space-between; gap: 8px 22px; padding: 10px 16px; border-top: 5px solid; border-image: repeating-linear-gradient(135deg, #ffc21a 0 12px, #1b1915 12px 24px) 5; }
.dashboard .row { --gap: 8px; flex-wrap: nowrap; }
.dashboard .toggles { --gap: 2px; }
.toggles [aria-pressed=true] { color: var(--tight); }
.chain { min-width: 8.2rem; }

.gauges { flex: 1 1 27rem; max-width: 36rem; display: grid; grid-template-columns: repeat(3, 1fr); gap: 16px; margin: 0; }
.gauge { display: flex; flex-wrap: wrap; gap: 3px 7px; font-size: 0.8rem; white-space: nowrap; --level: var(--good); }
.gauge.tight { --level: var(--tight); }
.gauge.short { --level: var(--short); }
.gauge dt { color: var(--muted-foreground); }
.gauge dd { margin: 0; font-weight: 700; font-variant-numeric: tabular-nums; }
.bar { position: relative; width: 100%; height: 8px; border-radius: 4px; background: #3a362e; }
.level { display: block; height: 100%; border-radius: 4px; background: var(--level); }
.mark { position: absolute; top: -3px; bottom: -3px; width: 3px; translate: -50%; background: white; outline: 1px solid #1b1915; }

/* A dialog opens scrolled to its first control, so the help's one button stays in view. */
.help { width: 36rem; padding-bottom: 0; }
.help footer { position: sticky; bottom: 0; margin-top: 0; padding-block: 12px 16px; background: inherit; }

.logbook { width: 40rem; }
.logbook > header { display: flex; align-items: baseline; justify-content: space-between; gap: 12px; }
.logbook :is(h2, .total) { margin: 0; }
.total { color: var(--tight); font-weight: 600; }
.logbook > ul { display: grid; grid-template-columns: repeat(auto-fill, minmax(8.2rem, 1fr)); gap: 8px; padding: 0; list-style: none; }
.logbook > ul li { margin: 0; }
.logbook > ul button { display: flex; flex-wrap: wrap; align-items: center; justify-content: space-between; gap: 0 6px; width: 100%; height: 100%; padding: 6px 10px; border: 1px solid #4a453b; border-radius: 8px; }
.logbook > ul button[aria-current=true] { border-color: var(--tight); }
.record { width: 100%; font-size: 0.82rem; font-variant-numeric: tabular-nums; }
.logbook > footer { display: flex; flex-wrap: wrap; align-items: center; justify-content: space-between; }

/* A notice goes under the rescue list, whose height doesn't depend on what the advice says. */
.toasts { --toasts-inset: var(--below-roster) 12px auto auto; }

/* A notice that can be taken back has to have a button, which has no use here. */
.toast :is(button:not([aria-label]), kbd) { display: none; }

@media (max-width: 1240px) {
  .caption { display: none; }
}

/* Here a verdict in the middle would reach the rescue list. */
@media (560px < width <= 760px) {
  .verdict { left: 12px; translate: none; }
}

/* In a short window the rescue list has the right-hand side, and the messages share the rest. */
@media (width > 560px) and (height < 600px) {
  /* Any higher than --below-bays, a notice would cover the machines in their bays. */
  :root { --beside-roster: calc(var(--roster-width) + 12px); --below-bays: 3rem; }
  .roster { top: 6px; right: 6px; padding-block: 6px; }
  .advice { inset: auto var(--beside-roster) 6px 6px; translate: none; max-width: calc(100% - var(--beside-roster) - 6px); margin-inline: auto; padding: 4px 10px; font-size: 0.82rem; line-height: 1.3; }
  .toasts { --toasts-inset: var(--below-bays) var(--beside-roster) auto auto; width: fit-content; max-width: 21rem; }
  .toast { padding-block: 4px; font-size: 0.82rem; }
  .dashboard { gap: 4px 8px; padding: 4px 8px; }
  .dashboard .toggles { --gap: 0px; }
}

@media (max-width: 560px) {
  /* The list is a shallow band here. Any lower, a notice would cover the advice or the machines in their bays. */
  :root { --below-roster: 7rem; }
  .roster { left: 12px; width: auto; display: flex; flex-wrap: wrap; justify-content: space-between; align-items: center; padding: 4px 12px 8px; }
  .roster ul { display: grid; grid-template-columns: 1fr 1fr; gap: 0 18px; width: 100%; font-size: 0.78rem; }
  .roster .scorecard { display: flex; flex-wrap: wrap; column-gap: 8px; justify-content: space-between; width: 100%; margin: 0; padding: 0; border: 0; font-size: 0.78rem; }
  .advice { font-size: 0.82rem; }
  .verdict { top: max(40%, 7.2rem); }
  .logbook { padding: 16px; }
  .logbook nav button { min-width: 1.75rem; padding-inline: 4px; }
  .dashboard { justify-content: center; }
  .gauge { flex-flow: column; align-items: start; line-height: 1.2; }
}
