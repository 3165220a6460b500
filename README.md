# Spending the Failure Allowance

A service health console for a simulated digital bank. Sign-ins, payments and card requests cross six teams' services, and each one that fails is charged to a team's allowance for the rolling month. A team that overspends is frozen, and the console works out when it may release again.

It's a web page with no server, written in Stet. Stet's pages are experimental, and this one has been tried only in Chromium.

    stet run --watch    # serves it at http://127.0.0.1:8080, and needs Node 22.15 or later
    stet prove          # proves the claims
    stet test           # runs the tests, a few of them in Chromium
    stet release        # writes the site to site/dist

## Using it

You're the reliability lead for one quarter. Press **Play**, or **?** for help and the shortcuts.

- **The map** shows the latest hour's journeys. A failed one drops into the card of the team that pays for it.
- **The pager** stops the clock at each fault. Roll the feature back and lose it, or wait for the fix.
- **Team forecast** has a team's burn rates, its month against its allowance, and when its failures will age out. Change its target there, release a feature early, or cause an outage.
- **Features or customers** plots your quarter against eight copies of the bank that keep other targets.
- **History** lists every release, fault and freeze.

The quarter is saved in the browser. Two tabs play apart, and the last one to move is the one that's kept.

## The rules, and what's proved

These are proved for every input, in site/src/rules. A proof says nothing about a call that panics, as one would if a count overflowed.

1. **A failed journey is charged once, to the service where it first failed.** A service is asked only for the journeys on its route that haven't failed yet, and every journey either completes or is charged to one service. A service that's working is never charged for another's failure. In every hour, the teams' charges add up to the failures that customers had. The routes themselves are only tested.
2. **Allowances come from request counts.** A team's month is the plain sum of its last 720 hours, and its allowance is the target's share of those requests, rounded down. More successes, or a looser target, never put it over. That each target's share matches its label is only tested.
3. **A team over its allowance can release only repairs.** A release is refused exactly when it's a feature and the team is over, and a refusal changes nothing. No other operation on a frozen team adds a feature to its releases.
4. **The forecast is exact for the hours that it's given.** It names the first hour in which the freeze would end, or begin, and a month with no failures always ends one. Guessing those hours is only tested.

The rest is only tested:

- The simulation that feeds the rules: traffic, features, faults and repairs. Under random orders, every freeze, thaw and feature in the history is checked against a fresh sum of the hours.
- The burn rates, the score, the copies of the bank, and that a saved quarter replays exactly.
- What the page shows. Page tests read back its figures, tables, lines, bars and points.

## Where the brief was silent

- Time moves an hour at a time, and journeys are counted in bulk. A month is 30 days.
- Spending the allowance exactly isn't being over it.
- Every feature counts as risky. Fixes, rollbacks and hardening are the repairs. A frozen team hardens its service, which is why strict targets disappoint fewer customers.
- A new target applies to the whole month at once, so loosening it can lift a freeze. The history records that.
- Each failed journey is one disappointed customer. A feature that's rolled back doesn't count as shipped, and doesn't come back.
- The forecast repeats last week's traffic, failing at the rate of that week's median day. It can't foresee a fault, or the gain from hardening.
- The copies of the bank get the same customers, the same features in the same order, and your outages. Nobody rolls anything back in them.

## The code

| In site/src | |
|-|-|
| rules/ | Allowances, charging, the release gate and the forecast, with their claims |
| world/ | The simulated bank, which is decided by a seed and the lead's orders |
| session.stet | The page's state, its clock and its saving |
| views/ | What's drawn, with a style sheet beside each view |

It uses Stet's look, data tables, tabs, dialogs, menus, toasts, tooltips, shortcuts and icons. The map and the charts are SVG drawn by hand, since there's no part for charts. They fit their width, so extra/zoomable and extra/panes were left out, and widgets/range_slider was too, since a target is one choice from seven.
