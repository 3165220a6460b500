# Spending the Failure Allowance

A service health console for a simulated digital bank. Sign-ins, payments and card requests cross six teams' services, and each one that fails is charged to a team's allowance for the rolling month. A team that overspends is frozen, and the console works out when it may release again.

It's a web page with no server, written in Stet. Stet's pages are experimental, and this one has been tried only in Chromium.

    stet run --watch    # serves it at http://127.0.0.1:8080, and needs Node 22.15 or later
    stet prove          # proves the claims
    stet test           # runs the tests, a few of them in Chromium
    stet release        # writes the site to site/dist

## What the owner has settled

1. **The forecast counts known faults and hardening.** It repeats last week's traffic, failing at the team's usual rate.
   - The usual rate is its failures divided by its requests, over its last 168 hours without a fault or outage of its own, however far back that reaches. A fault's first hour is left out too.
   - Each known fault adds the rate that the pager gives it, in every hour until its fix is due. The forecast supposes no rollback, and counts no fault that hasn't come to light.
   - Hardening counts whenever the forecast has the team frozen with no fault, just as the crew works. That includes later freezes, and a team that's free now. Work on a job pauses between freezes, and isn't lost.
   - Each job counts from the hour in which the crew would release it, allowing for the work already done. It takes a fifth off the usual rate, down to 40 failures in a million, and never raises it.
   - The date is the first hour in which the team would be free, sought until 30 days after the last fix is due. The card, the headline, the line under it and the chart show this one forecast, even during a fault.
2. **A looser target lifts a freeze at once, but using it binds the lead.** When a feature goes out, in its slot, by hand or by an undo, and any of the last 168 hours passed under a stricter target, the team is bound. It can't be given a target stricter than the one that the feature went out under, until 168 hours after the last such hour ended.
   - A target that's only tried and changed within an hour doesn't count as a stricter one. Repairs bind nothing. Loosening is always allowed, and a bound team freezes as any other does.
   - The target picker says until when the team is bound, and why. A refused target changes nothing. Adopt changes the teams that it can, and names the rest.
3. **A rollback takes off its feature's wear,** though the everyday rate never goes below 40 failures in a million. If the feature had lowered that rate, the gain stays, so a rollback never makes a service fail more. A fix leaves the wear.
4. **A brief thaw is announced,** since the lead can use it with Release now.
5. **A finished quarter isn't kept.** When the page opens on a save that can't be read, a notice says so, and that the first quarter has begun in its place. A first visit has no notice.
6. **The pager prices each fault.**
   - Waiting disappoints the fault's rate times the forecast's requests until its fix is due, rounded down.
   - The team's time frozen is how many of the next 720 hours it would begin over its allowance, in its forecast. Every spell counts.
   - The fault that can be rolled back also shows the time frozen in a forecast made without it.
7. **Each team has a standing rule.** Every quarter begins with **Ask me**, which leaves each fault to the lead. **Wait for the fix** never rolls back. **Save frozen time** rolls back when that gives strictly less time frozen than waiting. **Always roll back** withdraws every feature that's known to be faulty.
   - A rule acts when it's newly chosen, and as each hour ends, after the crews' work. It acts at no other time, and choosing the rule that a team already has does nothing.
   - It takes the newest faulty feature, prices again after each rollback, and stops at the first that it leaves. It works for frozen and bound teams too, and Roll back works by hand under any rule.
   - A rule does nothing that the lead couldn't, so it never acts on a fault that hasn't come to light.
   - "Stop at faults" stops the clock only for an outage, or for a team on Ask me. The history lists every fault and each change of rule, and says which rollbacks a rule made.
   - Rules are saved with the quarter, and can't be changed once it ends.
8. **The copies follow her rules.** The seven with a single target take each team's rule from the moment that she chooses it, and each judges its own faults by its own target and forecast. "Left alone" takes no rule, and neither a rollback by hand nor an undo reaches a copy.
9. **A feature can be put back for 24 hours after its first rollback,** whether the lead or a rule made that. Team forecast offers the team's latest rollback that hasn't been undone and whose offer hasn't run out, and says when it will.
   - An offer runs out with the quarter, if that's sooner. For a free team, the pager says how long there would really be to undo a rollback, or that there would be no undo.
   - An undo takes no time. The feature is in service again, and counts as shipped. Just the wear that came off returns, which is less than the feature's own if the rollback met the floor. A feature that lowered the everyday rate doesn't lower it twice. The queue is left as it is.
   - Its fault returns at the same rate, as the team's newest, and the fix needs the hours that it still needed at the rollback. The fault is already known, so it's priced and forecast at once, isn't announced again and doesn't stop the clock.
   - It can be rolled back again, which never extends its offer, and is final once that has run out. A standing rule next looks at it as the hour ends, or when a new rule is chosen.
   - Putting a faulty feature back is no repair, so a frozen team's undo is refused. Its offer keeps running, even if the feature is lost by that. An undo binds a team as any feature does (rule 2).
   - The history says that the team put the feature back. An undo that can't be carried out changes nothing, and the page says why. Undos are saved with the quarter.

An older save replays under these rules, skipping any order that's now refused, so its figures may change. One from before the standing rules has every team on Ask me.

## Using it

You're the reliability lead for one quarter. Press **Play**, or **?** for help and the shortcuts.

- **The map** shows the latest hour's journeys. A failed one drops into the card of the team that pays for it.
- **The pager** prices each fault, and stops the clock at those that no rule covers. The page then scrolls to bring it clear of the bars. Roll the feature back, and lose it unless you undo that, or wait for the fix. Each fault has its own line, and a team's newest faulty feature is rolled back first.
- **Team forecast** has a team's burn rates, its month against its allowance, and when its failures will age out. Point at the chart, or use the arrow keys on it, to read any hour. Change the team's target or its standing rule there, give that rule to every team, undo its latest rollback, release a feature early, or cause an outage.
- **Features or customers** plots your quarter against eight copies of the bank that keep other targets. Seven of them follow your rules.
- **History** lists every release, undo, fault, freeze and change of rule.

The quarter is saved in the browser, and every tab shows the same one. A move in one tab stops the clock in the others. A browser has no lock on its storage, so if two tabs move within a few milliseconds, one of the moves may be lost.

## The rules, and what's proved

These rules are proved for every input, in site/src/rules and site/src/world, except where a line says "Only tested". They share three gaps:

- **The page isn't proved.** That it passes your orders on, and shows the right team's figures, dates and prices, is only tested.
- **The rules are proved of one bank, yours or a copy.** Until the quarter ends, each order of yours that can be carried out is proved to be, on the team that it names. That the code which hands it to your bank does nothing else there, such as changing another team, is only tested.
- **A proof says nothing about a step that panics,** as one would if a count overflowed. A few proofs also suppose that the traffic, the features, a failure rate, a forecast or a price can be worked out without one.

The rules:

1. **A failed journey is charged once, to the service where it first failed.**
   - Every journey either completes or is charged to one service. A service is asked only for the journeys on its route that haven't failed yet, and is never charged for another's failure.
   - Each hour's journeys are recorded once, with each service failing at its own rate.
   - The teams' charges add up to the failures that customers had, in every hour and in the score.
   - Only tested: the routes, and how faults and luck make up a service's rate.
2. **Allowances come from request counts.**
   - A team's month is the plain sum of its last 720 hours. Its allowance is the target's share of those requests, rounded down.
   - More successes, or a looser target, never put a team over.
   - No past hour or release is rewritten, and an order for one team changes no other.
   - Only tested: that each target's share matches its label.
3. **A team over its allowance can release only repairs.**
   - A release is refused exactly when it's a feature or an undo, and the team is over. The hour that has just ended counts.
   - No feature reaches a frozen team's service by any route, and the service gains no wear.
   - A freeze never holds up a fix or a rollback.
   - A rollback ends the newest fault that a feature is known to have caused, and no other. It takes off just that feature's wear, down to 40 failures in a million, and never makes the service fail more.
   - A free team's waiting feature goes out when you release it. Features leave the queue in their planned order, and none rejoins it.
   - Only tested: that a free team releases at its own time of day, that a frozen one hardens, and that a fix leaves the wear.
4. **Using a looser target binds the team.**
   - Say that a team spends an hour under one target, and then releases or puts back a feature under a looser one. Until 168 hours after its last such hour ended, it can't have a target stricter than the feature's.
   - A new target is refused in just that case, and then changes nothing. So loosening is always allowed.
5. **The forecast is exact for the future that it supposes,** which is described at the top of this page. The real future may differ.
   - It names the first hour in which a freeze would end, or begin, up to 720 hours after the last fix.
   - It counts just the faults that have come to light, and an hour of hardening for each hour that ends with the team frozen in that same forecast, and those faults fixed.
   - A team's usual rate is the plain sum of its last 168 hours without a fault or outage of its own. An hour with one never changes that rate, even before the fault has come to light, and nor does an order.
   - A frozen team always gets a date if that rate meets its target. No date is earlier than it would be with no failures at all.
   - Only tested: that each team's forecast is made from its own usual rate, faults and hardening, and that a real crew's fixes and hardening come in the hours supposed, through any freezes. Whole forecasts are also compared with a plain model, which finds the hours with a fault from the history.
6. **The prices are the forecast's.**
   - A fault's customers are its rate times the forecast's requests until its fix, rounded down.
   - A team's time frozen is how many of the next 720 hours its forecast has it over its allowance.
   - A rollback is priced just when one can be made. The time frozen that's quoted for it is what the forecast gives just after it.
7. **A standing rule does nothing that you couldn't.**
   - The only order that it gives is Roll back, for its own team. It ends no outage and no fault that hasn't come to light, and changes no target.
   - Ask me and Wait for the fix never roll back. Save frozen time does so only for strictly less time frozen, and Always roll back does for any known faulty feature. A rule goes on until it calls for no more.
   - It acts only when it's newly chosen or an hour has passed, and not as the quarter ends.
   - Only tested: that it does act at each of those moments, and that your quarter then matches one played by hand.
8. **The copies get your rules and your outages, and none of your other orders.**
   - Each keeps its own targets, and has the same features to build and as many customers in every hour.
   - The seven with a single target always have your rules. "Left alone" has none, and never rolls anything back.
   - Once your bank is the same as one of the seven, history and all, no hour, outage or change of rule parts them.
   - Only tested: that the copies' outages begin and end with yours, and that adopting a target in the first hour makes you level with its copy, even if you tried other targets or rules first.
9. **A feature counts as shipped just when it's in service, and an undo brings back only what was rolled back.**
   - However often features are rolled back and put back, a team's features shipped are those in service now, less those in service as the quarter began.
   - No feature is rolled back twice over, has two faults, or is still faulty once it's rolled back.
   - A feature's offer runs out 24 hours after its first rollback, or with the quarter if that's sooner, and nothing ever moves that hour. The time to undo that's quoted before a rollback is just what's left of the offer after it.
   - An undo works exactly when the team is free, and has a rollback that hasn't been undone and whose offer hasn't run out. One that's refused changes nothing for any team.
   - It puts back the feature of the latest such rollback, with the wear that came off. The feature's own fault returns as the newest, already known, at the same rate and with as long to go.
   - It takes no time, and changes no queue, no other team and no copy.
   - Only tested: that the score adds up the teams' features, and that the fault isn't announced again or made to stop the clock.

The rest is only tested:

- The simulation that feeds the rules: how much traffic comes, what the features are, and how much faults and repairs change a service's failure rate.
- The history. Under random orders, every freeze, thaw and feature in it is checked against a fresh sum of the hours. Under a lead who meddles every hour, it has to list each release and fault once, and each fault has to end once. Under one who changes rules, it has to say which rollbacks they made. Under one who keeps rolling back and undoing, each team's faults, offer and features shipped have to match a plain model's in every hour.
- Which faults stop the clock, and that the pager is then clear of the bars, at widths from 390 to 1,920 pixels.
- The burn rates and the days frozen.
- Saving. A saved quarter replays exactly, and moves in two tabs play the quarter that one tab would. Older saves still open, and skip the orders that are now refused.
- What the page shows. Page tests read back its figures, tables, lines, bars and points. They compare its thaw dates with a plain model for every team and target, and the pager's lines and prices with the faults and that model when several overlap. They also cover the picker's reason, what Adopt does and says, the offer of an undo, the time that's promised for it and its refusals, and the notice about an unreadable save.
- That each label in "Features or customers" finds a place off the curve, the points, the axes' figures and the other labels.

These are checked at run time, where a failure would be a bug and ends that event: counts don't overflow, indexes are in range, and each `require` and `where` that wasn't proved holds. A saved quarter is checked as it's read, and one that can't be read gives way to the first quarter, with a notice.

## Where the brief was silent

- Time moves an hour at a time, and journeys are counted in bulk. A month is 30 days.
- Spending the allowance exactly isn't being over it.
- Every feature counts as risky. Fixes, rollbacks and hardening are the repairs. A frozen team hardens its service, which is why strict targets disappoint fewer customers.
- A new target applies to the whole month at once, so loosening it can lift a freeze. The history records that.
- Team-days frozen are the teams' frozen hours added up, and rounded up to whole days.
- Each failed journey is one disappointed customer. A feature that's rolled back doesn't count as shipped, and only an undo brings it back.
- The forecast carries fractions of a failure from hour to hour, but drops the one that's left when the last fix is due. Otherwise rounding could leave a team that just meets its target without a date.
- A fault can put a thaw a few hours more than 30 days away, and the chart then runs on to it. A team that a month's hardening wouldn't thaw has no date yet.
- A feature binds its team even if it's rolled back later. The picker names the latest feature that binds it.
- The notice about an unreadable save stays until it's dismissed. It comes back on a reload, until a move replaces that save.
- The pager gives each fault's average rate in the simulation, since one hour can be too quiet to measure it.
- A team's time frozen is shown once, on the line of the fault that can be rolled back, or else on its first.
- "Give it to every team" gives the rule of the team that's shown. A team that has it already is left as it is, so its rule doesn't act.
- No rule acts as the quarter's last hour ends, since the lead can't press Roll back by then.
- The copies of the bank get the same customers, the same features in the same order, and your outages.

## The code

| In site/src | |
|-|-|
| rules/ | Allowances, charging, the release gate, the bond, the forecast and the prices, with their claims |
| world/ | The simulated bank, which is decided by a seed and the lead's orders, with its claims |
| session.stet | The page's state, its clock and its saving |
| views/ | What's drawn, with a style sheet beside each view |

It uses Stet's look, data tables, tabs, dialogs, menus, toasts, tooltips, shortcuts and icons. The map and the charts are SVG drawn by hand, since there's no part for charts. They fit their width, so extra/zoomable and extra/panes were left out, and widgets/range_slider was too, since a target is one choice from seven. A rule is chosen by buttons and not from a select, since it acts at once, and arrowing through a list would try each one.
