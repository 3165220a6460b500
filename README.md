# Spending the Failure Allowance

This is a web page on which you run a simulated digital bank for one quarter of a year. It shows what it costs to hold software teams to a limit on their failures. Loose limits ship more features, and strict ones disappoint fewer customers.

## Running it

The page is written in Stet, and has no server. Run these commands in this folder.

    stet run --watch    # serves it at http://127.0.0.1:8080, and needs Node 22.15 or later
    stet prove          # proves the claims, which are the rules as the code states them
    stet test           # runs the tests, a few of them in Chromium
    stet release        # writes the site to site/dist

## How it works

The bank has six **services**, such as Gateway and Ledger, and each is run by a team. A **journey** is one customer's sign-in, payment or card request. It makes a **request** of each service on its route, and if one fails, that customer is **disappointed**. Time moves an hour at a time, and journeys are counted in bulk.

Each team has a **target**, which is the share of its requests that should succeed. Its **allowance** is the number of failures that this permits in its **month**, which is always the last 30 days. A team that goes over is **frozen** until it's back within its allowance, when it **thaws** and is **free** again.

Teams build **features**, which wait in a queue to be released. Each one changes its service's **everyday rate**, which is the share of requests that fail when nothing is wrong, and what it adds to that is its **wear**. Some also bring a **fault**, which fails many more requests, and is **known** once it has lasted an hour. A fault ends with the team's **fix**, or with a **rollback**, which withdraws the feature. An **undo** puts that feature back. An **outage** is a fault that you cause yourself, and it can't be rolled back.

A frozen team spends its time on **hardening**, which makes its service fail less. Fixes, rollbacks and hardening are the **repairs**, and they're all that a frozen team may release.

You're the reliability lead, and you give the teams **orders**. You can set a target, release a feature early, roll back, undo, or cause an outage. You can also give a team a **standing rule**, which decides about its faulty features for you. Eight **copies** of the bank play the same quarter, so that you can see what other targets would have done.

## A first fault

Every first visit begins the same quarter. If you've played before, use a private window.

1. Open the page. It's Mon 4 Jan, 09:00, and "Gateway is frozen until Fri 8 Jan, 12:00".
2. Press **Play**. The clock stops on Tue 5 Jan, 16:00, with 10 features shipped. The **pager**, which is the strip under the clock, says "Ledger is failing about 1.5% of its requests since releasing “Early payday v2”. A fix is due in 4 hours."
3. Read the prices beside that. Waiting for the fix disappoints 231 customers, and Ledger is frozen for "No time" either way. So you can keep the feature, or spare the customers.
4. Press **Roll back**. The pager says "No faults at the moment.", and the features shipped drop to 9. You're offered an undo until Wed 6 Jan, 16:00.
5. Press **+1 day**, and then **Features or customers**. The page compares you with the copy that waited, and says "you shipped 1 fewer feature and disappointed 203 fewer customers."

## The screen

Press **?** for help and the keyboard's shortcuts.

- **The map** shows the latest hour's journeys. A failed one drops into the card of the team that pays for it, and pressing a card picks that team.
- **Team forecast** has that team's controls, and charts its failures against its allowance, a month back and a month ahead. Point at the chart, or use the arrow keys on it, to read any hour. A **burn rate** of 1× would spend the allowance in just a month.
- **Features or customers** plots your quarter beside the copies. **Adopt** gives a copy's target to all of your teams.
- **History** lists every release, undo, fault, freeze, thaw and change of target or rule.

## The rules

A rule that's proved holds for every input, apart from the gaps that the next section lists. One that's only tested has held for the inputs that the tests try.

### Charging

These are proved:

- Each hour's journeys are recorded once, with each service failing at its own rate.
- A journey either completes, or is charged to the one service where it first failed. A service is asked only for the journeys on its route that haven't failed yet.
- The teams' charges add up to the customers disappointed, in every hour and in the score.

The routes are only tested, and so is how faults and luck make up a service's rate.

### Allowances and freezes

These are proved:

- A team's month is the plain sum of its last 720 hours, including the one that has just ended. Its allowance is the target's share of those requests, rounded down, and spending it exactly isn't going over.
- A new target applies to the whole month at once, so a looser one can lift a freeze. Neither that nor more successes can put a team over.
- A release is refused exactly when it's a feature or an undo, and the team is frozen. No feature reaches a frozen team's service by any route, and the service gains no wear. A freeze never holds up a fix or a rollback.
- A free team's waiting feature goes out when you release it. Features leave the queue in their planned order, and none rejoins it.
- No past hour or release is rewritten, and an order for one team changes no other.

It's only tested that each target's share matches its label, that a free team releases at its own time of day, and that a frozen one hardens.

### Using a looser target

These are proved:

- A team is **bound** if it releases or puts back a feature when any of its last 168 hours passed under a stricter target. Until 168 hours after the last such hour ended, it can't have a target stricter than the feature's, even if the feature is rolled back.
- Repairs bind nothing, and a target that's tried and changed within an hour doesn't count. A bound team freezes as any other does.
- A new target is refused only if the team is bound against it, and then nothing changes. So you can always loosen one.

What the page does about this is only tested. The target picker says until when a team is bound, and names the latest feature that binds it. Adopt changes the teams that it can, and names the rest.

### Rolling back and undoing

These are proved:

- A rollback ends the newest fault that a feature is known to have caused, and no other. It takes off that feature's wear, down to an everyday rate of 40 failures in a million. If the feature had lowered the rate, the gain stays, so a rollback never makes a service fail more.
- A feature's first rollback, by you or by a rule, starts an **offer** to undo it. That runs out after 24 hours, or with the quarter if that's sooner. Neither a freeze nor another rollback moves its end, and the time that's quoted before a rollback is just what's left after it.
- An undo works exactly when the team is free, and has a rollback that hasn't been undone and whose offer hasn't run out. It takes back the latest such rollback. One that's refused changes nothing.
- An undo takes no time, and leaves the queue alone. Just the wear that came off returns. The feature's fault returns as the team's newest, already known, at the same rate and with as long to go until its fix.
- No feature is rolled back twice over, has two faults, or is still faulty once it's rolled back.
- A team's features shipped are those in service now, less those in service as the quarter began.

It's only tested that a fix leaves the wear, and that a fault that's put back isn't announced again and doesn't stop the clock. What the page says is only tested too. For a free team, the pager gives the time that there would be to undo, or says that there would be none. Team forecast shows the offer and when it runs out, and a refused undo says why.

### The forecast

The forecast names the first hour in which a team would thaw, or be frozen, up to 720 hours after its last fix. Even a brief thaw is announced, since you could release in it. It's proved to be exact for this future:

- Last week's traffic repeats, and fails at the team's **usual rate**. That's its failures divided by its requests, over its last 168 hours without a fault or outage of its own, however far back they are. No order changes that rate, and nor does an hour with a fault, even one that isn't known yet.
- Each known fault adds its own rate until its fix is due. There's no rollback, and no other fault.
- The team does an hour of hardening whenever an hour ends with it frozen and its faults fixed, in this freeze or a later one. Work that's done is never lost. Each 72 hours of it take a fifth off the usual rate, down to 40 failures in a million, and never raise it.
- Fractions of a failure are carried from hour to hour. The one that's left at the last fix is dropped, or it could cost a team that just meets its target its date.

It's also proved that a frozen team gets a date if its usual rate meets its target, and that no date is earlier than it would be with no failures at all.

It's only tested that each team's forecast is made from its own usual rate, faults and hardening, and that real fixes and hardening come in the hours supposed. Tests also compare whole forecasts with a plain model, and check that the card, the headline, the line under it and the chart all show the same one. The chart runs on to a thaw that's more than 30 days away, and a team that a month's hardening wouldn't thaw has "no date yet".

### The pager's prices

These are proved:

- Waiting disappoints a fault's rate times the forecast's requests until its fix, rounded down.
- A team's **time frozen** is how many of the next 720 hours its forecast has it begin over its allowance, in however many spells.
- A rollback is priced just when one can be made, at the time frozen that the forecast gives just after it.

The pager's lines are only tested. Each known fault has one, with its average rate in the simulation, since one hour can be too quiet to measure it. A team's time frozen is shown once, on the line of the fault that can be rolled back, or else on its first.

### Standing rules

These are proved:

- **Ask me** and **Wait for the fix** never roll back. **Save frozen time** does so when that gives strictly less time frozen than waiting. **Always roll back** withdraws every feature that's known to be faulty.
- A rule takes the newest faulty feature, prices again after each rollback, and stops at the first that it leaves. It works for frozen and bound teams too.
- The only order that a rule gives is Roll back, for its own team, and you can give that by hand under any rule. So it ends no outage and no fault that isn't known.
- A rule acts only when it's newly chosen or an hour ends, and not as the quarter ends. Choosing the rule that a team already has does nothing, and no rule can be changed after the quarter.

These are only tested:

- Every team begins on Ask me. "Give it to every team" gives them all the rule of the team that's picked.
- A rule does act at each of those moments, after the hour's releases, and your quarter then matches one played by hand. The history says which rollbacks a rule made.
- "Stop at faults" stops the clock only for an outage, or for a fault of a team on Ask me. The page then scrolls the pager clear of the bars, at widths from 390 to 1,920 pixels.

### The copies

These are proved:

- Each copy has the same features to build as your bank, and as many customers in every hour. It gets your outages.
- Seven copies each keep one target for every team. They always have your rules, and apply them by their own targets and forecasts.
- The eighth, "Left alone", keeps the targets that the quarter opened with, takes no rule, and never rolls anything back.
- None of your other orders reaches a copy.
- Once your bank is the same as one of the seven, history and all, no hour, outage or change of rule parts them.

It's only tested that the copies' outages begin and end with yours, and that adopting a target in the first hour makes you level with its copy, even if you tried other targets or rules first.

### Saving

These are only tested:

- The quarter is saved in the browser, as its orders and the hour that it has reached, and replays exactly. A finished quarter isn't kept once you start another.
- Every tab shows the same quarter, and a move in one stops the clock in the others.
- A replay skips any order that's refused, so a save that was made under other rules may open with other figures.
- If a save can't be read, the first quarter begins in its place, and a notice says so until it's dismissed. The notice comes back on a reload, until a move replaces that save. A first visit has none.

## Gaps and limits

The proofs have these gaps:

- **The page isn't proved.** It's only tested that it passes your orders on, shows the right team's figures, dates and prices, and finds a clear place for each label in "Features or customers".
- **The rules are proved of one bank, yours or a copy.** Until the quarter ends, each order of yours that can be carried out is proved to be, on the team that it names. It's only tested that the code which hands it to your bank does nothing else there, such as changing another team.
- **A proof says nothing about a step that panics,** which means that a check fails as it runs. The page checks that counts don't overflow, that indexes are in range, and that each `require` and `where` that wasn't proved holds. A panic would be a bug, and ends just that event. A few proofs also suppose that the traffic, the features, a failure rate, a forecast or a price can be worked out without one.
- **The simulation that feeds the rules is only tested.** That covers how much traffic comes, what the features are, and how much faults and repairs change a service's failure rate.
- **The history, the burn rates and the rest of the score are only tested.** The score adds up the teams' features, and their frozen hours, which it rounds up to whole team-days.

The program has these limits:

- The real future can differ from the forecast's.
- A browser has no lock on its storage, so if two tabs move within a few milliseconds, one of the moves may be lost.
- Stet's pages are experimental, and this one has been tried only in Chromium.

## The code

| In site/src | What it has |
|-|-|
| rules/ | Allowances, charging, freezes, bound teams, the forecast and the prices, with their claims |
| world/ | The simulated bank and its copies, which are decided by a random seed and your orders, with their claims |
| session.stet | The page's state, its clock and its saving |
| views/ | What's drawn, with a style sheet beside each view |
| helpers.tests | The steps that the page tests share |
| first_quarter.tests | The quarter that most tests play, with a name for each fault that they use |
| plain_forecast.tests | A slow, plain model of the forecast |

A module's tests are in the .tests file beside it. Each spec function and plain model is kept apart from the code that it checks, however alike they look, so that one slip can't change both.

The page uses Stet's look, data tables, tabs, dialogs, menus, toasts, tooltips, shortcuts and icons. The map and the charts are SVG drawn by hand, since Stet has no part for charts. They fit their width, so extra/zoomable and extra/panes were left out, and widgets/range_slider was too, since a target is one choice from seven. A rule is chosen by buttons and not from a select, since it acts at once, and arrowing through a list would try each one.
