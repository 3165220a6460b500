# Reviews

## 9 January 2027, of e5c7309

I read the code and its claims, and used the page in Chromium at desktop and phone widths. I tried double presses, shortcuts inside dialogs, menus and filters, the history's search, undoing in a freeze and in an offer's last hour, and the quarter's end. I also tried two tabs, starting over from the other tab, full storage, a save cut short, and a whole quarter with all six teams in an outage. Outside the page, I followed each team's forecast hour by hour through 40 quarters. I found one bug.

### Bug: two bad days in a week make the forecast swing wildly, for a few hours of each later day

README.md says that the forecast fails "at the usual rate, which is that of the week's median day". With two or three bad days in seven, the median day is a good one, so the forecast should hold steady while nothing happens. The page gives no warning when it doesn't.

**A frozen team loses its date.** Play the first quarter, with no orders, to Sat 13 Mar, 15:00. Pick Ledger, and pass an hour at a time. No team has a fault during these hours.

| Hour | Headline |
|-|-|
| 15:00 | Ledger is frozen until Wed 7 Apr, 16:00 |
| 16:00 | Ledger is frozen until Sun 11 Apr, 18:00 |
| 17:00 to 20:00 | Ledger is frozen, with no date yet |
| 21:00 | Ledger is frozen until Sun 11 Apr, 18:00 |
| 23:00 | Ledger is frozen until Wed 7 Apr, 16:00 |

While there's no date, the page says that Ledger "needs hardening to lower its usual failure rate". It happens again on Sunday.

The right answer is about 7 April throughout. From 7 to 13 March, Ledger's days failed 277, 9,773, 445, 291, 402, 13,623 and 185 requests in a million. The median is 402, and its target allows 1,000. At 18:00 the forecast used 4,750.

**A free team is warned of a freeze.** In the same quarter, pick Payments on Fri 22 Jan. At 12:00 "it will stay within its allowance for the next 30 days". At 14:00, with no fault, "it will be over its allowance by Wed 27 Jan, 10:00". At 16:00 it will stay within it again, which is the right answer throughout. Only 18 and 21 January were bad days, and the median day failed 499 in a million, of the 2,000 allowed. At 14:00 the forecast used 4,765.

**The pager's prices go wrong, and a rule loses a feature by them.** Store `{"seed":35}` under the local storage key `quarter`, and reload. Give Gateway 99.8% and Save frozen time, and play to Tue 19 Jan, 11:00. The rule rolls back "Offline mode v3". Undo that to see its prices: 26 days 12 hours frozen by waiting, and 10 days 12 hours by rolling back. At the median day's rate both are "No time", so the rule should have kept the feature. Choose Wait for the fix, and at 14:00 the pager itself says "No time". The fix comes with 88% of the allowance spent.

It isn't rare. With no orders, in 38 of the quarters with seeds 0 to 39, some forecast used a rate that was over its team's target, and over three times that of the median of the last seven whole days.

### For the owner to decide

- **Should an offer be renewable without end?** Undo and then Roll back, in one hour, starts a new 24 hours and costs no customer. So a faulty feature can be kept out of service all quarter, put back in the last hour, and counted as shipped with its fault unfixed. In the first quarter, Always roll back for every team scores 214 features and 26,141 customers disappointed. Renewing each offer every 23 hours makes that 238 and 28,495, where Left alone has 190 and 38,342. The ticket allows each step.
- **Should a mistaken rollback in a freeze be final?** README.md already asks this. On Tue 5 Jan, 16:00, give Ledger 99.95% and roll back "Early payday v2". The offer runs out on 6 January and the thaw is on 28 January, so she can get the feature back only by loosening the target.

## 9 January 2027, a second review, of 48e2f86

The code hasn't changed since the review above, so its bug stands. I used the released page in Chromium, by mouse, keyboard and touch, at widths from 320 to 1,920 pixels. I tried dark mode, a slowed processor, blocked storage, slow clicks and the history's filter while the clock ran, and starting over while another tab showed a late page of the history. I checked the labels of "Features or customers" in 120 random quarters. For eight seeds, up to 999,999,999, all nine banks' scores under Save frozen time were the same in the page as in a native build. Outside the page, I compared thaw dates with the real thaws under four targets, and the pager's two prices with each other in 200 quarters. I found one small bug.

### Bug: in a window 1,280 pixels wide, the clock stops at a fault that the top bar hides

Open the first quarter in a window of 1,280 by 720. Scroll down to Team forecast, and press Play. The clock stops on Tue 5 Jan, 16:00, and the page scrolls up to the pager.

The pager should then be readable, as it is at 1,200 and at 1,284 pixels, since it's what the clock stopped for. But the top bar takes two rows here, and covers the upper half of it. That hides the line that names the team and the feature, all three prices' labels, and the words on Roll back. What's left reads "231 customers", "No time" and "No time", beside a sliver of red. A click on the middle of Roll back lands on the top bar. She has to scroll up by hand.

I saw this from 1,201 to 1,283 pixels, with a scroll bar of 15. Other fonts may move the upper limit. It doesn't happen if the page is at its top already.

### For the owner to decide

- **Should the time frozen count hardening in later freezes?** The settled forecast counts none after the first thaw, however brief, though the crew does harden when it's frozen again. So the pager can say that ending a fault means a longer freeze, when it means a shorter one. Store `{"seed":26}` under the local storage key `quarter`, reload, and play with no orders to Mon 11 Jan, 17:00. The table has Gateway's prices, and what the history shows 30 days later. Gateway has no new fault either way.

  | Choice | The pager's time frozen | The real time frozen |
  |-|-|-|
  | Wait | 23 days 15 hours | 22 days 17 hours |
  | Roll back | 28 days 10 hours | 16 days 17 hours |

  Save frozen time, chosen in that hour, keeps the fault. This is rare: the rollback was priced higher in 15 of 200 quarters with no orders, each time for one hour, and never in the hour that the fault came to light.
- **Is it acceptable to lose an order without a word, while another window plays?** README.md names this race, and one person can meet it, since a running clock saves up to 24 times a second. Open two windows, press Play at Fast in one, and click a target in the other. In 130 tries, 93 worked, and 34 were refused with the notice that the quarter had moved on. The other 3 were saved and then overwritten: the target ended as it began, the clock ran on, and neither window said anything. At Steady, none of 60 was lost.

## Since those reviews

Both bugs have been fixed, and the owner has settled all four questions. README.md has the rules as they now stand.
