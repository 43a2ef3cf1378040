# Notes

## Open questions about the spec
1. Does an observation that's added after a fit, and withdrawn again, still count toward that fit's
   being out of date? The ticket counts what was "added", so for now it does. A fit of 50 is then out
   of date after 26 more have come and gone, though the data is as it was. Taking data out never
   makes a fit out of date unless some was added, even if most of what it saw is gone.

## Rules that must always hold
1. Every group's counts add up to its direct observations plus the requests that its children passed
   up, for each category.
2. A category disappears exactly when its last use is withdrawn.
3. A fresh category never takes the identifier of an earlier one, and one that's gone stays gone.
4. I can only withdraw what I put in that group, and a call that's refused changes nothing.
5. Draws come with the Pitman-Yor probabilities for the counts as they stand, whatever was observed
   or withdrawn before. With child groups, the requests among those counts are a guess after seeding
   or withdrawing, and resampling brings them to their right distribution for the observations.
6. A forecast agrees with what drawing would really bring. Wherever it starts, a fit ends near a peak
   of the likelihood, and so with enough data finds the settings that made it, or else tells me that
   it hasn't settled. README.md says what that check can miss. Neither a guess of mine nor data
   that I've taken out decides what a fit finds.
7. A category keeps its label until it disappears or I relabel it, so one word is never split into
   two categories.
8. A group's settings only change when I set them or fit them.
9. The root makes exactly one request for each category.
10. No call panics, unless I give it a group of another process, a fraction outside 0 to 1, a
    negative number of draws, target or limit, over 2^56 draws in all (counting every period up to
    the limit), or fewer than one run or round, or it runs out of room.
11. After a fit to data that such a process made, a range from 0.05 to 0.95 holds the outcome about
    nine times in ten. That's so for one group's forecast, for a plan's, and for the periods that a
    target takes. Where the data can't tell settings apart, the range widens to allow for them.
    No range can then suit every source, and README.md gives the limit.
12. Fitting and forecasting change no observation, label or identifier.
13. I can add the package as README.md says, and release a program that uses any of its calls, with
    any type of label. That needs no edit to the package, no special option and no proofs of mine.
14. What a plan brings, and how long a target takes, agree with really making the plan's draws, in
    any order. A category counts once, however many groups meet it.
15. No run brings more new categories than there are planned draws in and below the counted group,
    and no number of periods exceeds the limit.
16. The chance of needing at most m periods is the chance that m times the plan brings at least the
    target. Periods aren't rounded, and once the target is reached, a higher limit costs no more time.
17. Plans with the same total for each group give the same answer, seed for seed.
18. Emptying a group takes back all of its own observations, and the number that I'm told is how
    many it had. Unless a group below it has observations, it then lists no categories, and its
    totals are 0.
19. Emptying a group changes no other group's observations, and no group's settings. Forecasts still
    allow for the error in those that were fitted.
20. I'm told that a group's fit is out of date exactly when its settings are fitted ones, and the
    observations and draws added in and below it since that fit outnumber half of the observations
    in and below it now. Settings that I gave, or that a fit left alone, never are. Asking changes
    nothing.
21. A forecast takes about as long as plans for its two counts, whether or not anything was fitted.

## Other rules
- A draw is a direct observation, and can be withdrawn like one.
- A forecast gives both kinds of new: new to the group, and new to every group.
- Another process's group or category needn't be refused, and isn't if this one has the same number.
- With child groups, `observe` is a guess that resampling or fitting corrects. There's no other way
  to seed.
- A fit may use any method, and may vary with the seed, so long as the ranges hold.
- If no fitted settings bear on a forecast, a plan or a target, its default answer is the exact one,
  seed for seed.
- All of a plan's draws count toward the 2^56, even those outside the counted group. Only that total
  is limited, so a plan with no draws may have any limit, and a limit of 0 any number of draws. A
  target may be any size.
- A later fit carries on from an earlier one, for each set of groups that share their settings, if
  at least half of their observations are in or below those whose fit isn't out of date. The others
  in the set start from the largest such group's settings, and their requests are guessed again.
  Otherwise the set's settings are a guess, which may be dropped.
- If any observation has been taken back since the last fit, even settings that would carry on are
  dropped, if (0.5, 1) predicts the observations much better.
- Settings that a fit leaves alone count as exact, even if an earlier fit chose them.
- Giving one group its settings doesn't narrow the other groups' error. They keep what the fit found
  when all were unknown.
- A label that's observed again after its category disappeared gets a fresh category.
- Withdrawing a label or a category that no group has is refused as `:unknown_category`, and one that
  only other groups observed as `:not_observed`.
- Labeling a category again replaces its label, and frees the old one. Another category's label is
  refused.
- A withdrawal takes back a request only if that use was the last in its cluster, which is chosen at
  random. So the parents' counts may not be what they were before the observation. It undoes a draw
  in distribution, if which draw to withdraw doesn't depend on how the draws came out.
- Emptying a group takes only its own observations, and keeps its children's requests.
- Emptying a group leaves the requests above it as withdrawing each observation would, so it takes
  random numbers. If the group has no observations of its own, it takes none, and changes nothing.
- A fit leaves a group's settings alone if it and the groups below it have fewer than two
  observations in all, unless it shares them with a group that has more.
- Groups can't be removed or moved.
