# Notes

## Rules that must always hold
1. Every group's counts add up to its direct observations plus the requests that its children passed
   up, for each category. The root makes exactly one request for each category.
2. A category disappears exactly when its last use is withdrawn.
3. A fresh category never takes the identifier of an earlier one, and one that's gone stays gone.
4. A category keeps its label until it disappears or I relabel it, so one word is never split into
   two categories.
5. I can only withdraw what I put in that group, and a call that's refused changes nothing.
6. Emptying a group takes back all of its own observations and no other group's, and tells me how
   many it had. The group keeps its children's requests, and if there are none, it lists no
   categories and its totals are 0. The requests above it end up as if I'd withdrawn each
   observation. Forecasts still allow for the error in fitted settings. If it had no observations,
   nothing changes, and no random numbers are taken.
7. Draws come with the Pitman-Yor probabilities for the counts as they stand, whatever was observed
   or withdrawn before. With child groups, the requests among those counts are a guess after seeding
   or withdrawing, and resampling brings them to their right distribution for the observations.
8. A group's settings only change when I set them or fit them. Fitting and forecasting change no
   observation, label or identifier.
9. Wherever it starts, a fit ends near a peak of the likelihood, and so with enough data finds the
   settings that made it, or else tells me that it hasn't settled. README.md says what that check
   can miss. Neither a guess of mine nor data that I've taken out decides what a fit finds.
10. I'm told that a group's fit is out of date exactly when its settings are fitted ones, and the
    observations and draws added in and below it since that fit outnumber half of the observations
    in and below it now. What's been added counts even if it's withdrawn again, and taking data out
    alone never makes a fit out of date. Asking changes nothing.
11. A forecast, what a plan brings and how long a target takes all agree with really making the
    draws, in any order, where a category counts once however many groups meet it. So the chance of
    needing at most m periods is the chance that m times the plan brings at least the target, and
    periods aren't rounded. No run brings more new categories than there are draws in and below the
    counted group, or takes more periods than the limit.
12. Plans with the same total for each group give the same answer, seed for seed.
13. After a fit to data that such a process made, a range from 0.05 to 0.95 holds the outcome about
    nine times in ten. That's so for one group's forecast, for a plan's, and for the periods that a
    target takes. Where the data can't tell settings apart, the range widens to allow for them.
    No range can then suit every source, and README.md gives the limit.
14. A forecast takes about as long as plans for its two counts, whether or not anything was fitted.
    Once a target is reached, a higher limit costs no more time.
15. No call panics, unless I give it a group of another process, a fraction outside 0 to 1, a
    negative number of draws, target or limit, fewer than one run or round, or over 2^56 draws in
    all, or it runs out of room. The 2^56 counts all of a plan's draws, even those outside the
    counted group, in every period up to the limit. Only that total is limited, so a plan with no
    draws may have any limit, a limit of 0 any number of draws, and a target any size.
16. I can add the package as README.md says, and release a program that uses any of its calls, with
    any type of label. That needs no edit to the package, no special option and no proofs of mine.

## Other rules
- A label that's observed again after its category disappeared gets a fresh category.
- Labeling a category again replaces its label, and frees the old one. Another category's label is
  refused.
- Withdrawing a label or a category that no group has is refused as `:unknown_category`, and one that
  only other groups observed as `:not_observed`.
- A withdrawal takes back a request only if that use was the last in its cluster, which is chosen at
  random. So the parents' counts may not be what they were before the observation. It undoes a draw
  in distribution, if which draw to withdraw doesn't depend on how the draws came out.
- A later fit carries on from an earlier one, for each set of groups that share their settings, if
  at least half of their observations are in or below those with a fit that isn't out of date. The
  others in the set start from the largest such group's settings, and their requests are guessed
  again. Otherwise the set's settings are a guess, which may be dropped. If any observation has been
  taken back since the last fit, even settings that would carry on are dropped, if (0.5, 1) predicts
  the observations much better.
- If no fitted settings bear on a forecast, a plan or a target, its default answer is the exact one,
  seed for seed.
- Giving one group its settings doesn't narrow the other groups' error. They keep what the fit found
  when all were unknown.
