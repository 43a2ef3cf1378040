# Notes

## Open questions about the spec
- **Should a forecast allow for error in the fit?** It doesn't. After a fit of three groups of 25 to
  1,000 observations, its 90% range held the outcome 37% to 71% of the time, and its mean ran low.
  The alternative is to forecast over all the plausible settings, which is wider and slower.
- **Should another process's group or category be refused?** It isn't, if this process has one of
  the same number, so withdrawing one process's "dog" can take back another's "cat". Refusing would
  take an identity for each process, which the caller would have to supply.
- **Is a draw an observation?** The spec adds up a group's counts from "direct observations" and
  requests alone, so a draw is taken to be a direct observation, and can be withdrawn like one.
- **New to whom?** A category can be new to a group and old to its siblings. A forecast gives both
  numbers.
- **Fitted how?** The spec names no method. It's maximum likelihood with a weak prior, so that data
  with no repeats, or nothing but repeats, still gets usable settings. With child groups it samples,
  so a forecast can still differ by a sixth either way with the seed. More samples would steady it,
  and take longer.
- **How exact must a seeded process be?** The spec doesn't say. With child groups, `observe` is quick
  but leaves the chances skewed, by half in a bad case, and the caller has to resample or fit.
  Making that unnecessary would take a slower `observe`, or a call that seeds in bulk.

## Rules that must always hold
1. Every group's counts add up to its direct observations plus the requests that its children passed
   up, for each category.
2. A category disappears exactly when its last use is withdrawn.
3. A fresh category never takes the identifier of an earlier one, and one that's gone stays gone.
4. I can only withdraw what I put in that group, and a call that's refused changes nothing.
5. Draws come with the Pitman-Yor probabilities for the counts as they stand, whatever was observed
   or withdrawn before. With child groups, the requests among those counts are a guess after seeding
   or withdrawing, and resampling brings them to their right distribution for the observations.
6. A forecast agrees with what drawing would really bring. Given enough rounds, a fit ends near a
   peak of the likelihood, and so with enough data it finds the settings that made it.
7. A category keeps its label until it disappears or I relabel it, so one word is never split into
   two categories.
8. A group's settings only change when I set them or fit them.
9. The root makes exactly one request for each category.
10. No call panics, unless I give it a group of another process, a fraction outside 0 to 1, a number
    of draws outside 0 to 2^56, or fewer than one run or round, or it runs out of room.

## Other rules
- A label that's observed again after its category disappeared gets a fresh category.
- Withdrawing a label or a category that no group has is refused as `:unknown_category`, and one that
  only other groups observed as `:not_observed`.
- Labeling a category again replaces its label, and frees the old one. Another category's label is
  refused.
- A withdrawal takes back a request only if that use was the last in its cluster, which is chosen at
  random. So the parents' counts may not be what they were before the observation. It undoes a draw
  in distribution, if which draw to withdraw doesn't depend on how the draws came out.
- A fit leaves a group's settings alone if it and the groups below it have fewer than two
  observations in all, unless it shares them with a group that has more.
- Groups can't be removed or moved.
