# Notes

## Open questions about the spec
- **Is a draw an observation?** The spec adds up a group's counts from "direct observations" and
  requests alone, so a draw is taken to be a direct observation, and can be withdrawn like one.
- **New to whom?** A category can be new to a group and old to its siblings. A forecast gives both
  numbers.
- **Fitted how?** The spec names no method. It's maximum likelihood with a weak prior, so that data
  with no repeats, or nothing but repeats, still gets usable settings.
- **How exact must a seeded process be?** The spec doesn't say. With child groups, `observe` is quick
  but leaves the chances skewed, by half in a bad case, and the caller has to resample or fit.
  Making that unnecessary would take a slower `observe`, or a call that seeds in bulk.

## Rules that must always hold
1. Every group's counts add up to its direct observations plus the requests that its children passed
   up, for each category.
2. A category disappears exactly when its last use is withdrawn.
3. A fresh category never takes the identifier of an earlier one.
4. I can only withdraw what I put in that group, and a call that's refused changes nothing.
5. Draws come with the Pitman-Yor probabilities for the counts as they stand, whatever was observed
   or withdrawn before. With child groups, the requests among those counts are a guess after seeding
   or withdrawing, and resampling brings them to their right distribution for the observations.
6. A forecast agrees with what drawing would really bring, and a fit finds the settings that made
   the data, given enough data and enough rounds.
7. A category keeps its label until it disappears or I relabel it, so one word is never split into
   two categories.
8. A group's settings only change when I set them or fit them.
9. The root makes exactly one request for each category.
10. No call panics, unless I give it a group of another process or a fraction outside 0 to 1, or it
    runs out of room.

## Other rules
- A label that's observed again after its category disappeared gets a fresh category.
- Withdrawing a label or a category that no group has is refused as `:unknown_category`, and one that
  only other groups observed as `:not_observed`.
- Labeling a category again replaces its label, and frees the old one. Another category's label is
  refused.
- A withdrawal takes back a request only if that use was the last in its cluster, which is chosen at
  random. So the parents' counts may not be what they were before the observation. It undoes a draw
  in distribution, if which draw to withdraw doesn't depend on how the draws came out.
- A fit leaves a group's settings alone if it has fewer than two uses, unless it shares them with a
  group that has more.
- Groups can't be removed or moved.
