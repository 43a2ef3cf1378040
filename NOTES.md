# Notes

## Open questions about the spec
- **Is a draw an observation?** The spec adds up a group's counts from "direct observations" and
  requests alone, so a draw is taken to be a direct observation, and can be withdrawn like one.
- **New to whom?** A category can be new to a group and old to its siblings. A forecast gives both
  numbers.
- **Fitted how?** The spec names no method. It's maximum likelihood with a weak prior, so that data
  with no repeats, or nothing but repeats, still gets usable settings.

## Rules that must always hold
1. Every group's counts add up to its direct observations plus the requests that its children passed
   up, for each category.
2. A category disappears exactly when its last use is withdrawn.
3. A fresh category never takes the identifier of an earlier one.
4. I can only withdraw what I put in that group, and a call that's refused changes nothing.
5. Draws come with the Pitman-Yor probabilities, whatever was observed or withdrawn before.
6. A forecast agrees with what drawing would really bring, and a fit finds the settings that made
   the data.
