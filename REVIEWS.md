# Reviews

## 2027-01-09, at 297832a
I called the package from programs that aren't committed. I found two bugs, and no lost data, wrong
count or panic. Settings are written (discount, concentration), and runs and rounds are the defaults.

### Bugs
**1. After a fit, `forecast` can take minutes where a plan of the same draws takes a moment.**
README.md's Speed says that after a fit "a longer forecast takes little more time". In these cases
its time grows almost in step with the draws. Each starts from `random.new(1)`.
- A: a root with (0.8, 10) has three children with (0.8, 5), which make 1,000 draws each. Fit by
  depth, empty the last child, observe one label in it, and forecast in it.
- B: the same, with (0.5, 10) and (0.5, 5).
- C: a lone root with (0.5, 1) observes 10,000 labels that all differ. Fit, and forecast in it.

| Case | Draws | `forecast` | `forecast_plan` of those draws, in that group |
|-|-:|-:|-:|
| A | 10^6 | 11 s | 0.14 s |
| A | 10^7 | 89 s | 0.2 s |
| A | 10^8 | stopped after 9 minutes | 0.2 s |
| A, without the one observation | 10^9 | 0.2 s | 0.3 s |
| B | 10^9 | 95 s | 0.2 s |
| C | 10^6 | 73 s | under 1 ms |
| C, with only 10 runs | 10^8 | 26 s | under 1 ms |

The right time is about the plan's, since the two calls' answers agree.

**2. The wrong text still spoils the next fit, after every group has been emptied.**
A root has three children, all with (0.5, 1). Each child observes the same wrong list, the labels 0
to 19,999 once each. Fit, and call `empty_group` on all four groups. Then give each child 20,000
observations from README.md's usual source, fit, and forecast 200,000 draws in the first child.

The process had nothing left in it, so this should go as it does in a new one. README.md says that
a first guess doesn't decide the answer, and that an emptied group needs no call to `set_settings`.
But that call makes all the difference. These are for twelve seeds:

| Process | Fits that settled | Mean `new_to_group`, against the source's own |
|-|-:|-|
| New | 11 | all within a third |
| Emptied, then `set_settings` on each group, to what it already had | 12 | all within a third |
| Emptied | 0 | nine were out by over a factor of 2, from 7 for 128 to 467 for 102 |

The fit does say `:unsettled`, and it recovered after two to five calls in all. By depth, 10 of 12
were unsettled, and forecasts were up to three times too high. Lists of 2,000 did no harm.

### Gaps for the owner to decide
README.md or NOTES.md names each of these, but they could hurt a user.
- **Resampling isn't enough after replacing a fitted group's text,** though README.md first offers
  it as an equal of `fit`. One of three children was fitted to 20,000 different words, emptied,
  reloaded and resampled 100 times. Its forecast was 188,970 to 192,928 new categories, where the
  source's was 122, and nothing warned of it. Fitting in place of resampling gave 134 for 123.
- **Fitting before reloading drops an emptied group's error.** README.md suggests a fit after
  emptying, and the ticket wants forecasts to keep allowing for that error. With three children of
  100, fitted separately, the range for 10,000 draws went from 2 to 33 before that fit, to 4 to 14
  after it, with nothing new learned about the group.
- **Emptying a parent doesn't bring its totals to 0** while a child has observations. That's
  NOTES.md's open question, and the choice there looks right to me.
- **Another process's group isn't refused.** Emptying one took 20,000 observations from the group
  that had the same number here.
- **Withdrawing everything and then emptying doesn't reset the next fit.** Four such fits were all
  unsettled, and forecast three to five times too much.
- **A forecast with exact settings is slow for a long tail.** A lone root with (0.8, 10) and 10,000
  draws took 41 s to forecast 10^7 more, where a plan took 3 ms. I stopped 10^8 after 4 minutes.
- **The default fit is slow for many small groups.** 300 children of 50 took 110 s, or 1.3 s by
  depth.
- **Forecasts are high if the true discount is 0.** For a lone root of 1,000 from (0, 10), the mean
  was 39% high, and the range held in 340 trials of 400.

### What else I tried
- 1,500 random trees, with settings at the ends of their ranges, tied and all-different labels, and
  often an emptied group. Chances added up to 1, emptying returned the right number, plans agreed
  with real draws, and targets agreed with plans.
- 300 such trees after a short fit, in which `forecast` agreed with a plan, and 300 in which plans
  of up to 2^56 draws were compared with `expected_new`. Those differed only where the mean comes
  from outcomes too rare for 4,000 runs to meet.
- Emptying and refitting after other wrong texts, in trees of two and three levels. One text dealt
  out to three groups. Emptying a parent of a million draws, which took 29 ms.
- test/release.sh, which passed, and took 60 s on its first run here.
