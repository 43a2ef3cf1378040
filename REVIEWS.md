# Reviews

## 2027-01-09, at 297832a
I called the package from programs that aren't committed. I found two bugs, and no lost data, wrong
count or panic. Settings are written (discount, concentration), and runs and rounds are the defaults.

### Bugs
**1. After a fit, `forecast` can take minutes where a plan of the same draws takes a moment.**
README.md's Speed says that after a fit "a longer forecast takes little more time". In these cases
its time grows almost in step with the draws. Each starts from `random.new(1)`.
- A: a root with (0.8, 10) has three children with (0.8, 5), which make 1,000 draws each. Fit by
  depth, empty the last child, observe one label in it, and forecast in it.
- B: the same, with (0.5, 10) and (0.5, 5).
- C: a lone root with (0.5, 1) observes 10,000 labels that all differ. Fit, and forecast in it.

| Case | Draws | `forecast` | `forecast_plan` of those draws, in that group |
|-|-:|-:|-:|
| A | 10^6 | 11 s | 0.14 s |
| A | 10^7 | 89 s | 0.2 s |
| A | 10^8 | stopped after 9 minutes | 0.2 s |
| A, without the one observation | 10^9 | 0.2 s | 0.3 s |
| B | 10^9 | 95 s | 0.2 s |
| C | 10^6 | 73 s | under 1 ms |
| C, with only 10 runs | 10^8 | 26 s | under 1 ms |

The right time is about the plan's, since the two calls' answers agree.

**2. The wrong text still spoils the next fit, after every group has been emptied.**
A root has three children, all with (0.5, 1). Each child observes the same wrong list, the labels 0
to 19,999 once each. Fit, and call `empty_group` on all four groups. Then give each child 20,000
observations from README.md's usual source, fit, and forecast 200,000 draws in the first child.

The process had nothing left in it, so this should go as it does in a new one. README.md says that
a first guess doesn't decide the answer, and that an emptied group needs no call to `set_settings`.
But that call makes all the difference. These are for twelve seeds:

| Process | Fits that settled | Mean `new_to_group`, against the source's own |
|-|-:|-|
| New | 11 | all within a third |
| Emptied, then `set_settings` on each group, to what it already had | 12 | all within a third |
| Emptied | 0 | nine were out by over a factor of 2, from 7 for 128 to 467 for 102 |

The fit does say `:unsettled`, and it recovered after two to five calls in all. By depth, 10 of 12
were unsettled, and forecasts were up to three times too high. Lists of 2,000 did no harm.

### Gaps for the owner to decide
README.md or NOTES.md names each of these, but they could hurt a user.
- **Resampling isn't enough after replacing a fitted group's text,** though README.md first offers
  it as an equal of `fit`. One of three children was fitted to 20,000 different words, emptied,
  reloaded and resampled 100 times. Its forecast was 188,970 to 192,928 new categories, where the
  source's was 122, and nothing warned of it. Fitting in place of resampling gave 134 for 123.
- **Fitting before reloading drops an emptied group's error.** README.md suggests a fit after
  emptying, and the ticket wants forecasts to keep allowing for that error. With three children of
  100, fitted separately, the range for 10,000 draws went from 2 to 33 before that fit, to 4 to 14
  after it, with nothing new learned about the group.
- **Emptying a parent doesn't bring its totals to 0** while a child has observations. That's
  NOTES.md's open question, and the choice there looks right to me.
- **Another process's group isn't refused.** Emptying one took 20,000 observations from the group
  that had the same number here.
- **Withdrawing everything and then emptying doesn't reset the next fit.** Four such fits were all
  unsettled, and forecast three to five times too much.
- **A forecast with exact settings is slow for a long tail.** A lone root with (0.8, 10) and 10,000
  draws took 41 s to forecast 10^7 more, where a plan took 3 ms. I stopped 10^8 after 4 minutes.
- **The default fit is slow for many small groups.** 300 children of 50 took 110 s, or 1.3 s by
  depth.
- **Forecasts are high if the true discount is 0.** For a lone root of 1,000 from (0, 10), the mean
  was 39% high, and the range held in 340 trials of 400.

### What else I tried
- 1,500 random trees, with settings at the ends of their ranges, tied and all-different labels, and
  often an emptied group. Chances added up to 1, emptying returned the right number, plans agreed
  with real draws, and targets agreed with plans.
- 300 such trees after a short fit, in which `forecast` agreed with a plan, and 300 in which plans
  of up to 2^56 draws were compared with `expected_new`. Those differed only where the mean comes
  from outcomes too rare for 4,000 runs to meet.
- Emptying and refitting after other wrong texts, in trees of two and three levels. One text dealt
  out to three groups. Emptying a parent of a million draws, which took 29 ms.
- test/release.sh, which passed, and took 60 s on its first run here.

## 2027-01-09, second review, at 4273b57
I looked where the review above didn't: groups that are added after a fit, many tiny groups, deep
trees, and releases of other programs. I found three bugs, all in `fit`, and no lost data, wrong
count or panic. I didn't try the two above again, and the code hasn't changed since. Unless others
are given, the source's root has (0.5, 10) and its other groups (0.5, 5), the process starts with
(0.5, 1), and runs and rounds are the defaults. Seeds count from `random.new(1)`.

### Bugs
**1. The first guess for a group that's added after a fit skews the next fit, which may say that it
has settled.** A root has ten children with 5,000 observations each, and is fitted by depth. Add a
child with the guess (0, 100000), give it 20,000 observations from the same source, and fit by
depth again. Then forecast a plan of 200,000 draws in that child, counting that child.

README.md says that a first guess doesn't decide the answer, and shows this very guess doing no
harm. So the forecast should be near the source's own, as it is with another guess, or if there was
no earlier fit. NOTES.md lets a later fit carry on from an earlier one, but no fit had seen this
guess. These are for 24 seeds:

| Earlier children | Earlier fit | The guess | Fits that settled | Mean forecast over the source's |
|-|-|-|-:|-:|
| Ten of 5,000 | yes | (0.5, 1) | 24 | 0.9 to 1.1 |
| Ten of 5,000 | no | (0, 100000) | 24 | 0.9 to 1.2 |
| Ten of 5,000 | yes | (0, 100000) | 5 | 1.4 to 2.9 |
| Three of 20,000 | yes | (0.5, 1) | 22 | 0.9 to 1.3 |
| Three of 20,000 | no | (0, 100000) | 22 | 0.8 to 1.1 |
| Three of 20,000 | yes | (0, 100000) | 0 | 2.3 to 4.1 |

The five that settled gave no warning. Their means were 1.4 to 1.9 times the source's, and their
ranges reached over 600. Seed 2 gave a mean of 189 and a range of 86 to 626, where the source's
were 108, and 93 to 124. With the guess (0.5, 1), it gave 103, and 84 to 122. The last row's fits
recovered after two to five calls in all. Guesses of (0.5, 1000) and (0.9, 1) did no harm there.

**2. After a settled fit of many tiny groups, a long forecast's range is often too low.** Give a
root the children below, fit by depth, and forecast 1,000 draws in the first child. Then have the
source make those draws. By NOTES.md's rule 11, the range of `new_to_group` from 0.05 to 0.95
should hold the outcome about nine times in ten. If the data can't tell the settings apart, the
range should be wider. Every one of these fits settled, and every miss was above the range.

| Children | Their true settings | Range held | Mean forecast | Mean outcome | Mean fitted discount |
|-|-|-:|-:|-:|-:|
| 2,000 of 5 | (0.8, 50) | 134 of 200 | 119 | 139 | 0.09 |
| The same, with 1,000 rounds | (0.8, 50) | 29 of 40 | 114 | 134 | 0.04 |
| 50,000 of 2 | (0.5, 5) | 21 of 40 | 40 | 54 | 0.00 |

README.md's nearest warning is for little data, where the range held 87 times in 100. Here there
are 10,000 or 100,000 observations, and README.md recommends `:by_depth` for such groups. It takes
a forecast far beyond a group's size: in the first row, one of 50 draws held in 182 of 200.

**3. Fitting a deep tree of small groups takes minutes.** Make a chain in which each group is the
child of the last, as for months that each build on the one before. The source's groups have
(0.5, 500). README.md allows any depth, and says that a fit of small groups takes up to a second
for each set of settings, which holds if they're all children of the root. `:by_depth` gives a chain
no fewer sets. Other runs shared the machine, and filled it for the last minute or two of the 659 s.

| Groups, and observations in each | README.md's time | As children of the root | As a chain |
|-|-:|-:|-:|
| 12 of 1,000 | 13 s | 9 s | 21 s |
| 30 of 300 | 31 s | 20 s | 119 s |
| 100 of 100 | 101 s | 61 s | 659 s |

### Gaps for the owner to decide
README.md or NOTES.md names each of these, but they could hurt a user.
- **Settings that a fit leaves alone count as exact, and the fit says `:settled`.** With 5,000
  children of one observation each, fitted by depth, the first guess decided the forecast for 1,000
  draws. Its mean was 34 for 57, and its range held in 11 trials of 40.
- **A fit that's been outgrown still shapes forecasts, and nothing warns of it.** Three children of
  50 were fitted, given 5,000 more each, and resampled 100 times. In five of six trials the range
  for 50,000 draws began at 15 or less, where the source's began at over 60.
- **A plan or a target is slow for a small group beside a large one.** With (0.8, 100) everywhere,
  one child made a million draws and another 1,000. A plan in the small one took 11 s for 10^6
  draws, and 59 s for 10^8. Targets of those plans' medians took 15 s and 73 s.
- **Groups that are samples of one source get low forecasts if they're fitted separately.** For
  three of 1,000 from (0.5, 10^9), 96 fits of 100 settled, and the range for 10,000 draws held in
  74 of those. By depth, 67 settled, and it held in 58.

### What else I tried
- Released user/every_call.stet with 19 more types of label, including Char, i128, Frozen, Box,
  Group, Category, a recursive record and an array of 300. All passed.
- Released programs with a generic wrapper and two types of label, a process in a shared type,
  forecasts in parallel, `none` as a label, and just one call. All passed.
- Ranges against real outcomes for lone roots with discounts from 0.05 to 0.99 and concentrations
  from -0.4 to 10,000, a parent with observations of its own, an empty child, three levels, and
  plans over thousands of tiny groups. They held 84% of the time or more.
- Replacing one child's wrong text between two fits by depth, beside three or ten good ones. The
  forecasts were near the source's.
- 300 random runs that mixed draws, observations, emptying, `set_settings`, short fits and targets,
  with settings from the smallest float to the largest. None panicked, and chances added up to 1.
