# Measurements
These are the figures behind [README.md](README.md)'s advice and its limits. Most compare a seeded process with the *source*, which is the process that drew its data. Unless others are given, the source's root has the settings (0.5, 10), and its other groups have (0.5, 5). A figure was measured by hand unless its section names a program.

## Resampling
This is how far one group's `novelty` was from the source's. There were three groups of 20,000 observations from (0.6, 20), under a root with (0.7, 30), and each figure is the mean of six runs. test/seeding.stet prints them.

| Seeded | No resamples | 5 | 40 | 100 |
|-|-:|-:|-:|-:|
| Group by group | +24% | +15% | +3% | +1% |
| Word by word, as from a table of counts | -48% | -22% | -5% | -3% |
| Shuffled | +1% | -1% | 0% | +1% |

Shuffling isn't a cure: it left the chance of a word that only other groups have 16% too high. Larger groups settle more slowly. With 200,000 observations each, seeded word by word, `novelty` was still about 7% low after 100 resamples, and 3% after 300.

Resampling is no substitute for a new fit. One group that was fitted to the wrong text, emptied, reloaded and resampled forecast 190,219 new categories, where 136 was right.

## Where a fit starts
A fit drops a guess that doesn't explain the counts, or that predicts the observations much worse than (0.5, 1) does, and starts from (0.5, 1). This is the mean `new_to_group` for 200,000 draws, after five groups of 20,000 were fitted by depth, over twelve sets of data. The source's own forecast was 134. slow/starts.stet prints the table.

| Start | (0.5, 1) | (0, 100000) | (0.5, 1000) | (0, 0.001) |
|-|-:|-:|-:|-:|
| Forecast | 137 | 137 | 138 | 137 |
| Settled, of 12 | 11 | 11 | 10 | 11 |

These are second fits, each judged by its mean for 200,000 draws. slow/refits.stet prints them.

| After the first fit | Settled | Forecast over the source's |
|-|-:|-:|
| A child of 20,000 with the guess (0, 100000) joins ten of 5,000, by depth | 22 of 24 | 0.88 to 1.15 |
| It joins three of 20,000 | 23 of 24 | 0.81 to 1.18 |
| Three children's wrong text is emptied or withdrawn, and replaced, separately | 12 of 12 | 0.81 to 1.17 |
| The same by depth | 10 of 12 | 0.82 to 1.09 |

## Whether a fit settles
A fit searches for the settings with the highest likelihood, under a weak prior that counts for about three draws. It first walks at random among the settings and requests that could explain the data, and keeps its scenarios from that walk. Then it climbs to a peak, which is what `settings` reports, and what draws, `probability`, `novelty` and `expected_new` use. For a lone root that peak is always the same. A parent with a single child and no observations of its own is hard to tell apart from that child, so their settings vary most.

A fit is unsettled if, for any groups that share their settings, the requests in the first and the second half of the scenarios are more than 1.5 standard deviations apart.
- Three groups of 20,000 from (0.8, 50), under (0.8, 100), were unsettled in 36 fits of 50, though their ranges held. With 400 rounds, all of 12 settled.
- Three groups of 20,000 from (0, 10000) were always unsettled after 100 rounds, and forecast twice the truth. They settled in 1,000.

## Ranges for one group
This is how often the range from 0.05 to 0.95 held the outcome in 200 trials, where 180 is right. Each forecast was for ten times the group's observations. slow/ranges.stet prints the table.

| Data and fit | `new_to_group` | `fresh` | `new_to_group` with `:exact_settings` | Fits that settled |
|-|-:|-:|-:|-:|
| A lone root of 100 | 182 | 182 | 82 | 200 |
| A lone root of 1,000 | 186 | 186 | 121 | 200 |
| Three children of 100, separately | 192 | 189 | 87 | 200 |
| Three children of 100, by depth | 179 | 182 | 139 | 200 |
| Three children of 1,000, by depth | 178 | 175 | 150 | 200 |
| A lone child of 1,000, separately | 180 | 180 | 81 | 183 |

Ranges fell short in these cases.
- If the true discount is 0, every scenario's is too high. A lone root's range then held 82% to 85% of the time, and its mean was 20% to 65% high.
- A large lone child with a long tail is explored slowly. With 20,000 observations from (0.8, 20), under (0.7, 30), the range held 86% of the time.
- With little data, most misses are above the range. For three groups of 25, all 13 of 100 were.
- When one of a lone child and its root was set to the truth after a fit, the range still held, but the mean was 20% to 40% high.

## Ranges for many tiny groups
Pairs from (0.5, 5) look just like pairs from (0, 11), but 1,000 more draws bring twice as much. Where the data is silent, the prior decides, and it favors low discounts. These figures are for 1,000 draws in one child after a fit by depth, and slow/tiny_groups.stet prints them.

| Children | Their true settings | Range held | Mean range of `new_to_group` | Mean outcome |
|-|-|-:|-:|-:|
| 50,000 of 2 | (0.5, 5) | 40 of 40 | 25 to 95 | 53 |
| 50,000 of 2 | (0, 11) | 33 of 40 | 25 to 95 | 27 |
| 2,000 of 5 | (0.5, 5) | 93 of 100 | 36 to 68 | 53 |
| 2,000 of 5 | (0.8, 50) | 60 of 100 | 96 to 141 | 139 |

## Ranges for plans and targets
This is how often the range from 0.05 to 0.95 held the root's outcome in 200 trials, after a fit by depth. The plan was ten times each child's observations. The target was 20, with 10 draws in each child for a period. slow/plans.stet prints the table.

| Data | Plan | Target | Plan with `:exact_settings` | Target with `:exact_settings` |
|-|-:|-:|-:|-:|
| Three children of 100 | 183 | 177 | 97 | 163 |
| Eight children of 1,000 | 172 | 187 | 134 | 180 |

Single groups' forecasts don't add up to a plan's. For eight groups of 20,000, with 200,000 more draws in each, their sum was 421 and the plan's forecast 321.

## Speed and memory
README.md's limits give the slowest cases that are known.

A draw, an observation or a withdrawal took under a microsecond in a tree of 111 groups with ten million observations, and a round of `fit` took 5 seconds. A whole fit of five groups of 20,000 takes 3.5 seconds. The scenarios take about 6 KB for each fitted group, and twice that during the fit. If a fit might keep your guess, or data was taken out since the last one, it first replays the observations on a copy of the counts. That takes less than one round, and memory for two copies and 16 bytes an observation.

`is_fit_out_of_date` takes time in proportion to the number of groups in the process, which was 80 microseconds for 50,000.

Emptying a group of a million draws took 30 ms, or 170 ms if nearly all were different. Listing its categories and withdrawing each observation took 1.3 to 2 times as long.

A forecast, a plan or a target counts long stretches by a normal approximation, whether or not anything was fitted. A forecast is as quick as a plan for that one group: 10^8 draws in a small fitted group with a long tail took 0.2 seconds. Their time depends on these:
- The runs (1,000 by default), times the groups that the draws reach, in and below the counted group and on its way to the root. Each takes up to a few hundred microseconds in a run, which grows only with the logarithm of its draws.
- For a group other than the root, how much its ancestors already hold. Each request that picks one of their old categories is simulated, and there can be several for each use that they have.
- For a target, the logarithm of the periods that it takes, or of the limit in a run that doesn't reach it. A run that reaches it takes the same steps under any higher limit.

With eight fitted groups of 20,000, a plan of a million draws in each took 0.9 seconds for the root and all eight together. A target of 200, with a limit of 10^12, took 0.2 seconds.
