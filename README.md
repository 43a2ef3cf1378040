# pitmanyor
Draws from an open-ended set of categories, in which popular ones grow and new ones keep appearing, as words, surnames and error types do. It's the hierarchical Pitman-Yor process, as a package for Stet programs.

A process is a tree of groups. A draw in a group either repeats one of its categories, or passes a request up to its parent, which answers with a draw of its own. The root answers a request by inventing a category, so all the groups share one supply.

Add it to your program with `stet add path/to/this/folder local/pitmanyor`. You needn't write any proofs to release that program. Stet proves some of the package's claims again by itself, so adding it takes about 50 seconds on four cores, and your first release about 15.

```stet
import local/pitmanyor { Process, Settings, root }
import random

fn main() {
  var rng = random.new(1)
  start = Settings.new(discount: 0.5, concentration: 1.0)
  var words = Process<Text>.new(start)
  hamlet = words.add_group(root, start)
  macbeth = words.add_group(root, start)

  for word in "to be or not to be that is the question".words() {
    words.observe(hamlet, word, edit rng)
  }

  for word in "is this a dagger which I see before me".words() {
    words.observe(macbeth, word, edit rng)
  }

  words.withdraw(macbeth, "dagger", edit rng)  // That was its last use, so it disappears.

  // After seeding, either fit or resample 100 times.
  if words.fit(edit rng, :by_depth) is :unsettled { Console.print("The fit needs more rounds") }

  fresh = words.forecast(hamlet, 100, edit rng).fresh
  Console.print("100 more words bring {fresh.quantile(0.05)} to {fresh.quantile(0.95)} new ones")

  // For several groups, forecast a plan. Adding up their own forecasts counts shared words twice.
  daily = [(hamlet, 100), (macbeth, 50)]
  in_all = words.forecast_plan(daily, root, edit rng)
  Console.print("A day's reading brings {in_all.quantile(0.05)} to {in_all.quantile(0.95)} in all")

  wait = words.time_to_target(daily, root, target: 50, limit: 365, edit rng)
  Console.print("The chance of 50 more within a year is {wait.share_reached()}")
  if wait.quantile(0.5) is some(days) { Console.print("The median wait is {days} days") }

  next = words.draw(hamlet, edit rng)
  Console.print("The next is: {words.label(next) else "a new word"}")
}
```
It prints:
```text
100 more words bring 11 to 50 new ones
A day's reading brings 18 to 72 in all
The chance of 50 more within a year is 0.98
The median wait is 2 days
The next is: or
```
demo/main.stet is a longer example.

## Calls
| Call | What it does |
|-|-|
| `Settings.new(discount, concentration)` | A discount from 0 up to 1 sets how long the tail is. A concentration above `-discount` sets how much variety there is from the start. |
| `Process<Label>.new(settings)`, `add_group(parent, settings)` | Start a process with its `root`, and add groups to any depth. A label is any type that can be a Map's key. |
| `draw(group, rng)` | Draws a category, and records it as an observation. |
| `observe(group, label, rng)`, `withdraw(group, label, rng)` | Add an observation, or take one back. |
| `observe_new`, `observe_category`, `withdraw_category` | The same by category, with no label. |
| `empty_group(group, rng)` | Takes back all of a group's own observations and draws, and returns how many there were. See Emptying a group, for whether to resample after it. |
| `find(label)`, `label(category)`, `set_label(category, label)` | Go between labels and categories. One that a draw invented has no label until you set it. |
| `probability(group, category)`, `novelty(group)` | The chance that the next draw is that category, or a fresh one. |
| `fit(rng, sharing, rounds)` | Fits each group's settings, and returns `:settled` or `:unsettled`. Pass `:by_depth` to fit one set for each level, if the groups are small or many. |
| `is_fit_out_of_date(group)` | Whether over half of the data in and below a fitted group has come since its fit. See When to fit again. |
| `forecast(group, draws, rng, runs, assuming)` | Simulates how many categories would be `new_to_group`, and how many `fresh` to every group. Each has a `mean()` and a `quantile(fraction)`. It allows for the error in fitted settings, unless you pass `assuming: :exact_settings`. |
| `forecast_plan(plan, group, rng, runs, assuming)` | Simulates how many categories a group would gain from draws in several groups. It has a `mean()` and a `quantile(fraction)`. See Plans and targets. |
| `time_to_target(plan, group, target, limit, rng, runs, assuming)` | Simulates how many periods of a plan would bring a group at least `target` new categories. It has a `share_reached()`, and a `quantile(fraction)` that's none if it's not within the limit. |
| `expected_new(draws)` | The exact mean number of fresh categories, for draws from the root. |
| `resample(rng)` | Redraws which observations were requests, which brings a seeded process closer to the right chances. See Seeding. `fit` redraws them too. |
| `counts(group, category)`, `totals(group)` | A group's `observations`, its `uses` (those plus its children's requests), and its own `requests`. |
| `has`, `categories`, `category_count`, `all_groups`, `has_group`, `parent`, `settings`, `set_settings` | Read the rest of the process, or change a group's settings. |

Use a group or a category only with the process that it came from, or a later copy. Nothing ties it to one, so in another process it means something else, and a group that isn't there is a panic.

## Seeding
An observation doesn't say whether it was a repeat or a request, so `observe` guesses from what came before it. Once there are child groups, those guesses skew the chances and the forecasts, even if the data is shuffled. So does data that has since been withdrawn.

**After seeding child groups, call `resample` about 100 times, or `fit`,** which redraws the requests too. Do the same after withdrawing much of the data, or changing the settings that it was seeded under. A root that's alone needs none of this, and nor does a process that only draws. Resampling changes no settings, so it's no substitute for a new fit: see When to fit again.

This is how far one group's `novelty` was from that of the process that drew the data. There were three groups of 20,000 observations, and each figure is the mean of six runs.

| Seeded | No resamples | 5 | 40 | 100 |
|-|-:|-:|-:|-:|
| Group by group | +24% | +15% | +3% | +1% |
| Word by word, as from a table of counts | -48% | -22% | -5% | -3% |
| Shuffled | +1% | -1% | 0% | +1% |

Shuffling isn't a cure: it left the chance of a word that only other groups have 16% too high. Larger groups settle more slowly. With 200,000 observations each, seeded word by word, `novelty` was still about 7% low after 100 resamples, and 3% after 300. Nothing tells you when resampling has settled, so watch a chance that you care about until it stops drifting.

## Emptying a group
`empty_group` leaves a group like one that's just been added, in the same place and with the same settings. A category that only it had observed disappears, and its label is free again. **A group whose children have observations keeps their requests,** so it still lists their categories. To bring its totals to 0, empty the groups below it too.

**If the process was seeded and has child groups, resample about 100 times afterwards, or `fit`.** The other groups' requests were guessed while the old data was there. If you're loading new data into the group, once after that is enough. A lone root needs no resampling, and nor does a process that only draws.

**If the settings were fitted, load the new data and then `fit`.** Resampling isn't enough, since the settings describe the old data until you fit again. Forecasts allow for their error as before.

## Fits
A fit searches for the settings with the highest likelihood, under a weak prior that counts for about three draws. It first walks at random among the settings and requests that could explain the data, and keeps 200 of those *scenarios* for forecasts. Then it climbs to a peak, which is what `settings` reports, and what draws, `probability`, `novelty` and `expected_new` use. For a lone root that peak is always the same, and with child groups it varies with the seed. A parent with a single child and no observations of its own is hard to tell apart from that child, so their settings vary most.

**Your first guess doesn't decide the answer.** If it doesn't explain the counts, or predicts the observations much worse than (0.5, 1) does, the fit drops it, and starts from (0.5, 1). This is the mean `new_to_group` for 200,000 draws, after five groups of 20,000 were fitted by depth, over twelve sets of data. The source's own forecast was 134. Here and below, the source's root has discount 0.5 and concentration 10, written (0.5, 10), and its other groups have (0.5, 5), unless others are given.

| Start | (0.5, 1) | (0, 100000) | (0.5, 1000) | (0, 0.001) |
|-|-:|-:|-:|-:|
| Forecast | 137 | 137 | 138 | 137 |
| Settled, of 12 | 11 | 11 | 10 | 11 |

**Nor does a later guess, or data that you've taken out.** Settings whose fit is out of date are only a guess to the next fit. If anything has been taken out, it also drops any settings that predict what's left much worse than (0.5, 1) does. In a fit by depth, a new group starts from what was found for its level, unless most of that level's data is new. You needn't call `set_settings` for any of this. These are the second fits that slow/refits.stet makes, each judged by its mean for 200,000 draws.

| After the first fit | Settled | Forecast over the source's |
|-|-:|-:|
| A child of 20,000 with the guess (0, 100000) joins ten of 5,000, by depth | 22 of 24 | 0.88 to 1.15 |
| It joins three of 20,000 | 23 of 24 | 0.81 to 1.18 |
| Three children's wrong text is emptied or withdrawn, and replaced, separately | 12 of 12 | 0.81 to 1.17 |
| The same by depth | 10 of 12 | 0.82 to 1.09 |

**If a fit returns `:unsettled`, call it again,** with more rounds if that keeps happening. It carries on from where it ended. The check compares each set of groups' requests in the first and the second half of the scenarios, and objects if they're more than 1.5 standard deviations apart. A fit of just a few rounds is too short to tell, and is unsettled however often you repeat it, unless there are no requests to guess, as for a lone root.
- **It can miss** a drift that's slow beside the noise, a better peak that the walk never came near, and one group's drift among many that share their settings. It doesn't say whether a Pitman-Yor process suits your data at all.
- It can object to a fit that's good, but whose walk was slow. Three groups of 20,000 from (0.8, 50), under (0.8, 100), were unsettled in 36 fits of 50, though their ranges held. With 400 rounds, all of 12 settled.
- Groups that pass most of their draws up need many more rounds. Three of 20,000 from (0, 10000) were always unsettled after 100, and forecast twice the truth. They settled in 1,000.

## When to fit again
**After replacing or outgrowing fitted data, fit again, and don't just resample.** Settings only change when you set or fit them, so the old ones shape every draw and forecast until then. One group that was fitted to the wrong text, emptied, reloaded and resampled forecast 190,219 new categories, where 136 was right.

`is_fit_out_of_date(group)` is true exactly when the group's settings are fitted ones, and the observations and draws added in and below it since that fit outnumber half of the observations there now. Settings that you gave, or that a fit left alone, are never out of date. Asking changes nothing, and takes time in proportion to the number of groups in the process: 80 microseconds for 50,000.
- What's been added counts even if it has since been taken back.
- Taking data out doesn't make a fit out of date if nothing was added. So fit again after taking out data that was wrong, whatever this call says.
- Each group gets its own answer, though a forecast uses its ancestors' settings too.

## Forecasts
After a fit, each run of a forecast takes one of its scenarios, so the mean and the quantiles allow for the error in the group's settings and in its ancestors'. Settings that you gave count as exact until a fit replaces them, and so do those that a fit leaves alone. `set_settings` makes that one group's exact again.

This is how often the range from 0.05 to 0.95 held the outcome in 200 trials, where 180 is right. Each forecast was for ten times the group's observations. slow/ranges.stet prints this table, and slow/starts.stet the one for starts.

| Data and fit | `new_to_group` | `fresh` | `new_to_group` with `:exact_settings` | Fits that settled |
|-|-:|-:|-:|-:|
| A lone root of 100 | 182 | 182 | 82 | 200 |
| A lone root of 1,000 | 186 | 186 | 121 | 200 |
| Three children of 100, separately | 192 | 189 | 87 | 200 |
| Three children of 100, by depth | 179 | 182 | 139 | 200 |
| Three children of 1,000, by depth | 178 | 175 | 150 | 200 |
| A lone child of 1,000, separately | 180 | 180 | 81 | 183 |

**Many tiny groups can't tell a discount from a concentration,** and a long forecast depends on which it is. Pairs from (0.5, 5) look just like pairs from (0, 11), but 1,000 more draws bring twice as much. Ranges widen to allow for both, in plans and targets too. **No range can suit every source, though.** Where the data is silent, the prior decides, and it favors low discounts. So if the true discount is high, the range is often too low, and the fit still says `:settled`. It takes larger groups to tell them apart. slow/tiny_groups.stet prints these, for 1,000 draws in one child after a fit by depth.

| Children | Their true settings | Range held | Mean range of `new_to_group` | Mean outcome |
|-|-|-:|-:|-:|
| 50,000 of 2 | (0.5, 5) | 40 of 40 | 25 to 95 | 53 |
| 50,000 of 2 | (0, 11) | 33 of 40 | 25 to 95 | 27 |
| 2,000 of 5 | (0.5, 5) | 93 of 100 | 36 to 68 | 53 |
| 2,000 of 5 | (0.8, 50) | 60 of 100 | 96 to 141 | 139 |

**Where a range still falls short.** These were measured by hand.
- After an unsettled fit, it can be too narrow, or miss altogether.
- If the true discount is 0, every scenario's is too high. A lone root's range then held 82% to 85% of the time, and its mean was 20% to 65% high.
- A large lone child with a long tail is explored slowly. With 20,000 observations from (0.8, 20), under (0.7, 30), the range held 86% of the time.
- With little data, most misses are above the range. For three groups of 25, all 13 of 100 were.
- Scenarios follow the size of the counts after a fit, but learn nothing from later data or from `set_settings`. When one of a lone child and its root was set to the truth, the range still held, but the mean was 20% to 40% high. Fit again after the data has changed much.

## Plans and targets
**Don't add up single groups' forecasts.** A category that several groups meet is fresh in each one's forecast, but only once in all. For eight groups of 20,000, with 200,000 more draws in each, the sum was 421 and the plan's forecast 321.

A plan lists any groups, each with a number of draws. It may be empty, and a group that's listed twice gets both numbers. Plans with the same total for each group give the same answer, seed for seed.

Both calls count the categories that one group doesn't use now, and would use after the draws. That group needn't be in the plan. Its children's requests are among its uses, so the root's number is the fresh categories in all. Only the draws in and below it make a difference, and with none it gains nothing.

`time_to_target` repeats the plan in each period, and finds the fewest whole periods that bring at least the target. The last period of the limit counts, and a target of 0 takes 0 periods. Runs that don't reach the target rank after all that do, and a quantile among them is none. There's no mean, since it can be infinite. The limit may be huge, so long as all its periods have at most 2^56 draws.

By default both allow for the error in the fitted settings of the counted group, its ancestors, and the groups below it that the draws would reach. This is how often the range from 0.05 to 0.95 held the root's outcome in 200 trials, after a fit by depth. The plan was ten times each child's observations. The target was 20, with 10 draws in each child for a period. slow/plans.stet prints this table, and the shortfalls under Forecasts apply here too.

| Data | Plan | Target | Plan with `:exact_settings` | Target with `:exact_settings` |
|-|-:|-:|-:|-:|
| Three children of 100 | 183 | 177 | 97 | 163 |
| Eight children of 1,000 | 172 | 187 | 134 | 180 |

## Speed
A draw, an observation or a withdrawal took under a microsecond in a tree of 111 groups with ten million observations, and a round of `fit` took 5 seconds. A whole fit of five groups of 20,000 takes 3.5 seconds, and one of small groups up to a second for each set of settings. The scenarios take about 6 KB for each fitted group, and twice that during the fit. If a fit might keep your guess, or data was taken out since the last one, it first replays the observations on a copy of the counts. That takes less than one round, and memory for two copies and 16 bytes an observation.

Emptying a group of a million draws took 30 ms, or 170 ms if nearly all were different. Listing its categories and withdrawing each observation took 1.3 to 2 times as long.

**A forecast, a plan or a target** counts long stretches by a normal approximation, whether or not anything was fitted. A forecast is as quick as a plan for that one group: 10^8 draws in a small fitted group with a long tail took 0.2 seconds. Their time depends on these:
- The runs (1,000 by default), times the groups that the draws reach, in and below the counted group and on its way to the root. Each takes up to a few hundred microseconds in a run, which grows only with the logarithm of its draws. 1,000 runs of a million draws in each of 1,000 groups took 44 seconds.
- For a group other than the root, how much its ancestors already hold. Each request that picks one of their old categories is simulated, and there can be several for each use that they have.
- For a target, the logarithm of the periods that it takes, or of the limit in a run that doesn't reach it. A run that reaches it takes the same steps under any higher limit.

With eight fitted groups of 20,000, a plan of a million draws in each took 0.9 seconds for the root and all eight together. A target of 200, with a limit of 10^12, took 0.2 seconds.

## What's proved
These hold after every call that returns. They're rules about counts and limits. That the chances, fits and forecasts are right is only tested, and nothing is proved about how long a call takes.
- For each category, a group's uses are its own observations plus the requests that its children passed up. Its totals are the sums of its counts.
- The root has made exactly one request for each category. Any other group has made at least one for each category that it uses, and no more than its uses.
- A category exists exactly while some group has an observation of it. Once it's gone, no group counts it and no label finds it.
- A fresh category never takes the identifier of an earlier one, and one that has disappeared never comes back.
- Only `add_group` changes the tree, and it adds just one group.
- A draw, an observation or a withdrawal changes that group's observations of that category by one, and no others. Fitting and resampling keep every observation, label and identifier. A forecast changes nothing in the process.
- Emptying a group takes back all of its own observations, returns how many there were, and keeps every other group's. If there were none, nothing changes. The group then lists no categories and has totals of 0, unless its children still have requests.
- A withdrawal is refused exactly when the group has no such observation of its own, and a refused call changes nothing in the process.
- A category keeps its label until it disappears, or `set_label` gives it another. `find` and `label` agree with each other.
- Only `set_settings` and `fit` change a group's settings, and `set_settings` changes no other group's, and no counts.
- The scenarios that let a forecast allow for a fit's error come only from `fit`, and stay as they are until the next one. The exception is `set_settings`, which drops that one group's. The next fit may drop any group's, as it does for one that's still empty and shares its settings with no other.
- `is_fit_out_of_date` is true exactly when the group has a fit's scenarios, and what's been added in and below it outnumbers half of the observations there. Each draw or observation adds one to its own group's count of those, a fit sets every count to 0, and no other call changes one. Which groups a fit gives scenarios to is only tested.
- `categories` lists each category that the group uses once, with the most used first, and the oldest first among equals.
- The weights that a draw uses to pick among a group's categories always match its current counts.
- Each run of a forecast brings between 0 and `draws` new categories. Each run of a plan brings between 0 and the planned draws in and below the counted group.
- A run that reaches a target does so within the limit, and never with fewer draws in and below the counted group than the target. For a target of 0, every run takes 0 periods.

**Panics.** Drawing, observing, withdrawing, emptying, labeling, resampling, asking whether a fit is out of date, and forecasting, for a group, a plan or a target, are proved not to panic. In the other calls, the package's own indexes and arithmetic are proved safe. That leaves these:
- A group that isn't in the process, a quantile's fraction outside 0 to 1, a negative number of draws, `target` or `limit`, over 2^56 draws in all (counting every period up to the limit), or `runs` or `rounds` below 1. Those are checked on every call.
- Running out of memory, or a count passing 2^56.
- `fit` panics if its search has an empty range or ends on settings that aren't valid. That neither happens is only tested.

These proofs are checked for labels of Int, Text or one small record, and not for every type of label.

## What's only tested
- The chances. Draws, observations, withdrawals, emptying and resampling are compared with the exact distribution of a plain model, for five draws on a tree of three levels. Over 60,000 draws, how often categories come is compared with `probability` and `novelty`.
- That 100 resamples bring a seeded process's chances to within 5% of the source's, on average. That's for two of a group's chances, in three groups of 20,000 observations that are seeded in four ways.
- Which of the refusals a call gives. Generated runs of calls are compared with a plain list of observations, labels and settings.
- Which groups' fits are out of date. Generated runs of calls are compared with a plain list of what's been added.
- Forecasts are compared with real draws, and with a slow model that follows every request. For drawn processes, one may take at most twice the random numbers that plans for its two counts do. `expected_new` is compared with a step-by-step mean and with values worked out to 400 digits.
- Plans and targets are compared with worked cases, with real draws in a tree of four levels, with `forecast`, and with each other. Other tests check that a plan's order and splits don't matter, that periods aren't rounded, that a higher limit takes no more random numbers, and which groups' error widens a range.
- Fits are compared with a grid of other settings, and with the settings that made the data, in trees of one, two and three levels. For two small groups, they're compared with the nearest peak of the exact likelihood.
- That a fit's start doesn't matter, in trees of two levels. That's for drawn guesses, given before or after a fit, and for four kinds of wrong text that were fitted and taken out. Other tests check that a right guess is kept, and that a fit that's on its way says so, and carries on. Its splits, merges and redrawn settings are compared with their exact distributions, and a few hundred redraws have to cover the likely discounts of up to 30,000 tiny groups.
- That ranges hold after a fit. They're compared with real outcomes for a lone root, and for short fits of trees of two and three levels, where a plan's and a target's are too. Each group on the way to the root has to widen them by its own error, and after a fit of 20,000 pairs they have to allow for three sources that look alike. The full measurements are in slow/, which the gate doesn't run.
- That a process that was never fitted keeps its forecast for a given seed.
- A million draws, a chain of 10,000 groups, and a plan and a target of 2^56 draws are run through the built package. Emptying a group of a million draws has to take under 2 seconds there, and each of six forecasts of 10^6 to 2^56 draws under 5.
- That a new program can add the package, and be released. test/install.sh, which the gate runs, adds it, and checks the example above and a program that makes every call. test/release.sh, which the gate also runs, releases that program. It reuses the machine's earlier proofs, so it takes a few seconds, or about a minute the first time. slow/install.sh starts without them, as a user does, and releases both programs and the demo, with twelve types of label. Run that from this folder after changing pitmanyor.stet or core/.
