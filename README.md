# pitmanyor
Words, surnames and error types have long tails: a few are common, and new ones keep turning up. This Stet package models such categories, so that you can ask how many new ones more data will bring, how long it will take to find some number of them, or what might come next. The model is the hierarchical Pitman-Yor process.

A *process* is a tree of *groups*, such as books or services. A draw in a group either repeats one of its categories, or passes a *request* up to its parent, which answers with a draw of its own. The root answers a request by inventing a *fresh* category, so all the groups share one supply.

Each group has two *settings*. Its discount, from 0 up to 1, sets how long the tail is. Its concentration, which has to be above minus the discount, sets how much variety there is from the start. This page writes them as a pair, such as (0.5, 1).

## An example
Add the package to your program with `stet add path/to/this/folder local/pitmanyor`. You needn't write any proofs to release that program. Stet proves some of the package's claims again, so adding it takes a minute or so on four cores, and your first release about 15 seconds.

```stet
import local/pitmanyor { Process, Settings, root }
import random

fn main() {
  var rng = random.new(1)
  start = Settings.new(discount: 0.5, concentration: 1.0)
  var words = Process<Text>.new(start)
  hamlet = words.add_group(root, start)
  macbeth = words.add_group(root, start)

  for word in "to be or not to be that is the question".words() {
    words.observe(hamlet, word, edit rng)
  }

  for word in "is this a dagger which I see before me".words() {
    words.observe(macbeth, word, edit rng)
  }

  words.withdraw(macbeth, "dagger", edit rng)  // That was its last use, so it disappears.

  // The settings above were only a guess, so fit them to the words.
  if words.fit(edit rng, :by_depth) is :unsettled { Console.print("The fit needs more rounds") }

  fresh = words.forecast(hamlet, 100, edit rng).fresh
  Console.print("100 more words bring {fresh.quantile(0.05)} to {fresh.quantile(0.95)} new ones")

  // For several groups, forecast a plan. Adding up their own forecasts counts shared words twice.
  daily = [(hamlet, 100), (macbeth, 50)]
  in_all = words.forecast_plan(daily, root, edit rng)
  Console.print("A day's reading brings {in_all.quantile(0.05)} to {in_all.quantile(0.95)} in all")

  wait = words.time_to_target(daily, root, target: 50, limit: 365, edit rng)
  Console.print("The chance of 50 more within a year is {wait.share_reached()}")
  if wait.quantile(0.5) is some(days) { Console.print("The median wait is {days} days") }

  next = words.draw(hamlet, edit rng)
  Console.print("The next is: {words.label(next) else "a new word"}")
}
```

It prints these lines.

```text
100 more words bring 11 to 50 new ones
A day's reading brings 18 to 72 in all
The chance of 50 more within a year is 0.98
The median wait is 2 days
The next is: or
```

[demo/main.stet](demo/main.stet) is a longer example.

## Seed it
Start a process with `Process<Label>.new`, add groups at any depth with `add_group`, and call `observe` for each thing that you've seen. A label can be any type that can be a Map's key. If you don't know the settings, (0.5, 1) will do until you fit them.

`withdraw` takes one observation back, and `empty_group` takes back all of a group's own. An emptied group keeps its place, its settings and its children's requests. A category disappears with its last observation, which frees its label. `draw` makes up an observation, which you can withdraw like any other.

## Fit it
`fit` finds the settings that best explain the observations. It also keeps 200 other plausible *scenarios*, so that forecasts can allow for its error. With child groups, its answer varies a little with the random seed.

By default each group is fitted separately, which suits groups of hundreds of observations or more. If yours are small or many, pass `:by_depth` to fit one pair of settings for each level.

Your guess doesn't decide the answer, and nor does data that you've taken out, since a fit drops settings that are far off. If it returns `:unsettled`, call it again, with more `rounds` if that keeps happening. It carries on from where it ended.

## When to resample, and when to fit
An observation doesn't say whether it was a repeat or a request, so `observe` has to guess. With child groups, those guesses skew the chances and the forecasts, even if the data is shuffled. `resample` corrects the guesses and keeps the settings. `fit` corrects the guesses and chooses the settings too, so you never need both.

- **Fit if you don't know the settings,** once you've seeded the process.
- **Resample about 100 times if you do know them,** after you seed child groups, withdraw much of their data, empty a group or change the settings that they were seeded under. A root that's alone needs no resampling, and nor does a process that only draws.
- **Fit again after you replace or outgrow the data that was fitted.** Resampling isn't enough, since the old settings shape every draw and forecast until the next fit. If you're reloading a group, load the new data first.
- **Fit again after you take out data that was wrong,** even if you add nothing.

`is_fit_out_of_date(group)` tells you when a fit has been outgrown. It's true when the observations and draws added in and below the group since its fit outnumber half of those that are there now. What's been added counts even if it's withdrawn again, and taking data out alone never makes it true. It's always false for settings that you gave, or that a fit left alone. A forecast uses its ancestors' settings too, so ask about those as well.

## Forecast with it
Each of these calls simulates the future 1,000 times, unless you pass other `runs`, and leaves the process as it was. Long stretches of draws are approximated, so you can look far ahead.

After a fit, the calls allow for the error in the settings, so the range from `quantile(0.05)` to `quantile(0.95)` should hold the outcome about nine times in ten. Settings that you gave count as exact, and `assuming: :exact_settings` makes them all count so.

- **`forecast`** says how many categories more draws in one group would bring. It counts both those that are `new_to_group` and those that are `fresh` to every group, and each count has a `mean()` and a `quantile(fraction)`.
- **`forecast_plan`** says how many categories one group would gain from a *plan*, which lists any groups with a number of draws for each. A group that's listed twice gets both numbers. Only the draws in and below the counted group matter, and the root gains all the fresh categories. Use this call for several groups, since adding up their own forecasts counts shared categories twice.
- **`time_to_target`** repeats a plan in each period, and says how many whole periods would bring a group at least `target` new categories. `share_reached()` is the chance of that within `limit` periods, and a `quantile(fraction)` is none if it's beyond the limit.

## The other calls
[pitmanyor.stet](pitmanyor.stet) describes every call in full.

| Calls | What they do |
|-|-|
| `observe_new`, `observe_category`, `withdraw_category` | They observe and withdraw by category, with no label. |
| `find`, `label`, `set_label` | They go between labels and categories. A category that a draw invented has no label until you set one. |
| `probability`, `novelty` | They give the chance that a group's next draw is a certain category, or a fresh one. |
| `expected_new` | It gives the exact mean number of fresh categories that draws from the root would bring. |
| `counts`, `totals` | They give a group's `observations`, its `uses` (those plus its children's requests) and its own `requests`. |
| `has`, `categories`, `category_count`, `all_groups`, `has_group`, `parent` | They read the categories and the tree. |
| `settings`, `set_settings` | They read and change a group's settings. |

## Limits
[MEASUREMENTS.md](MEASUREMENTS.md) has the tables of how accurate and how fast the package is.

**A range can be wrong, with no warning.**
- Real data may not suit the process, and nothing checks whether it does. For one real text, the range was 1,556 to 1,796, and 1,166 came.
- A fit leaves a group's settings alone if there are fewer than two observations in and below it, unless it shares them with a group that has more. Those settings then count as exact, even if an earlier fit chose them. For 5,000 children of one observation, the range held in 13 trials of 40. In the same way, a separate fit between emptying a group and reloading it drops that group's error.
- Many tiny groups can't tell a discount from a concentration. Long ranges widen to allow for that, but are often too low if the true discount is high. For 2,000 children of 5 from (0.8, 50), the range held in 60 trials of 100.
- Ranges held only 82% to 87% of the time with very little data, with a true discount of 0, and for a large lone child with a long tail.
- Scenarios learn nothing from later data or from `set_settings`, until you fit again.

**It can be hard to tell when the work is done.**
- After an unsettled fit, a range can be too narrow, or miss altogether. Groups that pass most of their draws up can need 1,000 rounds in place of the default 100. A fit of just a few rounds is always unsettled, unless there are no requests to guess.
- `:settled` only means that the requests had stopped drifting. That check can miss a slow drift, a better answer that the fit never came near, or one group's drift among many that share their settings. It can also object to a good fit.
- Nothing tells you when resampling has settled. Groups of over 20,000 observations need more than 100 resamples, so watch a chance that you care about until it stops drifting.

**Some calls are slow.**
- A fit of small groups often takes up to a second for each pair of settings, and far longer in a deep tree. A chain of 30 groups of 300 took 86 seconds, and 16 with all of them under the root. 300 children of 50 took 105 seconds separately, and under 1 by depth.
- A forecast, a plan or a target is slow for a small group whose ancestors hold a lot. With (0.8, 100) everywhere, a plan in a group of 1,000 beside one of a million took 8 seconds for 10^6 draws, and 40 for 10^8.
- A plan's time also grows with the groups that it reaches. A million draws in each of 1,000 groups took 44 seconds.

**Some things aren't allowed.**
- Groups can't be removed or moved.
- Use a group or a category only with the process that it came from, or a later copy. Another process may take it for one of its own.
- A call panics if you give it a group that isn't in the process, a quantile's fraction outside 0 to 1, a negative number of draws, `target` or `limit`, or `runs` or `rounds` below 1. It also panics for over 2^56 draws in all, counting every period up to the limit.

## What's proved
These rules about counts and limits hold after every call that returns. They're proved for labels of Int, Text and one small record, and not for every type of label.
- For each category, a group's uses are its own observations plus its children's requests, and its totals are the sums of its counts. The root has made exactly one request for each category. Any other group has made at least one for each category that it uses, and no more than its uses.
- A category exists exactly while some group has an observation of it. Once it's gone, no group counts it, no label finds it, and it never comes back. A fresh category never takes the identifier of an earlier one.
- A category keeps its label until it disappears or you give it another, and `find` and `label` agree.
- A draw, an observation or a withdrawal changes that group's observations of that category by one, and no others. A withdrawal is refused exactly when the group has no such observation of its own, and a refused call changes nothing in the process.
- Emptying a group takes back all of its own observations, returns how many there were, and keeps every other group's. If there were none, nothing changes. The group then has no categories and totals of 0, unless its children still have requests.
- Fitting and resampling keep every observation, label and identifier, and a forecast changes nothing in the process. Only `add_group` changes the tree, and it adds just one group.
- Only `set_settings` and `fit` change a group's settings or its scenarios. `set_settings` drops that group's scenarios, and changes no other group's settings or scenarios, and no counts.
- `is_fit_out_of_date` is true exactly when the group has scenarios, and what's been added in and below it outnumbers half of the observations there. Each draw or observation adds one to its group's count of what's been added, a fit sets every count to 0, and no other call changes one.
- `categories` lists each category that the group uses once, with the most used first, and the oldest first among equals. The weights that a draw picks by always match the group's counts.
- No run of a forecast or a plan brings more new categories than there are draws in and below the counted group, or fewer than 0. A run that reaches a target does so within the limit, and with at least as many of those draws as the target. A target of 0 takes 0 periods.
- Drawing, observing, withdrawing, emptying, labeling, resampling, forecasting and asking whether a fit is out of date don't panic, except for the mistakes under Limits, running out of memory, or a count passing 2^56. In the other calls, the package's own indexes and arithmetic are safe.

## What's only tested
Nothing is proved about whether the chances, fits and forecasts are right, or how long a call takes.
- The chances of draws, observations, withdrawals, emptying and resampling are compared with an exact model for five draws, and with `probability` and `novelty` over 60,000. In three groups of 20,000, 100 resamples have to bring two chances to within 5% of the source's, on average.
- Generated runs of calls are compared with plain lists. That checks which refusal a call gives, and which groups a fit gives scenarios to.
- Fits are compared with the settings that made the data, with a grid of other settings, and for two small groups with the exact likelihood. In trees of two levels, they have to recover from bad guesses and wrong texts, keep a right guess, and say when they haven't settled.
- `fit` would panic if its search had an empty range, or ended on settings that aren't valid. It's only tested that neither happens.
- Forecasts, plans and targets are compared with real draws, with worked cases, with a slow model and with each other. `expected_new` is compared with values that were worked out to 400 digits.
- After a fit, their ranges have to hold about nine real outcomes in ten, in trees of up to three levels.
- A million draws, a chain of 10,000 groups, and forecasts of 2^56 draws are run through the built package. Long forecasts, plans, targets and emptying have time limits there.
- A new program adds the package, runs the example above and compares what it prints, and releases a program that makes every call. slow/install.sh does such releases with twelve types of label, and takes too long to run with the other tests.
