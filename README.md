# pitmanyor
Draws from an open-ended set of categories, in which popular ones grow and new ones keep appearing, as words, surnames and error types do. It's the hierarchical Pitman-Yor process, as a package for Stet programs.

A process is a tree of groups. A draw in a group either repeats one of its categories, or passes a request up to its parent, which answers with a draw of its own. The root answers a request by inventing a category, so all the groups share one supply.

Add it to your program with `stet add path/to/this/folder local/pitmanyor`.

```stet
import local/pitmanyor { Process, Settings, root }
import random

fn main() {
  var rng = random.new(1)
  start = Settings.new(discount: 0.5, concentration: 1.0)
  var words = Process<Text>.new(start)
  hamlet = words.add_group(root, start)
  macbeth = words.add_group(root, start)

  for word in "to be or not to be that is the question".words() {
    words.observe(hamlet, word, edit rng)
  }

  for word in "is this a dagger which I see before me".words() {
    words.observe(macbeth, word, edit rng)
  }

  words.withdraw(macbeth, "dagger", edit rng)  // That was its last use, so it disappears.
  words.fit(edit rng, :by_depth)  // After seeding, either fit or resample 100 times.

  fresh = words.forecast(hamlet, 100, edit rng).fresh
  Console.print("100 more words bring {fresh.quantile(0.05)} to {fresh.quantile(0.95)} new ones")

  next = words.draw(hamlet, edit rng)
  Console.print("The next is: {words.label(next) else "a new word"}")
}
```
demo/main.stet is a longer example.

## Calls
| Call | What it does |
|-|-|
| `Settings.new(discount, concentration)` | A discount from 0 up to 1 sets how long the tail is. A concentration above `-discount` sets how much variety there is from the start. |
| `Process<Label>.new(settings)`, `add_group(parent, settings)` | Start a process with its `root`, and add groups to any depth. A label is any type that can be a Map's key. |
| `draw(group, rng)` | Draws a category, and records it as an observation. |
| `observe(group, label, rng)`, `withdraw(group, label, rng)` | Add an observation, or take one back. |
| `observe_new`, `observe_category`, `withdraw_category` | The same by category, with no label. |
| `find(label)`, `label(category)`, `set_label(category, label)` | Go between labels and categories. One that a draw invented has no label until you set it. |
| `probability(group, category)`, `novelty(group)` | The chance that the next draw is that category, or a fresh one. |
| `fit(rng, sharing, rounds)` | Fits each group's settings. Pass `:by_depth` to fit one set for each level, if the groups are small or many. |
| `forecast(group, draws, rng, runs)` | Simulates how many categories would be `new_to_group`, and how many `fresh` to every group. Each has a `mean()` and a `quantile(fraction)`. |
| `expected_new(draws)` | The exact mean number of fresh categories, for draws from the root. |
| `resample(rng)` | Redraws which observations were requests, which brings a seeded process closer to the right chances. See Seeding. Each round of `fit` does this too. |
| `counts(group, category)`, `totals(group)` | A group's `observations`, its `uses` (those plus its children's requests), and its own `requests`. |
| `has`, `categories`, `category_count`, `all_groups`, `has_group`, `parent`, `settings`, `set_settings` | Read the rest of the process, or change a group's settings. |

Use a group or a category only with the process that it came from, or a later copy. Nothing ties it to one, so in another process it means something else, and a group that isn't there is a panic.

## Seeding
An observation doesn't say whether it was a repeat or a request, so `observe` guesses from what came before it. Once there are child groups, those guesses skew the chances and the forecasts, even if the data is shuffled. So does data that has since been withdrawn.

**After seeding child groups, call `resample` about 100 times, or `fit`,** whose 100 rounds each resample. Do the same after withdrawing much of the data, or changing the settings that it was seeded under. A root that's alone needs none of this, and nor does a process that only draws.

This is how far one group's `novelty` was from that of the process that drew the data. There were three groups of 20,000 observations, and each figure is the mean of six runs.

| Seeded | No resamples | 5 | 40 | 100 |
|-|-:|-:|-:|-:|
| Group by group | +24% | +15% | +3% | +1% |
| Word by word, as from a table of counts | -48% | -22% | -5% | -3% |
| Shuffled | +1% | -1% | 0% | +1% |

Shuffling isn't a cure: it left the chance of a word that only other groups have 16% too high. Larger groups settle more slowly. With 200,000 observations each, seeded word by word, `novelty` was still about 7% low after 100 resamples, and 3% after 300. Nothing tells you when it has settled, so watch a chance that you care about until it stops drifting.

## Fits and forecasts
A fit searches for the settings with the highest likelihood, under a weak prior that counts for about three draws. For a root alone that's deterministic. With child groups it's Monte Carlo EM, which climbs to a peak near where it starts, and nothing tests that it has settled. It also varies with the seed: for the same three groups of 1,000 observations, sixteen fits forecast from 84 to 118 fresh categories. A parent with a single child and no observations of its own is hard to tell apart from that child, so their fitted settings depend on where they started.

Large groups take more rounds. A tree of three levels with 100 observations in each lowest group settled in 60 rounds, from settings that were far off on either side. With 3,000 in each, the concentrations were still out by a factor of two or more after 100 rounds, and not quite settled after 400.

**After a fit, a forecast's range is too narrow.** It takes the settings as given, and leaves out any error in them. This is how often the range from 0.05 to 0.95 held the outcome, which would be 90% with the true settings. There were three groups that were made with the same settings, and each forecast `new_to_group` for ten times its observations. Each figure is from 100 sets of data.

| Observations in each group | 25 | 100 | 1,000 |
|-|-:|-:|-:|
| Fitted separately | 37% | 46% | 56% |
| Fitted `:by_depth` | 48% | 63% | 71% |

The means ran low too, typically by 38% for the smallest groups fitted separately, and by 7% for the largest by depth.

A draw, an observation or a withdrawal took under a microsecond in a tree of 111 groups with ten million observations, and a round of `fit` took 3 seconds. With less than about 10,000 observations for each set of settings, a round resamples several times, and a whole fit takes up to half a second for each set. A forecast takes about 50 ns for each simulated request to the root, in each of its runs (1,000 by default).

## What's proved
These hold after every call that returns.
- For each category, a group's uses are its own observations plus the requests that its children passed up. Its totals are the sums of its counts.
- The root has made exactly one request for each category. Any other group has made at least one for each category that it uses, and no more than its uses.
- A category exists exactly while some group has an observation of it. Once it's gone, no group counts it and no label finds it.
- A fresh category never takes the identifier of an earlier one, and one that has disappeared never comes back.
- Only `add_group` changes the tree, and it adds just one group.
- A draw, an observation or a withdrawal changes that group's observations of that category by one, and no others. Fitting and resampling change none.
- A withdrawal is refused exactly when the group has no such observation of its own, and a refused call changes nothing in the process.
- A category keeps its label until it disappears, or `set_label` gives it another. `find` and `label` agree with each other.
- Only `set_settings` and `fit` change a group's settings, and `set_settings` changes no other group's, and no counts.
- `categories` lists each category that the group uses once, with the most used first, and the oldest first among equals.
- The whole-number weights that a draw chooses by are in step with the counts, and looking up an offset finds the weight that covers it. Turning those into chances is only tested.
- Each run of a forecast has between 0 and `draws` new categories. That it has the right number is only tested.

**Panics.** Drawing, observing, withdrawing, labeling, resampling and forecasting are proved not to panic. In the other calls, the package's own indexes and arithmetic are proved safe. That leaves these:
- A group that isn't in the process, a quantile's fraction outside 0 to 1, `draws` outside 0 to 2^56, or `runs` or `rounds` below 1. Those are checked on every call.
- Running out of memory, or a count passing 2^56.
- `fit` panics if its search has an empty range or ends on settings that aren't valid. That neither happens is only tested.

Each proof is checked with Int or Text as the label's type.

## What's only tested
- The chances. Draws, observations, withdrawals and resampling are compared with the exact distribution of a plain model, for five draws on a tree of three levels. Over 60,000 draws, how often categories come is compared with `probability` and `novelty`.
- That 100 resamples bring a seeded process's chances to within 5% of the source's, on average. That's for two of a group's chances, in three groups of 20,000 observations that are seeded in four ways.
- Which of the refusals a call gives. Generated runs of calls are compared with a plain list of observations, labels and settings.
- Forecasts are compared with real draws, and `expected_new` with a step-by-step mean and with values worked out to 400 digits.
- Fits are compared with a grid of other settings, and with the settings that made the data, in trees of one, two and three levels. For two small groups, they're compared with the nearest peak of the exact likelihood.
- A million draws, and a chain of 10,000 groups, are run through the built package.
