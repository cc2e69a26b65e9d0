# Feed Into Fish

A dashboard for an invented Greek sea bass farm, which asks which cages waste feed. It works out the feed used for each kilogram grown between sample weighings, and compares each cage with the others at the same fish size and water temperature. It's a web page with no server, written in Stet. Stet's pages are experimental.

    stet run --watch    # serves it at http://127.0.0.1:8080, with Node 22.15 or later
    stet test           # some of the tests need Chromium
    stet prove

- **Choose the days.** Drag over the map of temperature and size, or along one of its axes, or use the sliders. Click a feed to see only its days. The ranking and the growth curves follow.
- **Read the ranking.** Each cage's gap from the others is split into poor growth and feed spent on fish that later died.
- **Open a cage** for its head count, its logbook and its ratio at each weighing. "Weigh a sample today" turns its projected days into measured ones. A reload forgets those samples.
- **Check yourself.** Five cages have a planted trouble, which the foot of the page reveals. `?farm=7` in the address is always the same farm.

## The rules

| Rule | Proved | Only tested |
|-|-|-|
| Fish stocked equal those alive, dead and harvested. | It holds for every logbook, whose totals are those of its days. A day is refused just when it would overdraw the cage. | |
| A combined ratio is total feed over total growth. | A cage's totals are the sums over its selected measured days, and a ratio is their quotient, rounded down. A combined ratio lies between those of its two parts, if both grew. | Which days a brush or a feed selects. |
| Harvested fish count as growth. | A cage's measured growth is what its live fish had gained by the latest weighing, plus what each harvested fish had gained when it left. | How that growth is shared among the days. |
| Days after the latest weighing are projected, and aren't ranked. | A day is marked as projected just when no weighing is on or after it, and no such day reaches either side of a comparison. | That what's written on a projected day changes no measured one. |
| Growth between weighings follows warmth. | On the day of a weighing, the estimate is the sample's weight. | The curve between weighings, and the projection. |
| Cages are ranked like for like. | Each cage is listed once, in order of its gap, and the gap's two causes add up to it. No cage is blamed unless it used more than the expected feed. | The expected feed, the share of feed that went to fish that died, and the costs. |

The proofs say nothing about numbers too large for 64 bits, and nothing about what the page draws. Page tests read back its figures, bars and curves, and compare them with a separate, plain model in site/src/model.tests. Other tests check, on twenty farms, that the ranking finds each planted trouble and, with nothing brushed, blames no well-run cage.

## What the brief left open

- **Warmth** is degrees above 10 °C, added up by day, and the cube root of a fish's weight rises in step with it. A projection carries on the latest stretch's rate, and never falls.
- **Growth leaves out fish that died** by the latest weighing. They're taken to have eaten an equal share each day until then. A later death counts once the cage is next weighed.
- **Similar** means the same 2 °C band and the same 50 g band, and the outer bands are open. A brush snaps to those bands.
- **The yardstick** is the other cages' total feed over their total growth in each such square, where they have at least 7 days. Elsewhere a cage's feed is taken to be just right, and its sheet says for how many days. It needs 21 matched days to be ranked, and a gap under 5% is "in line".
- **A lighter sample is believed,** and the loss counts in the cage's ratio. In a square where a cage lost weight and the others grew, its expected feed is nothing, so all that it ate there is extra. A cage that was fed and has no expected feed at all, as when every fish died, comes first with a gap of +∞.
- **A gap is a lead, and not a verdict.** A narrow selection rests on few samples. A wasteful cage flatters those that are compared with it, and an older cage has had longer to lose fish.

## The code

In site/src, the rules have no vars or views. They run from `logbook` through `growth`, `ledger`, `conditions` and `comparison` to `ranking`, and `invent` makes the records. The page's state is in `books`, `choices` and `findings`, and `app` puts the views together.

The page uses Stet's look, data tables, range sliders, tabs, sheet and icons. Stet has no chart part here, so the charts are drawn by hand. It leaves out the tooltips, which belong to an element and so can't follow the pointer along a timeline, and shows a line of text above that chart instead.
