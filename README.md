# Feed Into Fish

A dashboard for an invented Greek sea bass farm, which asks which cages waste feed. It works out the feed used for each kilogram grown between sample weighings, and compares each cage with the others at the same fish size and water temperature. It's a web page with no server, written in Stet. Stet's pages are experimental.

    stet run --watch    # serves it at http://127.0.0.1:8080, with Node 22.15 or later
    stet test           # some of the tests need Chromium
    stet prove

- **Choose the days.** Drag over the map of temperature and size, or along one of its axes, or use the sliders. Click a feed to see only its days. The ranking and the growth curves follow.
- **Read the ranking.** Each cage is compared with the others on the days that can be matched, and its gap is split into poor growth and feed spent on fish that later died.
- **Open a cage** for its head count, its logbook and its ratio at each weighing. Point at its timeline, or move the slider above it, to read one day. "Weigh a sample today" turns its projected days into measured ones. The browser keeps those samples until you undo them.
- **Check yourself.** Five cages have a planted trouble, which the foot of the page reveals. `?farm=7` in the address is always the same farm, but a link doesn't carry your samples.

## Questions for the owner

The brief settles none of these, and every claim holds in each of them.

1. **Should weight that's lost and regained earn feed twice?** It does now, if it's regained in another square. Take a cage that goes from 120 g to 140 g on 90 kg of feed, beside one that reaches 149 g. If its sample halfway is 120 g, it has "Poor growth" at +42.5%. If that sample is 101 g, it's "Thrifty" at −26.9%. The other way is to set a loss against the growth that follows it. Farms 1 to 3,000 have no lighter sample before today's, so this matters only for real records, and should be settled before any are used.
2. **Should wasteful cages be part of the yardstick?** They are now, and they flatter the rest. On farms 1 to 1,000, 59% of the well-run cages are called "Thrifty". They skew the feeds too: on a tenth of those farms, including farm 1, Aegean Standard looks worse than Elia Plant, though it's invented to be 5% better. The other way is to use the median cage in each square.
3. **Is 5% over, on 21 matched days, enough to blame a cage?** With nothing brushed, it blames a well-run cage on about one farm in a hundred. Over a range of brushes and feeds, it blames 9% of the well-run cages that it judges. The other way is to ask for a wider gap when there are few weighings.

## The rules

| Rule | Proved | Only tested |
|-|-|-|
| Fish stocked equal those alive, dead and harvested. | It holds for every logbook, whose totals are those of its days. A day is refused just when it would overdraw the cage. Each day's feed goes to the fish that haven't yet died or been harvested. | |
| A combined ratio is total feed over total growth. | A cage's or a feed's totals are the sums over its selected measured days, and a ratio is their quotient, rounded down, or ∞ if the feed grew nothing. A combined ratio lies between those of its two parts, if both grew. A selection has just the days in its bands and on its feed. | Which selection a drag, a slider or a click makes. |
| Harvested fish count as growth. | A cage's measured growth is what its live fish had gained by the latest weighing, plus what each harvested fish had gained when it left. A measured day's growth is one fish's gain, times the fish that don't die by that weighing. | |
| Feed spent on fish that died is kept apart. | A measured day's lost feed is the share of the fish that die between then and the latest weighing, to the nearest gram. It's nothing if none died, however many were harvested. | |
| Days after the latest weighing are projected, and aren't ranked. | A day is marked as projected just when no weighing is on or after it, and no such day reaches either side of a comparison. Nothing that's written on one changes a measured day, the ranking or the feeds' figures. | That the map and a sheet's total leave them out, and that the charts mark them. |
| Growth between weighings follows warmth. | At every weighing, the estimate is the sample's weight. Fish start at their stocking weight, and weigh each morning what they did the evening before. A new weighing records its sample on the latest day, and changes nothing else in the logbook. | The curve between weighings, and the projection. Every day's gain and size band rest on that curve. |
| Cages and feeds are compared like for like. | The expected feed, the part of it for deaths and the matched days' totals are just as the yardstick below says, and nobody is among its own peers. Cages with the same totals in every matched square get the same gap and verdict, whatever they ate elsewhere. Growing less on the same feed, in the same squares, never raises the expected feed. Whoever feeds at the others' ratio or better in every matched square has no extra feed. | The costs, and the others' ratio that's shown beside a cage's. |
| The most wasteful cage comes first. | Each cage is listed once: those at +∞, then the rest in order of their gaps, and last those with under 21 matched days. A gap is the extra feed over the expected feed, and its two causes add up to it. With 21 matched days, a cage is blamed just when it's 5% or more over, and is thrifty just when it's 5% or more under. The blame goes to deaths just when they account for over half of the extra feed. | The headline, and the words for each verdict. |

The proofs begin at a logbook and end at a standing. They say nothing about the invented records, which books the page passes to the rules, or what it draws. Nor do they cover numbers too large for 64 bits, which stop the calculation. That a count, a feed or a weight is in range, and that a cage being weighed has a day to write on, is checked at run time wherever it isn't proved.

Page tests read back the figures, bars and curves, and compare them with a separate, plain model in site/src/model.tests. The ranking is also compared with that model on generated farms, which have lighter samples, unfed days and emptied cages. Other tests check, on twenty invented farms, that the ranking finds each planted trouble and, with nothing brushed, blames no well-run cage. No invented farm is known to have a cage at +∞, so its row and its diagnosis are tested as values, and not on the page.

## What the brief left open

- **Warmth** is degrees above 10 °C, added up by day, and the cube root of a fish's weight rises in step with it. A projection carries on the latest stretch's rate, and never falls.
- **Growth leaves out fish that died** by the latest weighing. They're taken to have eaten an equal share each day until then. A later death counts once the cage is next weighed.
- **Similar** means the same 2 °C band and the same 50 g band, and the outer bands are open. A brush snaps to those bands.
- **The yardstick** is the other cages' total feed over their total growth in each such square, where they have at least 7 days and grew. A cage's other days count in its plain ratio, but not in its gap, and its sheet says how many there are. It needs 21 matched days to be ranked, and a gap under 5% is "in line".
- **A lighter sample is believed,** and the loss counts in the cage's ratio. In a square where a cage lost weight and the others grew, its expected feed is nothing, so all that it ate there is extra. A cage that was fed on its matched days and has no expected feed at all, as when every fish died, comes first with a gap of +∞.
- **A gap is a lead, and not a verdict.** A narrow selection rests on few samples. An older cage has had longer to lose fish.

## The code

In site/src, the rules have no vars or views. They run from `logbook` through `growth`, `ledger`, `conditions` and `comparison` to `ranking`, and `invent` makes the records. `yardstick` isn't built: it says what like for like means, for the claims to hold that code to. The page's state is in `books`, `choices` and `findings`, and `app` puts the views together.

The page uses Stet's look, data tables, range sliders, tabs, sheet and icons. Stet has no chart part here, so the charts are drawn by hand. It leaves out the tooltips, which belong to an element and so can't follow the pointer along a timeline, and shows a line of text above that chart instead.
