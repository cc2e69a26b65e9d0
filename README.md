# Feed Into Fish

A dashboard for a Greek sea bass farm, which asks which cages waste feed. It invents farms, and opens your own records. It works out the feed used for each kilogram grown between sample weighings, and compares each cage with the others at the same fish size and water temperature. It's a web page with no server, written in Stet. Stet's pages are experimental.

    stet run --watch    # serves it at http://127.0.0.1:8080, with Node 22.15 or later
    stet test           # some of the tests need Chromium
    stet prove

- **Choose the days.** Drag over the map of temperature and size, or along one of its axes, or use the sliders. Click a feed to see only its days. The ranking and the growth curves follow, and a blamed cage's curve always has its name.
- **Read the ranking.** Each cage is compared with the others on the days that can be matched, and its gap is split into poor growth and feed spent on fish that later died.
- **Open a cage** for its head count, its logbook and its ratio at each weighing. Point at its timeline, or move the slider above it, to read one day. On an invented farm, "Weigh a sample today" turns its projected days into measured ones. The browser keeps those samples until you undo them.
- **Use the keyboard** for any of it. "Weigh a sample today" and Undo hand each other the focus, and "Show all" hands it to its panel's heading. Closing a sheet focuses what opened it, or that cage in the ranking if that has gone. "My farm", "Forget my records" and "Dismiss" hand it to the farm's name.
- **Check yourself.** Five of an invented farm's cages have a planted trouble, which the foot of the page reveals. `?farm=7` in the address is always the same farm, but a link doesn't carry the samples that you've weighed or struck out.

## Your own records

"Open records" reads a CSV file in the browser, and sends it nowhere. "Save records" downloads the farm on show, with any samples weighed today, none that are struck out, and every day whatever is chosen, so an invented farm gives you a file to copy.

The file is UTF-8, with a header and then one row for each cage and day. Rows and columns come in any order. Other columns, blank rows and spaces around a cell are ignored.

| Column | Holds |
|-|-|
| date | 2026-06-30 or 30/6/2026 |
| cage, feed | A name of 1 to 20 characters |
| stocked | Fish put in that morning, 1 to 2,000,000 |
| stocked_g | Their mean weight, 0.1 to 5,000 |
| celsius | 0 to 40, rounded to one decimal |
| feed_kg | 0 to 20,000 |
| eur_per_kg | That day's price, 0 to 20, rounded to two decimals |
| died, harvested | Whole fish. Blank is 0. |
| sample_g | That evening's mean weight, 0.1 to 5,000, or blank |

Weights and feed are rounded to three decimals, and a half always goes up. If semicolons split the header, they split every row, and decimals take a comma. Thousands separators are never allowed.

**The limits.** A file has 1 to 24 cages and at most 6 feeds, and spans at most 1,100 days. Both stocking cells are filled on a cage's first day, and on no other. So **a restocked cage needs a new name, and fish can't move between cages.**

**A file is opened whole, or is refused and changes nothing.** It's refused if it breaks any of that, skips or repeats one of a cage's days, takes out more fish than a cage has, or goes on after a cage is empty. The message gives the line, or a skipped day's cage and date.

**Your farm** starts with nothing chosen, and every rule below holds for it.

- Cages and feeds go in name order, with K2 before K10, and so do ties.
- Costs use each day's price. A feed's button shows its mean price by weight over the whole file, or a dash if none of it was given.
- Nothing is projected past a cage's last row, but days since a weighing run to the file's latest date. An empty cage is never overdue.
- It has no planted troubles, and no "Weigh a sample today".
- The browser keeps it, or the page says that it couldn't. Opening another file replaces it. The invented farms link to it by "My farm". "Forget my records" asks first, removes it, and shows farm 1.

## Striking out a sample

Each sample in a sheet's table of weighings has a "Strike out" button, on your farm and on invented ones. The stocking weight has none.

- **A struck-out sample no longer steers the fish's weight.** The cage's other weighings do, by warmth. Its row joins the next one, its dot leaves the timeline, and every figure follows at once. What's chosen stays chosen, and the sheet stays open.
- **It changes no day's feed, price, temperature, deaths or harvest,** and putting back every sample gives exactly the figures from before.
- The sheet lists its struck-out samples, oldest first, each with "Put back". Any number can be struck out, and put back in any order. A sample's two buttons hand each other the focus, and the table turns to the page that has its row.
- A line under the ranking counts the farm's struck-out samples, if it has any, and names their cages in name order. Each name opens its sheet.
- The browser keeps them for each farm separately. Opening a file, or forgetting your records, clears those of your farm alone. A refused file clears nothing.

## How a cage is judged

**Days are matched by temperature and by the morning's weight.** The bands of temperature are 2 °C wide, and the outer ones are open. Those of size are 50 g wide up to 450 g, and the next ends at 600 g. From there they're 100 g wide, until an open one from 1,500 g. An edge belongs to the band above it. The map and the slider have one top band, for every fish from 450 g up.

**Only new growth earns feed,** on both sides of every comparison. That's a day's gain above the heaviest that the cage's fish have yet been, on any earlier day, chosen or not, times the fish that count as growth. A loss takes nothing away. The totals, the curves, the map and "Feed per kg" still believe a lighter sample. A sample that's heavy by chance still flatters its cage.

**"Where matched", "Others" and the sheet's sentence that compares them divide by the matched days' new growth.** With none, "Where matched" is ∞ if the cage was fed, and "Others" is a dash. Where that growth differs from those days' plain growth, a judged cage's sheet says that a sample was lighter than an earlier weight, and that lost and regained weight are left out.

**A cage with under 21 measured days in all is too new,** whatever is chosen. It serves in no yardstick, takes no part in setting aside, isn't named as wasteful, and counts in no feed's gap. So "the other cages" and "all the cages" below leave it out. It's still listed, and counts in the totals, the map, the curves and the feeds' ratios.

**Wasteful cages are set aside from the yardstick.** To judge a cage:

1. The other cages are ranked among themselves on the chosen days, each against all the rest of them. The cage being judged takes no part.
2. If the first of them is 10% or more over, or at +∞, it's set aside, and those that remain are ranked again, until that isn't so. Ties go as in the ranking. A cage that can't be ranked stays.
3. In each square, the yardstick is the remaining cages' total feed over their total new growth, and the part for deaths comes from the same cages. Where they have under 7 days or no new growth, all the other cages serve, on those same terms. So setting aside costs no cage a matched day, but a wasteful cage can still flatter others in such a square.

A judged cage's sheet names those that were set aside for it.

**For the feeds,** steps 1 and 2 are done once, with all the cages, at the chosen sizes and temperatures and on any feed. The feeds are compared on the remaining cages' days alone, with no falling back. The ratio on a feed's button counts every cage, even one that's too new.

**A feed is compared only where it was given alone.** A *stretch* runs from one weighing to the next, and stocking counts as a weighing. A feed's gap, and its part in the other feeds' yardstick, come from the stretches in which it was the only feed given. Their unfed days count for it, whatever their rows name. A stretch with several feeds counts for none, even if just one feed's days are chosen, and so does a stretch with no feed given. If any have several, a line under the feeds counts their measured days across the farm, whatever is chosen. A feed's ratio and price, and what clicking it chooses, go by the name in each row.

**A short record needs a wider gap.** It takes 21 matched days to be ranked. With under 180, a cage or a feed is blamed from 10% over, and is thrifty from 10% under. With 180 or more, it's 5%. The order goes by gap either way. Where a gap of 5% or more is "In line", the sheet says that its days are too few to be sure.

**Deaths since a cage's latest weighing aren't counted, and the page says so.** Its sheet gives their number, and says that the feed that the dead ate covers only those that died by that weighing. If they're 5% or more of the fish that it had after that day, or of those stocked if it has no sample, a line under the ranking names it too, whatever is chosen. That line goes in name order, with each cage's number, and each name opens its sheet.

## The rules

A *logbook* is one cage's records. Its days are *measured* up to its latest weighing, and *projected* after that. A *square* is one band of temperature and one of size, and a day is *matched* if its square has a yardstick. A cage's *expected feed* is what the yardstick would have used for the same new growth, and its *extra feed* is what it used beyond that on its matched days.

**The proofs cover the calculations, and not the page.** That the page hands them the right records, and shows their answers correctly, is only tested. So are the invented records.

| Rule | Proved | Only tested |
|-|-|-|
| Fish stocked equal those alive, dead and harvested. | It holds for every logbook, whose totals are those of its days. A day is refused just when it takes out more fish than the cage has. Each day's feed goes to the fish that haven't yet died or been harvested. | |
| A combined ratio is total feed over total growth. | The chosen days are just those at the chosen sizes and temperatures, and on the chosen feed. A cage's or a feed's totals add up its chosen, measured days. A ratio is feed over growth, rounded down, or ∞ if the feed grew nothing. A combined ratio lies between those of its two parts, if both grew. | What a drag, a slider or a click chooses. |
| Harvested fish count as growth. | A cage's measured growth is what its live fish had gained by the latest weighing, plus what each fish harvested by then had gained when it left. A measured day's growth is one fish's gain, times the fish that don't die by that weighing. | |
| No gram of a fish's weight earns feed twice. | A measured day's new growth counts only weight that the fish had on no earlier day. Both sides of a comparison earn feed on new growth alone. | |
| Feed spent on fish that died is kept apart. | Fish that die by the latest weighing are charged their share of each day's feed, to the nearest gram. Harvested fish never are. Later deaths aren't counted, even if they empty the cage. | |
| Deaths that aren't counted are told of. | A cage's late deaths are all of its dead but those on measured days. It's picked for the line under the ranking just when it has some, and they're 5% or more of the fish that it had after its latest weighing. | That the line and the sheet show them. |
| Days after the latest weighing are projected, and aren't ranked. | A day is projected just when there's no weighing on or after it. No projected day reaches either side of a comparison. Nothing that's written on one changes a measured day, the ranking, or a feed's ratio or gap. It does count in a feed's mean price. | That the map and a sheet's total leave them out, and that the charts mark them. |
| Growth between weighings follows warmth. | Only the ends: fish start at their stocking weight, and the estimate is the sample's weight at every weighing. They weigh each morning what they did the evening before. Weighing today adds that sample, and changes nothing else in the logbook. | That the curve between weighings follows warmth, and the projection. Every day's gain and size band rest on that curve. |
| Cages and feeds are compared like for like. | The matched days, the expected feed and its part for deaths are just as "How a cage is judged" says. No cage or feed is part of its own yardstick. Fish under 1,500 g are never matched with any that are 150 g or more heavier or lighter. Against a given yardstick: unmatched days change no gap or verdict; less new growth in the same squares never earns more feed; and feeding at the yardstick's ratio or better in every matched square leaves no extra feed. | That nobody is set aside where the ratios differ only by size and temperature. |
| "Others" is a ratio that the others had. | It and "Where matched" are the expected feed and the cage's own, over the matched days' new growth. It lies between the yardstick's lowest and highest ratio in the squares where the cage had new growth, but for rounding, which can take a gram of feed off each square. | When a sheet tells of a lighter sample. |
| No feed's gap rests on growth that it shared with another. | Each day of a stretch is marked with the one feed that was given in it, or as having had several or none. On both sides, the feeds are compared on just the days that are marked with one feed. Shared stretches do still count towards which cages are set aside. | The line under the feeds. |
| A cage that's too new changes no other cage's gap, and no feed's. | Whatever days it has, or none, the other cages and the feeds have the same matched days and expected feed, and the same cages are set aside. | That adding or removing such a cage, which renumbers the rest, changes nothing either. That it's never ranked itself. |
| Wasteful cages are set aside. | The cages set aside are just those that steps 1 and 2 give, both for a cage and for the feeds. Nothing in a cage's own records changes its yardstick. Setting aside costs no cage a matched day. A feed's ratio still counts every cage. | The names on a sheet. |
| The most wasteful cage comes first. | Each cage is listed once: those at +∞, then the rest by their gaps, and last those with under 21 matched days. A gap is the extra feed over the expected feed, and its two causes add up to it. From 21 matched days, a cage or a feed is blamed just when it's 10% or more over, and is thrifty just when it's 10% or more under. From 180 days, both are 5%. The blame goes to deaths just when they account for over half of the extra feed. | The headline, the words for each verdict, and when a sheet says that its days are too few to be sure. That ties go by name. |
| A file is opened whole, or is refused. | Once a cage's rows have been read and sorted, they're accepted just when it's stocked on its first day and no other, skips and repeats no day, has fish every morning, and never gives up more than it has. Its logbook then has that stocking, and one day for each row, with the row's date and feed type. No row replaces another. The limits of 1 to 24 cages, 6 feeds and 1,100 days are never passed. | Reading and rounding the cells, and that every row and each of its numbers reaches the logbook. That a good file isn't refused, the messages, and that a refusal leaves the page as it was. That no file stops the page. |
| Saved records open with the same figures. | | All of it, in any order of rows and with awkward names. |
| Prices are each day's own. | A day's cost is its feed times its price. A feed's mean price is its total cost over its total weight, to the nearest cent, or none if none of it was given. | What extra feed costs, which is every amount in euros in the headline, the ranking and a sheet. |
| An empty cage is never overdue. | A cage is overdue just when it has fish, and has gone 60 days since its latest sample, or since it was stocked. | That those days run to the file's latest date. |
| Striking out changes nothing in the records but samples. | A cage loses just the samples that are struck out for it on that farm, and its list has just those, oldest first. No day's feed, price, temperature, deaths or harvest changes, and nor does the stocking or the head count. But without a cage's latest sample, its last days are projected, so their feed leaves the totals. | That a button strikes out its own row's sample. The line under the ranking, the focus, today's sample, and what's saved. |
| Putting back every sample gives the figures from before. | Striking out and putting back each affect just that sample, and their order makes no difference. With none struck out, a farm's logbooks are exactly as recorded. | That the page then shows what it did before. |
| Each farm has its own struck-out samples. | Clearing your farm's clears all of them, and none of an invented farm's. They're never cleared unless a file has been read without being refused, or you've said yes to forgetting. | That opening and forgetting do clear them, and that a reload doesn't. What two tabs show. |
| A blamed cage's curve has its name. | Each blamed curve is given a place for its name. | That the names are drawn, and don't overlap. |
| Your records stay with you. | "Forget my records" removes them only after a yes. The build also checks that the page makes no HTTP requests of its own. | Keeping them, and what two tabs show. Replacing them with another file, which doesn't ask first. |

It isn't proved that every number stays small enough to calculate with, or that every count, feed and weight is in range. Where there's no proof, that's checked as the page runs, and a bad number stops the calculation. Tests open files with the most extreme numbers and dates that the limits allow.

Page tests read back the figures, bars and curves, and compare them with a separate, plain model in site/src/model.tests. The ranking, the cages set aside and the feeds are also compared with that model on generated farms, which have lighter samples, unfed days, feeds that change between weighings and emptied cages.

**A blamed cage may be innocent.** Tests check that on farms 1 to 20 the ranking finds each planted trouble and, with nothing brushed, blames no well-run cage. But 27 of the first 200 farms do blame one, at up to +7.8%. REVIEWS.md lists other cases where the rules can mislead.

## What the brief left open

- **Warmth** is degrees above 10 °C, added up by day, and the cube root of a fish's weight rises in step with it. A projection carries on the latest stretch's rate, and never falls. It stops at 5,000 g, the heaviest that a sample may be, since a sharp rise in a few cold days would otherwise run away. A cage with no sample stays at its stocking weight.
- **Growth leaves out fish that died** by the latest weighing. They're taken to have eaten an equal share each day until then. A later death counts once the cage is next weighed, so it never counts in a cage that's emptied first.
- **Similar** means in the same square, as "How a cage is judged" says. A brush snaps to the map's bands.
- **A day with no yardstick** counts in its cage's plain ratio, but not in its gap, and the sheet says how many there are.
- **Feed that bought no new growth is all extra,** in a square that has a yardstick. A cage that was fed on its matched days and has no expected feed at all, as when every fish died by its latest weighing, comes first with a gap of +∞ and a full bar.
- **Ties** in the ranking go by name, except that at +∞ the cage that was given more feed on the chosen days comes first.
- **A gap is a lead, and not a verdict.** A narrow selection rests on few samples. An older cage has had longer to lose fish.

## What the ticket on records left open

- **Your farm is at `?farm=mine`,** and the plain address is still farm 1. The browser keeps one file for all its tabs. If a new one can't be kept, the old one is removed too, so that a reload doesn't bring it back. Going to your farm or away from it clears what's chosen.
- **A number** is digits, with at most one decimal mark between them, and its limits apply once it's rounded. A count of fish has no mark. Every row needs a price and a feed's name, even with no feed given.
- **A row has as many cells as the header,** since a stray separator would shift the rest. Columns' names are in lower case, and each comes once. Lines are counted as in a text editor, blank ones and all.
- **Names** that differ in case or accents are different names. A saved name that a spreadsheet would run, such as =A1, gets a ' before it, which is dropped when it's opened. A saved file begins with a byte order mark, for Excel.
- **A file over 50 MB, or a row of over 16,384 cells, is refused,** so that it can't stop the page. The largest farm takes about 3 MB.
- **A cage is overdue** from 60 days. With no sample, those count from the morning that it was stocked.

## What the ticket on striking out left open

- **"Save records" leaves a struck-out sample's cell blank,** since saved records must open with the same figures. So it can't be put back from that file. The sheet says that saving leaves it out.
- **A struck-out sample counts as never taken.** If it was the cage's latest, the days since the one before are projected and aren't ranked, and the cage may be overdue.
- **A sample weighed today can be struck out too.** The cage can't then be weighed again until "Undo the weighing", which removes the sample and forgets that it was struck out. The projection that today's sample is compared with leaves out struck-out samples.

## What the ticket on unsupported answers left open

- **Only a judged cage's sheet tells of a lighter sample,** since an unranked cage has no comparison to leave weight out of. Nor does a sheet tell of one whose loss was all regained on the matched days by the same fish, since the two kinds of growth are then equal.
- **A cage with no new growth is told just that.** Its sheet gives no figure for the others, as "Others" has none.
- **The line under the feeds counts every cage's days,** even those of one that's too new or set aside.
- **A struck-out sample counts as never taken here too.** It can join two feeds' stretches into one, make its cage too new, or leave deaths uncounted.

## The code

In site/src, the rules have no vars or views. They run from `logbook` through `growth`, `diets`, `ledger`, `conditions` and `comparison` to `ranking`, and `invent` makes the invented records. A file goes through `cells`, `rows` and `records`, and `strikes` takes the struck-out samples out of a farm. `yardstick` isn't built: it says what like for like and setting aside mean, for the claims to hold that code to. The page's state is in `my_farm`, `kept_strikes`, `books`, `choices` and `findings`, and `app` puts the views together.

The page uses Stet's look, data tables, range sliders, tabs, sheet, confirm dialog, file button and icons. Stet has no chart part here, so the charts are drawn by hand. It leaves out the tooltips, which belong to an element and so can't follow the pointer along a timeline, and shows a line of text above that chart instead. It also leaves out the toasts: why a file was refused has to stay while the file is mended, and go when it opens, so that's an alert at the top.
