# Feed Into Fish

Feed is a sea bass farm's biggest expense, and this page shows which cages waste it. It works out the feed that each cage used for a kilogram of growth, and compares that with other cages at the same fish size and water temperature. You can try it on invented farms, or open your own records. It runs in the browser, with no server, and is written in Stet, whose pages are experimental.

## Find the wasteful cages

With Stet and Node 22.15 or later, run this in the project's folder, and open http://127.0.0.1:8080.

    stet run --watch

The page opens on invented farm 1. An address such as `?farm=7` always gives the same farm.

1. **Read the ranking.** A cage's *gap* is how much more feed it used than the others would have. A1 is first at +25.7%, because it fed fish that later died. B3, B6 and B2 follow, for poor growth.
2. **Choose some days.** Drag over the map of temperature and size, or along an axis, or use the sliders. You can also click a feed. The ranking and the growth curves follow. Move the water slider's upper end to 18 °C, and B2 comes first at +72.1%.
3. **Open a cage.** Press "Show all", and click A4. Its *sheet* has its head count, its weighings and a timeline, where the pointer or a slider reads out one day. Press "Weigh a sample today", and A4 goes to the top at +30.4%.
4. **Check yourself.** Five cages of each invented farm have a planted trouble, which the foot of the page reveals.

## Open your own records

Press "Open records", and choose [examples/june.csv](examples/june.csv). It has a row for each cage and day, and begins like this:

    date,cage,feed,stocked,stocked_g,celsius,feed_kg,eur_per_kg,died,harvested,sample_g
    2026-06-01,K2,Alfa,100000,110,20,200,1.50,,,
    2026-06-02,K2,Alfa,,,20,200,1.50,,,

Its three cages each grow 100,000 fish from 110 g to 140 g in June. K2 and K10 get 200 kg of feed a day, and Νότος gets 300 kg. The page says "1 cage used 3.0 t of extra feed, worth about €4,800", and ranks them like this. "Others" is the feed that the other cages needed for a kilogram.

| Cage | Feed per kg | Others | Gap | Cost |
|-|-|-|-|-|
| Νότος | 3.00 | 2.00 | +50.0% | +€4,800 |
| K2 | 2.00 | 2.00 | 0.0% | €0 |
| K10 | 2.00 | 2.00 | 0.0% | €0 |

### The file

The file is CSV in UTF-8. Its header names each of these columns once, in lower case, and every row has as many cells as the header. Rows and columns come in any order. Other columns, blank rows and spaces around a cell are ignored.

| Column | What it holds |
|-|-|
| date | 2026-06-30 or 30/6/2026 |
| cage, feed | A name of 1 to 20 characters, in which case and accents matter |
| stocked | Fish put in that morning, 1 to 2,000,000 |
| stocked_g | Their mean weight, 0.1 to 5,000 |
| celsius | 0 to 40, rounded to one decimal |
| feed_kg | 0 to 20,000 |
| eur_per_kg | That day's price, 0 to 20, rounded to two decimals |
| died, harvested | Whole fish, or blank for 0 |
| sample_g | That evening's mean weight, 0.1 to 5,000, or blank |

- A number is digits, with at most one decimal mark between them, and no thousands separator. A count of fish has no mark. Weights and feed are rounded to three decimals, a half always goes up, and the limits apply after rounding.
- If semicolons split the header, they split every row, and decimals take a comma.
- Every row needs a feed's name and a price, even if no feed was given.
- Both stocking cells are filled on a cage's first day, and on no other. So a restocked cage needs a new name, and fish can't move between cages.
- A cage can't skip or repeat a day, give up more fish than it has, or go on once it's empty.
- A file has 1 to 24 cages and at most 6 feeds, and spans at most 1,100 days. It may take 50 MB, where the largest farm needs about 3, and a row may have 16,384 cells.

A file that breaks any of this is refused whole, and changes nothing. The message gives the line, as a text editor counts it, or a skipped day's cage and date.

### Keeping and saving

Your file is sent nowhere. The browser keeps one file for all its tabs, and opening another replaces it. If it can't keep the new one, the page says so and removes the old one too. "Forget my records" asks first, removes the file, and shows farm 1.

Your farm is at `?farm=mine`, where "My farm" leads. Opening a file, or going to your farm or away from it, clears what's chosen. It has no planted troubles, and no "Weigh a sample today". Its cages and feeds go in name order, with K2 before K10.

"Save records" downloads every day of the farm on show, under any choice of days, and the file opens with the same figures. So an invented farm gives you a file to copy. The file begins with a byte order mark, for Excel. A name that a spreadsheet would run, such as =A1, gets a ' before it, which is dropped on opening.

## The rules

### Weight and growth

A *weighing* is a sample or the stocking, and a *stretch* runs from one weighing to the next. A cage's days are *measured* up to its latest weighing, and *projected* after that. Projected days are marked, and stay out of every ratio and gap.

- **Weight follows warmth,** which is degrees above 10 °C, added up by day. Within a stretch, the cube root of a fish's weight rises in step with it.
- **A projection** carries on the latest stretch's rate up to the cage's last row. It never falls, and stops at 5,000 g. A cage with no sample stays at its stocking weight.
- **Fish stocked equal those alive, dead and harvested.** Harvested fish count as growth, and fish that died by the latest weighing don't. Those are charged an equal share of each day's feed until they died.
- **A ratio is total feed over total growth,** and is ∞ if the feed grew nothing. The totals, the map, the curves and "Feed per kg" believe a lighter sample.
- **Only new growth earns feed,** on both sides of a comparison. *New growth* is a day's gain above the heaviest that the cage's fish have been on any earlier day, chosen or not, times the fish that count as growth. A loss takes nothing away.

### Comparing like with like

The map's *squares* are 2 °C wide and 50 g high, and a drag snaps to them. Its outer bands are open, so its top row has every fish from 450 g up. Days are compared within *brackets*, which are the same, except that the top row is split at 600 g, and at every 100 g up to 1,500 g. A day goes by its morning's weight, and an edge belongs to the band above it.

A cage's *yardstick* in a bracket is the other cages' feed over their new growth on the chosen days. It takes 7 days and some new growth to make one, and a day is *matched* if its bracket has one. Unmatched days count in a cage's ratio but not in its gap, and its sheet counts them.

**A cage with under 21 measured days in all is too new,** whatever is chosen. It serves in no yardstick, takes no part in setting aside, isn't named as wasteful, and counts in no feed's gap. It's still listed, and counts in the totals, the map, the curves and the feeds' ratios.

### The ranking

A cage's *expected feed* is what the yardstick would have used for its new growth, and its *extra feed* is what it used beyond that on its matched days. So feed that bought no new growth is all extra. The gap is extra feed over expected feed, and is split into poor growth and feed for fish that died. Costs use each day's price.

- **It takes 21 matched days to be ranked.** The highest gap comes first, ties go by name, and unranked cages come last. A cage that was fed and has no expected feed comes before them all, at +∞ with a full bar. Of two such cages, the one that was given more feed on the chosen days is first.
- **A cage is *blamed* from 10% over, and is thrifty from 10% under.** With 180 matched days or more, both are 5%. Where a gap of 5% or more is "In line", the sheet says that its days are too few to be sure. Deaths get the blame if they account for over half of the extra feed. A blamed cage's curve always has its name.
- **"Where matched" and "Others"** are the cage's own feed and its expected feed, over the matched days' new growth. With no new growth, "Where matched" is ∞ if the cage was fed, "Others" is a dash, and the sheet gives no figure for the others.
- **A ranked cage's sheet tells of a lighter sample** if the matched days' new growth differs from their plain growth. It doesn't if the same fish regained all of the loss on those days.

### Setting wasteful cages aside

A wasteful cage would flatter the rest, so each cage's yardstick is made in three steps. A ranked cage's sheet names those that were set aside for it.

1. The other cages are ranked among themselves on the chosen days, each against all the rest. The cage being judged takes no part.
2. If the first is 10% or more over, or at +∞, it's set aside, and those that remain are ranked again, until that isn't so. A cage that can't be ranked stays.
3. The remaining cages make the yardstick, and its part for deaths. In a bracket where they can't make one, those that were set aside serve too.

### The feeds

A feed's ratio and price, and what clicking it chooses, go by the name in each row of every cage. Its price is the mean by weight over all days, projected ones too, or a dash if none was given.

A feed's gap is judged as a cage's is, against the other feeds. Steps 1 and 2 are done once for the whole farm, at the chosen sizes and temperatures and on any feed. Cages that are set aside then never count in a feed's gap.

**A feed is compared only on the stretches in which it alone was given.** Their unfed days count for it, whatever their rows name. A stretch with several feeds counts for none, even if just one feed's days are chosen, and nor does an unfed stretch. If any have several, a line under the feeds counts their measured days in every cage, even one that's too new or set aside, whatever is chosen.

### Samples

- **Deaths since a cage's latest weighing aren't counted** until it's next weighed. Its sheet gives their number, and says that the feed that the dead ate leaves them out. If they're 5% or more of the fish that it had after that day, or of those stocked if it has no sample, a line under the ranking names the cage and that number, whatever is chosen.
- **A cage with fish is overdue** 60 days after its latest sample, or after the morning that it was stocked. Those days run to the farm's latest date.
- **"Weigh a sample today"** turns an invented cage's projected days into measured ones, until you undo it. A saved file has that sample.
- **Any sample can be struck out** in a sheet's table, but the stocking weight can't. It then counts as never taken, in every rule here and in the projection that today's sample is compared with. Its row joins the next, its dot leaves the timeline, and a saved file leaves its cell blank, as the sheet says. Nothing else in the records changes, what's chosen stays chosen, and the sheet stays open.
- **The sheet lists its struck-out samples,** oldest first. They can be put back in any order, and putting them all back gives exactly the figures from before. A line under the ranking counts them, and names their cages.
- **Today's sample can be struck out too.** The cage can't then be weighed again until "Undo the weighing", which removes the sample and forgets that it was struck out.
- **The browser keeps weighed and struck-out samples** for each farm separately, and a link doesn't carry them. Opening a file or forgetting your records clears those of your farm alone.

The lines under the ranking name their cages in name order, and each name opens its sheet.

### The keyboard

The keyboard can do all of this. "Weigh a sample today" and Undo hand each other the focus. So do a sample's "Strike out" and "Put back", and the table turns to the page that has its row. "Show all" hands the focus to its panel's heading, and "My farm", "Forget my records" and "Dismiss" hand it to the farm's name. Closing a sheet focuses what opened it, or its cage in the ranking if that has gone.

## What is proved, and what is only tested

    stet prove
    stet test       # some of the tests need Chromium

**The proofs cover the calculations, and not the page.** That the page hands them the right records, and shows their answers correctly, is only tested. So are the invented farms, the keyboard, saving, and what the browser keeps.

| Subject | Proved, for every input | Only tested |
|-|-|-|
| Fish | The head count adds up, and a day is refused just when it takes out more fish than the cage has. | |
| Weight | Fish start at their stocking weight, and have the sample's weight at every weighing. Weighing today changes nothing else in the records. | The curve between weighings and the projection are only tested, though every day's gain and size rest on them. |
| Growth and ratios | Growth, new growth, the dead fish's feed and the ratios follow their rules, on just the chosen, measured days. No gram earns feed twice. | Tests check what a drag, a slider or a click chooses. |
| Projected days | Nothing written on one changes a measured day, the ranking, or a feed's ratio or gap. | Tests check that the map and a sheet's total leave them out. |
| Comparing | Matched days and expected feed follow their rules. No cage or feed is in its own yardstick. Fish under 1,500 g are never matched with any that differ by 150 g or more. Against a given yardstick, unmatched days change no gap, less new growth never earns more feed, and feeding at its ratio or better leaves no extra feed. | Tests check that size and temperature alone get nobody set aside. |
| New cages | Whatever days a too-new cage has, the other cages' gaps, the feeds' gaps and those set aside are the same. | Tests check that adding or removing one changes nothing either, and that it's never ranked. |
| The ranking | Each cage is listed once, in order, and its gap and verdict follow their rules. "Others" lies among the yardstick's own ratios, but for a gram of feed in each bracket. Each blamed curve gets a place for its name. | Tests check ties, the headline, a sheet's sentences, and that the names don't overlap. |
| Setting aside | Just the cages that steps 1 and 2 give are set aside. A cage's own records never change its yardstick, and setting aside costs it no matched day. | |
| Feeds and prices | A feed is compared just on the stretches that it had alone. Its ratio counts every cage. Its mean price and each day's cost are right. | Tests check the line under the feeds, and what extra feed costs in euros. |
| Samples | Uncounted deaths, their 5% and being overdue follow their rules. Striking out removes just that sample, in any order, and putting all back restores the records. | Tests check that a button strikes out its own row's sample, and that overdue days run to the latest date. |
| Files | Once a cage's rows are read and sorted, they're accepted just when their stocking, days and fish keep the rules, and each becomes one day. The limits on cages, feeds and days are never passed. | Tests check reading and rounding the cells, that every row arrives, that a good file opens, the messages, and that a refusal changes nothing. |
| Your records | They're forgotten only after a yes. Your farm's struck-out samples are cleared only after that yes or a file that wasn't refused, and that clears no other farm's. The build also checks that the page makes no HTTP requests. | Tests check that opening and forgetting do clear them, and what two tabs show. |

It isn't proved that every number stays in range. That's checked as the page runs, and a bad number stops the calculation. Tests open files with the most extreme numbers and dates that the limits allow.

Tests also compare the page, and the rules on rough generated farms, with a separate, plain model. On invented farms 1 to 20, they check that each planted trouble is found and that, with nothing chosen, no well-run cage is blamed.

## Known limits

A gap is a lead, and not a verdict, since a narrow choice of days rests on few samples. The first three of these are small bugs, and the rest follow from the rules.

- A file that isn't UTF-8 and has old Mac line ends is always refused at "Line 1".
- The feed that a wholly unfed cage saved is "worth €0".
- On a phone, the timeline's "Projected" label is cut off for a cage with no sample.
- An innocent cage can be blamed. That happens on 27 of the first 200 invented farms, at up to +7.8%.
- An older cage has had longer to lose fish, so it can be blamed for an ordinary death rate.
- A cage that's emptied after its last sample never has those days ranked, so one whose fish all died can be "In line".
- Unfed days get growth, since that goes by warmth. A cage that skips a week's feed can get a like one blamed.
- A sample that's heavy by chance flatters its cage and can get the rest blamed, even after a later sample corrects it.
- A mistyped stocking weight upsets the ranking, and has to be mended in the file.
- A feed that's bad in every cage that gets it has no gap, since those cages are set aside, and the page doesn't say why.
- Stretches with several feeds count towards setting cages aside, and can affect a feed's gap that way.
- In a bracket where cages that were set aside serve, they can still flatter the others.
- A sheet's "No other cage was enough like it" also covers days that only a too-new cage shared.
- In a file with commas, 1.200 is read as 1.2 and not as 1,200.
- A ditto mark (") in two rows' notes joins those rows, which can lose a cage's last row. A file that's cut short in its last cell also opens with no warning.
- "Save records" offers your file's own name, so saving over it can lose a struck-out sample for good.
- If the browser couldn't keep your records, leaving the page and coming Back loses them with no message. With kept records, that trip clears what's chosen and closes the sheet.

## The code

Everything is in site/src. The rules have no vars or views, so that their claims can be proved.

| Job | Where it's done |
|-|-|
| Records | A `farm` has a `logbook` for each cage. `invent` makes up the invented cages, and a file goes through `cells`, `rows` and `records`. `strikes` takes out the struck-out samples. |
| Days | `stretches` cuts a logbook at its weighings, for `growth` and `diets`. `ledger` then gives each day its `tally` of feed and growth, and `stretch_totals` adds those up for a sheet. |
| Comparing | `conditions` has the squares, the brackets and the choice of days. `comparison` works out a gap, and `setting_aside` picks the cages that serve. `ranking` and `feed_comparison` use both. |
| Proofs | `yardstick` defines the comparison for the claims, and isn't built. Its lemmas are in proofs/, with the proofs that some records have no effect on a gap. |
| The page's state | `on_show` chooses the farm, and says what it can do. `my_farm`, `todays_samples` and `kept_strikes` hold what the browser keeps. `books` has the resulting records, `choices` what's chosen, and `findings` the answers. |
| Views | `app` puts them together. `league` draws the ranking, and `cage_sheet` draws a sheet. |
| Tests | They sit beside the code, with shared helpers in helpers/. model.tests is the plain model. It and the spec functions must stay separate from the code that they check. |

The page uses Stet's look, data tables, range sliders, tabs, sheet, confirm dialog, file button and icons. Stet has no chart part here, so the charts are drawn by hand. The page leaves out Stet's tooltips, which can't follow the pointer along a timeline. It also leaves out the toasts, since the reason for a refusal has to stay while the file is mended.
