# Reviews

The owner has since changed the rules behind the first review's question 1, the feeds in its question 2, and the second review's questions 1, 2, 5 and 6, as README.md says. The other rules that they question stand. The three bugs are still open.

## 9 January 2027, at 7502522

I found one small bug, and no figure that breaks README.md's rules. "The June file" is the one in TICKET.md.

**What I tried,** on the built page in Chromium:

- Fifty random files with deaths, harvests, light samples and unfed days, against a model written for this review. About 2,000 gaps, with the cages' ratios, costs and verdicts, all agreed: as opened, brushed, on one feed, with samples struck out, and after a reload. Putting back gave the figures from before, and so did saving and reopening.
- Files with other line ends, encodings, separators and dates, with quotes in notes, doubled, joined or cut short, with awkward names, with a million blank rows, and the largest farm with long notes, which opened in under 3 s.
- Double clicks and taps, a phone's screen, the focus on closing a sheet, a drag that leaves the map, Back and Forward, two tabs, and farms 1 to 200. I couldn't fill the real browser's storage, and only ran the project's own two tests of a file that can't be kept.

### Bug

1. **A file with old Mac line ends that isn't UTF-8 is refused at the wrong line.** It's minor, since the rest of the message says what to do.
   - Input: the June file with a lone CR after each line, and Νότος written in a Greek code page (bytes CD FC F4 EF F2).
   - Right answer: "Line 62", the first with that name. README.md says that the message gives the line, counted as in a text editor. The page does say 62 for these bytes with CRLF, and for a bad cell on that line with lone CRs.
   - What it did: "Line 1: it isn't UTF-8 text."

### For the owner to decide

Each of these follows the rules as they're written, and could still mislead or hurt a user. The worst comes first.

1. **A cage whose fish all die can be "In line".** Deaths count only once the cage is next weighed, and an empty cage has nothing to weigh. Give K2 and K10 200 kg a day and 140 g on 30 June, and K2 170 g on 30 July. Let all 100,000 of K10's fish die on 15 July. K10 is "In line" at −1.0%, no cage "stands out", and its sheet says that the fish that died "ate 0 kg of this feed". With a sample made up for 15 July, it's first at +∞ and €13,500. Likewise, feed between the last sample and a final harvest is never ranked. Should emptying a cage settle its days?
2. **Unfed days get growth, since that goes by warmth alone.** Every row needs a feed's name. Take three like cages on Alfa, and write "none" with 0 kg for every seventh day: Alfa, the only real feed, is at +∞. Or take two like cages, and stop feeding one for its last seven days: the other is blamed at +30.4%, if both reach 140 g.
3. **A feed that's bad in every cage that gets it has no gap.** With two cages on 200 kg of Alfa and two on 260 kg of Beta, Beta's cages are blamed at +30.0% and set aside. Both feeds' gaps are then a dash, with no reason given.
4. **A mistyped stocking weight upsets the ranking, and can't be struck out.** With 11 g for Νότος's 110 g in the June file, K2 and K10 are blamed at +76.8%, and Νότος is unranked.
5. **A cage's last rows can be lost with no warning.** Sort the June file by date, add a column of notes, and type a ditto mark (") in the last two rows. CSV reads those as one note over two lines, so Νότος loses its last row and its sample, and no cage "stands out". A spreadsheet wouldn't write that, but a text editor would. A file that's cut short in its last cell opens too, with 14 g for 140 g.
6. **Saving can lose a sample for good.** "Save records" offers the opened file's own name, and leaves a struck-out sample blank. Opening the saved file replaces the browser's copy, which still had it.
7. **A thousands point in a file with commas is read as decimals.** Write 1.200 for Νότος's 1,200 kg, and 800 for the others: Νότος is at −99.8%, and they're at +66566.6%.
8. **27 of the first 200 invented farms blame a cage that has no planted trouble,** at +5.1% to +7.8%. Farm 61's B5 has "Poor growth", "worth €7,700". The tests cover farms 1 to 20, and the first such farm is 26. Is 5% too narrow for a long record?

## 9 January 2027, a second look, at 348b4b0

I found two small bugs, and neither changes a gap or a verdict. The code is as it was for the review above, so its findings stand.

**What I tried,** on the built page in Chromium, where that review didn't look:

- Real storage that's full or blocked, a restart of the browser, a frozen tab, leaving the page and coming Back, and another tab opening a smaller file under an open sheet.
- Sorting 24 cages by every column, both ways. The sliders and the map by mouse and touch, the sliders' keys, the timeline's readout, and striking out on a table's second page.
- The curves' names in 480 charts, 360 to 1,400 px wide. Every blamed cage had its name, and one pair touched. The ranking from 320 px, where its gaps need a scroll sideways.
- Farms 1 to 200 for missed troubles. All 1,000 were found, with the right cause, once brushed or weighed.
- Odd numbers, dates and addresses, rows of 16,384 cells, and the largest farm with each cage fed 15% more than the last. Nothing took over 3 s.
- The gaps that README.md names, which gave most of the questions below.

### Bugs

1. **The feed that an unfed cage saved is "worth €0".** It's minor, since the cage must get no feed on any matched day.
   - Input: the June file, with 0 for all of Νότος's feed_kg and its prices left as they are.
   - Right answer: about €9,600, or no amount. README.md says that costs use each day's price, and those are €1.50 and €1.70. With just 1 kg on 1 June, the page says €9,000.
   - What it did: "That's 6.0 t less, worth €0", and €0 in the ranking.
2. **The timeline's "Projected" label is cut off for a cage with no sample.** It's only cosmetic.
   - Input: a cage with 200 days and no sample. Open its sheet on a phone 360 px wide.
   - Right answer: the whole word, since it's what explains the hatching.
   - What it did: "ojected →", running off the screen's left edge.

### For the owner to decide

These too follow the rules as they're written. The worst comes first.

1. **A cage that's too new to rank can get the good ones blamed.** Add K3 to the June file: 100,000 fish of 110 g stocked on 24 June, at 20 °C on 200 kg of Alfa a day, and 120 g on 30 June. K3 has "Too little to compare", yet K2 and K10 go from 0.0% to "Poor growth" at +42.8%. Each is set aside for the other, which leaves K3's one week as the whole yardstick. Should a cage that can't be ranked be able to do that?
2. **A sheet can say that the others needed a ratio that none of them had.** In the June file, give Νότος 200 kg a day, 140 g on 28 June, and 114 g on 30 June. It's "In line", and its sheet says "It used 15.00 kg of feed for each kg grown, where the others needed 15.00". Both others needed 2.00. README.md explains how "Others" is divided, but the sheet doesn't, and nothing points to the doubtful sample.
3. **A heavy sample can turn the ranking round, even after a later one corrects it.** In the June file, give Νότος 220 kg a day and an extra sample of 149 g on 25 June. All three still end at 140 g, and Νότος ate 10% more. It's "Thrifty" at −15.3%, and K2 and K10 are blamed at +18.1%. README.md says that such a sample flatters its cage, but not that it blames the rest. Striking it out needs someone to suspect it first.
4. **An older cage is blamed for an ordinary death rate.** Take two cages of 100,000 fish of 110 g, at 20 °C and weighed every 30 days. In both, each fish eats 2 g and gains 1 g a day, and 40 die a day. One has 360 days of records, and the other 90. The older has "Fed fish that died" at +12.6%, "worth €3,000", and the younger is "Thrifty". README.md warns of this, but the page doesn't.
5. **All fish over 450 g count as one size.** Feed three cages by the invented farms' own healthy ratio, 1.2 + 0.0021 × grams. Let two grow from 460 to 520 g in June, and one from 900 to 960 g. The big fish have "Poor growth" at +41.4%. Does the farm raise fish that large?
6. **A change of feed between weighings gives the feeds gaps that no sample supports.** Give three like cages 110 kg of Alfa a day for 30 days and then 150 kg of Beta for 30, at 20 °C, with one sample of 149 g at the end. Alfa is at −18.8% and Beta at +23.2%, though nothing shows which feed grew the fish. Invented farms change feed only at a weighing, but real ones needn't.
7. **Records that couldn't be kept are lost without a reload.** With the browser's storage full, open the June file, go to another page, and press Back. The browser restores the page, but it now shows invented farm 1, with no message. The warning spoke only of a reload. With kept records, the same trip clears what's chosen and closes the sheet, while an invented farm keeps both.
