# Reviews

## 9 January 2027, at 7502522

I found one small bug, and no figure that breaks README.md's rules. "The June file" is the one in TICKET.md.

**What I tried,** on the built page in Chromium:

- Fifty random files with deaths, harvests, light samples and unfed days, against a model written for this review. About 2,000 gaps, with the cages' ratios, costs and verdicts, all agreed: as opened, brushed, on one feed, with samples struck out, and after a reload. Putting back gave the figures from before, and so did saving and reopening.
- Files with other line ends, encodings, separators and dates, with quotes in notes, doubled, joined or cut short, with awkward names, with a million blank rows, and the largest farm with long notes, which opened in under 3 s.
- Double clicks and taps, a phone's screen, the focus on closing a sheet, a drag that leaves the map, Back and Forward, two tabs, and farms 1 to 200. I couldn't fill the real browser's storage, and only ran the project's own two tests of a file that can't be kept.

### Bug

1. **A file with old Mac line ends that isn't UTF-8 is refused at the wrong line.** It's minor, since the rest of the message says what to do.
   - Input: the June file with a lone CR after each line, and Νότος written in a Greek code page (bytes CD FC F4 EF F2).
   - Right answer: "Line 62", the first with that name. README.md says that the message gives the line, counted as in a text editor. The page does say 62 for these bytes with CRLF, and for a bad cell on that line with lone CRs.
   - What it did: "Line 1: it isn't UTF-8 text."

### For the owner to decide

Each of these follows the rules as they're written, and could still mislead or hurt a user. The worst comes first.

1. **A cage whose fish all die can be "In line".** Deaths count only once the cage is next weighed, and an empty cage has nothing to weigh. Give K2 and K10 200 kg a day and 140 g on 30 June, and K2 170 g on 30 July. Let all 100,000 of K10's fish die on 15 July. K10 is "In line" at −1.0%, no cage "stands out", and its sheet says that the fish that died "ate 0 kg of this feed". With a sample made up for 15 July, it's first at +∞ and €13,500. Likewise, feed between the last sample and a final harvest is never ranked. Should emptying a cage settle its days?
2. **Unfed days get growth, since that goes by warmth alone.** Every row needs a feed's name. Take three like cages on Alfa, and write "none" with 0 kg for every seventh day: Alfa, the only real feed, is at +∞. Or take two like cages, and stop feeding one for its last seven days: the other is blamed at +30.4%, if both reach 140 g.
3. **A feed that's bad in every cage that gets it has no gap.** With two cages on 200 kg of Alfa and two on 260 kg of Beta, Beta's cages are blamed at +30.0% and set aside. Both feeds' gaps are then a dash, with no reason given.
4. **A mistyped stocking weight upsets the ranking, and can't be struck out.** With 11 g for Νότος's 110 g in the June file, K2 and K10 are blamed at +76.8%, and Νότος is unranked.
5. **A cage's last rows can be lost with no warning.** Sort the June file by date, add a column of notes, and type a ditto mark (") in the last two rows. CSV reads those as one note over two lines, so Νότος loses its last row and its sample, and no cage "stands out". A spreadsheet wouldn't write that, but a text editor would. A file that's cut short in its last cell opens too, with 14 g for 140 g.
6. **Saving can lose a sample for good.** "Save records" offers the opened file's own name, and leaves a struck-out sample blank. Opening the saved file replaces the browser's copy, which still had it.
7. **A thousands point in a file with commas is read as decimals.** Write 1.200 for Νότος's 1,200 kg, and 800 for the others: Νότος is at −99.8%, and they're at +66566.6%.
8. **27 of the first 200 invented farms blame a cage that has no planted trouble,** at +5.1% to +7.8%. Farm 61's B5 has "Poor growth", "worth €7,700". The tests cover farms 1 to 20, and the first such farm is 26. Is 5% too narrow for a long record?
