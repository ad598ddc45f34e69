# Reviews

## 2027-01-09, at d397734

**No bug was found.** The built page was tried in Chromium only.

### What was tried

- About 2,300 random steps through the page's forms, on 173 jobs in feet and meters, with machines heading both ways and work built on nothing. They were new ends, design changes, damage, logs, ticks and card moves, mixed with Undo, Redo and reloads. The cards, machines, refusals, stalls, listed feet and what new ends cut off all matched a separate model that goes a foot at a time.
- Double clicks, double taps and a held Enter. Undo, or another tab's change, in the middle of a drag. New ends from another tab under an open form. Replacing a job twice and getting it back.
- Files that were cut short, empty, doubled, nested or in other encodings. Storage that was really full, blocked, or held a 3 MB unread job. Odd stations and paces, a phone's width, and printing in dark mode.
- With 1,200 cards and 20,000 diary entries, no step took over 1.5 s. The longest road, with six machines at the greatest pace, opened in 5 s.

### For the owner to decide

Each of these was seen, and keeps to README.md's rules, but could hurt a user. The worst is first.

1. **"The first to run out of stakes" overlooks a machine that first waits for the layer below.** Start a job, 0+00 – 100+00. Left subgrade is built to 10+00 and checked to 60+00, with Grader at 10+00 doing 1,000 ft a day. Left base is built to 5+00 and checked to 12+00, with Trimmer at 5+00 doing 600. First stall says that Trimmer runs out of subgrade in 0.8 days, and "Grader is the first to run out of stakes, in 5 days." There are no numbered tasks. But Play ahead has Trimmer out of stakes after 1.3 days, and after one day's log, as offered, First stall says "Trimmer runs out of stakes in 0.3 days". Only a machine's first stop counts as its stall, so this follows the rule, but the sentence tells the crew that it has five days. Should it count later stops, or be worded more narrowly?
2. **Damage from a card's own dialog can hide today's work from a design change.** In the sample, say that Grader 14 has got to 155+00 and isn't logged yet. Report Left subgrade 150+00 – 151+00 damaged from its card, and then issue a design change over 152+00 – 154+00. The form asks about no machine, and says "Flags 0 ft of built work." Log the day then refuses 155+00. README.md gives this limit, but the page doesn't.
3. **Log the day offers a whole day on top of a station that was given earlier that day.** In the sample, report damage to Left subgrade 160+00 – 161+00, and give 153+00 for Grader 14. Log the day then offers 160+00, which would record 1,200 ft in a day for a machine that does 700.
4. **A paver's true station is refused when its trimmer isn't asked about.** Subgrade is all built. Left base is built to 10+00 and Left paving to 9+00, each with a machine there and checked stakes beyond. A design change to just Left paving 11+00 – 20+00 asks only about the paver, and refuses 13+00, though the trimmer laid that base today. The owner has settled this one, and README.md has the way round it.
5. **Built work that's cut off comes back as work to stake.** Change the sample's ends to 120+00 – 180+00, and then back. The list has five lines of "Stake 100+00 – 120+00" over finished road, and Right base's flag has gone, while that card's "Latest changes here" still says "Built". The form did give the built length, but not that some was flagged. Only Undo or a saved copy brings it back, and Undo is lost on a reload or when another tab saves.
6. **The copy and the printout leave out what doesn't fit.** In the sample that's three stretches. The copy has no closing sentence either, so nothing in it says that the day is too short. Work in a lane with no machine, such as the sample's Right paving, isn't listed at all.
7. **A stall after 100 days can be false, with no hint on the page.** On 0+00 – 600+00, with Left subgrade and Left base all checked, the subgrade built to a grader at 10+00, and a trimmer at 0+00, both doing 500 ft a day, First stall says "Trimmer runs out of subgrade in 102 days". It never would.

## 2027-01-09, at 45602b4

**One small bug was found.** This review looked where the one above didn't, again in Chromium only.

### The bug

**A flag can name a revision that the work wasn't built to, if the work was once accepted.**

- **Input.** In the sample, open Right base 112+00 – 118+00, which says "Built to Rev 1", and choose "Accept 600 ft as built". Then issue a design change, Rev 3, over 110+00 – 120+00.
- **The right answer.** All of Right base 110+00 – 120+00 is flagged "Built to Rev 1", as it is if nothing is accepted first. It was all built the day before Rev 2 was issued, and none of it was rebuilt. README.md's rule 7, which it calls proved, is "A flag names the revision that the work was built to", and it gives no exception.
- **What the page did.** 112+00 – 118+00 says "Built to Rev 2", between two cards that say "Built to Rev 1", and still does after a reload. Rev 2 added a turn lane, so whoever judges the new flag is told that the base was built to a drawing with that lane, and it wasn't. The diary has the true story.

The claim on `State.after` holds only "until it's accepted". If the owner wants accepted work to count as built to the newer drawing, then it's rule 7 and the flag's words that are wrong.

### What was tried

- Eight jobs worked from bare road to finished paving, 164 days in all, in feet and meters, with six machines heading up or down station. Each day the list was done through the cards' dialogs, and the log was taken as offered. Every job finished, and every evening's map was just what Play ahead had shown for it.
- Moving cards by the keyboard, by their handles and by a finger. Drags on the map that end in another lane, outside the window or past a zoomed edge. A pinch, a swipe, and the dialog's slider on a card whose ends aren't on stakes.
- The diary's search, filter and sorting, two time zones, and numbers typed in five locales. The key for Undo in the search box and under "Load the sample?". Logging the day while Play ahead runs.
- Saving and opening copies of jobs with odd names, dropping a file on and beside its target, and clearing the site's data under an open tab. Windows from 320 to 1,920 pixels wide, a phone on its side, and printing a zoomed map.
- With 2,400 cards, the page opened in 1.3 s, a design change took 1 s, and Play ahead took 8 s for its usual 7.

### For the owner to decide

Each of these was seen, and could hurt a user, but could fairly be wanted. The worst is first.

1. **Ticking off a printed list can record stakes that nobody set.** Print the sample's list, and tick its six tasks in order. By their turn, the sheet's "Stake 160+00 – 163+50" has become 160+00 – 164+50, and its "Stake 145+00 – 146+00" has become 145+00 – 147+00. So 200 ft that the crew was never sent to ends up Checked, and machines are cleared to cross it. The rows do show the longer ranges, but nothing points out that they grew. The owner has settled that the list refills, but README.md warns only that its numbers change.
2. **On a small screen, a design change can be issued with its cost and its questions out of sight.** In the sample, enter 120+00 – 155+00. In a window of 1280 × 720, "Issue Rev 3" is in view and ready, but every line of the cost has to be scrolled to. At 1366 × 650, so do two of the five machines that it asks about, and at 390 × 664, four. A machine that's missed keeps its old station, so its work today isn't flagged.
3. **A search of the diary misses entries that apply.** Issue a design change over 150+00 – 155+00 with every lane ticked. A search for "Left subgrade" leaves it out, since it reads "All sides and layers", and "152+00" finds nothing. Dates can't be searched, and have no year, so entries a year apart can show the same one.
4. **Clearing the browser's data takes the job from an open tab too.** The tab turns to the sample at once, with no message and no Undo, so there's no last chance to save a copy.
5. **A new job keeps the old one's zoom.** Zoom the sample's map in, and start a job. The map shows only that part of the new road.
