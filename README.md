# Staking Ahead of Graders

A survey crew's board. Its cards are stretches of road that split and merge as work advances, and it shows where the machines will run out of stakes. It's a web page with no server, written in Stet, whose pages are experimental. It has only been tried in Chromium.

    stet run --watch    # serves it at http://127.0.0.1:8080 (needs Node 22.15 or later)
    stet test           # runs the tests, most of the page's in Chromium
    stet prove          # proves the claims

## Using it

It opens on a sample job. **Job** starts your own, in feet or meters, changes its ends, and saves or opens a copy. The job is kept in this browser. Undo goes back 100 changes, and forgets them when you leave the page or another tab saves. If a saved job can't be read, **Save the unread job** downloads exactly its text, for as long as the browser keeps it. The warning goes at the next save, but that item stays. If the browser has kept several, it downloads a file for each.

- **Move a card** through Requested, Staked, Checked and Built by dragging it, or with its arrow. To move just part, open the card or drag along the map.
- **Report damage** and **Design change** take a range, and show what it will cost before you commit to it. On a small screen their buttons stay in view, with the number of machines asked about and the lengths recalled, flagged or sent back. They ask where each machine has got to, if the change would make it run out of stakes sooner, and log those moves first, so today's work is flagged too. It's all one step for Undo. Open a flagged card to accept it as built, or to send it back for rework.
- **Accepted work** keeps the revision that it was built to until it's sent back, so a later flag names that one. Its card says "Accepted, built to Rev 1", which isn't a flag, and merges only with work that's the same in that too. **Work that was accepted on an earlier version of the page** counts as built to its card's revision, so a later flag names too new a drawing. The diary has the true one.
- **First stall** and **Tomorrow's staking** follow every change. The list can be ticked off, copied or printed.
- **Ticking a task** with its button on the list brings no new foot into the numbered tasks until the last is checked, and then the list refills. Undo and Redo of a tick keep to that. **Any other change, or a reload, may refill the list at once,** and so does a tick in another tab. Compare it with your printout before you tick any more.
- **Waiting behind a machine,** beneath the numbered tasks, has the rework and other staking that a machine has already passed. It's copied and printed with them, and takes no room in the crew's day. Choose a line to open its stretch. Work in a lane with no machine is only on the board and the map.
- **Waiting on the layer below** comes after that, and works the same way. It has the rest of what a machine needs within the lead, from the first unbuilt foot ahead of it that has no ground.
- **Play ahead** runs the map forward, with or without tomorrow's list done. Point at a card, or Tab to it, for its stations.
- **Log the day** each evening, which moves the machines and marks what they crossed as built.

## Limits

**Log the day can't cross recalled stakes,** even if the machine got there before they were recalled. So give its true station when Design change or Report damage asks. If you didn't, Undo back to before the change, and enter it again with the station. If Undo no longer reaches it, mark the stretch that the machine crossed as staked and checked, and then log the day. After a design change, that records the work as built to the new revision, with no flag. To flag it, issue another change over just that stretch, and put the true revision in its note, since the flag will name the newer one.

**A card's own dialog doesn't ask where a machine is.** Only Design change and Report damage ask. A card's "Report … damaged" and "Send … back to recheck", and dragging a checked card back, can still stop the evening's log, and a later design change beyond them won't ask about that machine. Log the machine's station before you use them.

**Design change and Report damage don't ask about the machine below.** They choose by stakes alone. So they may ask about a paver and not its trimmer, and then refuse the paver's true station if it's on base that was laid today. The form names that stretch. Cancel, use Log the day for the machines' stations so far, and enter the change again.

**Log the day offers a whole day's work,** even on top of a station that you gave earlier that day with a design change or damage. Correct that machine's station before you log it.

**Built work that's cut off comes back as work to stake,** if the ends are moved out again. Only Undo or a saved copy brings its cards back, and Undo is lost on a reload or when another tab saves.

**The copy and the printout leave out what doesn't fit.** The copy has no closing sentence either, so nothing in it says that the day is too short. Work in a lane with no machine isn't listed at all.

**A stall after 100 days can be false,** with no hint on the page, since the forecast counts on no more of the lower layers' work than that. For the same reason, a machine that waits longer than that for ground isn't named as running out of stakes.

**A search of the diary goes by its words alone.** "Left subgrade" misses an entry for "All sides and layers", and a station misses a range that has it in the middle. Dates can't be searched, and have no year, so entries a year apart can show the same one.

**Clearing the browser's data takes the job from an open tab too.** The tab turns to the sample at once, with no message and no Undo, so save a copy first.

**A very large unread job can stop all saving.** The page keeps a copy of it before it saves anything in its place, and the browser may have no room for that. Each change then warns that it wasn't saved. Use Save the unread job and Save a copy, clear the site's data, and open the copy.

**A new job keeps the old one's zoom,** so the map may show only part of its road.

## Changing the ends

**Change the ends…** in the Job menu moves either end, in or out. It reads the two stations as Start a new job does, in the job's units. The new range has to share some length with the old one, and otherwise the form says why, and nothing changes.

- **Flagged work can't be cut off,** even by a foot. The form names the first such card in the board's order, whole, and says to accept it or send it back first.
- **Road that stays** keeps just what was recorded for it.
- **Road that's added** is Requested on every side and layer, at the job's current revision. That goes for road that was once cut off too, so only Undo brings its cards back.
- **Road that's cut off** goes with its cards, whatever their status, and a card that crosses the new end is shortened. The job keeps its revision even if every card at that revision goes, so no number is issued twice.
- **A machine** that would be off the road moves to the nearer end, and builds nothing.
- **The form** first gives the lengths added and cut off, the stakes (staked or checked) and the built work that would go, each added up over all sides and layers, and each machine that would move.
- **It's one step for Undo,** or none if the ends are the same. The diary keeps all its entries, even for road that has gone, and gains none.
- **The map** then shows the whole road. Undo and Redo leave the zoom alone, as they do for any other step.

## Each layer waits for the one below

A foot **has ground** when the foot directly beneath it is built, flagged or not. Subgrade always has ground.

- **The record.** Marking a stretch built is refused whole if it would build a foot with no ground, and so is sending one back for rework from under built work. The page names the first unbroken stretch in the way, counting up station. Staking and checking are never refused for lack of ground. A saved job with work built on nothing opens unchanged, and Undo can go back to how it was.
- **Logging.** Log the day offers no station beyond the ground as it's logged now. It accepts a move over ground that another move in the same form builds, and so do Design change and Report damage.
- **The forecast.** Each day, every machine works at its pace until it comes to an unbuilt foot that isn't checked or has no ground. What it builds is ground from the next morning, and a machine that's short of ground goes on once it has some. Play ahead follows the same days, and its flags give each machine's next stop. **The forecast counts on at most 100 days of the lower layers' work,** so a stall after that may be one that more days would clear.
- **A stall** is the first time that a machine has to stop. Reaching new ground just as the morning comes isn't one. A stall at a foot with no ground by then is for the layer below, whatever its stakes, and its "Stops …" note is on the lower layer's card. Its flag on the map is hollow, on a dashed pole.
- **Running out of stakes** is standing at an unbuilt foot that has ground and isn't checked. If the first stall is for the layer below, First stall also names the first machine to run out of stakes, allowing for its waits, even if that's the same machine. Of two that tie, it names the one that's higher on the map.
- **Design change and Report damage** choose whom to ask about by stakes alone. Their cost names every machine whose stall comes forward, on any layer.
- **The list.** A machine's numbered tasks, and what doesn't fit, end at the first unbuilt foot ahead of it with no ground now. The closing sentence gives the first stall of either kind once the list is done, if that's within the lead.

## The rules that it keeps

The numbered rules are **proved**, for every road and every foot (or meter) of it. They share two limits:

- **The screen isn't proved.** No claim says what's drawn, or that a form passes on what you typed. The forms that ask for a machine's station also check it themselves first, and that check is only tested.
- **A change** is moving a card, accepting flagged work, damage or a design change. Undo, Redo and opening another job replace the whole job, so they can take away a flag or lower the revision.

A **lane** is one layer on one side. The **lead** is the number of days that the crew tries to stay ahead. An **interval** is the distance between stakes, 50 ft or 20 m. A machine's **ground ends** at the first unbuilt foot ahead of it that has no ground now.

**The cards**

1. In each lane, the cards cover the road exactly, with no gaps or overlaps.
2. A change alters nothing outside its range and its lanes, so splitting and merging never change what's recorded for a foot. Neighbors merge exactly when they match in status, revision, flag and the revision that they were built to.
3. A new job is Requested from end to end. Work moves forward one step at a time, so nothing is checked that wasn't staked, or built that wasn't checked. Stakes never pass from one revision to another. Any card can go back to Requested, unless rule 4 stops it.
4. No change, and no day's log, leaves a foot built over an unbuilt one, unless it already was. A change is refused whole if it would build a foot with no ground, or send one back from under built work. The other layers stop nothing else.
5. Damage sends the stakes in its range back to Requested, and leaves built work alone.
6. A design change recalls all the unbuilt stakes in its range, and flags everything that's recorded as built there. Its revision is newer than any on the road, and no change lowers the job's revision.
7. Work remembers the revision that it was built to until it's sent back, even once it's accepted, and a flag names that revision. The flag stays until the work is accepted or sent back.
8. The board holds each card that the filters let through exactly once, under its own status and in the road's order, and holds nothing else.

**The machines and their work**

9. Placing or removing a machine changes nothing but that lane's machine.
10. A day's moves are accepted exactly when none is backward, each crosses only checked or built road, and all that they build has ground or gets it from another of them. The day is logged whole or not at all.
11. Logging puts each machine at its logged station, and marks what it crossed as built. The diary is only added to, and nothing else changes.
12. The station offered for a day's work is where the machine gets to at its pace, unless it runs out of stakes, logged ground or road first. Logging it builds nothing without ground.
13. A design change or damage holds a machine up exactly when it takes away a checked foot between the machine and the end of its stakes. That the form asks about just those machines is only tested.
14. Giving machines' stations with a design change or damage leaves the cards and machines as logging those stations first would, or changes nothing if that log would be refused. So a design change flags what they crossed within it, as far as the stations that you gave.

**The forecast**

15. Every machine is forecast once. It stalls at the first unbuilt foot ahead that isn't checked, or has no ground on the morning of the day that it gets there. The stall is for the layer below exactly when there's no ground.
16. The time to a stall is the time to build the checked feet on the way, at the machine's own pace. The first stall is the one with the least time to go.
17. The forecast counts as ground what's built now, and what the machine directly below will have crossed by each morning, for 100 days and no more. That machine builds its whole pace each day, unless it runs out of stakes, road or ground of its own.
18. The machine that's named as the first to run out of stakes does run out there and then, allowing for its waits, and no machine does sooner, on those days' ground. Nor does any run out of stakes before its own first stall.
19. The map is given every machine, with a true forecast for the cards that it's given. Outside Play ahead, those are the job's own cards and positions. Play ahead builds no foot that still lacked ground on the morning of the day shown, and none over a foot that it leaves unbuilt.

**The list,** which covers only lanes that have a machine

20. The numbered tasks fit in the crew's day, with the soonest first and no foot named twice. Each is a requested or staked stretch between a machine and where its ground ends, with its true status, revision and time.
21. Up to where each machine's ground ends, the tasks leave out nothing more urgent than what they have, to within an interval. Work is only left over when there's at least one task and, until one is ticked, less than an interval of room.
22. Once the tasks are staked and checked, no machine runs out of stakes within the lead, short of where its ground ends. If some work didn't fit, that holds only until the first of that work is needed.
23. The closing sentence is given the first stall of either kind once the tasks are done, and is given none only if there's none within the lead.
24. Every requested or staked foot that a machine needs within the lead is named exactly once: numbered, not fitting, or waiting on the layer below. No foot that's numbered or doesn't fit lacks ground, and what's waiting goes less than an interval past the lead.
25. Every requested or staked foot behind a machine is named once as waiting there, and no other foot is. In both waiting sections, the lines have their true status and revision, and are in order of lane and then of station.
26. The layer below a stretch counts as flagged exactly when some foot directly beneath it is.
27. A tick records no foot that isn't in the numbered tasks. They're then just the feet that they had, less any that are checked, and what doesn't fit is the same. Once none is left, the list refills. The rules above hold for a list that's partly ticked off too.

**Changing the ends**

28. Every foot that's on the road both before and after keeps just what was recorded for it, and every foot that's added is Requested at the job's revision. That revision stays the same, whatever is cut off, and no work is newly left on nothing.
29. A machine that's beyond an end goes to that end, so each is still on the road. Nothing else changes about the machines, or the diary, name, units and crew. The same ends change nothing at all.
30. New ends are accepted exactly when a new job's would be, they share some length with the road, and they cut off no flagged foot.

**Any job**

31. Working out the board, the forecasts, the list or the next revision never panics.

Rules 20 to 22 are stated in plan_rules.stet, and most of the others beside the code that they're about.

These are **checked as the page runs**:

- A saved job or an opened file is refused if it breaks rule 1, has matching neighbors that aren't merged, has a machine off the road or two in a lane, or has a card that was built to a revision no older than its own, or is accepted with no such revision, or has anything past Rev 999999.
- A machine that's placed has to be on the road, a day's moves have to be fair, and new ends have to share some length with the road and keep its flags. The forms check those first.
- A task that's ticked has to be on the list.
- A design change's revision has to be newer than the job's when it's saved.
- Nothing is saved, even by Undo or Redo, except over the job that's on the screen.

These are only **tested**:

- The lengths shown before a change, that the diary names just the feet that it altered, and that a stretch on the list is one task and not several. A slow model that goes a foot at a time checks these, along with the cards, the forecasts and the list, for six machines and several revisions, in feet and in meters.
- What the form says that new ends would add, cut off and move, which the slow model checks too, and that the job then opens after a reload or from a saved copy.
- That a change entered with stations leaves the same diary as logging them first, and that the cost shown allows for them.
- That a card in either waiting section is one line and not several.
- That the stretch named in a refusal is the first one in the way and all of it, which machines a setback's cost names, that the card named in refusing new ends is the first on the board, and which machine First stall names in a tie.
- That the page holds on to the list from one tick to the next, through Undo and Redo, and shows that same list on the map and in Play ahead.
- How a time is rounded and worded, a stall's color, and the warning that the layer below isn't all built.
- How far a preview moves the machines, and that it marks all that they cross as built. The slow model checks this, and the stalls, a day at a time.
- Reading and writing stations, saving, Undo, two tabs at once, a storage that's full, and handing over an unread job.
- Everything on the screen: that the forms make the change that they describe, that a setback's lengths stay in view, and that the figures, lists and drawings match answers worked out by hand.

## Where the brief was silent

- There are three layers on each side: subgrade, base and paving. Each has at most one machine, the one that leads the work there, which can head either way.
- Machines follow only **checked** stakes, so an unchecked stretch stalls them too. They cross built work in no time, even if it's flagged, and don't turn back for work behind them.
- Days are working days from tomorrow morning, and are rounded down.
- The list warns when any of the layer directly below a line isn't built, and when any of it is flagged.
- The crew has a daily length and a lead, in days, that it tries to keep. A new job's crew covers 2,500 a day, whether that's feet or meters, with a lead of 3. A length counts the same whether it needs staking and checking or only checking. When the day is too short, it's shared between the machines, a stake at a time (every 50 ft or 20 m).
- The tasks that are left are numbered afresh as others are ticked off, so their numbers then differ from the printout's. A task that's staked joins a check that it carries on from.
- A checked card can go back to Staked.
- The diary has an entry for each unbroken stretch that a change altered. An entry that an earlier version of the page wrote may also span road that it didn't alter.
- Revisions count up by themselves across the whole job, from 1 to 999999, so one drawing that changes two ranges takes two numbers. Flagged work takes the new revision, and remembers the one that it was built to. A saved job whose flag is no older than its card is refused.
- The job is kept in the browser's local storage. A browser that's killed can lose its last minute of saves.
- If another tab has changed the job and this one hasn't heard, this one's next change is refused, with a message, and it catches up.
- If a save fails, the tab keeps its changes, and the browser asks before it's closed. If another tab then saves, this one refuses more changes until it's reloaded, and can still save a copy.
- A card's "Latest changes here" comes from the diary, so on road that was cut off and added again it still lists the earlier work.
- A job's units are fixed once it's started.

## The code

It's all in site/src.

| | Files |
|-|-|
| The rules, with no page in them | span, units, lane, card, strip, road, ground, machine, schedule, forecast, plan, waiting, diary, job, sheet, ends, scene, scale, typed_range |
| What the list promises, and its lemmas | plan_rules, proofs/plan |
| The state | desk, overlay, and sample for a first visit |
| The views | app, and the rest, each beside its styles and tests |

It uses Stet's look, sortable, data_table, undo, uploads, icons, dialog, toasts, tabs, menus, tooltips, shortcuts and range_slider. It leaves out two parts that might have fitted. extra/zoomable scales a whole picture and pans on a drag, while the map has to stretch only along the road and uses a drag to select. extra/data_table isn't used for tomorrow's list, which is a numbered checklist whose order mustn't be changed.
