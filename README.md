# Staking Ahead of Graders

Highway machines build a road by following stakes that a survey crew sets for each layer. This page is the crew chief's board. It records how far the staking and building have got, shows where a machine will stall first, and lists what to stake tomorrow. It runs in the browser with no server, and is written in Stet.

## Running it

    stet run --watch    # serves it at http://127.0.0.1:8080 (needs Node 22.15 or later)
    stet test           # runs the tests, most of the page's in Chromium
    stet prove          # proves the claims

## An example

A first visit opens on a sample job. Places along the road are **stations**, so 145+00 is 14,500 ft along it.

1. First stall says "Grader 12 runs out of stakes in 0.4 days". A truck has run over its stakes, so the first task under Tomorrow's staking is "Stake 145+00 – 148+50". You can copy or print that list for the crew.
2. When the crew has set those stakes, press **Mark staked** on that task. When they've checked them, press **Mark checked**. First stall now says "Trimmer 3 runs out of stakes in 1.6 days".
3. In the evening, press **Log the day**. It offers a day's work for each machine, such as 149+50 for Grader 12, which you would correct if it were wrong. Press **Mark it built**.
4. The machines move, and what they crossed is built. First stall says "Trimmer 3 runs out of stakes in 0.6 days", and the next day's list starts with "Check 139+00 – 145+00".

There's more that you can do.

- Move a card on the board by dragging it, or with its arrow. To move just part, open the card or drag along the map.
- Use **Report damage** or **Design change** when stakes are lost or the drawings change. Open a card that a design change has flagged to accept it as built, or to send it back for rework.
- Use **Play ahead** to run the map forward, with or without tomorrow's list done. Point at a card, or Tab to it, for its stations.
- Use the **Job** menu to start your own job in feet or meters, to change its ends, or to save or open a copy.

## The words used here

- A **lane** is one layer on one side of the road. The layers are subgrade, base and paving, from the bottom up.
- A **card** is a stretch of one lane. Its **status** is Requested, Staked, Checked or Built, and its **revision** is the number of the drawing that governs it. A **flag** marks work that was built before its drawing changed.
- A **change** is moving a card, accepting flagged work, damage or a design change. The last two are **setbacks**.
- A foot **has ground** when the foot directly beneath it is built, flagged or not. Subgrade always has ground. A machine's **ground ends** at the first unbuilt foot ahead of it that has no ground now.
- A **stall** is the first time that a machine has to stop. It **runs out of stakes** when it stands at an unbuilt foot that has ground and isn't checked.
- The **lead** is the number of days that the crew tries to stay ahead of the machines. An **interval** is the distance between stakes, which is 50 ft or 20 m.

## The rules, and how we know that they hold

**Each numbered rule is proved,** for every road and every foot (or meter) of it. **The rules with bullets are only tested,** and so is everything on the screen. No claim says what's drawn, or that a form passes on what you typed.

Page tests compare the figures, lists and drawings with answers that were worked out by hand. A slow model, which goes a foot at a time with six machines and several revisions, in feet and in meters, checks the cards, the diary, the forecasts, Play ahead, the list, and what a change or new ends would cost.

### The cards

1. In each lane, the cards cover the road exactly, with no gaps or overlaps.
2. A change alters nothing outside its range and its lanes, so splitting and merging never change what's recorded for a foot. Neighbors merge exactly when they match in status, revision, flag and the revision that they were built to.
3. A new job is Requested from end to end. Work moves forward one step at a time, so nothing is checked that wasn't staked, or built that wasn't checked. Stakes never pass from one revision to another. Any card can go back to Requested, unless rule 4 stops it.
4. No change, and no day's log, leaves a foot built over an unbuilt one, unless it already was. A change is refused whole if it would build a foot with no ground, or send one back from under built work. The other layers stop nothing else, so staking and checking need no ground.
5. Damage sends the stakes in its range back to Requested, and leaves built work alone.
6. A design change recalls all the unbuilt stakes in its range, and flags everything that's recorded as built there. The whole range takes its revision, which is newer than any on the road. No change lowers the job's revision.
7. Work remembers the revision that it was built to until it's sent back, even once it's accepted, and a flag names that revision. The flag stays until the work is accepted or sent back.
8. The board holds each card that the filters let through exactly once, under its own status and in the road's order, and holds nothing else.

These are only tested:

- A checked card can go back to Staked.
- A refusal under rule 4 names the first unbroken stretch in the way, counting up station, and all of it.
- An accepted card says "Accepted, built to Rev 1", which isn't a flag.
- Revisions count up by themselves across the whole job, from 1 to 999999, so one drawing that changes two ranges takes two numbers.
- The diary has an entry for each unbroken stretch that a change altered, and names no other foot.

### The machines and their work

9. Placing or removing a machine changes nothing but that lane's machine. A lane has at most one.
10. A day's moves are accepted exactly when none is backward, each crosses only checked or built road, and all that they build has ground or gets it from another of them. The day is logged whole or not at all.
11. Logging puts each machine at its logged station, and marks what it crossed as built. The diary is only added to, and nothing else changes.
12. The station offered for a day's work is where the machine gets to at its pace, unless it runs out of stakes, logged ground or road first. Logging it builds nothing without ground.
13. A setback shortens a machine's stakes exactly when it takes away a checked foot between the machine and their end.
14. Giving machines' stations with a setback leaves the cards and machines as logging those stations first would, or changes nothing if that log would be refused. So a design change flags what they crossed within it, as far as the stations that you gave.

These are only tested:

- A lane's machine is the one that leads the work there. It can head either way, and doesn't turn back for work behind it.
- Each form that asks for stations checks them by rule 10 itself first.
- A setback's form asks for the station of just those machines whose stakes it shortens. Their moves and the setback are one step for Undo, and leave the same diary as logging them first would.
- That form first shows its cost, allowing for those stations. The cost is the lengths recalled, flagged or sent back, and every machine whose stall comes forward, on any layer. On a small screen the lengths, and the number of machines asked about, stay in view with the buttons.

### The forecast

15. Every machine is forecast once. It stalls at the first unbuilt foot ahead that isn't checked, or has no ground on the morning of the day that it gets there. So reaching new ground just as the morning comes isn't a stall. The stall is for the layer below exactly when there's no ground, whatever the stakes.
16. The time to a stall is the time to build the checked feet on the way, at the machine's own pace, so built work takes no time, even if it's flagged. The first stall is the one with the least time to go.
17. The forecast counts as ground what's built now, and what the machine directly below will have crossed by each morning, for 100 days and no more. That machine builds its whole pace each day, unless it runs out of stakes, road or ground of its own, and it goes on once it has ground.
18. The machine that's named as the first to run out of stakes does run out there and then, allowing for its waits, and no machine does sooner, on those days' ground. Nor does any run out of stakes before its own first stall.
19. The map is given every machine, with a true forecast for the cards that it's given. Outside Play ahead, those are the job's own cards and positions. Play ahead builds no foot that still lacked ground on the morning of the day shown, and none over a foot that it leaves unbuilt.

These are only tested:

- Days are working days from tomorrow morning, and are rounded down. A stall's color says how soon it is.
- If the first stall is for the layer below, First stall also names the first machine to run out of stakes, even if that's the same machine. Of two that tie, it names the one that's higher on the map.
- A stall for the layer below has its "Stops …" note on the lower layer's card. Its pennant on the map is hollow, on a dashed pole.
- Play ahead moves the machines through the same days as the forecast, and marks all that they cross as built. Its pennants give each machine's next stop.

### Tomorrow's list

The list has numbered tasks, and then two sections that take no room in the crew's day. **Waiting behind a machine** has the rework and other staking that a machine has already passed. **Waiting on the layer below** has the rest of what a machine needs within the lead, from where its ground ends.

20. The numbered tasks fit in the crew's day, with the soonest first and no foot named twice. Each is a requested or staked stretch between a machine and where its ground ends, with its true status, revision and time. A length counts the same whether it needs staking and checking or only checking.
21. Up to where each machine's ground ends, the tasks leave out nothing more urgent than what they have, to within an interval, so a short day is shared between the machines. Work is only left over when there's at least one task and, until one is ticked, less than an interval of room.
22. Once the tasks are staked and checked, no machine runs out of stakes within the lead, short of where its ground ends. If some work didn't fit, that holds only until the first of that work is needed.
23. The closing sentence, under the tasks, is given the first stall of either kind once they're done, and is given none exactly when there's none within the lead.
24. Every requested or staked foot that a machine needs within the lead is named exactly once: numbered, not fitting, or waiting on the layer below. No foot that's numbered or doesn't fit is beyond where its machine's ground ends, and what's waiting goes less than an interval past the lead.
25. Every requested or staked foot behind a machine is named once as waiting there, and no other foot is. In both waiting sections, the lines have their true status and revision, and are in order of lane and then of station.
26. The layer below a stretch counts as flagged exactly when some foot directly beneath it is.
27. A tick records no foot that isn't in the numbered tasks. They're then just the feet that they had, less any that are checked, and what doesn't fit is the same. Once none is left, the list refills. The rules above hold for a list that's partly ticked off too.

These are only tested:

- A new job's crew covers 2,500 a day, whether that's feet or meters, with a lead of 3.
- A stretch is one task or one waiting line, and not several, so a task that's staked joins a check that it carries on from.
- The list warns when any of the layer directly below a line isn't built, and when any of it is flagged.
- Choosing a line opens its stretch. Both waiting sections are copied and printed with the tasks.
- The page holds on to the list from one tick to the next, through Undo and Redo, and shows that same list on the map and in Play ahead.

### Changing the ends

28. Every foot that's on the road both before and after keeps just what was recorded for it, and every foot that's added is Requested at the job's revision. That revision stays the same, whatever is cut off, so no number is issued twice. No work is newly left on nothing.
29. A machine that's beyond an end goes to that end, and builds nothing. Nothing else changes about the machines, or the diary, name, units and crew. The same ends change nothing at all.
30. Either end can move, in or out. New ends are accepted exactly when a new job's would be, they share some length with the road, and they cut off no flagged foot.

These are only tested:

- The form reads the stations in the job's units, and says why it refuses any. For a flag, it names the first such card in the board's order, whole, and says to accept it or send it back first.
- It first gives the lengths added and cut off, and each machine that would move. It also gives the stakes (staked or checked) and the built work that would go, each added up over all lanes.
- New ends are one step for Undo, or none if they're the same, and the job still opens after a reload or from a saved copy.
- The map then shows the whole road. Undo and Redo never change the zoom.

### Any job, and saving it

31. Working out the board, the forecasts, the list or the next revision never panics.

These are **checked as the page runs**, and tested:

- A saved job or an opened file is refused if it breaks rule 1, has matching neighbors that aren't merged, or has a machine off the road or two in a lane. It's also refused if a card was built to a revision no older than its own, or is accepted with no such revision, or if anything is past Rev 999999.
- A machine that's placed has to be on the road, a day's moves have to keep rule 10, and new ends have to share some length with the road and keep its flags. The forms check those first.
- A task that's ticked has to be on the list, and a design change's revision has to be newer than the job's when it's saved.
- Nothing is saved, even by Undo or Redo, except over the job that's on the screen. If another tab has changed the job and this one hasn't heard, this one's next change is refused, with a message, and it catches up.

These are only tested, as are reading and writing stations:

- The job is kept in the browser's local storage. Undo goes back 100 steps, and forgets them when you leave the page or another tab saves.
- If a save fails, the tab keeps its changes, and the browser asks before it's closed. If another tab then saves, this one refuses more changes until it's reloaded, and can still save a copy.
- If a saved job can't be read, **Save the unread job** in the Job menu downloads exactly its text, for as long as the browser keeps it, with a file for each if there are several. The warning goes at the next save, but that item stays.
- A saved job with work built on nothing opens unchanged, and Undo can go back to how it was.

## Limits

### Logging and setbacks

- **Log the day can't cross recalled stakes,** even if the machine got there before they were recalled. So give its true station when a setback's form asks. If you didn't, Undo back to before the setback, and enter it again with the station. If Undo no longer reaches it, mark the stretch that the machine crossed as staked and checked, and then log the day. After a design change, that records the work as built to the new revision, with no flag. To flag it, issue another change over just that stretch, and put the true revision in its note, since the flag will name the newer one.
- **A card's own dialog doesn't ask where a machine is.** Its "Report … damaged" and "Send … back to recheck", and dragging a checked card back, can still stop the evening's log, and a later design change beyond them won't ask about that machine. Log the machine's station before you use them.
- **A setback's form doesn't ask about the machine below,** since it chooses by stakes alone. So it may ask about a paver and not its trimmer, and then refuse the paver's true station if it's on base that was laid today. The form names that stretch. Cancel, use Log the day for the machines' stations so far, and enter the setback again.
- **Log the day offers a whole day's work,** even on top of a station that you gave earlier that day with a setback. Correct that machine's station before you log it.

### The list and the forecast

- **The list can come to differ from your printout.** Its tasks are numbered afresh as others are ticked off. Anything but a tick that changes the job may refill it at once, and so may a reload or a tick in another tab. Compare the two before you tick any more.
- **The copy and the printout leave out what doesn't fit.** The copy has no closing sentence either, so nothing in it says that the day is too short.
- **Work in a lane with no machine isn't listed at all.** It's only on the board and the map.
- **A stall after 100 days can be false,** with no hint on the page, since the forecast counts on no more of the lower layers' work than that. For the same reason, a machine that waits longer than that for ground isn't named as running out of stakes.

### The record

- **Undo, Redo and opening another job replace the whole job,** so they can take away a flag or lower the revision, despite rules 6 and 7.
- **Road that's cut off takes its cards with it,** even built ones, and comes back as work to stake if the ends are moved out again. Only Undo or a saved copy brings the cards back. A card's "Latest changes here" comes from the diary, so it still lists the earlier work.
- **Work that was accepted on an earlier version of the page** counts as built to its card's revision, so a later flag names too new a drawing. The diary has the true one. An entry that an earlier version wrote may also span road that it didn't alter.
- **A search of the diary goes by its words alone.** "Left subgrade" misses an entry for "All sides and layers", and a station misses a range that has it in the middle. Dates can't be searched, and have no year, so entries a year apart can show the same one.
- **A job's units are fixed** once it's started.

### The browser

- **The page has only been tried in Chromium,** and Stet's pages are experimental.
- **A browser that's killed can lose its last minute of saves.**
- **Clearing the browser's data takes the job from an open tab too.** The tab turns to the sample at once, with no message and no Undo, so save a copy first.
- **A very large unread job can stop all saving.** The page keeps a copy of it before it saves anything in its place, and the browser may have no room for that. Each change then warns that it wasn't saved. Use Save the unread job and Save a copy, clear the site's data, and open the copy.
- **A new job keeps the old one's zoom,** so the map may show only part of its road.

## The code

It's all in site/src. Only the state and the views have any page in them. Most claims stand beside the code that they're about, and each file's tests and styles are beside it.

| What | Files |
|-|-|
| Places and times | span, units, lane, days |
| The cards, and the layer below | card, strip, road, ground |
| What's saved, and logging a day | job, its part day_log, machine, diary |
| The forecasts | schedule (each morning's ground), forecast (a first stall), out_of_stakes, outlook (what the views ask of stalls), scene (Play ahead) |
| Tomorrow's list | plan, plan_rules (rules 20 to 22), sheet (ticking it off), waiting |
| Lemmas | proofs/plan, proofs/out_of_stakes |
| What the forms and the map work out | typed_range, moves, setback, ends, scale |
| Wording | stretch_words, list_words, change_words |
| The state | desk (which says what a new form should call), saved_job, overlay, and sample for a first visit |
| The views | app, and the rest |
| Tests with no file of their own | model (the slow model), old_jobs |
| What the tests share | helpers (roads and jobs), screen (reading and working the page) |

It uses Stet's look, sortable, data_table, undo, uploads, icons, dialog, toasts, tabs, menus, tooltips, shortcuts and range_slider. It leaves out two parts that might have fitted. extra/zoomable scales a whole picture and pans on a drag, while the map has to stretch only along the road and uses a drag to select. extra/data_table isn't used for tomorrow's list, which is a numbered checklist whose order mustn't be changed.
