# Staking Ahead of Graders

A survey crew's board. Its cards are stretches of road that split and merge as work advances, and it shows where the machines will run out of stakes. It's a web page with no server, written in Stet, whose pages are experimental. It has only been tried in Chromium.

    stet run --watch    # serves it at http://127.0.0.1:8080 (needs Node 22.15 or later)
    stet test           # runs the tests, most of the page's in Chromium
    stet prove          # proves the claims

## Using it

It opens on a sample job. **Job** starts your own, in feet or meters, and saves or opens a copy. The job is kept in this browser, and every change can be undone until you leave the page.

- **Move a card** through Requested, Staked, Checked and Built by dragging it, or with its arrow. To move just part, open the card or drag along the map.
- **Report damage** and **Design change** take a range, and show what it will cost before you commit to it. Open a flagged card to accept it as built, or to send it back for rework.
- **First stall** and **Tomorrow's staking** follow every change. The list can be ticked off, copied or printed.
- **Play ahead** runs the map forward, with or without tomorrow's list done.
- **Log the day** each evening, which moves the machines and marks what they crossed as built.

## The rules that it keeps

These are **proved**, for every road and every foot (or meter) of it:

1. For each side and layer, the cards cover the road exactly, with no gaps or overlaps.
2. A change alters nothing outside its range and its lanes. So splitting and merging never change what's recorded for a foot, and neighbors merge only when their status, revision and flag all match. When those match, they always merge.
3. Work moves forward one step at a time. Nothing is checked that wasn't staked, or built that wasn't checked, and stakes never pass from one revision to another.
4. Damage sends the stakes in its range back to Requested, and leaves built work alone.
5. A design change recalls all the unbuilt stakes in its range, and flags everything built there. A flag only goes when the work is accepted or sent back.
6. A machine's forecast stall is the first foot ahead of it that's neither checked nor built. The first stall is the one with the least time to go. Working out that time is only tested.
7. Tomorrow's list fits in the crew's day, and names only stretches that are waiting, with their true status and revision. That it leaves out nothing more urgent is only tested.
8. When a machine's move is logged, it leaves no unbuilt foot between where it was and the station that was logged. That a fair move is accepted is only tested.

A saved job or an opened file is checked against rule 1 as it's read, and is refused if it breaks it.

These are only **tested**:

- The time to each stall, and how far a machine gets in a day, against a machine that goes a foot at a time.
- That tomorrow's list is in order of need, lists no foot twice, and keeps each machine going for the whole lead unless it says what didn't fit.
- Reading and writing stations, the diary, saving, Undo and two tabs at once.
- Everything on the screen: that the forms make the change that they describe, and that the figures, lists and drawings match answers worked out by hand.

## Where the brief was silent

- There are three layers on each side: subgrade, base and paving. Each has at most one machine, the one that leads the work there, which can head either way.
- Machines follow only **checked** stakes, so an unchecked stretch stalls them too. They cross built work in no time, even if it's flagged, and don't turn back for work behind them.
- Days are working days from tomorrow morning, and are rounded down.
- Layers are forecast separately. The list warns when the layer below a task isn't built, but nothing is refused for that, and one machine never holds up another.
- The crew has a daily length and a lead, in days, that it tries to keep. A length counts the same whether it needs staking and checking or only checking. When the day is too short, it's shared between the machines, a stake at a time (every 50 ft or 20 m).
- Any card can go back to Requested, and a checked one can go back to Staked.
- Revisions are numbered across the whole job. Flagged work takes the new revision, and remembers the one that it was built to.
- A job's ends and units are fixed once it's started.

## The code

It's all in site/src.

| | Files |
|-|-|
| The rules, with no page in them | span, units, lane, card, strip, road, machine, forecast, plan, diary, job, scene, scale, typed_range |
| The state | desk, overlay, and sample for a first visit |
| The views | app, and the rest, each beside its styles and tests |

It uses Stet's look, sortable, data_table, undo, uploads, icons, dialog, toasts, tabs, menus, tooltips, shortcuts and range_slider. It leaves out two parts that might have fitted. extra/zoomable scales a whole picture and pans on a drag, while the map has to stretch only along the road and uses a drag to select. extra/data_table isn't used for tomorrow's list, which is a numbered checklist whose order mustn't be changed.
