# Notes

## Open questions
None.

## Rules that must always hold
1. Each hour's supply, plus its shortfall, less its surplus, is exactly its demand, in whole
   kilowatts.
2. A running generator stays within its output range, and one that's off gives nothing.
3. I never pay for dearer power while a cheaper source that's running has room to spare.
4. An hour is called covered only if the campus could lose any one source and still meet demand.
5. Nobody is told to stop a generator before its minimum running time, or to start one before its
   minimum resting time, counting the hours carried over from yesterday, and every day as 24 hours.
6. The instructions have every start and stop in the plan, once and in order, and no others. They
   have no row that changes nothing, apart from the loads at 00:00, and never ask for a load outside
   a generator's range.
7. A change that I've made isn't lost without my being told.
8. The day's cost is that of all its energy and all its starts, and nothing else.
9. "No problems." means that every hour is met exactly and is covered, and that no minimum time is
   broken.
10. If one day's plan doesn't begin as the one before it ends, I'm told, whichever of them is open.
11. Operators who do only what the page says have every generator at exactly the load that the sheet
    costed, in all 24 hours.
12. A figure that's missing from a plan's file is never taken for 0.
13. A generator is never running in an hour marked out of service, or off in one marked must-run,
    whatever I press.
14. A suggestion never breaks a minimum time. If my plan broke none, the suggestion is never worse
    than it.
15. A schedule is called the best only if no allowed schedule is better.
16. `y` never changes the earlier plan, or this day's forecast, grid limit, generators' figures or
    carried hours.
17. After a `y` that changed something, one `u` brings back exactly the plan that I had.
18. A page never plans for an hour with no demand without saying so.

## Other rules
- The grid is a source with an import limit, and can be the one that's lost. It takes its place in
  the cheapest-first order by the hour's price.
- All of the solar forecast is taken, even at a negative price. A surplus is shown, and earns
  nothing.
- The largest source is the one with the most capacity in that hour. The grid's is its limit, and
  solar's is its forecast.
- Only running generators count as cover, and they and the grid can be raised to their maximum at
  once.
- At equal costs, generators are loaded in the order listed, and before the grid.
- A running cost is per kilowatt-hour, and is paid on a surplus too. A shortfall costs nothing.
- Each source's cost for an hour is rounded to the cent, half away from zero, and totals are sums
  of those. There's one currency, which isn't named.
- A start is paid for in its hour, including at 00:00 if the generator was off as yesterday ended.
- A toggle that breaks a minimum time is allowed and marked, since runs are built an hour at a time.
- A run or a rest that reaches midnight is never too short. The next day has to finish it.
- A new day, or a new generator, stays all day in the state that it's carried over in. Days with no
  plan count as hours in that state.
- Carried hours can be typed over. While they differ from what the earlier plan leaves a generator
  of that name, or that plan can't be read, the screen and the page say so. An export uses the typed
  ones.
- The screen and the page also name a generator that this day doesn't have, if the earlier plan
  leaves it running or with a rest to finish. No stop is ordered for it.
- They name one that the earlier plan has out of service at 23:00, if this day runs it in any hour
  and doesn't have it out of service at 00:00. No mark changes by itself, and `c` doesn't clear it.
- They name one that's carried over as running, if there's an earlier plan and it has none of that
  name. `c` doesn't clear that either. So renaming a running one brings two warnings that day.
- Only a broken minimum time blocks an export. A shortfall, a surplus or a loss that can't be
  covered brings a warning. So does each of those doubts about the earlier plan, since the manager
  may know what really happened.
- The screen names three such doubts, and counts the rest. The page begins with them all.
- Hours whose demand is 0 get one warning between them, which names each stretch. It comes before
  the other doubts, and the screen shows it as well as those three. If all 24 are 0, the screen says
  that there's no demand yet instead.
- On a day when the clocks change, the page says so before any doubts, and that counts as one of the
  export's warnings.
- The Instructions screen wraps a line that's too long for it.
- While the next plan in the folder has any doubt about this one, the program says that it doesn't
  begin as this one ends, on the screen and as it ends. That plan and its page are left as they are
  until that day is opened. A day before the first plan only says so once it's changed or exported.
- A start gives its own load. A generator that keeps running gets a `set` row in each hour whose
  load differs from the hour before's, and always at 00:00 if it's carried over running.
- Within an hour, the instructions give the starts, then the `set` rows, then the stops, each in the
  order that the generators are listed.
- A day with no start or stop says "No starts or stops.", above any `set` rows.
- An export replaces that day's last one. If the plan no longer matches it, the file is left as it
  is, and the program says so on the screen and as it ends.
- An export that fails may still have replaced the file. The program reads it again then and as it
  ends, and says so if it can't.
- `--forecast` replaces the whole forecast, as one step to undo. If that changes a saved plan, the
  opening screen counts the hours in which any figure changed, and offers `u`, until the first key.
- A new day's file isn't written until something is changed, loaded or exported.
- A save follows a change within a tenth of a second. If it fails, it's tried every two seconds, and
  a plan that's still unsaved at the end is printed, with exit code 1.
- One copy of the program at a time can have a folder open.
- A save fails if the day's file has other bytes than this copy last read or wrote, or has appeared
  since. A version that it tried and failed to save counts as its own, and a deleted file is written
  again. Saving resumes if the file is put back or removed.
- An export saves first, so it's refused then too. With no unsaved change, the exit code is still 0.
- A damaged plan or forecast is refused, and nothing is changed. A broken link counts as damaged. A
  day that has a plan still opens, with a warning, if the plan before or after it is damaged.
- A plan that leaves out any hour's demand, solar or price is damaged, even if `--forecast` would
  replace it. The message names the file and the first missing figure.
- Generators' names need only differ by more than their capitals.
- The chart and the table of generators always make room for both ends of a name. The chart's hours
  get narrower for that, and the table's figures are cut short, with "…", if they no longer fit.
- Power is 0 to 999,999 kW, times are 0 to 99,999 hours, and a start costs up to 999,999,999.99.
  Costs per kilowatt-hour have four places and go up to 9,999.9999. Only the grid's can be negative.
- `o` marks an hour out of service and turns it off, and `r` marks it must-run and turns it on.
  Either replaces the other. On an hour that has that mark, the key clears it from there to the end
  of its unbroken stretch, and leaves on and off alone.
- Space refuses a marked hour. `H` and `L` copy a mark along with the state, and refuse to enter a
  marked hour unless they come from the same mark. A refusal says why, and the cursor stays put.
- A mark may break a minimum time, as a toggle may. Marks are saved, undone and redone, and survive
  editing the generator.
- A generator that's out of service at 23:00 is marked so for all of a new day begun from that plan,
  however many days later. No other mark carries over, and a day that has a plan keeps its own.
- Above its table, the page has a line for each stretch out of service, by generator and then by
  time. Those lines aren't warnings. Must-run marks aren't on the page.
- A plan's file that has no marks opens with none. One whose marks contradict its on and off is
  damaged.
- `s` replaces the on-and-off grid, and nothing else, as one step to undo, or none if nothing
  changes. It keeps every mark and minimum time, counting the plan's own carried hours.
- Summed over the day, the best schedule has the least shortfall, then the least power unmet after
  each hour's worst loss, then the least surplus, then the lowest cost, and then the fewest cells
  changed. The same plan always gets the same suggestion, on any computer.
- After `s`, the screen gives the cost before and after, and counts each hour that still has a
  problem once. It says that there may be a better schedule unless it has ruled that out.
- The screen waits while `s` works. Where there may be a better schedule, a second `s` may find one.
- `s` changes nothing, and says why, if there are no generators, more than 40, or no demand all day,
  or if no schedule keeps some generator's marks and minimum times. It gives the first of those
  reasons that applies, and names the first such generator.
- `y` gives each generator the on and off that the earlier plan has for one of its name, ignoring
  capitals, in every hour that isn't marked today. That's the plan that hours are carried over from,
  as it was when the program started. Its marks aren't copied, and no other generator changes.
- `y` is one step to undo, or none if nothing changes. It may break a minimum time, as a toggle may.
- After `y`, the screen names the earlier plan's date, and gives the costs and the problems as after
  `s`. It also counts the marked hours that differ from the earlier plan, over all the generators.
- `y` changes nothing if there's no earlier plan, or if that can't be read, and says which. It never
  falls back on an older plan.
