# Notes

## Open questions
None.

## Rules that must always hold
1. Each hour's supply, plus its shortfall, less its surplus, is exactly its demand, in whole
   kilowatts.
2. A running generator stays within its output range, and one that's off gives nothing.
3. I never pay for dearer power while a cheaper source that's running has room to spare.
4. The day's cost is that of all its energy and all its starts, and nothing else.
5. An hour is called covered only if the campus could lose any one source and still meet demand.
   "No problems." means that every hour is covered and met exactly, and no minimum time is broken.
6. Nobody is told to stop a generator before its minimum running time, or to start one before its
   minimum resting time, counting the hours carried over from yesterday, and every day as 24 hours.
7. Operators who do only what the page says have every generator at exactly the load that the sheet
   costed, in all 24 hours. Its rows are in order, and each changes something, apart from the loads
   at 00:00.
8. A page never plans for an hour with no demand without saying so, and a figure that's missing from
   a plan's file is never taken for 0.
9. If one day's plan doesn't begin as the one before it ends, I'm told, whichever of them is open.
10. A change that I've made isn't lost without my being told.
11. A generator is never running in an hour marked out of service, or off in one marked must-run,
    whatever I press.
12. A suggestion never breaks a minimum time, and is never worse than a plan of mine that broke
    none. It's called the best only if no allowed schedule is better.
13. `s` and `y` change nothing but this day's on-and-off grid. If they change that, one `u` brings
    back exactly the plan that I had, and if they don't, they leave nothing to undo.

## Other rules
### Loads, cover and cost
- The grid takes its place in the cheapest-first order by the hour's price. At equal costs,
  generators are loaded in the order listed, and before the grid.
- There's a shortfall only if every running source is at its maximum, and a surplus only if each is
  at its minimum. All of the solar forecast is taken, even at a negative price.
- The largest source is the one with the most capacity in that hour. The grid's is its limit, and
  solar's is its forecast.
- Only running generators count as cover, and they and the grid can be raised to their maximum at
  once.
- A running cost is per kilowatt-hour. It's paid on a surplus too, which earns nothing, and a
  shortfall costs nothing.
- A start is paid for in its hour, including at 00:00 if the generator was off as yesterday ended.
- Half a cent is rounded away from zero. There's one currency, which isn't named.

### Editing
- Power is 0 to 999,999 kW, times are 0 to 99,999 hours, and a start costs up to 999,999,999.99.
  Costs per kilowatt-hour have four places and go up to 9,999.9999. Only the grid's can be negative.
- Generators' names have to differ by more than their capitals.
- A name keeps at least its first four and last four characters on the screen. The chart's hours get
  narrower for that, and the table's figures are cut short, with "…", if they no longer fit.
- A toggle, a mark or `y` may break a minimum time, which is then shown as a problem.
- `o` turns the hour off and `r` turns it on, and either mark replaces the other. On an hour that
  has that mark, the key clears it from there to the end of its stretch, and switches nothing.
- Space refuses a marked hour. `H` and `L` copy a mark along with the state, and refuse to enter a
  marked hour unless they come from the same mark. A refusal says why, and the cursor stays put.
- Marks are saved, undone and redone, and survive editing the generator.

### `s`, `y` and `--forecast`
- After `s` or `y`, each hour that still has a problem is counted once. `y` also counts the hours
  that it didn't copy because of this day's marks, over all the generators.
- The same plan gets the same suggestion on any computer. Where there may be a better schedule, a
  second `s` may find one.
- `s` changes nothing if there are no generators, more than 40, or no demand all day, or if no
  schedule keeps some generator's marks and minimum times. It gives the first of those reasons that
  applies, and names the first such generator.
- `y` doesn't copy marks. It changes nothing if there's no earlier plan, or if that can't be read,
  and says which. It never falls back on an older plan.
- `--forecast` counts an hour as changed if any of its figures did, and says so until the first key.

### From one day to the next
- A run or a rest that reaches midnight is never too short. The next day has to finish it.
- A new day, or a new generator, stays all day in the state that it's carried over in. Days with no
  plan count as hours in that state.
- An outage at 23:00 is the only mark that carries into a new day, however many days later. A day
  that already has a plan keeps its own marks.
- Carried hours can be typed over, and `s` and `x` use the typed ones. `c` corrects only those, and
  no other mismatch with the earlier plan.
- No stop is ordered for a generator that this day doesn't have. Renaming a running one brings two
  mismatches, one for each name.

### Warnings
- The page begins with the things to check: a clock change, then one line that names every stretch
  with no demand, then each mismatch with the earlier plan, or that it can't be read. None of those
  blocks the export, which counts them and the problems as its warnings.
- The screen keeps those checks in view, apart from the clock change, but names only three
  mismatches and counts the rest. If no hour has any demand, it says that there's no demand yet.
- While the next plan has a mismatch with this one, or the exported page is out of date, the program
  says so on the screen and as it ends, and leaves those files as they are. A day before the first
  plan only speaks of the next once it's changed or exported.

### The page
- A start gives its own load. A generator that keeps running gets a `set` row in each hour whose
  load differs from the hour before's, and always at 00:00.
- Within an hour, the starts come first, then the `set` rows, then the stops, each in the order that
  the generators are listed. A day with no start or stop says so, above any `set` rows.
- Above its table, the page has a line for each stretch out of service, by generator and then by
  time. Those lines aren't warnings. Must-run marks aren't on the page.
- The Instructions screen wraps a line that's too long for it.
- An export replaces that day's last one, and may have done so even if it fails. The program reads
  the file again then and as it ends, and says so if it can't.

### Files
- A new day's file isn't written until something is changed, loaded or exported.
- A save follows a change within a tenth of a second. If it fails, it's tried every two seconds, and
  a plan that's still unsaved at the end is printed, with exit code 1. A refused export alone leaves
  the exit code at 0.
- A day's file counts as changed if it has other bytes than this copy last read or wrote, or has
  since tried and failed to write. So saving resumes if it's put back, and a deleted file is written
  again.
- A damaged plan or forecast is refused, and nothing is changed. A day that has a plan still opens,
  and says so, if the plan before or after it is damaged.
- A plan is damaged if it's a broken link, if its marks contradict its on and off, or if it leaves
  out any hour's demand, solar or price, even one that `--forecast` would replace. The message names
  the file and the first missing figure. A file that has no marks opens with none.
