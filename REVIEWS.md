# Reviews

## 2027-01-07, at a7008c2
I drove the built program on a terminal, and found two bugs. Each case below begins with a fresh
copy of the example, and opens any later day with the example's forecast.

### Bugs
**1. A day can rely on a running generator that the day before no longer has, with no warning.**
- Input: open 2027-01-09, press `s` and `x`, and quit. Open 2027-01-08, remove the CHP engine with
  `d`, press `x`, and quit. Open 2027-01-09 again, and press `x`.
- Right answer: both days say that they don't agree, and so does the 9th's page. NOTES.md's rule 10
  is "If one day's plan doesn't begin as the one before it ends, I'm told, whichever of them is
  open", and README.md says that "both days say so".
- What it did: the 8th's page says "Running as it ends: none". The 9th's says "Running as the day
  begins: CHP engine", gives it `00:00 set ... load to 800 kW`, and never starts it. The 9th shows
  "No problems." and exports "with 0 warnings". Neither day mentions the mismatch, on the screen or
  as the program ends.
- It's the same with a hired set that's added on the 8th to run 20:00-24:00, and removed after the
  9th was planned. Turning those hours off, instead of removing it, does bring the warning.

**2. A saved change is lost without a word if the folder or the plan is replaced while it's open.**
- Input: open 2027-01-08, and leave it open. Run `mv plans plans.old; cp -r plans.old plans`, as
  restoring a backup would. Open the same day in a second terminal, set the grid's limit to 2000
  with `g`, and quit. In the first terminal, press Space, and quit.
- Right answer: the second copy is refused, or the first says that the plan has changed before it
  saves over it. NOTES.md has "A change that I've made isn't lost without my being told" (rule 7),
  and "One copy of the program at a time can have a folder open".
- What it did: both copies ran and exited with 0, with no message. The limit was 2000 in the file,
  and then 2500 again. A plan's file that's changed by hand while its day is open is saved over
  silently too, even by just `x`.

### For the owner to decide
These may be deliberate, but could hurt. I saw each of them.
- **An outage that's entered late doesn't reach the next day.** Plan the 9th with `y`. Then, on the
  8th, mark the gas turbine out of service at 23:00. Neither day says anything, and after `s` the
  9th orders it started at 06:00, "with 0 warnings". NOTES.md says that a day that has a plan keeps
  its own marks. Should it at least warn?
- **`--forecast` replaces typed corrections, and doesn't say so.** On the 9th, correct the demand at
  00:00 to 2400, and quit. Run the same command again: it's back to 1850, and saved. `u` brings the
  correction back only until that run ends.
- **A forecast that's cut short inside its last figure is accepted.** With a last line of
  `23,2000,0,0.0`, and no line ending, that hour's price becomes 0 instead of 0.080.
- **A minimum time can be broken when the clocks go forward.** In New York on 2027-03-14, Diesel A
  is exported to run 01:00-03:00, which is one hour of the two that it needs. The page has its
  general warning, and doesn't name that run.
- **Two names can look the same in the chart.** At 80 columns, `Standby 1 diesel` and
  `Standby 2 diesel` are both `Standb…iesel`, so it's easy to switch the wrong one.
- **A plan's file can't be a link.** One that points outside the folder is refused, with advice
  that's meant for a programmer. One that points inside it opens, but can't be saved, and the
  program says so. The folder and the forecast can be links.

### Also tried, with nothing wrong
- `s` on 300 random plans of up to three generators, with marks, ties, negative prices and minimum
  times up to 99,999, against a separate exact search. It was always the best, and it left the 60
  impossible plans alone. On 33 plans of up to 40 generators that were meant to be slow, it took
  under a second and at most 174 MB.
- `y` with an outage carried over, and with an earlier plan that had changed since. A change on the
  first of three planned days. A refused export after an earlier one.
- 23 odd or damaged forecasts, 17 such plans, stray files in the folder, the first and last dates,
  and clock changes in four zones.
- Odd numbers and names in the forms, command keys in a form and in the help, pasting, fast typing,
  screens from 1 by 1 to 300 by 80, and 5,000 generators.
- SIGTERM, SIGHUP, SIGINT and a lost terminal just after a change, a folder that's removed while
  it's open, and a second copy that comes through a link.

## 2027-01-08, at 29e5fdc
I drove the built program on a terminal, where the last review hadn't looked, and found one small
bug. The code hasn't changed since that review, so its two bugs are still open. Cases begin as its
do.

### Bug
**3. The table of generators cuts figures short that have room, once a wider one has gone.**
- Input: open 2027-01-08, and press `3`. Press `e`, Tab three times, type `85` for the running cost,
  as a slip for 0.085, and press Enter. Press `u`, or type the right cost.
- Right answer: the table as it was, with 39,200 and 19,410 under kWh. The plan is the same again,
  and NOTES.md has figures cut short only "if they no longer fit".
- What it did: it shows `39,2…` and `19,4…`, and the headings `Per k…` and `Min on/o…`. It does so
  at 200 columns too, with over 100 of them blank. They stay cut until that screen is left and shown
  again. Pressing `d` twice there instead turns Diesel B's `off 200 h` into `off 200…`.

### For the owner to decide
These may be deliberate, but could hurt. I saw each of them, and the worst come first.
- **A forecast that's only partly typed counts as whole.** Open the 9th with no forecast, type the
  hours up to 19:00, and press `s` and `x`. The warning that there's no demand has gone, and the
  other four hours count as 0 kW. The page stops every generator at 20:00, with "No problems." and
  "0 warnings". Should an hour with no demand bring a warning?
- **A lower limit doesn't reach a day that's already planned.** Plan the 9th with `s`. Then, on the
  8th, lower the CHP engine's maximum to 1200 and the grid's limit to 1500. Neither day mentions the
  difference, and the 9th's page loads the engine to 2,000 kW, "with 0 warnings".
- **The next day follows the plan, and not the page that the operators have.** On the 8th, press `s`
  and `x`, turn the gas turbine on at 23:00, and quit, which warns that the export is out of date.
  On the 9th, press `s` and `x`. The 8th's page stops the turbine at 23:00, and the 9th's sets its
  load at 00:00 and never starts it, "with 0 warnings". Should the 9th warn too?
- **A breakdown during a minimum run leaves no way to export the plan.** On the 8th, turn Diesel
  A on at 23:00. On the 9th, mark it out of service at 00:00. Both `s` and `x` refuse, since it has
  run 1 of its 2 hours. To get any page, the manager has to enter something that isn't so.
- **Holding `s` down holds up everything else.** With 12 generators, two seconds of it queued 60
  searches, and Ctrl-C then took 36 seconds. With 30 queued, a SIGTERM during the first search ended
  the program after five seconds, with no suggestion saved.
- **Ctrl-Z straight after a change leaves it unsaved while the program is suspended.** It was saved
  on `fg`, on `kill` and when the terminal closed, but until then the file has the old plan.
- **Turkish and Greek capitals don't always match.** `y` doesn't take `DİZEL` for `Dizel`, or
  `ΚΙΝΗΤΗΡΑΣ` for `Κινητήρας`, and says that nothing changed. `STRASSE` does match `Straße`.

### Also tried, with nothing wrong
- 1,000 random sessions of up to 90 keys and forms, on all four screens, in runs of five that went
  back and forth over five days. They used every key that changes a plan but `s`. Each saved plan,
  and the orders on 425 exported pages, agreed with a separate model written from NOTES.md's rules.
- Forecast figures as spreadsheets write them, such as `2.000`, `"1,850"`, `7.2E-02` and `(0.07)`,
  and spreadsheet cells pasted into a form. Each was read rightly or refused.
- A forecast from a pipe (read as `<(…)`, refused as standard input), one inside the plans' folder,
  `.` as the folder, piped output, and `TZ` as a rule or an unknown zone.
- SIGQUIT and SIGTSTP just after a change, and a limit on file size that makes every save fail.
- Costs in the millions, Chinese names, and a screen that's crowded with warnings at 80 by 24.
