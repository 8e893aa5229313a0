# Notes

## Open questions
- **Is the grid a source like the generators?** The spec gives its prices and no limit. Here it has
  an import limit, takes its place in the cheapest-first order by the hour's price, and can be the
  source that's lost. So a running generator stays at its minimum while the grid is cheaper.
- **Is a surplus sold, or is solar cut back?** Neither: all of the solar forecast is taken, even at
  a negative price, and a surplus is shown and earns nothing.
- **Should a risky plan be exported?** One that breaks a minimum time isn't. One with a shortfall, a
  surplus or a loss that can't be covered is, with warnings, since there may be no better plan.
- **What about the two days a year when the clocks change?** Every plan has 24 hours.

## Rules that must always hold
1. Each hour's supply, plus its shortfall, less its surplus, is exactly its demand, in whole
   kilowatts.
2. A running generator stays within its output range, and one that's off gives nothing.
3. I never pay for dearer power while a cheaper source that's running has room to spare.
4. An hour is called covered only if the campus could lose any one source and still meet demand.
5. Nobody is told to stop a generator before its minimum running time, or to start one before its
   minimum resting time, counting the hours carried over from yesterday.
6. The instructions have every start and stop in the plan, and no others.
7. A change that I've made isn't lost without my being told.
