# Notes

## Open questions about the spec
- **Which simulator?** The spec speaks of "the thermal simulator" and gives none. So this program has its own, on the equations of IEEE C57.91, and can run another in its place.
- **What does the year's first piece start from?** It has no predecessor. It starts from the temperatures at which the first minute's load and weather would hold the transformer steady.
- **When does splitting stop?** At one minute. A one-minute piece that runs too long has failed.
- **What if the records have a hole?** A total that guessed at missing weeks would pass for a whole one. So a reading lasts only for a set time, and a piece with a minute that no reading covers fails.

## What must always hold
1. When a piece is split, its two halves cover its minutes exactly, with no gap or overlap.
2. No piece starts until its predecessor has exited successfully and reported its end temperatures, and it starts from just those temperatures.
3. A transformer's loss of life is the sum over its pieces, with every minute of the year counted once.
4. That sum equals the loss from one unbroken run over the same minutes, however the year was split.
5. A transformer with any failed piece is reported as incomplete, and is never given a partial total.
6. Every transformer is in the report, and so is every piece that was split or failed. One transformer's trouble doesn't change another's result.
