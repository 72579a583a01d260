# Notes

## Open questions
- **How is a full bin that's lost for good written off?** SPEC.md retires only empty bins, and no exception is made. Its card stays active, and is reported as missing. To be rid of it, an engineer scans it on to `emptied` and retires it, which the replay counts as one bin consumed.
- **When is the line waiting?** Scans don't say when a bin is opened, or when a shift ends. So the line is taken to wait whenever it has no full bin, even at night. That errs toward more bins.

## Rules that must always hold
1. Every active card is in exactly one stage.
2. A repeated scan never orders a second refill, however late it arrives.
3. A card is retired only when its bin is empty, and then it never moves again.
4. A reduction is never recommended if the replay shows it would have left the line waiting.
5. Every active card whose bin is away from the line has one refill on order.
6. Nobody sees or changes another factory's data, and a supplier reaches only the loops that it supplies.
