# Notes

## Open questions about the spec
- **What is "the earliest damage"?** A snapshot has no history. It's taken to mean the fault that
  starts a chain of faults, with faults in links put before faults in the values that depend on them.
- **Is a slot reachable if the only way to it goes through a free slot?** Yes, since the program
  would get there. So one link into a free list can make many slots both reachable and free.
- **What is drawn?** Plain text, which can go wherever a failed test or a log prints.

## Rules that must always hold
1. Inspection always finishes, whatever my links hold: cycles, or handles that are out of range.
2. Every slot is classed exactly once, and rightly, as reachable, free, leaked, or both reachable
   and free.
3. A total that is wrong only because a child's total is wrong is reported as a consequence.
4. A structure that keeps its rules gets no findings, and one that breaks a rule always gets one.
5. Grouping loses no fault: each is in exactly one finding.
6. My accessors are only called with indexes that are in their array.
