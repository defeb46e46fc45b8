# Notes

## Open questions
- **May a plan let a waiting group into an empty alley, to borrow its gate?** The spec only forbids
  joining two groups. We chose no: a gate that holds another group is never touched, so the gates
  can be set in any order. Some plans have a side alley that borrowing would have closed.
- **How exactly must a gate's length match?** We chose a latch that slides one foot, and count it in
  the length. A 13 ft gate latches to posts from 12 to 13 ft away, and never to a farther one.
- **May a gate stand unlatched?** We chose yes, or a gate with one post could never open. An open
  gate is taken to be folded out of the way, and stops nothing.

## Rules that must always hold
1. A gate latches only where its length really reaches.
2. A gate is never needed in two positions at once.
3. No offered move connects the space of two different groups, even while a gate is swinging.
4. Head counts are unchanged by every move.
5. A plan's way is open from wherever the animals stand to the destination, and the plan tells me
   of the side alleys that they could wander into.
6. My saved yard is never lost or overwritten by mistake.
