# Notes

## Rules that must always hold
1. A gate latches only where its length really reaches.
2. A gate is never needed in two positions at once.
3. No offered move connects the space of two different groups, even while a gate is swinging.
4. Head counts are unchanged by every move.
5. A plan's way is open from wherever the animals stand to the destination.
6. No route squeezes between a post and a fence under 2 ft apart, and no gap is ever too narrow to
   count as joining two groups, or as a way out of the yard.
7. I'm not sent past a way out of the yard when the gates can give me a route without one, within
   the search's limit in README.md. A plan without the warning leaves no way out, during the drive
   or between the lines that shut them in.
8. The plan tells me of the side alleys that the animals could wander into, which include all ground
   over 24 ft from the route outside their old and new spaces. Every dead end that's shaded has a
   line with its own length that sends my rider to it, in the order that I walk past them. README.md
   says which ground counts as one dead end.
9. No move shuts a group in a space that's over its limit.
10. A name means exactly one pen, and no pen has two.
11. Names and limits never change a route or a gate's setting.
12. The written plan says all that the screen's list does, in the same order. Writing it moves no
    cattle and swings no gate.
13. My saved yard is never lost or overwritten by mistake, and writing a plan never destroys
    anything but an earlier plan.
14. A number on a gate is that gate's own, and whole.

## Other rules
### Fences, gates and groups
- A gate latches only to a post, and only if it can swing there without hitting a fence or a post.
  Its latch slides one foot, so a 13 ft gate reaches posts 12 to 13 ft away.
- A gate may stand unlatched, and then stops nothing.
- A gate that reaches no post can't be hung, and no edit may cut a gate off from its last post.
- A cut leaves a post at each end that's on the fence, and none between. A new fence replaces any
  stretch of an old one that it runs along, with the posts that ended that one.
- If an edit or a swing by hand divides a group's space, the group is on the side with its letter.
- To delete a group, put the cursor on its letter. A group has 1 to 999,999 head.
- A new group or gate takes the lowest letter or number that's free.

### Typing
- While a name or a limit is typed, only Enter, Esc and Backspace are commands. A name that's taken
  stays there to be corrected. While a count is typed, the cursor still moves, and Space confirms.
- A count or a limit can't start with 0, or have a seventh digit. A count drops that digit in
  silence, and a limit says why it won't take it.
- `/` works when I'm choosing a destination, or in the middle of nothing. A blank name just ends it.

### Routes and gate settings
- A route runs from the group's letter to the chosen spot, and is the cheapest inside the yard.
  Unlatching a gate counts as about 110 ft, and a foot right beside a fence as two and a half, so a
  12 ft alley may be taken over a shorter 8 ft one. Gates are then chosen for that route, so another
  with fewer side alleys isn't looked for.
- If that route can't be kept from the outside, the cheapest that can is taken. But where the gates
  could fence in either of two routes and not both, it may be the longer of them. Only if none is
  found is the first route offered, with the warning.
- A plan never borrows a gate that holds a waiting group, and never latches one across the moving
  group's space before the drive.
- An open gate is taken to be on the side of its last post, and isn't used if a gate that holds a
  group is now latched across that.
- The destination is the smallest space that the gates can close around the chosen spot. A larger
  one isn't looked for if that's over its limit, and every other refusal comes before that one.
- A narrow gap is only named if nothing else stops the move. It's still the gap that's named if one
  way is too narrow and a wider one has a group in it.
- If every way has a group in it, the refusal names the first on the way with the fewest, and the
  cheapest of those. A way that leaves a group's space and comes back counts it once, unless the
  ground between is better reached some other way. A way with a gap under 2 ft counts only if every
  way has one.

### Side alleys
- A side alley's length is measured from the route, in steps east and south, so a slanted one reads
  up to 40% long. The 24 ft of rule 8 are measured so too, even in a wide alley or a pen that the
  route crosses. Ground behind a narrow gap may still be a side alley.
- Nearer ground that the group can reach is a side alley too, unless it's within the route's full
  width. There, a nook that's shallower than it's wide may not be listed, nor one that's less than
  about a third as deep as the alley is wide.
- The route's full width is every clear square of ground that has some of the route in it. But where
  the route only brushes such a square, going in and out by one opening or passing in front of it,
  ground that lies as far behind that opening as it's wide is still a side alley.
- A dead end off a plain pen or bay keeps its own line and place. That line covers the pen too if
  it's the longer, and opens off the pen's farthest part. Corners of a slanted pen may be listed
  apart, if they're near the route or it cuts them off from each other.
- A line's length, place and turn all describe the same ground. The place is where the shading
  starts on the way to its farthest part. Ground between an alley's two ends is shaded with the
  longer end, unless it goes farther from the route than both and so has its own line.
- A place is a point of the 4 ft grid in the line's own ground, and is never on a slanted fence. One
  on any other fence means the ground just east and south of it. Ground that's too thin to have a
  point in it is given the nearest that an animal could walk to, and that isn't another line's.

### The order of a plan's lines
- In walking order, a gate comes where the route first goes through one of its gaps, or else comes
  nearest to one, and a side alley comes at its mouth. A gate that the group can't get to is first.
  Side alleys that open off one turn of the route may come in either order.
- If a gate is wanted where a later one is still latched, the plan says to unlatch that one first.
- As they're shut in, the animals may be in any part of the new space that was open to them during
  the drive. One line is one moment, along with any gate that it says to unlatch first.
- If no safe order is found, each gap that becomes another way out has a line, placed at its middle.
  On that line, the map shows the gates as they stand just then.
- A plan whose drive has a way out shuts them in in walking order, and lists no more ways out.

### Names and limits
- A spot on a fence, or on a line where a gate can latch, is in no pen and can't be named.
- A name's capitals are kept, but never tell names apart. A pen keeps its spot and its age when it's
  renamed.
- A space's names come oldest first. Unnamed ground adds nothing to its limit, and a space with no
  name has no limit.
- A limit only stops a move, so one may be set below the count that's in the pen.
- If an edit divides a pen, the name stays with the part that has its spot. An edit or a file is
  refused if a name would be on a line, outside the fences or in one pen with another. Every other
  refusal comes first, and then the one about the oldest name.
- For a destination, Tab offers the named pens that no group can walk to and whose own limits take
  the group, oldest first from after the cursor's pen. The move there may still be refused.
- A gate's lines in a plan name the pens beside any gap that it can latch across, oldest first. A
  pen that only touches the gap at a corner isn't beside it.

### The map
- The map shows a head count only where all of it fits, or else `…`. The sidebar has them all.
- A gate's number is left out if the map's edge, a `◆` or something that's being drawn would cut it.
  An open gate's is only shown on a latched gate if the two share a gap, and that one shows its own.
- The map shows a name whole or not at all, as near its spot as it fits in the part of its pen
  that's on the screen. It hides no group, fence, gate or route.

### Files
- If something else changes the yard's file, it isn't overwritten. A yard that can't be saved says so
  on the screen, and is printed at exit.
- A plan is written whole or not at all. If the file in its way holds a yard, even through a link,
  the refusal says that, and not that it "isn't a plan".
- A plan's start has a group's capital letters, a count that a group could have and the whole word
  "from". A file with so much as a blank line or a space before that isn't a plan.
- A dot that starts the yard's file name isn't an ending, so the plan for `.north` is `.north.txt`.
- A written plan's first line has all the names of each space, as in "pen X/Y", but no "(over 50)".
