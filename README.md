# Cattle Alley Gates

Draw pens, alleys and swinging gates in the terminal, then see how to set each gate so that one
group moves without meeting another.

    stet build
    tmp/main              # a practice yard, which isn't saved
    tmp/main yard.json    # your own yard, saved after every change

In the practice yard, type `mLLLJJ` and Enter to plan a move of group A to the southeast pen. The
gates come in walking order, and Enter again makes the move.

    o─────────────o─────────────o─────────────o   Watch 1 side alley.
    │ · · · · · · │   ·   ·   · │ · · · · · · │
    │ · · A 42· · │             │ · · C 35· · │   Hold them back, and set:
    │ · · ↓ · · · │   ·   ·   · │ · · · · · · │   Gate 1: latch south at 12,36
    │ · · ↓ · · · │             │ · · · · · · │   Gate 4: keep east
    o───● ↓   o───o───o═══2═●───o───o═══3═●───o   36 ft side alley at 44,40
    │   1 → → → → → → → → → → → → → → ↓   ║   │   Gate 6: keep south
    │ · ║ ·   ·   ·   ·   ·   ·   ·   ↓   5   │   Gate 2: keep west
    o───●═4═══o───────o     o───────o ↓ + ●───o   Gate 3: keep west
    │ · · · · · · · · │░░░░░│ + + + ↓ ← + + + │   Gate 5: latch north at 80,24
    │ · · · · · · · · │░░░░░│ + + + ↓ + + + + │   Once they're all in:
    │ · · · · · · · · │░░░░░│ + + + ◎ + + + + │   Gate 5: latch west at 68,36
    │ · · · B 60· · · ●░░░░░o + + + + + + + + │

`o` is a post, `●` a hinge, `═` a latched gate and `┄` an open one. `◆` marks the posts that a gate
can latch to, `+` the destination and `░` a side alley. Places are in feet east and south of the
corner of a field that's 4,000 ft square, and the cursor moves 4 ft at a time.

A gate's number is next to its hinge, and is shown whole or left out. Where there isn't room for two
without their running together, a latched gate's comes before an open one's, and then the lower.

| Key | What it does |
|-|-|
| arrows, `hjkl` | Move the cursor, five times as far with Shift |
| `f` | Draw fences at any angle. Enter builds one, and Esc stops |
| `x` | Cut a gap along a fence |
| `p` | Set a post, such as one across the alley from a hinge |
| `g` | Hang a gate here. The arrows set its length, and Tab picks the post that it starts at |
| `s` | Swing the gate at the cursor |
| `c` | Put cattle in this space, or correct their count |
| `n` | Name this pen, and set its head limit. A blank name removes both |
| `/` | Go to a pen by its name. If you're choosing a destination, plan the move there |
| Tab, `m` | Go to the next group, and move the group that's here. Tab then goes to the next empty named pen with room |
| `w` | Write down the plan that you're reviewing, as a text file beside the yard's |
| `d`, `u`, `q` | Delete what's at the cursor, undo, and quit |

A pen is the ground around a spot, bounded by fences and by every line where a gate can latch. Its
name is 1 to 12 letters (A to Z), digits or hyphens, and shows on the map, in the list of groups and
on its gates' lines in a plan. With pens named 12 and 40, `/12`, Enter, `m`, `/40` and Enter plan a
move from one to the other.

A move that would end over the limit is refused. A space with several names is called by them all,
as in "pen X/Y", and has the sum of their limits, or none if one of them has none. A count, an edit
or a swing by hand may put a group over its limit, and the list then says so.

The gates that shut a group in come in walking order too, unless that would leave the animals a way
out of the yard between two lines. They then come in an order that doesn't. If none is found, the
plan is headed THEY COULD LEAVE THE YARD, and the way out is listed right after the line that opens
it.

The written plan for `north.json` is `north.txt`, and it replaces the last one. It starts with a line
such as "Move A, 42 head, from pen 12 to pen SE", and then has the screen's warning, headings and
lines. It only replaces a file that's empty or whose first line starts that way, so **notes that you
add below a plan's first line are replaced with it.** Any other file is left as it was, even through
a link. A yard that's itself kept as `north.txt` gets no plan.

Each dead end has its own line, even when two are the ends of one straight alley, and a plain pen or
bay takes one line on each side of the route. Where the drawing doesn't settle whether two separate
shaded stretches are one pen or two dead ends, each gets a line. Some shaded ground takes just one:
- Ends that are joined by shading count as a pen, unless the ground is over twice as long as it's
  wide, and each end is at least half as deep as that width.
- A side alley that forks has one line, at the mouth that its arms share. In a slanted alley about
  40 ft wide or more, a side alley right across from the gates may pass for a fork of one end.

A route never passes between a post and a fence that are less than 2 ft apart. Every post is
measured, whether it's a fence's end, a hinge or one that you set. A gap beside a latched gate isn't
measured, and nor is the room that an open gate takes up. For keeping groups apart and fenced in,
every gap counts as open, however narrow.

## What's proved
- A gate is never latched to a post that's farther off than its length, or over a foot nearer.
- A plan lists no gate twice for the drive, or twice for shutting the group in, and leaves out none
  that has to swing. Shutting in comes last, and every side alley that was found is listed.
- A plan without the warning leaves no way out of the yard, once the gates are set for the drive or
  after any line that shuts the group in. The moment of a swing doesn't count, and nor does an animal
  that has wandered back out of its new space. Each plan is checked for this, from the same passages
  as the checks below, and gets the warning if it fails. Working out how the gates stand after each
  line is only tested, and so is that no warning is needless.
- The plan that you review and carry out passed the checks below, on the yard as it is now.
- A move keeps every group and its head count, and only the chosen group's spot changes. The gates
  end where the plan left them, and the fences, posts, names and limits don't change.
- Swinging a gate by hand changes nothing but that gate's position.
- Deleting what's at the cursor removes no name or limit.
- A save only replaces a file that was just seen to hold what this program read or tried to write,
  however often it's retried.
- Writing a plan changes nothing in the program but the notice: no cattle, no gate, not your place
  in the plan and nothing to undo.
- Writing a plan down skips none of its lines, and keeps them in order. That the file ends up matching
  the screen is only tested, as is its first line.
- Files are only changed by a save, or by writing a plan.
- A plan only replaces a file that was just seen to be empty or to start as a plan does, and never
  the yard's own. Choosing the plan's file, and telling a plan's start from other text, are only
  tested.

A plan's words aren't proved. What each line, heading and warning says is only tested, on the screen
and in the file.

The proofs say nothing of a command that panics. That command is dropped, and the yard is kept.

## What's checked at run time
Nothing is offered or done until it passes these checks, and each is proved to let no bad case by.
- **The yard, as it's opened and after every edit or move:**
  - No animal can walk to another group or out of the yard.
  - Each gate is at one of its own posts, and no two latched gates cross or share a gap.
  - No two pens have the same name, whatever its capitals. No pen has two, and no name is outside
    the fences.
- **Every plan:**
  - No two groups can meet, and no waiting group can leave the yard, even while its gates swing.
  - The moving group ends up fenced in. It may be able to leave the yard on the way, and the plan
    then has the warning.
  - No fence or latched gate cuts any of the group off from the destination. A gap of any width
    counts as a way here, so animals behind a narrow one may be left behind.
  - The route itself goes through none of the gaps that were found to be under 2 ft. Finding those is
    only tested, and a gap beside a latched gate isn't measured.
  - For the drive and after it, each gate is open or at one of its own posts, and no two latched
    gates cross or share a gap.
  - The group isn't shut in a space that's over its limit. This check is also proved to refuse no
    plan that's within the limit.
- **Every swing by hand:** no two groups can meet while that gate is unlatched. A group may be able
  to leave the yard during the swing.

None of these checks asks whether a gate has room to swing past the other latched gates. Plans are
only tested to keep clear of gates that hold another group, and a swing by hand may go through any.

The checks' proofs start from each gate's list of posts, the passages between areas of ground, which
area each group and each name is in, and short tests of whether two lines cross, whether a gate
shuts a passage and whether two gates are the same one. Those tests, and working the rest out from
the drawing, are only tested.

## What's only tested
- That the passages match the drawing, against a second method that looks for closed rings of fence.
- That every post a gate can swing to is found, and none that a fence keeps it from.
- That a plan never swings a gate through one that holds another group.
- That every gap under 2 ft is found, and a way round it taken if there is one, against a second
  method that nails a rail across each.
- That a move is offered when there's a way, that the plan passes its checks, and that it leaves the
  other groups' ground as it was.
- That a group that's said to be in the way is one of the fewest that have to be moved, against
  taking every set of groups out of small yards.
- That a plan leaves no way out of the yard if some other plan would leave none, against every
  setting of small yards. On a very hard yard the search gives up after 100 million steps, which is
  a second or two. The cheapest route is then offered, with its warning.
- That the group is shut in in walking order if that's safe, and otherwise in a safe order if there
  is one, against every order on small yards. So is where each way out is listed.
- That the gates leave the least ground open, against every setting of small yards. Where very many
  gates compete, the search stops early and may leave more. The plan still shows what's open.
- Finding side alleys, their lengths, the route on the map and walking order, against random mazes
  that are paced out square by square. Dead ends, open pens and rows of pens are also tried at nine
  angles. Beside slanted fences, a plan may list the outer corner of a bend, or a strip of the alley
  itself.
- That each dead end has its own line, length and place, in walking order, on straight alleys up to
  52 ft wide at nine angles, with and without side alleys off them.
- That each side alley's line has a place of its own, which is in its ground or, for a sliver, just
  outside it and not across a fence, on random yards with slanted fences.
- That all ground over 24 ft from the route is listed as a side alley, outside the group's old and
  new spaces, and that a plain pen's takes one line on each side of the route.
- A plan's words and warnings. On random yards, a manager who reads only the screen has to end up
  with the gates that were checked, and is never told to latch one where another still is.
- That names and limits change no route, gate setting or other refusal, against the same random
  yards without names.
- Which pens a gate or a space is named for, and that a name on the map is whole, in its own pen and
  covers only ground, against the method that looks for rings.
- That each number on the map is whole and its own gate's, and which are left out, on random yards.
- That no name is on a fence or a gate, and what `n`, `/` and Tab do.
- That a written plan says what the screen does, word for word, on random yards.
- The rest of the screen, and saving a yard or a plan through crashes and disk faults.

With 858 pens filling the field, named or not, an edit or an ordinary plan takes under half a second,
and one that has to look for a safer route under a second. With 11,000, an edit takes up to 4
seconds, or 7 if they're all named, and a plan up to 20. Writing it down takes about a second.
