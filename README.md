# Cattle Alley Gates

In a feedlot, one gate often closes a pen in one position and blocks the alley in another. This
program lets you draw your pens, alleys and gates in the terminal. You then pick a group of cattle
and a destination, and it tells you how to set each gate so that the group gets there without
meeting another. It lists the gates in walking order, with any side alley that the animals could
still wander into.

## Your first move
Build the program, and open a yard that doesn't exist yet. It's saved after every change.

    stet build
    tmp/main yard.json

Type these keys, with `⏎` for Enter. `h`, `j`, `k` and `l` move the cursor 4 ft west, south, north
and east, and their capitals move it 20 ft.

| Type | What happens |
|-|-|
| `fLL⏎J⏎HH⏎K⏎⏎` | You fence a box that's 40 by 20 ft. |
| `LfJ⏎⏎` | A fence down the middle makes two pens of it. |
| `kxkkk⏎` | You cut a 12 ft gap in that fence. |
| `g⏎` | You hang a gate in the gap. |
| `hhhc25⏎` | You put 25 head in the west pen. They are group A. |
| `mL⏎` | The program plans their move to the east pen, and shows you the plan. |
| `w` | It writes the plan down in `yard.txt`. |
| `⏎` | It makes the move, and says "Moved group A, all 25 head." |
| `q` | You quit. |

The yard ends up like this:

    o─────────o─────────o
    │         ● · A 25· │
    │   ·   · 1 · · · · │
    │         ║ · · · · │
    │   ·   · o · · · · │
    o─────────o─────────o

`yard.txt` has the plan for you to carry out to the gates. A place such as 16,12 is in feet east and
south of the corner of the field, which is 4,000 ft square.

    Move A, 25 head, from 16,12 to 36,12
    No side alley is left open.
    Hold them back, and set:
    Gate 1: swing open
    Once they're all in:
    Gate 1: latch south at 28,24

For a larger example, run `tmp/main` with no file. That opens a practice yard, which isn't saved.
Type `mLLLJJ⏎` there to plan a move of group A to the southeast pen.

    o─────────────o─────────────o─────────────o   Watch 1 side alley.
    │ · · · · · · │   ·   ·   · │ · · · · · · │
    │ · · A 42· · │             │ · · C 35· · │   Hold them back, and set:
    │ · · ↓ · · · │   ·   ·   · │ · · · · · · │   Gate 1: latch south at 12,36
    │ · · ↓ · · · │             │ · · · · · · │   Gate 4: keep east
    o───● ↓   o───o───o═══2═●───o───o═══3═●───o   36 ft side alley at 44,40
    │   1 → → → → → → → → → → → → → → ↓   ║   │   Gate 6: keep south
    │ · ║ ·   ·   ·   ·   ·   ·   ·   ↓   5   │   Gate 2: keep west
    o───●═4═══o───────o     o───────o ↓ + ●───o   Gate 3: keep west
    │ · · · · · · · · │░░░░░│ + + + ↓ ← + + + │   Gate 5: latch north at 80,24
    │ · · · · · · · · │░░░░░│ + + + ↓ + + + + │   Once they're all in:
    │ · · · · · · · · │░░░░░│ + + + ◎ + + + + │   Gate 5: latch west at 68,36
    │ · · · B 60· · · ●░░░░░o + + + + + + + + │

On the map, `o` is a post, `●` a hinge, `═` a latched gate and `┄` an open one. `◆` marks the posts
that a gate can latch to, `+` the destination and `░` a side alley.

## Keys
| Key | What it does |
|-|-|
| arrows, `hjkl` | Move the cursor, five times as far with Shift. |
| `f` | Draw fences at any angle. Enter builds one, and Esc stops. |
| `x` | Cut a gap along a fence. |
| `p` | Set a post, such as one across the alley from a hinge. |
| `g` | Hang a gate here. The arrows set its length, and Tab picks the post that it starts at. |
| `s` | Swing the gate at the cursor. |
| `c` | Put cattle in this space, or correct their count. |
| `n` | Name this pen, and set its head limit. A blank name removes both. |
| `/` | Go to a pen by its name. If you're choosing a destination, plan the move there. |
| Tab | Go to the next group. If you're choosing a destination, go to the next empty named pen with room. |
| `m` | Move the group that's here. Enter plans the move, and Enter again makes it. |
| `w` | Write down the plan that you're reviewing, as a text file beside the yard's. |
| `d`, `u`, `q` | Delete what's at the cursor, undo, and quit. |

## What's proved, and what's only tested
The program works out from your drawing which ground is joined to which, and then searches for a
plan. Both of those jobs are only tested. Every plan then has to pass checks before you see it, and
those checks are proved. The words on the screen and in the written plan are only tested.
`stet prove` runs the proofs, and `stet test --scripts` runs the tests.

### Proved
- A gate is never latched to a post that's farther off than its length, or over a foot nearer.
- A plan lists no gate twice for the drive, or twice for shutting the group in, and leaves out none
  that has to swing. Shutting in comes last, and every side alley that was found is listed.
- A plan without the warning THEY COULD LEAVE THE YARD leaves no way out, once the gates are set for
  the drive or after any line that shuts the group in. Each plan is checked for this, and gets the
  warning if it fails. The moment of a swing doesn't count, and nor does an animal that has wandered
  back out of its new space. Working out how the gates stand after each line is only tested, and so
  is that no warning is needless.
- The plan that you review and carry out has passed the checks below, on the yard as it is now.
- A move keeps every group and its head count, and only the chosen group's spot changes. The gates
  end where the plan left them, and the fences, posts, names and limits don't change.
- Swinging a gate by hand changes nothing but that gate's position.
- Deleting what's at the cursor removes no name or limit.
- Files are only changed by a save, or by writing a plan.
- A save only replaces a file that was just seen to hold what this program read or tried to write,
  however often it's retried.
- A plan only replaces a file that was just seen to be empty or to start as a plan does, and never
  the yard's own. Choosing the plan's file, and telling a plan's start from other text, are only
  tested.
- Writing a plan down skips none of its lines, and keeps them in order. Its first line is only
  tested, and so is that the file ends up matching the screen.
- Writing a plan changes nothing in the program but the notice. No cattle move, no gate swings, you
  keep your place in the plan, and there's nothing new to undo.

The proofs say nothing of a command that panics. That command is dropped, and the yard is kept.

### Checked every time
Nothing is offered or done until it passes these checks, and each is proved to let no bad case by.

The yard is checked as it's opened, and after every edit or move:
- No animal can walk to another group or out of the yard.
- Each gate is at one of its own posts, and no two latched gates cross or share a gap.
- No two pens have the same name, whatever its capitals. No pen has two, and no name is outside the
  fences.

Every plan is checked before it's offered:
- No two groups can meet, and no waiting group can leave the yard, even while the gates swing.
- The moving group ends up fenced in. It may be able to leave the yard on the way, and the plan then
  has the warning.
- No fence or latched gate cuts any of the group off from the destination. A gap of any width counts
  as a way here.
- The route goes through none of the gaps that were found to be under 2 ft.
- For the drive and after it, each gate is open or at one of its own posts, and no two latched gates
  cross or share a gap.
- The group isn't shut in a space that's over its limit. This check is also proved to refuse no plan
  that's within the limit.

Every swing by hand is checked too, so that no two groups can meet while that gate is unlatched.

These checks, and the one for the warning, start from each gate's list of posts, the passages
between areas of ground, and which area each group and each name is in. They also use short tests of
whether two lines cross, whether a gate shuts a passage and whether two gates are the same one.
Those tests, and working the rest out from the drawing, are only tested.

### Only tested
The tests draw thousands of random yards, and compare the program's answers with slower methods.
- The passages match the drawing, by a second method that looks for closed rings of fence.
- Every post that a gate can swing to is found, and none that a fence keeps it from.
- Every gap under 2 ft is found, and a way round it is taken if there is one. The second method
  nails a rail across each.
- A move is offered when there's a way. Its plan passes the checks, leaves the other groups' ground
  as it was, and never swings a gate through one that holds another group.
- A group that's said to be in the way is one of the fewest that have to be moved. The test takes
  every set of groups out of small yards.
- A plan leaves no way out of the yard if some other plan would leave none, and its gates leave the
  least ground open. The tests try every setting of small yards.
- The group is shut in in walking order if that's safe, and otherwise in a safe order if there is
  one. The test tries every order on small yards, and checks where each way out is listed.
- Side alleys, their lengths, the route on the map and walking order agree with mazes that are paced
  out square by square. Dead ends, open pens and rows of pens are also tried at nine angles.
- Each dead end has its own line, length and place, in walking order. That's tried on straight
  alleys up to 52 ft wide at nine angles, with and without side alleys off them.
- Each side alley's line has a place of its own, even beside slanted fences. It's in that ground or,
  for a sliver, just outside it and not across a fence.
- All ground over 24 ft from the route is listed as a side alley, outside the group's old and new
  spaces. A plain pen's takes one line on each side of the route.
- A manager who reads only the screen ends up with the gates that were checked, and is never told to
  latch one where another still is. A written plan says what the screen does, word for word.
- Names and limits change no route, gate setting or other refusal.
- A gate or a space is named for the right pens, and no name is on a fence or a gate. A name on the
  map is whole, is in its own pen and covers only ground.
- Each number on the map is whole and its own gate's, and is only left out when it has to be.

The keys and the rest of the screen are only tested too. So is saving a yard or a plan through
crashes and disk faults.

## Fine print
NOTES.md lists the rules that must always hold, and the smaller ones that aren't given here.

### Pens, names and limits
A pen is the ground around a spot, bounded by fences and by every line where a gate can latch. Its
name is 1 to 12 letters (A to Z), digits or hyphens, and shows on the map, in the list of groups and
on its gates' lines in a plan. With pens named 12 and 40, `/12⏎m/40⏎` plans a move from one to the
other.

A move that would end over the limit is refused. A space with several names is called by them all,
as in "pen X/Y", and has the sum of their limits, or none if one of them has none. A count, an edit
or a swing by hand may put a group over its limit, and the list then says so.

### Gates and gaps
A gate's number is next to its hinge, and is shown whole or left out. Where there isn't room for two
without their running together, a latched gate's comes before an open one's, and then the lower.

A route never passes between a post and a fence that are less than 2 ft apart. Every post is
measured, whether it's a fence's end, a hinge or one that you set. For keeping groups apart and
fenced in, every gap counts as open, however narrow.

The gates that shut a group in come in walking order, unless that would leave the animals a way out
of the yard between two lines. They then come in an order that doesn't. If none is found, the plan
is headed THEY COULD LEAVE THE YARD, and the way out is listed right after the line that opens it.

### Side alleys
Each dead end has its own line, even when two are the ends of one straight alley, and a plain pen or
bay takes one line on each side of the route. Where the drawing doesn't settle whether two separate
shaded stretches are one pen or two dead ends, each gets a line. Some shaded ground takes just one:
- Ends that are joined by shading count as a pen, unless the ground is over twice as long as it's
  wide, and each end is at least half as deep as that width.
- A side alley that forks has one line, at the mouth that its arms share.

### Written plans
The written plan for `north.json` is `north.txt`, and it replaces the last one. It starts with a line
such as "Move A, 42 head, from pen 12 to pen SE", and then has the screen's warning, headings and
lines. It only replaces a file that's empty or whose first line starts that way, so **notes that you
add below a plan's first line are replaced with it.** Any other file is left as it was, even through
a link. A yard that's itself kept as `north.txt` gets no plan.

### Speed
With 858 pens filling the field, named or not, an edit or an ordinary plan takes under half a second,
and one that has to look for a safer route takes under a second. With 11,000, an edit takes up to 4
seconds, or 7 if they're all named, and a plan takes up to 20. Writing it down takes about a second.

### Known limits
These are the limits of a plan:
- A plan can take minutes where many alleys open, with no gates, onto a very large pasture.
- On a very hard yard, the search for a route with no way out gives up after 100 million steps,
  which is a second or two. The cheapest route is then offered, with its warning.
- Where very many gates compete, the search stops early and may leave more ground open than it had
  to. The plan still shows what's open.
- A gap beside a latched gate isn't measured, and nor is the room that an open gate takes up.
- Animals that stand behind a gap that's too narrow for them may be left behind.
- No check asks whether a gate has room to swing past the other latched gates. A plan may swing one
  through a gate that holds no other group, without saying so.
- "To pen SE" may include unnamed ground that's left open to it. A pen's limit misses a corner that
  its own gate can close off.
- The outer corner of a bend may be listed as a side alley. Beside slanted fences, so may a strip of
  the alley itself.
- In a slanted alley about 40 ft wide or more, a side alley right across from the gates may pass for
  a fork of one end.

These are the limits of the editor:
- A 4 ft gate can't be picked if a later gate shares its hinge. Of two gates in one gap, `s` picks
  the later.
- A swing by hand may go through any other gate, and a group may be able to leave the yard during it.
- A slanted fence can hide a group's letter.
- `c` on a fence corrects the group to its east.
- `/` is ignored while you review a plan, so Enter then makes the move that's on the screen.
- A new plan file can be read only by its owner.
