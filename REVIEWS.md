# Reviews

## 2027-01-08, at 9ed7719
Places are in feet.

### What was tried
- 40,000 plans on random yards, square and slanted, against a separate flood fill. None panicked, let
  two groups meet, left a group unfenced, or was wrong about a way out of the yard.
- Lots of up to 1,716 pens: square, slanted, with open or missing gates, and beside a pasture.
- `w` in the built program: a long scrolled plan, odd file names, links, and other files in its way.
- Saving: a file that's cut short, linked or changed while in use, a missing folder, and three signals,
  Ctrl-C and a closed terminal just after an edit.

### Bugs, worst first
**1. A plan across a large pasture beside many pens freezes the screen for a minute or more.** This
writes 858 pens whose alleys open onto a pasture that's 2,000 ft wide:

```python
import json
cols, rows, wide, deep, pasture = 33, 26, 15, 35, 500  # in steps of 4 ft
P = lambda x, y: {"x": x, "y": y}
edge, south = cols * wide, rows * (deep + 3)
runs = [[(0, 0), (0, south), (edge + pasture, south), (edge + pasture, 0), (edge, 0)]]
posts, gates = [], []
for top in range(0, south, deep + 3):
    y = top + deep
    runs.append([(0, top), (edge, top)])
    for x in range(0, edge, wide):
        runs += [[(x, y), (x + 1, y)], [(x + 4, y), (x + wide, y), (x + wide, top)]]
        posts.append(P(x + 1, y + 3))
        gates.append({"number": len(posts), "hinge": P(x + 1, y), "length": 12, "post": P(x + 4, y)})
json.dump({"fences": [{"from": P(*a), "to": P(*b)} for r in runs for a, b in zip(r, r[1:])],
           "extra_posts": posts, "gates": gates, "groups": [{"number": 1, "head": 100, "spot": P(2, 2)}],
           "pens": [{"name": "end", "spot": P(2, south - deep)}]}, open("lot.json", "w"))
```

- Input: open lot.json, and type `m`, `/end` and Enter.
- Right: a plan in about a second. README.md gives under half a second for 858 pens that fill the
  field, and up to 20 for 11,000.
- Seen: nothing changes on the screen for about a minute. With `pasture` at 100, it takes 0.7 s. It
  takes 13 s with 400 pens (`16, 25, 30, 35, 500`), and 3.5 minutes with 1,716 (`33, 52, 15, 16, 500`).

**2. A dead end's line sends the rider to another dead end, across a fence.**
- Input: one fence runs through 36,48; 24,60; 12,48; 60,0; 120,60; 60,120; 24,84; 48,60; 36,48, and
  another through 72,36; 48,60; 72,84. Set posts at 24,36 and 84,96. Hang 17 ft gates from 36,48 to
  24,36, and from 72,84 to 84,96. Put group A at 24,48, and plan its move to 48,84.
- Right: the corners north and east of the post at 48,60 are both shaded, and a fence parts them. So
  each has a line with a place in it, such as 48,56 and 52,60 (NOTES.md, rule 10).
- Seen: "28 ft side alley at 48,56" comes twice, on the screen and in the written plan, which has no
  map. That place is in the north corner, and no line leads to the east one. Ten of the random plans
  had a repeated line.

**3. A 4 ft gate can't be picked, and shows no number, if a later gate shares its hinge.**
- Input: one fence runs through 8,24; 4,24; 4,4; 40,4; 40,40; 4,40; 4,24, and another from 24,24 to
  40,24. At 12,24, hang a 4 ft gate to 8,24, and then a 12 ft gate to 24,24. Try to swing gate 1.
- Right: some place for the cursor picks gate 1, and the map shows its number, since plans go by that.
- Seen: at 12,24, `s` swings gate 2. At 8,24, it says "Put the cursor on a gate first." Gate 1 has no
  point between those, and there's no 1 on the map.

### For the owner to decide
Each of these was seen. README.md or NOTES.md names or allows the first five.
- **A route may go through a 9 inch gap beside a latched gate, with no warning.** It did between a gate
  latched from 40,40 to 60,44 and a fence that ends at 56,44.
- **Cattle may be left behind a gap that's too narrow for them.** With half of a group's space behind
  a 9 inch gap, the plan says nothing of that ground, and the move counts them all as moved.
- **A plan may swing a gate through one that it says to keep latched.** A 24 ft gate at 32,32 is to go
  from east to south, and a gate from 56,36 to 36,56 is in the way. The list just says "Gate 2: keep
  southwest". By hand, `s` makes that swing even when gate 2 holds another group.
- **A pen's limit misses any corner that its own gate can close off.** Pen Sick holds 10, and its gate
  can also latch to a post on its side fence. Choosing a spot in that 12 by 16 ft corner offers to shut
  42 head in there.
- **`w` replaces any north.txt that doesn't read as a yard.** That includes the owner's own notes, a
  yard that's cut short, and whatever file a link named north.txt leads to.
- **`c` on a fence changes the count of the group to its east, without naming it.** In the practice
  yard, `c7` and Enter at 60,12 take C from 35 head to 7. On a fence with no group there, it's refused.
- **A new plan file can only be read by its owner** (mode 600), which may stop a shared folder or
  another account from printing it.

## 2027-01-08, at 00e4df1
The code is as the review above found it, so this one looked elsewhere. Places are in feet.

### What was tried
- What refusals say, the map's labels, and the gates' state between one line of a plan and the next.
- 35,000 plans on random yards, up to ten in a row with each carried out, and 450 moves in a row in
  the built program on three 36-pen lots. None panicked, or failed once it was offered.
- Alleys with a dead end one way and a way out the other, at five angles. Both always got a line.
- 60 runs of random edits and undos, each saved and opened again. Each kept its total head count.
- 858 pens with 818 groups in them, where each command took under a second. A round tub, small
  screens, an empty file, a folder, unknown JSON fields and the yard that's printed at exit.

### Bugs, worst first
**1. A refusal says to move a group that needn't be moved, and doesn't name the one that must.**
- Input: one fence runs round the block from 4,4 to 160,160, and another through 40,16; 40,148;
  80,148; 80,16. Three more run from 28,16, 92,16 and 124,16 straight south to the outer fence. At
  28, 40, 80, 92 and 124 ft east, hang a 12 ft gate from 16 ft south to a post on the north fence. Put
  A at 12,12, B at 56,40 and C at 104,40. Plan A's move to 140,12.
- Right: "Group C is in the way." An empty alley goes round B's pen, and every way goes through C's.
  With C gone, the move is offered and B stays where it is.
- Seen: "Group B is in the way. Move them first." With B gone, the move is still refused, and only
  then is C named. A manager who does as he's told drives B out of its pen for nothing.

**2. A latched gate shows the wrong number if an open one was last latched in the same gap.** Two
gates that face each other across a north-south alley can stand like this.
- Input: in a new yard, type `llphhg`, Enter, `sllg`, Enter and `shhs`. Gate 1 is then latched from
  8,8 to 16,8, and gate 2, which is hinged at 16,8, is open.
- Right: the latched gate shows 1, since a plan's lines go by these numbers.
- Seen: it's drawn as `●═2═◆`, and there's no 1 on the map. In a 12 ft gap, two-digit numbers run
  together, so gates 11 and 12 show as `●═112═●`. So does a plan's map: it showed 410 where the list
  said "Gate 41 (pen 9): leave open" and "Gate 10 (pen 10): keep west".

**3. A group's letter and count vanish from the map beside a slanted fence.**
- Input: in the practice yard, type `llfljjj`, Enter and Esc. The fence passes 16 inches from A's spot.
- Right: the map still shows A, with its count or `…`. NOTES.md has the manager go by that letter to
  delete a group, and to tell which side of a new fence it's on.
- Seen: no A, 42 or `…` is on the map. Only the dots of its space are left, and the list still has it.

### For the owner to decide
Each of these was seen, and the spec or NOTES.md allows it.
- **Shutting a group in can open a way out of the yard, with no warning.** One fence runs through
  16,28; 4,28; 4,4; 28,4; 28,28; 120,28; 120,40; 88,40; 88,64; 4,64; 4,40. Others run from 16,40 to
  64,40 and from 76,40 to 88,40, and there's a post at 76,28. Gates 1 to 3 are hinged and latched at
  28,28 and 16,28; 4,40 and 4,28; 76,40 and 64,40. Move a group from 16,12 to 44,52. The plan says
  "Watch 2 side alleys.", and ends by latching gate 2 and then gate 3. Between those lines, the cattle
  can walk out by gate 3's gap and off the yard by the one that gate 2 has left. The other order has no
  such moment, but isn't walking order. 656 of the 35,000 random plans had one, and no warning.
- **"To pen SE" may mean that pen and any unnamed ground that it's left open to.** In the ticket's north
  yard, press `s` twice at 80,36, put 5 head at 84,28 and move A to SE. The pen's gate holds those five,
  so A is left with the run of the alley too. The notice, the list and the written plan, which has no
  map, all just say "pen SE". So they do if gate 5 is open and free, but was last latched where gate 3
  now holds the five. A then has the unnamed northeast pen as well.
- **Typing another pen's name while reviewing makes the move that's on the screen.** In the north yard,
  plan A's move to SE, and then type `/sick` and Enter. The `/` is ignored in silence, and Enter moves A
  to SE. `u` takes it back.
- **`s` says nothing when a swing opens the yard for a moment.** It swung a gate from a gap in the outer
  fence to across the alley, with a group standing beside it.
