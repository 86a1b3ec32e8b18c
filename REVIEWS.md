# Reviews

## 2027-01-08, after One more, Yaw (c380878)

I found one bug, a narrow one in Trophy shot, and none in One more, Yaw.

### The bug: Trophy shot can show one drawing and put another in the cabinet

1. On a first visit, make one Kontomire ring on the right. Put it in the cabinet as "Green".
2. Press Fresh mound, and make one Sobolo ring on the left. Open Trophy shot, name it "Red", and
   leave that open.
3. In a second tab, open the cabinet and bring on "Green".
4. Back in the first tab, press Put it in the cabinet.

**Right answer:** the drawing that goes in is the one on the cup. Either the cup changes to the
green ring along with the mound, or the red ring goes in. Nobody would name and keep a picture
expecting to get another.

**What it did:** the cup went on showing the red ring, and the page said "“Red” is in the cabinet.
Ayekoo!" The trophy called "Red" holds the green ring. The red ring isn't lost, since it's there as
"Left on the bench". The two drawings here have the same figures.

### For the owner to decide

README.md allows each of these, but they could hurt.

- **A tab can be left unable to save, even with room.** Make a ring while storage is full, free the
  room, and make a ring in a second tab. The first tab's next two rings weren't saved, and a reload
  lost all three. It says that it can't save, but not that the cabinet is the way out.
- **Y and a quick Undo throw away what could be redone.** Undo a turn, press Y, and press Undo
  before the thump lands. The picture is unchanged, but Redo is greyed and that turn is gone.
- **An interruption greys One more, Yaw even after its turn is undone.** Make a ring, hold Space,
  press Tab, let go, and Undo. The ticket says that the ring is now the latest turn, but it can't
  have another thump.
- **On a full drawing, an extra thump can add a trace of colour.** If it takes the picture past
  45,000 points, the whole mound is kneaded. In 6 of 10 such thumps a colour gained area, by 0.12%
  at most. The ticket says "never adds colour", but also asks for what a tap of water does. I
  measured this in the rules, and not on the screen.
- **A crafted file can still stall the page.** One with 490 large stacked triangles was let in, and
  one stroke across it froze the page for 15 seconds.

### What else I tried

The built page, in Chromium, with mouse, keyboard and touch. All of this kept to the rules.

- One more: 300 in a row, after Undo, Redo and Fresh mound, during a replay, in a rose, with a
  resting or sliding finger, under dialogs, after hiding the tab, and at 390 by 800. Undo stops at
  100 steps.
- Replays of taps, swipes and long stirs on drawings of over 42,000 points. Each began within 0.7
  seconds, ended within 3.7, and gave back the same pixels.
- Files that were cut short, doubled, reformatted or deeply nested, with odd names and the years 0
  and 9999. Removing a trophy while another tab renames it.
- Killing the browser lost only the thump since the last pause. With no locks, two tabs added the
  same trophy twice, which does no harm.

Through tests that I didn't commit, 1,920 extra thumps on mixed drawings each left a clean hole. In
212 kneadings, sampled at 1,500 spots each, I saw no wide piece of colour go.

Four slips that I planted in a scratch copy left all 118 claims proved: storing a drawing without
its Sobolo, storing only a trophy's first 200 bytes, ignoring the chosen helping, and greying One
more, Yaw after an Undo. I've corrected README.md to say that those jobs aren't proved.
