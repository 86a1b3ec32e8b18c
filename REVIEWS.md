# Reviews

## 2027-01-08, after One more, Yaw (c380878)

I found one bug, a narrow one in Trophy shot, and none in One more, Yaw.

### The bug: Trophy shot can show one drawing and put another in the cabinet

1. On a first visit, make one Kontomire ring on the right. Put it in the cabinet as "Green".
2. Press Fresh mound, and make one Sobolo ring on the left. Open Trophy shot, name it "Red", and
   leave that open.
3. In a second tab, open the cabinet and bring on "Green".
4. Back in the first tab, press Put it in the cabinet.

**Right answer:** the drawing that goes in is the one on the cup. Either the cup changes to the
green ring along with the mound, or the red ring goes in. Nobody would name and keep a picture
expecting to get another.

**What it did:** the cup went on showing the red ring, and the page said "“Red” is in the cabinet.
Ayekoo!" The trophy called "Red" holds the green ring. The red ring isn't lost, since it's there as
"Left on the bench". The two drawings here have the same figures.

### For the owner to decide

README.md allows each of these, but they could hurt.

- **A tab can be left unable to save, even with room.** Make a ring while storage is full, free the
  room, and make a ring in a second tab. The first tab's next two rings weren't saved, and a reload
  lost all three. It says that it can't save, but not that the cabinet is the way out.
- **Y and a quick Undo throw away what could be redone.** Undo a turn, press Y, and press Undo
  before the thump lands. The picture is unchanged, but Redo is greyed and that turn is gone.
- **An interruption greys One more, Yaw even after its turn is undone.** Make a ring, hold Space,
  press Tab, let go, and Undo. The ticket says that the ring is now the latest turn, but it can't
  have another thump.
- **On a full drawing, an extra thump can add a trace of colour.** If it takes the picture past
  45,000 points, the whole mound is kneaded. In 6 of 10 such thumps a colour gained area, by 0.12%
  at most. The ticket says "never adds colour", but also asks for what a tap of water does. I
  measured this in the rules, and not on the screen.
- **A crafted file can still stall the page.** One with 490 large stacked triangles was let in, and
  one stroke across it froze the page for 15 seconds.

### What else I tried

The built page, in Chromium, with mouse, keyboard and touch. All of this kept to the rules.

- One more: 300 in a row, after Undo, Redo and Fresh mound, during a replay, in a rose, with a
  resting or sliding finger, under dialogs, after hiding the tab, and at 390 by 800. Undo stops at
  100 steps.
- Replays of taps, swipes and long stirs on drawings of over 42,000 points. Each began within 0.7
  seconds, ended within 3.7, and gave back the same pixels.
- Files that were cut short, doubled, reformatted or deeply nested, with odd names and the years 0
  and 9999. Removing a trophy while another tab renames it.
- Killing the browser lost only the thump since the last pause. With no locks, two tabs added the
  same trophy twice, which does no harm.

Through tests that I didn't commit, 1,920 extra thumps on mixed drawings each left a clean hole. In
212 kneadings, sampled at 1,500 spots each, I saw no wide piece of colour go.

Four slips that I planted in a scratch copy left all 118 claims proved: storing a drawing without
its Sobolo, storing only a trophy's first 200 bytes, ignoring the chosen helping, and greying One
more, Yaw after an Undo. I've corrected README.md to say that those jobs aren't proved.

## 2027-01-08, a second look (d617ded)

The code is the same as in the review above, whose findings are still open. I looked where it
didn't, and found two more bugs.

### Bug 1: a brisk curve on a busy mound is folded as straight lines, where the hand never went

1. On a first visit, with a spoon, make six straight feathers across the mound and six down it, each
   about 70% of its width. That's 12 – 12, and about 38,000 points.
2. Choose Shito, and sweep one circle round the middle in one second, two thirds of the mound wide.

**Right answer:** a round feather along the hand's path, as the same sweep gives on a fresh mound.
You "drag to fold the dough over", so the fold belongs where you dragged. It could fairly come late.

**What it did:** it folded a triangle or a four-sided figure, with sharp corners, and cut through
the work inside the circle. That happened in all seven runs, four by mouse at 1280 by 800 and three
by touch at 390 by 800. The fold strayed from the hand by 16% to 31% of the mound's width, against
0.4% on a fresh mound, and once went straight through the middle. The browser had reported about
120 places, all on the circle. The page gives no warning, and saves the result. Undo takes it back.

The speed at which this starts depends on the machine. Here, a circle of 1.5 seconds was nearly
round, and one of two seconds was round. With the processor slowed four times, a circle of two
seconds became a narrow V, and one of three seconds became a triangle.

### Bug 2: a double click on Bring it on puts a stray ring on the drawing

1. At 1280 by 800, make a ring and put it in the cabinet as "A". Make another, and put that in as "B".
2. Open the cabinet, and double-click A's Bring it on, with 120 ms between the clicks.

**Right answer:** A comes on as it was kept, with one ring at 1 – 1, as it does for one click. Both
clicks were meant for the button. A double click on Remove doesn't answer the question that opens
under it.

**What it did:** A came on with a second ring where the button had been, at 2 – 2, and was still so
after a reload. The trophy itself is unharmed, and Undo takes the ring off until you reload.

### For the owner to decide

- **A name can have 32 letters, but only 16 emoji.** README.md says "up to 32 characters". The field
  stops taking them, so you can see what you'll get.
- **Y does nothing on a Russian keyboard layout,** though Ctrl+Z works there. The button is the way
  round it.

### What else I tried

The built page, whose JavaScript is the same as the release's, in Chromium with no GPU and not on a
real phone. All of this kept to the rules.

- Saving the PNG straight after typing its name, on a busy drawing and a slowed processor. Names
  with slashes, markup, accents and Hebrew. Dates in four time zones, from UTC−11 to UTC+14.
- Long stirs with colour and with water, and 200 taps of roses on one spot. Copies of those drawings
  were let back in. Five taps a second on a busy drawing were thumped 18 times in 20.
- Letting go outside the bowl, a second mouse button, a pen, and resizing with a hand in. Sixty
  random bursts of play, after each of which the saved score matched, and Undo and Redo were exact.
- Storage that was refused, full or cleared while the page was open. Twelve quick reloads, some with
  the clock put back, and going Back to a drawing that another tab had changed.
- A cabinet of 300 small trophies, which opened in order in 0.4 seconds. Files with a byte order
  mark, in UTF-16, and a PNG opened as a copy.
- The page and its dialogs at five sizes, from 320 by 568 to 1280 by 720, and shortcuts with the
  focus on a pot or in the cabinet.
