# Reviews

## 2027-01-09, of 5fd2697

I played the built page in headless Chromium, with a mouse, a pen and the keys. I tried two tabs, full
storage, reloads, outfits of up to 224,000 dots, and 1,677 eraser presses on 82 random outfits. I checked
a grid of dabs for being seen on six frames, and 12 random outfits for coming back pixel for pixel on
their own frame. I didn't try a finger, a real context menu or another browser.

Each case starts with a bare buffalo, paused on frame 0. Points are in the scene's units, and the tip is
medium unless another is named. A ring begins at its top.

### Bugs, worst first

**1. A wing that's drawn on a bird vanishes, where the bird overlaps the back.**

- Input: draw a blue ring of radius 36 round (400, 195), which is a bird. Draw a red line inside it, from
  (385, 215) to (410, 215).
- Right answer: the line shows on the bird and hops with it. README.md says that an open stroke which
  stands on the back beside a bird joins it, "unless it's mostly on the hide and bigger than a leg". This
  one is 25 units long, and a leg is 34. Begun at (385, 202) instead, it does join and show.
- What it did: it said "Paint!", counted one mark of paint, and hid all of the line as the crayon was
  lifted. The picture is pale blue at (398, 215). The line is on the hide, under the bird.

**2. At the top of a near leg, the eraser misses the paint that it's on, and takes something else.**

- Input: draw a thick red line from (520, 319) to (600, 319), and tap a medium blue dab at (560, 341).
  Press the eraser at (560, 326), where the picture is red.
- Right answer: the red line goes. README.md says that the eraser takes the nearest mark, or the top one.
- What it did: it took the blue dab, and left the line. With no dab, and green poured at (560, 420),
  pointing there lights nothing, and a press takes the leg's coat and leaves the line.

**3. The eraser goes through a bird's lent tail, and takes the whole sky.**

- Input: draw a frame, (110, 30), (960, 30), (960, 560), (110, 560), (110, 30), and pour teal at
  (150, 300). Draw a blue ring of radius 26 round (400, 180), which is a bird. Press the eraser on its
  tail at (359, 166), where the picture is blue.
- Right answer: the bird goes, since it's the top mark there, and the tail is in its own crayon.
- What it did: it took the frame and its color, and left the bird. (356, 178) does the same.

### For the owner to decide

README.md gives or implies each of these. I saw them all, and each could upset a child.

- **New stripes vanish on a poured blanket that touches a leg.** Draw (400, 230), (540, 230), (540, 360),
  (400, 360), (400, 230), and pour yellow into it. A blue stripe from edge to edge, (440, 230) to
  (440, 360), is counted, but none of it shows. A stripe that runs in from outside is cut off at the edge.
- **Work can be lost for good.** One scrub of the eraser over 120 dabs is 120 steps, and Undo brings back
  only 100. Wash doesn't ask first, and can't be undone after a reload.
- **In a poured sky, what's drawn in the air first can't be picked up.** In the frame of bug 3, draw a ring
  of radius 18 round (430, 480), and then a string from (430, 400) to (430, 462). The ring belongs to the
  sky, so the string swings without it, and erasing the ring takes the whole sky.
- **A pour takes in scenery that can't be seen.** On frame 540, draw a ring of radius 15 round (420, 260).
  On frame 0, where the body hides it, draw one of radius 45 round (420, 270), and pour into that. The
  first ring appears on the flank, and is no longer in the sky.
- **A blanket that touches a far leg has a leg-shaped hole.** Draw (470, 280), (640, 280), (640, 390),
  (470, 390), (470, 280), and pour at (490, 300). Pouring into the hole, at (560, 360), colors the whole
  leg instead.
- **The eraser can take far paint with almost no warning.** Tap a thin dab at (608, 475), go to frame 36,
  and point at (550, 470). The dab is wholly behind the near leg, and 17 pixels of halo show. A press takes
  it. The ticket has lit lines come to the front, while SPEC.md keeps far paint behind.
- **One long scribble can get two kinds.** Color to and fro on the flank for over 6,000 units, and end
  below the belly. All after the 1,500th dot falls off the hide as a dangle. SPEC.md gives a mark one kind.
- **Some things fall that were meant to stay.** A ground line from (100, 515) to (960, 515) is a dangle on
  a hoof. A hat on the rump, (170, 250), (230, 120), (290, 215), (170, 250), topples.
- **Thin dabs on a part's dark line are hidden.** That was about one in a hundred, on a grid over the scene.
