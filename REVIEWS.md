# Reviews

## 2027-01-09, of 5fd2697

I played the built page in headless Chromium, with a mouse, a pen and the keys. I tried two tabs, full
storage, reloads, outfits of up to 224,000 dots, and 1,677 eraser presses on 82 random outfits. I checked
a grid of dabs for being seen on six frames, and 12 random outfits for coming back pixel for pixel on
their own frame. I didn't try a finger, a real context menu or another browser.

Each case starts with a bare buffalo, paused on frame 0. Points are in the scene's units, and the tip is
medium unless another is named. A ring begins at its top.

### Bugs, worst first

**1. A wing that's drawn on a bird vanishes, where the bird overlaps the back.**

- Input: draw a blue ring of radius 36 round (400, 195), which is a bird. Draw a red line inside it, from
  (385, 215) to (410, 215).
- Right answer: the line shows on the bird and hops with it. README.md says that an open stroke which
  stands on the back beside a bird joins it, "unless it's mostly on the hide and bigger than a leg". This
  one is 25 units long, and a leg is 34. Begun at (385, 202) instead, it does join and show.
- What it did: it said "Paint!", counted one mark of paint, and hid all of the line as the crayon was
  lifted. The picture is pale blue at (398, 215). The line is on the hide, under the bird.

**2. At the top of a near leg, the eraser misses the paint that it's on, and takes something else.**

- Input: draw a thick red line from (520, 319) to (600, 319), and tap a medium blue dab at (560, 341).
  Press the eraser at (560, 326), where the picture is red.
- Right answer: the red line goes. README.md says that the eraser takes the nearest mark, or the top one.
- What it did: it took the blue dab, and left the line. With no dab, and green poured at (560, 420),
  pointing there lights nothing, and a press takes the leg's coat and leaves the line.

**3. The eraser goes through a bird's lent tail, and takes the whole sky.**

- Input: draw a frame, (110, 30), (960, 30), (960, 560), (110, 560), (110, 30), and pour teal at
  (150, 300). Draw a blue ring of radius 26 round (400, 180), which is a bird. Press the eraser on its
  tail at (359, 166), where the picture is blue.
- Right answer: the bird goes, since it's the top mark there, and the tail is in its own crayon.
- What it did: it took the frame and its color, and left the bird. (356, 178) does the same.

### For the owner to decide

README.md gives or implies each of these. I saw them all, and each could upset a child.

- **New stripes vanish on a poured blanket that touches a leg.** Draw (400, 230), (540, 230), (540, 360),
  (400, 360), (400, 230), and pour yellow into it. A blue stripe from edge to edge, (440, 230) to
  (440, 360), is counted, but none of it shows. A stripe that runs in from outside is cut off at the edge.
- **Work can be lost for good.** One scrub of the eraser over 120 dabs is 120 steps, and Undo brings back
  only 100. Wash doesn't ask first, and can't be undone after a reload.
- **In a poured sky, what's drawn in the air first can't be picked up.** In the frame of bug 3, draw a ring
  of radius 18 round (430, 480), and then a string from (430, 400) to (430, 462). The ring belongs to the
  sky, so the string swings without it, and erasing the ring takes the whole sky.
- **A pour takes in scenery that can't be seen.** On frame 540, draw a ring of radius 15 round (420, 260).
  On frame 0, where the body hides it, draw one of radius 45 round (420, 270), and pour into that. The
  first ring appears on the flank, and is no longer in the sky.
- **A blanket that touches a far leg has a leg-shaped hole.** Draw (470, 280), (640, 280), (640, 390),
  (470, 390), (470, 280), and pour at (490, 300). Pouring into the hole, at (560, 360), colors the whole
  leg instead.
- **The eraser can take far paint with almost no warning.** Tap a thin dab at (608, 475), go to frame 36,
  and point at (550, 470). The dab is wholly behind the near leg, and 17 pixels of halo show. A press takes
  it. The ticket has lit lines come to the front, while SPEC.md keeps far paint behind.
- **One long scribble can get two kinds.** Color to and fro on the flank for over 6,000 units, and end
  below the belly. All after the 1,500th dot falls off the hide as a dangle. SPEC.md gives a mark one kind.
- **Some things fall that were meant to stay.** A ground line from (100, 515) to (960, 515) is a dangle on
  a hoof. A hat on the rump, (170, 250), (230, 120), (290, 215), (170, 250), topples.
- **Thin dabs on a part's dark line are hidden.** That was about one in a hundred, on a grid over the scene.

## 2027-01-09, of f669664

The code is as it was in the review above, and I looked where that didn't. Cases begin as they do there.
All input was simulated, in headless Chromium. I didn't try a real phone, a real context menu, another
browser, or two tabs that save in the same instant.

These held up:

- two fingers, a canceled touch, and turning the screen during a stroke;
- saves that were made by four earlier builds, blocked storage, going Back to the page, and another
  tab's change during a stroke;
- the kind of all 17 examples on every third frame;
- far paint behind the near legs, in 420 pictures of 30 random outfits with poured shapes.

I also tried 550 random strokes on five frames, seven small windows, and a save that was cut short,
which is set aside in storage while the page starts afresh.

### Bugs, worst first

**1. A collar vanishes if it ends on a far leg.**

- Input: draw a red line down the neck, from (600, 225) to (600, 395).
- Right answer: it can be seen where it was drawn over the neck, as the same line is if it stops at
  (600, 380). README.md puts a cord that's tied to a far leg behind the near legs. It doesn't put it
  behind the body, or behind the horn that its other end is tied to.
- What it did: it said "Cord!" and counted one, but of 1,808 red pixels, 9 were left when the crayon was
  lifted. It's as good as gone on frames 30, 68, 345 and 540 too. The eraser at (600, 300) leaves it, and
  takes the body's coat if there is one. Of 18 lines down the neck, with x from 600 to 650, 11 lost over
  85% of their ink. On frame 540, a stripe from (230, 490) to (640, 490) vanishes in the same way.

**2. The eraser goes through paint that was drawn on a folded leg.**

- Input: on frame 540, draw a red line from (560, 440) to (560, 515). Go to frame 0, where it runs down
  the front leg. Point the eraser at (528, 420), where the picture is red, and press.
- Right answer: the line is lit, and then goes. README.md says that the eraser takes the nearest mark, or
  the top one.
- What it did: nothing was lit or taken, and presses missed from (532, 402) to (524, 444). With the
  frame and teal sky of the first review's bug 3, the press took the whole sky and left the line. On the
  back leg, (300, 450) to (300, 510) can't be erased from (326, 390) to (335, 462). This is halfway down
  the leg, and not at its top as in the first review's bug 2.

**3. On a small phone on its side, the picture doesn't fit, and swiping to the controls draws on it.**

- Input: open the page in a touch window of 640 by 360 pixels.
- Right answer: the whole buffalo and Play can be seen, as they can at 667 by 360. The style sheet says
  that it provides for "a phone on its side".
- What it did: the canvas is 468 pixels high, and Play and the crayons are below it, over 600 pixels down.
  Scrolled down by 170, the canvas fills the window but for 11 pixels on each side. Swiping up or down on
  it then draws a mark and doesn't scroll. The canvas is too high at 568 by 320 as well.

### For the owner to decide

- **A hand that lands before the pen shuts the pen out.** Rest a finger at (800, 540), and draw with a
  pen or another finger from (400, 300) to (480, 300). The line is ignored, and the resting finger leaves
  a dab of scenery. A comment in hand.stet says that "a resting palm does no harm".
- **If the buttons' release is lost, the eraser goes on erasing.** Hold the left button with the eraser,
  and press the right one too, which asks for the browser's menu. I then sent no release, as an open menu
  may not, and moving with no button down took all four stripes in its way. With the releases it took
  none. Try this with a real menu before calling it a bug.
- **A skirt tears, and its hem swings up over the back.** Draw (240, 330), (620, 330), (650, 450),
  (210, 450), (240, 330). On frame 35 the hem is in pieces, and on frame 540 one of them stands up across
  the body, past the top of the back. README.md gives the rule: such paint rides with the part that it
  touched last.
- **A bird that's drawn legs first can be two birds.** Draw (385, 208) to (385, 180), then (415, 208) to
  (415, 180), and then a ring of radius 30 round (400, 155). The card counts two, one leg hops by itself,
  and the bird is lent no beak or eye.
