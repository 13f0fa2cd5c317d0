# Reviews

## 2027-01-08, at 33b086e

**One bug found.** This review looked where the one below didn't.

### The bug: an unsteady double tap on New game throws the game away

- **Input.** On a 1024 × 768 touch screen, start a game, make a move and press Menu. Tap New game at
  (577, 430), and a quarter of a second later at (607, 430). Both points are well inside the button, and
  30 pixels is about 6 mm on a tablet.
- **The right answer.** "Start a new game? This one will be lost." is still showing, and the game is
  kept. The ticket in 7713458 says "A double press on New game must not answer the question", and
  README.md says that "a double press answers nothing". Two such taps on Take back do count as one.
- **What it did.** The second tap pressed Start over, which had appeared under the finger, and a new game
  was dealt. That happened five times in five. A game with 20 moves was lost in the same way, and neither
  a reload nor Take back brings it back.
- **How far it goes.** The game was lost with taps 30 or 50 pixels apart, at each gap that I tried from
  0.12 to 0.5 seconds, and was kept with taps up to 28 apart. It was also lost at 768 × 1024, 820 × 1180,
  1180 × 820 and 1280 × 800, and at 740 × 360 with New game scrolled to just below the middle. It was
  kept at 360 × 640, and Clear and Practise lost nothing at 1024 × 768 or either phone size.
- **With a mouse,** it was lost after two clicks 6 pixels and 0.1 seconds apart, sent as two single
  clicks. I had no real mouse, so I don't know how far one has to slip before its system reports that.

### What else I tried

The built page, in Chromium only, with emulated touch. None of this showed another bug.

- Every screen at 21 window sizes from 280 to 2,560 pixels wide, and at four with larger text. Dark mode,
  high contrast and reduced motion.
- A whole game of the 12s by keyboard alone. Real audio, with the sound turned off and on 21 times.
- Leaving the page while eggs hatch, moving in another tab, and returning by the browser's Back.
- Playing on with storage full, and with it blocked. A chart that has seen 10,000 games stays quick.
- README.md's figures for the beginner against Dot, which all came out the same.
- The 81,000 positions of 2,800 random games, over every deck. Dot always kept to one chick and two eggs
  where she could. In the 5,000 with one card left, Fennel's choice never missed a win, and never ended
  the game to lose it while there was an egg to crack.

### For the owner to decide

I saw each of these, but don't count it as a bug. The five points of the review below are still open.

1. **A player who has to lay can be shown a false fact.** In case 6 of the Take back ticket, before the
   lay, pick the eggs 5 and 7 and the card 60. The strip says "5 × 7 = 60", and still does as Lay an egg
   is accepted with "Plop!". There's no Capture to press, so it never turns to ≠.
2. **In high contrast, the menu doesn't show what's chosen.** With forced colours, and Fennel and the 7s
   chosen, the three rivals' tiles look alike, as do the four levels' and the eleven tables'.
3. **Large text pushes buttons off a phone's screen,** and the page doesn't scroll sideways. At 360 × 640,
   with the browser's text at 24 pixels in place of 16, only 32 of Menu's 110 pixels show. On the menu,
   Two players and One table are cut off too.
4. **If saving fails, the notice covers the hand** at 360 × 640. It can be dismissed, but comes back after
   the next move.

## 2027-01-08, at 20f8778

**No bug found.**

### What I tried

The built page, in Chromium only, with emulated touch.

- 60 whole games at random, with all three rivals and every kind of deck, in two tabs of 360 × 640 and
  740 × 360, with reloads. They had some 1,900 moves, 1,250 wrong tries, 350 take-backs and 1,400 risk
  figures. A model written for this review agreed on which captures are accepted, when a lay is
  offered, what a take-back restores, each risk and both charts. In two-player games it also checked
  the nest and the score after each move. The board always fitted.
- Take back by mouse, key and finger, twice at gaps on either side of half a second, as Fennel's move
  begins in two tabs, and with a frozen tab. The menu during a move.
- Saves that are empty, cut short or have an illegal move, a chart cut short, a chart from before Take
  back, and full storage, which shows a notice.
- The results' buttons at all three sizes, and the largest nests of 90,000 games in which both players
  crack whenever they can. Nests of 26 and 33 eggs still fit both phones, though with all 33 picked, an
  egg is 35.6 pixels high at 360 × 640.

### For the owner to decide

I saw each of these, but don't count it as a bug. "Seed 0" is Small, with the nest 2 9 3 5 15 6.

1. **A capture that's taken back stays on the chart.** In seed 0, capture 9 × 2 with the 18 and press
   Take back. The game is as dealt, and 2 × 9 has 1 right. The ticket says "as if it had never been
   made", but the charts' rule is that only Clear it takes a try off. README.md follows the charts'.
2. **With two cards left, a hint can suggest a capture that's sure to lose on the next move.** README.md
   says that Fennel and the hints weigh that chance, but they do so only when one card is left. In a
   Small game against Fennel at 10 to 10, the nest was 6 5 6 15 10 3, my hand 10 10 4 20, and the unseen
   cards 6 16 18 24 30 30. Hint said "Try 10", though any four of those cards then win, and Fennel won
   at once. Cracking the 15 showed "No risk", and lost later when I followed the hints. There was such a
   hint in 205 of 3,000 Small games played by hints against Fennel. In the six that it left level, I
   found no crack that did better. Should the hints change, or that sentence?
3. **A second Enter presses whatever has just taken the focus.** In seed 0, pick the 15 and press Enter
   twice on Crack, 150 ms apart. The egg is cracked before its risk can be read. With two players, the
   same on Carry on or Keep playing uncovers the hand. Only Take back and the buttons that ask a
   question are guarded against this.
4. **A damaged chart is emptied without a word.** With its last character cut off, a chart's earlier
   tries were all gone, as README.md says. Its text was kept under `chart/bunny.replaced`, but the page
   offers no way back to it.
5. **Tries can go uncounted without a word** in a game that was under way before there was Take back, as
   README.md says. With site/src/saves/chart.json and seed 0 after two moves against Fennel, press Take
   back and try 9 × 3 with the 12. It's refused, and 3 × 9 stays not tried.
