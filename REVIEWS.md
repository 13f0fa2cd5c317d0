# Reviews

## 2027-01-08, at 20f8778

**No bug found.**

### What I tried

The built page, in Chromium only, with emulated touch.

- 60 whole games at random, with all three rivals and every kind of deck, in two tabs of 360 × 640 and
  740 × 360, with reloads. They had some 1,900 moves, 1,250 wrong tries, 350 take-backs and 1,400 risk
  figures. A model written for this review agreed on which captures are accepted, when a lay is
  offered, what a take-back restores, each risk and both charts. In two-player games it also checked
  the nest and the score after each move. The board always fitted.
- Take back by mouse, key and finger, twice at gaps on either side of half a second, as Fennel's move
  begins in two tabs, and with a frozen tab. The menu during a move.
- Saves that are empty, cut short or have an illegal move, a chart cut short, a chart from before Take
  back, and full storage, which shows a notice.
- The results' buttons at all three sizes, and the largest nests of 90,000 games in which both players
  crack whenever they can. Nests of 26 and 33 eggs still fit both phones, though with all 33 picked, an
  egg is 35.6 pixels high at 360 × 640.

### For the owner to decide

I saw each of these, but don't count it as a bug. "Seed 0" is Small, with the nest 2 9 3 5 15 6.

1. **A capture that's taken back stays on the chart.** In seed 0, capture 9 × 2 with the 18 and press
   Take back. The game is as dealt, and 2 × 9 has 1 right. The ticket says "as if it had never been
   made", but the charts' rule is that only Clear it takes a try off. README.md follows the charts'.
2. **With two cards left, a hint can suggest a capture that's sure to lose on the next move.** README.md
   says that Fennel and the hints weigh that chance, but they do so only when one card is left. In a
   Small game against Fennel at 10 to 10, the nest was 6 5 6 15 10 3, my hand 10 10 4 20, and the unseen
   cards 6 16 18 24 30 30. Hint said "Try 10", though any four of those cards then win, and Fennel won
   at once. Cracking the 15 showed "No risk", and lost later when I followed the hints. There was such a
   hint in 205 of 3,000 Small games played by hints against Fennel. In the six that it left level, I
   found no crack that did better. Should the hints change, or that sentence?
3. **A second Enter presses whatever has just taken the focus.** In seed 0, pick the 15 and press Enter
   twice on Crack, 150 ms apart. The egg is cracked before its risk can be read. With two players, the
   same on Carry on or Keep playing uncovers the hand. Only Take back and the buttons that ask a
   question are guarded against this.
4. **A damaged chart is emptied without a word.** With its last character cut off, a chart's earlier
   tries were all gone, as README.md says. Its text was kept under `chart/bunny.replaced`, but the page
   offers no way back to it.
5. **Tries can go uncounted without a word** in a game that was under way before there was Take back, as
   README.md says. With site/src/saves/chart.json and seed 0 after two moves against Fennel, press Take
   back and try 9 × 3 with the 12. It's refused, and 3 × 9 stays not tried.
