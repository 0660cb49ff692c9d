# Reviews

## 2027-01-09, at 9fd19dd

This review looked where the one below didn't, and above all at the sound. It found two small bugs. Neither loses stars or miscounts a dance. The code hasn't changed, so the three bugs below still stand.

### What was tried

All of it was on the built page in headless Chromium. Touch and high contrast were emulated, and the sound was measured and not listened to.

- **The sound.** The old hand's march, polka, jig and reel were recorded whole. Every eighth note sounded, with no loud pitch that its direction doesn't offer, and nothing clipped or rang on. Dropped frames were tried too, which gave bug 1.
- **A running audio clock.** A reload while muted and a hidden tab were both silent. The game ran at sample rates from 8 to 384 kHz, and with no Web Audio. Eight minutes of practice didn't pile up memory or audio nodes.
- **About 11,000 random clicks, keys, touches and waits,** in four sizes of window, through dances, laps, watching, pauses and How to play. Nothing panicked or earned a star, and the bellows followed what was held, unless the focus had left the window.
- **The browser.** Back and Forward in the middle of a dance, stars earned in between, and storage that's blocked outright. All were handled well. So were a double click on Stop watching or Stop practising, and holding straight after Play.
- **The look.** Five screens in 17 sizes of window, with ordinary and with large text. Every button could be reached, except some dances in windows of 427 by 240 or less. High contrast gave bug 2.

### Bugs

**1. One slow frame can leave the sound about 90 ms behind for the rest of the dance.**

Open `?dance=reel&tune=11`, and press Watch the old hand. Run at 60 frames a second, and drop four frames five seconds in, so that one frame takes 83 ms. To repeat it exactly, have a copy of test/support/recorder.mjs skip `drawFrame` when `frame` is 301 to 304.

- Right: the sound is soon back in step. README.md has it as settled that it's "about 25 ms behind the game on every device", and that this is "right at 60 frames a second".
- Seen: with no frame dropped, the recording's notes began 50 ms after their time, counted from the click. With the slow frame they came a further 41 ms late, and still did 40 seconds afterward, though no other frame was dropped. That's half of a reel's eighth note. Dropping three frames added 26 ms. It depends on the moment: of two other places in that bar, one added 40 ms and one nothing.
- It also happens unprovoked, on a real clock. In 13 of 14 starts of that reel at 640 by 360, the typical note was set to sound 40 to 71 ms after the game had played it. In one, that stayed at about 71 ms through 15 seconds of steady frames. A device's own delay comes on top.
- It matters to someone who plays by ear. That reel's route keeps all 212 notes when played 90 ms late, and loses nine at 100 ms, so the delay uses up nearly all the leeway.

**2. In high contrast, dances that have no stars show three.**

Turn on forced colors, as a Windows contrast theme does, or emulate `forced-colors: active` in Chromium. Earn three stars in the reel and none elsewhere, and choose Polka.

- Right: the row of dances shows which stars have been earned.
- Seen: Waltz, March, Jig and Reel each show the same three solid stars, white in a dark theme and black in a light one. Only the chosen dance looks different. The labels for screen readers are right.

### For the owner to decide

- **Pause ignores a tap while a thumb is pushing.** At 390 by 664, hold the pad and tap Pause with another finger. The dance goes on, and the same tap works once the thumb is lifted. It's worth trying on a real phone.
- **On an upright phone, "Copied" covers the card's buttons.** At 390 by 664, copy the link and tap the middle of Play. Nothing happens until the message goes, about five seconds later.
- **A reload can leave Play out of sight on a phone.** At 390 by 664, press Play and then open the same address again. The opening card's buttons are 75 pixels below the window, where a first visit scrolls to them.

## 2027-01-09, at fa43f75

Three bugs were found, all of them rare. None loses saved stars.

### What was tried

- **Every tune.** All 499,995 were dealt, once and twice through, and their routes were replayed in a separate model of the rules: on time, 60 ms early and 60 ms late. The 5,113 that play only once were searched for other routes.
- **The proved rules, on the built page in Chromium.** Twenty random tunes were played with ragged timing: all five dances, once and twice through, and whole-tune laps at 50%. The figures matched that model each time, and every reed that was started had a note that its direction offers. The sound wasn't recorded or listened to.
- **Saving.** Two tabs earning stars, a worse replay, a saved record cut short, and full storage. All were handled well.
- **The page.** Double clicks, odd links, changing the bars back and forth, a polka's bar 128, input held through a pause or the end, and a twice-through result in fourteen sizes of window. Touch was emulated, and no real phone was used.

### Bugs

Routes are given as the lengths of their strokes in eighth notes, turning after each.

**1. Some tunes flood when the old hand's route is played 60 ms late.**

Open `?dance=reel&tune=117`, press Play, and hold nothing during the count-in. Play the chalk route, with every press and release 60 ms late, including the first press. It starts with a push:

    4 3 4 6 7 2 2 4 4 2 2 2 2 7 4 9 11 6 7 2 2 4 4 2 2 2 2 10 2 2 10 12 12 4 4 10 7 7 9 11 12 4
    4 10 7 9 2

- Right: the dance finishes. Rule 5 says that the route outlasts the flood "even if it's played 60 ms early or late".
- Seen: "The water reached the reeds" in bar 15, with 105 of 105 notes right, 87 pints and no star. It also floods at 55 ms. It earns three stars at 30 ms, or at 60 ms if the first push is held from the count-in.
- Also seen on the page: `?dance=jig&tune=58434`, and `?dance=reel&tune=241&times=2`, which floods with 322 of 322 notes right. The model finds 33 such tunes once through (30 reels, two jigs and a polka), and 56 twice through.

**2. Five reels won't play twice, though they have a route that passes rule 5.**

Open `?dance=reel&tune=8712&times=2`. Reels 17404, 68663, 71691 and 93589 are the same.

- Right: 64 bars. The ticket asks for the tune twice, and README.md excuses only "a tune with no route through both times".
- Seen: the card says "This tune plays only once, as even the old hand can’t get through it twice."
- This route for no. 8712 starts with a pull, has no stroke shorter than two, and gets 424 of 424 notes and 1011 pints. Each of the five has a route that passes the game's own `Tune.checked`, `rehearse` and `has_leeway`, and that survives bug 1's late first press in the model. README.md had named this as a gap that wasn't ruled out.

    4 7 9 2 2 7 4 9 12 6 5 8 9 2 2 7 4 9 2 2 8 8 12 4 4 12 12 4 4 12 12 4 4 12 12 4 3 9 8 7 9 2
    2 7 4 9 12 6 5 8 9 2 2 7 4 9 2 2 8 8 12 4 4 12 12 4 4 12 12 4 4 12 12 4 4 12

**3. The bellows keep pushing with nothing held, if Space is let go while a list is open.**

Start practising, hold Space, and press Escape. Click the Speed list open, and only then let go of Space. Choose 50%, and click Carry on.

- Right: the bellows pull, since nothing is held. They do if the list isn't opened.
- Seen: they push on by themselves. Eight seconds later they were still pushing, with 2 of 5 notes right. It ends when Space is next pressed and let go.

### For the owner to decide

- **About one tune in a hundred ignores Twice through,** including 3,498 of the 99,999 reels. This is README.md's open question. Waltz no. 231 and reel no. 80 are examples. Apart from bug 2's five, the search found no route for them that passes rule 5.
- **A thumb that's still down when the result comes up can press its button.** At 390 by 664, hold the lower left of the pad until the dance is lost and the card shows, and then lift. That pressed Play it again, and the result and its drawing were gone. Chromium's emulated touch has no long press, so a real phone may not do this. It's worth trying on one.
- **On a phone on its side, the card hides part of the drawing,** and can't be put away. At 844 by 340, it covers the player's strokes for nearly the first half of the tune, and the labels that say which drawing is whose.
- **In a window over 1920 wide, the mouse doesn't push in the side margins.** README.md says "anywhere below the row of dances". This was seen at 2560 by 1440.
- **A damaged link opens another tune without saying so.** `?dance=jig&tune=7.`, with a sentence's full stop, opens jig no. 111, and `?dance=Reel&tune=7` opens a waltz.
