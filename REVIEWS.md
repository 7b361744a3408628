# Reviews

## 2027-01-09, of 493df94

One bug was found. Everything below was seen in the built page, in Chromium on its real clock.

### Bug: a killed browser loses a new best score, though it keeps the shift that set it

- **Input.** With a best of 212, press "Start a shift" with no link, and finish with 292. The day
  book says "Your best against the clock is 292." Five seconds later, kill the browser (SIGKILL, as
  in a crash or a force quit). Open it again, wait two seconds, and press "Go on with your shift".
- **Right answer.** The best is 292. README.md says that the browser remembers your best score, and
  that a timed shift on a random bench counts "whether or not it was reloaded".
- **What it did.** The first screen says "Your best is 212 of 1000." The day book comes back whole,
  with "292 of 1000" above "Your best against the clock is 212." There's no warning, and a reload
  doesn't bring the record back. A first record leaves no best at all.
- **How often.** It was lost in all six kills that came 1 to 30 seconds after the last guess. It
  survived a kill after 75 seconds, and an ordinary quit. Turning the sound off just before a kill is
  lost too.

### For the owner to decide

1. **A quick guess often carries fewer seconds than the ticket describes, and the page doesn't say
   why.** Answer bench 4's round 1 at once, with over 11 seconds left. Round 2 begins with its own
   16, and says nothing of carrying. Bench 42's gets 4. The ticket names no limit but five. This is
   deliberate, and is the question at the top of README.md, but a player may take it for a fault.
2. **In a very small window, the question has to be scrolled to while the clock runs.** At 568 by
   320, one of the tested sizes, this happens if scroll bars take up room, as on a zoomed-in desktop.
   On bench 62, with five seconds carried, the answer's controls cover the end of the question in
   rounds 4, 7, 9 and 10. With a phone's scroll bars it fits. At 320 by 480, round 9's "Turn the crank"
   runs off the bottom.
3. **Just after a killed browser reopens, an older state of the shift can be gone on with.** Once, a
   script that pressed "Go on with your shift" as the page appeared got 16 seconds and no guess,
   where the round had 13 and a guess. The newer state arrived after about 60 ms when it was timed,
   so a person is unlikely to meet this.

### What was tried, and held

- 15 shifts on five benches, with reloads among them, and 20 drills, against a separate model: the
  answers, points, totals, blamed stages, the book's counts and order, "Caught" and "Not caught.",
  and the drills' results. The page's answers on 200 benches are those that the tests' build gives.
- Carrying 0, 1, 3 and 5 seconds, through a reload, and after a round that ran out.
- Two windows taking a running round from each other 40 times, and 141 reloads of one beside the
  other. Back without a reload, a hidden tab, and a processor slowed 20 times.
- Killing the browser during a round, and after a guess, clearing the book and leaving a shift.
- Full storage, blocked storage, odd links, double clicks in 13 windows, winding the dial by touch,
  arrows behind "Leave this shift?", and dark mode.

No other browser was tried, and nor was sound.

## 2027-01-09, of 4ffe9e2

A second review of the same code, looking where the first didn't. One small bug was found, which
costs no points and loses nothing. The first review's bug is still open. What's reported below was
seen in the built page, in Chromium. Sound was checked by logging the notes that the page plays.

### Bug: a machine that has been left goes on making its sounds

- **Input.** With the sound on, open `?bench=42` and start a shift. Answer round 1, and wait for the
  verdict. Press "Run again", and then "Next round" before the run ends. Or turn the crank in a
  drill, and press the house button while the machine runs.
- **Right answer.** The run's sounds stop when its screen goes. Round 2's machine stands still, and
  the ratchet there means that the player has moved the dial. If the run has ended first, round 2
  opens in silence.
- **What it did.** The ratchet clicked 28 more times over two seconds, with round 2's clock running
  and nothing touched. After bench 58's round 9, it went on for over seven seconds of round 10. After
  the drill was left, the first screen ratcheted, and then rang the bell for a verdict that was never
  shown. Leaving a shift during a run does the same. Going quickly from "Run again" through the day
  book to another round plays both runs' ratchets at once.

### For the owner to decide

1. **The day book's points are cut off in windows from 834 to about 915 pixels wide.** Finish bench
   42 with some misses that name a stage. On an upright tablet at 834 by 1194, the Points column is
   wholly out of sight. On a phone on its side at 844 by 390, 100 points reads as "10". The table can
   be scrolled sideways to them. Narrower and wider windows show them whole.
2. **A second touch on the slate takes the dial from the finger that's winding it.** At 390 by 780,
   wind bench 42's round 1 to 0.5 ↺, and brush the slate's left edge with another finger, as a thumb
   that holds the phone might. The guess jumps to 0.25 ↺. The first finger then moves nothing until
   it's lifted and put down again, so winding on to 0.67 leaves 0.25.
3. **With forced colors, as in Windows' contrast themes, both sliders are invisible.** That's the
   guess's and "Turn it by hand". The chosen number of a meeting isn't marked, and full, half and
   empty pips look alike. The dial and the guess in words still show, so a round can be answered.
4. **With the browser's text at its "very large" 24 pixels, a phone hides the question.** In bench
   62's round 9, at 390 by 664 and 360 by 640, the answer's controls cover all of it while the clock
   runs. It fits on a laptop.

### What was tried, and held

- The geometry of all 99,990 machines, for a chalk mark hidden by the crank or a wheel, and for gears
  on different levels that look meshed. There's none of either. The most covered mark, as in bench
  9734's round 7, still shows its tip.
- The tests of the rules, built as JavaScript (`stet test --js`), since the compiler has a known fault
  there. They pass, with the fingerprints of every bench. That leaves out the page's tests, and
  every_bench.tests, which hadn't finished that way after 40 minutes.
- The other sounds: the dial, the last five seconds, the bell, and turning the sound off during a run.
- Double clicks and taps where another control comes up under the pointer, after "See the day book"
  and "Go on with your shift". The second press is dropped.
- Winding by mouse in very wide and tall windows, letting go outside the slate, a right click during a
  drag, and the slider's and the numbers' own keys.
- Changing the sound in a frozen tab, or one that Back restored, after another tab set a best score.
- "Challenge a friend" with the clipboard allowed and refused, reduced motion, a round that runs out
  behind "Leave this shift?", and 40 benches dealt at random.
- About 1,900 random clicks, keys, resizes and reloads, with no error.

No other browser, real phone or screen reader was tried.
