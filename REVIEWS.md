# Reviews

## 2027-01-09, of 493df94

One bug was found. Everything below was seen in the built page, in Chromium on its real clock.

### Bug: a killed browser loses a new best score, though it keeps the shift that set it

- **Input.** With a best of 212, press "Start a shift" with no link, and finish with 292. The day
  book says "Your best against the clock is 292." Five seconds later, kill the browser (SIGKILL, as
  in a crash or a force quit). Open it again, wait two seconds, and press "Go on with your shift".
- **Right answer.** The best is 292. README.md says that the browser remembers your best score, and
  that a timed shift on a random bench counts "whether or not it was reloaded".
- **What it did.** The first screen says "Your best is 212 of 1000." The day book comes back whole,
  with "292 of 1000" above "Your best against the clock is 212." There's no warning, and a reload
  doesn't bring the record back. A first record leaves no best at all.
- **How often.** It was lost in all six kills that came 1 to 30 seconds after the last guess. It
  survived a kill after 75 seconds, and an ordinary quit. Turning the sound off just before a kill is
  lost too.

### For the owner to decide

1. **A quick guess often carries fewer seconds than the ticket describes, and the page doesn't say
   why.** Answer bench 4's round 1 at once, with over 11 seconds left. Round 2 begins with its own
   16, and says nothing of carrying. Bench 42's gets 4. The ticket names no limit but five. This is
   deliberate, and is the question at the top of README.md, but a player may take it for a fault.
2. **In a very small window, the question has to be scrolled to while the clock runs.** At 568 by
   320, one of the tested sizes, this happens if scroll bars take up room, as on a zoomed-in desktop.
   On bench 62, with five seconds carried, the answer's controls cover the end of the question in
   rounds 4, 7, 9 and 10. With a phone's scroll bars it fits. At 320 by 480, round 9's "Turn the crank"
   runs off the bottom.
3. **Just after a killed browser reopens, an older state of the shift can be gone on with.** Once, a
   script that pressed "Go on with your shift" as the page appeared got 16 seconds and no guess,
   where the round had 13 and a guess. The newer state arrived after about 60 ms when it was timed,
   so a person is unlikely to meet this.

### What was tried, and held

- 15 shifts on five benches, with reloads among them, and 20 drills, against a separate model: the
  answers, points, totals, blamed stages, the book's counts and order, "Caught" and "Not caught.",
  and the drills' results. The page's answers on 200 benches are those that the tests' build gives.
- Carrying 0, 1, 3 and 5 seconds, through a reload, and after a round that ran out.
- Two windows taking a running round from each other 40 times, and 141 reloads of one beside the
  other. Back without a reload, a hidden tab, and a processor slowed 20 times.
- Killing the browser during a round, and after a guess, clearing the book and leaving a shift.
- Full storage, blocked storage, odd links, double clicks in 13 windows, winding the dial by touch,
  arrows behind "Leave this shift?", and dark mode.

No other browser was tried, and nor was sound.
