# Reviews

Bugs 1, 2, 4, 5 and 6 have since been fixed, and so has the page's width in gap 9. The other findings stand.

## 2027-01-09, of commit 570f620

Three bugs, and none in crossing off slips or in saving. Times are in milliseconds from the first thump, at Trot. "The first phrase" is BIG APE BIG APE HOO!, with an empty notebook. A notebook in JSON goes in local storage, under `notebook`.

**Tried.** I played the built page in Chromium, in real time, by keyboard, mouse and touch, from 320 to 1280 px wide. That took in two fingers, long presses, double clicks, two windows, full storage, a notebook cut short, and the duet of all eight figures on a slowed processor. I checked a simulated session of 56 answers, with retries and reloads, against a separate model of crossing off and adapting. I also gave the rules over 40,000 answers with a known mistake, to 184 phrases of two and three figures. I checked when the notes are scheduled, but didn't listen to them.

### Bugs

**1. When a slow player misses one thump, she stops listening in the hole, and calls the thumps after it dropped.**

- **Input.** Open `{"bananas":5,"slips":[[{"fault":"dropped","figure":"nap","step":0},1]]}`, whose lesson is Nap, Nap, Nap. Answer at 0, 1600, 4800. That's a steady 400 ms a half beat, with only the third NAP missing.
- **Right answer.** She hears all three thumps, and finds one dropped beat, besides the slowness. SPEC.md says that one missing tap "counts as one mistake and never spoils all the taps after it". README.md said "She doesn't cut you off", and she does hear this player out at 0, 1600, 3200, 4800.
- **What it did.** She gave her verdict before the last thump. The score has two thumps, and marks both the third NAP and HOO! as dropped.
- **More of it.** It began at 19% slow in the phrases that I tried, and takes in more of them as the player slows.
  - With 12 bananas and that slip in `mango`, her lesson is Mango, Tiptoe. At 0, 440, 3080, 3520, only TIP is missing, and she marks three beats as dropped.
  - With 4 bananas and a dropped APE (`big_ape`, step 2), it's Big ape, Nap. At 0, 960, 3840, only NAP is missing. She says "You dropped “APE”", which was played, and notes that to cure.
  - The cure Nap, Nap, answered at 0, 3200, gets "Just the one? That didn't count."

**2. On a short phone the page opens scrolled down, with the speeds out of sight. Held sideways, Mabel and all that she says are out of sight too.**

- **Input.** Set the window to 844 by 390, and then load the page. Press Start, and answer the first phrase at 0, 640, 1920, 2560. In a page test, call `resize` before `visit`.
- **Right answer.** The choice and her speed show "without scrolling on a phone", as the ticket for three speeds asks (commit 47a7a7b). The player sees the gorilla, her diagnosis and her parody, which are what SPEC.md describes.
- **What it did.** It opened 415 px down, and stayed there through the verdict. The screen had the score, the buttons and the notebook, with no Mabel, speech or speeds. It also opens below her at 667 by 375. Upright, "Mabel's speed" is wholly above the screen at 375 by 553 and 360 by 560, and mostly so at 320 by 568. Scrolling up and choosing a speed jumps back down. At 360 by 640 and 390 by 664 it's fine.

**3. A bouncing key can turn a perfect answer into an extra thump, for someone who drums along late.**

- **Input.** Thump once while she plays the first phrase. Thump again 300 ms after her HOO!, with a bounce 35 ms later. From 1200 ms after her HOO!, answer at 0, 640, 1280, 1920, 2560.
- **Right answer.** "That's it!", as she says without the bounce. README.md said "A bounce changes nothing", and a thump at 300 ms is drumming along.
- **What it did.** She said "An extra thump sneaked in beside the first “BIG”", and noted it. It takes a thump in the last 50 ms before the turn starts, so it will be rare.

### Gaps, for the owner to decide

I saw each of these on the page.

1. **Should playing too fast all through be one slip for each figure?** Its place is whichever gap was shortest, so 20 ms can change it. With `too_fast` at step 2 of Big ape crossed off, BIG APE BIG APE HOO! at 0, 490, 1000, 1510, 2020 opens it again. At 0, 510, 1000, 1510, 2020 it stays crossed off, and there's a second slip, which she describes in the same words.
2. **Should a slip be crossed off straight after it's made again?** Drop the APE in its own lesson, choose "Try that again" and play it right. It's crossed off within seconds, and never gets its cure. That follows "any playing counts", though a cure is held to come too soon. A right answer in a second window does the same, and the first window's "Hear the cure" then plays a lesson.
3. **Should the rule for one odd thump hold for a steady player who's a little quick?** The first phrase at 0, 580, 1160, 1940, 2520 is 9% quick, with one 200 ms hesitation before the second APE. She says that the second BIG was early, and cures rushing.
4. **Should she say so when she can't read a saved notebook?** With its text cut short, she greets the player as new, with no notice. The next save replaces it, and leaves the old text under `notebook.unread`, which the page never offers.
5. **She can still note and cure a mistake that wasn't made,** within the limits that README.md gives. Earlier tickets accepted most of these.

| Phrase | Answer | What the player did | What she notes |
|-|-|-|-|
| The first | 0, 840, 1480, 2120, 2760 | An early first thump | A late APE |
| The first | 0, 300, 640, 2560 | One missing, and one far off | Too fast |
| The first | A thump 200 ms after her HOO!, and a right answer a second later | Joined in late | An extra thump |
| Nap, Big ape | 0, 1180, 2040, 2720 | 6% slow, with an early BIG | A late APE |
| Big ape, Nap | 0, 850, 2560 | A late APE, and no NAP | A dropped BIG |
| Nap, Nap | 0, 1766 | Quick, with no second NAP | Too slow |
| Nap, Nap, Nap | 0, 640, 1280, 1920 | Swallowed every rest | Too fast |
| Big ape, Coconut | 0, 640, 1280, 1920, 2240, 2560 | One dropped, and one extra | A late CO |

## 2027-01-09, a second review, of commit c120c96

Three more bugs, and none loses data. The program hasn't changed since the first review, so its bugs are still open, and these are numbered on from them. Times and notebooks are given as above.

**Tried.** I looked where the first review didn't, on the built page in Chromium, in real time.

- **The sound.** I measured the page's audio output, though I didn't listen to it. Her thumps came within 1 ms of their times, a cure's stresses were louder, and a flawless duet didn't clip.
- **Controls and browsers.** Held keys, Enter, clicks with no press (as a screen reader sends), the focus around the dialog, going Back to the page, blocked storage, dark mode, high contrast, large text, and 34 quick thumps on a slowed processor. Phones and high contrast were emulated.
- **The rules and the score.** I gave them about 69,000 answers to 640 phrases, including every lesson of four figures, and then 960 double hits. The first lot had steady tempos from 130 to 640 ms a half beat, hesitations of up to 1.5 seconds, and single mistakes at each place. Every wrong answer had a mark on the score, and no thump that she named as early or late was drawn on the other side. Away from her tempo she sometimes blamed the wrong thump, as README.md says.

### Bugs

**4. A double hit on one beat can be blamed on the beat before, even across a rest, and she then cures the wrong figure.**

- **Input.** Open `{"bananas":6,"slips":[[{"fault":"dropped","figure":"nap","step":0},1]]}`, whose lesson is Nap, Fruit salad. Answer at 0, 1210, 1290, 1920, 2240, 2560. That's FRUIT hit twice, 80 ms apart, and all else exact.
- **Right answer.** An extra thump beside FRUIT, acted out there and noted in Fruit salad. That's what she does at 0, 1270, 1350, 1920, 2240, 2560. SPEC.md has her play back "the troublesome part", and target an error that was "actually made".
- **What it did.** She said "An extra thump sneaked in beside “NAP”", which was 1210 ms and a rest away, while her score drew it touching the thump for FRUIT. She honked straight after NAP, noted "you added a thump in Nap", and cured it with Nap, Nap, Nap.
- **More of it.** The first phrase at 0, 640, 1210, 1290, 1920, 2560 doubles the second BIG, and she says "beside the first “APE”". With hits 70 ms before a beat and 10 ms after it, she named the beat before in all 320 cases, which is every beat but the first in every phrase of two figures. In 64 of them that's another figure.

**5. If a finger stays on Start for more than about a second, she plays the first phrase in the wrong rhythm, and marks down a true copy of it.**

- **Input.** On a touch screen, open the page in a new tab, with an empty notebook. Hold a finger on Start for 1.4 seconds, and lift it. Copy what she plays.
- **Right answer.** She plays at 0, 640, 1280, 1920, 2560, as she does after a short tap or with the mouse held down, and a copy is accepted.
- **What it did.** Her thumps sounded at 0, 293, 932, 1573, 2212. For a copy of that she said "You pounced on the first “APE”", and noted rushing. Held for 2 seconds, her first two thumps sounded as one, and held for 3, her first four did. It takes an unusually long first touch, but it's the first thing that a new player hears.

**6. In high contrast, the dots and the duet's line are invisible.**

- **Input.** Turn on a Windows contrast theme, or emulate `forced-colors: active`. Press Start, and thump twice on your turn. Then open `{"bananas":4}`, and choose "Play a duet".
- **Right answer.** The dots and the line show, since she says "One thump for each of my dots" and "thump as your dots cross the line".
- **What it did.** The score had her words, but no dots for her beats or the player's thumps. The duet had words and dotted bar lines, but no dots to land and no line to cross. The figures' patterns and the notebook's bars were gone too. The page can still be played by ear.

### Gaps, for the owner to decide

I saw each of these on the page.

6. **Should she hear out someone who plays one Nap too many?** Open `{"bananas":5,"slips":[[{"fault":"extra","figure":"nap","step":4},1]]}`, and answer Nap, Nap, Nap at 0, 1280, 2560, 3840, 5120. She stops listening before the fifth thump, says "You've mastered Nap!", and crosses off "that you added a thump in Nap". README.md allows it, since the first four are a right answer already.
7. **Should a try of the button count against the answer that follows?** Thump once on your turn, and play the first phrase perfectly from 2 seconds later. She notes an extra thump, and cures it. A lone thump is only forgiven once she has stopped listening.
8. **Should she judge an answer to a playing that didn't sound right?** I forced each of these conditions, and don't know how often real devices meet them.
   - With the page frozen for 800 ms during the first phrase, her second BIG never sounded. She told a true copy "You dropped the second “BIG”".
   - With an audio buffer of 81 ms, two playings in five had a gap that was 50 ms off. With one of 163 ms, one in five had a gap that was 150 ms short. At 10 and 41 ms all were even.
   - With the audio suspended, as a phone may do for a call, "Try that again" was silent. Her thumps then came in a heap, just after the player's first.
9. **Are these small overlaps worth mending?** With storage blocked, the notice that says so covers the lower part of the big button until it's dismissed, at 390 by 664 and at 1280 by 720. At 320 px wide, "Try that again" beside "Play a duet" makes the page 353 px wide, though that depends on the font.
