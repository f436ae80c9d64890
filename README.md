# Chest Beating Lessons

Rhythm lessons from Mabel, a patient gorilla, for people who believe they have no rhythm.

She beats out a short phrase and waits. You answer with one button: the space bar, or the big one on the screen. She lines your answer up under hers, works out what kind of mistake you made, acts it back at you, and invents a phrase to cure it. Two right answers master a figure, and there are eight. Each time you master two more, she makes a duet out of all that you know. She has three speeds, and slows down if you're struggling. Every sound is synthesized in the page, so turn yours on.

It's written in Stet, whose pages are experimental. It has only been tried in Chromium. You need Node 22.15 or later.

    stet run --watch       # serves it at http://127.0.0.1:8080
    stet test              # runs the tests, a few of them in Chromium
    stet test --scripts    # also looks at the built page in high contrast
    stet prove             # proves the claims
    stet release           # writes the site to site/dist

## Three speeds

| Speed | A half beat | In a duet, you land a beat within |
|-|-|-|
| Trot | 320 ms | 130 ms |
| Walk | 400 ms | 162 ms |
| Stroll | 480 ms | 195 ms |

Each playing of a phrase uses her speed as it starts, including "Hear it again" and "Try that again". That speed goes for its shaker, its score, her parody and her proper replay, and your answer is judged at it, whatever has changed since. A whole duet, with its count-in and backing, keeps the speed that she had as it began.

**Choosing.** You can choose a speed by mouse, touch or keyboard, except during a duet. It becomes both your choice and her speed, and the page shows both. Choosing is never a thump. If she's playing a phrase or waiting for your answer, she plays it again at that speed, and an unfinished answer is forgotten.

**She adapts,** by counting your answers in a row.

- After two wrong ones she goes one speed slower, if there is one.
- After three right ones she goes one speed quicker, but never quicker than your choice.
- For this count alone, a hurried answer counts as right, since slowing down would make it worse. That's one that she notes as rushing, and that's under 85% of her time by the rule under "Rushing or dragging".
- Any choice, or change of speed, starts the count afresh. Duets leave it alone, and so does an answer to a playing whose speed is no longer hers.

When she changes speed by herself, she tells you so with her verdict, before she next plays.

**Judging.** She takes each thump's time from your first, multiplies it by 320 over that playing's half beat, and rounds to the nearest millisecond. The rules for judging, below, all apply to those times, so they're written as at Trot. Your leeway grows in proportion, "quicker than me" compares you with that playing, and she waits longer in proportion. The 50 ms for a bounce, the 150 ms for a prompt answer and her pause before she plays are the same at every speed.

**Short phrases.** At Stroll, every phrase that she invents has two figures. A cure takes its short form. A lesson is the figure of the slip that it goes back over, or a familiar one if you have no slips, and then the figure that it's about. Bananas and slips count alike at every speed.

**Saving.** Your choice, her speed and the count are saved with the notebook, and shared by tabs as it is. A new player starts at Trot, as does a notebook from before there were speeds, and Start over goes back to it.

## Crossing off slips

A slip is one kind of mistake at one place in one figure, so making it again doesn't make a second. Each starts out open.

- **A right answer to a lesson crosses off the slip that it went back over,** and she tells you so with her praise. Any playing of that lesson counts, at any speed, including "Try that again" after a wrong answer.
- **Nothing else crosses one off.** A cure doesn't, nor does a duet, and a lesson leaves the other slips in its figures alone.
- **Her lessons go to open slips.** She goes back over a crossed-off one only when none is open.
- **If she notes a crossed-off slip again, it's open again,** and she cures it as usual.

Once you have a slip, the notebook shows how you're doing, as in "Slips crossed off: 1 of 3". Its counts for the five habits include what's crossed off. Crossing off changes no verdict, banana, habit count or speed.

What's crossed off is saved with the notebook, and shared by tabs as it is. A notebook from before she crossed slips off opens with every slip open.

## Holding the button

A thump sounds and counts as your finger lands. When the big button would have her play, as Start does, she waits for a finger or a pen to lift, since a browser keeps a page silent until then. So however long you hold it, her whole phrase or count-in follows. If the touch is interrupted, as by a call, she doesn't begin. With a mouse or a key, she begins as it goes down.

That leaves a limit: she doesn't check that the sound is really on, so she still plays on if the phone takes it away (REVIEWS.md, gap 8).

## When your turn starts

- **If you've kept still since her first beat,** a thump 150 ms or more after her HOO! starts your turn at once, and is the first of your answer.
- **If you've thumped since her first beat,** you're drumming along, and your turn starts one half beat after her HOO! A thump less than 150 ms after her HOO! is drumming along too.

Presses before her first beat make no difference, and each playing of a phrase starts afresh. None of this applies to a duet.

That leaves a limit: someone who joins in only after her HOO!, by 150 ms or more, has begun their answer, even if they meant to drum along.

## When she stops listening

She hears out anyone who misses one beat and otherwise keeps steady, down to half her tempo, with the usual 65 ms of leeway. So while your answer is two or more thumps short, she waits long enough for you to miss the next beat at that tempo and play the one after. That's 5251 ms at most, across two Naps. An answer that's at most one thump short gets no such wait. These times are as at Trot, and grow in proportion at Walk and Stroll.

That leaves some limits:

- If you're more than 15% slow and miss two beats, or you're slower than half her tempo, she can stop listening too soon.
- A lone thump may be the start of such an answer, so she waits as long before she says "Just the one?" Whatever you play in that time joins it.
- A slow answer with a hole has two mistakes, and she names and cures whichever she places first in the phrase, which may be the slowness. The score marks both.

## One odd thump

This rule goes by her own tempo, and is for a wrong answer with as many thumps as she has beats. She lays your first thump on her first beat, and compares each of the others with her time for its beat. It applies if all of these are true:

- Exactly one thump is more than 100 ms off.
- It isn't the last.
- It's no more than 320 ms off.

She then lines every thump up with its own beat, and finds one mistake: that thump was early, or late. If it's 200 ms or more early, and there's a rest between its beat and the beat before, the mistake is that rest cut short.

That leaves a limit: away from her tempo, she can still blame the wrong thump. NAP shh BIG APE HOO! at 0, 1180, 2040 and 2720 ms is 6% slow with an early BIG, and she says that APE was late.

## A missing thump and an odd one

She finds two mistakes at most in an answer of which all of these are true:

- It has one thump fewer than she has beats.
- It lasts from 85% to 115% of her whole phrase.
- All its thumps but one inner thump keep time with her beats, as closely as a right answer must, with its ends on her first and last beats.
- There's a beat for the odd thump between the beats of the thumps on each side of it, since she always pairs in order.

She lines such an answer up like any other, and if that finds one or two mistakes, it stands, even as a poor reading. If it finds more, she finds just the dropped beat and the odd thump, early or late, and lines the others up with their beats. An odd thump that could be a try at either of two beats goes to the nearer, at your tempo. If several readings still fit, she takes the one whose other thumps keep the best time.

## An extra thump

An extra thump belongs to the next beat that she pairs with a thump, if it's less than 160 ms before that thump, and nearer to it than to the paired thump before. Any other belongs to the beat of the paired thump before it, or to the first paired beat if it's before them all. She names it, acts it out and notes it there. One beside HOO! is noted in the last figure.

That leaves two limits. A thump that she finds in a rest stays a swallowed rest, however soon the next one comes. And the rule goes by her lineup, so it doesn't help where she has paired the thumps with other beats than you meant.

## Rushing or dragging

She takes the first and last thumps that she lines up with beats, and compares the time between them with her own time between those two beats.

- **Under 85% of her time,** she finds no dragging in the answer: none in what she says, acts out, marks on the score, notes or cures. If it's wrong for being too quick, she calls that rushing.
- **Over 115%,** she likewise finds no rushing. If it's wrong for being too slow, she calls that dragging.
- **From 85% to 115%,** she may find either, going by how the gaps compare with your own tempo.

This has no bearing on which answers she accepts, and at any tempo she names dropped beats, swallowed rests and extra thumps. A swallowed rest or a skipped beat can make an answer short without its being rushed.

## On a phone

The page opens at its top, even after a reload, and no button scrolls it. Her speed and the choices, Mabel, all her words, the score or the duet's dots, and the big button are in view together, in a window from 320 by 553 upright or 640 by 360 sideways. On a short phone the score and her words are smaller, and the small buttons go beside the big one. Held sideways, the buttons are beside the score.

The figures and the notebook need scrolling to. In a smaller window, or with enlarged text, the lesson may too.

## In high contrast

With a contrast theme, dark or light, the score, the duet, the figures' patterns and the notebook's bars are drawn in the theme's colors. Shapes take the place of red and green: a wrong thump is square, and a dropped or missed beat is a dashed ring. A beat that you land in a duet has the theme's highlight color. The picture of the clearing keeps its own colors.

## The rules, and what's proved

These are proved of the functions in site/src/rules, for every phrase, notebook, speed and answer. Three limits go for all of them.

- That the page gives these functions the right presses, speed and exercise, and shows and says what they return, is only tested.
- An answer is the thumps that she heard before she stopped listening.
- Times have to be within 2^52 ms, where the page's clock stops.

### Listening

- **If you keep still while she plays, you can answer from 150 ms after her HOO!** A thump starts your turn early exactly when it's that late and you haven't drummed along. One that's in time with any of her beats never does. (`Cue.tap`)
- **Once you've begun an answer, a bounce adds nothing to it.** A press joins your answer unless it's less than 50 ms after the last that did, or there are 32 already. No tap of an answer that keeps time is lost that way. A bounce of a press from just before your turn can still begin an answer (REVIEWS.md, bug 3). (`Answer.tap`)
- **She doesn't cut you off if you keep time within 15% of her tempo,** however many beats you miss. Unless your taps are a right answer already, she also waits after each one for the phrase's longest gap, at half her tempo. Both waits grow in proportion at Walk and Stroll. (`Answer.deadline`)
- **If you miss one beat and otherwise keep steady, at half her tempo or quicker, she's still listening when each of your thumps comes.** In real time, that's proved for any half beat of whole milliseconds, and thumps within 65 ms of it at Trot, 81 at Walk and 97 at Stroll. Two thumps less than 50 ms apart are still a bounce. That she then blames the beat that you missed is only tested, if you're more than 15% slow. (`hole_is_waited_out`)
- **She doesn't wait for a hole in an answer that's at most one thump short.** At Trot, she stops by the latest of these: the end of the slowest right answer, 2300 ms after your last thump, and the phrase's longest gap after it at half her tempo, with leeway. After a right answer, it's the first of those or 750 ms. (`deadline_at_trot`)

### Judging

The times here are as at Trot, and the claims are on `judge`, unless a rule says otherwise.

- **A right answer at a slightly different steady tempo is accepted, and nothing else is.** An answer is right when each beat has one tap, and every tap is within 65 ms of one steady tempo. That tempo's half beat may be any whole number of milliseconds from 272 to 368, which is 15% either side of her 320.
- **One missing tap is one mistake, and spoils no other tap.** That's proved of an answer that's otherwise right, and so within that 15%, whether you left a hole or went straight on. She finds one dropped beat, whose absence explains the answer, and pairs your taps with the other beats in turn. Where several beats would explain it, her choice is only tested.
- **An answer is judged at its own speed,** by scaling its taps as under "Three speeds". At Trot that changes nothing, and no tap changes an answer's speed. (`Answer.verdict`, `Answer.tap`)
- **At every speed, a right answer is accepted, and one with a hole has just one dropped beat,** with all its taps paired. In real time, that's proved for any half beat of whole milliseconds within 15% of that playing's, and taps within 65 ms of it at Trot, 75 at Walk and 90 at Stroll. She accepts up to about 81 ms at Walk and 97 at Stroll, depending on the rounding. (`steady_is_accepted`, `hole_is_one_mistake`)
- **One odd thump is your only mistake,** in a wrong answer that meets the conditions under "One odd thump". It's early, late or a rest cut short as that rule says, and every tap is paired with its own beat. That goes by her tempo, counted from your first tap, so it may not be the thump that was off at yours.
- **A missing thump and an odd one are two mistakes at most,** in an answer that meets the conditions under that heading. Where her usual lineup would find more, she blames just a dropped beat and the odd thump, and pairs your taps with the other beats in turn. The other thumps then keep a steady tempo. By that tempo the odd one is more than 65 ms off, in the way that she says, and is no nearer to a dropped beat that's next to its own. Which of several readings she takes isn't proved.
- **Under 85% of her time she finds no dragging, and over 115% no rushing,** going by the first and last thumps that she pairs with beats. If the paired thumps don't keep time either, and one missing tap isn't why, she finds dragging in the slow answer, and rushing or a rest cut short in the quick one.
- **Every answer gets a verdict that accounts for every tap and beat.** She pairs your taps with her beats, in order and once each. Each tap that's left over is one extra thump, and each beat that's left over is dropped. Any wrong answer that the rules for a missing or odd thump don't cover gets her usual lineup. That its pairs are the ones you meant is only tested.
- **She blames only what's in the phrase.** A swallowed rest is at one of its rests, and any other mistake is at one of its beats. If she says that you thumped in a rest, you made an extra thump between the paired beats around it.
- **An extra thump is blamed on the beat that it belongs to,** as under "An extra thump", unless she finds it in a rest. So if it's less than 160 ms from a paired thump, she never puts it beside a beat whose thump is further off. Which thumps she finds in a rest is only tested.

### The notebook and her exercises

- **Each new exercise targets a mistake that she has heard you make,** though she can mishear. A wrong answer adds one mistake to her notebook, the first of the habit that came up most in it, and that's her next target. Once you have a slip, every phrase that she invents targets one, and has its figure, with the same beat or rest that went wrong. (`Notebook.record`, `invent`, `trouble_comes_again`)
- **Each habit gets its own cure,** made around that figure as in the table below. Two cures can come to the same phrase, as they all do for a beginner. (`invent`)
- **A slip in the notebook is crossed off exactly when you give a right answer to a lesson that went back over it.** That changes no banana, count or speed. Noting a slip opens it again, and opens no other. (`Notebook.cross_off`, `Notebook.record`)
- **She never picks a crossed-off slip over an open one,** and the slip that the notebook has down to cure is always open. (`invent`, `Notebook`)
- **A figure is mastered only by right answers that contain it,** and no answer takes one away. (`Notebook.record`)
- **Her speed is never quicker than your choice, and she adapts as under "Three speeds".** She never slows down after a right or hurried answer, or speeds up after any other. Choosing and adapting change nothing else in the notebook. (`Pacing`, `Notebook.adapt`, `Notebook.choose`)
- **At Stroll, every phrase that she invents has two figures,** which are those given under "Short phrases". (`invent`)

| Habit | Its cure, whose short form is the first two figures |
|-|-|
| Rushing | The figure, between two Big apes |
| Dragging | The busiest figure that you know, and then the figure twice |
| Dropped beats | The figure twice, and then one more |
| Swallowed rests | The figure, on each side of Big ape |
| Extra thumps | The figure, on each side of the emptiest that you know |

### Duets

- **A duet is made of the figures that you've mastered,** all of them and no others, and is at her speed. (`compose`)
- **You land a beat exactly when you tap within 130 ms of it,** or 162 at Walk and 195 at Stroll, whatever became of the beats before. Only your own beats are landed, once each. A tap that lands nothing is one extra if the nearest half beat is in your part, and otherwise isn't counted. (`Tally.tap`)
- **A press less than 50 ms after a tap is a bounce, and changes nothing.** Thumps that land two different beats are never taken for one. (`Tally.tap`)

Judging always ends, and never panics. Noting a verdict, scripting its parody, inventing a phrase and composing a duet never panic either.

### The page as a whole

These claims are in site/src/app.stet, and rely on Stet's experimental model of a page.

- She never judges a lone thump, or taps that are out of order.
- She never starts a phrase at a quicker speed than the choice that its tab shows.
- The notebook is saved only with one of her verdicts, with your choice of speed, or to erase it after you say yes. That the first two keep what was saved before is only tested.
- Whenever a verdict is handed over to be saved, or to cross off a slip, it comes with the phrase that she gave it on.

## What's checked as it runs

A saved notebook is checked as it's read. One that breaks its limits, whose worry isn't among its open slips, that crosses off a slip which it doesn't have, or whose speed is quicker than its choice, gives way to a new one. Code with no claim against panics, such as the views, her speech and the sound, keeps a guard on each index or sum that isn't proved safe.

## What's only tested

- **That the page gives the rules your presses at the right times,** starts each playing afresh, gives you your turn one half beat after her HOO! at the latest, keeps to her deadline, and shows what they return. That includes keeping the first thump of a prompt answer, which gets the verdict that it would have got later.
- **That her phrases, parodies and duets sound at the speed that they're given,** that your answer is given the speed of the playing that you heard, that choosing starts the phrase again and is never a thump, that each answer is counted once and no duet is, and that she tells you of a change of speed.
- **That the page crosses off after every right answer to a lesson,** with the slip that she said she had worked in, on any playing and in any tab, that it never does after a cure, and that she tells you so and the notebook shows it.
- **Naming any mistake, beyond what's above.** She tells rushing, dragging, dropped beats, swallowed rests and extra thumps apart by the likeliest explanation, and can be wrong. Outside the two rules for an odd thump, no claim says that a thump which she calls early or late really was. Over all 512 phrases of three figures, she names a simulated shaky player's habit at least nine times in ten. There, rushing and dragging are a tempo that slides, and she can do worse with one odd thump in a short phrase that's played away from her tempo.
- **Two habits at once.** For eight of the ten pairs, she names one of the two at least nine times in ten, and for dragging with a swallowed rest it's at least 85%. For a dropped beat with an extra thump it's only about six in ten. That's an accepted limit: the number of taps is right, so it can't be told from shaky playing, and her reading stands even if it has early or late beats and she cures those. She finds both habits and no other in 60% to 97% of answers, depending on the pair. On top of another habit, a missing tap costs at most one more mistake at least nine times in ten.
- **Which thump was meant for which beat.** With thumps missing or added, or a wildly uneven tempo, she can line them up with other beats than you meant. Outside the rule for a missing thump and an odd one, the 85% and 115% then go by her lineup, and not by what you meant.
- **When a cure is short** at Trot and Walk, its shaker and stresses, her parodies, her words, the score, the totals on screen and the saving.
- **That she waits for a finger to lift,** and that a thump doesn't. Touch is emulated, and a pen hasn't been tried.
- **That the lesson fits a phone,** at about 30 sizes, with her longest words, phrase and duet. Those are windows in Chromium, and no real phone has been tried.
- **That everything shows in high contrast.** test/contrast.mjs looks at the built page's pixels, in the dark and light themes that Chromium emulates. Windows itself hasn't been tried.
- **The sound.** Tests check the waveforms and the times of the notes. Nobody has listened to it, and the leeway was chosen with simulated players, not people.

## Choices that the brief left open

- Until your first mistake there's nothing to target, so she just introduces figures. After it, a lesson on a new figure goes back over an old slip too.
- In an even run of beats, nothing shows whether you dropped the first or the last. She blames the last.
- She notes one mistake from each wrong answer, which is the first of the kind that came up most.
- A rest is swallowed if you cut it short or thump in it.
- These don't count as answers: a lone thump, drumming along while she plays, and an answer that's interrupted by leaving the tab.
- A duet keeps to her tempo, since it has a backing. It can't be failed, and nothing from it goes in the notebook.
- A phrase that she plays again is the same phrase, so one from before a change to Stroll keeps its length.
- Choosing the speed that you'd already chosen is a choice too, so it brings her back to it. A choice during her verdict, or while she's paused, waits for her next playing.
- Her parody slows down all through, gags included. The pauses for reading around it, and the 1.2 seconds after a verdict in which the button doesn't go on, are the same at every speed.
- She tells you of a change of speed in the tab where you gave the answer. Other tabs just show her new speed.
- She says that she's crossing a slip off only if it was open, and in the tab where you gave the answer. So she doesn't for one that's crossed off already, or that Start over has erased in another tab.
- A right answer to a lesson crosses off its slip even if she noted that slip again after inventing the lesson, on an earlier try or in another tab.
- The notebook is saved in your browser, and shared by its tabs. Start over erases it.

## The code

| In site/src | What it has |
|-|-|
| rules/ | Phrases, speeds, turns, judging, the notebook, exercises and duets, with no vars or views |
| acting/ | Mabel's scripts: what she plays, does and says, and when |
| sound/ | The synthesizer, and the port to Web Audio |
| views/ | The drawings and the controls, each with its style sheet |
| lesson.stet, playback.stet, cast.stet | The page's state, its clock, and the poses that follow from them |
| focus.stet | What keeps the keyboard on the big button, and the page from scrolling by itself |

The page uses Stet's look, icons and dialog, and leaves four parts that might have fitted. widgets/shortcuts maps keys to commands, and the one key here is a drum that needs the time of each press. extra/data_table is for rows to sort and filter, and the figures and the tally are short lists in a fixed order. widgets/toasts would only repeat what Mabel says. widgets/tabs switches between panels and keeps the focus, and the speeds are three buttons that hand the space bar back to the drum.
