# Chest Beating Lessons

This is a web page of rhythm lessons from Mabel, a patient gorilla, for people who believe they have no rhythm. She drums a short phrase on her chest, and you copy it with one button. She works out what kind of mistake you made, acts it back at you, and invents a phrase to help. Every sound is synthesized in the page, so turn yours on.

## Running it

You need Stet, whose pages are experimental, and Node 22.15 or later. The page has only been tried in Chromium, which some of the tests need too.

    stet run --watch       # serves the page at http://127.0.0.1:8080
    stet test              # runs the tests
    stet test --scripts    # also looks at the built page in high contrast
    stet prove             # proves the claims
    stet release           # writes the site to site/dist

## Her words for things

- A **half beat** is her smallest step of time. It lasts 320 ms at Trot, the quickest of her three speeds.
- A **figure** is a pattern that's four half beats long, with words to say it by. She teaches Big ape, Coconut, Nap, Fruit salad, Mango, Caterpillar, Tiptoe and Banana, in that order.
- A **phrase** is two to four figures and a closing "HOO!" Each thump of hers is one of its **beats**, and a silence where she says "shh" is a **rest**.
- A **banana** is your prize for a right answer that has the figure you're learning. Two bananas **master** that figure.
- A **habit** is one of the five families of mistake: rushing, dragging, dropped beats, swallowed rests and extra thumps.
- A **slip** is one kind of mistake at one place in one figure, such as dropping the APE of Big ape. She keeps your slips and bananas in her **notebook**.
- A **cure** is a phrase that she invents for the slip that you've just made. Any other phrase is a **lesson**, which teaches a figure and goes back over an old slip.
- The **score** is the row of dots under the picture, where she lines your thumps up with hers. Her **parody** is her comic replay of what went wrong.
- A **duet** is a longer piece that you play with her, made of the figures that you've mastered.

## A first lesson

1. Open the page, and press Start. The space bar works the big button too.
2. Listen as she plays BIG APE BIG APE HOO!, which is five even thumps.
3. When she says "Your turn.", copy them, but keep still for the second BIG.
4. She says "Aha. Dropped beats.", marks the hole on the score, acts out your version and then plays hers.
5. Press "Hear the cure", and copy all five thumps. She says "Cured!", and you have your first banana.

You can put that first answer to her without a browser, as times in milliseconds. This command prints a line that ends in `[Mistake { fault: dropped, slot: 4 }]`, since the second BIG is four half beats in.

    stet eval site/src/rules/judge.stet 'judge(Phrase { figures: [:big_ape, :big_ape] }, [0, 640, 1920, 2560]).mistakes'

## The rules

A rule that's followed by **Proved** holds for every phrase, notebook, speed and answer, and the name after it says where its claims are. **Anything that isn't marked as proved is only tested.**

The proofs are of the functions in site/src/rules, for times within 2^52 ms and for the thumps that she heard before she stopped listening. That the page gives those functions the right presses, speed and phrase, once each, and then shows, says, plays and saves what they return, is only tested.

### Her speeds

| Speed | A half beat | In a duet, you land a beat within |
|-|-|-|
| Trot | 320 ms | 130 ms |
| Walk | 400 ms | 162 ms |
| Stroll | 480 ms | 195 ms |

- **Each playing of a phrase keeps the speed that she had as it began,** including "Hear it again" and "Try that again". That speed goes for its shaker, its score, her parody with its gags, her proper replay and the judging of your answer. A phrase that she plays again is the same phrase, even after a change to Stroll.
- **You can choose a speed** by mouse, touch or keyboard, except during a duet, and choosing is never a thump. It becomes both your choice and her speed, even if you had chosen it already, and the page shows both. If she's playing or waiting for your answer, she plays the phrase again, and an unfinished answer is forgotten. During her verdict or while she's paused, the choice waits for her next playing.
- **She adapts to your answers in a row.** After two wrong ones she goes one speed slower, if there is one. After three right ones she goes one speed quicker, but never quicker than your choice. For this count alone, a hurried answer is right, since slowing down would make it worse. That's one that she notes as rushing, and that takes under 85% of her time. Any choice or change of speed starts the count afresh, and an answer to a playing whose speed is no longer hers isn't counted. Choosing and adapting change nothing else in the notebook. **Proved** (`Pacing`, `Notebook.adapt`, `Notebook.choose`).
- **She tells you when she changes speed,** with her verdict, in the tab where you gave the answer. Other tabs just show her new speed.
- **The times in these rules are as at Trot, and grow in proportion at Walk and Stroll.** The exceptions are the 50 ms of a bounce, the 150 ms before a prompt answer, her pauses for reading, and the 1.2 seconds after a verdict in which the button won't go on.

### Your turn

- **A thump sounds and counts as the button goes down.** When the button would have her play, as Start does, she begins as a mouse or a key goes down, but waits for a finger or a pen to lift, since a browser keeps a page silent until then. If the touch is interrupted, she doesn't begin.
- **If you've kept still since her first beat, a thump 150 ms or more after her HOO! starts your turn.** Any sooner thump from her first beat on is drumming along, so one that's in time with her beats never starts it. Presses before her first beat make no difference. **Proved** (`Cue.tap`).
- **Otherwise your turn starts one half beat after her HOO!** A thump that starts it early is the first of your answer, which is judged as a later one would be. Each playing starts afresh.
- **A press joins your answer** unless you've made 32 thumps already, or it's a bounce, less than 50 ms after the last that joined. No thump of an answer that keeps time is lost that way. **Proved** (`Answer.tap`).
- **Some thumps aren't an answer.** She doesn't judge drumming along, or an answer that you interrupt by leaving the tab. To a lone thump she says "Just the one?", once she has waited as below.

She waits as long as it takes for your first thump. After it, she has five reasons to go on listening, and allows 65 ms each way for the first three.

| She waits | Until | If |
|-|-|-|
| for a right answer, however many beats it misses | her whole phrase would end, at 15% slow | always |
| for a slow beat | the phrase's longest gap has passed since your last thump, at half her tempo | your answer isn't right already |
| for a missed beat | you could miss the next beat and play the one after, at half her tempo, which is 5251 ms at most | you're two or more thumps short |
| for a hesitation | 2300 ms after your last thump | you're one or more thumps short |
| for an extra thump | 750 ms after your last thump | your answer is right |

That she waits out the first three, and stops once none of the five holds, is **proved** (`deadline_at_trot`, `Answer.deadline`). So is what follows from them, that anyone who misses one beat and otherwise keeps steady, at half her tempo or quicker, is still being heard at each of their thumps. That's for any half beat of whole milliseconds, and thumps within 65 ms of it at Trot, 81 at Walk and 97 at Stroll (`hole_is_waited_out`).

### Judging

She takes each thump's time from your first, multiplies it by 320 over that playing's half beat, and rounds to the nearest millisecond. That's **proved** (`Answer.verdict`). So your leeway grows at a slower speed, and "quicker than me" compares you with that playing. She then takes the first of these readings that applies.

1. **A right answer** has one thump for each beat, all within 65 ms of one steady tempo. That tempo's half beat may be any whole number of milliseconds from 272 to 368, which is 15% either side of hers. She accepts every such answer, and no other. **Proved** (`judge`).
2. **One missing thump** in an otherwise right answer is one mistake, whether you left a hole or went straight on. She finds one dropped beat whose absence explains the answer, and pairs your thumps with the other beats in turn. **Proved** (`judge`). Her choice among several such beats is only tested: in an even run, where nothing shows whether you dropped the first or the last, she blames the last.
3. **One odd thump** is your only mistake if you made as many thumps as she did, and exactly one is more than 100 ms from her own time for it, counting from your first. It mustn't be the last, or more than 320 ms off. She pairs every thump with its own beat, and calls that one early or late. If it's 200 ms or more early, with a rest since the beat before, she says that you cut the rest short. **Proved** (`judge`).
4. **A missing thump and an odd one** are two mistakes at most. That's for an answer that's one thump short and lasts from 85% to 115% of her phrase, in which all but one inner thump keep time as a right answer must, with its ends on her first and last beats. The odd thump needs a beat of its own between its neighbors' beats. If her usual reading finds no more than two mistakes it stands, even as a poor one. Otherwise she blames just the dropped beat and the odd thump, and pairs your thumps with the other beats in turn. At the others' tempo, the odd one is then more than 65 ms off in the way that she says, and no nearer to a dropped beat that's next to its own. **Proved** (`judge`). That she prefers the reading whose other thumps keep the best time isn't proved.
5. **Her usual reading** lines your thumps up with her beats by the gaps between them, and picks the likeliest explanation. A rest is swallowed if you cut it short or thump in it. Which pairs and mistakes she finds is only tested, apart from the rules below. In particular, no claim says that a thump which she calls early or late here really was.

At every speed, the first reading and the second, with a hole, are also **proved** in real time. That's for any half beat of whole milliseconds within 15% of that playing's, and thumps within 65 ms of it at Trot, 75 at Walk and 90 at Stroll (`steady_is_accepted`, `hole_is_one_mistake`). Depending on the rounding, she accepts up to about 81 ms at Walk and 97 at Stroll.

These rules hold for every reading.

- **Every answer gets a verdict that accounts for every thump and beat.** She pairs them in order and once each. Each thump that's left over is one extra, and each beat that's left over is dropped. A swallowed rest is at one of the phrase's rests, and any other mistake is at one of its beats. **Proved** (`judge`).
- **She says that you thumped in a rest only if you made an extra thump between the paired beats around it.** Any other extra thump belongs to the next paired beat if it's less than 160 ms before that beat's thump, and nearer to it than to the paired thump before. Failing that it belongs to the paired beat before it, or to the first if it's before them all. So within 160 ms of a paired thump, it's never put beside one that's further off. **Proved** (`judge`). She names it, acts it out and notes it at that beat.
- **Under 85% of her time she finds no dragging, and over 115% no rushing,** going by the first and last thumps that she pairs. If the paired thumps don't keep time either, and one missing thump isn't why, she finds dragging in the slow answer, and rushing or a rest cut short in the quick one. **Proved** (`judge`). In between she may find either, by how your gaps compare with your own tempo. At any tempo she names dropped beats, swallowed rests and extra thumps, and a swallowed rest or a skipped beat can make an answer short without its being rushed.

### The notebook, lessons and cures

- **A wrong answer adds one mistake to the notebook,** which is the first of the habit that came up most in it, at any speed. Making a slip again counts it again, and doesn't make a second. A mistake at HOO! goes to the last figure. **Proved** (`Notebook.record`, `slip_of`).
- **A figure is mastered only by right answers that contain it,** at any speed, and no answer takes a banana away. **Proved** (`Notebook.record`).
- **Every new phrase targets a slip that she has heard you make,** and has its figure, with the same beat or rest that went wrong. After a wrong answer that's the slip just noted, and the phrase is its cure. Until your first slip, she just introduces figures. **Proved** (`invent`, `trouble_comes_again`).
- **Each habit has its own cure,** as in the table below, though two can come to the same phrase, as they all do for a beginner. **Proved** (`invent`).
- **At Stroll, every phrase that she invents has two figures.** A cure takes its short form. A lesson is the figure of the slip that it goes back over, or a familiar one if you have no slips, and then the figure that it's about. **Proved** (`invent`). When a cure is short at Trot and Walk is only tested, as are its shaker and stresses.
- **A slip is open until you give a right answer to a lesson that went back over it,** which crosses it off. Nothing else does, and it changes no other slip, banana, count or speed. Noting that slip again opens it again, and opens no other. The slip that's down to be cured is always open, and she never picks a crossed-off slip over an open one. **Proved** (`Notebook`, `Notebook.cross_off`, `Notebook.record`, `invent`).
- **Any playing of that lesson counts,** at any speed, including "Try that again", and even if she has noted the slip again since, here or in another tab. She tells you that she's crossing it off with her praise, in the tab where you answered, unless it was crossed off already or has been erased.
- **The notebook shows how you're doing** once you have a slip, as in "Slips crossed off: 1 of 3". Its counts for the five habits include what's crossed off.

| Habit | Its cure, whose short form is the first two figures |
|-|-|
| Rushing | The figure, between two Big apes |
| Dragging | The busiest figure that you know, and then the figure twice |
| Dropped beats | The figure twice, and then one more |
| Swallowed rests | The figure, on each side of Big ape |
| Extra thumps | The figure, on each side of the emptiest that you know |

### Duets

- **She offers a duet each time that you master two more figures.** It keeps to her tempo, since it has a backing, and keeps its speed from the count-in to the end. The rules under "Your turn" for starting an answer don't apply. It can't be failed, and changes nothing in the notebook.
- **It's made of all the figures that you've mastered and no others,** at her speed. **Proved** (`compose`).
- **You land a beat exactly when you thump near enough to it,** as in the table of speeds, whatever became of the beats before. Only your own beats are landed, once each. A thump that lands nothing is one extra if the nearest half beat is in your part, and otherwise isn't counted. A bounce changes nothing, and thumps that land two different beats are never taken for one. **Proved** (`Tally.tap`).

### Saving

- **The notebook is saved in your browser, and shared by its tabs.** That takes in what's crossed off, your choice of speed, her speed and her count of answers. A new player starts at Trot, and "Start over" erases the notebook and goes back to that.
- **Older notebooks still open.** One from before there were speeds is at Trot, and one from before she crossed slips off has every slip open.
- **A notebook is checked each time that it's read.** It gives way to a new one if it breaks its limits, has a slip to cure that isn't open, crosses off a slip that it doesn't have, or has her quicker than your choice.

### The page

- **It opens at its top, even after a reload, and no button scrolls it.** On a phone, her speed and the choices, Mabel, all her words, the score or the duet's dots, and the big button are in view together, from 320 by 553 upright or 640 by 360 sideways. On a short phone the score and her words are smaller, and the small buttons go beside the big one. Held sideways, the buttons are beside the score. The figures and the notebook need scrolling to.
- **In a contrast theme,** dark or light, the score, the duet, the figures' patterns and the notebook's bars take the theme's colors. Shapes replace red and green: a wrong thump is square, and a dropped or missed beat is a dashed ring. A landed beat has the theme's highlight color, and the picture of the clearing keeps its own colors.

Four things are **proved** of the whole page, in site/src/app.stet. They rely on Stet's experimental model of a page.

- She never judges a lone thump, or thumps that are out of order.
- She never starts a phrase at a quicker speed than the choice that its tab shows.
- The notebook is saved only with one of her verdicts, with your choice of speed, or to erase it after you say yes. That the first two keep what was saved before is only tested.
- A verdict that's saved, or that crosses off a slip, comes with the phrase that she gave it on.

It's also **proved** that judging always ends, and that judging, noting a verdict, scripting its parody, inventing a phrase and composing a duet never panic. Other code, such as the views, her speech and the sound, checks each index or sum as it runs unless it's proved safe.

## Limits that a player can meet

**She can start or stop listening at the wrong time.**

- If you join in 150 ms or more after her HOO!, you've begun your answer, even if you meant to drum along. So have you if a key bounces just as your turn starts.
- A try of the button joins whatever you play before she says "Just the one?", which can take over five seconds.
- She can stop too soon if you're slower than half her tempo, or more than 15% slow and miss two beats. She also stops after a right answer, and so can miss one Nap too many.

**She can mishear, and then notes and cures a mistake that you didn't make.**

- She can pair your thumps with other beats than you meant, when some are missing or added or your tempo is wild. The rules for extra thumps and for 85% and 115% then go by her pairs.
- She can blame the wrong thump when the odd one is your first, or you're away from her tempo. NAP shh BIG APE HOO! at 0, 1180, 2040 and 2720 ms is 6% slow with an early BIG, and she says that APE was late.
- A missing thump with a far-off one, or swallowing every rest, can pass for a wrong tempo. A thump that she finds in a rest stays a swallowed rest, however soon the next one comes.
- A slow answer with a hole has two mistakes. The score marks both, and she names and cures whichever she places first, which may be the slowness. That she blames the right beat for it is only tested.
- Over all 512 phrases of three figures, she names a simulated shaky player's one habit at least nine times in ten, where rushing and dragging are a tempo that slides. Given two habits, she names one of them as often for eight of the ten pairs, and at least 85% of the time for dragging with a swallowed rest. A dropped beat with an extra thump looks like shaky playing, so that's only about six in ten. She finds both habits and no other in 60% to 97% of answers, and a missing thump on top of another habit costs at most one more mistake nine times in ten.

**The notebook has its quirks.**

- Playing too fast all through is noted at your shortest gap, so it can make several slips in one figure.
- A right second try at a lesson crosses off its slip before that slip gets its cure.
- If she can't read a saved notebook, she greets you as new without saying so. The next save leaves the old text in the browser's storage, under `notebook.unread`.

**She doesn't check your device.**

- She plays on and judges you if a call takes the sound away, if the page freezes and loses one of her thumps, or if a long audio buffer makes them uneven.
- In a smaller window than those above, or with enlarged text, the lesson may need scrolling. If storage is blocked, the notice that says so covers part of the big button until you dismiss it.
- Phones, touch and contrast themes were only emulated in Chromium, the phones at about 30 sizes. No real phone, pen or Windows machine has been tried.
- Tests check the sound's waveforms and times, but nobody has listened to it. The leeway was chosen with simulated players, and not with people.

## The code

The code calls a half beat's place a slot, its length a pulse, and a thump of the player's a tap.

| In site/src | What it has |
|-|-|
| rules/ | Phrases, speeds, turns, judging, the notebook, exercises and duets, with no vars or views |
| rules/readings/ | Each way to read a wrong answer, which rules/judge.stet chooses among |
| acting/ | Mabel's scripts: what she plays, does and says, and when |
| sound/ | The synthesizer, and the port to Web Audio |
| views/ | The drawings and the controls, each with its style sheet |
| lesson.stet, playback.stet | The page's state, and its clock |
| button.stet, cast.stet | What follows from those: the big button's job, the poses and her words |
| focus.stet | What keeps the keyboard on the big button, and the page from scrolling by itself |
| app.css | The layout, and the names of the phones' sizes. Shared colors are in site/style.css |
| player.tests, notebooks.tests | The page tests' pretend player, and the notebooks that they open |
| rules/helpers.tests, rules/samples.tests | A pretend player for the rules, and shared phrases and slips |

A spec function or a test's slow model keeps its own numbers, even where it looks like a copy of the code, so that one wrong edit can't change both.

The page uses Stet's look, icons and dialog, and leaves four parts that might have fitted. widgets/shortcuts maps keys to commands, and the one key here is a drum that needs the time of each press. extra/data_table is for rows to sort and filter, and the figures and the tally are short lists in a fixed order. widgets/toasts would only repeat what Mabel says. widgets/tabs switches between panels and keeps the focus, and the speeds are three buttons that hand the space bar back to the drum.
