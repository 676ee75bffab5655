# Find the Kite by Ear

This is a listening game for headphones. Flute kites carry pipes that hum in the wind, and tonight they fly unseen above the rice fields. You point to each one in the dark.

Your ears have two clues to where a sound is: it reaches the nearer ear sooner, and it's louder there. The page sets that timing against that loudness, and charts which you trust, for low flutes and for high ones. It makes all of its own sound, and sends nothing anywhere.

## Get your first chart

You need Stet, and Node 22.15 or later. Run this in the project's folder, and open http://127.0.0.1:8080.

    stet run --watch

1. Put on headphones, and press "My headphones are on".
2. Set a gentle volume, and press "That's comfortable".
3. Pass the headphone check, by saying where each of eight hums is: Left (←), Right (→) or Both (↑).
4. Choose "Crosswind". For each of its sixteen kites, timing says one side and loudness says the other. Click the sky wherever the kite seems to be, and press "Next kite".
5. After the last one, press "See my chart".

For example, leave the mouse alone once the crosswind begins, and just press Enter once a second until the chart appears. You've then pointed straight ahead every time, so both flutes show "50% loudness, 50% timing", under this headline:

> You trust both clues about equally for low and high flutes alike.

You point with a beam, which follows the mouse. The ← and → keys turn it 2°, or 1° with Shift, and Enter answers. On a touch screen, slide it and tap "It's there".

The menu has three more things to try.
- In **Practice**, you steer a lit kite and hear it move, with each clue alone or with the two opposed.
- In a **night flight**, you score points for finding each of eight hidden kites, and for following it as it drifts for seven seconds. Lanterns then show its path beside your trail, with time running up the sky.
- Your **logbook** keeps your best flight and your latest 20 crosswinds, and combines the ticked ones into one chart. Each **listener** who shares the browser has their own.

A flight or a crosswind is called a **set**.

## What's proved, and what's only tested

    stet prove --thorough             # proves the claims
    stet test --thorough --scripts    # runs the tests, which need Chromium and Python

The proofs cover the game's steps, such as answering a hum or filing a set, for every input. It's only tested that each control takes the right step for the right listener, and that the result is what's drawn, played and saved.

A few claims cover the whole page, and rest on Stet's experimental model of one. They say that the speaker plays only what the game asked for, that each kind of answer has one way in, and which steps may start the speaker or save.

### The headphone check comes before any scoring
It's proved that:
- There's no menu, Practice or set without a pass, and a new check or a change of listener takes the pass away.
- A check has three hums for each ear and two for both, with no wind, and gives no verdict before the last.
- It's passed exactly when all eight are named rightly. So "I hear nothing" never passes, and nor does one answer throughout, or going by sound and silence with a dead earpiece.
- Headphones count as backward exactly when all six one-ear hums are swapped and the other two are named Both.
- A crosswind that's asked for before the check waits through any number of retries, and begins when it's passed.
- The check, the pass and the set all belong to the listener who's playing. That listener changes only on leaving the welcome screen, where there's no pass.

It's only tested that a one-ear hum is silent in the other ear, and that a hum in both gives each ear that same sound. It's also only tested that the order changes, that a reload asks for the check again, and that another tab can't change who's playing.

### The volume stays under a ceiling, and where you put it
It's proved that:
- No sample from the synth is beyond a quarter of full scale (−12 dBFS), because a limiter checks every one as it's made. Only speaker.stet can use Web Audio.
- No step of play changes the volume, apart from setting it.
- At volume 0, no answer is taken, no drift is marked and no pass is given. Turning it up carries on with the same hum. The beam, the menu, Practice and going on from lanterns work at any volume.

It's only tested that:
- The limiter is never needed, so it doesn't distort. Nothing after the synth or beside it takes the sound over the ceiling, and a hidden tab is silent.
- Setting the volume with a mouse or a finger leaves the keys doing what they did. They set it only after you Tab to the slider, and on "Find a gentle volume".
- A double click or tap on a button never sets it. For just over half a second after a press elsewhere, the slider ignores one within 250 pixels of that.
- At volume 0, the page says "The sound is off. Turn it up to go on." Once you do, a drift carries on with no pause, for the rest of its time.

### Each set is fair
It's proved that:
- A flight starts two low and two high kites on each side, and each kite's two clues agree.
- A crosswind's clues are always on opposite sides, and each flute's timing is on each side four times. It has each conflict both ways round, and the same conflicts for both flutes.
- A crosswind accepts any direction, keeps it as it was given, and never changes the best score.
- No kite is skipped or answered twice, and an unfinished set never counts. Moving the beam doesn't move the sound, and each answer is the beam's direction, kept with its own kite.

It's only tested that the sound has the right delay and level for its place, that each side has both near and far kites, that each set is shuffled afresh, and that a crosswind's screen passes no judgment.

### A flight's score
It's proved that:
- Finding and following each earn 50 points less the miss, down to nothing. A miss is the degrees between the beam and the sound, and for following it's averaged over the drift. So staying on the sound earns 100, and a nearer attempt never earns less.
- The total adds up just the kites that have been lit, and the summary's misses are each flute's averages.
- Once the last kite is lit, the logbook keeps the greater of the total and the best so far.

A kite's path after its start is only tested, and so is the clock that moves it.

### A set's chart
An answer's **lean** is how far it went from loudness toward timing, from 0 to 100. An answer beyond a clue counts as one at it. A flute's eight answers make four **pairs**, each a conflict and its reverse, and a pair's lean is the unrounded mean of its two. The flute's average picks a **finding**, which is stated only if all four pairs bear it out.

| Finding | The average | Every pair |
|-|-|-|
| Timing | above 60 | above 55 |
| Loudness | below 40 | below 45 |
| Both clues | 40 to 60 | 30 to 70 |

Otherwise that flute has "no clear lean". Its row keeps its figures and is marked as unsettled, and the page says that this is common and that another set may help.

It's proved that each lean is as defined, that each flute's average is of its own answers, and that the average's finding is given exactly when every pair bears it out. It's also proved that, over a whole set:
- Someone who points at one spot throughout is found to trust both clues, wherever the spot is.
- Someone who answers each conflict alike for both flutes gets the same average for both.
- Someone who always points at one clue is found to trust that clue.

A set's dots are only tested. On both kinds of chart, so are the bounds of 40 and 60, the headline, and putting each figure in its row.

### The combined chart
This heads the logbook. With no ticked set, it asks for one and states nothing. For each flute:
- The average is of all the ticked sets' leans, and each dot is one set's average.
- Each pair's lean is the unrounded mean for that conflict and its reverse, across those sets. The table above then applies.
- "Both clues" also needs at least three quarters of the sets' own pairs to be from 30 to 70. Otherwise enough random pointing would average out to it.

It's proved that a logbook counts exactly its ticked sets, that the average and the dots are as described, and that from two sets or more the average's finding is given exactly when these rules bear it out. It's also proved that one set gives its own average and finding, and that sets which agree on a finding are never contradicted. It's only tested that these rules would give one set that same finding.

Someone who points at random, evenly along the horizon, is still sometimes given a finding for at least one flute. These figures are from a simulation, and a test keeps the code near them.

| Random pointing is told that it trusts | After 1 set | After 5 | After 20 |
|-|-|-|-|
| One clue | 7.5% | 5.1% | 0.13% |
| Both clues | 11.2% | 3.0% | about 0.001% |

### Each listener's record is their own
There are 1 to 30 listeners. A name is trimmed, has 1 to 24 characters, and differs from the others, ignoring case. It's proved that:
- Adding or renaming is refused exactly when it would break those rules, or the one to rename has gone. A new listener starts empty, and a renamed one keeps their record.
- Removing waits for a yes and takes the record too, and the only listener can't be removed.
- Adding, renaming, removing or ticking changes no other listener.
- Filing a set changes only the logbook of the listener who played it, or nobody's if they've been removed. A crosswind is added as one ticked set, and only the oldest of 20 goes to make room.
- A logbook stays with the listener that it was opened for, even on the way to a crosswind. Looking them up gives their own sets, or none if they've been removed.
- Only six steps save anything: filing a set, ticking, "My headphones are on", and adding, renaming and removing a listener. An open logbook or listed chart is never filed as a new set.
- Only "My headphones are on" starts the speaker, and a logbook that's opened at the welcome screen asks for no sound.

It's only tested that:
- A refusal says why, and the listener who's removed is the one who was asked about.
- Each set is filed just once, and a new listener is never mistaken for a removed one.
- A logbook's heading, charts, list, ticks and download all use its own listener, and a tick changes nothing else in their record.
- Opening, reading and downloading a logbook take none of those six steps, even on a double click.

### A set is saved, or you're told that it isn't
It's proved that:
- A set with any answers counts as either ready to save or worth asking about before you leave.
- Whatever the page makes keeps the limits on listeners, names and sets, has a best from 0 to 800, and has only whole crosswinds, with eight answers for each flute and their conflicts balanced as above. Whatever keeps these rules reads back as it was written. Saved text is checked against them each time it's read.
- Converting an earlier release's logbook keeps its best and its chart.
- When sets that had to wait for room are merged into a logbook, each is added once, in order, and the saved best is never lowered. Merging brings back nobody who was removed elsewhere, and removes only someone whom that tab removed and no other has changed.

It's only tested that:
- A set is saved at its last answer. From its first answer until then, the Menu button asks before leaving it, and so does the browser before a reload, where it allows that.
- Each change that can't be saved brings "Your changes couldn't be saved on this device.", even if that was dismissed before. The change lasts for the visit, and the tab goes on showing what other tabs save.
- Once there's room, the tab's next change or "My headphones are on" saves all that was waiting, and the warning goes. Waiting sets, ticks, names, listeners and best flights reach the right records, and other tabs' changes are kept.

## The other rules

These go beyond what's proved above.

### Listeners
- At first there's one listener, "Me". The welcome screen opens with whoever last pressed "My headphones are on" in any tab, or with the first in the list if they've been removed. A new listener is chosen at once.
- "Change listener", on the menu, returns to the welcome screen, so even the same listener takes the check again.
- Someone who's removed in another tab is told so until the listener is changed. They can still finish their set and see its chart.
- In a name, a letter with its accents is one character, and so is an emoji. Names that differ in an accent are different.

### The logbook
- Sets are in the order that they were filed, even if the device's clock was changed. Each has a tick, "Count this set", and opens its own chart, which gives the listener's name and the listed date and time.
- "See my logbook" on the welcome screen opens the chosen listener's at once. The top left button then says "Back" in place of "Menu", there and on a set's chart, and returns to the welcome screen with that listener still chosen.
- From there, "Play a crosswind" and "Measure again" first ask for headphones, the volume and the check. Going back drops the crosswind.

Once there's a set, "Download my answers" saves all of the listener's kept sets as kite-answers.csv, with a line for each answer:

    set,finished,counted,kite,flute,timing_deg,loudness_deg,pointed_deg,lean_percent
    2,2027-01-09T20:15:07Z,yes,16,high,60,-30,-30,0

Sets are numbered from 1, oldest first, and kites in the order played. `finished` is UTC, and left is negative. Lines end in LF, and there's no byte-order mark.

### What's saved
Everyone is saved under the key "listeners". Until that's first written, Me has the best and the chart that an earlier release left under "logbook". That chart becomes a ticked set, listed as "Earlier", whose `finished` is empty. The old key isn't written again, except that removing that first listener erases it. So a tab that still has an earlier release open can't overwrite anyone, but what it saves from then on isn't picked up.

If saved text breaks a rule, all of it is set aside, even if most of its records are good. The page opens as if nothing were saved under that key, and doesn't tell you. Its next save keeps damaged listeners under "listeners.unread", and a damaged "logbook" stays where it is.

Where a waiting change clashes with one that another tab has saved, the saved one stands:
- Waiting sets go after the other tab's, or to nobody if their listener has been removed.
- A rename is dropped if the other tab renamed the same listener. A removal is dropped if it changed their name or their record, or left nobody else.
- A name that the other tab has taken gets a number, as in "Cy (2)".
- If it has filled the 30 places, a new listener and their sets go on waiting, with the warning, until someone is removed. Everything else is saved. Meanwhile this tab lists its own listener in place of one of the other's.

### Pointing and seeing
- Answers are ignored for half a second after each step, so that a double click can't answer a hum unheard.
- A click answers only if it began in the sky, and the ruler's numbers are on the ground. During a drift, the mouse steers over the ground too.
- Twenty times a second, a drift marks the beam against the place that's being played, and then moves the sound on. It makes no allowance for the time that you, or a wireless headset, take to catch up.
- Only a kite's start counts as its side, so it may drift across the middle.
- With forced colors, as in a high-contrast theme, the scenery goes and the drawings take colors that suit the theme. The beam is in the text's color, your trail is green, and the kite's is dashed. A chart's bands are outlined, with a line at each end of the middle part.

### The sound
- Timing follows Woodworth's formula, up to 0.66 ms, and loudness follows the same curve, up to 15 dB. A real head shades low notes far less, but both flutes get the same clues, so that a difference on the chart comes from you.
- Low flutes are 196 to 785 Hz, and high ones are three octaves up. Above about 1,400 Hz, ears stop following the timing of each wave. So a high flute's timing is a weak clue, which is what the chart is meant to show.
- Part of the sound is fetched at the first "My headphones are on". If that fails or takes over ten seconds, the page says that the sound couldn't be loaded, and another press tries again. It blames the browser only if that has no way to make the sound, as at an address without https.

## Limits

- Stet's pages are experimental. This one has been tried only in Chromium, and its sound has been measured but not yet heard by a person.
- The chart is no hearing test. It rests on few answers, and someone who always points timidly will seem to trust both clues.
- The ceiling limits the signal, and how loud that is depends on your device and your headphones. The page can't tell that a device is muted or too quiet, and a set that's answered like that still counts.
- The next listener starts at the last one's volume, and only a reload puts it back to 50. To lower it before their first hum, they can press "See my logbook" and use the slider at the top.
- A drift goes on, and is marked, if the browser suspends the sound, as a phone may for a call.
- The check catches swapped, mono and dead channels, short of lucky guesses. Guessing three, three and two passes one time in 560, or one time in 10 with one working earpiece. Well-spaced loudspeakers can pass it.
- A pass outlasts unplugging the headphones, or handing them to someone else.
- Listeners have no passwords, so anyone at the browser can choose, rename or remove any of them.
- Names rely on Stet's unicode library. It keeps invisible characters such as a zero-width space, and takes Turkish "Işık" and "IŞIK" to be different.
- A browser has no lock on its storage, so if two tabs save within a few milliseconds, one change may be lost.
- A forged logbook that keeps the rules can't be told from a real one. If its set repeats a conflict, every way of pairing those answers has to bear that set's finding out.

## Known faults

- A listener who's removed while the sound is slow to load can go on to play, under nobody, and another tab is blamed.
- A slow second tap on a chart's "See my logbook" can untick a set.
- A set that's gone, as when another tab drops it, says "There aren't enough answers for a chart."
- Every listener's download has the same file name, and no name inside.
- If several renames are waiting to be saved, a name that already looks numbered, such as "Bo (2)", can be given a second number.

## The code

It's all in site/src. `stet release` builds it into site/dist, which has to be served over https.

- **The rules** have no vars or views. The steps of play are in session.stet, whose claims cover any that's added later, and the steps that change a listener's record are in roster.stet. The charts go from lean.stet and combined.stet to chart.stet, with their lemmas in proofs/.
- **The sound** goes from flute.stet through head.stet to synth.stet, which speaker.stet runs on the audio thread.
- **The page's state** is in four places. game.stet and game/ keep the session, who.stet the chosen listener, and saving.stet the roster. presses.stet decides which presses count.
- **Changes that can't be saved** are held by saving.stet, and merged by waiting.stet.
- **The views** are in screens/, and the drawings are in art/. They use Stet's look, icons, dialog, menus and data table.

Page tests play by ear, from what's sent to the speaker, and read back the figures and drawings. They share the helpers in player.tests and samples.tests. At 390×760, 760×390 and 1280×760, they check that labels, scores, 30 long names and 20 sets are whole and clear. At the two tall sizes, with a short name, the newest set has to show without scrolling. The synth's tests measure the delay and the level in its samples, for every conflict on every flute and note.

The scripts in test/ drive the built page in Chromium, and the other files there are their libraries.
- listen.py records the real output at full volume. It passes the check by ear, measures the kites' delay and level, and holds every sample under the ceiling.
- network.py starts the sound over a bad or slow network, and in browsers that can't play it.
- double_tap.py taps again just as a slow sound brings the slider.
- forced_colors.py checks that each kind of drawing stands out by 3 to 1, and that those which have to be told apart differ in color.
- contrast.py holds the warning and Stet's own notices to 4.5 to 1.
