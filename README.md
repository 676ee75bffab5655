# Find the Kite by Ear

Flute kites carry pipes that hum in the wind, and tonight they fly unseen above the rice fields. Put on headphones, point to each one in the dark, and find out whether your ears trust a sound's timing or its loudness. The page makes all of its own sound, and sends nothing anywhere.

It's written in Stet, whose pages are experimental. It has been tried only in Chromium, and its sound has been measured but not yet heard by a person.

    stet run --watch                  # serves it at http://127.0.0.1:8080 (needs Node 22.15 or later)
    stet prove --thorough             # proves the claims
    stet test --thorough --scripts    # runs the tests (some need Chromium, and test/ needs Python)
    stet release                      # writes site/dist, to be served over https

## How to play

Part of the sound is fetched at the first "My headphones are on". If that fails or takes over ten seconds, the page says that the sound couldn't be loaded, and another press tries again. It blames the browser only if that has no way to make the sound, as at an address without https.

Set a gentle volume, and pass the headphone check by saying where each of eight hums is: Left (←), Right (→) or Both (↑). "I hear nothing" is an answer too, but never passes. Then there are three things to do.

- **Practice.** Steer a lit kite and hear it move. Try each clue alone, or set them against each other.
- **Night flight.** Point to each of eight hidden kites, and then follow it for seven seconds as it drifts. Lanterns then show where it really went, beside your own trail, with time running up the sky. Finding and following are each worth 50 points, less one for each degree that you were off.
- **Crosswind.** For sixteen kites, timing says one side and loudness says the other. Point to wherever it seems to be. A chart then shows how far your answers went toward each clue, for low flutes and for high ones.

Point with the mouse and click, or use ← → and Enter. Each key turns the beam 2°, or 1° with Shift. During a drift, the mouse steers over the ground too. On a touch screen, slide the beam and tap "It's there".

Setting the volume with a mouse or a finger leaves the keys doing what they did. They set it only for someone who reaches the slider by Tab, and on "Find a gentle volume".

With forced colors, as in a high-contrast theme, the scenery goes and the drawings take colors that suit the theme. The beam is in the text's color, your trail is green, and the kite's is dashed. A chart's bands are outlined, with a line at each end of the middle part.

### Listeners
The welcome screen asks who's listening, with the last listener already chosen. At first there's one, "Me". Listeners can be added (up to 30), renamed and removed. A name is trimmed, has 1 to 24 characters, and differs from the others, ignoring case. A refusal says why. Removing asks first, and takes that listener's record with it. The only listener can't be removed.

"Change listener", on the menu, returns to the welcome screen and takes the pass away, whoever is then chosen. Nothing done in another tab changes who's playing in this one. If they're removed there, their unfinished set is filed under nobody, and the page says so.

### The logbook
Each listener has their own best flight and their latest 20 whole crosswinds, and a 21st drops the oldest. Each set opens its own chart, and has a tick, "Count this set". The ticked sets make the combined chart that heads the logbook. A chart that's opened from the list gives the listener's name, and the set's date and time as listed. At 1280×760 and 390×760, with a short name, the newest set shows without scrolling.

"See my logbook" is on the menu, and on the welcome screen too, where it opens the chosen listener's at once, with no headphones and no sound. The top left button then says "Back", there and on a set's chart, and returns to the welcome screen with that listener still chosen. "Play a crosswind" and "Measure again" then ask for headphones, the volume and the check, and the crosswind begins as soon as that's passed.

Opening a logbook, reading its charts and downloading it change nobody's record, nor who's chosen when the page next opens. A logbook shows, ticks and downloads only the sets of the listener that it names. If they're removed in another tab, the page says so and shows no sets.

"Download my answers" saves all of the listener's kept sets as kite-answers.csv, with a line for each answer:

    set,finished,counted,kite,flute,timing_deg,loudness_deg,pointed_deg,lean_percent
    2,2027-01-09T20:15:07Z,yes,16,high,60,-30,-30,0

Sets are numbered from 1, oldest first, and kites in the order played. `finished` is UTC, and left is negative.

A logbook from before there were listeners becomes Me's, with the same best. Its chart is a ticked set, listed as "Earlier", whose `finished` is empty.

## The rules, and how they're kept

One gap is shared by all of these rules. The proofs cover the game's steps, such as answering a hum or filing a set. It's only tested that each control takes the right step for the right listener, and that the result is what's drawn, played and saved. [REVIEWS.md](REVIEWS.md) has what the reviews found. One of its bugs is still open: a listener who's removed while the sound is slow to load can go on to play, under nobody.

**A headphone check comes before any scoring.**
- Proved: There's no menu, Practice, flight or crosswind without a pass. A new check or a change of listener takes the pass away.
- Proved: A check has three hums for each ear and two for both, with no wind, and gives no verdict before the last. It's passed exactly when all eight are named rightly. So one answer throughout never passes, and nor does going by sound and silence with a dead earpiece.
- Proved: Headphones count as backward exactly when all six one-ear hums are swapped and the other two are named Both.
- Proved: A crosswind that's asked for before the check waits through any retries, and begins when it's passed.
- Only tested: A one-ear hum is silent in the other ear, and a hum in both is the same in each ear as a one-ear hum. The order changes, and a reload asks for the check again.

**The volume stays under a fixed ceiling.**
- Proved: No sample from the synth is beyond a quarter of full scale (−12 dBFS), because a limiter checks every one as it's made. Only speaker.stet can use Web Audio.
- Only tested: The limiter is never needed, so it doesn't distort. Nothing after the synth or beside it takes the sound over the ceiling, and a hidden tab is silent.

**The volume changes only when the listener means it to.**
- Proved: No step of play changes it, apart from setting it.
- Only tested: The steering keys don't set it after a mouse or a finger has. Nor does the second half of a double click or tap on a button, at any size. For just over half a second after a press elsewhere, the slider ignores one that's within 250 pixels of it.

**Nothing is answered or marked while the page's volume is 0.**
- Proved: At 0, no answer is taken, no drift is marked and no pass is given. Turning it up carries on with the same hum. The menu, Practice and going on from lanterns work at any volume.
- Only tested: The page says "The sound is off. Turn it up to go on.", and a drift then gets the rest of its time.

**Each set has equal numbers of trials on both sides.**
- Proved: A flight starts two low and two high kites on each side. A crosswind's clues are always on opposite sides, and each flute's timing is on the left four times and on the right four times.
- Proved: No trial is skipped or answered twice, and an unfinished set never counts. Moving the beam doesn't move the sound, and each answer is the beam's direction, kept with its own trial.
- Only tested: The sound has the right delay and level for its place, each side has both near and far kites, and each set is shuffled afresh.

**Conflicting clues measure preference, and are never marked wrong.**
- Proved: A scored kite's two clues always agree. A crosswind accepts any direction, keeps it as it was given, and never changes the best score. It has each conflict both ways round, and the same conflicts for both flutes.
- Only tested: The screen passes no judgment.

**Nobody plays on another listener's headphone check.**
- Proved: The check, the pass and the set all belong to the listener who's playing. That listener changes only on leaving the welcome screen, where there's no pass.
- Only tested: Another tab can't change who's playing.

**A whole set is filed once, under the listener who passed the check and played it.**
- Proved: Filing a set changes only that listener's logbook, or nobody's if they've been removed. A crosswind is added as one ticked set, and only the oldest of 20 goes to make room.
- Only tested: Each set is filed just once, a new listener is never mistaken for a removed one, and the page says when the listener has been removed.

**A set that a logbook lists is saved, or the listener has been told that it isn't.**
- Proved: When a tab's waiting sets are merged into a logbook, each is added once, in order, and its saved best is never lowered. Merging brings back nobody who was removed elsewhere, and removes only someone whom that tab removed and no other has changed.
- Only tested: Each change that can't be saved brings the warning, and is merged into the right logbook at the next save. Waiting ticks, names, listeners and best flights are kept, and so are another tab's ticks and names.

**A combined chart comes from just that listener's ticked sets.**
- Proved: The sets that a logbook counts are exactly its ticked ones, and a tick changes no other listener's record.
- Only tested: Pressing a tick changes that tick, and nothing else in the listener's own record.

**Opening a logbook, reading its charts and downloading it change nobody's record.**
- Proved: Only six steps save anything: filing a set, ticking, "My headphones are on", and adding, renaming and removing a listener. An open logbook or listed chart is never filed as a new set.
- Proved: Only "My headphones are on" starts the speaker, and a logbook that's opened at the welcome screen asks for no sound.
- Only tested: Looking takes none of those six steps, even on a double click.

**A logbook shows, ticks and downloads only the sets of the listener that it names.**
- Proved: A logbook stays with the listener that it was opened for, even on the way to a crosswind. Looking them up gives their own sets, or none if they've been removed.
- Only tested: The heading, the charts, the list, the ticks and the download all use that listener.

### The score
These are proved:
- Finding and following each earn 50 points less the miss, down to nothing. A miss is the degrees between the beam and the sound, and for following it's averaged over the drift.
- Staying on the sound earns 100, and a nearer attempt never earns less.
- A flight's total adds up just the kites that have been lit, and its summary's misses are each flute's averages.
- Once its last kite is lit, the logbook keeps the greater of its total and the best so far.

The kite's path is only tested, apart from where it starts. So is the clock that moves it.

### The chart
An answer's lean is how far it went from loudness toward timing. A flute's eight answers make four pairs, each a conflict and its reverse, and a pair's lean is the mean of its two, unrounded. The flute's average picks a finding, which is stated only if all four pairs bear it out.

| Finding | The average | Every pair |
|-|-|-|
| Timing | above 60 | above 55 |
| Loudness | below 40 | below 45 |
| Both clues | 40 to 60 | 30 to 70 |

Otherwise that flute has "no clear lean". Its row keeps its figures and is marked as unsettled, and the page says that this is common and that another set may help. A saved chart is read in the same way.

It's proved that each lean is as defined, that each flute's average is of its own answers, and that the average's finding is given exactly when every pair bears it out. Over a whole set:
- Someone who points at one spot throughout is found to trust both clues, wherever the spot is.
- Someone who answers each conflict alike for both flutes gets the same average for both.
- Someone who always points at one clue is found to trust that clue.

The average's bounds of 40 and 60 are only tested, here and in the combined chart. So are a single set's dots, and the sentence that reports a finding.

### The combined chart
It uses just the listener's ticked sets, and with none it asks for one and states nothing. For each flute:
- The average is of all their answers' leans, and each dot is one set's average.
- Each of the four pairs is the unrounded mean of every lean for that conflict and its reverse, across those sets. The average picks the finding, and these pairs must bear it out, by the bounds above.
- "Both clues" also needs at least three quarters of the sets' own pairs to be from 30 to 70. Otherwise enough random pointing would average out to "both".

It's proved that the average and the dots are as described, and that from two sets or more the average's finding is given exactly when these rules bear it out. From one set, the average and the finding are that set's own, and from none there's no finding. If every set gives the same finding on its own chart, the combined chart never states another. It's only tested that the rules above would give one set that same finding.

Someone who points at random, evenly along the horizon, is still sometimes given a finding for at least one flute. These figures are from a simulation, and a test keeps the code near them.

| Random pointing is told that it trusts | After 1 set | After 5 | After 20 |
|-|-|-|-|
| One clue | 7.5% | 5.1% | 0.13% |
| Both clues | 11.2% | 3.0% | about 0.001% |

### What's saved
A set is saved as soon as it has its last answer, if there's room. Between its first answer and its last, the Menu button asks before leaving it, and so does the browser before a reload, where it allows that. It's proved that a set with any answers counts as either ready to save or worth asking about. The saving and the asking are only tested.

There are 1 to 30 listeners, whose names have 1 to 24 characters and differ, ignoring case. A logbook's best is from 0 to 800, and it has at most 20 sets. Each is whole: eight answers for each flute, with each conflict both ways round and the same for both flutes. That's proved of whatever the page makes, and checked at run time of whatever it reads. It's also proved that whatever keeps these rules reads back as it was written.

It's proved that adding or renaming is refused exactly when it would break those rules, or the one to rename has gone. It's also proved that a new listener starts empty, that a renamed one keeps their record, and that adding, renaming or removing one listener changes no other. Removing is proved to wait for a yes, but it's only tested that the one who goes is the one who was asked about. The reasons for a refusal and the download are only tested too.

Trimming, counting characters and ignoring case are left to Stet's unicode library. It keeps invisible characters such as a zero-width space, and takes Turkish "Işık" and "IŞIK" to be different names.

Everyone is saved under the key "listeners". Until that's first written, Me has what an earlier release left under "logbook". Converting that is proved to keep its best and its chart, and reading it is only tested. The old key isn't written again, except that removing that first listener erases it. So a tab that still has an earlier release open can't overwrite anyone, but what it saves from then on isn't picked up.

If saved text breaks a rule, all of it is set aside. The page then opens as if nothing were saved under that key. Its next save keeps damaged listeners under "listeners.unread", and a damaged "logbook" stays where it is. That's only tested. A forged logbook that keeps the rules can't be told from a real one. If a set repeats a conflict, every way of pairing those answers has to bear its own finding out.

### When a save fails
Each set or other change that can't be saved brings "Your changes couldn't be saved on this device.", even if that was dismissed before. The change lasts for the visit, and the tab goes on showing what other tabs save. Once there's room, its next change or "My headphones are on" saves all that was waiting, and the warning goes.

Where a waiting change clashes with one that another tab has saved, the saved one stands:
- Waiting sets go after the other tab's, or to nobody if their listener has been removed.
- A rename is dropped if the other tab renamed the same listener. A removal is dropped if it changed their name or their record, or left nobody else.
- A name that the other tab has taken gets a number, as in "Cy (2)".
- If it has filled the 30 places, a new listener and their sets go on waiting, with the warning, until someone is removed. Everything else is saved. Meanwhile this tab lists its own listener in place of one of the other's.

### Where the proofs stop
The steps of play are methods of `Session`, whose claims cover any that's added later. The steps that change a listener's record are methods of `Roster`. Which changes are waiting to be saved, and so are given to its merge, is only tested. A few claims in app.stet and game.stet cover the whole page, and rest on Stet's experimental model of one. They say that the speaker plays only what a session asked for, and that each kind of answer has one way in. They also say which steps may save, but not what those steps write, or that the browser keeps it.

Page tests play by ear, from what's sent to the speaker, and read back the figures and drawings. At 390×760, 760×390 and 1280×760, they check that the clues' labels, the summary's scores and the lanterns' labels are whole and clear, that 30 long names and 20 sets are too, and that the ground steers a drift but never answers. At the two tall sizes, they check that the newest set is in sight with each of the 16 pairs of findings. The synth's tests measure the delay and the level in its samples, for every conflict on every flute and note.

test/listen.py records Chromium's real output at full volume. It passes the headphone check by ear, changes the listener and passes it again, and measures the delay and the level of both flutes in Practice, of a hidden kite and of a crosswind's round. No sample of the whole visit may reach the ceiling, even with a low flute square to one ear and the wind blowing.

test/network.py starts the sound after a dropped connection, a refusal, a wrong page and a stall, and in browsers that can't play it.

test/forced_colors.py plays through the screens with Chromium's emulation of forced colors, dark and light. In pictures of them, each kind of drawing has to stand out by 3 to 1, and the two trails, the two clues, and a chart's dots and kite have to differ in color. test/contrast.py holds the warning and Stet's own notices to 4.5 to 1.

## What it can't know

- The ceiling limits the signal. How loud that is depends on your device and your headphones.
- The next listener starts at the last one's volume, and can't lower it before their first hum. Only a reload puts it back to 50.
- A drift goes on, and is marked, if the browser suspends the sound, as a phone may for a call.
- The page knows only its own volume. It can't tell that a device is muted, or too quiet to hear, and a set that's answered like that still counts.
- The check catches swapped, mono and dead channels, short of lucky guesses. Guessing three, three and two passes one time in 560, or one time in 10 with one working earpiece. Well-spaced loudspeakers can pass it.
- A pass lasts until a reload, a new check or a change of listener, so it outlasts unplugging the headphones, or handing them to someone else.
- Listeners have no passwords. Anyone at the browser can choose, rename or remove any of them.
- A browser has no lock on its storage, so if two tabs save within a few milliseconds, one change may be lost.
- The chart is no hearing test. It rests on eight answers for each flute in each set, and someone who always points timidly will seem to trust both clues.

## Choices that the brief left open

- The check may be retried freely.
- Only a kite's start counts as its side. It may drift across the middle afterward, so a flight's drifts needn't be even.
- At volume 0 the beam still moves. Turning it up carries on at once, with no pause.
- Damaged text is set aside whole, even if most listeners' records in it are good, and the player isn't told.
- The last listener is whoever last pressed "My headphones are on", in any tab. If they've been removed, the first in the list is chosen. A listener who's added is chosen at once.
- A crosswind from a logbook that was opened at the welcome screen first asks for "My headphones are on", so that nothing sounds unasked. "Back" there returns to the welcome screen, and drops the crosswind. Once the check is passed, the top left button says "Menu", as it does after any check.
- A letter with its accents is one character, and so is an emoji. Names that differ in an accent are different.
- Someone who's removed in another tab can finish their set and see its chart. The notice stays until the listener is changed.
- Sets are in the order that they were filed, even if the device's clock was changed between them.
- The download's lines end in LF, and it has no byte-order mark. It's offered once there's a set.
- Twenty times a second, the beam is marked against the place that's being played, and then the sound moves on. No allowance is made for the time that a listener, or a wireless headset, takes to catch up.
- Timing follows Woodworth's formula, up to 0.66 ms, and loudness follows the same curve, up to 15 dB. A real head shades low notes far less than that. Both flutes get the same clues here, so that a difference on the chart comes from the listener.
- Low flutes are 196 to 785 Hz, and high ones are three octaves up. That's on either side of about 1,400 Hz, where ears stop following the timing of each wave. So a high flute's timing is a weak clue, and it's left so, since that's what the chart is meant to show.
- An answer beyond a clue counts as an answer at it.
- Answers are ignored for half a second after each step, so that a double click can't answer a hum unheard. A click answers only if it began in the sky, and the ruler's numbers are on the ground.

## The code

It's all in site/src. The rules have no vars or views: headphones, flight, kite, score, crosswind, lean, combined, logbook, listener, roster, waiting, download, practice, scene and session, with the chart's lemmas in proofs/. Nor does the sound, which goes from flute through head to synth. game.stet keeps the session and connects it to the clock, the speaker and the storage, saving.stet keeps the roster there, speaker.stet runs the synth on the audio thread, screens/ has the views and art/ has the drawings.

The page uses Stet's look, icons, dialog, menus and data table. It leaves widgets/shortcuts, since the arrow keys move one control and aren't commands, and widgets/tabs, since Practice's switches have no panels. Its only slider has one thumb. It leaves widgets/combobox, since the menu of 30 names at most already finds one by its first letters, and widgets/toasts, since the notice of a removal has to stay, and the page can't take back a toast when a save succeeds unless that has a second button. The table's own row selection is left too, since a tick is saved and isn't a selection. Stet has no part for charts, so that one is drawn by hand.
