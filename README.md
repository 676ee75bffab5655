# Find the Kite by Ear

Flute kites carry pipes that hum in the wind, and tonight they fly unseen above the rice fields. Put on headphones, point to each one in the dark, and find out whether your ears trust a sound's timing or its loudness. The page makes all of its own sound, and sends nothing anywhere.

It's written in Stet, whose pages are experimental. It has been tried only in Chromium, and its sound has been measured but not yet heard by a person.

    stet run --watch                  # serves it at http://127.0.0.1:8080 (needs Node 22.15 or later)
    stet prove --thorough             # proves the claims
    stet test --thorough --scripts    # runs the tests (some need Chromium, and one Python)
    stet release                      # writes site/dist, to be served over https

## How to play

Set a gentle volume, and pass the headphone check by saying where each of eight hums is: Left (←), Right (→) or Both (↑). "I hear nothing" is an answer too, but never passes. Then there are three things to do.

- **Practice.** Steer a lit kite and hear it move. Try each clue alone, or set them against each other.
- **Night flight.** Point to each of eight hidden kites, and then follow it for seven seconds as it drifts. Lanterns then show where it really went, beside your own trail, with time running up the sky. Finding and following are each worth 50 points, less one for each degree that you were off.
- **Crosswind.** For sixteen kites, timing says one side and loudness says the other. Point to wherever it seems to be. A chart then shows how far your answers went toward each clue, for low flutes and for high ones.

Point with the mouse and click, or use ← → and Enter. Each key turns the beam 2°, or 1° with Shift. During a drift, the mouse steers over the ground too. On a touch screen, slide the beam and tap "It's there".

### Listeners
The welcome screen asks who's listening, with the last listener already chosen. At first there's one, "Me". Listeners can be added (up to 30), renamed and removed. A name is trimmed, has 1 to 24 characters, and differs from the others, ignoring case. A refusal says why. Removing asks first, and takes that listener's record with it. The only listener can't be removed.

"Change listener", on the menu, returns to the welcome screen and takes the pass away, whoever is then chosen. Nothing done in another tab changes who's playing in this one. If they're removed there, their unfinished set is filed under nobody, and the page says so.

### The logbook
Each listener has their own best flight and their latest 20 whole crosswinds, and a 21st drops the oldest. Each set opens its own chart, and has a tick, "Count this set". The ticked sets make the combined chart that heads the logbook. A chart that's opened from the list gives the listener's name, and the set's date and time as listed. At 1280×760 and 390×760, with a short name, the newest set shows without scrolling.

"See my logbook" is on the menu, and on the welcome screen too, where it opens the chosen listener's at once, with no headphones and no sound. The top left button then says "Back", there and on a set's chart, and returns to the welcome screen with that listener still chosen. "Play a crosswind" and "Measure again" then ask for headphones, the volume and the check, and the crosswind begins as soon as that's passed.

Opening a logbook, reading its charts and downloading it change nobody's record, nor who's chosen when the page next opens. A logbook shows, ticks and downloads only the sets of the listener that it names. If they're removed in another tab, the page says so and shows no sets.

"Download my answers" saves all of the listener's kept sets as kite-answers.csv, with a line for each answer:

    set,finished,counted,kite,flute,timing_deg,loudness_deg,pointed_deg,lean_percent
    2,2027-01-09T20:15:07Z,yes,16,high,60,-30,-30,0

Sets are numbered from 1, oldest first, and kites in the order played. `finished` is UTC, and left is negative.

A logbook from before there were listeners becomes Me's, with the same best. Its chart is a ticked set, listed as "Earlier", whose `finished` is empty.

## The rules, and how they're kept

| Rule | Proved | Only tested |
|-|-|-|
| **A headphone check comes before any scoring.** | A check has three hums for each ear and two for both, and asks for each where its answer is marked, with no wind. There's no verdict before the last hum. The pass is given exactly when all eight are named rightly, so one answer throughout never passes, and nor does someone with a dead earpiece who goes by sound and silence. A new check or a change of listener takes the pass away, and without it there's no menu, Practice, flight or crosswind. A crosswind that's asked for from a logbook with no pass waits through any retries, and begins exactly when the check is passed. Headphones count as backward exactly when all six one-ear hums are swapped and the other two are named Both. | That the synth leaves the other ear silent, that a hum in both gives each ear the samples of a one-ear hum, that each button and key gives its own answer, that the order changes, and that a reload asks again. |
| **The volume stays under a fixed ceiling.** | No sample that the synth writes is beyond a quarter of full scale (−12 dBFS). That's because a limiter checks every sample at run time. The compiler also lets only speaker.stet use Web Audio. | That the limiter isn't needed, and so doesn't distort, that speaker.stet doesn't take the sound over the ceiling, that no audio or video tag plays beside it, and that a hidden tab is silent. |
| **Nothing is answered or marked while the page's volume is 0.** | At 0, no step takes an answer, marks a drift or gives the pass. Changing the volume changes nothing else, so the same hum carries on. The player counts as held up exactly when it's 0 and a hum or a kite is waiting to be answered or followed. The menu, Practice and going on from lanterns work at any volume. | That the slider sets that volume, that the page says "The sound is off. Turn it up to go on." when the player is held up, and that a drift then gets the rest of its time. |
| **Each set has equal numbers of trials on both sides.** | A flight starts two low and two high kites on each side. A crosswind's clues are always on opposite sides, and each flute's timing is on the left four times and on the right four times. The sound that a set asks for is its current trial's, wherever the beam is, and each answer is the beam's direction, filed under that trial. No trial is skipped or answered twice, and adding a set with a kite still to answer never changes a logbook. | That the speaker is told of each change, that the synth gives each place its delay and level, that each side has near and far kites alike, and that each set is shuffled afresh. |
| **Conflicting clues measure preference, and are never marked wrong.** | A scored kite's two clues always agree. In a crosswind, any direction is accepted and kept as it was given, going on never depends on it, and adding the set to the logbook never changes the best score. A set has each conflict both ways round, and the same conflicts for both flutes. | That the screen passes no judgment. |
| **Nobody plays on another listener's headphone check.** | The check, the pass and the set that are under way all belong to the listener who's playing. That listener changes only on leaving the welcome screen, where there's no pass. | That it's the listener who was chosen there, that the menu names them, and that another tab changes nothing here. |
| **A whole set is filed once, under the listener who passed the check and played it.** | A set carries its check's listener. Filing it adds it to that listener's logbook and changes nobody else's, and changes nothing if they've been removed. A crosswind is added as one ticked set, and only the oldest of 20 goes to make room. Only one task files sets. | That this task runs just once for each set, that a new listener never gets a removed one's id, which is random, and that the page says when the listener has been removed. |
| **A combined chart comes from just that listener's ticked sets.** | Looking a listener up gives their own logbook, and the sets that it counts are exactly its ticked ones. Ticking a set in a logbook changes only that tick, and no tick changes another listener's record. From one set, the combined averages and findings are that set's own. | That the page draws and ticks the logbook of the listener who's playing. |
| **Opening a logbook, reading its charts and downloading it change nobody's record.** | Only six steps save anything: filing a whole set, ticking, "My headphones are on", and adding, renaming and removing a listener. A logbook or a listed chart never counts as a set to file. Only "My headphones are on" starts the speaker, and a logbook that's open with no pass asks for no hum and no wind. | That the buttons for looking take none of those steps, even on a double click, so that all that's saved stays as it was, including the last listener. |
| **A logbook shows, ticks and downloads only the sets of the listener that it names.** | A logbook that's opened at the welcome screen is for the listener that it was asked for. No step changes the listener until the welcome screen is back, even on the way to a crosswind. Looking them up gives their own sets, or none if they've been removed, and their tick changes nobody else's record. | That it's asked for the listener who was chosen, and that the heading, a chart's name and time, the list, the ticks and the download all use that listener. |

### The score
It's proved that finding and following each earn 50 points less the miss, down to nothing, and that those misses are the degrees between the beam and the sound that the flight was asking for, averaged over the drift for following. So staying on the sound earns 100, and a nearer attempt never earns less. A flight's total adds up just the kites that have been lit, the summary's misses are each flute's averages, and adding a flight to the logbook, once its last kite is lit, keeps the greater of its total and the best so far.

The kite's path is only tested, apart from where it starts. So is the clock that moves it.

### The chart
An answer's lean is how far it went from loudness toward timing. A flute's eight answers make four pairs, each a conflict and its reverse, and a pair's lean is the mean of its two, unrounded. The flute's average picks a finding, which is stated only if all four pairs bear it out.

| Finding | The average | Every pair |
|-|-|-|
| Timing | above 60 | above 55 |
| Loudness | below 40 | below 45 |
| Both clues | 40 to 60 | 30 to 70 |

Otherwise that flute has "no clear lean". Its row keeps its figures and is marked as unsettled, and the page says that this is common and that another set may help. A saved chart is read in the same way.

It's proved that each lean is as defined, that each flute's average is of its own answers, and that the average's finding is given exactly when every pair bears it out. Over a whole set:
- Someone who points at one spot throughout is found to trust both clues, wherever the spot is.
- Someone who answers each conflict alike for both flutes gets the same average for both.
- Someone who always points at one clue is found to trust that clue.

The sentence that reports this, the rows, and the average's bounds of 40 and 60 are only tested.

### The combined chart
It uses just the listener's ticked sets, and with none it asks for one and states nothing. For each flute:
- The average is of all their answers' leans, and each dot is one set's average.
- Each of the four pairs is the unrounded mean of every lean for that conflict and its reverse, across those sets. The average picks the finding, and these pairs must bear it out, by the bounds above.
- "Both clues" also needs at least three quarters of the sets' own pairs to be from 30 to 70. Otherwise enough random pointing would average out to "both".

It's proved that the average and the dots are as described, and that from two sets or more the average's finding is given exactly when these rules bear it out. From one set it's that set's own finding, and from none there's none. If every set gives the same finding on its own chart, the combined chart never states another. That the rules above give the same for one set, unless it's forged, is only tested, against a plain model. So are the chart's words and its drawing.

Someone who points at random, evenly along the horizon, is still sometimes given a finding for at least one flute. These figures are from a simulation, and a test keeps the code near them.

| Random pointing is told that it trusts | After 1 set | After 5 | After 20 |
|-|-|-|-|
| One clue | 7.5% | 5.1% | 0.13% |
| Both clues | 11.2% | 3.0% | about 0.001% |

### What's saved
A set is saved as soon as it has its last answer. Between its first answer and its last, the Menu button asks before leaving it, and so does the browser before a reload, where it allows that. Which sets are due to be saved or asked about is proved, and so is what the logbook keeps of one. That the page then saves or asks is only tested.

There are 1 to 30 listeners, whose names have 1 to 24 characters and differ, ignoring case. A logbook's best is from 0 to 800, and it has at most 20 sets. Each is whole: eight answers for each flute, with each conflict both ways round and the same for both flutes. That's proved of whatever the page makes, and checked at run time of whatever it reads. It's also proved that whatever keeps these rules reads back as it was written.

It's proved that adding or renaming is refused exactly when it would break those rules, or the one to rename has gone. A new listener starts empty, a renamed one keeps their record, and nobody is removed without a yes to a question. None of these changes anyone else. Trimming, counting characters and ignoring case are left to Stet's unicode library. The reasons that are shown, the logbook's list and the download are only tested.

Everyone is saved under the key "listeners". Until that's first written, Me has what an earlier release left under "logbook". Converting that is proved to keep its best and its chart, and reading it is only tested. The old key isn't written again, except that removing that first listener erases it. So a tab that still has an earlier release open can't overwrite anyone, but what it saves from then on isn't picked up.

If saved text breaks a rule, all of it is set aside. The page then opens as if nothing were saved under that key. Its next save keeps damaged listeners under "listeners.unread", and a damaged "logbook" stays where it is. That's only tested. A forged logbook that keeps the rules can't be told from a real one. If a set repeats a conflict, every way of pairing those answers has to bear its own finding out.

### Where the proofs stop
Every step of the game is a method of `Session`, whose claims cover any that's added later. Claims in app.stet and game.stet cover the page's handlers and tasks: the speaker only gets a mix that a session gave, only the steps listed there save, and each kind of answer has one way in. A press that names an ear or points is passed on once, unless the page is still settling. These rest on Stet's experimental model of a page.

Nothing that's drawn is proved, and nor is which handler a control calls. Page tests play by ear, from what's sent to the speaker, and read back the figures and drawings. At 390×760, 760×390 and 1280×760, they check that the clues' labels, the summary's scores and the lanterns' labels are whole and clear, that 30 long names and 20 sets are too, and that the ground steers a drift but never answers. At the two tall sizes, they check that the newest set is in sight with each of the 16 pairs of findings. The synth's tests measure the delay and the level in its samples, for every conflict on every flute and note.

test/listen.py records Chromium's real output at full volume. It passes the headphone check by ear, changes the listener and passes it again, and measures the delay and the level of both flutes in Practice, of a hidden kite and of a crosswind's round. No sample of the whole visit may reach the ceiling, even with a low flute square to one ear and the wind blowing.

## What it can't know

- The ceiling limits the signal. How loud that is depends on your device and your headphones.
- The page knows only its own volume. It can't tell that a device is muted, or too quiet to hear, and a set that's answered like that still counts.
- The check catches swapped, mono and dead channels, short of lucky guesses. Guessing three, three and two passes one time in 560, or one time in 10 with one working earpiece. Well-spaced loudspeakers can pass it.
- A pass lasts until a reload, a new check or a change of listener, so it outlasts unplugging the headphones, or handing them to someone else.
- Listeners have no passwords. Anyone at the browser can choose, rename or remove any of them.
- A browser has no lock on its storage, so if two tabs save within a few milliseconds, one change may be lost.
- The chart is no hearing test. It rests on eight answers for each flute in each set, and someone who always points timidly will seem to trust both clues.

## Choices that the brief left open

- The check may be retried freely.
- Only a kite's start counts as its side. It may drift across the middle afterward, so a flight's drifts needn't be even.
- At volume 0 the beam still moves. Turning it up carries on at once, with no pause.
- Damaged text is set aside whole, even if most listeners' records in it are good, and the player isn't told.
- The last listener is whoever last pressed "My headphones are on", in any tab. If they've been removed, the first in the list is chosen. A listener who's added is chosen at once.
- A crosswind from a logbook that was opened at the welcome screen first asks for "My headphones are on", so that nothing sounds unasked. "Back" there returns to the welcome screen, and drops the crosswind. Once the check is passed, the top left button says "Menu", as it does after any check.
- A letter with its accents is one character, and so is an emoji. Names that differ in an accent are different.
- Someone who's removed in another tab can finish their set and see its chart. The notice stays until the listener is changed.
- Sets are in the order that they were filed, even if the device's clock was changed between them.
- The download's lines end in LF, and it has no byte-order mark. It's offered once there's a set.
- Twenty times a second, the beam is marked against the place that's being played, and then the sound moves on. No allowance is made for the time that a listener, or a wireless headset, takes to catch up.
- Timing follows Woodworth's formula, up to 0.66 ms, and loudness follows the same curve, up to 15 dB. A real head shades low notes far less than that. Both flutes get the same clues here, so that a difference on the chart comes from the listener.
- Low flutes are 196 to 785 Hz, and high ones are three octaves up. That's on either side of about 1,400 Hz, where ears stop following the timing of each wave. So a high flute's timing is a weak clue, and it's left so, since that's what the chart is meant to show.
- An answer beyond a clue counts as an answer at it.
- Answers are ignored for half a second after each step, so that a double click can't answer a hum unheard. A click answers only if it began in the sky, and the ruler's numbers are on the ground.

## The code

It's all in site/src. The rules have no vars or views: headphones, flight, kite, score, crosswind, lean, combined, logbook, listener, roster, download, practice, scene and session, with the chart's lemmas in proofs/. Nor does the sound, which goes from flute through head to synth. game.stet keeps the session and connects it to the clock, the speaker and the storage, speaker.stet runs the synth on the audio thread, screens/ has the views and art/ has the drawings.

The page uses Stet's look, icons, dialog, menus and data table. It leaves widgets/shortcuts, since the arrow keys move one control and aren't commands, and widgets/tabs, since Practice's switches have no panels. Its only slider has one thumb. It leaves widgets/combobox, since the menu of 30 names at most already finds one by its first letters, and widgets/toasts, since the notice of a removal has to stay. The table's own row selection is left too, since a tick is saved and isn't a selection. Stet has no part for charts, so that one is drawn by hand.
