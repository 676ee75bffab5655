# Find the Kite by Ear

Flute kites carry pipes that hum in the wind, and tonight they fly unseen above the rice fields. Put on headphones, point to each one in the dark, and find out whether your ears trust a sound's timing or its loudness. The page makes all of its own sound, and sends nothing anywhere.

It's written in Stet, whose pages are experimental. It has been tried only in Chromium, and its sound has been measured but not yet heard by a person.

    stet run --watch                  # serves it at http://127.0.0.1:8080 (needs Node 22.15 or later)
    stet prove --thorough             # proves the claims
    stet test --thorough --scripts    # runs the tests (some need Chromium, and one Python)
    stet release                      # writes site/dist, to be served over https

## How to play

Set a gentle volume, and pass the headphone check by saying which ear each of six hums is in. Then there are three things to do.

- **Practice.** Steer a lit kite and hear it move. Try each clue alone, or set them against each other.
- **Night flight.** Point to each of eight hidden kites, and then follow it for seven seconds as it drifts. Lanterns then show where it really went, beside your own trail. Finding and following are each worth 50 points, less one for each degree that you were off.
- **Crosswind.** For sixteen kites, timing says one side and loudness says the other. Point to wherever it seems to be. A chart then shows how far your answers went toward each clue, for low flutes and for high ones.

Point with the mouse and click, or use ← → and Enter. On a touch screen, slide the beam and tap "It's there". The browser remembers your best flight and your latest chart.

## The rules, and how they're kept

| Rule | Proved | Only tested |
|-|-|-|
| **A headphone check comes before any scoring.** | A check has three hums for each ear, and passes exactly when all six are named rightly, so one answer throughout never passes. No flight or crosswind can exist without a passed check. | That each hum reaches only the ear that it's meant for, that backward headphones are named as such, and that a reload asks again. |
| **The volume stays under a fixed ceiling.** | No sample that the synth writes is beyond a quarter of full scale (−12 dBFS). A limiter sees to that on every sample. The compiler also lets only speaker.stet use Web Audio. | That the limiter isn't needed, and so doesn't distort, that speaker.stet adds no gain, and that a hidden tab is silent. |
| **Each set has equal numbers of trials on both sides.** | A flight starts two low and two high kites on each side. A crosswind's clues are always on opposite sides, and each flute's timing is on the left four times and on the right four times. No trial is skipped or answered twice, and an unfinished set never changes the best score or the saved chart. | That the sound which is played is the trial's. |
| **Conflicting clues measure preference, and are never marked wrong.** | Any direction is accepted and kept as it was given, going on never depends on it, and adding a crosswind to the logbook never changes the best score. Pointing at a clue counts wholly for that clue. Pointing at one spot when the two clues change places counts evenly, to within rounding. | That the screen passes no judgment, that a set has each conflict both ways round, and the chart's averages, words and dots. |

It's also proved that a kite earns from 0 to 100 points, that a smaller miss never earns less, and that adding a flight never lowers the best score. The misses themselves, the totals and everything that's drawn are only tested.

Page tests play by ear, from what's sent to the speaker, and read back the figures and drawings. The synth's tests measure the delay and the level in its samples. test/listen.py passes the headphone check in Chromium from the browser's real output.

## What it can't know

- The ceiling limits the signal. How loud that is depends on your device and your headphones.
- The check catches swapped, mono and dead channels. Well-spaced loudspeakers can pass it, and so can one in twenty lucky guesses at three and three.
- The chart is no hearing test. It rests on eight answers for each flute, and someone who always points timidly will seem to trust both clues.

## Choices that the brief left open

- A trial's side is where its kite starts. It may drift across the middle afterward.
- Timing follows Woodworth's formula, up to 0.66 ms, and loudness follows the same curve, up to 15 dB. A real head shades low notes far less than that. Both flutes get the same clues here, so that a difference on the chart comes from the listener.
- Low flutes are 196 to 785 Hz, and high ones are three octaves up. That's on either side of about 1,400 Hz, where ears stop following the timing of each wave.
- An answer beyond a clue counts as an answer at it. An average from 40% to 60% counts as trusting both.
- Answers are ignored for half a second after each step, so that a double click can't answer a hum unheard.

## The code

It's all in site/src. The rules have no vars or views: headphones, flight, kite, score, crosswind, lean, logbook, practice and scene. Nor does the sound, which goes from flute through head to synth. game.stet has the state, speaker.stet runs the synth on the audio thread, screens/ has the views and art/ has the drawings.

The page uses Stet's look, icons and dialog. It leaves widgets/shortcuts, since the arrow keys move one control and aren't commands, and widgets/tabs, since Practice's switches have no panels. Its only slider has one thumb, and it has no table. Stet has no part for charts, so that one is drawn by hand.
