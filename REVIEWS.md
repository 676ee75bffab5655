# Reviews

## 2027-01-09, of c3d8d8e

I played the built page in Chromium, with mouse, touch and key events and its real audio: the check, a flight, crosswinds and logbooks, at 1280×760, 390×760 and 760×390. I tried double clicks, two tabs, a hidden tab, leaving and coming back, odd names, other time zones, an old logbook, and storage that was full, blocked, damaged or cut short. The combined charts and downloads of 150 generated logbooks, most near a finding's bounds, all matched a separate model of README.md's rules. So, roughly, did its figures for random pointing after 1 and 5 sets. With 30 listeners of 20 sets each, a tick took about 50 ms, and each of the 30 files had its own listener's answers. I didn't hear the sound, or try another browser.

### Bugs, worst first

The first two need one save to fail. The page can't fill the storage alone, but another page at the same site can. I filled it and freed it from the console:

    for (let s = "x".repeat(1 << 22), i = 0; s; ) try { localStorage.setItem("f" + i++, s) } catch { s = s.slice(0, s.length >> 1) }
    Object.keys(localStorage).filter(k => k[0] == "f").forEach(k => localStorage.removeItem(k))

**1. After one failed save, later sets are lost with no warning, even once there's room.**
- Input: Add Ana and Bo. Fill the storage, and play a crosswind as Ana. Dismiss "Your changes couldn't be saved on this device." Free the storage, and add Cy in a second tab, which saves. In the first tab, change the listener to Bo, pass the check, play a whole crosswind, open the logbook and reload.
- Right: Bo's set is kept, since README.md says "A set is saved as soon as it has its last answer", and there's room. If it can't be kept, Bo is told.
- Seen: Bo's logbook lists the set, and there's no notice. The reload asks nothing, and then Bo has no sets.
- With one tab, and the storage left full, Bo's set is lost just as silently. So one "Dismiss" hides the loss of the rest of a class's sets. With one tab and the storage freed, both sets are saved.

**2. After one failed save, a tab goes on showing a listener who's been removed.**
- Input: Bo has a set. Fill the storage, open Bo's logbook from the welcome screen, untick the set, and dismiss the notice. Free the storage, and remove Bo in a second tab.
- Right: "If they're removed in another tab, the page says so and shows no sets" (README.md, and the ticket's case 5).
- Seen: The first tab says nothing. It still shows "Logbook for Bo" and his set, and downloads his 16 answers. "Back" returns to the welcome screen with Bo still chosen.

**3. A double click on "My headphones are on" can turn the volume right up as the first sound starts.**
- Input: At 760×390, press "See my logbook" on the welcome screen, and then "Play a crosswind". Double-click or double-tap the middle of "My headphones are on", 0.2 s apart.
- Right: The hum starts at volume 50, as it does after one click. The listener has just put headphones on, and hasn't chosen a volume.
- Seen: The volume is 80, which is 8 dB louder. A double click three quarters of the way along the button gives 100, which is 12 dB louder. It stays under the ceiling. I didn't see this at the two tall sizes.

### For the owner to decide

I saw each of these. README.md names or allows most of them.

- **One damaged answer hides the whole class.** With one answer missing from Bo's saved set, the page opens with only an empty "Me", and says nothing. Ana's good sets are kept under "listeners.unread", but the page has no way to get them back. The ticket lets this stand.
- **Someone who hears nothing is given a finding.** At volume 1, which peaks at −100 dBFS, pointing at one spot sixteen times gives "You trust both clues about equally". That set is saved and ticked, and so goes into the combined chart.
- **A dead earpiece can pass by retrying.** Hearing only the left channel, and guessing between Left and Both, passed on the 15th try, after 92 s.
- **A class's files can't be told apart.** All 30 are called kite-answers.csv, and none has a name in it.
- **Names can be blank, or look the same.** A lone zero-width space is accepted, and so is "Ana" with one after it, beside "Ana". Turkish "Işık" and "IŞIK" count as different, and so do "İpek" and "ipek".
- **A slow second tap can untick a set.** At 390×760, a set's chart has "See my logbook" just where the list then has a tick. A double tap is safe, but a second tap about half a second later unticked a set and saved that.
- **A set that's gone is explained wrongly.** If another tab drops the set whose chart is open, the chart says "There aren't enough answers for a chart."
- **Two tabs that save together can lose a change.** One of two ticks was lost in 4 of 10 tries at 2 ms apart, and in none at 20 ms.

### What's called proved

In a scratch copy, I made a tick erase its listener's logbook, a rename erase everyone, and "Remove" remove someone other than the person asked about. All 227 claims were still proved. The committed page does none of these, but README.md read as if they were ruled out.

## 2027-01-09, of b31fa6f

The code is the same as above, so those bugs stand, and I looked elsewhere. In Chromium, with the built page, I tried a slow or failing network, plain http, suspended audio, high-contrast mode, screens down to 320×568 and 568×320, held keys, two fingers and turning the phone. I also tried 23 odd names, a clock that jumps during a set, a frozen tab, text that's damaged twice, and an old logbook that's rewritten and erased while a set is filed. A whole flight, steered only by the level in the real audio, scored 756, which matched its summary and the saved best. After 30 changes of listener, the sound was no louder, and the audio thread was still under 5% busy. With 600 sets and the processor slowed four times, a drift kept its time. In 645 random steps across two tabs, nothing panicked, and records changed only at a tick, a removal or an answer. I found no lost set and no wrong figure. I didn't hear the sound, or try another browser or a screen reader.

### Bugs, worst first

**1. If the network is down at the first "My headphones are on", the page blames the browser, and never plays until it's reloaded.**
- Input: Open the page, and let it load. Stop its server, and press "My headphones are on". Start the server again, and press it again.
- Right: The hum starts at the second press, since the browser can play it and the network is back. Until then, the page shouldn't send the listener off to find another browser.
- Seen: "This browser won't play the flutes. Try a recent one, at an address that begins with https." It's the same at every later press, even a minute on, and on the way from a logbook to a crosswind. A reload mends it, but nothing suggests one. One dropped connection or one 503 for the audio script does the same. An outage after the sound has once started does no harm.

**2. In high-contrast mode, there's no beam, and a flight has no lanterns.**
- Input: Turn on forced colors, dark or light, as a Windows contrast theme does. I used DevTools' emulation of `forced-colors: active`. Pass the check, start a night flight, press → twenty times, and then press Enter.
- Right: The beam stands at 40° right, and "Lanterns reveal the truth" (SPEC.md).
- Seen: Nothing marks 40° in the sky or on the ruler. Only the little figure's arm moves, so a player at the keyboard can't tell which bearing they're about to give. A crosswind has no beam either, and its chart rests on those bearings. After the drift, the kite's path is a faint line with no lanterns.

**3. On a slow network, a listener who's removed in this tab goes on to play, and is told that another tab did it.**
- Input: Delay the audio script by 4 s. Add Ana, press "My headphones are on", and then press "Remove" while the welcome screen is still up. Wait for the hum, and press "Remove listener".
- Right: Ana is removed, and the welcome screen chooses someone else, as it does at any other time.
- Seen: The hum and the volume screen start behind the question. After the yes, the page stays there, and says "This listener was removed in another tab, so any set played here is filed under nobody." There's no other tab.

**The first review's bug 3 needs no logbook.** It's on the welcome screen too, at 667×375, 760×390, 844×390 and 932×430. A double tap near the top right of "My headphones are on", 0.3 s apart, set the volume to 78. A double tap on its middle didn't.

### For the owner to decide

I saw each of these.

- **After the mouse sets the volume, the steering keys turn it up.** I clicked the slider to 39 during a drift, and held → to follow the kite. In under 3 s the volume was 100, which is 16 dB louder, and the beam hadn't moved. Before a drift, the screen still says to use ← → and Enter, though they neither point nor answer. In the check, → raises the volume and doesn't answer. The code leaves those keys to the slider on purpose, but README.md doesn't say so.
- **The next listener starts at the last one's volume.** Bo chose 100. After "Change listener", Cy's first hum began at 100, and not 50. The welcome screen has no slider, so Cy can't see that or lower it beforehand.
- **A drift is marked while the browser has suspended the sound,** as a phone does for a call. I suspended it from the console just after pointing. The kite was scored in silence, and the page said nothing. At volume 0, it would have waited.
- **Someone who always takes timing's side can be told that they trust both.** A set with all sixteen answers 7° toward timing's side gives 59%, and "You trust both clues about equally". README.md warns of timid pointing, but the chart doesn't.
