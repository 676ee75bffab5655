# Reviews

## 2027-01-09, of c3d8d8e

I played the built page in Chromium, with mouse, touch and key events and its real audio: the check, a flight, crosswinds and logbooks, at 1280×760, 390×760 and 760×390. I tried double clicks, two tabs, a hidden tab, leaving and coming back, odd names, other time zones, an old logbook, and storage that was full, blocked, damaged or cut short. The combined charts and downloads of 150 generated logbooks, most near a finding's bounds, all matched a separate model of README.md's rules. So, roughly, did its figures for random pointing after 1 and 5 sets. With 30 listeners of 20 sets each, a tick took about 50 ms, and each of the 30 files had its own listener's answers. I didn't hear the sound, or try another browser.

### Bugs, worst first

The first two need one save to fail. The page can't fill the storage alone, but another page at the same site can. I filled it and freed it from the console:

    for (let s = "x".repeat(1 << 22), i = 0; s; ) try { localStorage.setItem("f" + i++, s) } catch { s = s.slice(0, s.length >> 1) }
    Object.keys(localStorage).filter(k => k[0] == "f").forEach(k => localStorage.removeItem(k))

**1. After one failed save, later sets are lost with no warning, even once there's room.**
- Input: Add Ana and Bo. Fill the storage, and play a crosswind as Ana. Dismiss "Your changes couldn't be saved on this device." Free the storage, and add Cy in a second tab, which saves. In the first tab, change the listener to Bo, pass the check, play a whole crosswind, open the logbook and reload.
- Right: Bo's set is kept, since README.md says "A set is saved as soon as it has its last answer", and there's room. If it can't be kept, Bo is told.
- Seen: Bo's logbook lists the set, and there's no notice. The reload asks nothing, and then Bo has no sets.
- With one tab, and the storage left full, Bo's set is lost just as silently. So one "Dismiss" hides the loss of the rest of a class's sets. With one tab and the storage freed, both sets are saved.

**2. After one failed save, a tab goes on showing a listener who's been removed.**
- Input: Bo has a set. Fill the storage, open Bo's logbook from the welcome screen, untick the set, and dismiss the notice. Free the storage, and remove Bo in a second tab.
- Right: "If they're removed in another tab, the page says so and shows no sets" (README.md, and the ticket's case 5).
- Seen: The first tab says nothing. It still shows "Logbook for Bo" and his set, and downloads his 16 answers. "Back" returns to the welcome screen with Bo still chosen.

**3. A double click on "My headphones are on" can turn the volume right up as the first sound starts.**
- Input: At 760×390, press "See my logbook" on the welcome screen, and then "Play a crosswind". Double-click or double-tap the middle of "My headphones are on", 0.2 s apart.
- Right: The hum starts at volume 50, as it does after one click. The listener has just put headphones on, and hasn't chosen a volume.
- Seen: The volume is 80, which is 8 dB louder. A double click three quarters of the way along the button gives 100, which is 12 dB louder. It stays under the ceiling. I didn't see this at the two tall sizes.

### For the owner to decide

I saw each of these. README.md names or allows most of them.

- **One damaged answer hides the whole class.** With one answer missing from Bo's saved set, the page opens with only an empty "Me", and says nothing. Ana's good sets are kept under "listeners.unread", but the page has no way to get them back. The ticket lets this stand.
- **Someone who hears nothing is given a finding.** At volume 1, which peaks at −100 dBFS, pointing at one spot sixteen times gives "You trust both clues about equally". That set is saved and ticked, and so goes into the combined chart.
- **A dead earpiece can pass by retrying.** Hearing only the left channel, and guessing between Left and Both, passed on the 15th try, after 92 s.
- **A class's files can't be told apart.** All 30 are called kite-answers.csv, and none has a name in it.
- **Names can be blank, or look the same.** A lone zero-width space is accepted, and so is "Ana" with one after it, beside "Ana". Turkish "Işık" and "IŞIK" count as different, and so do "İpek" and "ipek".
- **A slow second tap can untick a set.** At 390×760, a set's chart has "See my logbook" just where the list then has a tick. A double tap is safe, but a second tap about half a second later unticked a set and saved that.
- **A set that's gone is explained wrongly.** If another tab drops the set whose chart is open, the chart says "There aren't enough answers for a chart."
- **Two tabs that save together can lose a change.** One of two ticks was lost in 4 of 10 tries at 2 ms apart, and in none at 20 ms.

### What's called proved

In a scratch copy, I made a tick erase its listener's logbook, a rename erase everyone, and "Remove" remove someone other than the person asked about. All 227 claims were still proved. The committed page does none of these, but README.md read as if they were ruled out.
