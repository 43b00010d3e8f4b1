# Reviews

## 2027-01-09, at e898827
I found four bugs. None of them changes a saved score or gives away a secret.

**What I tried**
- At the built server, 150 guests played 99 bottles with guesses racing each reveal, and then I killed and restarted it. The totals and the best possible matched a separate calculation. The flight and the standings took about 50 and 40 ms.
- Strangers and guests at other people's evenings and at the host's calls, forty odd names, extreme dates, and wrong codes from one IPv6 /48 and with a forged X-Forwarded-For.
- On the page: changing a guess, guessing offline, lost replies, a late guess, a correction while the reveal's dialog is open, removing a guest and letting them back, deleting a guest's evening, and a ten-minute outage.
- Pictures from Chromium of the big screen and a phone, with long names, ties and crowds.

### Bugs, worst first
1. **A guest can be left with no key and no reminder.**
   - Input: Ivy walks in, the reply to `seat_keys/renew` is lost, and she reloads three seconds later. In a scene, that's `set_network(:lost_reply(100), only: "/_calls/seat_keys/renew")`.
   - Right: she's shown a key or told to get one. NOTES.md says "On being seated, a guest is shown a seat key" and "A guest who has none is reminded to get one".
   - Seen: she's seated, with no key shown, no reminder and no message. If she waits out the failure instead, she's only told "This may or may not have been saved", with no word of a key. Unless she thinks to open "Seat key" and get a new one, a flat battery costs her the seat.
2. **Two tasters can have names that read the same.**
   - Input: with Ann seated, one guest walks in as `Ann` followed by U+2800 (a blank), and another as U+202E (a right-to-left override) followed by `nnA`. Also `O'Brien` and then `O’Brien`, which differ only in the apostrophe that each keyboard types.
   - Right: the later ones are asked for another name. NOTES.md says "No two tasters at an evening have names that read the same", and excepts only other alphabets' letters and marks.
   - Seen: all are seated, and the big screen's standings have three rows that say "Ann". The U+202E guest's 20 points are pinned on the tree as "02 Ann", and the winner's line reads "gnineve eht sniw Ann". `Côte d'Or` and `Côte d’Or` can likewise be added side by side under France.
3. **One long name, or a large tie, runs off the big screen.**
   - Input, at 1280×720: (a) of 24 tasters, one is named with 100 A's, which is allowed, and bottle 1 is poured. (b) The evening ends with 24 tied for first, most with names as long as "Christopher Montgomery 12".
   - Right: nothing overlaps or is cut off, since nobody scrolls a projector. TICKET.md says that the big screen "has to fit all that it shows".
   - Seen: (a) the roll call spreads under the panel beside it and off the right edge, taking other tasters' names with it. (b) The last winners, "share the evening" and the line with their points are below the bottom edge.
4. **Sorting the standings by "Taster" goes by spacing.**
   - Input: seat `al`, `Ann B`, `Bo`, `Ann  Z` with two spaces, and ` Zoe` with a space before it, which the walk-in form accepts. Reveal a bottle, open the standings and click "Taster".
   - Right: al, Ann B, Ann Z, Bo, Zoe, as on the Tasters screen. NOTES.md says that names are sorted without regard to spacing.
   - Seen: Zoe, al, Ann Z, Ann B, Bo.

### For the owner to decide
I tried each of these. The first four are gaps that README.md or NOTES.md names.
- **"Still to play for" can be more than anyone can win.** With one bottle left, recorded to Spain on the classic map, it says 20 where the ticket asks for 4. A taster who is 10 behind will think that they can still catch up. This is the open question in NOTES.md, and the exact figure would indeed give away how deep the origin is.
- **That figure can rise with no new bottle.** On a tree of countries alone, adding one region took it from 4 to 10.
- **Anyone on the venue's network can hold up the door.** After fifty wrong codes, a visitor there with the right code is refused for ten minutes.
- **A removed guest can come straight back,** by signing out and walking in under another name while the door is open.
- **On a phone, one full name pushes everyone's total out of sight.** At 390 pixels wide, Christopher Montgomery's standings show only the ranks and names. The totals appear on scrolling sideways, but nothing hints at that.
- **The big screen's roll call is cut off in a crowd.** With 60 tasters who give full names, it runs off the bottom at 1280×720, with no "and N more". README.md only promises a fit for two dozen.

## 2027-01-09, again, at 9ac50e5
I found three more bugs, all on the page. The four above are still open, and aren't repeated here.

**What I tried**
- Accounts where they meet guests: invitations and reset links opened on a guest's phone, an expired invitation, a lost reply while a guest creates an account, and a seat key after 800 days.
- The host's forms: searching for an origin, reloading with a bottle half entered, a lost reply on adding one, and double clicks. What was typed never reached the big screen.
- The built server with 150 and with 400 simulated phones following the evening live, while all of them guessed. With twelve bottles, a reveal reached every phone in about 0.4 and 2 seconds. At 400 phones, or at 30 bottles, it turned some reads away as busy. A real page that was reloaded among the 150 always came up within two seconds, even with 99 bottles.
- Two admins demoting each other at once, 200 times, and restarts with a disabled admin or another ADMIN_EMAIL. A data file that's cut short is either refused or reported in the log.
- In Chromium: walking in and using a key over plain http, phone screens in the dark theme, Hebrew and Arabic names, the standings' second page, and the big screen at seven sizes.

### Bugs, worst first
1. **Choosing a password signs a guest out of their seat with no warning.**
   - Input: Gil walks in and scores 20 on bottle 1. The host invites gil@example.com. On the same phone he opens the mailed link, sets a password and presses "Sign in with it". A reset link does the same, as when he has forgotten his account's password and walks in while he waits for the mail.
   - Right: he's first warned that he'll need his seat key, as he is by the header's "Sign out". NOTES.md says "Signing out warns that they'll need it".
   - Seen: he's signed out at once, and nothing mentions his seat or its key. He signs in with the new password and has no evenings, and the door code tells him "Someone at this evening already has that name". His key still works, but if he didn't write it down, the seat and its 20 points are out of his reach for good. Until that press he could have got a new key.
2. **The search for a bottle's origin says that a place isn't on the tree when it is.**
   - Input: on the classic map, press "Add a bottle" and type `Chablis ` in "Comes from", with the space that a phone's keyboard puts after a suggested word. Also `New  Zealand` with two spaces, `Chateauneuf du Pape`, `Saint Emilion` or `Gevrey Chambertin`.
   - Right: the place is offered, or at least the host isn't told to add it. NOTES.md says that names of places are compared without regard to spacing.
   - Seen: each gives "No such place. Add it to the tree first." A host who does so can add `Chateauneuf du Pape` beside Châteauneuf-du-Pape. With the bottle recorded to the new one, Ann guessed Châteauneuf-du-Pape and scored 6, where those who picked its twin scored 20.
3. **On a phone, a reveal's scores run off the right edge.**
   - Input: on the classic map, Bo guesses United States › Willamette Valley › McMinnville, or Spain › Ribera del Duero › Pesquera de Duero. Anyone opens that reveal at 390 pixels wide. At 360, France › Rhône › Châteauneuf-du-Pape does it too.
   - Right: each step and its points can be read, since tasters play on phones and these are the app's own places.
   - Seen: under "Scores", the last step is cut to "McMinnville −", and the whole page is 409 pixels wide. The bottle's total is still in sight.

### For the owner to decide
I tried each of these. The first three are gaps that README.md or NOTES.md names.
- **Someone with the door code can stop seat keys on the venue's network, unseen.** About 600 walk-ins that never took a seat used up its allowance in under three seconds. A guest's right key was then refused, and the host's list of tasters showed nobody new to remove.
- **Disabling a host strands their evening.** With a bottle being tasted, not even an admin can reveal it, and the evening stays "Under way" until that host is enabled again.
- **"Аnn" with a Cyrillic А is seated beside Ann,** so one taster can pass for another.
- **The question before a reveal doesn't keep up.** If someone walks in while it's open, it still says "Everyone has guessed", and the reveal is final.
- **The big screen's roll call is cut off on a small display.** With 24 names such as "Sarah Mitchell" and bottle 1 poured, 16 of them run off the bottom at 960×540, which is a 1080p screen at 200%. It overflows at 800×600 too. README.md only promises three larger sizes, and those held.
