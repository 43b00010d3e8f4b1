# Reviews

## 2027-01-09, at e898827
I found four bugs. None of them changes a saved score or gives away a secret.

**What I tried**
- At the built server, 150 guests played 99 bottles with guesses racing each reveal, and then I killed and restarted it. The totals and the best possible matched a separate calculation. The flight and the standings took about 50 and 40 ms.
- Strangers and guests at other people's evenings and at the host's calls, forty odd names, extreme dates, and wrong codes from one IPv6 /48 and with a forged X-Forwarded-For.
- On the page: changing a guess, guessing offline, lost replies, a late guess, a correction while the reveal's dialog is open, removing a guest and letting them back, deleting a guest's evening, and a ten-minute outage.
- Pictures from Chromium of the big screen and a phone, with long names, ties and crowds.

### Bugs, worst first
1. **A guest can be left with no key and no reminder.**
   - Input: Ivy walks in, the reply to `seat_keys/renew` is lost, and she reloads three seconds later. In a scene, that's `set_network(:lost_reply(100), only: "/_calls/seat_keys/renew")`.
   - Right: she's shown a key or told to get one. NOTES.md says "On being seated, a guest is shown a seat key" and "A guest who has none is reminded to get one".
   - Seen: she's seated, with no key shown, no reminder and no message. If she waits out the failure instead, she's only told "This may or may not have been saved", with no word of a key. Unless she thinks to open "Seat key" and get a new one, a flat battery costs her the seat.
2. **Two tasters can have names that read the same.**
   - Input: with Ann seated, one guest walks in as `Ann` followed by U+2800 (a blank), and another as U+202E (a right-to-left override) followed by `nnA`. Also `O'Brien` and then `O’Brien`, which differ only in the apostrophe that each keyboard types.
   - Right: the later ones are asked for another name. NOTES.md says "No two tasters at an evening have names that read the same", and excepts only other alphabets' letters and marks.
   - Seen: all are seated, and the big screen's standings have three rows that say "Ann". The U+202E guest's 20 points are pinned on the tree as "02 Ann", and the winner's line reads "gnineve eht sniw Ann". `Côte d'Or` and `Côte d’Or` can likewise be added side by side under France.
3. **One long name, or a large tie, runs off the big screen.**
   - Input, at 1280×720: (a) of 24 tasters, one is named with 100 A's, which is allowed, and bottle 1 is poured. (b) The evening ends with 24 tied for first, most with names as long as "Christopher Montgomery 12".
   - Right: nothing overlaps or is cut off, since nobody scrolls a projector. TICKET.md says that the big screen "has to fit all that it shows".
   - Seen: (a) the roll call spreads under the panel beside it and off the right edge, taking other tasters' names with it. (b) The last winners, "share the evening" and the line with their points are below the bottom edge.
4. **Sorting the standings by "Taster" goes by spacing.**
   - Input: seat `al`, `Ann B`, `Bo`, `Ann  Z` with two spaces, and ` Zoe` with a space before it, which the walk-in form accepts. Reveal a bottle, open the standings and click "Taster".
   - Right: al, Ann B, Ann Z, Bo, Zoe, as on the Tasters screen. NOTES.md says that names are sorted without regard to spacing.
   - Seen: Zoe, al, Ann Z, Ann B, Bo.

### For the owner to decide
I tried each of these. The first four are gaps that README.md or NOTES.md names.
- **"Still to play for" can be more than anyone can win.** With one bottle left, recorded to Spain on the classic map, it says 20 where the ticket asks for 4. A taster who is 10 behind will think that they can still catch up. This is the open question in NOTES.md, and the exact figure would indeed give away how deep the origin is.
- **That figure can rise with no new bottle.** On a tree of countries alone, adding one region took it from 4 to 10.
- **Anyone on the venue's network can hold up the door.** After fifty wrong codes, a visitor there with the right code is refused for ten minutes.
- **A removed guest can come straight back,** by signing out and walking in under another name while the door is open.
- **On a phone, one full name pushes everyone's total out of sight.** At 390 pixels wide, Christopher Montgomery's standings show only the ranks and names. The totals appear on scrolling sideways, but nothing hints at that.
- **The big screen's roll call is cut off in a crowd.** With 60 tasters who give full names, it runs off the bottom at 1280×720, with no "and N more". README.md only promises a fit for two dozen.
