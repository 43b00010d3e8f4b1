# Notes

## Open questions
There are none.

## Rules that must always hold
Who may do what:
- **A visitor** can only walk in as a guest, use a seat key, sign in, create an account or reset a password.
- **A guest** has walked in with a door code and a name, and has no account. They play and score like any taster, but have at most one seat, and see nothing of any other evening. They can't be given a role, and aren't on the People screen.
- **A taster** is anyone with an account. They take a seat at an evening with its code, guess, and see that evening's tree, reveals and standings. They see nothing of an evening at which they have no seat.
- **A host** can also plan evenings, see who has an account, invite tasters and withdraw their invitations. Only an evening's own host changes it, its tree or its bottles. At anyone else's evening, a host is a taster. Nobody takes over an evening, even if its host has left.
- **An admin** is a host who also gives out roles. That shows them nothing more of anyone's evening. Only an admin disables or enables an account, or withdraws an invitation that's disabled.

Secrets:
- Only the evening's host sees a bottle's origin or label before the reveal. That includes whether it's recorded to a country, a region or a village.
- Only the taster who made a guess sees it before the reveal. The others, and the host, see only that they have guessed.
- The big screen shows no origin, label or guess before its reveal, though it's opened from the host's account.

Guests' seats:
- Nobody gets into a guest's seat without that guest's signed-in phone or current key, and nobody else is ever sent the key. Not even the host or an admin can see or issue one.
- Using a key or creating an account never adds a seat, or changes a seat's name, a guess or a score.
- A guest is never merged into an existing account.
- No button or link signs a seated guest out without first warning them about their key.

Fair play:
- A guess can be made or changed only while its bottle is being tasted. One that arrives after the reveal is refused.
- Nobody gets a new seat while the door is closed, and no guest gets one while the evening is for accounts only.
- Nobody guesses in someone else's name, and the host doesn't guess at their own evening.
- No two tasters at an evening have names that read the same, removed ones included, unless an earlier release seated them both. Those keep their seats and names, and play on. From the first pour on, no seat's name changes.
- No name changes how the points or words beside it read.
- A reveal is final: the bottle's origin and its guesses never change afterward.
- Every bottle has an origin.
- A place that's refused as already there is always found by searching for that same spelling.
- Once the first bottle is poured, the stakes are fixed and no place is renamed or removed, not even to mend its spelling, so a guess and an origin go on meaning what they did. No place ever moves.

Scoring:
- A deeper correct guess earns more. A right country earns 4, a right region 6 more and a right village 10 more.
- A bottle can come from a country or a region, and a step past its recorded origin is wrong.
- Every wrong step takes away points that the right steps earned, while there are any left.
- A correct broad guess always beats the same guess with a wrong detail added.
- No bottle scores below zero.
- Nobody's total is ever more than the best possible so far.
- Nobody can gain more from the remaining bottles than is shown as still to play for.

## Other rules
- The host chooses what wrong steps cost, from three sets of stakes. A step below a wrong one is wrong too. A bottle with no guess scores nothing.
- A bottle's top score is what an exactly right guess earns: 4, 10 or 20. A reveal says "You scored 6 out of 20", and the winner's line "with 30 points out of 40, from 2 bottles".
- From the first reveal on, the Standings screen and the big screen show two lines, which are the same for everyone. "Best possible so far" adds up the revealed bottles' top scores. "Up to 40 points still to play for" counts each bottle that's being tasted or still to come at the top score of the tree's deepest place, since its own depth is part of its secret. With no such bottle it says "No bottles left to play", and it goes once the evening has ended. A bottle that's set aside counts in neither.
- Tasters with equal totals share a rank. The big screen's standings list only the first twelve, as large as their panel allows, up to twice the usual size. It shows only the first six of the bottles that are out.
- On the Standings screen, from 360 pixels wide up, each row's rank, name, marks and total are in sight without scrolling sideways. A long name wraps, and the bottles' columns scroll.
- At a reveal, the big screen shows the whole way to the origin and everyone who guessed, with their points, for up to 24 tasters with names of up to twelve letters. The tree shrinks to half size at most. If it still doesn't fit, each level's wrong turns are gathered into one, such as "Wrong region". With more guesses, or names too long to fit, it keeps the best scores and says how many are left out. Among equal scores, it keeps the first by name.
- The big screen says "Waiting for the next bottle" while no bottle is out and none has been revealed, and "Nobody scored this evening" if it ends with no points.
- Tasters don't see the tree until the first bottle is poured, so they can't watch the host build it around the bottles.
- The guess form says, in the same words for every bottle, that some bottles go only as far as a country or a region, and that for those any further step is wrong.
- A taster can add a remark to a guess, which everyone sees at the reveal.
- The host can add places during the evening. Two places side by side can't be given names that read the same, and a place that a bottle comes from can't be removed. A saved tree that has such twins keeps them, as does a copy of it.
- Names of places and tasters are shown as they were typed. They're compared and sorted without regard to capitals, spacing, invisible characters or accents on Latin letters. So ø counts as o, and œ as oe, but the marks of other alphabets still tell names apart. So do letters of different alphabets that look alike: "Ann" with a Cyrillic А can sit beside Ann. Any hyphen or dash counts as a space, as does the blank U+2800. Straight and curly apostrophes and U+02BC count as the same.
- Characters that override or steer the direction of text have no effect wherever a saved name is shown, so U+202E and "nnA" reads "nnA". Hebrew and Arabic names read from right to left, with their points on the right as for any other.
- A new name that counts as nothing but spaces, such as U+2800 or a dash alone, is refused as an empty one is. That goes for a seat, a place and an account.
- The search for an origin compares as names are compared, but also forgives Greek accents and the optional vowel marks of Hebrew and Arabic. Part of a name finds it, and a place's name lists all that's below it.
- Bottles are numbered from 1 to 99, and several can be out at once. A bottle can be removed until it's poured. After that it can be set aside, as when it's corked, and then it scores nothing, and its origin and its guesses stay secret.
- Each seat has its own name, which starts as the account's. A newcomer whose name is taken is asked for another before getting a seat. A taster can change their seat's name until the first pour. Renaming an account changes no seat. The host has no seat, and is shown by their account's name.
- Seats that were saved without a name take their accounts' when the server starts, with clashes numbered, as in "Ann (2)". Seated tasters come before removed ones, and then older accounts first. A name is cut short if the number wouldn't fit.
- An evening's door starts open, and its host can close it and open it again until the evening ends. While it's closed, a newcomer with the right code is told so, and the big screen says so in place of the code. Seated tasters carry on, and the host can still let a removed one back.
- After ten wrong door codes within ten minutes, every code from that account is refused for ten minutes, with the reason. Codes that are refused don't lengthen the wait, and a right code doesn't clear the count. A restart does.
- Visitors' and guests' wrong door codes are counted in the same way, but by network address, and the limit is fifty. An IPv6 /48 counts as one address. It doesn't affect accounts, seated guests' play or seat keys.
- Latecomers can take a seat while the door is open, until the evening ends. The date is only a label: an evening begins when its first bottle is poured.
- A taster whom the host has removed drops out of the reveals and standings, and can't come back by the code. If the host lets them back, their guesses count again.
- An evening can't end while a bottle is being tasted. Once it has ended, nothing in it changes, and bottles that were never poured stay secret.
- An evening can be deleted only before its first bottle is poured.
- A host who is made a taster keeps the evenings that they already have.

Guests:
- A visitor walks in from the front page, with no mail sent, under all the rules for taking a seat. A refusal reserves no name, and trying again after a lost reply gives one seat.
- A guest stays signed in through a reload or a restart, and can read the results after the end. For another evening, they're told to create an account or sign out. Only the host's list of tasters marks them "Guest".
- An evening's host can turn accounts only on and off until it ends. While it's on, a visitor with the right code is asked to sign in or create an account, and the big screen says so. Seated guests carry on. It starts off, but is on for evenings that were saved before there were guests.
- On being seated, a guest is shown a seat key of twelve random characters, which is typed as a door code is. It returns them to their seat and signs out their other phone. It can be used again, even with the door closed, under accounts only or after the end. A removed guest is only told that they were removed.
- A key can't be entered on a phone where someone is signed in until they've signed out, since it would otherwise cost another guest their seat with no warning.
- A network can make 600 guests at once and 600 more an hour, and each walk-in or use of a right key takes one. So someone who has the door code could hold up both on their own network.
- A key is shown once. Until a guest has pressed "I've written it down" for their current key, they're shown it or reminded to get one, even after a reload. A guest who returned by their key isn't reminded, nor is one whose key an earlier release gave them. A signed-in guest can always get a new key, which ends the old one, even if they've been removed.
- "Sign out" warns a guest that they'll need their key. So does "Sign in with it" after they've chosen a password, which stays set if they cancel, and that screen links back to their evening. So does signing in from a tab that was opened before they sat down, unless the browser allows the page no storage.
- A guest can create an account, with the usual mailed code, during the evening or after it. They keep their seat, its name and their guesses, and their key stops working. If they were removed, they stay removed. An address that has an account or an invitation leaves them a guest, which they're told only once they've entered its code.
- A guest whose evening is deleted has no seat or key, and can walk in at another.
