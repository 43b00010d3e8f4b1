# Notes

## Open questions
There are none.

## Rules that must always hold
Who may do what:
- **A visitor** can only walk in as a guest, use a seat key, sign in, create an account or reset a password.
- **A taster** takes a seat at an evening with its door code, guesses, and sees its tree, reveals and standings. They see nothing of an evening at which they have no seat.
- **A guest** is a taster with no account. They have at most one seat, can't be given a role, and aren't on the People screen.
- **A host** can also plan evenings, see who has an account, invite tasters and withdraw their invitations. Only an evening's own host changes it, its tree or its bottles, and nobody takes it over. At anyone else's evening, a host is a taster.
- **An admin** is a host who also gives out roles, and sees nothing more of anyone's evening. Only an admin disables or enables an account, or withdraws an invitation that's disabled.

Secrets:
- Until a bottle's reveal, only the host sees its origin or label, or how far down the tree it's recorded. Only the taster who made a guess sees it, though everyone sees that they have guessed. The big screen shows none of these secrets. A bottle that's set aside or never poured keeps them for good.

Seats:
- Nobody gets a new seat while the door is closed, and no guest gets one while the evening is for accounts only.
- Nobody gets into a guest's seat without that guest's signed-in phone or current key, and nobody else can see or issue the key.
- Using a key or creating an account never adds a seat, or changes a seat's name, a guess or a score. A guest is never merged into an existing account.
- No button or link signs a seated guest out without first warning them about their key.

Names:
- No two seats at an evening, removed ones included, and no two places side by side are given names that read the same. Twins that an earlier release saved keep their names and play on, even in a copy of the tree.
- A place that's refused as already there is always found by searching for that same spelling.
- No name changes how the points or words beside it read.

Fair play:
- A guess is only made or changed while its bottle is being tasted, by a seated taster in their own name. The host doesn't guess at their own evening.
- Every bottle has an origin. A reveal is final, so the origin and the guesses never change afterward.
- From the first pour on, the stakes are fixed, no seat or place is renamed, and no place is removed. No place ever moves.
- Once an evening has ended, nothing in it changes.

Scoring:
- A deeper correct guess earns more. Every wrong step takes away points that the right steps earned, and no bottle scores below zero. A step past the recorded origin is wrong, as is one below a wrong step.
- A correct broad guess always beats the same guess with a wrong detail added.
- Nobody's total is more than the best possible so far, and nobody can gain more than is shown as still to play for.

## Other rules
The evening:
- It begins at its first pour, and its date is only a label. Until then, tasters don't see the tree, and the host can delete the evening. It can't end before then, or while a bottle is being tasted.
- The host can add places until the end. A place that a bottle comes from can't be removed.
- Bottles are numbered from 1 to 99, and several can be out at once. One can be removed until it's poured, and set aside after that.
- A taster can add a remark to a guess, which everyone sees at the reveal. The guess form warns, in the same words for every bottle, that some go only as far as a country or a region.
- A bottle with no guess scores nothing, and tasters with equal totals share a rank.
- A title has up to 80 characters, a place's name 60, a person's name 100, a label 120 and a remark 140.
- A host who is made a taster keeps their evenings. Admins can demote or disable each other, but not themselves.

The door:
- It starts open, and latecomers can take a seat until the host closes it or the evening ends. While it's closed, a newcomer with the right code is told so, and the big screen says so in place of the code.
- "Accounts only" starts off, except at evenings that were saved before there were guests. While it's on, a visitor with the right code is asked to sign in or create an account, and the big screen says so. Neither this nor a closed door affects those who already have a seat.
- A removed taster drops out of the reveals and standings, and can't come back by the code. The host can let them back, even with the door closed, and their guesses then count again.
- After ten wrong codes within ten minutes, every code from that account is refused for ten minutes, with the reason. For visitors and guests the limit is fifty, counted by network address, and an IPv6 /48 is one address. A refused code doesn't lengthen the wait. A right code doesn't clear the count, but a restart does.
- A network can make 600 guests at once and 600 more an hour. Each walk-in or use of a right key takes one.

Names:
- Names are shown as they were typed, less any characters that steer the direction of text. They're compared and sorted without regard to capitals, spacing, invisible characters, the kind of apostrophe or accents on Latin letters. So ø counts as o, œ as oe, and any dash or U+2800 as a space, but other alphabets' marks tell names apart. A new name that counts as nothing but spaces is refused as an empty one is.
- The search for an origin compares in the same way, but also forgives Greek accents and the vowel marks of Hebrew and Arabic. Part of a name finds it, and a place's name lists all that's below it.
- Each seat has its own name, which its taster can change until the first pour. It starts as the account's, and renaming the account changes no seat. A newcomer whose name is taken is asked for another. The host is shown by their account's name.
- Seats that were saved with no name take their accounts' when the server starts. Clashes are numbered, as in "Ann (2)", and cut short if the number wouldn't fit. Seated tasters come before removed ones, and then older accounts first.

Guests:
- A refused walk-in reserves no name, and trying again after a lost reply gives one seat.
- A guest stays signed in through a reload or a restart, and can read the results after the end. For another evening, they're told to create an account or sign out. If their evening is deleted, they have no seat or key, and can walk in at another.
- A seat key has twelve random characters, and is typed as a door code is, on a phone where nobody is signed in. It signs out the guest's other phone. It works again and again, even with the door closed, under accounts only, after too many wrong codes or after the end. A removed guest is only told that they were removed.
- A key is shown once. A signed-in guest, even a removed one, can always get a new key, which ends the old one. They're reminded to get one until they've pressed "I've written it down" for their current key, unless they returned by it or an earlier release gave it to them.
- The warning about the key comes at "Sign out", at "Sign in with it" after choosing a password, and on signing in from a tab that was opened before the guest sat down. That last one needs the browser's storage. If they cancel, a new password stays set, and its screen links back to their evening.
- A guest can create an account during the evening or after it. Their key then stops working, and if they were removed, they stay removed. An address that has an account or an invitation leaves them a guest, which they're told only once they've entered its code.

The screens:
- A reveal gives a taster's score out of the bottle's top score, and the winner's line gives their total out of the best possible.
- From the first reveal on, the standings have two lines, which are the same for everyone. "Best possible so far" adds up the revealed bottles' top scores. "Up to 40 points still to play for" counts each bottle that's being tasted or still to come as the tree's deepest place, since its own depth is secret. With no such bottle it says "No bottles left to play", and it goes once the evening has ended.
- From 360 pixels wide up, the Standings screen shows each rank, name, mark and total without scrolling sideways. A long name wraps, and the bottles' columns scroll.
- The big screen lists the first twelve in the standings, as large as their panel allows, up to twice the usual size. It lists the first six of the bottles that are out. It says "Waiting for the next bottle" while none is out or revealed, and "Nobody scored this evening" at an end with no points.
- At a reveal, the big screen shows the whole way to the origin, and the points of up to 24 tasters with names of up to twelve letters. The tree shrinks to half size at most, and then each level's wrong turns are gathered into one, such as "Wrong region". If the guesses still don't fit, it keeps the best scores, the first by name among equals, and says how many are left out.
