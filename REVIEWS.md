# Reviews

## 2027-01-08, of 91c1cc6
One bug, which is small and takes someone who means it. No wrong total or favorite, lost data, leak or panic was found.

### Bug: a blank character passes for a reason, and makes a second name that looks the same
The character is U+2800, the Braille blank, which people paste when a form won't take an empty text. Chromium draws it as a gap. Start from Couriers: Acme scores 9/4/5, Bolt 5/6/9 and Cedar 6/9/6, and the weights are 70/10/20, 10/30/60 and 20/70/10, so Cedar wins.

| Input | The right answer, by NOTES.md | What the program did |
|-|-|-|
| Rita records Acme, with just U+2800 under "Why go against the weights?" | Refused. A choice against the weights has a reason, which README.md says has something visible in it. | Recorded it for good. "Acme was chosen" has an empty line under it. |
| Rita drops Bolt, with just U+2800 as the reason. | Refused. A drop needs "a visible reason". | Dropped it. The results read "Dropped:", and the record "Bolt was dropped:", with nothing after. |
| During scoring, Rita adds a candidate named "Acme" and then U+2800. | Refused. Names that differ only in gaps or invisible characters are the same name. | Added it. The ranking, the table of totals and the file each show two Acmes. A name of just U+2800 is taken too. |
| A member named "Ann" and then U+2800 weighs on Ann's team. | Both have their address beside their name, by the same rule. | Neither has. The table of totals and the file each show two rows of "Ann". |

### For the owner to decide
Each of these was seen, unless it says otherwise. None breaks a written rule.
- **A researcher can weigh in a member's place, and leave nothing to see.** During scoring, Rita removes Bo, and seats her own second account, named Bo, at bo@example.com with a Cyrillic o. The Team tab looks as it did, nobody is listed as gone, and her weights turn the winner from Acme to Bolt. README.md names the parts of this gap.
- **Nothing in the outcome says that weighting was reopened.** Rita revealed Ann's weights and reopened, and the second account then weighed against them. "Round 2" shows while that round is open, but not in the results, the record of the choice or the file.
- **The approver's file has less than the team's screen.** As the ticket lays it out, it leaves out who was removed or not counted, whether a drop followed a reveal, and whether the choice goes against the weights.
- **A name can copy the app's own labels.** A member named "Combined" gives the file two rows of that name, with different favorites. With two Anns on a team, a third member named "Ann (ann@example.com)" gets the same label as the first.
- **A formula's sign after a separator and a space isn't marked,** as in the name `a; =1+1`. The cell is quoted, so it should matter only in a spreadsheet that's set to split at semicolons and trim spaces. That wasn't tried.
- **One account can put 200 invitations on someone's home screen.** They have to be declined one at a time, and disabling the sender leaves them there.
- **Disabling a researcher strands their team.** Members can go on weighing, aren't told, and can't reveal, call off or copy the shortlist.
- **An invitation to ann@xn--mller-kva.de never reaches ann@müller.de,** as README.md says, and nobody is told.

### What was tried
All of it was on the built server, by HTTP and in Chromium. There's no spreadsheet program here, so the files were read as text and with a CSV parser.
- **Numbers:** 25 drawn shortlists with ties, minimums and drops. A member's file before the reveal, and the researcher's file and the page's winners after it, matched sums that were worked out separately.
- **The file:** 20 odd titles, 24 names that look like formulas or numbers, a reason of several lines, and a download while the server was down.
- **Access:** seven calls each from a visitor, an invitee, the admin and a member, a repeat from the same account and from another, joining by code, and another user on a device with unsaved points.
- **Timing:** three drops at once, a change while the lock, reveal or call-off question was open, weights from two devices, nine tabs, and killing the server with a page open.
- **Unsaved typing:** a candidate's after criteria were added or removed, the choice's after a drop or return, and points across a reveal. None was lost, or put under the wrong name.
- **The largest shortlist,** with ties that make 684 explanations. Its results opened in about 4 seconds, and it downloaded at a phone's width.

## 2027-01-08, of 96c66d6
A second review of the same code, which looked where the first didn't. One more small bug, which again takes an unusual character in a name. No wrong total or favorite, lost saved data, leak or panic was found. The first review's bug is still open.

### Bug: an invisible character in a name turns the app's own words and numbers backwards
The character is U+202E, the right-to-left override. Names keep it, and it acts on whatever the page draws after them. Start from Couriers, as above. Each of these was seen in a picture from Chromium, since the page's text reads correctly to a test.

| Input | The right answer | What the program did |
|-|-|-|
| Acme is named "Acme" and then U+202E, and Rita reveals the weights. | Ann's card says "Prefers Acme to Cedar by 140, mostly for Price." SPEC.md has the app name that criterion, and by NOTES.md an invisible character leaves a name the same. | It showed "Prefers Acmeyltsom ,041 yb radeC ot", and under that ".ecirP rof". The name looks normal on its own, and is locked by then. |
| Someone at u9@example.com is named U+202E and then "Ann". | The People screen gives their address as it is, since staff go by it to disable an account or give a role. | It showed "nnA (moc.elpmaxe@9u)". |
| Rita adds a candidate named U+202E, "tloB", U+202C. A member named U+202E, "nnA", U+202C weighs on Ann's team. | The team can tell them from Bolt and Ann. NOTES.md gives each candidate its own name, and puts an address beside a name that two people share. | The ranking and the table of totals showed two Bolts. Two cards said "Ann's favorite", one for Acme and one for Cedar, with no address on either. |

The last row is like the look-alike letters that README.md admits to, but it needs no second alphabet. Ordinary Hebrew names were drawn readably, with the right numbers.

### For the owner to decide
Each of these was seen. None breaks a written rule.
- **A new round looks finished as soon as it opens.** Weights carry over, so Rita is told "Weights are in from 2 of 2" and "Everyone has weighed in" before anyone has looked again. Members aren't marked as needing to weigh, so their home screens don't remind them.
- **Someone who is only invited can be left out with nothing to see.** During weighting, Rita withdrew Bo's invitation, and revealed while Cy's was waiting. Neither is on Ann's Team tab or under "Not counted".
- **"Mostly for" can mean about a third.** With leads of 34, 33 and 33, the card says "by 100, mostly for Price". That's the largest lead, as NOTES.md has it, but SPEC.md says "most of their preference".
- **The question before the lock doesn't mention an unsaved score.** Rita changed Acme's Price from 9 to 2, pressed Escape and opened weighting, which locked the 9. The only warning is at the foot of the page, and it doesn't name the candidate.
- **An address with an accent can't join if the mail relay lacks SMTPUTF8.** Asking for a code for josé@example.com succeeds, and only the server's log says that it was never sent. README.md doesn't say that the relay needs this.

Two blemishes: addresses that are entered but not yet invited go at a reload, with no notice, and on a phone a criterion of one 34-letter word pushes its points field out of the card.

### What was tried
All of it was on the built server, by HTTP and in Chromium.
- **An upgrade** from the first release (524fe0f), with a shortlist at each stage and a page left open. Every board kept its values, and the old page could still save. The old release then refused to start on the new data, and left it whole.
- **The saved files:** each of the store's was cut short, removed, or had a bit flipped, after a kill. The server either refused to start or had the last save. Also a folder reached by a link, and two servers on one folder.
- **Accounts:** joining with an address that's taken or invited by staff, staff acting on an invited admin, old sessions and reset links after a change of password, and an ADMIN_EMAIL that's a member's. Also a call from another site, Back after signing out, and a session that ends or is disabled with a page open.
- **Mail,** through a relay that was down, with a kill while a code waited, and with refused and deferred addresses among good ones. The good ones arrived.
- **Typing:** 16 ways to paste addresses, 13 ways to write points, drafts on two shortlists and on a copy, and one candidate in two tabs. Also typing during a slow save, and a choice's draft across rounds. Nothing wrong was saved.
- **Text and screens:** markup, control characters and emoji in names, an Arabic browser 14 hours ahead, long names at 360 pixels, and signing in and downloading over plain HTTP by a network name.
- **Size:** 200 shortlists for one person, nearly all full and decided, and 1,300 accounts. Each list came back whole, in under 30 ms.

Not tried: `stet deploy docker` and so out/backup, which need a tool that this toolchain lacks, and a real spreadsheet. `stet release --verify` built the release, but lacked the tool to verify it.
