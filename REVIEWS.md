# Reviews

## 2027-01-08, of 91c1cc6
One bug, which is small and takes someone who means it. No wrong total or favorite, lost data, leak or panic was found.

### Bug: a blank character passes for a reason, and makes a second name that looks the same
The character is U+2800, the Braille blank, which people paste when a form won't take an empty text. Chromium draws it as a gap. Start from Couriers: Acme scores 9/4/5, Bolt 5/6/9 and Cedar 6/9/6, and the weights are 70/10/20, 10/30/60 and 20/70/10, so Cedar wins.

| Input | The right answer, by NOTES.md | What the program did |
|-|-|-|
| Rita records Acme, with just U+2800 under "Why go against the weights?" | Refused. A choice against the weights has a reason, which README.md says has something visible in it. | Recorded it for good. "Acme was chosen" has an empty line under it. |
| Rita drops Bolt, with just U+2800 as the reason. | Refused. A drop needs "a visible reason". | Dropped it. The results read "Dropped:", and the record "Bolt was dropped:", with nothing after. |
| During scoring, Rita adds a candidate named "Acme" and then U+2800. | Refused. Names that differ only in gaps or invisible characters are the same name. | Added it. The ranking, the table of totals and the file each show two Acmes. A name of just U+2800 is taken too. |
| A member named "Ann" and then U+2800 weighs on Ann's team. | Both have their address beside their name, by the same rule. | Neither has. The table of totals and the file each show two rows of "Ann". |

### For the owner to decide
Each of these was seen, unless it says otherwise. None breaks a written rule.
- **A researcher can weigh in a member's place, and leave nothing to see.** During scoring, Rita removes Bo, and seats her own second account, named Bo, at bo@example.com with a Cyrillic o. The Team tab looks as it did, nobody is listed as gone, and her weights turn the winner from Acme to Bolt. README.md names the parts of this gap.
- **Nothing in the outcome says that weighting was reopened.** Rita revealed Ann's weights and reopened, and the second account then weighed against them. "Round 2" shows while that round is open, but not in the results, the record of the choice or the file.
- **The approver's file has less than the team's screen.** As the ticket lays it out, it leaves out who was removed or not counted, whether a drop followed a reveal, and whether the choice goes against the weights.
- **A name can copy the app's own labels.** A member named "Combined" gives the file two rows of that name, with different favorites. With two Anns on a team, a third member named "Ann (ann@example.com)" gets the same label as the first.
- **A formula's sign after a separator and a space isn't marked,** as in the name `a; =1+1`. The cell is quoted, so it should matter only in a spreadsheet that's set to split at semicolons and trim spaces. That wasn't tried.
- **One account can put 200 invitations on someone's home screen.** They have to be declined one at a time, and disabling the sender leaves them there.
- **Disabling a researcher strands their team.** Members can go on weighing, aren't told, and can't reveal, call off or copy the shortlist.
- **An invitation to ann@xn--mller-kva.de never reaches ann@müller.de,** as README.md says, and nobody is told.

### What was tried
All of it was on the built server, by HTTP and in Chromium. There's no spreadsheet program here, so the files were read as text and with a CSV parser.
- **Numbers:** 25 drawn shortlists with ties, minimums and drops. A member's file before the reveal, and the researcher's file and the page's winners after it, matched sums that were worked out separately.
- **The file:** 20 odd titles, 24 names that look like formulas or numbers, a reason of several lines, and a download while the server was down.
- **Access:** seven calls each from a visitor, an invitee, the admin and a member, a repeat from the same account and from another, joining by code, and another user on a device with unsaved points.
- **Timing:** three drops at once, a change while the lock, reveal or call-off question was open, weights from two devices, nine tabs, and killing the server with a page open.
- **Unsaved typing:** a candidate's after criteria were added or removed, the choice's after a drop or return, and points across a reveal. None was lost, or put under the wrong name.
- **The largest shortlist,** with ties that make 684 explanations. Its results opened in about 4 seconds, and it downloaded at a phone's width.
