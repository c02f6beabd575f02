# Reviews

## 2027-01-09, of b648511
One bug, in the tender form. None was found in the settlement, the secrecy or offering a lot again.

### Bug: Shift+Enter in a field of the tender form lodges the form
- **Input.** Load the sample, in which Farida has bid ₹2,840 for lot 1 of Second picking. Meera then lodges the same ₹2,840 for it, with ceilings of 58 kg and ₹2,00,000. In Chromium, Farida opens her form, mistypes 26300 for lot 3, and presses Shift+Enter, which in a spreadsheet is the reverse of Enter. She then puts 2630 back, and presses "Lodge my changes". The secretary closes bidding.
- **The right answer.** Shift+Enter lodges nothing, since NOTES.md says "Only the form's button lodges it." Putting 2630 back then leaves her form unchanged, so she keeps her place and wins lot 1, as she does if she never opens the form.
- **What it did.** Shift+Enter lodged the form at once, without asking. It said "Lodged and sealed", and ₹26,300 a kilo stood as her bid. Putting the price back didn't bring back her place: Meera won lot 1, and Farida lost it on the tie.
- It does the same in the spending ceiling, where 4500000 was lodged in place of 450000, and in a size's ceiling. Enter alone, held down, on the keypad, or with Ctrl or Alt lodges nothing.

### For the owner to decide
README.md or NOTES.md allows each of these. Each was tried, and could hurt a member.
1. **An older statement offers a lot with figures that its grower has since corrected.** Lakshmi offers First picking's lot 6 in Third picking with a reserve of ₹3,200, and corrects its weight there from 36 kg to 30 kg. It goes unsold again. First picking's statement then offers it as 36 kg, with ₹2,900 filled in and no word of the later figures, and Meera bought it in Fourth picking as 36 kg at ₹2,900. The ticket speaks of "its last reserve". Should only the latest statement offer it?
2. **The same sacks can sell twice if they're also typed in.** Lakshmi offered lot 6 again and typed it in too. Nobody was warned, and both sold.
3. **The secretary can bid in a sale that she runs, and shut a rival out.** She invited a second address of her own, bid from it, disabled Joseph, closed two days early and won lot 2. Joseph could no longer reach his form, which still bound him to buy lot 7.
4. **Whoever has the server's mail or a copy of its data can read sealed bids.** A reset link from the mail opened Farida's form while bidding was open. A second server on a copy of the data folder opened Joseph's, which leaves no trace on the real one. So a backup needs the same care as the server.
5. **One grower can fill a sale.** Thomas entered 396 lots of 1 kg, and Lakshmi's lot was refused. The secretary can only strike them one at a time.

### Noticed, and not counted as bugs
- In a window from about 800 to 1,110 px wide, the amounts under the register's "To collect" and "To pay out" are out of view or cut short, as "₹4,24,4", until each table is scrolled sideways. They print whole.
- Signing out with changes that were never sent says "A change made by the previous account may or may not have been saved." Nothing had been.

### What was tried
All of it was on the built server, with the pages in Chromium.
- A sale of 400 lots and 30 buyers, with many ties and size ceilings, and the server killed before closing. Every winner and price matched a separate settlement, and the register added up. Its slip, statement and register were printed to A4.
- The tender form with odd figures, two tabs, two devices, a stale draft, a slow or lost connection, a server killed during lodging, and bidding that opens or closes under her. What stays on the device after leaving, signing out and closing, and another member signing in there.
- Offering a lot again by a double click, by a repeated request, by eight requests at once from two statements, and across a restart.
- Withdrawing, changing and striking a lot, and opening bidding, while the catalog changed under the dialog.
- Calls from a visitor and from the wrong role, inviting an address that has joined, closing times far ahead, and the catalog's search and sorting.

Not tried: other browsers, a real phone, and a damaged data folder.

## 2027-01-09, of d2a9b82
A second look at the same code, in places that the review above left. Four bugs, worst first, and the last three are small. None is in the settlement or the secrecy.

### Bug 1: changes that she chose to leave without are lodged anyway
- **Input.** Load the sample, and have Meera lodge ₹2,840 for lot 1 of Second picking, with ceilings of 58 kg and ₹2,00,000. Farida opens her form, and mistypes 26300 for lot 3 and 4500000 as her spending ceiling. Her connection drops, and she presses "Lodge my changes". While that waits she sees her mistakes, and "Discard my changes" does nothing. So she presses "Catalog", is asked "Your changes haven't been lodged. Leave without them?", and presses "Leave". The connection comes back a few seconds later, and the secretary closes bidding.
- **The right answer.** Either her earlier form stands, or she's told that the changes are on their way and may still be lodged. The page said that they hadn't been, and NOTES.md says that choosing to leave without them erases them. On her earlier form she wins lots 1 and 4, for ₹3,50,920.
- **What it did.** "Leave" put ₹2,630 and ₹4,50,000 back on the screen, beside "Lodged and sealed" and her earlier form's time. A notice said "Waiting for the server. Please keep this page open." Once the connection was back, the changes were lodged, and all that she was told was "Your form is lodged and sealed." She lost lot 1 on the tie, bought lot 3 at ₹26,300 a kilo, and owed ₹13,69,700.
- It does the same by the "Sales" link at a phone's width, when the server is restarting, and when the request is only slow. If she waits until it says "The server can't be reached", and then discards the changes, nothing is lodged.

### Bug 2: there's no warning of an early closing if the secretary's clock is fast
- **Input.** Second picking is due to close in 3 hours. The secretary's device is 5½ hours fast, as one is that shows Indian time with its zone set to UTC. She presses "Close bidding".
- **The right answer.** "It's early: members were told…", as she gets with a right clock. NOTES.md says that she may close early after a warning, and a closing can't be undone.
- **What it did.** It asked just what it asks once the time has passed, with no word that it was early.

### Bug 3: the register doesn't tell apart names that differ only in spacing
- **Input.** Invite growers named "K. M. Joseph" and "K.M. Joseph". Each enters a lot in one sale, and both lots sell.
- **The right answer.** The register gives each one's email address, since NOTES.md says "Names that differ only in case or spacing count as the same."
- **What it did.** It gave neither address, among the awards or under "To pay out", so the secretary could pay the wrong man. It's the same for "Senthil Kumar" and "Senthilkumar".
- Nor did it for two rows that both read "Anu Roy", one of which had a zero-width space (U+200B), as pasted text can. Nor for the two ways of typing the last letter of രാമൻ (U+0D7B, and U+0D28 U+0D4D U+200D). A doubled space or a change of case does bring the addresses.

### Bug 4: a sheet that's printed with "Offer again" open has no trial line
- **Input.** In the sample, Lakshmi presses "Offer again" on her statement for First picking, and prints from the browser while the dialog is open.
- **The right answer.** The sheet says "Trial: nothing here binds anyone", which NOTES.md promises of every sheet.
- **What it did.** It printed the dialog alone, with the lot, the sale and her reserve, and no trial line. It has no letterhead or stamp, so it would hardly pass for a sale's paper.

### For the owner to decide
1. **On a phone, "Lodge my changes" can appear under her finger.** At 390 by 800, with "Write on blank lots shown" near the foot of the screen, a tap on it puts the lodging button in its place, and the new prices are out of sight below. A second tap 0.7 s later lodged Devika's form with ₹2,900 on five more lots. One after 0.35 s was ignored. Should lodging ask first?
2. **A disabled secretary's invitations still work.** One invited a spare address as a secretary, and was then disabled. Its link still made a working secretary's account. The roll lists the invitation, but not who sent it.
3. **The secretary isn't told when an invitation can't be delivered.** The mail relay refused an address, and only the server's log said so. The roll says "Invited", as for any other.

### Noticed, and not counted as bugs
- With 400 prices written and not yet lodged, each key in a price takes about 0.25 s, against 0.1 s once they're lodged. With Chromium's processor slowed four times, to stand for a phone, it took 1 to 4 s. With 100 lots it stayed under 0.5 s.
- A printed catalog or tender form doesn't name its sale.
- If the journal is cut short after a crash, the server starts without the lost changes, and a closed sale was open for bids again. Its log says that the file was cut. After a clean stop it refuses to start. Both are the library's way.

### What was tried
All of it was on the built server, with the pages in Chromium.
- Accounts: odd addresses, inviting again, withdrawn and used links, a reset link after a change of password, two secretaries demoting each other at once, a member's address as ADMIN_EMAIL, and a repeat of another member's request key.
- Mail: 153 invitations with bad addresses among them, a relay that was down, and a kill before they were sent. Every good address got one mail.
- Each file of the data folder cut short, emptied, changed by a bit and removed, and two servers on one folder.
- The tender form before its script has come, with Back and Forward between two open sales, in German, Malayalam and Arabic browsers, and with her session ended or her role changed under it.
- Dragging lots on a slow or lost connection and while one is entered, entering a lot whose reply is lost, markup in remarks, and amending a notice in other time zones.
- Printing in dark mode, and with long names and amounts in crores.
- 150 sales of 400 lots. The list of sales took 30 ms, and a restart about a second.

Not tried: other browsers, a real phone, a full disk, and `out/backup`.
