# Reviews

## 2027-01-09, of b648511
One bug, in the tender form. None was found in the settlement, the secrecy or offering a lot again.

### Bug: Shift+Enter in a field of the tender form lodges the form
- **Input.** Load the sample, in which Farida has bid ₹2,840 for lot 1 of Second picking. Meera then lodges the same ₹2,840 for it, with ceilings of 58 kg and ₹2,00,000. In Chromium, Farida opens her form, mistypes 26300 for lot 3, and presses Shift+Enter, which in a spreadsheet is the reverse of Enter. She then puts 2630 back, and presses "Lodge my changes". The secretary closes bidding.
- **The right answer.** Shift+Enter lodges nothing, since NOTES.md says "Only the form's button lodges it." Putting 2630 back then leaves her form unchanged, so she keeps her place and wins lot 1, as she does if she never opens the form.
- **What it did.** Shift+Enter lodged the form at once, without asking. It said "Lodged and sealed", and ₹26,300 a kilo stood as her bid. Putting the price back didn't bring back her place: Meera won lot 1, and Farida lost it on the tie.
- It does the same in the spending ceiling, where 4500000 was lodged in place of 450000, and in a size's ceiling. Enter alone, held down, on the keypad, or with Ctrl or Alt lodges nothing.

### For the owner to decide
README.md or NOTES.md allows each of these. Each was tried, and could hurt a member.
1. **An older statement offers a lot with figures that its grower has since corrected.** Lakshmi offers First picking's lot 6 in Third picking with a reserve of ₹3,200, and corrects its weight there from 36 kg to 30 kg. It goes unsold again. First picking's statement then offers it as 36 kg, with ₹2,900 filled in and no word of the later figures, and Meera bought it in Fourth picking as 36 kg at ₹2,900. The ticket speaks of "its last reserve". Should only the latest statement offer it?
2. **The same sacks can sell twice if they're also typed in.** Lakshmi offered lot 6 again and typed it in too. Nobody was warned, and both sold.
3. **The secretary can bid in a sale that she runs, and shut a rival out.** She invited a second address of her own, bid from it, disabled Joseph, closed two days early and won lot 2. Joseph could no longer reach his form, which still bound him to buy lot 7.
4. **Whoever has the server's mail or a copy of its data can read sealed bids.** A reset link from the mail opened Farida's form while bidding was open. A second server on a copy of the data folder opened Joseph's, which leaves no trace on the real one. So a backup needs the same care as the server.
5. **One grower can fill a sale.** Thomas entered 396 lots of 1 kg, and Lakshmi's lot was refused. The secretary can only strike them one at a time.

### Noticed, and not counted as bugs
- In a window from about 800 to 1,110 px wide, the amounts under the register's "To collect" and "To pay out" are out of view or cut short, as "₹4,24,4", until each table is scrolled sideways. They print whole.
- Signing out with changes that were never sent says "A change made by the previous account may or may not have been saved." Nothing had been.

### What was tried
All of it was on the built server, with the pages in Chromium.
- A sale of 400 lots and 30 buyers, with many ties and size ceilings, and the server killed before closing. Every winner and price matched a separate settlement, and the register added up. Its slip, statement and register were printed to A4.
- The tender form with odd figures, two tabs, two devices, a stale draft, a slow or lost connection, a server killed during lodging, and bidding that opens or closes under her. What stays on the device after leaving, signing out and closing, and another member signing in there.
- Offering a lot again by a double click, by a repeated request, by eight requests at once from two statements, and across a restart.
- Withdrawing, changing and striking a lot, and opening bidding, while the catalog changed under the dialog.
- Calls from a visitor and from the wrong role, inviting an address that has joined, closing times far ahead, and the catalog's search and sorting.

Not tried: other browsers, a real phone, and a damaged data folder.
