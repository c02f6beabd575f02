# Notes

## Open questions about the spec
None.

## Rules that must always hold
These go by accounts, and by what the server has saved. README.md says what someone with a second account, the server's mail or its data can do, and what a damaged journal loses.

### Who may see and do what
Nobody joins by themselves. The secretary invites each member, who has one role at a time.

| | May do | May see |
|-|-|-|
| A visitor | Sign in | The rules of sale |
| Any member | Change their own password | Each sale's catalog, without growers or reserves, and its winning prices |
| A buyer | Lodge, change and withdraw her own form while bidding is open | Her own form and slip, and who grew the lots that she won |
| A grower | Enter, change and withdraw his own lots until bidding opens, and offer his unsold ones again | His own reserves, where he has offered a lot again, and who bought his lots |
| The secretary | Invite members, call a sale, order its catalog, strike a lot, and open and close bidding | Who grew each lot, how many forms are in, and afterward who won each lot |

### The auction
1. Nobody ever wins more weight, or owes more money, than the two total ceilings on her form, or more of a pod size than her ceiling for it.
2. A lot sells whole, to one buyer, once at most however often it's offered again, and never below its reserve. One that's offered again arrives with the weight, pod size, color and remarks that it had when it last went unsold.
3. Lots settle in catalog order. Each goes at the highest price that meets its reserve and still fits all of that buyer's ceilings, and she pays the price that she wrote. The reasons on her slip are true.
4. Of equal prices, the form that was lodged first wins. A form counts as lodged when it was last changed, even in a size ceiling. Lodging it again unchanged keeps its place, and withdrawing it gives that up.
5. A sale goes from entries to bidding to closed, and never back. Only the secretary moves it.
6. Once bidding opens, no lot, reserve or place in the catalog changes.
7. Only its buyer changes a form, and only while bidding is open. A late change is refused, and the earlier form stands.
8. Only its grower changes a lot or its reserve, or offers it again. The secretary can only move it or strike it.
9. Nobody bids on their own lot.
10. A closed sale's results, slips, register and printed statements never change, except that a register may gain addresses when the way that names are compared does.
11. Nobody runs a sale while she has a form or a lot in it: she can't amend its notice, move or strike its lots, or open or close its bidding.

### Secrets
12. Nobody but its buyer sees a form's prices or ceilings, or whether it has any size ceilings, or learns anything from them before closing. Closing shows the winning prices, and never a losing bid or a ceiling, even to the secretary.
13. Nobody but its grower sees a reserve, or is told that a lot was offered before.
14. After closing, a buyer or a grower learns just the winning prices and their own dealings. Neither ever sees another member's address.

### The saved rows
15. Every lot is in a sale, and has a reserve that's its grower's.
16. Every form is in a sale whose bidding has opened, and every award is of a lot in a closed sale.

### The sample
17. The sample is offered and loaded only while there's no sale, and no buyer or grower, whether joined, invited or disabled. That one change writes its members' lots and forms for them, so rules 5 to 9 begin after it. No other change is let off them.
18. A server that has loaded the sample is a trial for good, as the offer says beforehand, and nothing printed from it can pass for a real sale's paper. Every signed-in screen, and every sheet printed from one but an open dialog, says "Trial: nothing here binds anyone", also for sales that are called later.

### The tender form
19. A form is lodged only by its button, and never by a key in one of its fields.
20. The page never tells a buyer that changes aren't lodged, or are gone, while they still could be lodged. From her pressing the button until the page knows the outcome, the form and the list of sales say that it was sent and may still be lodged. She's told so if she tries to leave or sign out, and can't discard the changes or withdraw. That covers what was sent from any tab of the same browser since she signed in, also after a reload. If the page gives up on an answer, it says so until a later form stands, she lodges again, or a reload finds that it can't arrive.

## Other rules that a user would notice

### Running a sale
- Once a sale's announced closing time has come, by the server's clock, its bidding can't open until the time is amended. Otherwise the time is only a notice: the secretary may move it to any time that's still ahead, and forms are taken until she closes.
- A sale can be called off only while it has no lots, and bidding can't open on an empty catalog.
- If another secretary has just amended a sale's title or time, closing it or calling it off is refused once, so that she looks again.
- A sale holds up to 400 lots. A lot weighs up to 10,000 kg, and a price or a reserve is at most ₹1,00,000 a kilo. Kilos and rupees are whole.
- Lots are numbered by their place in the catalog, so numbers can change until bidding opens.
- Times are shown in the reader's own time zone.

### When a member's role changes
- A lodged form stands even if its buyer is then disabled or given another role. So does a grower's lot. In another role, she can withdraw her form but not change it, and he can change or withdraw his lots but not enter more, and has no "Offer again".
- A secretary with a form or a lot in a sale can still read its desk, which tells her why she can't run it. She can run it once she has withdrawn them. A change of role is never refused for this, so nobody else learns whether she has lodged.

### Searching the catalog
- The search finds a lot when every word typed is in its row as this member is shown it, in any order and whatever the case or accents. A word may be part of a longer one, a comma after it is ignored, and a column that she has hidden isn't searched.
- A number matches only a whole figure, with or without its commas. One that's followed by "kg" or "mm" matches only that weight or pod size, and never the remarks.

### Filling in a form
- Ceilings are for one sale, and a total that exactly meets a ceiling fits it.
- A size ceiling has the weight ceiling's range, and a blank is no limit. Size ceilings needn't add up to her weight ceiling, and she needn't have priced that size. A win uses room in its size, whatever its color.
- Narrowing the form only hides lots: they keep their numbers, their prices count and are lodged, and the form says how many priced lots are hidden. If a hidden lot's price stops the lodging, the form shows every lot again.
- She can write one price on the lots shown that have none, apart from her own, and is told how many it priced. An invalid price writes nothing, and says why. She can also clear the prices of the lots shown. Neither lodges anything. A lot counts as priced if anything is typed for it, even if that isn't a valid price.
- Enter moves through the ceilings and then the lots shown, passing over her own. In the price for many lots, it writes that price.
- The preview marks a lot "Over your ceiling" if it alone is beyond one of her ceilings, and "If there's room" if her earlier bids squeeze it out. It doesn't say what she'd win while a total ceiling is blank or any ceiling is invalid.
- On a phone, whether her form is lodged and what she'd win stay in sight, and don't cover the field that she's in.
- What she has typed but not lodged is kept on her device, so that a reload usually brings it back, with the prices of lots that were hidden. The narrowing isn't kept. Signing out erases it, and so does choosing to leave without it before it's sent, or seeing her part of the sale once it has closed. A reserve is never kept there.

### Offering a lot again
- The reserve that a grower confirms starts as the one on his statement, and the lot arrives with no bids. It's refused wherever entering a lot would be, and from then on is like his other lots there.
- He chooses from the sales that were taking lots when he pressed "Offer again". One is chosen for him only if it's the only one.
- While the lot is in a sale that hasn't closed, or once it has sold, his earlier statements name that sale in place of the button. Otherwise they name the last sale in which it went unsold. An offer from one of them is refused, and names that sale too. Neither the name nor the button is printed.
- A sale from which a lot was withdrawn or struck doesn't count as one in which it went unsold, so a correction that he made there is lost.

### Slips, statements and registers
- A slip shows how much of each size ceiling she used, and the room that a win left in its size. A skipped bid gives the room that was left in each ceiling that it didn't fit.
- A bid that was both outbid and over a ceiling is shown as outbid. One that was both over a ceiling and under the reserve is shown as skipped.
- Two members may share a name. Where two who appear in one register do, as growers or as winners, it gives each one's email address wherever it names them.
- At any width from 360 px up, and in print, every figure on one of these papers is whole, without scrolling sideways.
