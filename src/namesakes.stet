// Tells apart the members who have the same name in one register.
import unicode
import server/members { Members }
import ./account
import ./state { State }

// The email address of each member who shares a name with another in the sale's register, by id.
// That names every lot's grower and winner. Counting a losing bidder would give away that she bid.
pub fn addresses(db: State, roll: Members, sale_id: Str) -> Map<Text, Text> {
  growers = db.lots.all().under(sale_id).values().map(lot => copy lot.grower_id)
  winners = db.awards.all().under(sale_id).values().map(award => copy award.buyer_id)
  var ids_by_name = Map<Text, List<Text>>()
  for id in Set.of(growers + winners) {
    ids_by_name.get_or_insert(as_read(account.name_of(db, id)), []).push(id)
  }

  var found = Map<Text, Text>()
  for _, ids in ids_by_name {
    if ids.size == 1 { continue }
    for id in ids {
      found[id] = roll.get(id)?.name else panic("nobody who has joined is removed")
    }
  }

  found
}

// Case, spaces and what can't be seen don't tell two people apart.
fn as_read(name: Str) -> Text {
  var seen = ""
  for c in unicode.nfkd(name).chars {
    if not is_blank(c) { seen.push_char(c) }
  }

  unicode.name_key(seen)
}

// The last two are symbols that are drawn as nothing: an empty Braille cell, and the mark that's
// left where a picture was pasted.
fn is_blank(c: Char) -> Bool {
  c.is_space()
    or unicode.is_default_ignorable(c)
    or unicode.category(c) is :control | :format
    or c is '\u{2800}' | '\u{fffc}'
}

expect as_read(" JOSEPH  kurian") == as_read("Joseph\u{a0}Kurian")
expect as_read("Joseph Kurian") != as_read("Joseph Kurien")
