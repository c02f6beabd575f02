// The published rules of sale, which anyone may read.
import ./layout { Lobby }
import ./stationery { Letterhead }
import ./wording

view RulesScreen() at "/rules" in Lobby {
  <title>"Rules of sale"</title>
  <nav class="screen-only"><a href="/">"← Go to the sales"</a></nav>
  <article class="paper">
    <Letterhead title="Rules of sale"/>
    <ol class="rules">
      <Rule name="Lots.">
        "Growers enter lots, each with a private reserve. When the secretary opens bidding, the lots, their reserves and their order are fixed."
      </Rule>
      <Rule name="Tenders.">
        "A buyer writes a price per kilo for as many lots as she likes, and sets one ceiling on total weight and one on total spending. She may change or withdraw her form until bidding closes."
      </Rule>
      <Rule name="Size ceilings.">
        "She may also set a weight ceiling for any pod size in the catalog. A win uses up room in both totals and in its own size, whatever its color. A size that she leaves blank has no limit of its own, and her size ceilings needn't add up to her weight ceiling. They're part of the form, so adding, changing or removing one changes the form."
      </Rule>
      <Rule name="Closing.">
        "Bidding ends when the secretary closes it. A later change is refused, and the earlier form stands."
      </Rule>
      <Rule name="Settling.">
        "Lots settle one at a time, in catalog order. Each goes whole to the highest price that meets its reserve and still fits all of that buyer's ceilings. She pays the price that she wrote."
      </Rule>
      <Rule name="Skipped bids.">
        "A bid that no longer fits is skipped, and her later bids still count. Only a win uses up room, and a total that exactly meets a ceiling fits it."
      </Rule>
      <Rule name="Ties.">{wording.tie_rule}</Rule>
      <Rule name="Impartiality.">
        "A secretary who has a form or a lot in a sale can't amend its notice, move or strike its lots, or open or close its bidding. Another secretary must. If she withdraws her form or her lots, while that's allowed, she can run the sale."
      </Rule>
      <Rule name="Secrecy.">
        "Only its buyer can read a form, and only its grower a reserve. After closing, members see the winning prices and their own dealings. The secretary also sees who won each lot."
      </Rule>
    </ol>
    <aside class="example">
      <h3>"An example"</h3>
      <p>
        "Asha wants at most 90 kg. She writes the best price for three lots, of 50, 60 and 40 kg. She wins the first, which leaves room for 40 kg. The second is too heavy for that, so it goes to the next best price. The third fits exactly, and is hers."
      </p>
    </aside>
    <aside class="example">
      <h3>"An example with size ceilings"</h3>
      <p>
        "Bina wants at most 250 kg, and no more than 100 kg of it in 8 mm. She writes the best price for three lots of 8 mm, of 60, 50 and 40 kg, and for 80 kg of 7 mm. She wins the first, which leaves room for 40 kg of 8 mm. The second is too heavy for that, though it fits her total, so it goes to the next best price. The third fits exactly, and is hers. So is the 7 mm, which has no ceiling of its own."
      </p>
    </aside>
  </article>
}

view Rule(name: Str, children: view()) { <li><strong>{name}</strong> " " children()</li> }
