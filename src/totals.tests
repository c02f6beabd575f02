// The lots, kilos and rupees that each paper adds up, and the list of past sales.
import test_tabs { css }
import server/scenarios { TestClient }
import ./main { play }
import ./helpers/auction { bid, close_sale, open_sale, open_sale_of }
import ./helpers/sample_sales { Sample, fresh_sample }
import ./helpers/users { buyer, signed_in }

with scenarios
with test_tabs

fn headline(member: TestClient, sale: Str, part: Str) -> List<Text> {
  member.open_tab("/sales/{sale}/{part}").texts(css(".headline"))
}

// The lots sold, their weight and their average price, in its row under "Past sales".
fn past_sale(member: TestClient, title: Str) -> List<Text> {
  cells = member.open_tab("/").texts(css("tbody td"))
  row = cells.find(Text(title)) else panic("it isn't listed")
  cells[row + 2..row + 5].map(cell => copy cell)
}

test "Second picking adds up on the register, a statement, a slip and the list of past sales" {
  play(() => {
    Sample { office, second, .. } = fresh_sample()
    close_sale(office, second)
    expect headline(office, second, "desk") == ["Sold 9 lots, 675 kg for ₹14,77,440."]
    expect past_sale(office, "Second picking") == ["9 of 10", "675 kg", "₹2,189"]
    expect headline(signed_in("murugan@sample.example"), second, "lots")
      == ["You sold 2 lots, 260 kg for ₹5,22,100."]
    expect headline(signed_in("senthil@sample.example"), second, "tender")
      == ["You won 3 lots, 304 kg for ₹5,58,220."]
  })
}

test "half a rupee in an average is rounded up" {
  play(() => {
    sale = open_sale_of([50, 50])
    bid(buyer("asha"), sale.id, 100, 900_000, [2_000, 2_001])
    close_sale(sale.office, sale.id)
    expect past_sale(sale.office, "March sale") == ["2 of 2", "100 kg", "₹2,001"]
  })
}

test "a sale that closes with no form has nothing to add up" {
  play(() => {
    Sample { office, lakshmi, third, .. } = fresh_sample()
    open_sale(office, third)
    close_sale(office, third)
    register = office.open_tab("/sales/{third}/desk")
    expect register.is_visible("No lot was sold.")
    expect register.has_text(css(".particulars"), "Settled on 0 forms.")
    expect not register.is_visible("To collect") and not register.is_visible("To pay out")

    statement = signed_in("thomas@sample.example").open_tab("/sales/{third}/lots")
    expect statement.is_visible("None of your lots sold.")
    expect statement.texts(css(".again")) == ["Offer again", "Offer again"]
    expect lakshmi.open_tab("/sales/{third}/lots").is_visible("You had no lots in this sale.")
    expect past_sale(office, "Third picking") == ["0 of 4", "0 kg", "–"]
  })
}
