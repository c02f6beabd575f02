// The secretary's desk once a sale has closed: who takes each lot, and who pays and is paid.
import ../../share/totals { Total }
import ../../src/catalog { ListedLot }
import ../../src/desk { Account, Desk, Emails }
import ./figures { kilos, rupees }
import ./ledger { Ledger }
import ./stationery { StampedPaper }

pub view Register(sale_title: Str, closed_at: Moment, papers: Desk) {
  live sold = Total.of(papers.catalog.lots.map(lot => (lot.goods.kilos, lot.price)))

  <StampedPaper title="Register of awards" closed_at={closed_at}>
    view particulars() {
      <p class="muted">{sale_title}</p>
      <p class="headline">
        if @sold.lots == 0 { "No lot was sold." } else { "Sold {figures.total(@sold)}." }
      </p>
      <p class="muted">
        "Settled on {papers.form_count.with_noun("form", "forms")}. Losing bids, ceilings and reserves stay sealed."
      </p>
    }
    <Awards lots={papers.catalog.lots} emails={papers.emails}/>
    if @sold.lots > 0 {
      <div class="columns">
        <Accounts title="To collect" who="Buyer" accounts={papers.buyers}/>
        <Accounts title="To pay out" who="Grower" accounts={papers.growers}/>
      </div>
    }
  </StampedPaper>
}

view Awards(lots: List<ListedLot>, emails: List<Emails>) {
  live columns = [
    ledger.lot_column(),
    ledger.column("grower", "Grower"),
    ledger.column("buyer", "Buyer"),
    ledger.column("weight", "Weight", numeric: true),
    ledger.column("price", "A kilo", numeric: true),
    ledger.column("amount", "Amount", numeric: true),
  ]

  <Ledger label="Awards" ids={lots.map(lot => lot.id)} columns={@columns}>
    view cell(position, field) {
      lot = lots.get(position) else return
      match field {
        "lot" => <span class="lot-number">"{lot.number}"</span>
        "grower" => <Name name={lot.grower else ""} email={emails[position].grower}/>
        "buyer" => if lot.buyer is some(name) {
          <Name name={name} email={emails[position].buyer}/>
        } else {
          <span class="name muted">"Unsold"</span>
        }
        "weight" => "{kilos(lot.goods.kilos)}"
        "price" => "{lot.price.map(price => rupees(price)) else "–"}"
        else => "{lot.price.map(price => rupees(Int(lot.goods.kilos) * price)) else "–"}"
      }
    }
  </Ledger>
}

view Accounts(title: Str, who: Str, accounts: List<Account>) {
  live columns = [
    ledger.column("name", who),
    ledger.column("lots", "Lots", numeric: true),
    ledger.column("weight", "Weight", numeric: true),
    ledger.column("amount", "Amount", numeric: true),
  ]

  <div class="accounts">
    <h3>{title}</h3>
    <Ledger label={title} ids={accounts.map(account => account.id)} columns={@columns}>
      view cell(position, field) {
        account = accounts.get(position) else return
        match field {
          "name" => <Name name={account.name} email={account.email}/>
          "lots" => "{account.lots}"
          "weight" => "{kilos(account.kilos)}"
          else => <strong>{rupees(account.rupees)}</strong>
        }
      }
    </Ledger>
  </div>
}

view Name(name: Str, email: Text?) {
  <span class="name">
    {name}
    if email is some(address) { " " <small>{address}</small> }
  </span>
}
