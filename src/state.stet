// What the server saves, and the rules that every change to it has to follow.
import server/members
import server/saved_state
import server/store
import ./roles { Role }

// A form shows the message that follows each `where`.
pub type UserName = Text
  where not it.is_blank() and it.char_count() <= 100, "Enter a name of up to 100 characters."

pub type Title = Text
  where not it.is_blank() and it.char_count() <= 80, "Enter a title of up to 80 characters."

// What the secretary announces. Nothing happens by itself at `closes_at`: she closes the bidding.
pub data Notice { title: Title, closes_at: Moment }

pub type Stage = entries | bidding | closed(at: Moment)

pub data Sale { notice: Notice, stage: Stage = :entries }

pub type State {
  // By user id. Members are shown these, and not each other's email addresses.
  pub names: store.Table<Text, UserName> = store.Table(),
  pub sales: store.Table<Text, Sale> = store.Table(),  // by id, which puts the oldest first
}

pub State is store.Tables

pub const database = saved_state.Database<State>.new()

// Users sign in with an email address that they've shown is theirs. Their session is in a cookie.
pub const store_options: saved_state.Options = saved_state.Options {
  members: members.Options {
    token_transport: :cookie,
    names: :confirmed_emails,
    top_role: Role.secretary.rank(),  // so that a secretary who leaves can be removed by the next
  },
}

pub State is saved_state.Stored {
  keeps_members = true
  keeps_jobs = true
  staff_role = Role.secretary.rank()

  // This runs after every change, whatever made it. If a rule is broken, nothing is saved.
  fn rules(before: State, after: State, edit tx: saved_state.Tx) {
    State { names, sales } = after
    is_secretary = tx.role >= Role.secretary.rank()

    only_own_name = names.all_changes(before.names, (member_id, _, _) => member_id == tx.user_id)
    tx.guard_rule("only the secretary names someone else", only_own_name or is_secretary)

    by_secretary = sales.all_changes(before.sales, (_, _, _) => is_secretary)
    kept_by_secretary = tx.keeps_rule("only the secretary runs a sale", by_secretary)
    proved require kept_by_secretary
  }
}
