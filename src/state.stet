// The stored data, and the rules that every change to it has to pass. There's one workshop, and
// everyone who is signed in may see all of it.
import server/saved_state { Tx }
import server/store
import ./choices { Choice }
import ./measure { Millimeters }
import ./parts { Chair, Part }

// The head mechanic's role. Volunteers have role 0.
pub const mechanic_role = 1

pub type Description = Text where it.char_count() <= 200

pub type ChairCount = Int where 1 <= it <= 1_000_000

pub data Shipment { description: Description, opened: Moment }

pub type State {
  pub shipments: store.Table<Text, Shipment> = store.Table(),       // by code
  pub chairs: store.Table<(Text, Text), Chair> = store.Table(),     // by shipment and tag
  pub spares: store.Table<Text, Part> = store.Table(),              // by label
  pub needs: store.Table<Millimeters, ChairCount> = store.Table(),  // chairs still wanted, by width
  pub choices: store.Table<(Text, Text), Choice> = store.Table(),   // by shipment and id
}

pub State is store.Tables

pub const database = saved_state.Database<State>.new()

pub State is saved_state.Stored {
  keeps_members = true

  fn rules(before: State, after: State, edit tx: Tx) {
    // A new table won't compile until it's listed here.
    State { shipments, chairs, spares, needs, choices } = after

    stays_unsafe = chairs.all_changes(before.chairs, (_, old_chair, new_chair) => {
      old_chair?.frame != :unsafe or new_chair?.frame == :unsafe
    })

    kept_stays_unsafe = tx.keeps_rule("a frame that's marked unsafe stays so", stays_unsafe)
    proved require kept_stays_unsafe

    // A volunteer can add shipments, chairs and spares, and correct an inspection.
    only_records = chairs.all_changes(before.chairs, (_, _, chair) => chair is not none)
      and spares.all_old_rows(before.spares, _ => false)
      and needs.all_changes(before.needs, (_, _, _) => false)
      and choices.all_changes(before.choices, (_, _, _) => false)
    tx.guard_rule("only the head mechanic decides", only_records or tx.role >= mechanic_role)

    // A request may go over these limits, and then gets 409 and the message.
    tx.guard_rule(
      "a shipment has at most 1,000 chairs",
      chairs.all_changes(before.chairs, ((code, _), _, _) => chairs.count_under(code) <= 1_000),
      message: "A shipment can have at most 1,000 chairs.",
    )

    tx.guard_rule(
      "there are at most 1,000 shipments",
      shipments.size() <= 1_000,
      message: "There are too many shipments.",
    )

    tx.guard_rule(
      "the shelf has at most 50,000 spares",
      spares.size() <= 50_000,
      message: "The shelf can have at most 50,000 spares.",
    )

    tx.guard_rule(
      "a shipment has at most 2,000 choices",
      choices.all_changes(before.choices, ((code, _), _, _) => choices.count_under(code) <= 2_000),
      message: "A shipment can have at most 2,000 choices.",
    )
  }
}
