// The routes by which the head mechanic pins and rejects. A choice is refused if it could never be
// met. One that clashes with another, or lacks parts, is kept, and the plan shows that it isn't
// met.
import error
import json { Json }
import server/http { Created, Reply, Request, Response, Staff }
import server/verbs { Verbs }
import ./choices { Choice, OfChair, OfPart, Placement }
import ./parts { Chair, Part }
import ./shipments
import ./state { database, State }

pub fn add_routes(edit router: http.Router<Text>) {
  // allow(mass-assignment): the mechanic sets every field of a choice, and `checked` rebuilds it
  router.write("POST /shipments/:code/choices", add)
  router.write("DELETE /shipments/:code/choices/:id", withdraw)
}

data ChoiceView is Json { id: Text, choice: Choice }

fn add(mechanic: Staff<Text>, request: Request, code: Str, sent: Choice) -> Response {
  database.write(request, mechanic, (state, tx) => {
    shipment = shipments.find(state, code)
    choice = checked(state, shipment, sent)
    for ((_, id), earlier) in state.choices.all().under(shipment).to_list() {
      if earlier == choice { return http.json_of(200, ChoiceView { id, choice }) }
    }

    id = tx.new_id()
    state.choices.insert((shipment, id), choice)
    Created(ChoiceView { id, choice }).respond()
  })
}

fn withdraw(mechanic: Staff<Text>, request: Request, code: Str, id: Str) -> Response {
  database.write(request, mechanic, (state, _) => {
    key: (Text, Text) = (shipments.find(state, code), id)
    if not state.choices.has(key) { fail error.not_found("There's no such choice.") }
    state.choices.remove(key)
    http.empty(204)
  })
}

// Returns the choice with its tags and labels as they're stored.
fn checked(state: State, shipment: Str, sent: Choice) -> Choice {
  match sent {
    :pin_repair(it) =>
      :pin_repair(OfChair { chair: find_safe_chair(state, shipment, it.chair).tag })
    :reject_repair(it) =>
      :reject_repair(OfChair { chair: find_chair(state, shipment, it.chair).tag })
    :pin_strip(it) => :pin_strip(OfChair { chair: find_chair(state, shipment, it.chair).tag })
    :reject_strip(it) => :reject_strip(OfChair { chair: find_chair(state, shipment, it.chair).tag })
    :reject_part(it) => :reject_part(OfPart { part: find_part(state, shipment, it.part).label })
    :pin_part(it) => {
      chair = find_safe_chair(state, shipment, it.chair)
      part = find_part(state, shipment, it.part)
      if not chair.takes(it.slot, part.design) {
        fail error.conflict("That part doesn't fit there.", code: "does_not_fit")
      }

      :pin_part(Placement { part: part.label, chair: chair.tag, slot: it.slot })
    }
  }
}

fn find_chair(state: State, shipment: Str, typed: Str) -> Chair {
  found = parts.read_code(typed).map(tag => state.waiting_chair(shipment, tag)) else none
  error.check_field("chair", found, "isn't a chair that's waiting in this shipment")
}

fn find_safe_chair(state: State, shipment: Str, typed: Str) -> Chair {
  chair = find_chair(state, shipment, typed)
  if chair.frame is :unsafe {
    fail error.conflict("A frame that's marked unsafe is never rebuilt.", code: "unsafe_frame")
  }

  chair
}

fn find_part(state: State, shipment: Str, typed: Str) -> Part {
  label = parts.read_label(typed)
  found = state.spares.get(label) else part_on_chair(state, shipment, label)
  error.check_field("part", found, "isn't a usable part on the shelf or in this shipment")
}

fn part_on_chair(state: State, shipment: Str, label: Str) -> Part? {
  chair = try state.waiting_chair(shipment, try parts.tag_in(label))
  (try chair.parts.first_where(own => own.part.label == label)).part
}
