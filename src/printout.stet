// A work order as a page to print, with one sheet of paper for each chair.
import markup
import ./measure
import ./parts { Part, Slot }
import ./sheets { BuildSheet, Sheets, StrippingSheet }
import ./state { State }

const style: Html = embed "printout_style.html"
const failed_action: Str = "Failed: discard"

// The stripping sheets come first, since the builds need their parts. `state` says what has
// happened since the sheets were committed.
pub fn page(state: State, shipment: Str, number: Int, sheets: Sheets) -> Html {
  title = "Shipment {shipment}, order {number}"
  tags = sheets.build_sheets.map(sheet => sheet.chair)
    + sheets.stripping_sheets.map(sheet => sheet.chair)
  unsafe_tags = Set.of(tags.filter(tag => state.is_unsafe(shipment, tag)))
  strips = sheets.stripping_sheets.map(sheet => stripping_section(state, title, sheet, unsafe_tags))
  builds = sheets.build_sheets.map(sheet => {
    build_section(state, title, shipment, sheet, is_stopped: unsafe_tags.has(sheet.chair))
  })

  "<!doctype html><meta charset='utf-8'><title>{title}</title>{style}{strips}{builds}"
}

fn stripping_section(
  state: State,
  title: Str,
  sheet: StrippingSheet,
  unsafe_tags: Set<Text>,
) -> Html {
  warning: Html = if sheet.frame is :unsafe or unsafe_tags.has(sheet.chair) {
    "<p class='warning'>This frame is unsafe. Never rebuild it.</p>"
  } else {
    ""
  }

  lines = sheet.parts.map(removal => {
    line(removal.slot, removal.part, match removal.to {
      _ if state.failures.has(removal.part.label) => failed_action
      :shelf => "Put on the shelf"
      :chair(tag) if unsafe_tags.has(tag) => "Set aside: chair {tag} is stopped"
      :chair(tag) => "Give to chair {tag}"
    })
  })

  """
    <section><h1>Strip chair {sheet.chair}</h1><p>{title}<br><bdi>{sheet.model}</bdi></p>{warning}
    {checklist(sheet.discard.map(slot => discard_line(slot)) + lines)}</section>
    """
}

fn build_section(
  state: State,
  title: Str,
  shipment: Str,
  sheet: BuildSheet,
  is_stopped: Bool,
) -> Html {
  verb = if is_stopped { "Do not build" } else { "Build" }
  warning: Html = if is_stopped {
    "<p class='warning'>This frame is unsafe. Do not build it.</p>"
  } else {
    ""
  }

  removals = sheet.discard.map(slot => discard_line(slot)) + sheet.shelve.map(own => {
    has_failed = state.failures.has(own.part.label)
    action = if has_failed { "Take off, and discard" } else { "Take off, and put on the shelf" }
    line(own.slot, own.part, action)
  })

  failures = state.failures_in(shipment, sheet.chair)
    .map(failure => line(failure.slot, failure.part, failed_action))
  now = state.assembly_of(shipment, sheet)
  fittings = Slot.all.map(slot => {
    pick = now.pick_in(slot) else return row(slot, "Waiting for a part", "", "")
    line(slot, pick.part, match pick.source {
      :own if pick.part.label == parts.label_of(shipment, sheet.chair, slot) => "Keep"
      :own => "Move from the other side"
      :shelf => "Fit from the shelf"
      :donor(tag) => "Fit from chair {tag}"
    })
  })

  """
    <section><h1>{verb} chair {sheet.chair}</h1>
    <p>{title}<br>Width {measure.describe(sheet.width)}<br><bdi>{sheet.model}</bdi></p>{warning}
    {checklist(if is_stopped { removals } else { removals + failures + fittings })}</section>
    """
}

fn checklist(lines: List<Html>) -> Html {
  "<table><tr><th></th><th>Place</th><th>What to do</th><th>Label</th><th>Part</th></tr>{lines}</table>"
}

fn line(slot: Slot, part: Part, action: Str) -> Html {
  row(slot, action, part.label, describe(part))
}

fn discard_line(slot: Slot) -> Html { row(slot, "Take off, and discard", "", "broken") }

fn row(slot: Slot, action: Str, label: Str, description: Str) -> Html {
  place = slot.name.replace("_", " ")
  "<tr><td>☐</td><td>{place}</td><td>{action}</td><td>{label}</td><td>{description}</td></tr>"
}

// The fitting comes last, so that one in Arabic doesn't reorder the rest.
fn describe(part: Part) -> Text {
  var words: List<Text> = [part.condition.name]
  if part.design.size is some(size) { words.push(measure.describe(size)) }
  if part.design.tire is some(tire) { words.push("{tire} tire") }
  words.push(part.design.fitting)
  words.join(", ")
}
