// A work order as a page to print, with one sheet of paper for each chair.
import markup
import ./measure
import ./parts { Part, Slot }
import ./sheets { BuildSheet, Sheets, StrippingSheet }

const style: Html = embed "printout_style.html"

// The stripping sheets come first, since the builds need their parts. `unsafe_tags` are the frames
// that are unsafe now, some of which may have been found since the sheets were committed.
pub fn page(shipment: Str, number: Int, sheets: Sheets, unsafe_tags: Set<Text>) -> Html {
  title = "Shipment {shipment}, order {number}"
  strips = sheets.stripping_sheets.map(sheet => stripping_section(title, sheet, unsafe_tags))
  builds = sheets.build_sheets.map(sheet => {
    build_section(title, shipment, sheet, is_stopped: unsafe_tags.has(sheet.chair))
  })

  "<!doctype html><meta charset='utf-8'><title>{title}</title>{style}{strips}{builds}"
}

fn stripping_section(title: Str, sheet: StrippingSheet, unsafe_tags: Set<Text>) -> Html {
  warning: Html = if sheet.frame is :unsafe or unsafe_tags.has(sheet.chair) {
    "<p class='warning'>This frame is unsafe. Never rebuild it.</p>"
  } else {
    ""
  }

  lines = sheet.parts.map(removal => {
    line(removal.slot, removal.part, match removal.to {
      :shelf => "Put on the shelf"
      :chair(tag) if unsafe_tags.has(tag) => "Set aside: chair {tag} is stopped"
      :chair(tag) => "Give to chair {tag}"
    })
  })

  """
    <section><h1>Strip chair {sheet.chair}</h1><p>{title}<br><bdi>{sheet.model}</bdi></p>{warning}
    {checklist(sheet.discard.map(slot => discard_line(slot)) + lines)}</section>
    """
}

fn build_section(title: Str, shipment: Str, sheet: BuildSheet, is_stopped: Bool) -> Html {
  verb = if is_stopped { "Do not build" } else { "Build" }
  warning: Html = if is_stopped {
    "<p class='warning'>This frame is unsafe. Do not build it.</p>"
  } else {
    ""
  }

  removals = sheet.discard.map(slot => discard_line(slot))
    + sheet.shelve.map(own => line(own.slot, own.part, "Take off, and put on the shelf"))
  fittings = sheet.parts.map(pick => {
    line(pick.slot, pick.part, match pick.source {
      :own if pick.part.label == parts.label_of(shipment, sheet.chair, pick.slot) => "Keep"
      :own => "Move from the other side"
      :shelf => "Fit from the shelf"
      :donor(tag) => "Fit from chair {tag}"
    })
  })

  """
    <section><h1>{verb} chair {sheet.chair}</h1>
    <p>{title}<br>Width {measure.describe(sheet.width)}<br><bdi>{sheet.model}</bdi></p>{warning}
    {checklist(if is_stopped { removals } else { removals + fittings })}</section>
    """
}

fn checklist(lines: List<Html>) -> Html {
  "<table><tr><th></th><th>Place</th><th>What to do</th><th>Label</th><th>Part</th></tr>{lines}</table>"
}

fn line(slot: Slot, part: Part, action: Str) -> Html {
  row(slot, action, part.label, describe(part))
}

fn discard_line(slot: Slot) -> Html { row(slot, "Take off, and discard", "", "broken") }

fn row(slot: Slot, action: Str, label: Str, description: Str) -> Html {
  place = slot.name.replace("_", " ")
  "<tr><td>☐</td><td>{place}</td><td>{action}</td><td>{label}</td><td>{description}</td></tr>"
}

// The fitting comes last, so that one in Arabic doesn't reorder the rest.
fn describe(part: Part) -> Text {
  var words: List<Text> = [part.condition.name]
  if part.design.size is some(size) { words.push(measure.describe(size)) }
  if part.design.tire is some(tire) { words.push("{tire} tire") }
  words.push(part.design.fitting)
  words.join(", ")
}
