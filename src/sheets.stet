// The paperwork for a plan: build sheets, stripping sheets and the changes to the shelf.
import codec
import json { Json }
import sha256
import ./measure { Millimeters }
import ./parts { Attached, Frame, Part, Slot }
import ./plan { Pick, Plan }

// `shelve` has the chair's own usable parts that come off, and `discard` the broken ones.
pub data BuildSheet {
  chair: Text,
  model: Text,
  width: Millimeters,
  parts: List<Pick>,
  shelve: List<Attached>,
  discard: List<Slot>,
}

pub type Destination = shelf | chair(Text)

pub data Removal { slot: Slot, part: Part, to: Destination }

pub data StrippingSheet {
  chair: Text,
  model: Text,
  frame: Frame,
  parts: List<Removal>,
  discard: List<Slot>,
}

pub data Sheets {
  build_sheets: List<BuildSheet>,
  stripping_sheets: List<StrippingSheet>,
  spares_used: List<Part>,
  spares_added: List<Part>,
}

pub Sheets is Json

pub fn sheets_for(plan: Plan) -> Sheets {
  // The sheets are for the plan's chairs and no others, and list the plan's parts.
  claim result.build_sheets.size == plan.builds.size
  claim every at, sheet in result.build_sheets {
    sheet.chair == plan.builds[at].chair.tag and sheet.parts == plan.builds[at].picks
  }

  claim result.stripping_sheets.size == plan.strips.size
  claim every at, sheet in result.stripping_sheets { sheet.chair == plan.strips[at].tag }

  var receivers = Map<Text, Text>()  // the chair that gets each part, by the part's label
  for build in plan.builds {
    for pick in build.picks { receivers[pick.part.label] = build.chair.tag }
  }

  build_sheets = plan.builds.map(build => BuildSheet {
    chair: build.chair.tag,
    model: build.chair.model,
    width: build.chair.width,
    parts: build.picks,
    shelve: build.chair.parts.filter(own => not receivers.has(own.part.label)),
    discard: build.chair.broken,
  })

  stripping_sheets = plan.strips.map(chair => StrippingSheet {
    chair: chair.tag,
    model: chair.model,
    frame: chair.frame,
    parts: chair.parts.map(own => {
      to: Destination = if receivers.get(own.part.label) is some(tag) {
        :chair(tag)
      } else {
        :shelf
      }

      Removal { slot: own.slot, part: own.part, to }
    }),
    discard: chair.broken,
  })

  var spares_used = List<Part>(), spares_added = List<Part>()
  for sheet in build_sheets {
    for pick in sheet.parts {
      if pick.source is :shelf { spares_used.push(pick.part) }
    }

    for own in sheet.shelve { spares_added.push(own.part) }
  }

  for sheet in stripping_sheets {
    for removal in sheet.parts {
      if removal.to is :shelf { spares_added.push(removal.part) }
    }
  }

  Sheets { build_sheets, stripping_sheets, spares_used, spares_added }
}

// Names exactly these sheets, so that a commit can say which plan was seen.
pub fn Sheets.version(self) -> Text { codec.hex(sha256.sha256(json.encode(self))[..12]) }
