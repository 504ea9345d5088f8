// The paperwork for a plan: build sheets, stripping sheets and the changes to the shelf.
import codec
import json { Json }
import sha256
import ./measure { Millimeters }
import ./parts { Attached, Chair, Frame, Part, Slot }
import ./plan { Build, Pick, Plan }

// `shelve` has the chair's own usable parts that come off, and `discard` the broken ones.
pub data BuildSheet {
  chair: Text,
  model: Text,
  width: Millimeters,
  parts: List<Pick>,
  shelve: List<Attached>,
  discard: List<Slot>,
}

pub type Destination = shelf | chair(Text)

pub data Removal { slot: Slot, part: Part, to: Destination }

pub data StrippingSheet {
  chair: Text,
  model: Text,
  frame: Frame,
  parts: List<Removal>,
  discard: List<Slot>,
}

pub data Sheets {
  build_sheets: List<BuildSheet>,
  stripping_sheets: List<StrippingSheet>,
  spares_used: List<Part>,
  spares_added: List<Part>,
}

pub Sheets is Json

// All that the paperwork for a plan has to say.
pub spec fn Sheets.are_for(self, plan: Plan) -> Bool {
  @build_sheets.size == plan.builds.size
    and every at, sheet in @build_sheets { sheet.is_for(plan.builds[at]) }
    and @stripping_sheets.size == plan.strips.size
    and every at, sheet in @stripping_sheets { sheet.is_for(plan.strips[at], plan) }
    and every part: Part { @spares_used.has(part) == plan.takes_from_shelf(part) }
    and every part: Part { @spares_added.has(part) == plan.leaves_over(part) }
    // Those two lists have one part for each line of the sheets that names the shelf.
    and @spares_used.size == lines_from_shelf(@build_sheets)
    and @spares_added.size
      == @build_sheets.sum(sheet => sheet.shelve.size) + lines_to_shelf(@stripping_sheets)
}

spec fn BuildSheet.is_for(self, build: Build) -> Bool {
  chair = build.chair
  (@chair, @model, @width, @discard) == (chair.tag, chair.model, chair.width, chair.broken)
    and @parts == build.picks
    and @shelve == chair.parts.filter(own => not build.picks.any(pick => pick.part == own.part))
}

spec fn StrippingSheet.is_for(self, chair: Chair, plan: Plan) -> Bool {
  (@chair, @model, @frame, @discard) == (chair.tag, chair.model, chair.frame, chair.broken)
    and @parts.size == chair.parts.size
    and every at, removal in @parts { removal.is_for(chair.parts[at], chair, plan) }
}

// A part is sent to a chair that expects it from this donor, or to the shelf if no chair uses it.
spec fn Removal.is_for(self, own: Attached, donor: Chair, plan: Plan) -> Bool {
  @slot == own.slot and @part == own.part and match @to {
    :shelf => not plan.uses(own.part.label)
    :chair(tag) => any build in plan.builds {
      build.chair.tag == tag
        and any pick in build.picks { pick.part == own.part and pick.source == :donor(donor.tag) }
    }
  }
}

spec fn lines_from_shelf(builds: [BuildSheet]) -> Int {
  builds.sum(sheet => sheet.parts.count(pick => pick.source is :shelf))
}

spec fn lines_to_shelf(strips: [StrippingSheet]) -> Int {
  strips.sum(sheet => sheet.parts.count(removal => removal.to is :shelf))
}

// Nobody is sent to a donor for a part that its stripping sheet doesn't give them.
pub proof fn donors_give_what_is_expected(sheets: Sheets, plan: Plan) {
  require sheets.are_for(plan)

  claim every sheet in sheets.build_sheets {
    every pick in sheet.parts {
      if pick.source is :donor(tag) {
        any donor in sheets.stripping_sheets {
          donor.chair == tag and any line in donor.parts {
            line.part == pick.part and line.to == :chair(sheet.chair)
          }
        }
      }
    }
  }
}

// Each part of the plan's chairs is on a build sheet or is added to the shelf, and never both.
pub proof fn no_part_is_lost(sheets: Sheets, plan: Plan, chair: Chair) {
  require sheets.are_for(plan)
  require plan.strips.has(chair) or any build in plan.builds { build.chair == chair }

  claim every own in chair.parts {
    sheets.spares_added.has(own.part) != any sheet in sheets.build_sheets {
      any pick in sheet.parts { pick.part == own.part }
    }
  }
}

pub fn sheets_for(plan: Plan) -> Sheets {
  claim result.are_for(plan)

  receivers = receivers_in(plan)
  build_sheets = plan.builds.map(build => BuildSheet.of(build))
  stripping_sheets = plan.strips.map(chair => StrippingSheet.of(chair, receivers))
  prove every at, sheet in stripping_sheets { sheet.is_for(plan.strips[at], plan) }
  spares_used = parts_from_shelf(build_sheets)
  spares_added = parts_replaced(build_sheets) + parts_salvaged(stripping_sheets)
  prove every part in spares_used { plan.takes_from_shelf(part) }
  prove every part: Part {
    if plan.takes_from_shelf(part) { spares_used.has(part) }
  }

  prove every part in spares_added { plan.leaves_over(part) }
  prove every part: Part {
    if plan.leaves_over(part) { spares_added.has(part) }
  }

  Sheets { build_sheets, stripping_sheets, spares_used, spares_added }
}

// The tag of the chair that gets each part, by the part's label.
fn receivers_in(plan: Plan) -> Map<Text, Text> {
  claim every build in plan.builds {
    every pick in build.picks { result.has(pick.part.label) }
  }

  claim every label: Text {
    if result.get(label) is some(tag) {
      any build in plan.builds {
        build.chair.tag == tag and any pick in build.picks { pick.part.label == label }
      }
    }
  }

  var receivers = Map<Text, Text>()
  for build in plan.builds {
    for pick in build.picks { receivers[pick.part.label] = build.chair.tag }
  }

  receivers
}

fn BuildSheet.of(build: Build) -> BuildSheet {
  claim result.is_for(build)

  BuildSheet {
    chair: build.chair.tag,
    model: build.chair.model,
    width: build.chair.width,
    parts: build.picks,
    shelve: build.chair.parts.filter(own => not build.picks.any(pick => pick.part == own.part)),
    discard: build.chair.broken,
  }
}

fn StrippingSheet.of(chair: Chair, receivers: Map<Text, Text>) -> StrippingSheet {
  StrippingSheet {
    chair: chair.tag,
    model: chair.model,
    frame: chair.frame,
    parts: chair.parts.map(own => {
      to: Destination = if receivers.get(own.part.label) is some(tag) {
        :chair(tag)
      } else {
        :shelf
      }

      Removal { slot: own.slot, part: own.part, to }
    }),
    discard: chair.broken,
  }
}

fn parts_from_shelf(builds: [BuildSheet]) -> List<Part> {
  claim result.size == lines_from_shelf(builds)
  claim every part: Part {
    result.has(part) == any sheet in builds {
      any pick in sheet.parts { pick.part == part and pick.source is :shelf }
    }
  }

  var parts = List<Part>()
  for sheet in builds {
    for pick in sheet.parts {
      if pick.source is :shelf { parts.push(pick.part) }
    }
  }

  parts
}

fn parts_replaced(builds: [BuildSheet]) -> List<Part> {
  claim result.size == builds.sum(sheet => sheet.shelve.size)
  claim every part: Part {
    result.has(part) == any sheet in builds {
      any own in sheet.shelve { own.part == part }
    }
  }

  var parts = List<Part>()
  for sheet in builds {
    for own in sheet.shelve { parts.push(own.part) }
  }

  parts
}

fn parts_salvaged(strips: [StrippingSheet]) -> List<Part> {
  claim result.size == lines_to_shelf(strips)
  claim every part: Part {
    result.has(part) == any sheet in strips {
      any removal in sheet.parts { removal.part == part and removal.to is :shelf }
    }
  }

  var parts = List<Part>()
  for sheet in strips {
    for removal in sheet.parts {
      if removal.to is :shelf { parts.push(removal.part) }
    }
  }

  parts
}

// Names exactly these sheets, so that a commit can say which plan was seen.
pub fn Sheets.version(self) -> Text { codec.hex(sha256.sha256(json.encode(self))[..12]) }
