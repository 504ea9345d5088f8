// What a plan is, and the rules that every plan obeys. The planner only proposes: nothing can be
// shown or committed until it has been made into a Plan here.
import ./parts { Chair, Design, Part, Slot }

// Where a part comes from. A donor is named by its tag.
pub type Source = own | shelf | donor(Text)

pub data Pick { slot: Slot, part: Part, source: Source }

// One chair to repair, with the parts that it will have.
pub type Build { pub readonly chair: Chair, pub readonly picks: List<Pick> }
  claim is_sound(@chair, @picks)

pub spec fn is_sound(chair: Chair, picks: [Pick]) -> Bool {
  // A frame marked unsafe is never rebuilt.
  chair.frame is not :unsafe
    // It has all its required parts, in compatible sizes.
    and every slot in Slot.all {
      any pick in picks { pick.slot == slot }
    }
    and every pick in picks { is_compatible(chair, pick.slot, pick.part.design) }
    // No slot or part is listed twice, and its wheels match on both sides.
    and every i in 0..picks.size {
      every j in 0..i { go_together(picks[i], picks[j]) }
    }
}

// This says again what `Chair.takes` decides, so that one slip can't change both.
pub spec fn is_compatible(chair: Chair, slot: Slot, design: Design) -> Bool {
  design.kind == slot.kind
    and any mount in chair.mounts { mount.slot == slot and mount.fitting == design.fitting }
    and match slot {
      :left_wheel | :right_wheel => takes_size(chair, :left_wheel, :right_wheel, design)
      :left_caster | :right_caster => takes_size(chair, :left_caster, :right_caster, design)
      :left_brake | :left_footrest | :left_armrest => design.side is some(:left)
      :right_brake | :right_footrest | :right_armrest => design.side is some(:right)
      :seat | :backrest => design.size is some(width) and width == chair.width
    }
}

spec fn takes_size(chair: Chair, left: Slot, right: Slot, design: Design) -> Bool {
  design.size is not none and any mount in chair.mounts {
    (mount.slot == left or mount.slot == right) and mount.size == design.size
  }
}

spec fn go_together(a: Pick, b: Pick) -> Bool {
  (first, second) = (a.part.design, b.part.design)
  is_pair = a.slot.kind == b.slot.kind and a.slot.kind is :wheel | :caster
  a.slot != b.slot
    and a.part.label != b.part.label
    and (not is_pair or (first.size == second.size and first.tire == second.tire))
}

pub fn Build.of(take chair: Chair, take picks: List<Pick>) -> Build? {
  claim (result is not none) == is_sound(old chair, old picks)
  claim if result is some(build) { build.chair == old chair and build.picks == old picks }

  if chair.frame is :unsafe { return none }
  if not Slot.all.all(slot => picks.any(pick => pick.slot == slot)) { return none }
  if not picks.all(pick => chair.takes(pick.slot, pick.part.design)) { return none }
  for i, pick in picks {
    for earlier in picks[..i] {
      if pick.slot == earlier.slot or pick.part.label == earlier.part.label { return none }
      is_pair = pick.slot.kind == earlier.slot.kind and pick.slot.kind.sizing is :diameter
      if is_pair and not pick.part.design.matches(earlier.part.design) { return none }
    }
  }

  Build { chair, picks }
}

// The chairs to repair and the chairs to take apart. Any others wait for a later plan.
pub type Plan { pub readonly builds: List<Build>, pub readonly strips: List<Chair> }
  claim keeps_the_rules(@builds, @strips)

spec fn keeps_the_rules(builds: [Build], strips: [Chair]) -> Bool {
  // No part goes into two chairs, and a chair that's repaired gives no part to another.
  share_nothing(builds)
    // A chair chosen for repair is never stripped.
    and every build in builds {
      every stripped in strips { stripped.tag != build.chair.tag }
    }
    // A part that's said to be on a chair is on it, and a donor is one of the chairs to strip.
    and every build in builds {
      every pick in build.picks { is_at_source(pick, build.chair, strips) }
    }
    // And the reverse: a part that's on one of these chairs isn't said to come from anywhere else.
    and names_every_source(builds, strips)
    // No chair is listed twice.
    and builds.all_distinct(build => build.chair.tag)
    and strips.all_distinct(stripped => stripped.tag)
}

spec fn share_nothing(builds: [Build]) -> Bool {
  every i in 0..builds.size {
    every j in 0..builds.size {
      if i != j {
        takes_nothing_from(builds[i], builds[j])
          and share_no_label(builds[i].chair, builds[j].chair)
      }
    }
  }
}

spec fn share_no_label(chair: Chair, other: Chair) -> Bool {
  every own in chair.parts {
    every theirs in other.parts { theirs.part.label != own.part.label }
  }
}

spec fn takes_nothing_from(build: Build, other: Build) -> Bool {
  every pick in build.picks {
    every theirs in other.picks { theirs.part.label != pick.part.label }
      and every theirs in other.chair.parts { theirs.part.label != pick.part.label }
  }
}

spec fn is_at_source(pick: Pick, chair: Chair, strips: [Chair]) -> Bool {
  match pick.source {
    :own => any attached in chair.parts { attached.part == pick.part }
    :donor(tag) => any donor in strips {
      donor.tag == tag and any attached in donor.parts { attached.part == pick.part }
    }
    :shelf => true  // A commit looks for it there.
  }
}

spec fn names_every_source(builds: [Build], strips: [Chair]) -> Bool {
  every build in builds {
    every pick in build.picks {
      names_source(pick, build.chair, :own)
        and every donor in strips { names_source(pick, donor, :donor(donor.tag)) }
    }
  }
}

spec fn names_source(pick: Pick, chair: Chair, source: Source) -> Bool {
  every own in chair.parts {
    if own.part.label == pick.part.label { pick.part == own.part and pick.source == source }
  }
}

// Whether the part with this label goes into one of the plan's chairs, or stays in one.
pub spec fn Plan.uses(self, label: Str) -> Bool {
  any build in @builds {
    any pick in build.picks { pick.part.label == label }
  }
}

pub spec fn Plan.takes_from_shelf(self, part: Part) -> Bool {
  any build in @builds {
    any pick in build.picks { pick.part == part and pick.source is :shelf }
  }
}

// Whether this is a usable part that the plan takes off a chair and doesn't use.
pub spec fn Plan.leaves_over(self, part: Part) -> Bool {
  not @uses(part.label)
    and (any build in @builds {
      any own in build.chair.parts { own.part == part }
    }
      or any donor in @strips {
        any own in donor.parts { own.part == part }
      })
}

// Returns none if these would break a rule.
pub fn Plan.of(take builds: List<Build>, take strips: List<Chair>) -> Plan? {
  claim (result is not none) == keeps_the_rules(old builds, old strips)
  claim if result is some(plan) { plan.builds == old builds and plan.strips == old strips }

  if not are_apart(builds) { return none }
  for build in builds {
    if strips.any(stripped => stripped.tag == build.chair.tag) { return none }
    if not build.picks.all(pick => is_found(pick, build.chair, strips)) { return none }
  }

  if not are_sources_named(builds, strips) { return none }
  if not are_distinct(builds.map(build => build.chair.tag)) { return none }
  if not are_distinct(strips.map(stripped => stripped.tag)) { return none }
  Plan { builds, strips }
}

fn are_apart(builds: [Build]) -> Bool {
  claim result == share_nothing(builds)

  var taken = Set<Text>()
  for done, build in builds {
    invariant share_nothing(builds[..done])
    invariant every label: Text {
      taken.has(label) == any i in 0..done { builds[i].holds(label) }
    }

    if build.picks.any(pick => taken.has(pick.part.label)) { return false }
    if build.chair.parts.any(own => taken.has(own.part.label)) { return false }
    build.add_labels(edit taken)
  }

  true
}

spec fn Build.holds(self, label: Str) -> Bool {
  any pick in @picks { pick.part.label == label }
    or any own in @chair.parts { own.part.label == label }
}

fn Build.add_labels(self, edit labels: Set<Text>) {
  claim every label: Text {
    labels.has(label) == ((old labels).has(label) or @holds(label))
  }

  for pick in @picks { labels.add(pick.part.label) }
  for own in @chair.parts { labels.add(own.part.label) }
}

fn is_found(pick: Pick, chair: Chair, strips: [Chair]) -> Bool {
  claim result == is_at_source(pick, chair, strips)

  match pick.source {
    :own => chair.has(pick.part)
    :donor(tag) => strips.any(donor => donor.tag == tag and donor.has(pick.part))
    :shelf => true
  }
}

fn are_sources_named(builds: [Build], strips: [Chair]) -> Bool {
  proved require share_nothing(builds)
  claim result == names_every_source(builds, strips)

  picks = picks_by_label(builds)
  builds.all(build => is_source_named(picks, build.chair, :own))
    and strips.all(donor => is_source_named(picks, donor, :donor(donor.tag)))
}

fn is_source_named(picks: Map<Text, Pick>, chair: Chair, source: Source) -> Bool {
  chair.parts.all(own => {
    pick = picks.get(own.part.label) else return true
    pick.part == own.part and pick.source == source
  })
}

fn picks_by_label(builds: [Build]) -> Map<Text, Pick> {
  proved require share_nothing(builds)
  claim every build in builds {
    every pick in build.picks { result.get(pick.part.label) == some(pick) }
  }

  claim every label: Text {
    if result.get(label) is some(found) {
      found.part.label == label and any build in builds { build.picks.has(found) }
    }
  }

  var picks = Map<Text, Pick>()
  for build in builds {
    for pick in build.picks { picks[pick.part.label] = pick }
  }

  picks
}

fn are_distinct(tags: [Text]) -> Bool {
  claim result == tags.all_distinct(tag => tag)

  var seen = Set<Text>()
  for tag in tags {
    if not seen.add(tag) { return false }
  }

  true
}
