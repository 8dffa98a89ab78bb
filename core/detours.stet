// Finds the detours in a working sequence: steps that only spoil things and then put them right.
//
// A detour may begin with several steps that have nothing to do with each other, so this starts
// from its last step and works back. Whatever that step put right must never have been spoiled, so
// the steps that spoiled it go too, along with those that then couldn't run.

import bitset { BitSet }
import ./numbered { NumberedPlan, opposite }

// A step is known here by its place in the sequence.
type Setting { place: Size, condition: Size }

// A pass from the end of a sequence to its start.
type Pass {
  plan: read NumberedPlan,
  sequence: [Size],
  // For each fact, the steps that give it a value, in order.
  settings: Map<Size, List<Setting>>,
  // For each step, those that need a condition which it brought about.
  users: Map<Size, List<Size>>,
  // What has to hold where the pass has got to, for the rest of the sequence to work.
  wanted: BitSet,
  left_out: BitSet = BitSet.new(),
}
  claim @plan.is_well_formed(), @plan.are_steps(@sequence), covers(@settings, @plan, @sequence)

// Whether each fact that a step sets is listed, and no place is beyond the sequence.
spec fn covers(settings: Map<Size, List<Setting>>, plan: NumberedPlan, sequence: [Size]) -> Bool {
  (every index in sequence {
    plan.steps.get(index) is some(step) and every n in step.makes { settings.has(n / 2) }
  })
    and every _, listed in settings {
      every setting in listed { setting.place < sequence.size }
    }
}

// Returns steps that a working sequence can do without. It finds some if any run of the steps can
// be left out. Neither is proved, so the caller checks that the rest still work.
pub fn steps_in(plan: NumberedPlan, sequence: [Size]) -> BitSet {
  proved require plan.is_well_formed(), plan.are_steps(sequence)
  claim never panics

  var pass = Pass {
    plan,
    sequence,
    settings: settings_in(plan, sequence),
    users: users_in(plan, sequence),
    wanted: BitSet.of(plan.goal),
  }

  for place, index in reverse sequence {
    invariant every part: Size {
      if pass.left_out.has(part) { part < sequence.size }
    }

    if pass.left_out.has(place) { continue }
    if pass.detour_ending_at(place) is some(detour) {
      for part in detour { pass.left_out.add(part) }
    } else {
      for condition in plan.steps[index].makes { pass.wanted.remove(condition) }
      for condition in plan.steps[index].needs { pass.wanted.add(condition) }
    }
  }

  BitSet.of(pass.left_out.list().map(place => sequence[place]))
}

fn settings_in(plan: NumberedPlan, sequence: [Size]) -> Map<Size, List<Setting>> {
  proved require plan.are_steps(sequence)
  claim covers(result, plan, sequence)

  var settings = Map<Size, List<Setting>>()
  for place, index in sequence {
    for condition in plan.steps[index].makes {
      settings.get_or_insert(condition / 2, []).push(Setting { place, condition })
    }
  }

  settings
}

fn users_in(plan: NumberedPlan, sequence: [Size]) -> Map<Size, List<Size>> {
  proved require plan.is_well_formed(), plan.are_steps(sequence)
  claim never panics

  var users = Map<Size, List<Size>>(), holds = copy plan.start, origins = Map<Size, Size>()
  for place, index in sequence {
    for condition in plan.steps[index].needs {
      if origins.get(condition) is some(origin) { users.get_or_insert(origin, []).push(place) }
    }

    for condition in plan.steps[index].makes {
      if not holds[condition] { origins[condition] = place }
      holds[condition] = true
      holds[opposite(condition)] = false
    }
  }

  users
}

// The step at `last` and the earlier ones that have to go with it, or none if they can't go.
fn Pass.detour_ending_at(self, last: Size) -> Set<Size>? {
  proved require last < @sequence.size
  claim if result is some(found) {
    every place in found { place < @sequence.size }
  }

  claim never panics

  // For each wanted condition, how many of its fact's settings haven't been ruled out. Going on
  // from there keeps the work in proportion to the detour.
  var detour = Set.of([last]), counts = Map<Size, Size>()
  for done in 0..=last {
    invariant every place in detour { place < @sequence.size }
    invariant every condition, count in counts {
      @settings.get(condition / 2) is some(listed) and count <= listed.size
    }

    if done >= detour.size { break }
    place = detour.key_at(done)
    step = @plan.steps[@sequence[place]]
    if step.must_keep { return none }
    if @users.get(place) is some(users) {
      detour.extend(users.filter(user => user < last and not @left_out.has(user)))
    }

    for condition in step.makes {
      invariant every part in detour { part < @sequence.size }
      invariant every other, count in counts {
        @settings.get(other / 2) is some(listed) and count <= listed.size
      }

      if not @wanted.has(condition) { continue }
      settings = @settings[condition / 2]
      count = counts.get(condition) else settings.partition_point(setting => setting.place < last)
      counts[condition] = try @fall_back(condition, settings[..count], edit detour)
    }
  }

  detour
}

// Goes back to the last step that makes a condition and is staying, or else to the start, and adds
// each step since then to the detour. Returns how many settings that leaves, or none if the
// condition can't be had.
fn Pass.fall_back(self, condition: Size, settings: [Setting], edit detour: Set<Size>) -> Size? {
  proved require condition < @plan.start.size
  claim if result is some(count) { count <= settings.size }
  claim every place in detour {
    (old detour).has(place) or any setting in settings { setting.place == place }
  }

  for at, setting in reverse settings {
    if @left_out.has(setting.place) or detour.has(setting.place) { continue }
    if setting.condition == condition { return at + 1 }
    detour.add(setting.place)
  }

  if @plan.start[condition] { 0 } else { none }
}
