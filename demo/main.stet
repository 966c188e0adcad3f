// Rehearses flying a lighting truss to 3 m on three unequal hoists, on a day when much goes wrong.

import hoists { Hoist, Move, Report, Rig, meter, mm }
import hoists/rehearsal { Rehearsal }

const end_hoist = Hoist {
  top_speed: 260 * mm,
  nanometers_per_count: 50_000,
  min_load: 200,
  max_load: 5000,
  max_load_shift: 400,
}

const center_hoist = Hoist {
  top_speed: 130 * mm,
  nanometers_per_count: 12_500,
  min_load: 400,
  max_load: 10_000,
  max_load_shift: 800,
}

const truss = Rig {
  hoists: [end_hoist, center_hoist, end_hoist],
  lowest_target: 0,
  highest_target: 12 * meter,
}

fn main() {
  var stage = Rehearsal(truss, [2800, 6500, 3100], height: meter)

  Console.print("Hoist 2's brake is sticky.")
  stage.machines[2].brake_open_ms = 900
  stage.go(3 * meter, 200 * mm)
  watch(edit stage, 1m)

  Console.print("\nThe brake is mended, and the operator presses Go.")
  stage.machines[2].brake_open_ms = 150
  ticket = stage.group.ticket() else panic("the group has parked")
  cue = Move { ticket, target: 3 * meter, speed: 200 * mm }
  stage.group.start(cue)
  watch(edit stage, 5s)

  Console.print("\nHoist 0 weakens.")
  stage.machines[0].top_speed = 60 * mm
  watch(edit stage, 5s)

  Console.print("\nThe truss snags a curtain.")
  stage.machines[2].weight += 700
  watch(edit stage, 1m)

  Console.print("\nThe curtain is freed, hoist 0 recovers, and the desk repeats its last command.")
  stage.machines[2].weight -= 700
  stage.machines[0].top_speed = end_hoist.top_speed
  stage.group.start(cue) catch refusal { Console.print("  refused: {refusal}") }

  Console.print("\nThe operator presses Go.")
  stage.go(3 * meter, 200 * mm)
  watch(edit stage, 1m)
}

// Runs until the group parks or the time is up. It prints each new phase, and a line every 2 s.
fn watch(edit stage: Rehearsal, time: Duration) {
  end = stage.elapsed + time
  var next_line = stage.elapsed + 2s
  while stage.elapsed < end and stage.group.phase is not :parked {
    before = stage.group.phase
    report = stage.tick()
    if report.phase != before or stage.elapsed >= next_line {
      Console.print(
        "{stage.elapsed.float_seconds().to_fixed(2).pad_start(7)} s  {describe(report)}"
      )
      next_line = stage.elapsed + 2s
    }
  }
}

fn describe(report: Report) -> Text {
  var line = "{report.phase}".pad_end(9) + "{report.percent}%".pad_start(5)
  line.add(
    "  at {in_mm(report.lowest, 6)} mm, {in_mm(report.highest - report.lowest, 3)} off level"
  )
  if report.phase is :moving { line.add(", {in_mm(report.velocity, 5)} mm/s") }
  if report.slowed_by is some(hoist) { line.add(", slowed by hoist {hoist}") }
  if report.phase is :stopping and report.cause is some(cause) { line.add(": {cause}") }
  line
}

fn in_mm(micrometers: Int, width: Size) -> Text {
  (F64(micrometers) / F64(mm)).to_fixed(1).pad_start(width)
}
