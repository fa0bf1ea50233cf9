// The checklist that a first watch starts with. It's an example, and not any agency's procedure.
import ./duty { Duty, Hours, Kind, Tolerance }
import ./flood { Level, Levels }
import ./forecast { Anchor }
import ./units { Rise }

pub fn standard_duties() -> List<Duty> {
  var duties: List<Duty> = [
    due("Call in the storm roster", :task, 57, :wind),
    due("Brief emergency managers", briefing(0.30, 4), 51, :wind),
    due("Brief the harbor master", briefing(0.75, 12), 45, :wind),
    due("Recall field crews", :task, 4, :wind),
    due("Run the surge model ensemble", :task, 46, :water),
    due("Brief barrier and pump crews", briefing(0.20, 2), 42, :water),
    due("Confirm the flood gates are shut", :task, 10, :water),
    due("Start ten-minute gauge readings", :task, 3, :water),
    due("Brief hospitals and care homes", briefing(0.50, 6), 28, :daylight),
    due("Set out portable tide gauges", :task, 8, :daylight),
    due("Shutter the station", :task, 3, :daylight),
  ]

  bulletin_leads: List<Hours> = [54, 48, 42, 36, 30, 24, 12]
  for i, lead in bulletin_leads {
    duties.push(due("Public bulletin {i + 1}", :bulletin("Public"), lead, :wind))
  }

  duties.push(Duty { ..due("Close the coast road", :task, 40, :water), needs: "moderate" })
  duties.push(Duty { ..due("Advise evacuation", :task, 31, :wind), needs: "major" })
  duties
}

pub fn made_up_levels() -> Levels {
  Map.of_pairs([
    ("minor", Level { name: "Minor", height: 2.50 }),
    ("moderate", Level { name: "Moderate", height: 3.50 }),
    ("major", Level { name: "Major", height: 4.30 }),
  ])
}

fn due(title: Str, take kind: Kind, hours_before: Hours, anchor: Anchor) -> Duty {
  Duty { title, kind, anchor, hours_before }
}

fn briefing(height: Rise, hours: Hours) -> Kind { :briefing(Tolerance { height, hours }) }
