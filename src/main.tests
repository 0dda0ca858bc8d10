// How a scene begins. The scenes are in scenes/, and each runs the real main on a simulated
// network, disk and clock.
import server/scenarios { kill, send_sigterm }
import ./consoles { ask }
import ./lab { lab_rules, writes_of_six }

const flags: [Str] = ["--listen", "127.0.0.1:8090", "--rules", "rules.json"]

// A start's arguments also apply to later starts, until one is given others.
pub const plain_start: List<Text> = flags.map(flag => Text(flag))
pub const dropping_start: List<Text> = plain_start + ["--drop-values"]

// Runs a scene whose disk has these files, one of which is rules.json.
pub fn with_files(files: [(Str, [u8])], autostart: Bool = true, scene: fn()) {
  scenarios.run(main, autostart: autostart, settings: flags, files: files, scene)
}

pub fn with_rules(rules_json: [u8], autostart: Bool = true, scene: fn()) {
  with_files([("rules.json", rules_json)], autostart, scene)
}

// Runs a scene with a new store under lab.json.
pub fn with_server(scene: fn()) { with_rules(lab_rules, scene) }

// Runs a scene whose store is running, and shows the six for the fleet.
pub fn with_the_six(scene: fn()) {
  with_server(() => {
    for request in writes_of_six { expect ask("ann", request) == :accepted([]) }
    scene()
  })
}

// Runs a scene whose store showed the six, and was then stopped or killed.
pub fn with_the_six_saved(scene: fn()) {
  with_the_six(() => {
    if each(true, false) { kill() } else { send_sigterm() }
    scene()
  })
}
