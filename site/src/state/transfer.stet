// Brings files in and sends them out.
import browser
import json
import widgets/toasts
import ../rules/cargo_csv
import ../rules/manifest
import ../rules/plan_file { PlanFile }
import ../rules/reweighing
import ../rules/weights_csv
import ../wording
import ./document
import ./timeline

pub fn save_plan() {
  Files.download(File([json.encode(PlanFile.of(document.plan))], "stowage-plan.json"))
}

pub action open_plan(file: File) {
  queue if running

  text = await Files.read_text(file)
  opened = plan_file.parse(text else "")?.plan()
    else return toasts.show("That file isn't a plan, or it breaks the stowage rules.", kind: :error)

  document.change(opened)
  timeline.show_first_open_call()
  toasts.show("Opened the plan. Undo brings back the one that you had.", kind: :success)
}

pub fn export_cargo() {
  Files.download(File([cargo_csv.write(document.ports, document.plan.cargo())], "cargo.csv"))
}

// Adds all of a file's containers, or none of them.
pub action import_cargo(file: File) {
  queue if running

  text = await Files.read_text(file) else return refuse_import(wording.unusable(:not_text))
  cargo = cargo_csv.parse(document.ports, text) catch found {
    return refuse_import(wording.unusable(found))
  }

  if cargo.is_empty() { return refuse_import(wording.unusable(:no_containers)) }
  loaded = manifest.added(document.plan, cargo) catch flaw {
    return refuse_import(wording.flaw(document.ports, flaw))
  }

  document.change(loaded)
  toasts.show("Added {wording.containers(cargo.size)} to the quay.", kind: :success)
}

fn refuse_import(reason: Str) {
  toasts.show("Nothing was imported. {reason}", kind: :error, duration: 15s)
}

// Takes all of a file's weights, or none of them.
pub action update_weights(file: File) {
  queue if running

  text = await Files.read_text(file) else return refuse_weights(wording.unusable(:not_text))
  listed = weights_csv.parse(document.plan.cargo(), text) catch found {
    return refuse_weights(wording.unusable(found))
  }

  done = reweighing.reweighed(document.plan, listed.weights) catch refused {
    return refuse_weights(wording.already_sailed(document.plan, refused.cargo))
  }

  notice = wording.reweighed(document.plan, done, listed.skipped)
  document.change(done.refit.plan)
  toasts.show(
    notice,
    kind: if done.refit.evicted.is_empty() { :success } else { :warning },
    duration: 15s,
  )
}

fn refuse_weights(reason: Str) {
  toasts.show("No weights were changed. {reason}", kind: :error, duration: 15s)
}
