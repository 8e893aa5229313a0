// The folder that holds a plan for each day, in a file that's named for its date.
import file_changes
import io
import json { Json }
import time
import ./amounts { Kw, Price }
import ./naming { has_distinct_names, repeated_name }
import ./plan { Plan }
import ./versions { OwnVersions }

pub data BadPlan { date: time.Date, reason: Text }

pub BadPlan is Shown {
  fn text(self) -> Text { "{plan_name(@date)} isn't a valid plan: {@reason}" }
}

pub data InUse {}

pub InUse is Shown {
  fn text(self) -> Text { "another dayplan has that folder open" }
}

pub data FileChanged {}

pub FileChanged is Shown {
  fn text(self) -> Text {
    "the day's file has changed since this copy last read or wrote it"
  }
}

// Creates the folder if it's new, and keeps other copies of the program out, since each would keep
// the other from saving.
pub fn lock_folder(folder: Path) -> io.Lock {
  io.make_folders(folder)
  io.lock("{folder}/", 0s) catch io.Error { reason: :busy, .. } { fail InUse {} }
}

pub fn instructions_name(date: time.Date) -> Text { "{date}-instructions.txt" }

fn plan_name(date: time.Date) -> Text { "{date}.json" }

fn plan_path(folder: Path, date: time.Date) -> Path { "{folder}/{plan_name(date)}" }

// Reads the plan that's to be edited, and so saved over. Returns none if that day has none yet.
pub fn load_plan(folder: Path, date: time.Date) -> Plan? {
  claim if succeeds and result is some(plan) {
    plan.date == date and has_distinct_names(plan.generators)
  }

  // A file that's there but can't be read, for whatever reason, is never taken for no plan.
  claim if succeeds and result is none {
    any io.list_names returned names { not names.has(plan_name(date)) }
  }

  saved = io.read(plan_path(folder, date)) catch io.Error(e) {
    // A broken link is missing too, but it's listed.
    if e.reason is :missing and not io.list_names(folder).has(plan_name(date)) { return none }
    fail e
  }

  OwnVersions.keep_only(date, saved)
  parse_plan(saved, date)
}

// A Plan's saved format takes a figure that's left out of its forecast for 0. These have no
// defaults, so reading a file as one fails at the first that's missing.
data FullForecast { forecast: List<Figures> }
data Figures { demand_kw: Kw, solar_kw: Kw, price: Price }

FullForecast is Json

fn decode_plan(saved: [u8]) -> Plan {
  plan = json.decode_saved<Plan>(saved)
  _ = json.decode<FullForecast>(saved)
  plan
}

fn read_plan(folder: Path, date: time.Date) -> Plan {
  parse_plan(io.read(plan_path(folder, date)), date)
}

fn parse_plan(saved: [u8], date: time.Date) -> Plan {
  plan = decode_plan(saved) catch e {
    fail BadPlan { date, reason: if e.path.is_empty() { e.reason } else { "{e.path} {e.reason}" } }
  }

  // A copy of another day's file would be saved over that day's.
  if plan.date != date { fail BadPlan { date, reason: "it's dated {plan.date}" } }
  if repeated_name(plan.generators) is some(name) {
    fail BadPlan { date, reason: "two generators are called {name}" }
  }

  plan
}

pub fn load_latest_before(folder: Path, date: time.Date) -> Plan? {
  claim if succeeds and result is some(plan) {
    plan.date < date and has_distinct_names(plan.generators)
  }

  claim if succeeds {
    any planned_dates returned dates { result?.date == latest_before(dates, date) }
  }

  read_plan(folder, try latest_before(planned_dates(folder), date))
}

pub fn load_first_after(folder: Path, date: time.Date) -> Plan? {
  claim if succeeds and result is some(plan) { plan.date > date }
  claim if succeeds {
    any planned_dates returned dates {
      every each in dates {
        if each > date { result is some(plan) and plan.date <= each }
      }
    }
  }

  read_plan(folder, try planned_dates(folder).filter(each => each > date).min())
}

fn planned_dates(folder: Path) -> List<time.Date> {
  io.list_names(folder).filter_map(name => time.Date.parse(try name.strip_suffix(".json")))
}

fn latest_before(dates: [time.Date], date: time.Date) -> time.Date? {
  claim (result is none) == every each in dates { each >= date }
  claim if result is some(latest) {
    dates.has(latest) and latest < date and every each in dates { each <= latest or each >= date }
  }

  dates.filter(each => each < date).max()
}

pub fn plan_text(plan: Plan) -> Text { json.pretty(json.encode(plan)) + "\n" }

// The folder's lock doesn't keep out an editor, or a copy of the program that came after the folder
// was replaced. So this fails with FileChanged if the file holds someone else's version.
pub fn save_plan(folder: Path, plan: Plan) {
  claim never uses files except [files.read, file_changes.Snapshot.replace_if_unchanged]
  claim before file_changes.Snapshot.replace_if_unchanged(replaced, _, _) {
    if replaced.bytes is some(found) {
      any OwnVersions.has(date, contents) returned true { date == plan.date and contents == found }
    }
  }

  path = plan_path(folder, plan.date)
  seen = file_changes.snapshot(path)
  if seen.bytes is some(found) and not OwnVersions.has(plan.date, found) { fail FileChanged {} }

  // A save that fails may still have replaced the file.
  contents = plan_text(plan).into_bytes()
  OwnVersions.add(plan.date, contents)
  seen.replace_if_unchanged(path, contents) catch io.Error { reason: :changed, .. } {
    fail FileChanged {}
  }

  OwnVersions.keep_only(plan.date, contents)
}

// Returns none if that day's haven't been exported.
pub fn load_instructions(folder: Path, date: time.Date) -> Text? {
  page = io.read("{folder}/{instructions_name(date)}") catch io.Error { reason: :missing, .. } {
    return none
  }

  page.utf8_lossy()
}

pub fn save_instructions(folder: Path, date: time.Date, page: Str) {
  io.save("{folder}/{instructions_name(date)}", page)
}
