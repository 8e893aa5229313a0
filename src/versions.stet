// What each day's file can hold, unless someone has changed it since this copy read or wrote it.
import time

// This is kept apart from the App, since the screen can take an event back, but not its save.
pub shared port OwnVersions = Versions { has, add, keep_only }

pub data Versions { by_date: Map<time.Date, List<List<u8>>> = Map() }

fn Versions.has(self, date: time.Date, contents: [u8]) -> Bool {
  @by_date.get(date) is some(versions) and versions.any(version => version == contents)
}

fn Versions.add(edit self, date: time.Date, take contents: List<u8>) {
  _ = @by_date.get_or_insert(date, []).push_unique(contents)
}

fn Versions.keep_only(edit self, date: time.Date, take contents: List<u8>) {
  @by_date[date] = [contents]
}
