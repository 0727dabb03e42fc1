// The room that all the kept jobs share. It makes new jobs give way before running ones have to.
import runtime
import settings
import system

// What a job counts as, apart from its input.
pub const bytes_per_job = 2_000

pub data Room { bytes: Int }

pub fn from_settings() -> Room {
  usual = runtime.read(:memory_limit).map(limit => limit / 4) else system.no_limit
  Room { bytes: settings.int("JOB_ROOM", min: 1) else usual }
}

pub fn bytes() -> Int { settings.Given<Room>.get().bytes }
