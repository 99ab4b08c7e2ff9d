// A record as the browser keeps it.
import json { Json }
import ./rules/layout { SiteNumber }
import ./saved_job { beyond_counting }
import ./score { Figures, Targets }

pub const record_prefix = "record/"

// The targets are kept too, if they were known, since it would take minutes to find a full
// logbook's again.
pub data SavedRecord { site: SiteNumber, best: Figures, targets: Targets? }
SavedRecord is Json { is_saved = true }

// A browser has no lock for tabs to share. So each new record has a key of its own, and is never
// replaced by a different one. Whoever reads them takes the best.
pub fn SavedRecord.key(self) -> Text { "{record_prefix}{@site}/{@best.seconds}/{@best.tenths}" }

pub fn SavedRecord.text(self) -> Text { json.encode(self) }

pub fn read_record(text: Str) -> SavedRecord? {
  saved = try json.try_decode<SavedRecord>(text)
  if saved.site < beyond_counting { saved } else { none }
}

pub proof fn reads_back(saved: SavedRecord) {
  claim if saved.site < beyond_counting { read_record(saved.text()) == saved }
}
