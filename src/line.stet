// The railway: sections of single track from the mine to the port, with a passing siding between
// each section and the next.
import json { Json }

pub const max_sidings = 40
pub const max_margin_minutes = 120

pub type Name = Text
  where not it.is_blank() and it.char_count() <= 60, "must have 1 to 60 characters"

// A stored name may be from before this rule, so a request that refers to one takes a `Name`.
pub type NewName = Name where not it.has_controls(), "may not have a control character"

pub type Metres = Int where 1 <= it <= 20_000
pub type RunningMinutes = Int where 1 <= it <= 600
pub type PenaltyMinutes = Int where 0 <= it <= 120

// With no margin at all, two opposing trains could both run through a siding in the same minute.
pub type MarginMinutes = Int where 1 <= it <= max_margin_minutes

// How long each kind of train takes to run through a section without stopping.
pub data Section { loaded_minutes: RunningMinutes, empty_minutes: RunningMinutes }

pub data Siding { name: Name, length_m: Metres, is_on_forbidden_slope: Bool }

// Both lists begin at the mine, so siding n lies between sections n and n + 1.
pub data Line {
  sections: List<Section>,
  sidings: List<Siding>,
  margin_minutes: MarginMinutes,
  stop_penalty_minutes: PenaltyMinutes,
}
  where sidings.size <= max_sidings, "may have at most 40 sidings",
    sections.size == sidings.size + 1, "must have one more section than sidings",
    has_distinct_names(sidings), "must give each siding its own name, other than mine and port"

pub Line is Json

fn has_distinct_names(sidings: [Siding]) -> Bool {
  sidings.all(siding => {
    siding.name is not "mine" | "port" and sidings.count(other => other.name == siding.name) == 1
  })
}

// The places at the ends of the sections, so section n runs from place n to place n + 1.
pub fn Line.place_names(self) -> List<Text> {
  var names: List<Text> = ["mine"]
  for siding in @sidings { names.push(siding.name) }
  names.push("port")
  names
}

// A piece of the line that holds one booking at a time. They're numbered from the mine, so sections
// are even and sidings are odd.
pub type Track = Int

pub fn section_track(section: Int) -> Track { 2 * section }
pub fn siding_track(siding: Int) -> Track { 2 * siding + 1 }
pub fn is_siding(track: Track) -> Bool { track % 2 == 1 }
pub fn Line.track_count(self) -> Int { @sections.size + @sidings.size }
