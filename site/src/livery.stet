// Each machine's name and paint, which the picture and the rescue list share.
import ./rules/earth { MachineId }

pub table Livery | title: Str | paint: u32 {
  mabel          | "Mabel"    | 0xf0502a
  gus            | "Gus"      | 0xffc21a
  dot            | "Dot"      | 0x2ab7e0
  otto           | "Otto"     | 0xc873e6
}

pub fn livery_of(id: MachineId) -> Livery { Livery.all[id] }

pub fn name_of(id: MachineId) -> Str { livery_of(id).title }
