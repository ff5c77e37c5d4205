// How a species grows: its seeds germinate in trays on the benches, the seedlings grow on there,
// and they are then moved into bags, where they mature.
import json { Json }
import sql { Row }

pub type StageDays = Int where 1 <= it <= 1095

// How long each stage takes. One starts when the one before it ends.
pub data Days is Json { germination: StageDays, trays: StageDays, bags: StageDays }

pub Days is Row {
  germination as "germination_days"
  trays as "tray_days"
  bags as "bag_days"
}

// From sowing to bagging.
pub fn Days.on_benches(self) -> Size { @germination + @trays }
pub fn Days.to_mature(self) -> Size { @germination + @trays + @bags }

pub type Percent = Int where 1 <= it <= 100

// The forester's estimate of how many get through each stage, until the records say better.
pub data Estimates is Json { germination: Percent, trays: Percent, bags: Percent }

pub Estimates is Row {
  germination as "germination_percent"
  trays as "tray_percent"
  bags as "bag_percent"
}

pub type SeedsPerTray = Int where 1 <= it <= 100_000
