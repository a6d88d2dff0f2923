// The choices that are made in Save, which the browser keeps.
import json { Json }
import ./brush { Brush }
import ./width { Unit, Width }

// `has_details` says whether the outlines come with their creases and highlights.
pub data Plan {
  width: Width = 120,
  unit: Unit = :centimeters,
  has_details: Bool = true,
  brush: Brush = :any_size,
}

Plan is Json

// The same width in another unit, as nearly as a whole number can say it.
pub fn Plan.in_unit(self, unit: Unit) -> Plan {
  width = (F64(@width) * @unit.millimeters / unit.millimeters).round().to_int_clamped(1, 2000)
  Plan { ..self, width, unit }
}
