// Lengths as the page writes them.
import ./places { column_mm }

pub fn in_cm(millimeters: F32) -> Text { "{F64(millimeters / 10).to_fixed(1)} cm" }

pub fn columns_in_cm(columns: Int) -> Text { in_cm(F32(columns) * column_mm) }
