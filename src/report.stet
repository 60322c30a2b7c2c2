// Words the results for the kit's designer.
import ./chain { shift_ticks }
import ./layout { Layout }
import ./packing { Reel }
import ./timer { ticks_per_minute, ticks_per_second }

pub fn describe_reel(reel: Reel, layout: Layout) -> Text {
  size = reel.format.column_size()
  shift = shift_ticks(size, layout.serial_hz)
  microseconds = 1e6 * F64(shift) / F64(ticks_per_second)
  top_rpm = ticks_per_minute / (shift * reel.columns)
  "packed   {reel.pictures.with_noun("picture", "pictures")} of {reel.columns} columns, "
    + "{size.with_noun("byte", "bytes")} to a column, {reel.bytes.size} bytes in all\n"
    + "link     {microseconds.to_fixed(1)} us to shift a column, which keeps up to {top_rpm} rpm\n"
}
