// Takes files with one byte changed, or cut short, from reading through to the report.
import tasks
import ./appointments
import ./report
import ./salon
import ./samples { heading, two_rooms }
import ./search
import ./timetable { Day }

fn damaged(text: Str, position: u16, new_byte: u8?) -> Text {
  var bytes = copy text.bytes
  index = Int(position) % bytes.size
  if new_byte is some(byte) { bytes[index] = byte } else { bytes.truncate(index) }
  bytes.utf8_lossy()
}

test "damaged input is refused or scheduled" (is_salon: Bool, position: u16, new_byte: u8?) {
  rows = heading + "Milo,cat,9:05,10:00,15,,,dogs,\nRex,dog,9:00,9:40 am,10,20,10,,ringworm"
  salon_text = if is_salon { damaged(two_rooms, position, new_byte) } else { two_rooms }
  day_text = if is_salon { rows } else { damaged(rows, position, new_byte) }
  day = Day { salon: salon.parse(salon_text), pets: appointments.parse(day_text) } catch _ {
    return
  }

  _ = tasks.isolated(
    limits: tasks.Limits { cpu: :total(5s), memory: 1 << 28 },
    () => report.text(search.schedule(day, tries: 20)).size,
  )
}
