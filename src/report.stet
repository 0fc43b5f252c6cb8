// The program's output.
import csv
import ./byte_map { Region }

pub data FileMap { file: Text, regions: List<Region> }

pub fn map_csv(maps: [FileMap]) -> Text {
  var out = csv.Writer.for_programs(',', line_ending: :lf)
  out.write_row(["file", "offset", "length", "state"])
  for map in maps {
    for region in map.regions {
      out.write_row([map.file, "{region.span.start}", "{region.span.length()}", region.state.name])
    }
  }

  out.take_text()
}
