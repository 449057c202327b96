// The CSV files that describe a network: its stations and its velocity model.
import csv

// Why a table can't be used.
pub data BadTable { message: Text }

// Reads each row as a T. Spaces around cells, extra columns and lines that begin with # are
// ignored.
pub fn read_rows<T: csv.Csv + Owned>(text: Str) -> List<T> fails BadTable {
  csv.decode_with<T>(text, csv.Options { comment: '#' }, records: csv.RecordOptions {
    trim_cells: true,
  }) catch e {
    fail BadTable { message: "{e}" }
  }
}
