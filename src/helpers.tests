import ./record as records { Record, Tag, Update }

// Makes a record that holds any bytes at all, as a later program might.
pub fn record_of(version: records.Version, values: [(Tag, List<u8>)]) -> Record {
  var record = Record.new(version)
  record.apply(Map.of(values, ((tag, value)) => (tag, Update.put(value))))
  record
}
