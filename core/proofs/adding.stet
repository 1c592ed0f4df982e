// Why a filter that's added reads back as it was given, and why no two dropped stretches overlap.
part of adding

// A filter that's added is read back as a filter on that field, with what the field's reader makes
// of each value that was given.
pub proof fn added_filter_reads_back<V: Owned + Copy>(
  fields: Fields<V>,
  name: Str,
  condition: Condition<Text>,
) {
  claim if checked_filter(fields, name, condition) returns filter {
    if read_term(fields, filter, "") returns reading {
      fields.named(name) is some(field)
        and field.read_all(condition) is some(wanted)
        and reading.is_filter(field.name, wanted)
    }
  }
}

// A byte that two neighboring repairs both drop is dropped at least twice.
proof fn both_are_counted(repairs: [Repair], later: Int, byte: Int) {
  require 0 < later < repairs.size
  claim drops_at(repairs, byte) >= drops_at([repairs[later - 1], repairs[later]], byte)
}
